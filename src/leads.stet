// Works out whether a thinned program's bare stores pay for its added barriers, across branches,
// loops and calls. A path's lead is how many more barriers it has run than the original's has.
import bitset { BitSet }
import graph { Graph }
import ./matching { Pin }
import ./program { Function, Line, Program }

// Gives the pins their leads, where each barrier above a loop is paid for in that loop's first
// turn. It only follows a path until it's even again.
pub fn follow(take pins: List<List<Pin>>, program: Program) -> List<List<Pin>> {
  for id, function in program.functions { follow_in(edit pins[id], function) }
  pins
}

fn follow_in(edit pins: [Pin], function: Function) {
  var stale = BitSet.new(), done: Size = 0
  for at, instruction in function.code {
    if instruction.op is :barrier(_) { stale.add(at) }
  }

  while (stale.first_from(done) else stale.first_from(0)) is some(at) {
    stale.remove(at)
    done = at
    op = function.code[at].op
    lead = pins[at].lead + i32(op is :barrier(_)) - i32(op is :store_link(_, _, false))
    for way in ways_on(function, at, pins[at]) {
      if way is some(next) and lead > pins[next].lead {
        pins[next].lead = lead
        stale.add(next)
      }
    }
  }
}

// Returns the positions that can come after this one. A jump lands below its label, and a loop's
// first turn passes a test that's been copied.
fn ways_on(function: Function, at: Size, pin: Pin) -> [Size?; 2] {
  match function.code[at].op {
    :leave(_) => [none, none]
    :jump(label) => [function.labels[label] + 1, none]
    :branch(_, label) => [function.labels[label] + 1, at + 1]
    :label(_) if pin.is_tested => [at + 2, none]
    else => [at + 1, none]
  }
}

// No lead or saving is counted past this, so that the checker's sums fit in a pin.
const max_lead: i32 = 1 << 29

type Unpaid {}

type Leads {
  // Each has the greatest lead of a path to it from its function's start.
  pins: List<List<Pin>>,
  // For each function, the greatest lead that it can return with.
  at_return: List<i32>,
  is_settled: Bool = false,
}

// Gives the pins new leads, for when the stores in `keep` have their barriers. Returns none if main
// or an entry can return with a lead above 0, or if one can grow without limit.
pub fn fit(take pins: List<List<Pin>>, program: Program, keep: Set<Line>) -> List<List<Pin>>? {
  for edit own in pins {
    for at, edit pin in own {
      pin.lead = if at == 0 { 0 } else { -max_lead }
    }
  }

  var leads = Leads { pins, at_return: List.filled(program.functions.size, -max_lead) }
  for group in callees_first(program) {
    leads.settle(program, group, keep) catch Unpaid(_) { return none }
  }

  // The checker wants each function to return with no lead, and its caller to make up for that.
  for id, function in program.functions {
    if function.linkage == :entry and leads.at_return[id] > 0 { return none }
    for edit pin in leads.pins[id] { pin.lead -= leads.at_return[id] }
  }

  leads.pins
}

// Functions that call each other are in one group.
fn callees_first(program: Program) -> List<List<Int>> {
  calls = Graph.of(program.functions, (edit edges, function) => {
    for instruction in function.code {
      if instruction.op is :call(call) { edges.add(call.callee) }
    }
  })

  calls.strongly_connected_components().to_lists()
}

// Each round follows the paths through one more backward jump or recursive call. A path that needs
// more rounds than there are labels and functions has gained by going round.
fn Leads.settle(edit self, program: Program, group: [Int], keep: Set<Line>) {
  for _ in 0..=group.sum(id => 1 + program.functions[id].labels.size) {
    @is_settled = true
    for id in group { @walk(id, program.functions[id], keep) }
    if @is_settled { return }
  }

  fail Unpaid {}
}

fn Leads.walk(edit self, id: Int, function: Function, keep: Set<Line>) {
  for at, instruction in function.code {
    pin = @pins[id][at]
    cost: i32 = match instruction.op {
      :barrier(_) => 1
      :store_link(_, _, false) if not keep.has(instruction.line) => -1
      :call(call) => @at_return[call.callee]
      else => 0
    }

    lead = pin.lead + cost
    if lead > max_lead { fail Unpaid {} }

    if instruction.op is :leave(_) { @raise_return(id, lead) }
    for way in ways_on(function, at, pin) {
      if way is some(next) { @raise(id, next, lead) }
    }
  }
}

fn Leads.raise(edit self, id: Int, at: Int, lead: i32) {
  if lead <= @pins[id][at].lead { return }
  @pins[id][at].lead = lead
  @is_settled = false
}

fn Leads.raise_return(edit self, id: Int, lead: i32) {
  if lead <= @at_return[id] { return }
  @at_return[id] = lead
  @is_settled = false
}

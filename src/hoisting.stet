// Combines the barriers of all a loop's turns into one, just above the loop.
//
// That's only done where it can't cost more than it saves. The loop has to be entered from its top,
// never collect, keep the object in one register, and be sure to store to it on its first turn. If
// the loop begins with its exit test, a copy of that test goes above the barrier, so that a loop of
// no turns pays nothing. Only a store that can be combined counts.
import ./collecting { Collecting }
import ./flow { Flow }
import ./matching { Pin }
import ./program { Function, FunctionId, Instruction, Line, Program, Register }
import ./verdicts { Verdict }

pub data Hoist {
  function: FunctionId,
  // The position and the line of the loop's label.
  top: Size,
  line: Line,
  copies_test: Bool,
  // For each object that gets a barrier above the loop, the store that would have run one first.
  stores: List<Verdict>,
}

// The positions of the first and the last jump to a label.
type Sources { first: Size, last: Size }

// Returns the hoists in the order of the program's text.
pub fn find(program: Program, collecting: Collecting, verdicts: [Verdict]) -> List<Hoist> {
  var hoists = List<Hoist>()
  for group in verdicts
      .filter(verdict => verdict.needs_barrier() and verdict.can_combine)
      .chunks_by(verdict => verdict.function) {
    id = group[0].function
    hoists.append(find_in(id, program.functions[id], collecting, group))
  }

  hoists
}

fn find_in(
  id: FunctionId,
  function: Function,
  collecting: Collecting,
  needy: [Verdict],
) -> List<Hoist> {
  sources = jump_sources(function)

  // Where the loop ends that each register last had its barrier moved above. Outer loops come
  // first.
  var covered_to = Map<Register, Size>(), hoists = List<Hoist>()
  for label, top in function.labels {
    bottom = sources[label]?.last else continue
    if bottom < top { continue }
    rewritten = rewritten_registers(function, collecting, sources, top, bottom) else continue
    copies_test =
      function.code[top + 1].op is :branch(_, exit) and not top <= function.labels[exit] <= bottom

    var stores = List<Verdict>()
    for at in certain_positions(function, top, bottom, skips_test: copies_test) {
      store = needy.get(needy.partition_point(verdict => verdict.at < at)) else break
      is_covered = covered_to.get(store.object) is some(end) and at <= end
      if store.at == at and not is_covered and not rewritten.has(store.object) {
        covered_to[store.object] = bottom
        stores.push(store)
      }
    }

    if not stores.is_empty() {
      hoists.push(Hoist { function: id, top, line: function.code[top].line, copies_test, stores })
    }
  }

  hoists
}

fn jump_sources(function: Function) -> List<Sources?> {
  var sources: List<Sources?> = List.filled(function.labels.size, none)
  for at, instruction in function.code {
    if instruction.op is :jump(label) | :branch(_, label) {
      sources[label] = Sources { first: sources[label]?.first else at, last: at }
    }
  }

  sources
}

// Returns the link registers that a loop writes, or none if it might collect or has another way in.
fn rewritten_registers(
  function: Function,
  collecting: Collecting,
  sources: [Sources?],
  top: Size,
  bottom: Size,
) -> Set<Register>? {
  var rewritten = Set<Register>()
  for instruction in function.code[top..bottom] {
    if collecting.op_might(instruction.op) { return none }
    match instruction.op {
      :label(label) => if sources[label] is some(from)
          and (from.first < top or from.last > bottom) {
        return none
      }
      :allocate(to, _, _) | :move_link(to, _) | :load_link(to, _) => rewritten.add(to)
      :call(call) => if call.destination is some(:link(to)) { rewritten.add(to) }
      else => {}
    }
  }

  rewritten
}

// Returns the positions that a turn has to pass before it can leave the loop or go back to its top.
fn certain_positions(function: Function, top: Size, bottom: Size, skips_test: Bool) -> List<Size> {
  var certain = List<Size>(), skipped_to = top
  for at in top + 1 + Int(skips_test)..bottom {
    if at > skipped_to { certain.push(at) }
    if function.code[at].op is :leave(_) { break }
    if function.code[at].op is :jump(label) | :branch(_, label) {
      if function.labels[label] <= top { break }
      skipped_to = max(skipped_to, function.labels[label])
    }
  }

  certain
}

// Adds the hoists' barriers and tests. A barrier gets the line of its loop's label.
pub fn insert(edit program: Program, hoists: [Hoist]) {
  for group in hoists.chunks_by(hoist => hoist.function) {
    edit function = program.functions[group[0].function]
    var code = List<Instruction>(), done: Size = 0
    for hoist in group {
      code.extend(function.code[done..hoist.top])
      done = hoist.top
      if hoist.copies_test { code.push(function.code[hoist.top + 1]) }
      for store in hoist.stores {
        code.push(Instruction { line: hoist.line, op: :barrier(store.object) })
      }
    }

    code.extend(function.code[done..])
    function.set_code(code)
  }
}

// Gives each hoisted store what's known above its loop, now that the hoists have been inserted, and
// leaves out those that need no barrier there. Returns true if it left any out.
pub fn review(edit hoists: List<Hoist>, flow: Flow) -> Bool {
  for edit hoist in hoists {
    for edit store in hoist.stores {
      edit known = store.known else panic("a hoisted store is reached")
      known.object = flow.before_barrier(hoist.line, store.object) else panic("so is its barrier")
    }
  }

  withdraw(edit hoists, store => not store.needs_barrier())
}

// Leaves out the barriers that were taken from some of the stores. Returns true if there were any.
pub fn withdraw(edit hoists: List<Hoist>, should_go: fn(Verdict) -> Bool) -> Bool {
  count = hoists.sum(hoist => hoist.stores.size)
  for edit hoist in hoists { hoist.stores.retain(store => not should_go(store)) }
  hoists.retain(hoist => not hoist.stores.is_empty())
  hoists.sum(hoist => hoist.stores.size) < count
}

// Says how each function lines up with the original, once the hoists have been inserted. The
// leads are left at 0.
pub fn pins(original: Program, hoists: [Hoist]) -> List<List<Pin>> {
  var by_function = List.filled(original.functions.size, List<Pin>()), done: Size = 0
  for id, function in original.functions {
    count = hoists[done..].partition_point(hoist => hoist.function == id)
    by_function[id] = pins_in(function, hoists[done..done + count])
    done += count
  }

  by_function
}

fn pins_in(function: Function, hoists: [Hoist]) -> List<Pin> {
  var found = List<Pin>(), done: Size = 0
  for at in 0..function.code.size {
    var pin = Pin { at }
    if hoists.get(done) is some(hoist) and hoist.top == at {
      if hoist.copies_test { found.push(pin) }
      pin.is_tested = hoist.copies_test
      found.grow_by(hoist.stores.size, pin)
      done += 1
    }

    found.push(pin)
  }

  found
}

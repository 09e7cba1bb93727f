// Works out what's known of each link register on every path, across branches, loops and calls.
//
// It's a forward dataflow analysis of the whole program. Everything starts as unreached, and what's
// known only weakens from there, so it ends. A parameter gets what all its callers agree on, and a
// call's result gets what all the callee's returns agree on.
import bitset { BitSet }
import ./collecting { Collecting }
import ./facts { Fact, Summary }
import ./program { Barrier, Call, Function, FunctionId, Instruction, Line, Program, Register }

// Why a fact holds, or why nothing is known. The comments say what's at the Belief's line.
pub table Reason | fact: Fact {
  null           | :null
  allocated      | :young    // The allocation.
  recorded       | :covered  // The barrier.
  born_old       | :unknown  // The allocation.
  loaded         | :unknown  // The load.
  from_outside   | :unknown  // The heading of the entry whose parameter it was.
  aged           | :unknown  // What might have collected while it was young.
  forgotten      | :unknown  // What might have collected while it was on record.
}

// How the link came into the function, on the path that gives the reason.
pub type Route =
  | own
  | passed  // It may have been an argument.
  // A function handed its argument back, and the reason may be from another of its callers.
  | pooled

// The fact holds on every path. The reason is from one of the paths on which the least is known.
pub data Belief { reason: Reason, line: Line, route: Route = :own }

const null_belief = Belief { reason: :null, line: 0 }

pub fn Belief.implies(self, fact: Fact) -> Bool { @reason.fact.implies(fact) }

// Takes another path into account, and returns true if less is now known.
fn Belief.weaken(edit self, other: Belief) -> Bool {
  if other.implies(@reason.fact) { return false }
  self = other
  true
}

// What's known just before a link store. If the store can never be combined, it's what would be
// known had no barrier run.
pub data Store { object: Belief, value: Belief }

// The code from a function's start, or from a label, up to the next label. Beliefs are only kept
// for the start of each block.
type Block { function: FunctionId, start: Size, beliefs: List<Belief>? = none }

type FunctionFlow {
  // The block of label n is `first_block + 1 + n`.
  first_block: Size,
  is_entry: Bool,
  result: Belief = null_belief,
  calling_blocks: List<Size> = [],
  // By position in the code.
  stores: List<Store?>,
}

pub type Flow {
  pub readonly collecting: Collecting,
  barrier: Barrier,
  functions: List<FunctionFlow> = [],
  blocks: List<Block> = [],
  // What's known of each `barrier` instruction's object, by its line and register.
  barriers: Map<(Line, Register), Belief> = Map(),
  // The blocks that have to be walked again.
  stale: BitSet = BitSet.new(),
}

pub fn Flow.of(program: Program) -> Flow {
  if program.runtime.barrier != :card { return Flow.under(program, program.runtime.barrier) }

  // No barrier covers a store to a table, so that's judged as it is under `slot`, where none covers
  // anything.
  uncovered = Flow.under(program, :slot).functions.map(function => function.stores)
  var flow = Flow.under(program, :card)
  for id, function in program.functions {
    for at, instruction in function.code {
      if instruction.op is :store_link(place, _, _) and not flow.barrier.combines(place) {
        flow.functions[id].stores[at] = uncovered[id][at]
      }
    }
  }

  flow
}

fn Flow.under(program: Program, barrier: Barrier) -> Flow {
  var flow = Flow { collecting: Collecting.of(program), barrier }
  for id, function in program.functions { flow.add_function(FunctionId(id), function) }
  for id, function in program.functions {
    flow.note_calls(FunctionId(id), function)
    if function.linkage == :entry {
      outside = Belief { reason: :from_outside, line: function.line }
      flow.enter(FunctionId(id), function, _ => outside)
    }
  }

  // Going round the blocks in order settles all the forward jumps in each round.
  var block: Size = 0
  while (flow.stale.first_from(block) else flow.stale.first_from(0)) is some(next) {
    flow.stale.remove(next)
    flow.walk(program, next)
    block = next + 1
  }

  flow
}

// Returns none if no path reaches the store.
pub fn Flow.store_at(self, id: Int, at: Int) -> Store? { @functions[id].stores[at] }

pub fn Flow.before_barrier(self, line: Line, object: Register) -> Belief? {
  @barriers.get((line, object))
}

pub fn Flow.summaries(self, program: Program) -> List<Summary> {
  List.filled_by(@functions.size, id => {
    first = @functions[id].first_block
    Summary {
      might_collect: @collecting.function_might(FunctionId(id)),
      at_start: @blocks[first].facts(),
      at_labels: List.filled_by(
        program.functions[id].labels.size,
        n => @blocks[first + 1 + n].facts(),
      ),
      result: @functions[id].result.reason.fact,
    }
  })
}

fn Block.facts(self) -> List<Fact>? { (try @beliefs).map(belief => belief.reason.fact) }

fn Flow.add_function(edit self, id: FunctionId, function: Function) {
  @functions.push(FunctionFlow {
    first_block: @blocks.size,
    is_entry: function.linkage == :entry,
    stores: List.filled(function.code.size, none),
  })

  @blocks.push(Block { function: id, start: 0 })
  for at in function.labels { @blocks.push(Block { function: id, start: at + 1 }) }
}

fn Flow.note_calls(edit self, id: FunctionId, function: Function) {
  var block = @functions[id].first_block
  for instruction in function.code {
    if instruction.op is :label(label) { block = @block_of(id, label) }
    if instruction.op is :call(call) { @functions[call.callee].calling_blocks.push(block) }
  }
}

fn Flow.block_of(self, id: FunctionId, label: u32) -> Size {
  @functions[id].first_block + 1 + label
}

// Notes that a function is called, with these beliefs about its link arguments.
fn Flow.enter(edit self, id: FunctionId, function: Function, argument: fn(Int) -> Belief) {
  var beliefs = List.filled(function.link_names.size, null_belief)
  for i in 0..function.parameters.count(kind => kind == :link) {
    beliefs[1 + i] = argument(i)
    if beliefs[1 + i].route == :own { beliefs[1 + i].route = :passed }
  }

  @arrive(@functions[id].first_block, beliefs)
}

// Notes that a path reaches a block with these beliefs.
fn Flow.arrive(edit self, block: Size, beliefs: [Belief]) {
  var is_changed = false
  if edit @blocks[block].beliefs is some(known) {
    for register, belief in beliefs {
      if known[register].weaken(belief) { is_changed = true }
    }
  } else {
    @blocks[block].beliefs = copy beliefs
    is_changed = true
  }

  if is_changed { @stale.add(block) }
}

fn Flow.walk(edit self, program: Program, block: Size) {
  id = @blocks[block].function
  code = program.functions[id].code[..]
  var beliefs = copy @blocks[block].beliefs else return
  for at in @blocks[block].start..code.size {
    line = code[at].line
    if code[at].op is :call(call) {
      @enter(call.callee, program.functions[call.callee], i => beliefs[call.links[i]])
    }

    if @collecting.op_might(code[at].op) { age(edit beliefs, line) }

    match code[at].op {
      :label(label) | :jump(label) => return @arrive(@block_of(id, label), beliefs)
      :branch(_, label) => @arrive(@block_of(id, label), beliefs)
      :leave(some(:link(register))) => return @give_result(id, beliefs[register])
      :leave(_) => return
      :call(call) => if call.destination is some(:link(to)) {
        beliefs[to] = @functions[call.callee].result
      }
      :allocate(to, record, _) if program.is_born_old(record) => beliefs[to] = Belief {
        reason: :born_old,
        line,
      }
      :allocate(to, _, _) => beliefs[to] = Belief { reason: :allocated, line }
      :move_link(to, from) => beliefs[to] = beliefs[from]
      :load_link(to, _) => beliefs[to] = Belief { reason: :loaded, line }
      :store_link(place, value, has_barrier) => {
        @functions[id].stores[at] = Store { object: beliefs[place.object], value: beliefs[value] }
        if has_barrier and @barrier.combines(place) { beliefs[place.object].record(line) }
      }
      :barrier(object) => {
        @barriers[(line, object)] = beliefs[object]
        if @barrier != :slot { beliefs[object].record(line) }
      }
      :poll | :compute(..) | :load_number(..) | :store_number(..) | :print(_) => {}
    }
  }
}

fn Flow.give_result(edit self, id: FunctionId, returned: Belief) {
  var result = returned
  has_several_callers = @functions[id].is_entry or @functions[id].calling_blocks.size > 1
  if result.route == :passed and has_several_callers { result.route = :pooled }
  if @functions[id].result.weaken(result) {
    for block in @functions[id].calling_blocks { @stale.add(block) }
  }
}

fn Belief.record(edit self, line: Line) {
  if not @implies(:young) { self = Belief { ..self, reason: :recorded, line } }
}

// A collection makes young objects old, and clears the record.
fn age(edit beliefs: [Belief], line: Line) {
  for edit belief in beliefs {
    if belief.reason == :allocated { belief = Belief { ..belief, reason: :aged, line } }
    if belief.reason == :recorded { belief = Belief { ..belief, reason: :forgotten, line } }
  }
}

// What a program means, written as plainly as it can be, and the proof that a certified program
// never misses a link. The command doesn't run this, but the tests check the machine against it.
// Objects are numbered as they're made, and never move or die.
import ./checker {
  Certified, fact_of, facts_after, is_allowed, is_safe_from, is_valid, might_collect,
}
import ./facts { Fact, Summary }
import ./machine { Fault, Pattern, compare, compute }
import ./program {
  Barrier, Call, Function, FunctionId, Number, Op, Place, Program, RecordId, Test, Value,
}

pub type Link = Size?

// One plain field of an object, or one entry of a table.
pub data Slot { object: Size, number: Int, is_entry: Bool }

// What can be put on record.
type Part = whole(object: Size) | plain_fields(object: Size) | one_slot(Slot)

pub type Memory {
  pub readonly objects: List<RecordId> = [],
  // The others are old.
  pub readonly young: Set<Size> = Set(),
  on_record: Set<Part> = Set(),
  pub readonly links: Map<Slot, Link> = Map(),
}
  claim every object in @young { object < @objects.size }
  claim every _, link in @links {
    if link is some(object) { object < @objects.size }
  }

pub data World {
  // Says at which of its chances the collector runs. It repeats.
  pattern: Pattern,
  fuel: Size,
  memory: Memory = Memory {},
  numbers: Map<Slot, Int> = Map(),
  chances: Size = 0,
  barriers: Int = 0,
  printed: List<Int> = [],
}

// A collection found a link from an old object to a young one that wasn't on record.
pub data Missed {}

pub data Registers { links: List<Link>, numbers: List<Int> }

// What a function returns. It sets only the field of its result's kind.
pub data Returned { link: Link = none, number: Int = 0 }

// Whether every link from an old object to a young one is on record.
pub fn Memory.is_all_on_record(self) -> Bool {
  every slot, link in @links {
    @young.has(slot.object) or @is_on_record(slot) or not @is_young(link)
  }
}

fn Memory.is_on_record(self, slot: Slot) -> Bool {
  @on_record.has(:whole(slot.object))
    or (not slot.is_entry and @on_record.has(:plain_fields(slot.object)))
    or @on_record.has(:one_slot(slot))
}

fn Memory.is_young(self, link: Link) -> Bool { link is some(object) and @young.has(object) }

fn Memory.collect(edit self) {
  if not @is_all_on_record() { fail Missed {} }
  @young.clear()
  @on_record.clear()
}

fn Memory.allocate(edit self, program: Program, record: RecordId) -> Link {
  object = @objects.size
  @objects.push(record)
  is_large = program.runtime.large is some(limit) and program.records[record].slots >= limit
  if not is_large { @young.add(object) }
  object
}

fn Memory.store(edit self, slot: Slot, link: Link) {
  require link is none or (link is some(object) and object < @objects.size)

  @links[slot] = link
}

fn Memory.store_barrier(edit self, kind: Barrier, slot: Slot, stored: Link) {
  if @young.has(slot.object) { return }
  match kind {
    :object => @on_record.add(:whole(slot.object))
    :card if slot.is_entry => @on_record.add(:one_slot(slot))
    :card => @on_record.add(:plain_fields(slot.object))
    :slot => if @is_young(stored) { @on_record.add(:one_slot(slot)) }
  }
}

fn Memory.barrier(edit self, kind: Barrier, link: Link) {
  object = link else return
  if @young.has(object) { return }
  match kind {
    :object => @on_record.add(:whole(object))
    :card => @on_record.add(:plain_fields(object))
    :slot => {}
  }
}

fn World.offer_collection(edit self) {
  is_due = @pattern[@chances % @pattern.size]
  @chances += 1
  if is_due { @memory.collect() }
}

fn World.burn_fuel(edit self) { @fuel = Size.of(@fuel - 1) else fail Fault.out_of_fuel }

fn Registers.number(self, number: Number) -> Int {
  match number {
    :register(register) => @numbers[register]
    :literal(value) => value
  }
}

pub fn Registers.passes(self, test: Test) -> Bool {
  match test {
    :numbers(comparison, a, b) => compare(comparison, @number(a), @number(b))
    :links(a, b, are_same) => (@links[a] == @links[b]) == are_same
  }
}

fn slot_of(place: Place, registers: Registers, memory: Memory) -> Slot {
  object = registers.links[place.object] else fail Fault.null_link
  if memory.objects[object] != place.record { fail Fault.wrong_record }
  index = registers.number(place.index)
  if not 0 <= index < place.size { fail Fault.bad_index }
  Slot { object, number: place.first_slot + index, is_entry: place.is_table }
}

// A call that's in progress. While it waits for another, `at` stays at that call.
pub data Frame { function: FunctionId, at: Size, registers: Registers }

pub type Ending = finished(Returned) | faulted(Fault) | missed

// A run, between two instructions.
pub type Run {
  pub readonly world: World,
  pub readonly frame: Frame,
  pub readonly callers: List<Frame> = [],
  pub readonly ending: Ending? = none,
}

pub fn Run.start(program: Program, id: FunctionId, arguments: Registers, take world: World) -> Run {
  Run { world, frame: first_frame(program, id, arguments) }
}

// Calls main or an entry from outside, with any arguments, on any heap, and runs it to its end.
pub fn call_entry(certified: Certified, id: FunctionId, arguments: Registers, world: World) -> Run {
  require is_outside_call(certified.program, id, arguments)

  // On any path, and whenever the collector chooses to run, each collection finds every link from
  // old to young on record. They're all on record afterwards too, even after a fault.
  claim if world.memory.is_all_on_record() {
    result.ending is some(:finished(_) | :faulted(_)) and result.world.memory.is_all_on_record()
  }

  var run = Run.start(certified.program, id, arguments, world)
  while run.ending is none {
    invariant if world.memory.is_all_on_record() {
      is_sound(certified.program, certified.summaries, run)
    }

    run.advance(certified.program)
  }

  run
}

pub fn is_outside_call(program: Program, id: FunctionId, arguments: Registers) -> Bool {
  function = program.functions.get(id) else return false
  function.linkage == :entry
    and arguments.links.size == function.parameters.count(kind => kind == :link)
}

// Runs one instruction.
pub fn Run.advance(edit self, program: Program) {
  require @ending is none
  claim every summaries: List<Summary> {
    if is_valid(program, summaries) and is_sound(program, summaries, old self) {
      is_sound(program, summaries, self)
    }
  }

  function = program.functions[@frame.function]
  op = function.code[@frame.at].op
  {
    match op {
      :label(_) => @frame.at += 1
      :jump(label) => @jump(function.labels[label])
      :branch(test, label) => if @frame.registers.passes(test) {
        @jump(function.labels[label])
      } else {
        @frame.at += 1
      }
      :call(call) => @enter(program, call)
      :leave(value) => @leave(program, value)
      else => {
        step(program, op, edit @frame.registers, edit @world)
        @frame.at += 1
      }
    }
  } catch e {
    @ending = match e {
      Fault(fault) => :faulted(fault)
      Missed(_) => :missed
    }
  }

  prove every summaries: List<Summary> {
    if is_valid(program, summaries) and is_sound(program, summaries, old self) {
      are_waiting(program, summaries, old @callers, old @frame.function, @world.memory)
    }
  } by {
    callers_stay_right(
      program,
      summaries,
      old @callers,
      old @frame.function,
      old @world.memory,
      @world.memory,
    )
  }
}

fn Run.jump(edit self, label_at: Size) {
  if label_at < @frame.at { @world.burn_fuel() }
  @frame.at = label_at + 1
}

fn Run.enter(edit self, program: Program, call: Call) {
  @world.burn_fuel()
  callee = first_frame(program, call.callee, arguments_of(call, @frame.registers))
  @callers.push(replace(edit @frame, callee))
}

fn Run.leave(edit self, program: Program, value: Value?) {
  returned = match value {
    some(:link(register)) => Returned { link: @frame.registers.links[register] }
    some(:number(number)) => Returned { number: @frame.registers.number(number) }
    none => Returned {}
  }

  @frame = @callers.pop() else {
    @ending = :finished(returned)
    return
  }

  :call(call) =
    program.functions[@frame.function].code[@frame.at].op else panic("a caller waits at its call")
  match call.destination {
    some(:link(to)) => @frame.registers.links[to] = returned.link
    some(:number(to)) => @frame.registers.numbers[to] = returned.number
    none => {}
  }

  @frame.at += 1
}

fn arguments_of(call: Call, registers: Registers) -> Registers {
  Registers {
    links: call.links.map(register => registers.links[register]),
    numbers: call.numbers.map(number => registers.number(number)),
  }
}

// Link register 0 is null, so the link arguments start at 1.
fn first_frame(program: Program, id: FunctionId, arguments: Registers) -> Frame {
  function = program.functions[id]
  registers = Registers {
    links: List.filled_by(function.link_names.size, i => arguments.links.get(i - 1) else none),
    numbers: List.filled_by(function.number_count, i => arguments.numbers.get(i) else 0),
  }

  Frame { function: id, at: 0, registers }
}

// Runs an instruction that goes on to the next one, and isn't a call.
fn step(program: Program, op: Op, edit registers: Registers, edit world: World) {
  claim every summaries: List<Summary>, own: Summary, known: List<Fact> {
    if is_allowed(program, summaries, own, op, known)
        and all_hold(program, known, old registers.links, old world.memory)
        and (old world.memory).is_all_on_record() {
      not fails Missed
        and world.memory.is_all_on_record()
        and (own.might_collect or keeps_cover(old world.memory, world.memory))
        and if succeeds {
          all_hold(
            program,
            facts_after(program, summaries, op, known),
            registers.links,
            world.memory,
          )
        }
    }
  }

  match op {
    :poll => world.offer_collection()
    :allocate(to, record, may_collect) => {
      if may_collect { world.offer_collection() }
      registers.links[to] = world.memory.allocate(program, record)
    }
    :move_link(to, from) => registers.links[to] = registers.links[from]
    :load_link(to, place) => registers.links[to] =
      world.memory.links.get(slot_of(place, registers, world.memory)) else none
    :store_link(place, value, has_barrier) => {
      slot = slot_of(place, registers, world.memory)
      world.memory.store(slot, registers.links[value])
      if has_barrier {
        world.barriers += 1
        world.memory.store_barrier(program.runtime.barrier, slot, registers.links[value])
      }
    }
    :barrier(object) => {
      world.barriers += 1
      world.memory.barrier(program.runtime.barrier, registers.links[object])
    }
    :compute(to, operator, a, b) =>
      registers.numbers[to] = compute(operator, registers.number(a), registers.number(b))
    :load_number(to, place) =>
      registers.numbers[to] = world.numbers.get(slot_of(place, registers, world.memory)) else 0
    :store_number(place, value) =>
      world.numbers[slot_of(place, registers, world.memory)] = registers.number(value)
    :print(value) => world.printed.push(registers.number(value))
    :label(_) | :jump(_) | :branch(_, _) | :call(_) | :leave(_) => panic("advance handles these")
  }
}

// What a fact says of a link.
spec fn holds(program: Program, fact: Fact, link: Link, memory: Memory) -> Bool {
  object = link else return true
  match fact {
    :null => false
    :young => memory.young.has(object)
    :covered => memory.young.has(object) or match program.runtime.barrier {
      :object => memory.on_record.has(:whole(object))
      :card => memory.on_record.has(:plain_fields(object))
      :slot => false
    }
    :unknown => true
  }
}

spec fn all_hold(program: Program, known: [Fact], links: [Link], memory: Memory) -> Bool {
  every register, link in links { holds(program, fact_of(known, register), link, memory) }
}

// Whether all that was young or on record still is.
spec fn keeps_cover(before: Memory, after: Memory) -> Bool {
  every object in before.young { after.young.has(object) }
    and every part in before.on_record { after.on_record.has(part) }
}

// What the checker knew just before an instruction.
spec fn known_at(
  program: Program,
  summaries: [Summary],
  function: Function,
  own: Summary,
  at: Int,
) -> [Fact] {
  claim result.size <= Size.max_items()
  decreases at

  if not 0 < at <= function.code.size { return own.at_start else [] }
  op = function.code[at - 1].op
  if op is :label(label) {
    return if own.at_labels.get(label) is some(some(known)) { known } else { [] }
  }

  facts_after(program, summaries, op, known_at(program, summaries, function, own, at - 1))
}

// Whether the checker passed the rest of the frame's block, and what it knew there is true.
spec fn is_running(program: Program, summaries: [Summary], frame: Frame, memory: Memory) -> Bool {
  function = program.functions.get(frame.function) else return false
  own = summaries.get(frame.function) else return false
  known = known_at(program, summaries, function, own, frame.at)
  is_safe_from(program, summaries, function, own, frame.at, known)
    and all_hold(program, known, frame.registers.links, memory)
}

// The same for a frame that's calling `callee`. If that might collect, only its nulls are known.
spec fn is_waiting(
  program: Program,
  summaries: [Summary],
  frame: Frame,
  callee: FunctionId,
  memory: Memory,
) -> Bool {
  function = program.functions.get(frame.function) else return false
  own = summaries.get(frame.function) else return false
  known = known_at(program, summaries, function, own, frame.at)
  is_safe_from(program, summaries, function, own, frame.at, known)
    and function.code.get(frame.at)?.op is some(:call(call))
    and call.callee == callee
    and every register, link in frame.registers.links {
      fact = fact_of(known, register)
      (might_collect(summaries, :call(call)) and fact != :null)
        or holds(program, fact, link, memory)
    }
}

spec fn are_waiting(
  program: Program,
  summaries: [Summary],
  callers: [Frame],
  callee: FunctionId,
  memory: Memory,
) -> Bool {
  last = callers.last() else return true
  is_waiting(program, summaries, last, callee, memory)
    and are_waiting(program, summaries, callers[..callers.size - 1], last.function, memory)
}

// What stays true at every step of a certified program.
pub spec fn is_sound(program: Program, summaries: [Summary], run: Run) -> Bool {
  memory = run.world.memory
  if not memory.is_all_on_record() { return false }
  if run.ending is some(ending) { return ending is not :missed }
  is_running(program, summaries, run.frame, memory)
    and are_waiting(program, summaries, run.callers, run.frame.function, memory)
}

// A function only ends what its callers know if they've allowed for a collection.
proof fn callers_stay_right(
  program: Program,
  summaries: [Summary],
  callers: [Frame],
  callee: FunctionId,
  before: Memory,
  after: Memory,
) {
  require are_waiting(program, summaries, callers, callee, before)
  require callee < summaries.size
    and (summaries[callee].might_collect or keeps_cover(before, after))
  claim are_waiting(program, summaries, callers, callee, after)

  if callers.last() is some(last) {
    callers_stay_right(
      program,
      summaries,
      callers[..callers.size - 1],
      last.function,
      before,
      after,
    )
  }
}

// What a program means, written as plainly as it can be, and the proof that a certified program
// never misses a link. The command doesn't run this, but the tests check the machine against it.
// Objects are numbered as they're made, and never move or die.
import ./checker {
  Certified, fact_of, facts_after, is_allowed, is_safe_from, is_valid, might_collect,
}
import ./facts { Fact, Summary }
import ./machine { Fault, Pattern, compare, compute }
import ./program { Call, Function, FunctionId, LabelId, Number, Op, Place, Program, RecordId, Test }

pub type Link = Size?

// An object's number, and one of its slots.
type Slot = (Size, Int)

pub type Memory {
  objects: List<RecordId> = [],
  // The objects below this number are old.
  old_count: Size = 0,
  on_record: Set<Size> = Set(),
  links: Map<Slot, Link> = Map(),
}
  claim @old_count <= @objects.size
  claim every _, link in @links {
    if link is some(object) { object < @objects.size }
  }

pub data World {
  // Says at which of its chances the collector runs. It repeats.
  pattern: Pattern,
  fuel: Size,
  memory: Memory = Memory {},
  numbers: Map<Slot, Int> = Map(),
  chances: Size = 0,
  barriers: Int = 0,
  printed: List<Int> = [],
}

// A collection found a link from an old object to a young one that wasn't on record.
pub data Missed {}

pub data Registers { links: List<Link>, numbers: List<Int> }

// What a function returns. It sets only the field of its result's kind.
pub data Returned { link: Link = none, number: Int = 0 }

// Whether every link from an old object to a young one is on record.
pub fn Memory.is_all_on_record(self) -> Bool {
  every slot, link in @links {
    slot.0 >= @old_count or @on_record.has(slot.0) or not @is_young(link)
  }
}

fn Memory.is_young(self, link: Link) -> Bool { link is some(object) and object >= @old_count }

fn Memory.collect(edit self) {
  if not @is_all_on_record() { fail Missed {} }
  @old_count = @objects.size
  @on_record.clear()
}

fn Memory.allocate(edit self, record: RecordId) -> Link {
  @objects.push(record)
  @objects.size - 1
}

fn Memory.store(edit self, slot: Slot, link: Link) {
  require link is none or (link is some(object) and object < @objects.size)

  @links[slot] = link
}

fn Memory.barrier(edit self, link: Link) {
  if link is some(object) and object < @old_count { @on_record.add(object) }
}

fn World.offer_collection(edit self) {
  is_due = @pattern[@chances % @pattern.size]
  @chances += 1
  if is_due { @memory.collect() }
}

fn World.burn_fuel(edit self) { @fuel = Size.of(@fuel - 1) else fail Fault.out_of_fuel }

fn Registers.number(self, number: Number) -> Int {
  match number {
    :register(register) => @numbers[register]
    :literal(value) => value
  }
}

fn Registers.passes(self, test: Test) -> Bool {
  match test {
    :numbers(comparison, a, b) => compare(comparison, @number(a), @number(b))
    :links(a, b, are_same) => (@links[a] == @links[b]) == are_same
  }
}

fn slot_of(place: Place, registers: Registers, memory: Memory) -> Slot {
  object = registers.links[place.object] else fail Fault.null_link
  if memory.objects[object] != place.record { fail Fault.wrong_record }
  index = registers.number(place.index)
  if not 0 <= index < place.size { fail Fault.bad_index }
  (object, place.first_slot + index)
}

// Calls main or an entry from outside, with any arguments, on any heap.
pub fn call_entry(
  certified: Certified,
  id: FunctionId,
  arguments: Registers,
  edit world: World,
) -> Returned {
  require id < certified.program.functions.size
  require certified.program.functions[id].linkage == :entry
  require arguments.links.size
    == certified.program.functions[id].parameters.count(kind => kind == :link)

  // On any path, and whenever the collector chooses to run, each collection finds every link from
  // old to young on record. They're all on record afterwards too, even after a fault.
  claim if (old world.memory).is_all_on_record() {
    not fails Missed and world.memory.is_all_on_record()
  }

  run(certified.program, id, arguments, edit world, proof_only(certified.summaries))
}

// Runs a function to its end.
fn run(
  program: Program,
  id: FunctionId,
  arguments: Registers,
  edit world: World,
  summaries: ProofOnly<List<Summary>>,
) -> Returned {
  claim if is_fair_call(program, summaries, id, arguments.links, old world.memory) {
    not fails Missed
      and world.memory.is_all_on_record()
      and (summaries[id].might_collect or keeps_cover(old world.memory, world.memory))
      and if succeeds { holds(summaries[id].result, result.link, world.memory) }
  }

  spec is_fair = is_fair_call(program, summaries, id, arguments.links, world.memory)
  spec var known: List<Fact> = if is_fair { summaries[id].at_start else [] } else { [] }

  function = program.functions[id]
  var registers = first_registers(function, arguments), at = 0
  loop {
    invariant if is_fair { world.memory.is_all_on_record() }
    invariant if is_fair { all_hold(known, registers.links, world.memory) }
    invariant if is_fair { is_safe_from(summaries, function, summaries[id], at, known) }
    invariant if is_fair {
      summaries[id].might_collect or keeps_cover(old world.memory, world.memory)
    }

    op = function.code[at].op
    var target: LabelId? = none
    match op {
      :label(label) | :jump(label) => target = label
      :branch(test, label) => if registers.passes(test) { target = label }
      :call(call) => {
        world.burn_fuel()
        returned = run(program, call.callee, arguments_of(call, registers), edit world, summaries)
        match call.destination {
          some(:link(to)) => registers.links[to] = returned.link
          some(:number(to)) => registers.numbers[to] = returned.number
          none => {}
        }
      }
      :leave(some(:link(register))) => return Returned { link: registers.links[register] }
      :leave(some(:number(number))) => return Returned { number: registers.number(number) }
      :leave(none) => return Returned {}
      else => step(op, edit registers, edit world)
    }

    if target is some(label) {
      if function.labels[label] < at { world.burn_fuel() }
      at = function.labels[label] + 1
      spec known = if is_fair { summaries[id].at_labels[label] else [] } else { [] }
    } else {
      at += 1
      spec known = if is_fair { facts_after(summaries, op, known) } else { [] }
    }
  }
}

fn arguments_of(call: Call, registers: Registers) -> Registers {
  Registers {
    links: call.links.map(register => registers.links[register]),
    numbers: call.numbers.map(number => registers.number(number)),
  }
}

// Link register 0 is null, so the link arguments start at 1.
fn first_registers(function: Function, arguments: Registers) -> Registers {
  Registers {
    links: List.filled_by(function.link_names.size, i => arguments.links.get(i - 1) else none),
    numbers: List.filled_by(function.number_count, i => arguments.numbers.get(i) else 0),
  }
}

// Runs an instruction that goes on to the next one, and isn't a call.
fn step(op: Op, edit registers: Registers, edit world: World) {
  claim every summaries: List<Summary>, own: Summary, known: List<Fact> {
    if is_allowed(summaries, own, op, known)
        and all_hold(known, old registers.links, old world.memory)
        and (old world.memory).is_all_on_record() {
      not fails Missed
        and world.memory.is_all_on_record()
        and (own.might_collect or keeps_cover(old world.memory, world.memory))
        and if succeeds {
          all_hold(facts_after(summaries, op, known), registers.links, world.memory)
        }
    }
  }

  match op {
    :poll => world.offer_collection()
    :allocate(to, record, may_collect) => {
      if may_collect { world.offer_collection() }
      registers.links[to] = world.memory.allocate(record)
    }
    :move_link(to, from) => registers.links[to] = registers.links[from]
    :load_link(to, place) => registers.links[to] =
      world.memory.links.get(slot_of(place, registers, world.memory)) else none
    :store_link(place, value, has_barrier) => {
      world.memory.store(slot_of(place, registers, world.memory), registers.links[value])
      if has_barrier {
        world.barriers += 1
        world.memory.barrier(registers.links[place.object])
      }
    }
    :barrier(object) => {
      world.barriers += 1
      world.memory.barrier(registers.links[object])
    }
    :compute(to, operator, a, b) =>
      registers.numbers[to] = compute(operator, registers.number(a), registers.number(b))
    :load_number(to, place) =>
      registers.numbers[to] = world.numbers.get(slot_of(place, registers, world.memory)) else 0
    :store_number(place, value) =>
      world.numbers[slot_of(place, registers, world.memory)] = registers.number(value)
    :print(value) => world.printed.push(registers.number(value))
    :label(_) | :jump(_) | :branch(_, _) | :call(_) | :leave(_) => panic("run handles these itself")
  }
}

// What a fact says of a link.
spec fn holds(fact: Fact, link: Link, memory: Memory) -> Bool {
  object = link else return true
  match fact {
    :null => false
    :young => object >= memory.old_count
    :covered => object >= memory.old_count or memory.on_record.has(object)
    :unknown => true
  }
}

spec fn all_hold(known: [Fact], links: [Link], memory: Memory) -> Bool {
  every register, link in links { holds(fact_of(known, register), link, memory) }
}

// Whether all that was young or on record still is.
spec fn keeps_cover(before: Memory, after: Memory) -> Bool {
  after.old_count == before.old_count
    and every object in before.on_record { after.on_record.has(object) }
}

// Whether a call is one that the summaries allow for, in a program that has passed the check.
spec fn is_fair_call(
  program: Program,
  summaries: [Summary],
  id: FunctionId,
  links: [Link],
  memory: Memory,
) -> Bool {
  is_valid(program, summaries)
    and memory.is_all_on_record()
    and id < summaries.size
    and summaries[id].at_start is some(known)
    and every i, link in links { holds(fact_of(known, 1 + i), link, memory) }
}

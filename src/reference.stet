// What a program means, written as plainly as it can be. The command never runs this, but the tests
// check the machine against it. Objects are numbered as they're made, and never move or die.
import ./machine { Fault, Pattern, compare, compute }
import ./program { Call, Function, FunctionId, Number, Op, Place, Program, RecordId, Test }

pub type Link = Size?

// An object's number, and one of its slots.
type Slot = (Size, Int)

pub data Memory {
  objects: List<RecordId> = [],
  // The objects below this number are old.
  old_count: Size = 0,
  on_record: Set<Size> = Set(),
  links: Map<Slot, Link> = Map(),
}

pub data World {
  // Says at which of its chances the collector runs. It repeats.
  pattern: Pattern,
  fuel: Size,
  memory: Memory = Memory {},
  numbers: Map<Slot, Int> = Map(),
  chances: Size = 0,
  barriers: Int = 0,
  printed: List<Int> = [],
}

// A collection found a link from an old object to a young one that wasn't on record.
pub data Missed {}

pub data Registers { links: List<Link>, numbers: List<Int> }

// What a function returns. It sets only the field of its result's kind.
pub data Returned { link: Link = none, number: Int = 0 }

// Whether every link from an old object to a young one is on record.
pub fn Memory.is_all_on_record(self) -> Bool {
  every slot, link in @links {
    slot.0 >= @old_count or @on_record.has(slot.0) or not @is_young(link)
  }
}

fn Memory.is_young(self, link: Link) -> Bool { link is some(object) and object >= @old_count }

fn Memory.collect(edit self) {
  if not @is_all_on_record() { fail Missed {} }
  @old_count = @objects.size
  @on_record.clear()
}

fn Memory.barrier(edit self, link: Link) {
  if link is some(object) and object < @old_count { @on_record.add(object) }
}

fn World.offer_collection(edit self) {
  is_due = @pattern[@chances % @pattern.size]
  @chances += 1
  if is_due { @memory.collect() }
}

fn World.burn_fuel(edit self) { @fuel = Size.of(@fuel - 1) else fail Fault.out_of_fuel }

fn Registers.number(self, number: Number) -> Int {
  match number {
    :register(register) => @numbers[register]
    :literal(value) => value
  }
}

fn Registers.passes(self, test: Test) -> Bool {
  match test {
    :numbers(comparison, a, b) => compare(comparison, @number(a), @number(b))
    :links(a, b, are_same) => (@links[a] == @links[b]) == are_same
  }
}

fn slot_of(place: Place, registers: Registers, memory: Memory) -> Slot {
  object = registers.links[place.object] else fail Fault.null_link
  if memory.objects[object] != place.record { fail Fault.wrong_record }
  index = registers.number(place.index)
  if not 0 <= index < place.size { fail Fault.bad_index }
  (object, place.first_slot + index)
}

// Runs a function to its end.
pub fn run(program: Program, id: FunctionId, arguments: Registers, edit world: World) -> Returned {
  function = program.functions[id]
  var registers = first_registers(function, arguments), at = 0
  loop {
    op = function.code[at].op
    var next = at + 1
    match op {
      :jump(label) => next = function.labels[label]
      :branch(test, label) => if registers.passes(test) { next = function.labels[label] }
      :call(call) => {
        world.burn_fuel()
        returned = run(program, call.callee, arguments_of(call, registers), edit world)
        match call.destination {
          some(:link(to)) => registers.links[to] = returned.link
          some(:number(to)) => registers.numbers[to] = returned.number
          none => {}
        }
      }
      :leave(some(:link(register))) => return Returned { link: registers.links[register] }
      :leave(some(:number(number))) => return Returned { number: registers.number(number) }
      :leave(none) => return Returned {}
      else => step(op, edit registers, edit world)
    }

    if next <= at { world.burn_fuel() }
    at = next
  }
}

fn arguments_of(call: Call, registers: Registers) -> Registers {
  Registers {
    links: call.links.map(register => registers.links[register]),
    numbers: call.numbers.map(number => registers.number(number)),
  }
}

// Link register 0 is null, so the link arguments start at 1.
fn first_registers(function: Function, arguments: Registers) -> Registers {
  Registers {
    links: List.filled_by(function.link_names.size, i => arguments.links.get(i - 1) else none),
    numbers: List.filled_by(function.number_count, i => arguments.numbers.get(i) else 0),
  }
}

// Runs an instruction that goes on to the next one, and isn't a call.
fn step(op: Op, edit registers: Registers, edit world: World) {
  match op {
    :label(_) => {}
    :poll => world.offer_collection()
    :allocate(to, record, may_collect) => {
      if may_collect { world.offer_collection() }
      registers.links[to] = world.memory.objects.size
      world.memory.objects.push(record)
    }
    :move_link(to, from) => registers.links[to] = registers.links[from]
    :load_link(to, place) => registers.links[to] =
      world.memory.links.get(slot_of(place, registers, world.memory)) else none
    :store_link(place, value, has_barrier) => {
      world.memory.links[slot_of(place, registers, world.memory)] = registers.links[value]
      if has_barrier {
        world.barriers += 1
        world.memory.barrier(registers.links[place.object])
      }
    }
    :barrier(object) => {
      world.barriers += 1
      world.memory.barrier(registers.links[object])
    }
    :compute(to, operator, a, b) =>
      registers.numbers[to] = compute(operator, registers.number(a), registers.number(b))
    :load_number(to, place) =>
      registers.numbers[to] = world.numbers.get(slot_of(place, registers, world.memory)) else 0
    :store_number(place, value) =>
      world.numbers[slot_of(place, registers, world.memory)] = registers.number(value)
    :print(value) => world.printed.push(registers.number(value))
    :jump(_) | :branch(_, _) | :call(_) | :leave(_) => panic("run handles these itself")
  }
}

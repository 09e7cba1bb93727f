// Runs a program on the simulated heap, and counts the barriers that it pays for.
import random
import ./heap { Address, Heap, HeapFull, MissedLink, null }
import ./program {
  Comparison, Function, FunctionId, Kind, Line, Number, Operator, Place, Program, Test, Value,
}

// Says at which of its chances the collector runs. A chance is a poll, or a `new` that may collect.
pub type Schedule =
  // At random, and less often as the heap and the roots grow, so that tracing doesn't take over.
  | by_seed(Int)
  // At those chances whose flag is set. The flags repeat.
  | by_pattern(Pattern)
  | every_nth(Interval)

pub type Pattern = List<Bool> where not it.is_empty()
pub type Interval = Int where it >= 1

pub data Settings {
  arguments: List<Int> = [],
  schedule: Schedule = :by_seed(1),
  // How many calls and backward jumps the run may make. Thinning adds none of either.
  fuel: Size? = none,
}

pub table Fault | message: Str {
  null_link     | "the link is null"
  wrong_record  | "the object is of another record"
  bad_index     | "the index is outside the table"
  overflow      | "the result doesn't fit in 64 bits"
  zero_divisor  | "the divisor is 0"
  heap_full     | "the heap is full"
  out_of_fuel   | "the fuel has run out"
}

pub type Ending =
  | finished
  | faulted(Fault, Line)
  // The line is that of the collection which found it.
  | missed(MissedLink, Line)

pub data Outcome {
  ending: Ending,
  link_stores: Int,
  barriers: Int,
  objects_recorded: Int,
  collections: Int,
  links_checked: Int,
}

// A call that's in progress. Its registers start at these positions in the two stacks.
type Frame { function: FunctionId, next: Int, link_base: Int, number_base: Int }

// A run, which can be stopped after each collection.
pub type Machine {
  pub readonly heap: Heap,
  schedule: Schedule,
  rng: random.Rng,
  fuel: Size?,
  // The link registers of all the calls in progress, which are the collector's roots.
  pub readonly links: List<Address> = [],
  numbers: List<Int> = [],
  // The running call is the last.
  frames: List<Frame> = [],
  // The line of the instruction that's running.
  line: Line = 0,
  chances: Int = 0,
  link_stores: Int = 0,
  barriers: Int = 0,
  pub readonly ending: Ending? = none,
}

// Runs a function to its end, and passes each number that it prints to `print`.
pub fn run(program: Program, start: FunctionId, settings: Settings, print: fn(Int)) -> Outcome {
  var machine = Machine.new(program, start, settings)
  while machine.ending is none { machine.advance(program, print) }
  machine.outcome()
}

// Prepares to run a function whose parameters are all numbers.
pub fn Machine.new(program: Program, start: FunctionId, settings: Settings) -> Machine {
  require program.functions[start].parameters == settings.arguments.map(_ => Kind.number)

  var machine = Machine {
    heap: Heap.new(program.records, program.runtime),
    schedule: settings.schedule,
    rng: random.new(if settings.schedule is :by_seed(seed) { seed } else { 0 }),
    fuel: settings.fuel,
  }

  frame = machine.push_frame(start, program.functions[start])
  machine.frames.push(frame)
  machine.numbers[..settings.arguments.size].copy_from(settings.arguments)
  machine
}

// Runs to the end of the next instruction that collects. However the run ends, a last collection
// checks the links that it stored since the one before.
pub fn Machine.advance(edit self, program: Program, print: fn(Int)) {
  require @ending is none

  // A collection that finds a miss ends the run, which reports that link, and nothing else does.
  claim every Heap.collect(_, _) failed link {
    @ending is some(:missed(found, _)) and found == link
  }

  claim if @ending is some(:missed(..)) { Heap.collect failed _ }

  // No link is stored after the last collection, so none goes unchecked.
  claim after Heap.store_link(_, _, _, _) returned _ { Heap.collect called }

  @execute(program, print) catch e {
    @ending = match e {
      Fault(fault) => :faulted(fault, @line)
      HeapFull(_) => :faulted(:heap_full, @line)
      MissedLink(link) => :missed(link, @line)
    }
  }

  if @ending is some(:finished | :faulted(..)) {
    @collect() catch link { @ending = :missed(link, @line) }
  }
}

pub fn Machine.outcome(self) -> Outcome {
  Outcome {
    ending: @ending else panic("only a run that has ended has an outcome"),
    link_stores: @link_stores,
    barriers: @barriers,
    objects_recorded: @heap.objects_recorded,
    collections: @heap.collections,
    links_checked: @heap.links_checked,
  }
}

fn Machine.execute(edit self, program: Program, print: fn(Int)) {
  var frame = @frames.pop() else panic("a run that hasn't ended has a call in progress")
  loop {
    function = program.functions[frame.function]
    match function.code[@run_to_transfer(function, edit frame, print)].op {
      :call(call) => {
        @burn_fuel()
        callee = @push_frame(call.callee, program.functions[call.callee])
        for i, link in call.links { @links[callee.link_base + 1 + i] = @link(frame, link) }
        for i, number in call.numbers { @numbers[callee.number_base + i] = @number(frame, number) }
        @frames.push(frame)
        frame = callee
      }
      :leave(value) => {
        caller = @frames.pop() else {
          @ending = :finished
          return
        }

        @pass_result(value, frame, caller, program.functions[caller.function])
        @links.truncate(frame.link_base)
        @numbers.truncate(frame.number_base)
        frame = caller
      }
      :poll => {
        @collect()
        return @frames.push(frame)
      }
      :allocate(to, record, _) => {
        @collect()
        @links[frame.link_base + to] = @heap.allocate(record)
        return @frames.push(frame)
      }
      else => panic("run_to_transfer runs every other instruction")
    }
  }
}

// The inner loop. It runs up to the next call, return or collection, and returns that
// instruction's position.
fn Machine.run_to_transfer(
  edit self,
  function: Function,
  edit frame: Frame,
  print: fn(Int),
) -> Int {
  var next = frame.next
  loop {
    instruction = function.code[next]
    next += 1
    @line = instruction.line
    match instruction.op {
      :label(_) => {}
      :jump(label) => next = @jump(next, function.labels[label])
      :branch(test, label) => if @passes(frame, test) { next = @jump(next, function.labels[label]) }
      :call(_) | :leave(_) => break
      :poll => if @takes_chance() { break }
      :allocate(to, record, may_collect) => {
        if may_collect and @takes_chance() { break }
        @links[frame.link_base + to] = @heap.allocate(record)
      }
      :move_link(to, from) => @links[frame.link_base + to] = @link(frame, from)
      :load_link(to, place) => @links[frame.link_base + to] = @heap.load_link(@slot(frame, place))
      :store_link(place, value, has_barrier) => {
        at = @slot(frame, place)
        @heap.store_link(at, @link(frame, value), instruction.line)
        @link_stores += 1
        if has_barrier {
          @barriers += 1
          @heap.store_barrier(@link(frame, place.object), at)
        }
      }
      :barrier(object) => {
        @barriers += 1
        @heap.barrier(@link(frame, object))
      }
      :compute(to, operator, a, b) =>
        @numbers[frame.number_base + to] = compute(operator, @number(frame, a), @number(frame, b))
      :load_number(to, place) =>
        @numbers[frame.number_base + to] = @heap.load_number(@slot(frame, place))
      :store_number(place, value) => @heap.store_number(@slot(frame, place), @number(frame, value))
      :print(value) => print(@number(frame, value))
    }
  }

  frame.next = next
  next - 1
}

fn Machine.push_frame(edit self, id: FunctionId, function: Function) -> Frame {
  frame = Frame { function: id, next: 0, link_base: @links.size, number_base: @numbers.size }
  @links.grow_by(function.link_names.size, null)
  @numbers.grow_by(function.number_count, 0)
  frame
}

fn Machine.pass_result(edit self, value: Value?, from: Frame, to: Frame, caller: Function) {
  :call(call) = caller.code[to.next - 1].op else panic("a caller waits just after its call")
  match (call.destination, value) {
    (none, _) => {}
    (some(:link(register)), some(:link(link))) =>
      @links[to.link_base + register] = @link(from, link)
    (some(:number(register)), some(:number(number))) =>
      @numbers[to.number_base + register] = @number(from, number)
    else => panic("the parser checks the kind of each result")
  }
}

// Returns the position to go on from, which is the one after the label.
inline fn Machine.jump(edit self, next: Int, label_at: Int) -> Int {
  if label_at < next { @burn_fuel() }
  label_at + 1
}

inline fn Machine.burn_fuel(edit self) {
  left = @fuel else return
  @fuel = Size.of(left - 1) else fail Fault.out_of_fuel
}

inline fn Machine.link(self, frame: Frame, register: u32) -> Address {
  @links[frame.link_base + register]
}

inline fn Machine.number(self, frame: Frame, number: Number) -> Int {
  match number {
    :register(register) => @numbers[frame.number_base + register]
    :literal(value) => value
  }
}

inline fn Machine.slot(self, frame: Frame, place: Place) -> Int {
  object = @link(frame, place.object)
  if object == null { fail Fault.null_link }
  if @heap.record_of(object) != place.record { fail Fault.wrong_record }
  index = @number(frame, place.index)
  if not 0 <= index < place.size { fail Fault.bad_index }
  heap.slot_at(object, place.first_slot + index)
}

inline fn Machine.passes(self, frame: Frame, test: Test) -> Bool {
  match test {
    :numbers(comparison, a, b) => compare(comparison, @number(frame, a), @number(frame, b))
    :links(a, b, are_same) => (@link(frame, a) == @link(frame, b)) == are_same
  }
}

// On a small heap, a seeded schedule takes one chance in this many.
const base_odds = 3

// It makes those odds longer by one for each so many old words or roots, so a chance costs on
// average the tracing of about this many.
const words_per_chance = 32

// It also collects once the new objects take this many words more than it has to trace.
const nursery_words = 1 << 20

// Whether the collector runs at this chance.
fn Machine.takes_chance(edit self) -> Bool {
  is_due = match @schedule {
    :by_seed(_) => {
      odds = base_odds + @heap.old_words() / words_per_chance + @links.size / words_per_chance
      @rng.below(odds) == 0 or @heap.new_words() > @heap.old_words() + @links.size + nursery_words
    }
    :by_pattern(flags) => flags[@chances % flags.size]
    :every_nth(interval) => (@chances + 1) % interval == 0
  }

  @chances += 1
  is_due
}

fn Machine.collect(edit self) { @heap.collect(edit @links) }

pub inline fn compare(comparison: Comparison, a: Int, b: Int) -> Bool {
  match comparison {
    :equal => a == b
    :unequal => a != b
    :less => a < b
    :at_most => a <= b
    :greater => a > b
    :at_least => a >= b
  }
}

pub inline fn compute(operator: Operator, a: Int, b: Int) -> Int {
  result = match operator {
    :add => a.checked_add(b)
    :subtract => a.checked_sub(b)
    :multiply => a.checked_mul(b)
    :divide | :remainder if b == 0 => fail Fault.zero_divisor
    :divide => a.checked_div(b)
    :remainder => if b == -1 { 0 } else { a % b }
  }

  result else fail Fault.overflow
}

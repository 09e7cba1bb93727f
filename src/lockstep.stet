// The proof that a thinned program does what the original does, and pays for no more barriers. It
// runs the two side by side on the plain interpreter. The command doesn't run this.
import ./checker { Certified }
import ./machine { compare }
import ./matching { Pin, is_matched, op_at }
import ./program { FunctionId, Line, Number, Op, Program, Test }
import ./reference { Frame, Registers, Run, World, is_outside_call, is_sound }
import ./thinning { Thinning }

// A program, and a thinned one that has passed both checkers.
pub type Versions { original: Program, thinned: Certified, pins: List<List<Pin>> }
  claim is_matched(@original, @thinned.program, @pins)

pub fn Versions.of(original: Program, keep: Set<Line> = Set()) -> Versions {
  Thinning { thinned, pins, .. } = thinning.thin(original, keep)
  Versions { original, thinned, pins }
}

pub data Runs { original: Run, thinned: Run }

// Calls main or an entry of each version, with the same arguments, heap, schedule and fuel.
pub fn Versions.call_both(self, id: FunctionId, arguments: Registers, world: World) -> Runs {
  require is_outside_call(@original, id, arguments) and world.memory.is_all_on_record()

  // They end in the same way, with the same output and the same heap, and neither misses a link.
  claim result.thinned.ending == result.original.ending
  claim are_alike(result.original.world, result.thinned.world)
  claim result.thinned.ending is some(:finished(_) | :faulted(_))

  // A run that finishes has paid for no more barriers.
  claim if result.thinned.ending is some(:finished(_)) {
    result.thinned.world.barriers <= result.original.world.barriers
  }

  var runs = Runs {
    original: Run.start(@original, id, arguments, world),
    thinned: Run.start(@thinned.program, id, arguments, world),
  }

  while runs.thinned.ending is none {
    invariant are_in_step(self, runs)

    frame = runs.thinned.frame
    match op_of(@thinned.program, frame) {
      some(:barrier(_)) => runs.thinned.advance(@thinned.program)
      some(:branch(test, _)) if op_of(@original, runs.original.frame) is some(:label(_)) =>
        @run_copied_test(edit runs, test)
      some(:label(_)) if @pins[frame.function][frame.at].is_tested => @enter_loop(edit runs)
      some(:label(_) | :jump(_) | :branch(..)) => @jump(edit runs)
      some(:call(_)) => @enter(edit runs)
      some(:leave(_)) => @leave(edit runs)
      some(:store_link(..)) => @store(edit runs)
      else => @step(edit runs)
    }
  }

  runs
}

// If the copy jumps, the original passes the loop's label and jumps at the real test.
fn Versions.run_copied_test(self, edit runs: Runs, test: Test) {
  proved require are_in_step(self, runs) and runs.thinned.ending is none
  proved require op_of(@thinned.program, runs.thinned.frame) is some(:branch(copied, _))
    and copied == test
  proved require op_of(@original, runs.original.frame) is some(:label(_))
  claim are_in_step(self, runs)

  if runs.thinned.frame.registers.passes(test) {
    runs.original.advance(@original)
    runs.original.advance(@original)
  }

  runs.thinned.advance(@thinned.program)
}

// Each passes the loop's label, and then its test.
fn Versions.enter_loop(self, edit runs: Runs) {
  proved require are_in_step(self, runs) and runs.thinned.ending is none
  proved require op_of(@thinned.program, runs.thinned.frame) is some(:label(_))
  proved require pin_of(@pins, runs.thinned.frame)?.is_tested == true
  claim are_in_step(self, runs)

  @advance_both(edit runs)
  @advance_both(edit runs)
}

// In the rest, each runs the same instruction, but perhaps for a store's barrier. They're apart
// because that keeps each proof short.
fn Versions.jump(self, edit runs: Runs) {
  proved require are_in_step(self, runs) and runs.thinned.ending is none
  proved require match op_of(@thinned.program, runs.thinned.frame) {
    some(:jump(_)) => true
    some(:branch(..)) => op_of(@original, runs.original.frame) is not some(:label(_))
    some(:label(_)) => pin_of(@pins, runs.thinned.frame)?.is_tested == false
    else => false
  }

  claim are_in_step(self, runs)

  @advance_both(edit runs)
}

fn Versions.enter(self, edit runs: Runs) {
  proved require are_in_step(self, runs) and runs.thinned.ending is none
  proved require op_of(@thinned.program, runs.thinned.frame) is some(:call(_))
  claim are_in_step(self, runs)

  @advance_both(edit runs)
}

fn Versions.leave(self, edit runs: Runs) {
  proved require are_in_step(self, runs) and runs.thinned.ending is none
  proved require op_of(@thinned.program, runs.thinned.frame) is some(:leave(_))
  claim are_in_step(self, runs)

  @advance_both(edit runs)
}

fn Versions.store(self, edit runs: Runs) {
  proved require are_in_step(self, runs) and runs.thinned.ending is none
  proved require op_of(@thinned.program, runs.thinned.frame) is some(:store_link(..))
  claim are_in_step(self, runs)

  @advance_both(edit runs)
}

fn Versions.step(self, edit runs: Runs) {
  proved require are_in_step(self, runs) and runs.thinned.ending is none
  proved require op_of(@thinned.program, runs.thinned.frame) is some(
    :poll
      | :allocate(..)
      | :move_link(..)
      | :load_link(..)
      | :compute(..)
      | :load_number(..)
      | :store_number(..)
      | :print(_)
  )
  claim are_in_step(self, runs)

  @advance_both(edit runs)
}

fn Versions.advance_both(self, edit runs: Runs) {
  runs.original.advance(@original)
  runs.thinned.advance(@thinned.program)
}

fn op_of(program: Program, frame: Frame) -> read Op? {
  op_at(try program.functions.get(frame.function), frame.at)
}

// Whether the two are the same in all but their barriers, and what those have put on record.
spec fn are_alike(a: World, b: World) -> Bool {
  a.printed == b.printed
    and a.memory.objects == b.memory.objects
    and identical(a.memory.young, b.memory.young)
    and identical(a.memory.links, b.memory.links)
    and identical(a.numbers, b.numbers)
    and a.pattern == b.pattern
    and a.chances == b.chances
    and a.fuel == b.fuel
}

spec fn pin_of(pins: [List<Pin>], frame: Frame) -> Pin? {
  (try pins.get(frame.function)).get(frame.at)
}

spec fn lead_of(pins: [List<Pin>], frame: Frame) -> Int { pin_of(pins, frame)?.lead else 0 }

// What a caller has left, once it has handed its callee a share.
spec fn lead_left(pins: [List<Pin>], caller: Frame) -> Int {
  own = pins.get(caller.function) else return 0
  own.get(caller.at + 1)?.lead else 0
}

spec fn is_pinned(pins: [List<Pin>], original: Frame, thinned: Frame) -> Bool {
  original.function == thinned.function
    and original.registers == thinned.registers
    and pin_of(pins, thinned)?.at == original.at
}

// Whether the frame is at a loop's label, and won't jump at the test below it.
spec fn will_enter(program: Program, frame: Frame) -> Bool {
  function = program.functions.get(frame.function) else return false
  op_at(function, frame.at + 1) is some(:branch(test, _)) and not passes(frame.registers, test)
}

// This is Registers.passes, with an answer even for registers that don't exist.
spec fn passes(registers: Registers, test: Test) -> Bool {
  match test {
    :numbers(comparison, a, b) =>
      compare(comparison, number_of(registers, a), number_of(registers, b))
    :links(a, b, are_same) => (registers.links.get(a) == registers.links.get(b)) == are_same
  }
}

spec fn number_of(registers: Registers, number: Number) -> Int {
  claim Int.min_value() <= result <= Int.max_value()

  match number {
    :register(register) => registers.numbers.get(register) else 0
    :literal(value) => value
  }
}

// What stays true from each pin to the next.
spec fn are_in_step(versions: Versions, runs: Runs) -> Bool {
  Runs { original, thinned } = runs
  pins = versions.pins
  lead = thinned.world.barriers - original.world.barriers
  if not is_sound(versions.thinned.program, versions.thinned.summaries, thinned) { return false }
  if not are_alike(original.world, thinned.world) or original.ending != thinned.ending {
    return false
  }

  if thinned.ending is some(ending) { return ending is not :finished(_) or lead <= 0 }
  original.world.memory.is_all_on_record()
    and is_pinned(pins, original.frame, thinned.frame)
    and (pin_of(pins, thinned.frame)?.is_tested == false
      or will_enter(versions.original, original.frame))
    and original.callers.size == thinned.callers.size
    and every i, caller in thinned.callers { is_pinned(pins, original.callers[i], caller) }
    and lead
      <= lead_of(pins, thinned.frame) + thinned.callers.sum(caller => lead_left(pins, caller))
}

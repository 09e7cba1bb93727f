// Runs a program and its thinned version with the same collections, and compares them.
import ./machine { Outcome, Settings }
import ./program { FunctionId, Program }

pub data Runs { original: Outcome, thinned: Outcome, is_same_output: Bool }

pub fn compare(original: Program, thinned: Program, start: FunctionId, settings: Settings) -> Runs {
  var first_output = List<Int>(), second_output = List<Int>()
  first = machine.run(original, start, settings, number => first_output.push(number))
  second = machine.run(thinned, start, settings, number => second_output.push(number))
  Runs { original: first, thinned: second, is_same_output: first_output == second_output }
}

// Whether the two printed the same, had the same heap at each collection, and ended the same way.
pub fn Runs.agree(self) -> Bool {
  @is_same_output
    and @original.fingerprint == @thinned.fingerprint
    and @original.ending == @thinned.ending
}

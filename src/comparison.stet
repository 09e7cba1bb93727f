// Runs a program and its thinned version side by side, with the same collections, and compares
// them.
import ./machine { Machine, Outcome, Settings }
import ./program { FunctionId, Program }

pub data Runs {
  original: Outcome,
  thinned: Outcome,
  is_same_output: Bool,
  // Whether each collection left the two with the same roots and the same words.
  is_same_heap: Bool,
}

pub fn compare(original: Program, thinned: Program, start: FunctionId, settings: Settings) -> Runs {
  var first = Machine.new(original, start, settings), second = Machine.new(thinned, start, settings)
  var first_output = List<Int>(), second_output = List<Int>(), is_same_heap = true
  while first.ending is none or second.ending is none {
    if first.ending is none { first.advance(original, number => first_output.push(number)) }
    if second.ending is none {
      second.advance(thinned, number => second_output.push(number))
    }

    if not have_same_heap(first, second) { is_same_heap = false }
  }

  Runs {
    original: first.outcome(),
    thinned: second.outcome(),
    is_same_output: first_output == second_output,
    is_same_heap,
  }
}

fn have_same_heap(first: Machine, second: Machine) -> Bool {
  first.heap.collections == second.heap.collections
    and first.links == second.links
    and first.heap.has_same_words(second.heap)
}

// Whether the two printed the same, had the same heap at each collection, and ended the same way.
pub fn Runs.agree(self) -> Bool {
  @is_same_output and @is_same_heap and @original.ending == @thinned.ending
}

// Takes the needless barriers out of a program. drafting.stet decides which those are, keeping.stet
// puts back the ones that `--keep` names, and the result has to pass both checkers.
import ./checker { Certified }
import ./drafting { Draft, Drafter }
import ./hoisting { Addition, Hoist }
import ./keeping { Kept }
import ./matching { Pin, is_matched }
import ./program { Line, Program }
import ./verdicts { Verdict }

pub data Thinning {
  // Its instructions keep the lines that they had in the original.
  thinned: Certified,
  verdicts: List<Verdict>,
  additions: List<Addition>,
  // Their positions are in the original.
  hoists: List<Hoist>,
  pins: List<List<Pin>>,
  // The lines of the stores that had to keep their barriers, and those of them that wouldn't have.
  keep: Set<Line>,
  restored: Set<Line>,
  // In order, the lines of the other stores that only have their barriers because of `keep`.
  unasked: List<Line>,
}

// The program has a bare store or a barrier instruction at this line. Dropping one of its barriers
// could leave such a store uncovered.
pub data AlreadyThinned { line: Line }

// The stores at the lines in `keep` get their barriers back once the rest is decided, so that no
// other store goes bare because of them.
pub fn thin(original: Program, keep: Set<Line> = Set()) -> Thinning {
  claim if succeeds { is_matched(original, result.thinned.program, result.pins) }
  claim if succeeds {
    result.keep == keep and keeping.is_obeyed(keep, original, result.thinned.program, result.pins)
  }

  require_every_barrier(original)
  drafter = Drafter(original)
  Kept { draft, pins, restored, unasked } = keeping.put_back(drafter, drafter.plain(keep), keep)
  Draft { program, summaries, verdicts, additions, hoists } = take draft

  thinned = Certified.of(program, summaries) else panic("the checker disagrees with the analysis")
  if not is_matched(original, thinned.program, pins) { panic("thinning has changed the program") }
  if not keeping.is_obeyed(keep, original, thinned.program, pins) { panic("a kept store is bare") }
  Thinning { thinned, verdicts, additions, hoists, pins, keep, restored, unasked }
}

fn require_every_barrier(program: Program) {
  for function in program.functions {
    for instruction in function.code {
      if instruction.op.is_thinned() { fail AlreadyThinned { line: instruction.line } }
    }
  }
}

// Takes the needless barriers out of a program.
import ./checker { Certified }
import ./collecting { Collecting }
import ./flow { Flow }
import ./hoisting { Addition, Hoist }
import ./keeping
import ./leads
import ./matching { Pin, is_matched }
import ./program { Line, Program }
import ./verdicts { Verdict, judge }

pub data Thinning {
  // Its instructions keep the lines that they had in the original.
  thinned: Certified,
  verdicts: List<Verdict>,
  additions: List<Addition>,
  // Their positions are in the original.
  hoists: List<Hoist>,
  pins: List<List<Pin>>,
  // The lines of the stores that had to keep their barriers, and those of them that wouldn't have.
  keep: Set<Line>,
  restored: Set<Line>,
  // In order, the lines of the other stores that only have their barriers because of `keep`.
  unasked: List<Line>,
}

// The program has a bare store or a barrier instruction at this line. Dropping one of its barriers
// could leave such a store uncovered.
pub data AlreadyThinned { line: Line }

// The stores at the lines in `keep` get their barriers back once the rest is decided, so that no
// other store goes bare because of them.
pub fn thin(original: Program, keep: Set<Line> = Set()) -> Thinning {
  claim if succeeds { is_matched(original, result.thinned.program, result.pins) }
  claim if succeeds {
    result.keep == keep and keeping.is_obeyed(keep, original, result.thinned.program, result.pins)
  }

  require_every_barrier(original)

  var program = without_null_barriers(original)
  var hoists =
    hoisting.find(program, Collecting.of(program), judge(program, Flow.of(program)), keep)
  hoisting.insert(edit program, hoists)

  // The barrier above one loop may cover the object of another, such as one in a function it calls.
  var flow = Flow.of(program)
  needed = hoisting.without_covered(hoists, flow)
  var additions = hoisting.additions(needed, flow)
  if needed != hoists {
    hoists = needed
    program = without_null_barriers(original)
    hoisting.insert(edit program, hoists)
    flow = Flow.of(program)
  }

  drop_barriers(edit program, flow, verdict => verdict.can_be_bare())
  was_bare = if keep.is_empty() { Set<Line>() } else { keeping.bare_lines(program) }

  // A barrier above a loop goes if nothing pays for it. Other stores may then need their own again.
  repaid = keeping.repaid_pins(original, program, hoists, keep)
  unnamed = hoisting.filter(hoists, (_, target) => not target.relies_on_named)
  if repaid is none and unnamed != hoists {
    hoists = unnamed
    program = without_null_barriers(original)
    hoisting.insert(edit program, hoists)
    flow = Flow.of(program)
    if hoisting.without_covered(hoists, flow) != hoists { panic("fewer barriers can't cover more") }
    additions = hoisting.additions(hoists, flow)
    drop_barriers(edit program, flow, verdict => verdict.can_be_bare())
  }

  // The finished program is analyzed afresh, so that no reason names a barrier that has gone.
  flow = Flow.of(program)
  summaries = flow.summaries(program)
  keeping.put_back(edit program, keep)
  decided = judge(program, flow)
  thinned = Certified.of(program, summaries) else panic("the checker disagrees with the analysis")
  pins = repaid else leads.follow(hoisting.pins(original, hoists), thinned.program)
  if not is_matched(original, thinned.program, pins) { panic("thinning has changed the program") }
  if not keeping.is_obeyed(keep, original, thinned.program, pins) { panic("a kept store is bare") }

  unasked = decided
    .filter(
      verdict => verdict.has_barrier and was_bare.has(verdict.line) and not keep.has(verdict.line)
    )
    .map(verdict => verdict.line)
  restored = keep.intersection(was_bare)
  Thinning { thinned, verdicts: decided, additions, hoists, pins, keep, restored, unasked }
}

fn require_every_barrier(program: Program) {
  for function in program.functions {
    for instruction in function.code {
      if instruction.op.is_thinned() { fail AlreadyThinned { line: instruction.line } }
    }
  }
}

// A store of null loses its barrier first, so that no other store comes to rely on that barrier.
fn without_null_barriers(original: Program) -> Program {
  var program = copy original
  drop_barriers(edit program, Flow.of(original), verdict => verdict.stores_null())
  program
}

fn drop_barriers(edit program: Program, take flow: Flow, should_drop: fn(Verdict) -> Bool) {
  for verdict in judge(program, flow).filter(should_drop) {
    edit op = program.functions[verdict.function].code[verdict.at].op
    :store_link(place, value, _) = op else panic("a verdict is about a link store")
    op = :store_link(place, value, has_barrier: false)
  }
}

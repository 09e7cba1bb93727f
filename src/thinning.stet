// Takes the needless barriers out of a program.
import ./checker { Certified }
import ./flow { Flow }
import ./program { Line, Program }
import ./verdicts { Verdict, judge }

pub data Thinning {
  // Its instructions keep the lines that they had in the original.
  thinned: Certified,
  verdicts: List<Verdict>,
}

// The program has a bare store or a barrier instruction at this line. Dropping one of its barriers
// could leave such a store uncovered.
pub data AlreadyThinned { line: Line }

pub fn thin(original: Program) -> Thinning {
  require_every_barrier(original)

  // A store of null loses its barrier first, so that no other store comes to rely on that barrier.
  var program = copy original
  for verdict in judge(program, Flow.of(program)) {
    if verdict.stores_null() { drop_barrier(edit program, verdict) }
  }

  // The barriers that go now had nothing to record, so the flow stays true without them.
  flow = Flow.of(program)
  var decided = judge(program, flow)
  for edit verdict in decided {
    if verdict.known is not none and not verdict.needs_barrier() {
      drop_barrier(edit program, verdict)
      verdict.has_barrier = false
    }
  }

  summaries = flow.summaries(program)
  thinned = Certified.of(program, summaries) else panic("the checker disagrees with the analysis")
  Thinning { thinned, verdicts: decided }
}

fn require_every_barrier(program: Program) {
  for function in program.functions {
    for instruction in function.code {
      if instruction.op is :barrier(_) | :store_link(_, _, false) {
        fail AlreadyThinned { line: instruction.line }
      }
    }
  }
}

fn drop_barrier(edit program: Program, verdict: Verdict) {
  edit op = program.functions[verdict.function].code[verdict.at].op
  :store_link(place, value, _) = op else panic("a verdict is about a link store")
  op = :store_link(place, value, has_barrier: false)
}

// Returns the thinned program's text. It's an edit of the original's, so comments and layout stay.
pub fn Thinning.listing(self, source: Str) -> Text {
  var lines = source.lines().map(line => Text(line))
  for verdict in @verdicts {
    if verdict.has_barrier { continue }
    edit line = lines[verdict.line - 1]
    line.insert(line.size - line.trim_start().size + "store".size, ".bare")
  }

  var text = ""
  for line in lines { text.add("{line}\n") }
  text
}

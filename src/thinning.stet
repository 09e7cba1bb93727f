// Takes the needless barriers out of a program.
import ./checker { Certified }
import ./flow { Flow }
import ./hoisting { Hoist }
import ./program { Line, Program }
import ./verdicts { Verdict, judge }

pub data Thinning {
  // Its instructions keep the lines that they had in the original.
  thinned: Certified,
  verdicts: List<Verdict>,
  // Their positions are in the original.
  hoists: List<Hoist>,
}

// The program has a bare store or a barrier instruction at this line. Dropping one of its barriers
// could leave such a store uncovered.
pub data AlreadyThinned { line: Line }

pub fn thin(original: Program) -> Thinning {
  require_every_barrier(original)

  // A store of null loses its barrier first, so that no other store comes to rely on that barrier.
  var program = copy original
  for verdict in judge(program, Flow.of(program)) {
    if verdict.stores_null() { drop_barrier(edit program, verdict) }
  }

  var flow = Flow.of(program)
  hoists = hoisting.find(program, flow.collecting, judge(program, flow))
  if not hoists.is_empty() {
    hoisting.insert(edit program, hoists)
    flow = Flow.of(program)
  }

  // The barriers that go now had nothing to record, so the flow stays true without them.
  var decided = judge(program, flow)
  for edit verdict in decided {
    if verdict.known is not none and not verdict.needs_barrier() {
      drop_barrier(edit program, verdict)
      verdict.has_barrier = false
    }
  }

  summaries = flow.summaries(program)
  thinned = Certified.of(program, summaries) else panic("the checker disagrees with the analysis")
  Thinning { thinned, verdicts: decided, hoists }
}

fn require_every_barrier(program: Program) {
  for function in program.functions {
    for instruction in function.code {
      if instruction.op is :barrier(_) | :store_link(_, _, false) {
        fail AlreadyThinned { line: instruction.line }
      }
    }
  }
}

fn drop_barrier(edit program: Program, verdict: Verdict) {
  edit op = program.functions[verdict.function].code[verdict.at].op
  :store_link(place, value, _) = op else panic("a verdict is about a link store")
  op = :store_link(place, value, has_barrier: false)
}

// Returns the thinned program's text. It's an edit of the original's, so comments and layout stay.
pub fn Thinning.listing(self, original: Program, source: Str) -> Text {
  var lines = source.lines().map(line => Text(line))
  for verdict in @verdicts {
    if verdict.has_barrier { continue }
    edit line = lines[verdict.line - 1]
    line.insert(indent_of(line).size + "store".size, ".bare")
  }

  for hoist in @hoists {
    function = original.functions[hoist.function]
    first = lines[function.code[hoist.top + 1].line - 1]
    indent = indent_of(lines[hoist.stores[0].line - 1])
    var added = ""
    if hoist.copies_test { added.add("{first.cut('#').0.trim_end()}\n") }
    for store in hoist.stores {
      added.add("{indent}barrier {function.link_names[store.object]}\n")
    }

    lines[function.code[hoist.top].line - 1].insert(0, added)
  }

  var text = ""
  for line in lines { text.add("{line}\n") }
  text
}

fn indent_of(line: Str) -> Str { line[..line.size - line.trim_start().size] }

// Takes the needless barriers out of a program.
import ./checker { Certified }
import ./collecting { Collecting }
import ./flow { Flow }
import ./hoisting { Addition, Hoist }
import ./keeping
import ./leads
import ./matching { Pin, is_matched }
import ./parser
import ./program { Line, Program }
import ./verdicts { Verdict, judge }

pub data Thinning {
  // Its instructions keep the lines that they had in the original.
  thinned: Certified,
  verdicts: List<Verdict>,
  additions: List<Addition>,
  // Their positions are in the original.
  hoists: List<Hoist>,
  pins: List<List<Pin>>,
  // The lines of the stores that had to keep their barriers, and those of them that wouldn't have.
  keep: Set<Line>,
  restored: Set<Line>,
  // In order, the lines of the other stores that only have their barriers because of `keep`.
  unasked: List<Line>,
}

// The program has a bare store or a barrier instruction at this line. Dropping one of its barriers
// could leave such a store uncovered.
pub data AlreadyThinned { line: Line }

// The stores at the lines in `keep` get their barriers back once the rest is decided, so that no
// other store goes bare because of them.
pub fn thin(original: Program, keep: Set<Line> = Set()) -> Thinning {
  claim if succeeds { is_matched(original, result.thinned.program, result.pins) }
  claim if succeeds {
    result.keep == keep and keeping.is_obeyed(keep, original, result.thinned.program, result.pins)
  }

  require_every_barrier(original)

  var program = without_null_barriers(original)
  var hoists =
    hoisting.find(program, Collecting.of(program), judge(program, Flow.of(program)), keep)
  hoisting.insert(edit program, hoists)

  // The barrier above one loop may cover the object of another, such as one in a function it calls.
  var flow = Flow.of(program)
  needed = hoisting.without_covered(hoists, flow)
  var additions = hoisting.additions(needed, flow)
  if needed != hoists {
    hoists = needed
    program = without_null_barriers(original)
    hoisting.insert(edit program, hoists)
    flow = Flow.of(program)
  }

  drop_barriers(edit program, flow, verdict => verdict.can_be_bare())
  was_bare = if keep.is_empty() { Set<Line>() } else { keeping.bare_lines(program) }

  // A barrier above a loop goes if nothing pays for it. Other stores may then need their own again.
  repaid = keeping.repaid_pins(original, program, hoists, keep)
  unnamed = hoisting.filter(hoists, (_, target) => not target.relies_on_named)
  if repaid is none and unnamed != hoists {
    hoists = unnamed
    program = without_null_barriers(original)
    hoisting.insert(edit program, hoists)
    flow = Flow.of(program)
    if hoisting.without_covered(hoists, flow) != hoists { panic("fewer barriers can't cover more") }
    additions = hoisting.additions(hoists, flow)
    drop_barriers(edit program, flow, verdict => verdict.can_be_bare())
  }

  // The finished program is analyzed afresh, so that no reason names a barrier that has gone.
  flow = Flow.of(program)
  summaries = flow.summaries(program)
  keeping.put_back(edit program, keep)
  decided = judge(program, flow)
  thinned = Certified.of(program, summaries) else panic("the checker disagrees with the analysis")
  pins = repaid else leads.follow(hoisting.pins(original, hoists), thinned.program)
  if not is_matched(original, thinned.program, pins) { panic("thinning has changed the program") }
  if not keeping.is_obeyed(keep, original, thinned.program, pins) { panic("a kept store is bare") }

  unasked = decided
    .filter(
      verdict => verdict.has_barrier and was_bare.has(verdict.line) and not keep.has(verdict.line)
    )
    .map(verdict => verdict.line)
  restored = keep.intersection(was_bare)
  Thinning { thinned, verdicts: decided, additions, hoists, pins, keep, restored, unasked }
}

fn require_every_barrier(program: Program) {
  for function in program.functions {
    for instruction in function.code {
      if instruction.op.is_thinned() { fail AlreadyThinned { line: instruction.line } }
    }
  }
}

// A store of null loses its barrier first, so that no other store comes to rely on that barrier.
fn without_null_barriers(original: Program) -> Program {
  var program = copy original
  drop_barriers(edit program, Flow.of(original), verdict => verdict.stores_null())
  program
}

fn drop_barriers(edit program: Program, take flow: Flow, should_drop: fn(Verdict) -> Bool) {
  for verdict in judge(program, flow).filter(should_drop) {
    edit op = program.functions[verdict.function].code[verdict.at].op
    :store_link(place, value, _) = op else panic("a verdict is about a link store")
    op = :store_link(place, value, has_barrier: false)
  }
}

// Returns the thinned program's text. It's the text that gets used, so that's read back and checked
// too.
pub fn Thinning.listing(take self, original: Program, source: Str) -> Text {
  claim is_thinned_text(result, original, old @pins, old @keep)

  // The thinned program is freed before its text is read back.
  pins = copy @pins
  keep = copy @keep
  text = @edit_source(original, source)
  if not is_thinned_text(text, original, pins, keep) {
    panic("the listing isn't the thinned program")
  }

  text
}

// Whether the text is safe on the original's runtime, and is the original but for its barriers, and
// has those that it had to keep.
fn is_thinned_text(
  text: Str,
  original: Program,
  pins: [List<Pin>],
  keep: Set<Line> = Set(),
) -> Bool {
  listed = verdicts.verify(parser.parse(text, original.runtime)) catch _ { return false }
  is_matched(original, listed.program, pins)
    and keeping.is_obeyed(keep, original, listed.program, pins)
}

// The listing is an edit of the original's text, so comments and layout stay.
fn Thinning.edit_source(take self, original: Program, source: Str) -> Text {
  var lines = source.lines().map(line => Text(line))
  for verdict in @verdicts {
    if verdict.has_barrier { continue }
    edit line = lines[verdict.line - 1]
    line.insert(indent_of(line).size + "store".size, ".bare")
  }

  for hoist in @hoists {
    function = original.functions[hoist.function]
    first = lines[function.code[hoist.top + 1].line - 1]
    indent = indent_of(lines[hoist.targets[0].store_line - 1])
    var added = ""
    if hoist.copies_test { added.add("{first.cut('#').0.trim_end()}\n") }
    for target in hoist.targets {
      added.add("{indent}barrier {function.link_names[target.object]}\n")
    }

    lines[hoist.line - 1].insert(0, added)
  }

  var text = ""
  for line in lines { text.add("{line}\n") }
  text
}

fn indent_of(line: Str) -> Str { line[..line.size - line.trim_start().size] }

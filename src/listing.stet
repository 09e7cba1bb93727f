// Writes a thinned program as text. That's an edit of the original's, so comments and layout stay.
import ./keeping
import ./matching { Pin, is_matched }
import ./parser
import ./program { Line, Program }
import ./thinning { Thinning }
import ./verdicts

// Returns the thinned program's text. It's the text that gets used, so that's read back and checked
// too.
pub fn thinned_text(original: Program, source: Str, take thinning: Thinning) -> Text {
  claim is_thinned_text(result, original, old thinning.pins, old thinning.keep)

  // The thinned program is freed before its text is read back.
  pins = copy thinning.pins
  keep = copy thinning.keep
  text = edit_source(original, source, thinning)
  if not is_thinned_text(text, original, pins, keep) {
    panic("the listing isn't the thinned program")
  }

  text
}

// Whether the text is safe on the original's runtime, and is the original but for its barriers, and
// has those that it had to keep.
fn is_thinned_text(
  text: Str,
  original: Program,
  pins: [List<Pin>],
  keep: Set<Line> = Set(),
) -> Bool {
  listed = verdicts.verify(parser.parse(text, original.runtime)) catch _ { return false }
  is_matched(original, listed.program, pins)
    and keeping.is_obeyed(keep, original, listed.program, pins)
}

fn edit_source(original: Program, source: Str, take thinning: Thinning) -> Text {
  var lines = source.lines().map(line => Text(line))
  for verdict in thinning.verdicts {
    if verdict.has_barrier { continue }
    edit line = lines[verdict.line - 1]
    line.insert(indent_of(line).size + "store".size, ".bare")
  }

  for hoist in thinning.hoists {
    function = original.functions[hoist.function]
    first = lines[function.code[hoist.top + 1].line - 1]
    indent = indent_of(lines[hoist.targets[0].store_line - 1])
    var added = ""
    if hoist.copies_test { added.add("{first.cut('#').0.trim_end()}\n") }
    for target in hoist.targets {
      added.add("{indent}barrier {function.link_names[target.object]}\n")
    }

    lines[hoist.line - 1].insert(0, added)
  }

  var text = ""
  for line in lines { text.add("{line}\n") }
  text
}

fn indent_of(line: Str) -> Str { line[..line.size - line.trim_start().size] }

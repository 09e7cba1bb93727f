import random
import ./samples
import ./shorthand { declared, ops_of, thinned }
import ./thinning { thin }

test "comments and indents stay" {
  expect thinned("S; \t S  # store it") == "S; \t bare  # store it"
}

test "any byte that can indent a line is passed over" {
  for byte in 0..128 {
    source = "{declared}store @p Node.next @q\n{Char(u8(byte))}store @p Node.next @q\r\nend"
    original = parser.parse(source) catch _ { continue }
    thinning = thin(original)
    expect ops_of(parser.parse(thinned_text(original, source, thinning)))
      == ops_of(thinning.thinned.program)
  }
}

test "a listing is the source, but for its barriers, however that's laid out" (seed: Int) {
  var rng = random.new(seed), source = ""
  for line in samples.program_text(seed).lines() {
    before = rng.choice(["", "", "  ", "\t", "\n", "# store\n"]) else ""
    after = rng.choice(["\n", "\n", "\r\n", " \n", "#é\n", " # goto L0\r\n"]) else ""
    source.add("{before}{line}{after}")
  }

  original = parser.parse(source)
  thinning = thin(original)
  lines = source.lines()
  var done = 0, added = 0
  for line in thinned_text(original, source, thinning).lines() {
    if lines.get(done) == line.replace("store.bare", "store") { done += 1 } else { added += 1 }
  }

  expect done == lines.size
  expect added == thinning.hoists.sum(hoist => hoist.targets.size + Int(hoist.copies_test))
}

test "a listing that has lost or gained a line is refused" {
  source = samples.program_text(each(0..4))
  original = parser.parse(source)
  thinning = thin(original)
  text = thinned_text(original, source, thinning)
  lines = text.lines().filter(line => not line.is_blank())
  for at, line in lines {
    // A function's `end` does the work of a last `return` that has no value.
    is_needless = line.trim() == "return" and lines[at + 1] == "end"
    lost = (lines[..at] + lines[at + 1..]).join("\n")
    expect is_thinned_text(lost, original, thinning.pins) == is_needless
    expect not is_thinned_text((lines[..=at] + lines[at..]).join("\n"), original, thinning.pins)
  }
}

test "a listing that has lost a barrier that it needs is refused" {
  original = parser.parse("{declared}store @p Node.next @q\nend")
  text = "{declared}store.bare @p Node.next @q\nend"
  expect not is_thinned_text(text, original, thin(original).pins)
}

test "a listing that has lost a barrier that it had to keep is refused" {
  original = parser.parse("{declared}store @p Node.next null\nend")
  text = "{declared}store.bare @p Node.next null\nend"
  pins = thin(original).pins
  expect is_thinned_text(text, original, pins)
  expect not is_thinned_text(text, original, pins, Set.of([Line(5)]))
}

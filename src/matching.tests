import ./hoisting
import ./parser
import ./program { Runtime }
import ./shorthand { expand }

const declared = "record Node @next count\nextern busy\nentry f n @p @q\n"

// The lines of f's body are separated by semicolons. S is short for a store to @p, and B for a bare
// one.
fn text_of(body: Str) -> Text {
  lines = body.replace("S", "store @p Node.next @q").replace("B", "store.bare @p Node.next @q")
  "{declared}{expand(lines)}\nend"
}

// Whether any pins at all make the two match, given the original's position for each instruction.
fn can_match(original: Str, thinned: Str, positions: [Size]) -> Bool {
  (before, after) = (parser.parse(text_of(original)), parser.parse(text_of(thinned)))
  function = Match {
    original: before.functions[1],
    thinned: after.functions[1],
    pins: [],
    all_pins: hoisting.pins(before, []),
  }

  has_pins(function, positions, [])
}

// Tries each way to go on from the pins that are chosen, with leads from -1 to 2.
fn has_pins(function: Match, positions: [Size], chosen: [Pin]) -> Bool {
  if chosen.size == positions.size { return Match { ..function, pins: chosen }.is_whole() }
  for lead in -1..=2 {
    for is_tested in [false, true] {
      pin = Pin { at: positions[chosen.size], lead: i32(lead), is_tested }
      if has_pins(function, positions, chosen + [pin]) { return true }
    }
  }

  false
}

test "a store may lose its barrier" { expect can_match("S; S", "S; B", [0, 1, 2]) }

test "a change to an instruction is refused, unless it's a store that loses its barrier" {
  (before, after) = each(
    ("print 1", "print 2"),
    ("S", "store.bare @q Node.next @q"),
    ("S", "store.bare @p Node.next null"),
    ("@p = new Node", "@p = new Node nocollect"),
    ("call busy", "poll"),
    ("B", "S"),
  )

  expect not can_match(before, after, [0, 1])
}

test "a change to a jump, or to where it goes, is refused" {
  expect can_match("x:; print n; goto x", "x:; print n; goto x", [0, 1, 2])
  expect not can_match("x:; print n; goto x", "print n; x:; goto x", [each(0..3), each(0..3), 2])
  expect not can_match("x:; if n < 0 goto x", "x:; if n < 1 goto x", [0, 1, 2])
}

test "an instruction can't be lost or added" {
  expect not can_match("print n; poll", "poll", [each(0..3), 2])
  expect not can_match("poll", "poll; poll", [0, each(0..2), 1])
}

test "an added barrier has to be paid for on every path" {
  expect can_match("S", "barrier @p; B", [0, 0, 1])
  expect not can_match("S", "barrier @p; S", [0, 0, 1])
  expect not can_match("S", "barrier @p; barrier @q; B", [0, 0, 0, 1])
  expect not can_match("if n < 0 goto x; S; x:", "barrier @p; if n < 0 goto x; B; x:", [
    0, 0, 1, 2, 3,
  ])
  expect not can_match("x:; if n < 0 goto x; S", "x:; barrier @p; if n < 0 goto x; B", [
    0, 1, 1, 2, 3,
  ])
}

test "a store above an added barrier can pay for it, if no path goes round that store" {
  expect can_match("S", "B; barrier @p", [0, 1, 1])
  expect not can_match("S", "B; barrier @p; barrier @q", [0, 1, 1, 1])
  expect not can_match("if n < 0 goto x; S; x:", "if n < 0 goto x; B; x:; barrier @p", [
    0, 1, 2, 3, 3,
  ])
  expect not can_match("S; x:; if n < 0 goto x", "B; x:; barrier @p; if n < 0 goto x", [
    0, 1, 2, 2, 3,
  ])
}

// Whether any leads from -1 to 1 make a program of straight code match its original. G is short for
// a call of g, and A for an added barrier.
fn is_paid(f: Str, g: Str) -> Bool {
  body = "{f}; end; func g @p @q; {g}".replace("G", "call g @p @q")
  before = parser.parse(text_of(body.replace("A; ", "").replace("B", "S")))
  after = parser.parse(text_of(body.replace("A", "barrier @p")))
  count = after.functions.sum(function => function.code.size)
  for choice in 0..3.pow(count) {
    var pins = List<List<Pin>>(), digits = choice
    for function in after.functions {
      var own = List<Pin>(), at: Size = 0
      for instruction in function.code {
        own.push(Pin { at, lead: i32(digits % 3 - 1) })
        digits /= 3
        if instruction.op is not :barrier(_) { at += 1 }
      }

      pins.push(own)
    }

    if is_matched(before, after, pins) { return true }
  }

  false
}

test "a caller or a callee can pay, but an entry has to come out even" {
  expect is_paid("B; G", "A; S") and is_paid("G; B", "A; S") and is_paid("A; G", "B")
  expect not is_paid("S; G", "A; S") and not is_paid("A; G", "S")
  expect not is_paid("B; G; G", "A; S") and not is_paid("A; A; G", "B")
}

test "a loop that may have no turns needs a true copy of its test" {
  looped = "y:; x:; if n < 0 goto y; S; goto x"
  rest = "barrier @p; x:; if n < 0 goto y; B; goto x"
  expect can_match(looped, "y:; if n < 0 goto y; {rest}", [0, 1, 1, 1, 2, 3, 4])
  expect not can_match(looped, "y:; if n < 1 goto y; {rest}", [0, 1, 1, 1, 2, 3, 4])
  expect not can_match(looped, "y:; {rest}", [0, 1, 1, 2, 3, 4])
}

test "a change to a declaration is refused" {
  source = text_of("S")
  original = parser.parse(source)
  pins = hoisting.pins(original, [])
  expect is_matched(original, original, pins)

  (before, after) = each(
    ("count", "count total"),
    ("extern busy", "extern busy nocollect"),
    ("extern busy", "extern idle"),
    ("extern busy", "extern busy n"),
    ("entry f", "func f"),
    ("n @p @q", "@p n @q"),
  )

  expect not is_matched(original, parser.parse(source.replace(before, after)), pins)
}

test "a change of runtime is refused" {
  original = parser.parse(text_of("S"))
  other = parser.parse(text_of("S"), Runtime { large: 1 })
  expect not is_matched(original, other, hoisting.pins(original, []))
}

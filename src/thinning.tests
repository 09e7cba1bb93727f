import random
import ./comparison
import ./machine { Pattern, Settings }
import ./parser
import ./program { Op, Runtime }
import ./samples
import ./shorthand { declared, thinned }

test "a store to a young object loses its barrier" {
  expect thinned("@p = new Node; S; call quiet; S") == "@p = new Node; bare; call quiet; bare"
  expect thinned("@p = new Node; call busy; S") == "@p = new Node; call busy; S"
}

test "one barrier stands for the stores after it, up to a possible collection" {
  expect thinned("S; S; poll; S; S") == "S; bare; poll; S; bare"
  expect thinned("S; @p = @q; S") == "S; @p = @q; S"
}

test "a barrier that one path needs stays" {
  expect thinned("if n < 0 goto x; S; x:; S") == "if n < 0 goto x; S; x:; S"
  expect thinned("if n < 0 goto x; S; goto y; x:; @p = new Node; y:; S")
    == "if n < 0 goto x; S; goto y; x:; @p = new Node; y:; bare"
}

test "a store of null has no barrier, and so covers nothing" {
  expect thinned("store @p Node.next null; S") == "store.bare @p Node.next null; S"
}

test "a store that nothing reaches is left alone" { expect thinned("return; S") == "return; S" }

test "a store that has to keep its barrier does, and no other changes" {
  expect thinned("@p = new Node; S; S!; S") == "@p = new Node; bare; S; bare"
  expect thinned("S!; S!; S") == "S; S; bare"
  expect thinned("store @p Node.next null!; S") == "store @p Node.next null; S"
  expect thinned("x:; S; S!; goto x") == "barrier @p; x:; bare; S; goto x"
  expect thinned("return; S!") == "return; S"
}

test "a barrier above a loop stays if another of the function's stores pays for it" {
  null_store = "store @p Node.next null"
  saved = "store.bare @p Node.next null"
  expect thinned("x:; S!; S; if n < 0 goto x") == "barrier @p; x:; S; bare; if n < 0 goto x"
  expect thinned("x:; if n < 0 goto y; S!; S; goto x; y:")
    == "if n < 0 goto y; barrier @p; x:; if n < 0 goto y; S; bare; goto x; y:"
  expect thinned("x:; S!; if n < 0 goto x; S") == "barrier @p; x:; S; if n < 0 goto x; bare"
  expect thinned("{null_store}; x:; S!; if n < 0 goto x")
    == "{saved}; barrier @p; x:; S; if n < 0 goto x"

  // One saving can't pay for each turn of an outer loop.
  expect thinned("{null_store}; y:; poll; x:; S!; if n < 0 goto x; if n < 1 goto y")
    == "{saved}; y:; poll; x:; S; if n < 0 goto x; if n < 1 goto y"
}

test "or if a caller or a callee does, each time that it runs" {
  null_store = "store @p Node.next null"
  looping = "end; func g n @p @q; poll; x:; S!; if n < 0 goto x"
  call = "call g n @p @q"
  expect thinned("{null_store}; {call}; {looping}").contains("barrier @p")
  expect thinned("y:; {call}; {null_store}; goto y; {looping}").contains("barrier @p")
  expect thinned("x:; S!; if n < 0 goto x; {call}; end; func g n @p @q; {null_store}")
    .contains("barrier @p")

  unpaid = each(
    "{null_store}; {call}; {call}; {looping}",
    "{null_store}; y:; {call}; if n < 0 goto y; {looping}",
    "{null_store}; {call}; {looping}; if n < 1 goto z; {call}; z:",
    "{null_store}; {call}; {looping.replace("func", "entry")}",
  )

  expect not thinned(unpaid).contains("barrier @p")
}

test "calls can multiply a saving or a cost past any count" {
  var doubling = ""
  for n in 0..80 {
    doubling.add("end; func g{n} @p @q; call g{n + 1} @p @q; call g{n + 1} @p @q; ")
  }

  doubling.add("end; func g80 @p @q")
  looping = "poll; x:; S!; if @p == @q goto x"
  expect thinned("call g0 @p @q; {looping}; {doubling}; store @p Node.next null")
    .contains("barrier @p")
  expect not thinned("call g0 @p @q; {doubling}; {looping}").contains("barrier @p")
}

test "a barrier above a loop goes if keeping its store would leave it unpaid for" {
  expect thinned("x:; S!; if n < 0 goto x") == "x:; S; if n < 0 goto x"
  expect thinned("x:; if n < 0 goto y; S!; goto x; y:") == "x:; if n < 0 goto y; S; goto x; y:"
  expect thinned("x:; S!; S!; if n < 0 goto x") == "x:; S; S; if n < 0 goto x"
  expect thinned("x:; if n < 0 goto y; S!; store @q Node.next @p; goto x; y:")
    == "if n < 0 goto y; barrier @q; x:; if n < 0 goto y; S; store.bare @q Node.next @p; goto x; y:"
}

test "and then the stores that only it covered get their barriers back" {
  expect thinned("x:; if n < 0 goto y; S; y:; S!; if n < 1 goto z; S; z:; if n < 2 goto x")
    == "x:; if n < 0 goto y; S; y:; S; if n < 1 goto z; bare; z:; if n < 2 goto x"

  callee = "end; func g n @p @q; if n < 0 goto y; S; y:"
  expect thinned("x:; call g n @p @q; S!; if n < 0 goto x; {callee}")
    == "x:; call g n @p @q; S; if n < 0 goto x; {callee}"
}

test "a barrier is only taken from a named store if some path of the turn has no other" {
  arms = "x:; if n < 0 goto y; S!; goto z; y:; S; z:; if n < 1 goto x"
  expect thinned(arms) == arms.replace("!", "")
  expect thinned("{arms}; S")
    == "barrier @p; {arms.replace("S", "bare").replace("bare!", "S")}; bare"

  // The barrier above the second loop goes, and that above the first has no need to.
  unpaid = "end; entry g n @p @q; x:; S!; if n < 0 goto x"
  expect thinned("x:; if n < 0 goto y; S!; y:; S; goto x; {unpaid}")
    == "barrier @p; x:; if n < 0 goto y; S; y:; bare; goto x; {unpaid.replace("!", "")}"
}

test "one saving can't pay for the barriers above two loops" {
  caller = "x:; call g n @p @q; S; if n < 0 goto x"
  callee = "end; func g n @p @q; S; @p = load @q Node.next; y:; S!; if n < 0 goto y"
  expect thinned("{caller}; {callee}")
    .ends_with("bare; @p = load @q Node.next; barrier @p; y:; S; if n < 0 goto y")
  expect thinned("{caller.replace("S", "S!")}; {callee}") == "{caller}; {callee.replace("!", "")}"
}

test "comments and indents stay" {
  expect thinned("S; \t S  # store it") == "S; \t bare  # store it"
}

test "any byte that can indent a line is passed over" {
  for byte in 0..128 {
    source = "{declared}store @p Node.next @q\n{Char(u8(byte))}store @p Node.next @q\r\nend"
    original = parser.parse(source) catch _ { continue }
    thinning = thin(original)
    expect ops_of(parser.parse(thinning.listing(original, source)))
      == ops_of(thinning.thinned.program)
  }
}

test "a listing is the source, but for its barriers, however that's laid out" (seed: Int) {
  var rng = random.new(seed), source = ""
  for line in samples.program_text(seed).lines() {
    before = rng.choice(["", "", "  ", "\t", "\n", "# store\n"]) else ""
    after = rng.choice(["\n", "\n", "\r\n", " \n", "#é\n", " # goto L0\r\n"]) else ""
    source.add("{before}{line}{after}")
  }

  original = parser.parse(source)
  thinning = thin(original)
  lines = source.lines()
  var done = 0, added = 0
  for line in thinning.listing(original, source).lines() {
    if lines.get(done) == line.replace("store.bare", "store") { done += 1 } else { added += 1 }
  }

  expect done == lines.size
  expect added == thinning.hoists.sum(hoist => hoist.stores.size + Int(hoist.copies_test))
}

test "a listing that has lost or gained a line is refused" {
  source = samples.program_text(each(0..4))
  original = parser.parse(source)
  thinning = thin(original)
  listing = thinning.listing(original, source)
  lines = listing.lines().filter(line => not line.is_blank())
  for at, line in lines {
    // A function's `end` does the work of a last `return` that has no value.
    is_needless = line.trim() == "return" and lines[at + 1] == "end"
    lost = (lines[..at] + lines[at + 1..]).join("\n")
    expect is_thinned_text(lost, original, thinning.pins) == is_needless
    expect not is_thinned_text((lines[..=at] + lines[at..]).join("\n"), original, thinning.pins)
  }
}

test "and so is one that has lost a barrier that it needs" {
  original = parser.parse("{declared}store @p Node.next @q\nend")
  listing = "{declared}store.bare @p Node.next @q\nend"
  expect not is_thinned_text(listing, original, thin(original).pins)
}

test "or one that it had to keep" {
  original = parser.parse("{declared}store @p Node.next null\nend")
  listing = "{declared}store.bare @p Node.next null\nend"
  pins = thin(original).pins
  expect is_thinned_text(listing, original, pins)
  expect not is_thinned_text(listing, original, pins, Set.of([Line(5)]))
}

test "a program that's been thinned isn't thinned again" {
  expect thinned(each("barrier @p", "store.bare @p Node.next null")) fails AlreadyThinned {
    line: 5,
  }
}

// Checks rules 3 to 5 on one sample, and returns how many barriers its runs saved.
fn check_runs(
  source: Str,
  patterns: [Pattern],
  runtime: Runtime = Runtime {},
  keep: Set<Line> = Set(),
) -> Int {
  original = parser.parse(source, runtime)
  thinning = thin(original, keep)
  listed = parser.parse(thinning.listing(original, source), runtime)
  expect ops_of(listed) == ops_of(thinning.thinned.program)
  _ = verdicts.verify(listed)

  start = original.find_function("main") else panic("a sample has a main")
  var saved = 0
  for pattern in patterns {
    settings = Settings { schedule: :by_pattern(pattern), fuel: 200 }
    runs = comparison.compare(original, thinning.thinned.program, start, settings)
    (before, after) = (runs.original, runs.thinned)
    expect after.ending is not :missed(..)
    expect after.ending == before.ending and runs.is_same_output
    expect runs.is_same_heap and after.links_checked == before.links_checked
    expect after.barriers <= before.barriers or after.ending is not :finished
    saved += before.barriers - after.barriers
  }

  saved
}

fn ops_of(program: Program) -> List<List<Op>> {
  program.functions.map(function => function.code.map(instruction => instruction.op))
}

test "a thinned program does what the original does" (seed: Int, patterns: List<Pattern>) {
  _ = check_runs(samples.program_text(seed), patterns, each(samples.runtimes))
}

test "and so it does when some stores keep their barriers" (seed: Int, patterns: List<Pattern>) {
  keep = samples.lines_to_keep(parser.parse(samples.program_text(seed)), seed)
  _ = check_runs(samples.program_text(seed), patterns, each(samples.runtimes), keep)
}

test "and wherever a loop's blocks and stores are written" (seed: Int, patterns: List<Pattern>) {
  source = samples.shuffled(each(samples.looping_text(seed), samples.program_text(seed)), seed)
  runtime = samples.runtimes[seed.floor_mod(samples.runtimes.size)]
  _ = check_runs(source, patterns, runtime)
  _ = check_runs(source, patterns, runtime, samples.lines_to_keep(parser.parse(source), seed))
}

test "and over many samples, it saves barriers" {
  var saved = 0
  var copied_tests = 0
  for seed in 0..500 {
    saved += check_runs(samples.program_text(seed), samples.patterns(seed))
    copied_tests += thin(parser.parse(samples.program_text(seed))).hoists
      .count(hoist => hoist.copies_test)
  }

  expect saved > 10_000 and copied_tests > 50
}

test "and so it does on each other runtime" {
  runtime = each(samples.runtimes[1..])
  var saved = 0
  for seed in 0..100 {
    saved += check_runs(samples.program_text(seed), samples.patterns(seed), runtime)
  }

  expect saved > 300
}

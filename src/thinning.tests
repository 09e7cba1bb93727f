import random
import ./comparison
import ./machine { Pattern, Settings }
import ./parser
import ./program { Barrier, Op, Runtime }
import ./samples
import ./shorthand { expand }

const declared =
  "record Node @next @kids[1]\nextern busy\nextern quiet nocollect\nentry f n @p @q\n"

// Thins the body of f, whose lines are separated by semicolons. S is short for a store to @p. A
// store that ends with ! has to keep its barrier.
fn thinned(body: Str, barrier: Barrier = :object) -> Text {
  marked = declared + expand(body).replace("S", "store @p Node.next @q") + "\nend\n"
  var keep = Set<Line>()
  for index, line in marked.lines() {
    if line.ends_with("!") { keep.add(Line(index + 1)) }
  }

  source = marked.replace("!\n", "\n")
  original = parser.parse(source, Runtime { barrier })
  listing = thin(original, keep).listing(original, source)
  listing.trim_prefix(declared)
    .trim_suffix("\nend\n")
    .replace("store @p Node.next @q", "S")
    .replace("store.bare @p Node.next @q", "bare")
    .replace("\n", "; ")
}

test "a store to a young object loses its barrier" {
  expect thinned("@p = new Node; S; call quiet; S") == "@p = new Node; bare; call quiet; bare"
  expect thinned("@p = new Node; call busy; S") == "@p = new Node; call busy; S"
}

test "one barrier stands for the stores after it, up to a possible collection" {
  expect thinned("S; S; poll; S; S") == "S; bare; poll; S; bare"
  expect thinned("S; @p = @q; S") == "S; @p = @q; S"
}

test "a barrier that one path needs stays" {
  expect thinned("if n < 0 goto x; S; x:; S") == "if n < 0 goto x; S; x:; S"
  expect thinned("if n < 0 goto x; S; goto y; x:; @p = new Node; y:; S")
    == "if n < 0 goto x; S; goto y; x:; @p = new Node; y:; bare"
}

test "a store of null has no barrier, and so covers nothing" {
  expect thinned("store @p Node.next null; S") == "store.bare @p Node.next null; S"
}

test "a store that nothing reaches is left alone" { expect thinned("return; S") == "return; S" }

test "a loop's barriers become one above it" {
  expect thinned("x:; S; if n < 0 goto x") == "barrier @p; x:; bare; if n < 0 goto x"
  expect thinned("x:; if n < 0 goto y; S; y:; S; goto x")
    == "barrier @p; x:; if n < 0 goto y; bare; y:; bare; goto x"
}

test "a loop that may have no turns has its test copied" {
  expect thinned("x:; if n < 0 goto y # done?; S; goto x; y:")
    == "if n < 0 goto y; barrier @p; x:; if n < 0 goto y # done?; bare; goto x; y:"
}

test "the barrier goes above the outermost loop that allows it" {
  expect thinned("x:; y:; S; if n < 0 goto y; goto x")
    == "barrier @p; x:; y:; bare; if n < 0 goto y; goto x"
  expect thinned("x:; poll; y:; S; if n < 0 goto y; goto x")
    == "x:; poll; barrier @p; y:; bare; if n < 0 goto y; goto x"
}

test "a loop gets no barrier if the one above another loop covers its object" {
  inner = "end; func g n @p @q; y:; if n < 0 goto z"
  expect thinned("x:; call g n @p @q; S; goto x; {inner}; S; goto y; z:")
    == "barrier @p; x:; call g n @p @q; bare; goto x; {inner}; bare; goto y; z:"
}

test "it stays in a loop that might collect, changes the object or has another way in" {
  body = each(
    "x:; S; call busy; goto x",
    "x:; S; @p = load @p Node.next; goto x",
    "if n < 0 goto y; x:; print n; y:; S; goto x",
    "x:; print n; y:; S; if n < 0 goto x; poll; goto y",
  )

  expect thinned(body) == body
}

test "and in one whose first turn might not store" {
  body = each(
    "x:; print n; if n < 0 goto y; S; goto x; y:",
    "x:; if n < 0 goto y; S; y:; if n < 9 goto x",
    "x:; if n < 0 goto y; if n < 9 goto x; S; goto x; y:",
    "x:; if n < 0 goto y; return; y:; S; goto x",
  )

  expect thinned(body) == body
}

// Expects the loop at x to get a barrier above it, and all its stores to go bare.
fn expect_hoisted(body: Str) {
  expect thinned(body) == body.replace("S", "bare").replace("x:", "barrier @p; x:")
}

test "a loop's blocks can be anywhere, and the code that it exits to isn't among them" {
  expect_hoisted(
    each(
      "goto go; far:; print n; goto x; go:; x:; S; if n < 0 goto far",
      "x:; goto far; y:; if n < 0 goto x; return; far:; S; goto y",
      "x:; S; if n < 0 goto far; poll; @p = @q; return; far:; goto x",
      "if n < 1 goto out; x:; S; if n < 0 goto far; out:; return; far:; goto x",
    )
  )
}

test "a block that's written elsewhere can be another way in, or a way out before the store" {
  body = each(
    "if n < 1 goto far; x:; S; y:; if n < 0 goto far; if n < 2 goto x; return; far:; goto y",
    "goto far; x:; S; if n < 0 goto far; return; far:; print n; if n < 1 goto y; goto x; y:; goto x",
    "x:; print n; if n < 0 goto far; y:; S; goto x; far:; if n < 1 goto y",
  )

  expect thinned(body) == body
}

test "a line that nothing reaches is a loop's if it runs into the loop, or lies within it" {
  expect_hoisted("x:; S; goto x; {each("poll", "goto x")}")
  expect_hoisted("x:; S; if n < 0 goto far; return; poll; return; far:; goto x")

  body = each(
    "x:; S; goto y; poll; y:; goto x",
    "x:; S; goto y; @p = @q; return; y:; goto x",
    "x:; S; if n < 0 goto y; return; poll; y:; goto x",
    "x:; S; if n < 0 goto far; y:; goto x; far:; goto z; poll; return; z:; goto y",
  )

  expect thinned(body) == body
}

test "a first turn can store on different paths, or through a copy that it makes" {
  to_copy = "store @c Node.next @q"
  body = each(
    "x:; if n < 0 goto y; S; goto z; y:; @c = @p; {to_copy}; z:; goto x",
    "x:; @b = @p; @c = @b; @b = @q; {to_copy}; goto x",
    "x:; @c = @p; y:; {to_copy}; if n < 0 goto y; goto x",
  )

  expect thinned(body)
    == "barrier @p; {body.replace("S", "bare").replace("store @c", "store.bare @c")}"
}

test "a copy doesn't count if it may be from before the turn, or of another object" {
  to_copy = "store @c Node.next @q"
  body = each(
    "@c = @p; x:; {to_copy}; @c = @p; goto x",
    "x:; @c = @p; y:; {to_copy}; @c = load @c Node.next; if n < 0 goto y; goto x",
    "x:; @c = @p; if n < 0 goto y; S; @c = @q; y:; {to_copy}; goto x",
    "x:; @c = @p; {to_copy}; @p = @q; goto x",
  )

  expect thinned(body) == body
}

const to_table = "store @p Node.kids[0] @q"

test "under card, only stores to plain fields are combined, or get a barrier above a loop" {
  expect thinned("{to_table}; {to_table}; S; {to_table}; S", :card)
    == "{to_table}; {to_table}; S; {to_table}; bare"
  expect thinned("x:; {to_table}; goto x", :card) == "x:; {to_table}; goto x"
  expect thinned("x:; {to_table}; S; goto x", :card) == "barrier @p; x:; {to_table}; bare; goto x"

  seldom_plain = "x:; {to_table}; if n < 0 goto y; S; y:; goto x"
  expect thinned(seldom_plain, :card) == seldom_plain
}

test "under slot, nothing is combined or added" {
  body = each("S; S", "x:; S; goto x")
  expect thinned(body, :slot) == body
}

test "under every kind, a young object or a null value needs no barrier" {
  body = each("@p = new Node; {to_table}", "store @p Node.kids[0] null")
  expect thinned(body, each(Barrier.all)) == body.replace("store", "store.bare")
}

test "a store that has to keep its barrier does, and no other changes" {
  expect thinned("@p = new Node; S; S!; S") == "@p = new Node; bare; S; bare"
  expect thinned("S!; S!; S") == "S; S; bare"
  expect thinned("store @p Node.next null!; S") == "store @p Node.next null; S"
  expect thinned("x:; S; S!; goto x") == "barrier @p; x:; bare; S; goto x"
  expect thinned("return; S!") == "return; S"
}

test "a barrier above a loop stays if another of the function's stores pays for it" {
  null_store = "store @p Node.next null"
  saved = "store.bare @p Node.next null"
  expect thinned("x:; S!; S; if n < 0 goto x") == "barrier @p; x:; S; bare; if n < 0 goto x"
  expect thinned("x:; if n < 0 goto y; S!; S; goto x; y:")
    == "if n < 0 goto y; barrier @p; x:; if n < 0 goto y; S; bare; goto x; y:"
  expect thinned("x:; S!; if n < 0 goto x; S") == "barrier @p; x:; S; if n < 0 goto x; bare"
  expect thinned("{null_store}; x:; S!; if n < 0 goto x")
    == "{saved}; barrier @p; x:; S; if n < 0 goto x"

  // One saving can't pay for each turn of an outer loop.
  expect thinned("{null_store}; y:; poll; x:; S!; if n < 0 goto x; if n < 1 goto y")
    == "{saved}; y:; poll; x:; S; if n < 0 goto x; if n < 1 goto y"
}

test "or if a caller or a callee does, each time that it runs" {
  null_store = "store @p Node.next null"
  looping = "end; func g n @p @q; poll; x:; S!; if n < 0 goto x"
  call = "call g n @p @q"
  expect thinned("{null_store}; {call}; {looping}").contains("barrier @p")
  expect thinned("y:; {call}; {null_store}; goto y; {looping}").contains("barrier @p")
  expect thinned("x:; S!; if n < 0 goto x; {call}; end; func g n @p @q; {null_store}")
    .contains("barrier @p")

  unpaid = each(
    "{null_store}; {call}; {call}; {looping}",
    "{null_store}; y:; {call}; if n < 0 goto y; {looping}",
    "{null_store}; {call}; {looping}; if n < 1 goto z; {call}; z:",
    "{null_store}; {call}; {looping.replace("func", "entry")}",
  )

  expect not thinned(unpaid).contains("barrier @p")
}

test "calls can multiply a saving or a cost past any count" {
  var doubling = ""
  for n in 0..80 {
    doubling.add("end; func g{n} @p @q; call g{n + 1} @p @q; call g{n + 1} @p @q; ")
  }

  doubling.add("end; func g80 @p @q")
  looping = "poll; x:; S!; if @p == @q goto x"
  expect thinned("call g0 @p @q; {looping}; {doubling}; store @p Node.next null")
    .contains("barrier @p")
  expect not thinned("call g0 @p @q; {doubling}; {looping}").contains("barrier @p")
}

test "a barrier above a loop goes if keeping its store would leave it unpaid for" {
  expect thinned("x:; S!; if n < 0 goto x") == "x:; S; if n < 0 goto x"
  expect thinned("x:; if n < 0 goto y; S!; goto x; y:") == "x:; if n < 0 goto y; S; goto x; y:"
  expect thinned("x:; S!; S!; if n < 0 goto x") == "x:; S; S; if n < 0 goto x"
  expect thinned("x:; if n < 0 goto y; S!; store @q Node.next @p; goto x; y:")
    == "if n < 0 goto y; barrier @q; x:; if n < 0 goto y; S; store.bare @q Node.next @p; goto x; y:"
}

test "and then the stores that only it covered get their barriers back" {
  expect thinned("x:; if n < 0 goto y; S; y:; S!; if n < 1 goto z; S; z:; if n < 2 goto x")
    == "x:; if n < 0 goto y; S; y:; S; if n < 1 goto z; bare; z:; if n < 2 goto x"

  callee = "end; func g n @p @q; if n < 0 goto y; S; y:"
  expect thinned("x:; call g n @p @q; S!; if n < 0 goto x; {callee}")
    == "x:; call g n @p @q; S; if n < 0 goto x; {callee}"
}

test "a barrier is only taken from a named store if some path of the turn has no other" {
  arms = "x:; if n < 0 goto y; S!; goto z; y:; S; z:; if n < 1 goto x"
  expect thinned(arms) == arms.replace("!", "")
  expect thinned("{arms}; S")
    == "barrier @p; {arms.replace("S", "bare").replace("bare!", "S")}; bare"

  // The barrier above the second loop goes, and that above the first has no need to.
  unpaid = "end; entry g n @p @q; x:; S!; if n < 0 goto x"
  expect thinned("x:; if n < 0 goto y; S!; y:; S; goto x; {unpaid}")
    == "barrier @p; x:; if n < 0 goto y; S; y:; bare; goto x; {unpaid.replace("!", "")}"
}

test "one saving can't pay for the barriers above two loops" {
  caller = "x:; call g n @p @q; S; if n < 0 goto x"
  callee = "end; func g n @p @q; S; @p = load @q Node.next; y:; S!; if n < 0 goto y"
  expect thinned("{caller}; {callee}")
    .ends_with("bare; @p = load @q Node.next; barrier @p; y:; S; if n < 0 goto y")
  expect thinned("{caller.replace("S", "S!")}; {callee}") == "{caller}; {callee.replace("!", "")}"
}

test "comments and indents stay" {
  expect thinned("S; \t S  # store it") == "S; \t bare  # store it"
}

test "any byte that can indent a line is passed over" {
  for byte in 0..128 {
    source = "{declared}store @p Node.next @q\n{Char(u8(byte))}store @p Node.next @q\r\nend"
    original = parser.parse(source) catch _ { continue }
    thinning = thin(original)
    expect ops_of(parser.parse(thinning.listing(original, source)))
      == ops_of(thinning.thinned.program)
  }
}

test "a listing is the source, but for its barriers, however that's laid out" (seed: Int) {
  var rng = random.new(seed), source = ""
  for line in samples.program_text(seed).lines() {
    before = rng.choice(["", "", "  ", "\t", "\n", "# store\n"]) else ""
    after = rng.choice(["\n", "\n", "\r\n", " \n", "#é\n", " # goto L0\r\n"]) else ""
    source.add("{before}{line}{after}")
  }

  original = parser.parse(source)
  thinning = thin(original)
  lines = source.lines()
  var done = 0, added = 0
  for line in thinning.listing(original, source).lines() {
    if lines.get(done) == line.replace("store.bare", "store") { done += 1 } else { added += 1 }
  }

  expect done == lines.size
  expect added == thinning.hoists.sum(hoist => hoist.stores.size + Int(hoist.copies_test))
}

test "a listing that has lost or gained a line is refused" {
  source = samples.program_text(each(0..4))
  original = parser.parse(source)
  thinning = thin(original)
  listing = thinning.listing(original, source)
  lines = listing.lines().filter(line => not line.is_blank())
  for at, line in lines {
    // A function's `end` does the work of a last `return` that has no value.
    is_needless = line.trim() == "return" and lines[at + 1] == "end"
    lost = (lines[..at] + lines[at + 1..]).join("\n")
    expect is_thinned_text(lost, original, thinning.pins) == is_needless
    expect not is_thinned_text((lines[..=at] + lines[at..]).join("\n"), original, thinning.pins)
  }
}

test "and so is one that has lost a barrier that it needs" {
  original = parser.parse("{declared}store @p Node.next @q\nend")
  listing = "{declared}store.bare @p Node.next @q\nend"
  expect not is_thinned_text(listing, original, thin(original).pins)
}

test "or one that it had to keep" {
  original = parser.parse("{declared}store @p Node.next null\nend")
  listing = "{declared}store.bare @p Node.next null\nend"
  pins = thin(original).pins
  expect is_thinned_text(listing, original, pins)
  expect not is_thinned_text(listing, original, pins, Set.of([Line(5)]))
}

test "a program that's been thinned isn't thinned again" {
  expect thinned(each("barrier @p", "store.bare @p Node.next null")) fails AlreadyThinned {
    line: 5,
  }
}

// Checks rules 3 to 5 on one sample, and returns how many barriers its runs saved.
fn check_runs(
  source: Str,
  patterns: [Pattern],
  runtime: Runtime = Runtime {},
  keep: Set<Line> = Set(),
) -> Int {
  original = parser.parse(source, runtime)
  thinning = thin(original, keep)
  listed = parser.parse(thinning.listing(original, source), runtime)
  expect ops_of(listed) == ops_of(thinning.thinned.program)
  _ = verdicts.verify(listed)

  start = original.find_function("main") else panic("a sample has a main")
  var saved = 0
  for pattern in patterns {
    settings = Settings { schedule: :by_pattern(pattern), fuel: 200 }
    runs = comparison.compare(original, thinning.thinned.program, start, settings)
    (before, after) = (runs.original, runs.thinned)
    expect after.ending is not :missed(..)
    expect after.ending == before.ending and runs.is_same_output
    expect runs.is_same_heap and after.links_checked == before.links_checked
    expect after.barriers <= before.barriers or after.ending is not :finished
    saved += before.barriers - after.barriers
  }

  saved
}

fn ops_of(program: Program) -> List<List<Op>> {
  program.functions.map(function => function.code.map(instruction => instruction.op))
}

test "a thinned program does what the original does" (seed: Int, patterns: List<Pattern>) {
  _ = check_runs(samples.program_text(seed), patterns, each(samples.runtimes))
}

test "and so it does when some stores keep their barriers" (seed: Int, patterns: List<Pattern>) {
  keep = samples.lines_to_keep(parser.parse(samples.program_text(seed)), seed)
  _ = check_runs(samples.program_text(seed), patterns, each(samples.runtimes), keep)
}

test "and wherever a loop's blocks and stores are written" (seed: Int, patterns: List<Pattern>) {
  source = samples.shuffled(each(samples.looping_text(seed), samples.program_text(seed)), seed)
  runtime = samples.runtimes[seed.floor_mod(samples.runtimes.size)]
  _ = check_runs(source, patterns, runtime)
  _ = check_runs(source, patterns, runtime, samples.lines_to_keep(parser.parse(source), seed))
}

test "and over many samples, it saves barriers" {
  var saved = 0
  var copied_tests = 0
  for seed in 0..500 {
    saved += check_runs(samples.program_text(seed), samples.patterns(seed))
    copied_tests += thin(parser.parse(samples.program_text(seed))).hoists
      .count(hoist => hoist.copies_test)
  }

  expect saved > 10_000 and copied_tests > 50
}

test "and so it does on each other runtime" {
  runtime = each(samples.runtimes[1..])
  var saved = 0
  for seed in 0..100 {
    saved += check_runs(samples.program_text(seed), samples.patterns(seed), runtime)
  }

  expect saved > 300
}

import ./comparison
import ./listing
import ./machine { Pattern, Settings }
import ./parser
import ./program { Runtime }
import ./samples
import ./shorthand { ops_of, thinned }

test "a store to a young object loses its barrier" {
  expect thinned("@p = new Node; S; call quiet; S") == "@p = new Node; bare; call quiet; bare"
  expect thinned("@p = new Node; call busy; S") == "@p = new Node; call busy; S"
}

test "one barrier stands for the stores after it, up to a possible collection" {
  expect thinned("S; S; poll; S; S") == "S; bare; poll; S; bare"
  expect thinned("S; @p = @q; S") == "S; @p = @q; S"
}

test "a barrier that one path needs stays" {
  expect thinned("if n < 0 goto x; S; x:; S") == "if n < 0 goto x; S; x:; S"
  expect thinned("if n < 0 goto x; S; goto y; x:; @p = new Node; y:; S")
    == "if n < 0 goto x; S; goto y; x:; @p = new Node; y:; bare"
}

test "a store of null has no barrier, and so covers nothing" {
  expect thinned("store @p Node.next null; S") == "store.bare @p Node.next null; S"
}

test "a store that nothing reaches is left alone" { expect thinned("return; S") == "return; S" }

test "a program that's been thinned isn't thinned again" {
  expect thinned(each("barrier @p", "store.bare @p Node.next null")) fails AlreadyThinned {
    line: 5,
  }
}

// Checks rules 3 to 5 on one sample, and returns how many barriers its runs saved.
fn check_runs(
  source: Str,
  patterns: [Pattern],
  runtime: Runtime = Runtime {},
  keep: Set<Line> = Set(),
) -> Int {
  original = parser.parse(source, runtime)
  thinning = thin(original, keep)
  listed = parser.parse(listing.thinned_text(original, source, thinning), runtime)
  expect ops_of(listed) == ops_of(thinning.thinned.program)
  _ = verdicts.verify(listed)

  start = original.find_function("main") else panic("a sample has a main")
  var saved = 0
  for pattern in patterns {
    settings = Settings { schedule: :by_pattern(pattern), fuel: 200 }
    runs = comparison.compare(original, thinning.thinned.program, start, settings)
    (before, after) = (runs.original, runs.thinned)
    expect after.ending is not :missed(..)
    expect after.ending == before.ending and runs.is_same_output
    expect runs.is_same_heap and after.links_checked == before.links_checked
    expect after.barriers <= before.barriers or after.ending is not :finished
    saved += before.barriers - after.barriers
  }

  saved
}

test "a thinned program does what the original does" (seed: Int, patterns: List<Pattern>) {
  _ = check_runs(samples.program_text(seed), patterns, each(samples.runtimes))
}

test "a program that's thinned with --keep does what the original does" (
  seed: Int,
  patterns: List<Pattern>,
) {
  keep = samples.lines_to_keep(parser.parse(samples.program_text(seed)), seed)
  _ = check_runs(samples.program_text(seed), patterns, each(samples.runtimes), keep)
}

test "thinning changes no run, wherever a loop's blocks and stores are written" (
  seed: Int,
  patterns: List<Pattern>,
) {
  source = samples.shuffled(each(samples.looping_text(seed), samples.program_text(seed)), seed)
  runtime = samples.runtimes[seed.floor_mod(samples.runtimes.size)]
  _ = check_runs(source, patterns, runtime)
  _ = check_runs(source, patterns, runtime, samples.lines_to_keep(parser.parse(source), seed))
}

test "over many samples, thinning saves barriers and copies tests" {
  var saved = 0
  var copied_tests = 0
  for seed in 0..500 {
    saved += check_runs(samples.program_text(seed), samples.patterns(seed))
    copied_tests += thin(parser.parse(samples.program_text(seed))).hoists
      .count(hoist => hoist.copies_test)
  }

  expect saved > 10_000 and copied_tests > 50
}

test "thinning saves barriers on each runtime that the options can describe" {
  runtime = each(samples.runtimes[1..])
  var saved = 0
  for seed in 0..100 {
    saved += check_runs(samples.program_text(seed), samples.patterns(seed), runtime)
  }

  expect saved > 300
}

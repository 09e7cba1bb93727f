import ./machine { Settings }
import ./parser
import ./samples
import ./thinning

const no_arguments = Registers { links: [], numbers: [] }

// The reference doesn't track lines, so this leaves them out.
fn summary_of(ending: machine.Ending) -> Text {
  match ending {
    :finished => "finished"
    :faulted(fault, _) => fault.name
    :missed(_, _) => "missed"
  }
}

// Runs main on both, expects them to agree, and returns how they ended.
fn run_both(parsed: Program, pattern: Pattern) -> Text {
  start = parsed.find_function("main") else panic("a sample has a main")
  var run = Run.start(parsed, start, no_arguments, World { pattern, fuel: 200 })
  while run.ending is none { run.advance(parsed) }
  world = run.world
  var ending: Text = match run.ending {
    some(:faulted(fault)) => fault.name
    some(:missed) => "missed"
    else => "finished"
  }

  if not world.memory.is_all_on_record() { ending = "missed" }

  var printed = List<Int>()
  settings = Settings { schedule: :by_pattern(pattern), fuel: 200 }
  outcome = machine.run(parsed, start, settings, number => printed.push(number))
  expect summary_of(outcome.ending) == ending
  expect printed == world.printed and outcome.barriers == world.barriers
  ending
}

test "the machine agrees with the reference, and misses the same links" (
  seed: Int,
  pattern: Pattern,
) {
  _ = run_both(parser.parse(samples.program_text(seed, has_bare_stores: true)), pattern)
}

test "they agree on samples that end in each way" {
  var endings = Map<Text, Int>()
  for seed in 0..200 {
    parsed = parser.parse(samples.program_text(seed, has_bare_stores: true))
    for pattern in samples.patterns(seed) { endings.increment(run_both(parsed, pattern)) }
  }

  expect endings["finished"] > 300 and endings["missed"] > 100
  expect endings["out_of_fuel"] > 20 and endings["null_link"] > 0
  expect ["wrong_record", "bad_index", "overflow", "zero_divisor"].all(name => endings.has(name))
}

// The proof doesn't cover a run that panics, so this also shows that such runs don't.
test "a thinned program runs on the reference without a miss" (seed: Int, pattern: Pattern) {
  certified = thinning.thin(parser.parse(samples.program_text(seed))).thinned
  start = certified.program.find_function("main") else panic("a sample has a main")
  run = call_entry(certified, start, no_arguments, World { pattern, fuel: 200 })
  expect run.ending is some(:finished(_) | :faulted(_)) and run.world.memory.is_all_on_record()
}

import ./machine { Pattern }
import ./parser
import ./samples

const no_arguments = Registers { links: [], numbers: [] }

fn run_alone(parsed: Program, start: FunctionId, world: World) -> Run {
  var run = Run.start(parsed, start, no_arguments, world)
  while run.ending is none { run.advance(parsed) }
  run
}

// The proof only covers calls that return, so this shows that they do.
test "side by side, each version runs just as it does alone" (seed: Int, pattern: Pattern) {
  original = parser.parse(samples.program_text(seed), each(samples.runtimes))
  start = original.find_function("main") else panic("a sample has a main")
  world = World { pattern, fuel: 200 }
  versions = Versions.of(original, each(Set<Line>(), samples.lines_to_keep(original, seed)))
  runs = versions.call_both(start, no_arguments, world)
  expect runs.original == run_alone(original, start, world)
  expect runs.thinned == run_alone(versions.thinned.program, start, world)
}

test "a run that faults may have paid for a barrier that saved nothing" {
  original = parser.parse(
    "record Node @next\nfunc main\n@a = new Node\npoll\nx:\nn = 1 / 0\nstore @a Node.next @a\ngoto x\nend"
  )

  runs = Versions.of(original).call_both(0, no_arguments, World { pattern: [true], fuel: 9 })
  expect runs.thinned.ending == :faulted(:zero_divisor)
  expect (runs.original.world.barriers, runs.thinned.world.barriers) == (0, 1)
}

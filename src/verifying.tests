// Checks all that `verify` says of a random program against the slow model.
import random
import server/scenarios { CommandResult, run_command }
import ./causes { Model, Point }
import ./parser
import ./program { Runtime }
import ./samples
import ./thinning
import ./tool { with_tool }

// What a line of the report should say of its store.
data Fault { line: Int, is_reached: Bool }

fn faults_in(source: Str, runtime: Runtime) -> List<Fault> {
  program = parser.parse(source, runtime)
  model = Model(program)
  var faults = List<Fault>()
  for id, function in program.functions {
    for at, instruction in function.code {
      :store_link(place, value, false) = instruction.op else continue
      point = Point { function: u32(id), at }
      is_reached = model.is_reached(point)
      if not is_reached or needs_barrier(model, point, place.object, value) {
        faults.push(Fault { line: instruction.line, is_reached })
      }
    }
  }

  faults.sorted_by(fault => fault.line)
}

fn needs_barrier(model: Model, point: Point, object: u32, value: u32) -> Bool {
  may_be_old = model.causes(point, object, mixes_callers: true).any(cause => match cause.event {
    :null | :barrier(_) => false
    :made(_) => cause.since.first_collection is not none and not cause.since.is_covered
    :born_old(_) | :loaded(_) | :outside(_) => not cause.since.is_covered
  })

  may_be_old
    and model.causes(point, value, mixes_callers: true)
      .any(cause => cause.event is not :null | :barrier(_))
}

// Returns a thinned sample, or one with careless bare stores. Up to two slips may then cut code
// off, or make a store unsafe.
fn slipped_sample(seed: Int, thinned_for: Runtime = Runtime {}) -> Text {
  var rng = random.new(seed)
  var source = samples.program_text(seed, has_bare_stores: true)
  if rng.chance(0.7) {
    whole = samples.program_text(seed)
    original = parser.parse(whole, thinned_for)
    source = thinning.thin(original).listing(original, whole)
  }

  for _ in 0..rng.below(3) {
    source = match rng.below(5) {
      0 => source.replace("func main", "func Main")
      1 => source.replace("entry ", "func ")
      else => with_a_stray_line(source, edit rng)
    }
  }

  source
}

// Puts a goto, a return or a poll above one of the stores or calls.
fn with_a_stray_line(source: Str, edit rng: random.Rng) -> Text {
  var lines = source.lines().map(line => Text(line)), strays = List<(Int, Text)>(), leave = ""
  for at, line in lines {
    if line.starts_with("func") or line.starts_with("entry") {
      leave = match line.words().last() {
        some("link") => "return @a"
        some("number") => "return k"
        else => "return"
      }
    } else if line.starts_with("store") or line.contains("call ") {
      strays.extend([(at, "goto L0"), (at, leave), (at, "poll")])
    }
  }

  if rng.choice(strays) is some((at, stray)) { lines.insert(at, stray) }
  lines.join("\n")
}

// Returns the faults that were rightly reported.
fn check_report(source: Str, runtime: Runtime = Runtime {}) -> List<Fault> {
  faults = faults_in(source, runtime)
  result = run_command("verify -{samples.options(runtime)}", input: source)
  if faults.is_empty() {
    expect result == CommandResult { stdout: "Every bare store is safe on every path.\n" }
    return faults
  }

  lines = result.stdout.lines()
  expect result.exit_code == 1 and result.stderr == "" and lines.size == faults.size
  for i, fault in faults {
    if fault.is_reached {
      expect lines[i].starts_with("line {fault.line} needs a barrier: ")
    } else {
      expect lines[i]
        == "line {fault.line} can't be checked: no path from main or an entry reaches it"
    }
  }

  faults
}

test "verify lists just the bare stores that are unreached or unsafe" (seed: Int) with scenarios {
  with_tool(() => { _ = check_report(slipped_sample(seed)) })
}

test "so it does on each runtime, for a file thinned for that or another" (seed: Int)
    with scenarios {
  other = samples.runtimes[seed.floor_mod(samples.runtimes.size)]
  with_tool(() => {
    source = slipped_sample(seed, thinned_for: other)
    for runtime in samples.runtimes { _ = check_report(source, runtime) }
  })
}

test "and the samples give reports with neither kind, each kind and both" with scenarios {
  with_tool(() => {
    var kinds = Map<(Bool, Bool), Int>()
    for seed in 0..300 {
      faults = check_report(slipped_sample(seed))
      kinds.increment(
        (faults.any(fault => fault.is_reached), faults.any(fault => not fault.is_reached))
      )
    }

    expect kinds.size == 4 and kinds.all((_, count) => count >= 5)
  })
}

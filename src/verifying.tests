// What `verify` says: first of small programs, and then of random ones against the slow model.
import random
import server/scenarios { CommandResult, run_command }
import ./causes { Model, Point }
import ./checker { Certified }
import ./flow { Flow }
import ./listing
import ./parser
import ./program { Runtime }
import ./samples
import ./thinning
import ./tool { examples, refusal, unsafe, with_tool }
import ./verdicts

const all_safe = CommandResult { stdout: "Every bare store is safe on every path.\n" }

test "verify says why a bare store isn't safe" with scenarios {
  with_tool(examples, () => {
    expect run_command("verify bank.ir") == all_safe
    expect run_command("verify unsafe.ir") == CommandResult {
      exit_code: 1,
      stdout: "line 10 needs a barrier: @account was young, but the allocation at line 9 might collect\n",
    }
  })
}

fn unchecked(line: Int) -> Text {
  "line {line} can't be checked: no path from main or an entry reaches it\n"
}

test "verify doesn't pass a file whose main is misspelled" with scenarios {
  with_tool(() => {
    expect run_command("verify -", input: unsafe.replace("func main", "func Main"))
      == CommandResult { exit_code: 1, stdout: unchecked(10) }
  })
}

test "verify lists unreached and unsafe stores together, by line" with scenarios {
  source = """
    record Account @owner @history
    func set_owner @account @owner
      store.bare @account Account.owner @owner
    end
    entry post @account @posting
      store.bare @account Account.history @posting
    end
    func close @account @posting
      store.bare @account Account.history @posting
      call set_owner @account @posting
    end
    """

  needy = "line 6 needs a barrier: @account may be old, as outside code can pass it to post\n"
  with_tool(() => {
    expect run_command("verify -", input: source)
      == CommandResult { exit_code: 1, stdout: unchecked(3) + needy + unchecked(9) }
  })
}

test "verify lists an unreached store to a new object, or of null" with scenarios {
  source = """
    record Node @next
    func unused
      @a = new Node
      store.bare @a Node.next @a
      store.bare @a Node.next null
    end
    func main
    end
    """

  with_tool(() => {
    expect run_command("verify -", input: source)
      == CommandResult { exit_code: 1, stdout: unchecked(4) + unchecked(5) }
  })
}

test "verify lists what a goto or a return cuts off, and run still runs it" with scenarios {
  source = """
    record Node @next
    func link @a
      store.bare @a Node.next @a
    end
    func main
      @a = new Node
      store.bare @a Node.next @a
      goto done
      store.bare @a Node.next @a
    done:
      print 7
      return
      call link @a
    end
    """

  with_tool(() => {
    ran = run_command("run -", input: source)
    expect ran.exit_code == 0 and ran.stdout == "7\n"
    expect run_command("verify -", input: source)
      == CommandResult { exit_code: 1, stdout: unchecked(3) + unchecked(9) }
  })
}

test "verify passes an unreached barrier, or a store that has one" with scenarios {
  source = "record Node @next\nfunc link @a @b\n  barrier @a\n  store @a Node.next @b\nend\n"
  with_tool(() => { expect run_command("verify -", input: source) == all_safe })
}

test "verify takes each call to return, and each branch to go both ways" with scenarios {
  source = """
    record Node @next
    func abend
    spin:
      goto spin
    end
    func link @a @b
      store.bare @a Node.next @b
    end
    entry make @b
      @a = new Node
      if 1 == 1 goto done
      call abend
      call link @a @b
    done:
    end
    """

  with_tool(() => { expect run_command("verify -", input: source) == all_safe })
}

test "thin leaves the barrier on an unreached store, so verify passes it" with scenarios {
  source = """
    record Node @next
    func unused
      @a = new Node
      store @a Node.next null
    end
    func main
      @a = new Node
      store @a Node.next @a
      return
      store @a Node.next @a
    end

    """

  thinned =
    source.replace("store @a Node.next @a\n  return", "store.bare @a Node.next @a\n  return")
  with_tool(() => {
    expect run_command("thin -", input: source) == CommandResult { stdout: thinned }
    expect run_command("verify -", input: thinned) == all_safe
  })
}

test "verify doesn't take a file whose lines end with CR for one long comment" with scenarios {
  with_tool(() => {
    expect run_command("verify -", input: unsafe.replace("\n", "\r"))
      == refusal("line 1: a line has to end with LF or CR LF, but this has another line break")
  })
}

// What a line of the report should say of its store.
data Fault { line: Int, is_reached: Bool }

fn faults_in(source: Str, runtime: Runtime) -> List<Fault> {
  program = parser.parse(source, runtime)
  model = Model(program)
  var faults = List<Fault>()
  for id, function in program.functions {
    for at, instruction in function.code {
      :store_link(place, value, false) = instruction.op else continue
      point = Point { function: u32(id), at }
      is_reached = model.is_reached(point)
      if not is_reached or needs_barrier(model, point, place.object, value) {
        faults.push(Fault { line: instruction.line, is_reached })
      }
    }
  }

  faults.sorted_by(fault => fault.line)
}

fn needs_barrier(model: Model, point: Point, object: u32, value: u32) -> Bool {
  may_be_old = model.causes(point, object, mixes_callers: true).any(cause => match cause.event {
    :null | :barrier(_) => false
    :made(_) => cause.since.first_collection is not none and not cause.since.is_covered
    :born_old(_) | :loaded(_) | :outside(_) => not cause.since.is_covered
  })

  may_be_old
    and model.causes(point, value, mixes_callers: true)
      .any(cause => cause.event is not :null | :barrier(_))
}

// Returns a thinned sample, or one with careless bare stores. Up to two slips may then cut code
// off, or make a store unsafe.
fn slipped_sample(seed: Int, thinned_for: Runtime = Runtime {}) -> Text {
  var rng = random.new(seed)
  var source = samples.program_text(seed, has_bare_stores: true)
  if rng.chance(0.7) {
    whole = samples.program_text(seed)
    original = parser.parse(whole, thinned_for)
    source = listing.thinned_text(original, whole, thinning.thin(original))
  }

  for _ in 0..rng.below(3) {
    source = match rng.below(5) {
      0 => source.replace("func main", "func Main")
      1 => source.replace("entry ", "func ")
      else => with_a_stray_line(source, edit rng)
    }
  }

  source
}

// Puts a goto, a return or a poll above one of the stores or calls.
fn with_a_stray_line(source: Str, edit rng: random.Rng) -> Text {
  var lines = source.lines().map(line => Text(line)), strays = List<(Int, Text)>(), leave = ""
  for at, line in lines {
    if line.starts_with("func") or line.starts_with("entry") {
      leave = match line.words().last() {
        some("link") => "return @a"
        some("number") => "return k"
        else => "return"
      }
    } else if line.starts_with("store") or line.contains("call ") {
      strays.extend([(at, "goto L0"), (at, leave), (at, "poll")])
    }
  }

  if rng.choice(strays) is some((at, stray)) { lines.insert(at, stray) }
  lines.join("\n")
}

// Returns the faults that were rightly reported.
fn check_report(source: Str, runtime: Runtime = Runtime {}) -> List<Fault> {
  faults = faults_in(source, runtime)
  result = run_command("verify -{samples.options(runtime)}", input: source)
  if faults.is_empty() {
    expect result == all_safe
    return faults
  }

  lines = result.stdout.lines()
  expect result.exit_code == 1 and result.stderr == "" and lines.size == faults.size
  for i, fault in faults {
    if fault.is_reached {
      expect lines[i].starts_with("line {fault.line} needs a barrier: ")
    } else {
      expect lines[i]
        == "line {fault.line} can't be checked: no path from main or an entry reaches it"
    }
  }

  faults
}

test "verify lists just the bare stores that are unreached or unsafe" (seed: Int) with scenarios {
  with_tool(() => { _ = check_report(slipped_sample(seed)) })
}

test "verify lists the right stores on each runtime, whichever the file was thinned for" (seed: Int)
    with scenarios {
  other = samples.runtimes[seed.floor_mod(samples.runtimes.size)]
  with_tool(() => {
    source = slipped_sample(seed, thinned_for: other)
    for runtime in samples.runtimes { _ = check_report(source, runtime) }
  })
}

test "the samples give reports of unreached stores, unsafe ones, both and neither" with scenarios {
  with_tool(() => {
    var kinds = Map<(Bool, Bool), Int>()
    for seed in 0..300 {
      faults = check_report(slipped_sample(seed))
      kinds.increment(
        (faults.any(fault => fault.is_reached), faults.any(fault => not fault.is_reached))
      )
    }

    expect kinds.size == 4 and kinds.all((_, count) => count >= 5)
  })
}

test "the analysis and the checker accept the same programs" (seed: Int) {
  runtime = each(samples.runtimes)
  parsed = if each(true, false) {
    samples.with_reached_bare_stores(seed, runtime)
  } else {
    parser.parse(samples.program_text(seed, has_bare_stores: true), runtime)
  }

  is_certified = Certified.of(parsed, Flow.of(parsed).summaries(parsed)) is not none
  var is_verified = true
  _ = verdicts.verify(parsed) catch _ { is_verified = false }
  expect is_verified == is_certified
}

// What `--keep` changes: first in shorthand, then through the real main, and then on random
// programs against a slow model.
import server/scenarios { CommandResult, run_command }
import ./explanation
import ./listing
import ./parser
import ./program { Runtime }
import ./samples
import ./shorthand { thinned }
import ./thinning
import ./tool { refusal, with_tool }

test "a store that has to keep its barrier does, and no other changes" {
  expect thinned("@p = new Node; S; S!; S") == "@p = new Node; bare; S; bare"
  expect thinned("S!; S!; S") == "S; S; bare"
  expect thinned("store @p Node.next null!; S") == "store @p Node.next null; S"
  expect thinned("x:; S; S!; goto x") == "barrier @p; x:; bare; S; goto x"
  expect thinned("return; S!") == "return; S"
}

test "a barrier above a loop stays if another of the function's stores pays for it" {
  null_store = "store @p Node.next null"
  saved = "store.bare @p Node.next null"
  expect thinned("x:; S!; S; if n < 0 goto x") == "barrier @p; x:; S; bare; if n < 0 goto x"
  expect thinned("x:; if n < 0 goto y; S!; S; goto x; y:")
    == "if n < 0 goto y; barrier @p; x:; if n < 0 goto y; S; bare; goto x; y:"
  expect thinned("x:; S!; if n < 0 goto x; S") == "barrier @p; x:; S; if n < 0 goto x; bare"
  expect thinned("{null_store}; x:; S!; if n < 0 goto x")
    == "{saved}; barrier @p; x:; S; if n < 0 goto x"

  // One saving can't pay for each turn of an outer loop.
  expect thinned("{null_store}; y:; poll; x:; S!; if n < 0 goto x; if n < 1 goto y")
    == "{saved}; y:; poll; x:; S; if n < 0 goto x; if n < 1 goto y"
}

test "a barrier above a loop stays if a caller or a callee pays for it each time that it runs" {
  null_store = "store @p Node.next null"
  looping = "end; func g n @p @q; poll; x:; S!; if n < 0 goto x"
  call = "call g n @p @q"
  expect thinned("{null_store}; {call}; {looping}").contains("barrier @p")
  expect thinned("y:; {call}; {null_store}; goto y; {looping}").contains("barrier @p")
  expect thinned("x:; S!; if n < 0 goto x; {call}; end; func g n @p @q; {null_store}")
    .contains("barrier @p")

  unpaid = each(
    "{null_store}; {call}; {call}; {looping}",
    "{null_store}; y:; {call}; if n < 0 goto y; {looping}",
    "{null_store}; {call}; {looping}; if n < 1 goto z; {call}; z:",
    "{null_store}; {call}; {looping.replace("func", "entry")}",
  )

  expect not thinned(unpaid).contains("barrier @p")
}

test "calls can multiply a saving or a cost past any count" {
  var doubling = ""
  for n in 0..80 {
    doubling.add("end; func g{n} @p @q; call g{n + 1} @p @q; call g{n + 1} @p @q; ")
  }

  doubling.add("end; func g80 @p @q")
  looping = "poll; x:; S!; if @p == @q goto x"
  expect thinned("call g0 @p @q; {looping}; {doubling}; store @p Node.next null")
    .contains("barrier @p")
  expect not thinned("call g0 @p @q; {doubling}; {looping}").contains("barrier @p")
}

test "a barrier above a loop goes if keeping its store would leave it unpaid for" {
  expect thinned("x:; S!; if n < 0 goto x") == "x:; S; if n < 0 goto x"
  expect thinned("x:; if n < 0 goto y; S!; goto x; y:") == "x:; if n < 0 goto y; S; goto x; y:"
  expect thinned("x:; S!; S!; if n < 0 goto x") == "x:; S; S; if n < 0 goto x"
  expect thinned("x:; if n < 0 goto y; S!; store @q Node.next @p; goto x; y:")
    == "if n < 0 goto y; barrier @q; x:; if n < 0 goto y; S; store.bare @q Node.next @p; goto x; y:"
}

test "when a barrier above a loop goes, the stores that only it covered get theirs back" {
  expect thinned("x:; if n < 0 goto y; S; y:; S!; if n < 1 goto z; S; z:; if n < 2 goto x")
    == "x:; if n < 0 goto y; S; y:; S; if n < 1 goto z; bare; z:; if n < 2 goto x"

  callee = "end; func g n @p @q; if n < 0 goto y; S; y:"
  expect thinned("x:; call g n @p @q; S!; if n < 0 goto x; {callee}")
    == "x:; call g n @p @q; S; if n < 0 goto x; {callee}"
}

test "a barrier is only taken from a named store if some path of the turn has no other" {
  arms = "x:; if n < 0 goto y; S!; goto z; y:; S; z:; if n < 1 goto x"
  expect thinned(arms) == arms.replace("!", "")
  expect thinned("{arms}; S")
    == "barrier @p; {arms.replace("S", "bare").replace("bare!", "S")}; bare"

  // The barrier above the second loop goes, and that above the first has no need to.
  unpaid = "end; entry g n @p @q; x:; S!; if n < 0 goto x"
  expect thinned("x:; if n < 0 goto y; S!; y:; S; goto x; {unpaid}")
    == "barrier @p; x:; if n < 0 goto y; S; y:; bare; goto x; {unpaid.replace("!", "")}"
}

test "one saving can't pay for the barriers above two loops" {
  caller = "x:; call g n @p @q; S; if n < 0 goto x"
  callee = "end; func g n @p @q; S; @p = load @q Node.next; y:; S!; if n < 0 goto y"
  expect thinned("{caller}; {callee}")
    .ends_with("bare; @p = load @q Node.next; barrier @p; y:; S; if n < 0 goto y")
  expect thinned("{caller.replace("S", "S!")}; {callee}") == "{caller}; {callee.replace("!", "")}"
}

const posting = """
  record Account @owner @hold @entries[4] balance
  entry post @account @entry
    store @account Account.hold null
    store @account Account.owner @entry
    store @account Account.hold @entry  # The suspect.
    store @account Account.balance 5
    @fresh = new Account
    store @fresh Account.owner @account
    store @fresh Account.entries[0] @entry
  end

  """

const files: List<(Str, [u8])> = [("p.ir", posting)]

test "thin prints a named store as it was written" with scenarios {
  text = """
    record Account @owner @hold @entries[4] balance
    entry post @account @entry
      store.bare @account Account.hold null
      store @account Account.owner @entry
      store @account Account.hold @entry  # The suspect.
      store @account Account.balance 5
      @fresh = new Account
      store @fresh Account.owner @account
      store.bare @fresh Account.entries[0] @entry
    end

    """

  with_tool(files, () => {
    expect run_command("thin p.ir --keep 8 --keep 5") == CommandResult { stdout: text }
  })
}

test "no other store goes bare because a named one has its barrier" with scenarios {
  text = """
    record Account @owner @hold @entries[4] balance
    entry post @account @entry
      store @account Account.hold null
      store @account Account.owner @entry
      store.bare @account Account.hold @entry  # The suspect.
      store @account Account.balance 5
      @fresh = new Account
      store.bare @fresh Account.owner @account
      store.bare @fresh Account.entries[0] @entry
    end

    """

  with_tool(files, () => {
    expect run_command("thin p.ir --keep 3") == CommandResult { stdout: text }
  })
}

test "explain blames --keep, unless the barrier would stay anyway" with scenarios {
  rows = """
    3  post  kept      --keep asks for it
    4  post  kept      @account may be old, as outside code can pass it to post
    5  post  combined  @account is covered by the barrier at line 4
    8  post  dropped   @fresh is still young, from line 7
    9  post  kept      --keep asks for it
    5 link stores. Barriers: 1 dropped, 1 combined, 3 kept, 0 added.

    """

  with_tool(files, () => {
    expect run_command("explain p.ir --keep 9 --keep 3 --keep 4 --keep 9")
      == CommandResult { stdout: rows }
  })
}

test "whether explain blames --keep depends on the runtime" with scenarios {
  rows = """
    3  post  dropped  it only ever stores null
    4  post  kept     @account may be old, as outside code can pass it to post
    5  post  kept     --keep asks for it
    8  post  kept     @fresh may be old, as it was born old at line 7
    9  post  kept     @fresh may be old, as it was born old at line 7
    5 link stores. Barriers: 1 dropped, 0 combined, 4 kept, 0 added.

    """

  with_tool(files, () => {
    expect run_command("explain p.ir --barrier card --large 7 --keep 5 --keep 9")
      == CommandResult { stdout: rows }
  })
}

test "compare counts the barrier that's put back" with scenarios {
  source = """
    record Bank @first @last
    record Account @bank
    func main n
      @bank = new Bank
      i = 0
    again:
      @account = new Account
      store @account Account.bank @bank
      store @bank Bank.first @account
      store @bank Bank.last @account
      i = i + 1
      if i < n goto again
    end

    """

  counts = """
                                original  thinned
    links stored                      12       12
    barriers run                      12        8
    objects put on record              2        2
    collections                        3        3
    old-to-young links checked         4        4
    Both runs finished.
    They printed the same, and had the same heap at each collection.
    Thinning saved 4 of 12 barriers (33.3%).

    """

  with_tool(() => {
    expect run_command("compare - 4 --every 2 --keep 10", input: source)
      == CommandResult { stdout: counts }
  })
}

test "thin leaves the barrier above a loop if a callee's store of null pays for it" with scenarios {
  source = """
    record Bank @last @hold
    entry post @bank @e n
    again:
      store @bank Bank.last @e
      n = n - 1
      if n > 0 goto again
      call clear @bank
    end
    func clear @b
      store @b Bank.hold null
    end

    """

  text = """
    record Bank @last @hold
    entry post @bank @e n
      barrier @bank
    again:
      store @bank Bank.last @e
      n = n - 1
      if n > 0 goto again
      call clear @bank
    end
    func clear @b
      store.bare @b Bank.hold null
    end

    """

  with_tool(() => {
    expect run_command("thin - --keep 4", input: source) == CommandResult { stdout: text }
  })
}

test "a copied test stays for the loop's other barrier, without its comment or CR" with scenarios {
  source = """
    record Bank @last
    entry post @from @to n
    again:
      if n == 0 goto done  # Nothing left.
      store @from Bank.last @to
      store @to Bank.last @from
      n = n - 1
      goto again
    done:
    end

    """

  text = """
    record Bank @last
    entry post @from @to n
      if n == 0 goto done
      barrier @to
    again:
      if n == 0 goto done  # Nothing left.
      store @from Bank.last @to
      store.bare @to Bank.last @from
      n = n - 1
      goto again
    done:
    end

    """

  with_tool(() => {
    expect run_command("thin - --keep 5", input: source.replace("\n", "\r\n"))
      == CommandResult { stdout: text }
  })
}

fn back_too(line: Int) -> Text {
  "barriers: line {line} has its barrier back too, as --keep takes away a barrier above a loop\n"
}

test "a store that wasn't named doesn't get its barrier back in silence" with scenarios {
  source = """
    record Bank @last @big
    entry post @bank @e n
    again:
      if n < 100 goto small
      store @bank Bank.big @e
    small:
      store @bank Bank.last @e
      n = n - 1
      if n > 0 goto again
    end

    """

  with_tool(() => {
    expect run_command("thin - --keep 7", input: source)
      == CommandResult { stdout: source, stderr: back_too(5) }
    expect run_command("thin - --keep {each("5", "5 --keep 7")}", input: source).stderr == ""
  })
}

test "an unnamed store in the other arm of an if doesn't get its barrier back in silence"
    with scenarios {
  source = """
    record Bank @credit @debit
    record Entry
    func main n
      @bank = new Bank
      @entry = new Entry
    again:
      odd = n % 2
      if odd == 1 goto debit
      store @bank Bank.credit @entry
      goto next
    debit:
      store @bank Bank.debit @entry
    next:
      n = n - 1
      if n > 0 goto again
    end

    """

  with_tool(() => {
    expect run_command("thin - --keep 9", input: source)
      == CommandResult { stdout: source, stderr: back_too(12) }
    result = run_command("{each("explain -", "compare - 1000")} --keep 9", input: source)
    expect result.exit_code == 0 and result.stderr == back_too(12)
  })
}

fn nothing_at(line: Int) -> CommandResult { refusal("line {line} has no link store to keep") }

test "the lowest line with no link store is refused" with scenarios {
  command = each("thin", "explain", "compare")
  with_tool(files, () => {
    expect run_command("{command} p.ir --keep 99 --keep 5 --keep 6") == nothing_at(6)
    expect run_command("{command} - --keep 1", input: "") == nothing_at(1)

    // Cut to 32 bits, the fifth of these would be line 5.
    for line in [1, 7, 10, 11, 4_294_967_301, Int.max_value()] {
      expect run_command("{command} p.ir --keep 5 --keep {line}") == nothing_at(line)
    }
  })
}

test "--keep takes a whole number from 1 up, and verify and run don't take it" with scenarios {
  command = each(
    "explain p.ir --keep 0",
    "thin p.ir --keep -5",
    "thin p.ir --keep 5.0",
    "thin p.ir --keep 3,5",
    "thin p.ir --keep",
    "compare p.ir --keep five",
    "verify p.ir --keep 5",
    "run p.ir --keep 5",
  )

  with_tool(files, () => {
    result = run_command(command)
    expect result.exit_code == 2 and result.stdout == "" and result.stderr.contains("--keep")
  })
}

test "--keep doesn't mend a file that's already thinned" with scenarios {
  with_tool(files, () => {
    text = run_command("thin p.ir").stdout
    expect run_command("thin - --keep 5", input: text)
      == refusal("line 3: this is already thinned, so verify or run it")
  })
}

// Whether a path through the thinned program can run more barriers than the original's, if the
// stores in `keep` have theirs. It has to be ahead when main or an entry returns, or get ahead
// without limit.
fn can_overspend(program: Program, keep: Set<Line>) -> Bool {
  // The most that a path can run from each position to its function's return, less the original's.
  // These start far below anything that a sample can save.
  var extra = program.functions.map(function => List.filled(function.code.size, -1000))
  var before = List<List<Int>>()
  while extra != before {
    before = copy extra
    for id, function in program.functions {
      code = function.code[..]
      for at, instruction in reverse code {
        own = extra[id][..]
        most = match instruction.op {
          :leave(_) => 0
          :barrier(_) => own[at + 1] + 1
          :store_link(_, _, false) if not keep.has(instruction.line) => own[at + 1] - 1
          :call(call) => own[at + 1] + extra[call.callee][0]
          :jump(label) => own[function.labels[label] + 1]
          :branch(_, label) => max(own[function.labels[label] + 1], own[at + 1])
          // A copied test has the line of the one below the label, which can't jump if the copy
          // didn't.
          :label(_) if code[..at].any(above => above.line == code[at + 1].line) => own[at + 2]
          else => own[at + 1]
        }

        if most > 100 or (most > 0 and at == 0 and function.linkage == :entry) { return true }
        extra[id][at] = max(most, -1000)
      }
    }
  }

  false
}

fn rows_of(explained: Str) -> List<Text> {
  lines = explained.lines()
  lines[..lines.size - 1].map(row => row.words().list().join(" "))
}

// What became of the barriers above loops that were taken from named stores.
type Outcome = unnamed | stayed | went

// Checks a sample against what's printed for it without `--keep`.
fn check_changes(sample: Str, seed: Int, runtime: Runtime) -> Outcome {
  source = samples.numbered(sample)
  original = parser.parse(source, runtime)
  keep = samples.lines_to_keep(original, seed)
  (plain, kept) = (thinning.thin(original), thinning.thin(original, keep))
  (before, after) =
    (listing.thinned_text(original, source, plain), listing.thinned_text(original, source, kept))
  for line in keep { expect after.lines().has(source.lines()[line - 1]) }

  if can_overspend(plain.thinned.program, keep) {
    expect after.count("\nbarrier ") < before.count("\nbarrier ")
    expect after.lines().all(line => before.lines().has(line) or line.starts_with("store "))
    return :went
  }

  expect after.lines().map(line => Text(line)) == before.lines().map(line => {
    is_named = keep.any(number => line.ends_with("#{number}"))
    if is_named { line.replace("store.bare", "store") } else { Text(line) }
  })

  expect rows_of(explanation.thinning_text(original, kept))
    == rows_of(explanation.thinning_text(original, plain)).map(row => {
      words = row.words().list()
      is_restored = words[2] != "kept" and keep.any(number => "{number}" == words[0])
      if is_restored { "{words[0]} {words[1]} kept --keep asks for it" } else { row }
    })

  is_named = kept.hoists.any(hoist => hoist.targets.any(target => target.relies_on_named))
  if is_named { :stayed } else { :unnamed }
}

test "only the named stores change, unless that could cost more than the original" (seed: Int) {
  _ = check_changes(samples.program_text(seed), seed, each(samples.runtimes))
}

test "only the named stores change, wherever a loop's blocks and stores are written" (seed: Int) {
  _ = check_changes(samples.shuffled(samples.looping_text(seed), seed), seed, Runtime {})
}

test "the samples have barriers above loops that --keep leaves alone, lets stay and takes away" {
  outcomes =
    List.filled_by(300, seed => check_changes(samples.program_text(seed), seed, Runtime {}))
  expect Outcome.all.all(outcome => outcomes.count(found => found == outcome) >= 20)
}

// Returns the lines of the original that are bare in what `thin` prints for a numbered sample.
fn bare_in(text: Str) -> List<Int> {
  text.lines()
    .filter(line => line.starts_with("store.bare"))
    .map(line => line.cut('#').1?.to_int() else panic("each line has its number"))
}

// Checks what each command says against the two texts, and returns how many stores it had to name.
fn check_warnings(seed: Int, runtime: Runtime) -> Int {
  source = samples.numbered(samples.shuffled(samples.looping_text(seed), seed))
  keep = samples.lines_to_keep(parser.parse(source), seed)
  options = samples.options(runtime)
  asked = options + keep.map(line => " --keep {line}").reversed().join("")
  before = bare_in(run_command("thin -{options}", input: source).stdout)
  after = bare_in(run_command("thin -{asked}", input: source).stdout)
  unnamed = before.filter(line => not after.has(line) and not keep.has(Line(line)))
  for command in ["thin -", "explain -", "compare - --fuel 20"] {
    expect run_command("{command}{asked}", input: source).stderr == unnamed.map(back_too).join("")
  }

  unnamed.size
}

test "each command lists just the unnamed stores that get a barrier back" (seed: Int)
    with scenarios {
  with_tool(() => { _ = check_warnings(seed, each(samples.runtimes[..2])) })
}

test "the samples give no warning, one and several about unnamed stores" with scenarios {
  with_tool(() => {
    counts = List.filled_by(150, seed => min(check_warnings(seed, Runtime {}), 2))
    expect [0, 1, 2].all(count => counts.count(found => found == count) >= 3)
  })
}

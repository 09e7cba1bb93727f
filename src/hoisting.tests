// Which loops get a barrier above them: first in shorthand, then through the real main, and then on
// random programs against a slow model.
import graph
import server/scenarios { CommandResult, run_command }
import ./parser
import ./program { Op, Runtime }
import ./samples
import ./shorthand { thinned }
import ./thinning
import ./tool { with_tool }
import ./verdicts

test "a loop's barriers become one above it" {
  expect thinned("x:; S; if n < 0 goto x") == "barrier @p; x:; bare; if n < 0 goto x"
  expect thinned("x:; if n < 0 goto y; S; y:; S; goto x")
    == "barrier @p; x:; if n < 0 goto y; bare; y:; bare; goto x"
}

test "a loop that may have no turns has its test copied" {
  expect thinned("x:; if n < 0 goto y # done?; S; goto x; y:")
    == "if n < 0 goto y; barrier @p; x:; if n < 0 goto y # done?; bare; goto x; y:"
}

test "the barrier goes above the outermost loop that allows it" {
  expect thinned("x:; y:; S; if n < 0 goto y; goto x")
    == "barrier @p; x:; y:; bare; if n < 0 goto y; goto x"
  expect thinned("x:; poll; y:; S; if n < 0 goto y; goto x")
    == "x:; poll; barrier @p; y:; bare; if n < 0 goto y; goto x"
}

test "a loop gets no barrier if the one above another loop covers its object" {
  inner = "end; func g n @p @q; y:; if n < 0 goto z"
  expect thinned("x:; call g n @p @q; S; goto x; {inner}; S; goto y; z:")
    == "barrier @p; x:; call g n @p @q; bare; goto x; {inner}; bare; goto y; z:"
}

test "a loop gets no barrier if it might collect, changes the object or has another way in" {
  body = each(
    "x:; S; call busy; goto x",
    "x:; S; @p = load @p Node.next; goto x",
    "if n < 0 goto y; x:; print n; y:; S; goto x",
    "x:; print n; y:; S; if n < 0 goto x; poll; goto y",
  )

  expect thinned(body) == body
}

test "a loop gets no barrier if its first turn might not store" {
  body = each(
    "x:; print n; if n < 0 goto y; S; goto x; y:",
    "x:; if n < 0 goto y; S; y:; if n < 9 goto x",
    "x:; if n < 0 goto y; if n < 9 goto x; S; goto x; y:",
    "x:; if n < 0 goto y; return; y:; S; goto x",
  )

  expect thinned(body) == body
}

// Expects the loop at x to get a barrier above it, and all its stores to go bare.
fn expect_hoisted(body: Str) {
  expect thinned(body) == body.replace("S", "bare").replace("x:", "barrier @p; x:")
}

test "a loop's blocks can be anywhere, and the code that it exits to isn't among them" {
  expect_hoisted(
    each(
      "goto go; far:; print n; goto x; go:; x:; S; if n < 0 goto far",
      "x:; goto far; y:; if n < 0 goto x; return; far:; S; goto y",
      "x:; S; if n < 0 goto far; poll; @p = @q; return; far:; goto x",
      "if n < 1 goto out; x:; S; if n < 0 goto far; out:; return; far:; goto x",
    )
  )
}

test "a block that's written elsewhere can be another way in, or a way out before the store" {
  body = each(
    "if n < 1 goto far; x:; S; y:; if n < 0 goto far; if n < 2 goto x; return; far:; goto y",
    "goto far; x:; S; if n < 0 goto far; return; far:; print n; if n < 1 goto y; goto x; y:; goto x",
    "x:; print n; if n < 0 goto far; y:; S; goto x; far:; if n < 1 goto y",
  )

  expect thinned(body) == body
}

test "a line that nothing reaches is a loop's if it runs into the loop, or lies within it" {
  expect_hoisted("x:; S; goto x; {each("poll", "goto x")}")
  expect_hoisted("x:; S; if n < 0 goto far; return; poll; return; far:; goto x")

  body = each(
    "x:; S; goto y; poll; y:; goto x",
    "x:; S; goto y; @p = @q; return; y:; goto x",
    "x:; S; if n < 0 goto y; return; poll; y:; goto x",
    "x:; S; if n < 0 goto far; y:; goto x; far:; goto z; poll; return; z:; goto y",
  )

  expect thinned(body) == body
}

test "a first turn can store on different paths, or through a copy that it makes" {
  to_copy = "store @c Node.next @q"
  body = each(
    "x:; if n < 0 goto y; S; goto z; y:; @c = @p; {to_copy}; z:; goto x",
    "x:; @b = @p; @c = @b; @b = @q; {to_copy}; goto x",
    "x:; @c = @p; y:; {to_copy}; if n < 0 goto y; goto x",
  )

  expect thinned(body)
    == "barrier @p; {body.replace("S", "bare").replace("store @c", "store.bare @c")}"
}

test "a copy doesn't count if it may be from before the turn, or of another object" {
  to_copy = "store @c Node.next @q"
  body = each(
    "@c = @p; x:; {to_copy}; @c = @p; goto x",
    "x:; @c = @p; y:; {to_copy}; @c = load @c Node.next; if n < 0 goto y; goto x",
    "x:; @c = @p; if n < 0 goto y; S; @c = @q; y:; {to_copy}; goto x",
    "x:; @c = @p; {to_copy}; @p = @q; goto x",
  )

  expect thinned(body) == body
}

// A line of the thinned text that begins with + isn't in the original.
fn expect_thinned(marked: Str) {
  var source = "", expected = ""
  for line in marked.lines() {
    if not line.starts_with("+") { source.add("{line.replace("store.bare", "store")}\n") }
    expected.add("{line.replace("+ ", "  ")}\n")
  }

  expect run_command("thin -", input: source) == CommandResult { stdout: expected }
}

test "a loop that goes out to a block and comes back gets a barrier above it" with scenarios {
  marked = """
    record Bank @last
    record Entry
    func main n
      @bank = new Bank
      @entry = new Entry
    + barrier @bank
    again:
      store.bare @bank Bank.last @entry
      if n == 500 goto report
    back:
      n = n - 1
      if n > 0 goto again
      return
    report:
      print n
      goto back
    end
    """

  with_tool(() => expect_thinned(marked))
}

test "a loop gets a barrier above it though its exit lies above one of its blocks" with scenarios {
  marked = """
    record Bank @last
    entry post @bank @entry n
    + if n == 0 goto done
    + barrier @bank
    again:
      if n == 0 goto done
      store.bare @bank Bank.last @entry
      n = n - 1
      if n == 500 goto report
      goto again
    done:
      return
    report:
      print n
      goto again
    end
    """

  with_tool(() => expect_thinned(marked))
}

test "a loop gets no barrier if a block below it might collect, or sets the object's register"
    with scenarios {
  marked = """
    record Bank @last @big
    entry polls @bank @e n
    again:
      store @bank Bank.last @e
      if n == 500 goto rest
    back:
      n = n - 1
      if n > 0 goto again
      return
    rest:
      poll
      goto back
    end
    entry moves @bank @other @e n
    again:
      if n == 500 goto swap
    back:
      store @bank Bank.last @e
      n = n - 1
      if n > 0 goto again
      return
    swap:
      @bank = @other
      goto back
    end
    """

  with_tool(() => expect_thinned(marked))
}

test "a loop that stores in both arms of an if gets one barrier above it" with scenarios {
  source = """
    record Bank @credit @debit
    record Entry
    func main n
      @bank = new Bank
      @entry = new Entry
    again:
      odd = n % 2
      if odd == 1 goto debit
      store @bank Bank.credit @entry
      goto next
    debit:
      store @bank Bank.debit @entry
    next:
      n = n - 1
      if n > 0 goto again
    end
    """

  rows = """
     6  main  added     once for the whole loop: @bank was young, but the allocation at line 5 might collect
     9  main  combined  @bank is covered by the barrier above the loop at line 6
    12  main  combined  @bank is covered by the barrier above the loop at line 6
    2 link stores. Barriers: 0 dropped, 2 combined, 0 kept, 1 added.

    """

  with_tool(() => {
    expect run_command("explain -", input: source) == CommandResult { stdout: rows }
    expect run_command("compare - 1000", input: source).stdout.contains("saved 999 of 1,000")
  })
}

test "a loop that stores through a copy gets a barrier above it" with scenarios {
  marked = """
    record Bank @last
    entry note @bank @entry n
    + barrier @bank
    again:
      @b = @bank
      store.bare @b Bank.last @entry
      n = n - 1
      if n > 0 goto again
    end
    """

  with_tool(() => expect_thinned(marked))
}

test "a loop gets no barrier if a path has no store, another object in the copy, or only a call"
    with scenarios {
  marked = """
    record Bank @last @big
    func note @b @e
      store @b Bank.last @e
    end
    entry skips @bank @e n
    again:
      n = n - 1
      if n == 500 goto next
      if n > 100 goto large
      store @bank Bank.last @e
      goto next
    large:
      store @bank Bank.big @e
    next:
      if n > 0 goto again
    end
    entry mixes @bank @other @e n
    again:
      @b = @bank
      if n != 500 goto write
      @b = @other
    write:
      store @b Bank.last @e
      n = n - 1
      if n > 0 goto again
    end
    entry calls @bank @e n
    again:
      call note @bank @e
      n = n - 1
      if n > 0 goto again
    end
    """

  with_tool(() => expect_thinned(marked))
}

test "the barrier above a caller's loop covers a callee's loop, which gets no row" with scenarios {
  source = """
    record Bank @last
    entry post @bank @e n
    again:
      call note @bank @e n
      store @bank Bank.last @e
      n = n - 1
      if n > 0 goto again
    end
    func note @b @e k
    more:
      store @b Bank.last @e
      k = k - 1
      if k > 0 goto more
    end

    """

  rows = """
     3  post  added     once for the whole loop: @bank may be old, as outside code can pass it to post
     5  post  combined  @bank is covered by the barrier above the loop at line 3
    11  note  combined  @b is covered by the barrier above the loop at line 3
    2 link stores. Barriers: 0 dropped, 2 combined, 0 kept, 1 added.

    """

  with_tool(() => {
    expect run_command("explain -", input: source) == CommandResult { stdout: rows }
  })
}

test "a poll that nothing reaches costs a loop its barrier, if it lies within it" with scenarios {
  source = """
    record Bank @last
    entry post @bank @e n
    again:
      store @bank Bank.last @e
      goto next
      poll
    next:
      n = n - 1
      if n > 0 goto again
    end

    """

  rows = """
    4  post  kept  @bank may be old, as outside code can pass it to post
    1 link store. Barriers: 0 dropped, 0 combined, 1 kept, 0 added.

    """

  with_tool(() => {
    expect run_command("explain -", input: source) == CommandResult { stdout: rows }
  })
}

test "compare reports a saving below 0 if a run stops before a loop's first store" with scenarios {
  source = """
    record Bank @last
    func main n
      @bank = new Bank
      poll
      store @bank Bank.last @bank
      poll
    again:
      share = 100 / n
      store @bank Bank.last @bank
      n = n - 1
      if n > 0 goto again
    end

    """

  counts = """
                                original  thinned
    links stored                       1        1
    barriers run                       1        2
    objects put on record              1        2
    collections                        4        4
    old-to-young links checked         0        0
    Both runs stopped at line 8: the divisor is 0.
    They printed the same, and had the same heap at each collection.
    Thinning saved -1 of 1 barrier (-100.0%).

    """

  with_tool(() => {
    expect run_command("compare - 0 --every 1", input: source)
      == CommandResult { exit_code: 3, stdout: counts }
  })
}

// Says which stores go bare and what's added above each loop, by the text of their lines.
fn changes_to(source: Str) -> Set<Text> {
  program = thinning.thin(parser.parse(source)).thinned.program
  lines = source.lines()
  var changes = Set<Text>()
  for function in program.functions {
    for instruction in function.code {
      line = lines[instruction.line - 1]
      if instruction.op is :store_link(_, _, false) { changes.add(line) }
      if instruction.op is :barrier(object) { changes.add("{function.link_names[object]} {line}") }
    }
  }

  changes
}

test "the order of a function's blocks doesn't change what's thinned" (seed: Int, order: Int) {
  source = samples.numbered(samples.looping_text(seed))
  expect changes_to(samples.shuffled(source, order)) == changes_to(source)
}

// A slow model of one loop, in a function that has no dead code.
type SlowLoop { function: read Function, top: Size, lines: Set<Size> }

fn after(function: Function, at: Size) -> List<Size> {
  match function.code[at].op {
    :leave(_) => []
    :jump(label) => [function.labels[label]]
    :branch(_, label) => [function.labels[label], at + 1]
    else => [at + 1]
  }
}

fn SlowLoop.new(function: Function, top: Size) -> SlowLoop {
  outside = graph.reachable([Size(0)], at => if at == top { [] } else { after(function, at) })
  var lines = Set<Size>(), size = -1
  while lines.size > size {
    size = lines.size
    for at in reverse 0..function.code.size {
      leads_back = after(function, at).any(next => next == top or lines.has(next))
      if leads_back and (at == top or not outside.has(at)) { lines.add(at) }
    }
  }

  SlowLoop { function, top, lines }
}

fn SlowLoop.is_over(self, at: Size) -> Bool { at == @top or not @lines.has(at) }

fn SlowLoop.has_exit_test(self) -> Bool {
  @function.code[@top + 1].op is :branch(_, exit) and not @lines.has(@function.labels[exit])
}

// Whether it's only entered from above, never collects, and leaves the register alone.
fn SlowLoop.allows(self, collecting: Collecting, object: Register) -> Bool {
  for at, instruction in @function.code {
    op = instruction.op
    if @lines.has(at) {
      if collecting.op_might(op) or holders_after(op, [object]).is_empty() { return false }
      if op is :move_link(to, _) and to == object { return false }
    } else if op is :jump(label) | :branch(_, label) and @function.labels[label] == @top {
      return false
    }
  }

  not @lines.is_empty()
}

// Returns the registers that hold an object after an instruction, given those that did before.
fn holders_after(op: Op, holders: [Register]) -> List<Register> {
  match op {
    :move_link(to, from) if holders.has(from) =>
      (holders.filter(held => held != to) + [to]).sorted()
    :move_link(to, _) | :allocate(to, _, _) | :load_link(to, _) =>
      holders.filter(held => held != to)
    :call(call) => holders.filter(held => call.destination != :link(held))
    else => copy holders
  }
}

// Whether every path of the first turn has one of these stores to the object. One through a copy
// only counts if that's the object on each path to it, since otherwise it would keep its barrier.
fn SlowLoop.is_sure(self, object: Register, needy: [Verdict]) -> Bool {
  start: Size = @top + 1 + Int(@has_exit_test())
  first: (Size, List<Register>) = (start, [object])
  states = graph.reachable([first], ((at, holders)) => {
    if @is_over(at) { return [] }
    after(@function, at).map(next => (next, holders_after(@function.code[at].op, holders)))
  })

  paying = needy
    .filter(store => states.all(((at, holders)) => at != store.at or holders.has(store.object)))
    .map(store => store.at)
  unpaid = graph.reachable([start], at => if @is_over(at) or paying.has(at) {
    []
  } else {
    after(@function, at)
  })

  not unpaid.any(at => @is_over(at))
}

// The stores that would keep their barriers if none were added, and that can be combined.
fn needy_stores(original: Program) -> List<Verdict> {
  var program = copy original
  for store in verdicts.judge(original, Flow.of(original)).filter(store => store.stores_null()) {
    edit op = program.functions[store.function].code[store.at].op
    if op is :store_link(place, value, _) { op = :store_link(place, value, has_barrier: false) }
  }

  verdicts.judge(program, Flow.of(program))
    .filter(store => store.needs_barrier() and store.can_combine)
}

// What it takes to see that a first turn is sure to store to an object.
type Sureness = one_store | several_stores | a_copy

fn check_loops(seed: Int, runtime: Runtime) -> List<Sureness> {
  original = parser.parse(samples.shuffled(samples.looping_text(seed), seed), runtime)
  thinning = thinning.thin(original)
  collecting = Collecting.of(original)
  all_needy = needy_stores(original)
  var found = List<Sureness>()
  for id, function in original.functions {
    needy = all_needy.filter(store => store.function == id)
    for label, top in function.labels {
      slow = SlowLoop(function, top)
      for number in 0..function.link_names.size {
        object = Register(number)
        is_added = thinning.thinned.program.functions[id].code.has(Instruction {
          line: function.code[top].line,
          op: :barrier(object),
        })

        if not (slow.allows(collecting, object) and slow.is_sure(object, needy)) {
          expect not is_added
          continue
        }

        // The barrier may be above another loop.
        expect thinning.thinned.summaries[id].at_labels[label] is some(known)
          and known[object].implies(:covered)
        direct = needy.filter(store => store.object == object)
        if direct.any(store => slow.is_sure(object, [store])) {
          found.push(:one_store)
        } else {
          found.push(if slow.is_sure(object, direct) { :several_stores } else { :a_copy })
        }
      }
    }
  }

  found
}

test "a loop gets a barrier above it just if its first turn is sure to store" (seed: Int) {
  for runtime in samples.runtimes[..4] { _ = check_loops(seed, runtime) }
}

test "the sample loops have each way to be sure of a store" {
  found = List.filled_by(200, seed => check_loops(seed, Runtime {})).join([])
  expect Sureness.all.all(kind => found.count(other => other == kind) >= 20)
}

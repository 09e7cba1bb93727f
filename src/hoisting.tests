// These tests run the real main on loops of several forms, and then check random loops.
import graph
import server/scenarios { CommandResult, run_command }
import ./parser
import ./program { Op, Runtime }
import ./samples
import ./thinning
import ./tool { with_tool }
import ./verdicts

// A line of the thinned text that begins with + isn't in the original.
fn expect_thinned(marked: Str) {
  var source = "", thinned = ""
  for line in marked.lines() {
    if not line.starts_with("+") { source.add("{line.replace("store.bare", "store")}\n") }
    thinned.add("{line.replace("+ ", "  ")}\n")
  }

  expect run_command("thin -", input: source) == CommandResult { stdout: thinned }
}

test "a loop that goes out to a block and comes back gets a barrier above it" with scenarios {
  marked = """
    record Bank @last
    record Entry
    func main n
      @bank = new Bank
      @entry = new Entry
    + barrier @bank
    again:
      store.bare @bank Bank.last @entry
      if n == 500 goto report
    back:
      n = n - 1
      if n > 0 goto again
      return
    report:
      print n
      goto back
    end
    """

  with_tool(() => expect_thinned(marked))
}

test "and so does one whose exit lies above such a block" with scenarios {
  marked = """
    record Bank @last
    entry post @bank @entry n
    + if n == 0 goto done
    + barrier @bank
    again:
      if n == 0 goto done
      store.bare @bank Bank.last @entry
      n = n - 1
      if n == 500 goto report
      goto again
    done:
      return
    report:
      print n
      goto again
    end
    """

  with_tool(() => expect_thinned(marked))
}

test "but not if that block might collect, or sets the object's register" with scenarios {
  marked = """
    record Bank @last @big
    entry polls @bank @e n
    again:
      store @bank Bank.last @e
      if n == 500 goto rest
    back:
      n = n - 1
      if n > 0 goto again
      return
    rest:
      poll
      goto back
    end
    entry moves @bank @other @e n
    again:
      if n == 500 goto swap
    back:
      store @bank Bank.last @e
      n = n - 1
      if n > 0 goto again
      return
    swap:
      @bank = @other
      goto back
    end
    """

  with_tool(() => expect_thinned(marked))
}

test "a loop that stores in both arms of an if gets one barrier above it" with scenarios {
  source = """
    record Bank @credit @debit
    record Entry
    func main n
      @bank = new Bank
      @entry = new Entry
    again:
      odd = n % 2
      if odd == 1 goto debit
      store @bank Bank.credit @entry
      goto next
    debit:
      store @bank Bank.debit @entry
    next:
      n = n - 1
      if n > 0 goto again
    end
    """

  rows = """
     6  main  added     once for the whole loop: @bank was young, but the allocation at line 5 might collect
     9  main  combined  @bank is covered by the barrier above the loop at line 6
    12  main  combined  @bank is covered by the barrier above the loop at line 6
    2 link stores. Barriers: 0 dropped, 2 combined, 0 kept, 1 added.

    """

  with_tool(() => {
    expect run_command("explain -", input: source) == CommandResult { stdout: rows }
    expect run_command("compare - 1000", input: source).stdout.contains("saved 999 of 1,000")
  })
}

test "and so does one that stores through a copy" with scenarios {
  marked = """
    record Bank @last
    entry note @bank @entry n
    + barrier @bank
    again:
      @b = @bank
      store.bare @b Bank.last @entry
      n = n - 1
      if n > 0 goto again
    end
    """

  with_tool(() => expect_thinned(marked))
}

test "but not if a path has no store, another object in the copy, or only a call" with scenarios {
  marked = """
    record Bank @last @big
    func note @b @e
      store @b Bank.last @e
    end
    entry skips @bank @e n
    again:
      n = n - 1
      if n == 500 goto next
      if n > 100 goto large
      store @bank Bank.last @e
      goto next
    large:
      store @bank Bank.big @e
    next:
      if n > 0 goto again
    end
    entry mixes @bank @other @e n
    again:
      @b = @bank
      if n != 500 goto write
      @b = @other
    write:
      store @b Bank.last @e
      n = n - 1
      if n > 0 goto again
    end
    entry calls @bank @e n
    again:
      call note @bank @e
      n = n - 1
      if n > 0 goto again
    end
    """

  with_tool(() => expect_thinned(marked))
}

// Says which stores go bare and what's added above each loop, by the text of their lines.
fn changes_to(source: Str) -> Set<Text> {
  thinned = thinning.thin(parser.parse(source)).thinned.program
  lines = source.lines()
  var changes = Set<Text>()
  for function in thinned.functions {
    for instruction in function.code {
      line = lines[instruction.line - 1]
      if instruction.op is :store_link(_, _, false) { changes.add(line) }
      if instruction.op is :barrier(object) { changes.add("{function.link_names[object]} {line}") }
    }
  }

  changes
}

test "the order of a function's blocks doesn't change what's thinned" (seed: Int, order: Int) {
  source = samples.numbered(samples.looping_text(seed))
  expect changes_to(samples.shuffled(source, order)) == changes_to(source)
}

// A slow model of one loop, in a function that has no dead code.
type SlowLoop { function: read Function, top: Size, lines: Set<Size> }

fn after(function: Function, at: Size) -> List<Size> {
  match function.code[at].op {
    :leave(_) => []
    :jump(label) => [function.labels[label]]
    :branch(_, label) => [function.labels[label], at + 1]
    else => [at + 1]
  }
}

fn SlowLoop.new(function: Function, top: Size) -> SlowLoop {
  outside = graph.reachable([Size(0)], at => if at == top { [] } else { after(function, at) })
  var lines = Set<Size>(), size = -1
  while lines.size > size {
    size = lines.size
    for at in reverse 0..function.code.size {
      leads_back = after(function, at).any(next => next == top or lines.has(next))
      if leads_back and (at == top or not outside.has(at)) { lines.add(at) }
    }
  }

  SlowLoop { function, top, lines }
}

fn SlowLoop.is_over(self, at: Size) -> Bool { at == @top or not @lines.has(at) }

fn SlowLoop.has_exit_test(self) -> Bool {
  @function.code[@top + 1].op is :branch(_, exit) and not @lines.has(@function.labels[exit])
}

// Whether it's only entered from above, never collects, and leaves the register alone.
fn SlowLoop.allows(self, collecting: Collecting, object: Register) -> Bool {
  for at, instruction in @function.code {
    op = instruction.op
    if @lines.has(at) {
      if collecting.op_might(op) or holders_after(op, [object]).is_empty() { return false }
      if op is :move_link(to, _) and to == object { return false }
    } else if op is :jump(label) | :branch(_, label) and @function.labels[label] == @top {
      return false
    }
  }

  not @lines.is_empty()
}

// Returns the registers that hold an object after an instruction, given those that did before.
fn holders_after(op: Op, holders: [Register]) -> List<Register> {
  match op {
    :move_link(to, from) if holders.has(from) =>
      (holders.filter(held => held != to) + [to]).sorted()
    :move_link(to, _) | :allocate(to, _, _) | :load_link(to, _) =>
      holders.filter(held => held != to)
    :call(call) => holders.filter(held => call.destination != :link(held))
    else => copy holders
  }
}

// Whether every path of the first turn has one of these stores to the object. One through a copy
// only counts if that's the object on each path to it, since otherwise it would keep its barrier.
fn SlowLoop.is_sure(self, object: Register, needy: [Verdict]) -> Bool {
  start: Size = @top + 1 + Int(@has_exit_test())
  first: (Size, List<Register>) = (start, [object])
  states = graph.reachable([first], ((at, holders)) => {
    if @is_over(at) { return [] }
    after(@function, at).map(next => (next, holders_after(@function.code[at].op, holders)))
  })

  paying = needy
    .filter(store => states.all(((at, holders)) => at != store.at or holders.has(store.object)))
    .map(store => store.at)
  unpaid = graph.reachable([start], at => if @is_over(at) or paying.has(at) {
    []
  } else {
    after(@function, at)
  })

  not unpaid.any(at => @is_over(at))
}

// The stores that would keep their barriers if none were added, and that can be combined.
fn needy_stores(original: Program) -> List<Verdict> {
  var program = copy original
  for store in verdicts.judge(original, Flow.of(original)).filter(store => store.stores_null()) {
    edit op = program.functions[store.function].code[store.at].op
    if op is :store_link(place, value, _) { op = :store_link(place, value, has_barrier: false) }
  }

  verdicts.judge(program, Flow.of(program))
    .filter(store => store.needs_barrier() and store.can_combine)
}

// What it takes to see that a first turn is sure to store to an object.
type Sureness = one_store | several_stores | a_copy

fn check_loops(seed: Int, runtime: Runtime) -> List<Sureness> {
  original = parser.parse(samples.shuffled(samples.looping_text(seed), seed), runtime)
  thinning = thinning.thin(original)
  collecting = Collecting.of(original)
  all_needy = needy_stores(original)
  var found = List<Sureness>()
  for id, function in original.functions {
    needy = all_needy.filter(store => store.function == id)
    for label, top in function.labels {
      slow = SlowLoop(function, top)
      for number in 0..function.link_names.size {
        object = Register(number)
        is_added = thinning.thinned.program.functions[id].code.has(Instruction {
          line: function.code[top].line,
          op: :barrier(object),
        })

        if not (slow.allows(collecting, object) and slow.is_sure(object, needy)) {
          expect not is_added
          continue
        }

        // The barrier may be above another loop.
        expect thinning.thinned.summaries[id].at_labels[label] is some(known)
          and known[object].implies(:covered)
        direct = needy.filter(store => store.object == object)
        if direct.any(store => slow.is_sure(object, [store])) {
          found.push(:one_store)
        } else {
          found.push(if slow.is_sure(object, direct) { :several_stores } else { :a_copy })
        }
      }
    }
  }

  found
}

test "a loop gets a barrier above it just if its first turn is sure to store" (seed: Int) {
  for runtime in samples.runtimes[..4] { _ = check_loops(seed, runtime) }
}

test "and the samples have each way to be sure" {
  found = List.filled_by(200, seed => check_loops(seed, Runtime {})).join([])
  expect Sureness.all.all(kind => found.count(other => other == kind) >= 20)
}

// These tests run the real main on loops of several forms, and then check random loops.
import server/scenarios { CommandResult, run_command }
import ./main
import ./parser
import ./samples
import ./thinning

// A line of the thinned text that begins with + isn't in the original.
fn expect_thinned(marked: Str) {
  var source = "", thinned = ""
  for line in marked.lines() {
    if not line.starts_with("+") { source.add("{line.replace("store.bare", "store")}\n") }
    thinned.add("{line.replace("+ ", "  ")}\n")
  }

  expect run_command("thin -", input: source) == CommandResult { stdout: thinned }
}

fn with_tool(scene: fn()) { scenarios.run(main.main, autostart: false, scene) }

test "a loop that goes out to a block and comes back gets a barrier above it" with scenarios {
  marked = """
    record Bank @last
    record Entry
    func main n
      @bank = new Bank
      @entry = new Entry
    + barrier @bank
    again:
      store.bare @bank Bank.last @entry
      if n == 500 goto report
    back:
      n = n - 1
      if n > 0 goto again
      return
    report:
      print n
      goto back
    end
    """

  with_tool(() => expect_thinned(marked))
}

test "and so does one whose exit lies above such a block" with scenarios {
  marked = """
    record Bank @last
    entry post @bank @entry n
    + if n == 0 goto done
    + barrier @bank
    again:
      if n == 0 goto done
      store.bare @bank Bank.last @entry
      n = n - 1
      if n == 500 goto report
      goto again
    done:
      return
    report:
      print n
      goto again
    end
    """

  with_tool(() => expect_thinned(marked))
}

test "but not if that block might collect, or sets the object's register" with scenarios {
  marked = """
    record Bank @last @big
    entry polls @bank @e n
    again:
      store @bank Bank.last @e
      if n == 500 goto rest
    back:
      n = n - 1
      if n > 0 goto again
      return
    rest:
      poll
      goto back
    end
    entry moves @bank @other @e n
    again:
      if n == 500 goto swap
    back:
      store @bank Bank.last @e
      n = n - 1
      if n > 0 goto again
      return
    swap:
      @bank = @other
      goto back
    end
    """

  with_tool(() => expect_thinned(marked))
}

test "a loop that stores in both arms of an if gets one barrier above it" with scenarios {
  source = """
    record Bank @credit @debit
    record Entry
    func main n
      @bank = new Bank
      @entry = new Entry
    again:
      odd = n % 2
      if odd == 1 goto debit
      store @bank Bank.credit @entry
      goto next
    debit:
      store @bank Bank.debit @entry
    next:
      n = n - 1
      if n > 0 goto again
    end
    """

  rows = """
     6  main  added     once for the whole loop: @bank was young, but the allocation at line 5 might collect
     9  main  combined  @bank is covered by the barrier above the loop at line 6
    12  main  combined  @bank is covered by the barrier above the loop at line 6
    2 link stores. Barriers: 0 dropped, 2 combined, 0 kept, 1 added.

    """

  with_tool(() => {
    expect run_command("explain -", input: source) == CommandResult { stdout: rows }
    expect run_command("compare - 1000", input: source).stdout.contains("saved 999 of 1,000")
  })
}

test "and so does one that stores through a copy" with scenarios {
  marked = """
    record Bank @last
    entry note @bank @entry n
    + barrier @bank
    again:
      @b = @bank
      store.bare @b Bank.last @entry
      n = n - 1
      if n > 0 goto again
    end
    """

  with_tool(() => expect_thinned(marked))
}

test "but not if a path has no store, another object in the copy, or only a call" with scenarios {
  marked = """
    record Bank @last @big
    func note @b @e
      store @b Bank.last @e
    end
    entry skips @bank @e n
    again:
      n = n - 1
      if n == 500 goto next
      if n > 100 goto large
      store @bank Bank.last @e
      goto next
    large:
      store @bank Bank.big @e
    next:
      if n > 0 goto again
    end
    entry mixes @bank @other @e n
    again:
      @b = @bank
      if n != 500 goto write
      @b = @other
    write:
      store @b Bank.last @e
      n = n - 1
      if n > 0 goto again
    end
    entry calls @bank @e n
    again:
      call note @bank @e
      n = n - 1
      if n > 0 goto again
    end
    """

  with_tool(() => expect_thinned(marked))
}

// Says which stores go bare and what's added above each loop, by the text of their lines.
fn changes_to(source: Str) -> Set<Text> {
  thinned = thinning.thin(parser.parse(source)).thinned.program
  lines = source.lines()
  var changes = Set<Text>()
  for function in thinned.functions {
    for instruction in function.code {
      line = lines[instruction.line - 1]
      if instruction.op is :store_link(_, _, false) { changes.add(line) }
      if instruction.op is :barrier(object) { changes.add("{function.link_names[object]} {line}") }
    }
  }

  changes
}

test "the order of a function's blocks doesn't change what's thinned" (seed: Int, order: Int) {
  source = samples.numbered(samples.looping_text(seed))
  expect changes_to(samples.shuffled(source, order)) == changes_to(source)
}

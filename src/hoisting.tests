// These tests run the real main on loops of several forms.
import server/scenarios { CommandResult, run_command }
import ./main

// A line of the thinned text that begins with + isn't in the original.
fn expect_thinned(marked: Str) {
  var source = "", thinned = ""
  for line in marked.lines() {
    if not line.starts_with("+") { source.add("{line.replace("store.bare", "store")}\n") }
    thinned.add("{line.replace("+ ", "  ")}\n")
  }

  expect run_command("thin -", input: source) == CommandResult { stdout: thinned }
}

fn with_tool(scene: fn()) { scenarios.run(main.main, autostart: false, scene) }

test "a loop that goes out to a block and comes back gets a barrier above it" with scenarios {
  marked = """
    record Bank @last
    record Entry
    func main n
      @bank = new Bank
      @entry = new Entry
    + barrier @bank
    again:
      store.bare @bank Bank.last @entry
      if n == 500 goto report
    back:
      n = n - 1
      if n > 0 goto again
      return
    report:
      print n
      goto back
    end
    """

  with_tool(() => expect_thinned(marked))
}

test "and so does one whose exit lies above such a block" with scenarios {
  marked = """
    record Bank @last
    entry post @bank @entry n
    + if n == 0 goto done
    + barrier @bank
    again:
      if n == 0 goto done
      store.bare @bank Bank.last @entry
      n = n - 1
      if n == 500 goto report
      goto again
    done:
      return
    report:
      print n
      goto again
    end
    """

  with_tool(() => expect_thinned(marked))
}

test "but not if that block might collect, or sets the object's register" with scenarios {
  marked = """
    record Bank @last @big
    entry polls @bank @e n
    again:
      store @bank Bank.last @e
      if n == 500 goto rest
    back:
      n = n - 1
      if n > 0 goto again
      return
    rest:
      poll
      goto back
    end
    entry moves @bank @other @e n
    again:
      if n == 500 goto swap
    back:
      store @bank Bank.last @e
      n = n - 1
      if n > 0 goto again
      return
    swap:
      @bank = @other
      goto back
    end
    """

  with_tool(() => expect_thinned(marked))
}

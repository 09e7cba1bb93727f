// These tests run the real main with the options that describe a runtime.
import server/scenarios { CommandResult, run_command }
import ./main

fn with_tool(scene: fn()) { scenarios.run(main.main, autostart: false, scene) }

test "a large object is born old, and its barriers combine" with scenarios {
  source = """
    record Ledger @last @accounts[7] total count
    record Page @lines[9]
    func open -> link
      @ledger = new Ledger nocollect
      return @ledger
    end
    func main
      @ledger = call open
      @page = new Page
      store @page Page.lines[0] @ledger
      store @ledger Ledger.last @page
      store @ledger Ledger.accounts[0] @page
      @other = new Ledger nocollect
      store @other Ledger.last @ledger
    end
    """

  rows = """
    10  main  dropped   @page is still young, from line 9
    11  main  kept      @ledger may be old, as it was born old at line 4
    12  main  combined  @ledger is covered by the barrier at line 11
    14  main  kept      @other may be old, as it was born old at line 13
    4 link stores. Barriers: 1 dropped, 1 combined, 2 kept, 0 added.

    """

  with_tool(() => {
    expect run_command("explain - --large 10", input: source) == CommandResult { stdout: rows }
  })
}

test "a file that's thinned without --large can miss a link with it" with scenarios {
  source = """
    record Page @lines[9]
    record Line
    func main
      @page = new Page
      @line = new Line nocollect
      store @page Page.lines[0] @line
    end

    """

  with_tool(() => {
    expect run_command("thin - --large 9", input: source) == CommandResult { stdout: source }
    thinned = run_command("thin - --large 10", input: source).stdout
    expect thinned == source.replace("store", "store.bare")
    expect run_command("run - --large 9", input: thinned).exit_code == 1
    expect run_command("verify - --large 9", input: thinned) == CommandResult {
      exit_code: 1,
      stdout: "line 6 needs a barrier: @page may be old, as it was born old at line 4\n",
    }
  })
}

const commands = ["thin", "explain", "compare", "verify", "run"]

test "--large takes a whole number from 1 up" with scenarios {
  command = each(commands)
  with_tool(() => {
    for limit in ["0", "-1", "1.5", "many"] {
      result = run_command("{command} - --large {limit}", input: "func main\nend")
      expect result.exit_code == 2 and result.stdout == "" and result.stderr.contains("--large")
    }

    for limit in ["1", "4294967296"] {
      expect run_command("{command} - --large {limit}", input: "func main\nend").exit_code == 0
    }
  })
}

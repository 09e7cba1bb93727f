// What `--barrier` and `--large` change: first in shorthand, and then through the real main.
import server/scenarios { CommandResult, run_command }
import ./program { Barrier }
import ./shorthand { thinned }
import ./tool { with_tool }

const to_table = "store @p Node.kids[0] @q"

test "under card, only stores to plain fields are combined, or get a barrier above a loop" {
  expect thinned("{to_table}; {to_table}; S; {to_table}; S", :card)
    == "{to_table}; {to_table}; S; {to_table}; bare"
  expect thinned("x:; {to_table}; goto x", :card) == "x:; {to_table}; goto x"
  expect thinned("x:; {to_table}; S; goto x", :card) == "barrier @p; x:; {to_table}; bare; goto x"

  seldom_plain = "x:; {to_table}; if n < 0 goto y; S; y:; goto x"
  expect thinned(seldom_plain, :card) == seldom_plain
}

test "under slot, nothing is combined or added" {
  body = each("S; S", "x:; S; goto x")
  expect thinned(body, :slot) == body
}

test "under every kind, a young object or a null value needs no barrier" {
  body = each("@p = new Node; {to_table}", "store @p Node.kids[0] null")
  expect thinned(body, each(Barrier.all)) == body.replace("store", "store.bare")
}

test "a large object is born old, and its barriers combine" with scenarios {
  source = """
    record Ledger @last @accounts[7] total count
    record Page @lines[9]
    func open -> link
      @ledger = new Ledger nocollect
      return @ledger
    end
    func main
      @ledger = call open
      @page = new Page
      store @page Page.lines[0] @ledger
      store @ledger Ledger.last @page
      store @ledger Ledger.accounts[0] @page
      @other = new Ledger nocollect
      store @other Ledger.last @ledger
    end
    """

  rows = """
    10  main  dropped   @page is still young, from line 9
    11  main  kept      @ledger may be old, as it was born old at line 4
    12  main  combined  @ledger is covered by the barrier at line 11
    14  main  kept      @other may be old, as it was born old at line 13
    4 link stores. Barriers: 1 dropped, 1 combined, 2 kept, 0 added.

    """

  with_tool(() => {
    expect run_command("explain - --large 10", input: source) == CommandResult { stdout: rows }
  })
}

test "a file that's thinned without --large can miss a link with it" with scenarios {
  source = """
    record Page @lines[9]
    record Line
    func main
      @page = new Page
      @line = new Line nocollect
      store @page Page.lines[0] @line
    end

    """

  with_tool(() => {
    expect run_command("thin - --large 9", input: source) == CommandResult { stdout: source }
    thinned = run_command("thin - --large 10", input: source).stdout
    expect thinned == source.replace("store", "store.bare")
    expect run_command("run - --large 9", input: thinned).exit_code == 1
    expect run_command("verify - --large 9", input: thinned) == CommandResult {
      exit_code: 1,
      stdout: "line 6 needs a barrier: @page may be old, as it was born old at line 4\n",
    }
  })
}

test "under card, a store to a table covers nothing, and is never combined" with scenarios {
  source = """
    record Account @owner @hold @entries[8] @last[1]
    entry post @account @entry
      store @account Account.entries[0] @entry
      store @account Account.owner @entry
      call hold @account @entry
      store @account Account.entries[0] @entry
      poll
      store @account Account.last[0] @entry
      @fresh = new Account
      store @fresh Account.entries[1] @entry
      store @account Account.entries[1] null
      poll
      store @fresh Account.hold @entry
      store @fresh Account.last[0] @entry
    end
    func hold @account @entry
      store @account Account.hold @entry
    end
    """

  rows = """
     3  post  kept      @account may be old, as outside code can pass it to post
     4  post  kept      @account may be old, as outside code can pass it to post
     6  post  kept      @account may be old, as outside code can pass it to post
     8  post  kept      @account may be old, as outside code can pass it to post
    10  post  dropped   @fresh is still young, from line 9
    11  post  dropped   it only ever stores null
    13  post  kept      @fresh was young, but the poll at line 12 might collect
    14  post  kept      @fresh was young, but the poll at line 12 might collect
    17  hold  combined  @account is covered by the barrier at line 4
    9 link stores. Barriers: 2 dropped, 1 combined, 6 kept, 0 added.

    """

  with_tool(() => {
    expect run_command("explain - --barrier card", input: source) == CommandResult { stdout: rows }
  })
}

test "under card, only a store to a plain field gets a barrier above its loop" with scenarios {
  source = """
    record Bank @last @accounts[50]
    entry fill @bank @spare @account n
      i = 0
    again:
      if i >= n goto done
      store @bank Bank.accounts[i] @account
      store @spare Bank.accounts[i] @account
      store @bank Bank.last @account
      i = i + 1
      goto again
    done:
    end
    """

  thinned = """
    record Bank @last @accounts[50]
    entry fill @bank @spare @account n
      i = 0
      if i >= n goto done
      barrier @bank
    again:
      if i >= n goto done
      store @bank Bank.accounts[i] @account
      store @spare Bank.accounts[i] @account
      store.bare @bank Bank.last @account
      i = i + 1
      goto again
    done:
    end

    """

  with_tool(() => {
    expect run_command("thin - --barrier card", input: source) == CommandResult { stdout: thinned }
  })
}

test "under slot, verify takes no bare store to be covered" with scenarios {
  source = """
    record Bank @last @first @accounts[50]
    record Account @bank
    entry fill @bank
      @account = new Account
      store.bare @account Account.bank @bank
      barrier @bank
      store.bare @bank Bank.last @account
      store @bank Bank.first @account
      store.bare @bank Bank.first @account
      store.bare @bank Bank.accounts[0] null
      @spare = new Bank
      store.bare @spare Bank.last @account
    end
    """

  report = """
    line 7 needs a barrier: @bank may be old, as outside code can pass it to fill
    line 9 needs a barrier: @bank may be old, as outside code can pass it to fill
    line 12 needs a barrier: @spare may be old, as it was born old at line 11

    """

  with_tool(() => {
    expect run_command("verify - --barrier slot --large 52", input: source)
      == CommandResult { exit_code: 1, stdout: report }
  })
}

test "under slot, a barrier doesn't record a link that's old" with scenarios {
  source = """
    record Account @owner @hold
    func main
      @a = new Account
      poll
      store @a Account.hold @a
      @b = new Account nocollect
      store @a Account.owner @b
      store.bare @a Account.hold @b
      print 7
      poll
      print 8
    end
    """

  with_tool(() => {
    result = run_command("run - --barrier slot --every 1", input: source)
    expect result.exit_code == 1 and result.stdout == "7\n"
    expect result.stderr.ends_with(
      "The run failed the collection at line 10: line 8 stored a young Account in hold of an old"
        + " Account, which isn't on record.\n"
    )
  })
}

test "compare thins for the runtime, and counts what that records" with scenarios {
  source = """
    record Bank @first @last @accounts[4]
    record Account @bank
    func main n
      @bank = new Bank
      @spare = new Bank
      i = 0
    again:
      @account = new Account
      store @account Account.bank @bank
      store @bank Bank.accounts[i] @account
      store @bank Bank.first @account
      store @bank Bank.last @account
      store @spare Bank.last @bank
      i = i + 1
      if i < n goto again
    end
    """

  under_card = """
                                original  thinned
    links stored                      20       20
    barriers run                      20       12
    objects put on record              4        4
    collections                        2        2
    old-to-young links checked         8        8
    Both runs finished.
    They printed the same, and had the same heap at each collection.
    Thinning saved 8 of 20 barriers (40.0%).

    """

  under_slot = """
                                original  thinned
    links stored                      20       20
    barriers run                      20       16
    objects put on record              2        2
    collections                        2        2
    old-to-young links checked         8        8
    Both runs finished.
    They printed the same, and had the same heap at each collection.
    Thinning saved 4 of 20 barriers (20.0%).

    """

  with_tool(() => {
    expect run_command("compare - 4 --barrier card --large 6 --every 5", input: source)
      == CommandResult { stdout: under_card }
    expect run_command("compare - 4 --barrier slot --large 6 --every 5", input: source)
      == CommandResult { stdout: under_slot }
  })
}

test "a store to a table is explained as if no barrier had run" with scenarios {
  source = """
    record Bank @last @accounts[2]
    entry fill @account
      @bank = new Bank
      poll
      store @bank Bank.last @account
      store @bank Bank.accounts[0] @account
      poll
      store @bank Bank.accounts[1] @account
      store @bank Bank.last @account
    end
    """

  rows = """
    5  fill  kept  @bank was young, but the poll at line 4 might collect
    6  fill  kept  @bank was young, but the poll at line 4 might collect
    8  fill  kept  @bank was young, but the poll at line 4 might collect
    9  fill  kept  @bank was on record, but the poll at line 7 might collect
    4 link stores. Barriers: 0 dropped, 0 combined, 4 kept, 0 added.

    """

  with_tool(() => {
    expect run_command("explain - --barrier card", input: source) == CommandResult { stdout: rows }
  })
}

const commands = ["thin", "explain", "compare", "verify", "run"]

test "--large takes a whole number from 1 up" with scenarios {
  command = each(commands)
  with_tool(() => {
    for limit in ["0", "-1", "1.5", "many"] {
      result = run_command("{command} - --large {limit}", input: "func main\nend")
      expect result.exit_code == 2 and result.stdout == "" and result.stderr.contains("--large")
    }

    for limit in ["1", "4294967296"] {
      expect run_command("{command} - --large {limit}", input: "func main\nend").exit_code == 0
    }
  })
}

test "--barrier takes one of three kinds, and object is the same as leaving it off" with scenarios {
  command = each(commands)
  source =
    "record Node @next\nfunc main\n@a = new Node\npoll\n{"store @a Node.next @a\n".repeat(2)}end"
  with_tool(() => {
    for kind in ["field", "Card", "0"] {
      result = run_command("{command} - --barrier {kind}", input: source)
      expect result.exit_code == 2 and result.stdout == "" and result.stderr.contains("--barrier")
    }

    expect run_command("{command} - --barrier object", input: source)
      == run_command("{command} -", input: source)
  })
}

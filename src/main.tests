// These tests run the real main on a simulated machine.
import server/scenarios { CommandResult, run_command, write_file }
import ./tool { examples, refusal, with_tool }

test "what thin prints is safe, and does the same" with scenarios {
  with_tool(examples, () => {
    thinned = run_command("thin bank.ir").stdout
    expect thinned.contains("  store.bare @debit Entry.other @credit\n")
    expect run_command("verify -", input: thinned).exit_code == 0
    expect run_command("run - 900", input: thinned).stdout == run_command("run bank.ir 900").stdout
    expect run_command("thin unsafe.ir")
      == refusal("line 10: this is already thinned, so verify or run it")
  })
}

test "explain takes a program with no main and no stores" with scenarios {
  with_tool(examples, () => {
    expect run_command("explain bank.ir").stdout.contains("@customer was young, but the allocation")
    expect run_command("explain -", input: "func f\nend") == CommandResult {
      stdout: "0 link stores. Barriers: 0 dropped, 0 combined, 0 kept, 0 added.\n",
    }
  })
}

const no_function = "there's no function in this file"

test "a build that made nothing doesn't pass" with scenarios {
  with_tool(() => {
    write_file("p.ir", "# The translator stopped here.\nrecord Bank @last\nextern log\n")
    expect run_command("verify -", input: "") == refusal(no_function)
    expect run_command("thin p.ir") == refusal(no_function)
  })
}

type Declaration = blank | comment | record | external | quiet_external | function | entry

fn Declaration.source(self, n: Int) -> Text {
  match self {
    :blank => " \r\n"
    :comment => "# func f{n}\n"
    :record => "record R{n} @next\n"
    :external => "extern {if n == 0 { "main" } else { "f{n}" }}\n"
    :quiet_external => "extern f{n} nocollect\n"
    :function => "func f{n}\nend\n"
    :entry => "entry f{n}\nend\n"
  }
}

test "a file is taken just if it has code of its own" (declared: [Declaration; 3]) with scenarios {
  var source = ""
  for n, declaration in declared { source.add(declaration.source(n)) }
  with_tool(() => {
    for command in ["thin", "explain", "verify"] {
      result = run_command("{command} -", input: source)
      if declared.has(:function) or declared.has(:entry) {
        expect result.exit_code == 0 and result.stderr == ""
      } else {
        expect result == refusal(no_function)
      }
    }
  })
}

test "any other fault in a file with no function comes first" with scenarios {
  with_tool(() => {
    expect run_command("{each("thin", "explain", "verify")} -", input: "record R\nrecord R")
      == refusal("line 2: the record R is declared twice")
    expect run_command("thin - --keep 1", input: "record R")
      == refusal("line 1 has no link store to keep")
    expect run_command("compare -", input: "record R") == refusal("there's no main to run")
  })
}

test "compare and run take a file that has just an extern main" with scenarios {
  with_tool(() => {
    expect run_command("{each("compare", "run")} -", input: "extern main").exit_code == 0
  })
}

test "a syntax error comes first, then --keep, then main, and then being thinned" with scenarios {
  source = """
    record Bank @last
    entry post @bank @e
      barrier @bank
      store.bare @bank Bank.last @e
    end

    """

  command = each("thin", "explain", "compare")
  with_tool(() => {
    expect run_command("{command} - --keep 3", input: source + "record Bank")
      == refusal("line 6: the record Bank is declared twice")
    expect run_command("{command} - --keep 3", input: source)
      == refusal("line 3 has no link store to keep")
    expect run_command("compare - --keep 4", input: source) == refusal("there's no main to run")
    expect run_command("{command} - --keep 4", input: source + "func main\nend")
      == refusal("line 3: this is already thinned, so verify or run it")
  })
}

test "compare counts the savings" with scenarios {
  source = """
    record Node @next
    func main
      @a = new Node
      store @a Node.next @a
      @b = new Node
      store @a Node.next @b
      store @a Node.next @b
    end
    """

  with_tool(() => {
    expect run_command("compare - --every 1", input: source) == CommandResult {
      stdout: """
                                    original  thinned
        links stored                       3        3
        barriers run                       3        1
        objects put on record              1        1
        collections                        3        3
        old-to-young links checked         1        1
        Both runs finished.
        They printed the same, and had the same heap at each collection.
        Thinning saved 2 of 3 barriers (66.7%).

        """,
    }

    stopped = run_command("compare -", input: "func main\nn = 1 / 0\nend")
    expect stopped.exit_code == 3
    expect stopped.stdout.contains("Both runs stopped at line 2: the divisor is 0.\n")
    expect stopped.stdout.ends_with("there were none to save.\n")
  })
}

test "run prints the program's output, and counts its barriers" with scenarios {
  with_tool(examples, () => {
    result = run_command("run - -4 --every 1", input: "func main n\n  print n\n  poll\nend")
    expect result == CommandResult {
      stdout: "-4\n",
      stderr: """
        links stored                0
        barriers run                0
        objects put on record       0
        collections                 2
        old-to-young links checked  0
        The run finished.

        """,
    }

    expect run_command("run bank.ir 20 --seed 5").exit_code == 0
  })
}

test "run names a link that isn't on record" with scenarios {
  with_tool(examples, () => {
    result = run_command("run unsafe.ir --every 1")
    expect result.exit_code == 1
    expect result.stderr.ends_with(
      "The run failed the collection at line 8: line 10 stored a young Entry in entries of an old"
        + " Account, which isn't on record.\n"
    )
  })
}

test "run cites an extern's declaration for a miss that's found in it" with scenarios {
  source = """
    record Node @next
    extern log
    func main
      @a = new Node
      call log
      @b = new Node nocollect
      store.bare @a Node.next @b
      n = -7 / 2
      print n
      call log
      print 0
    end

    """

  with_tool(() => {
    result = run_command("run - --every 1", input: source)
    expect result.exit_code == 1 and result.stdout == "-3\n"
    expect result.stderr.ends_with(
      "The run failed the collection at line 2: line 7 stored a young Node in next of an old Node,"
        + " which isn't on record.\n"
    )
  })
}

test "run says where a program stopped" with scenarios {
  with_tool(examples, () => {
    result = run_command("run bank.ir 20 --fuel 0")
    expect result.exit_code == 3
    expect result.stderr.ends_with("The run stopped at line 15: the fuel has run out.\n")
  })
}

test "bad input is refused" with scenarios {
  with_tool(examples, () => {
    write_file("binary", [u8(255)])
    expect run_command("run x") == refusal("\"x\": no such file or folder")
    expect run_command("run binary") == refusal("binary isn't UTF-8 text")
    expect run_command("run -", input: "func f\n  goto x\nend")
      == refusal("line 2: there's no label x")
    expect run_command("run -", input: "") == refusal("there's no main to run")
    expect run_command("run - 1", input: "func main @a\nend")
      == refusal("main can only be run with numbers")
    expect run_command("run bank.ir") == refusal("main takes 1 number, but was given 0")
    expect run_command("run bank.ir 1 {each("--every 0", "--every 1 --seed 1", "x")}").exit_code
      == 2
  })
}

test "a record's links come before its numbers" {
  (declarations, _) = scan("record Bank total @accounts[3] rates[2] @log  # a comment")
  bank = declarations.records[0]
  expect bank.fields.map(field => "{field.name} {field.first_slot}").join(", ")
    == "accounts 0, log 3, total 4, rates 5"
  expect bank.link_slots == 4 and bank.slots == 7
}

test "a heading gives the linkage, the parameters and the result" {
  (declarations, bodies) = scan("func f @a n -> link\n\n  return @a\nend\nfunc main\nend\nextern x")
  expect declarations.functions.map(function => function.linkage) == [:local, :entry, :external]
  expect declarations.functions[0].parameters == [:link, :number]
  expect declarations.functions[0].result == :link
  expect bodies[0].statements.map(statement => statement.line) == [3] and bodies[0].end_line == 4
}

test "an extern may collect, unless it says that it doesn't" {
  (_, bodies) = scan("extern audit @a\nextern checksum @a nocollect")
  expect bodies[0].statements[0].words == ["poll"]
  expect bodies[1].statements.is_empty() and bodies[1].parameters == ["@a"]
}

fn refusal(source: Str) -> Text {
  _ = scan(source) catch e { return "{e.line}: {e.message}" }
  "accepted"
}

test "a bad declaration is refused, with its line" {
  expect refusal("\nprint 1") == "2: expected record, func, entry or extern, and then a name"
  expect refusal("func f\n  poll") == "1: f has no end"
  expect refusal("record A\nrecord A") == "2: the record A is declared twice"
  expect refusal("record A @x x") == "1: the field x is declared twice"
  expect refusal("extern f\nfunc f\nend") == "2: the function f is declared twice"
  expect refusal("record 9") == "1: \"9\" can't be a name"
  expect refusal("record A x[3") == "1: x[3 has no closing bracket"
  expect refusal("record A x[{each("0", "-1", "n", "4294967296")}]")
    == "1: a table's size must be from 1 to 4294967295"
  expect refusal("record A x[4294967295] y") == "1: A is too large"
  expect refusal("extern f -> link") == "1: an extern can't have a result"
  expect refusal("func f -> text\nend") == "1: a result is a link or a number"
}

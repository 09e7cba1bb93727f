import ./parser

// The lines are separated by semicolons.
fn with_main(body: Str) -> Program {
  parser.parse("record Node @next count\nfunc main\n@a = new Node\n{body.replace("; ", "\n")}\nend")
}

fn agree(first: Str, second: Str) -> Bool {
  compare(with_main(first), with_main(second), 0, Settings { schedule: :every_nth(1) }).agree()
}

test "a needless barrier makes no difference" {
  expect agree("store @a Node.next @a", "store.bare @a Node.next @a")
}

test "other output, another heap or a missed link does" {
  expect not agree("print 1", "print 2")
  expect not agree(
    "store @a Node.count 1; poll; @a = null",
    "store @a Node.count 2; poll; @a = null",
  )
  expect not agree(
    "@b = new Node; store @a Node.next @b",
    "@b = new Node; store.bare @a Node.next @b",
  )
  expect not agree("n = 1 / 1", "n = 1 / 0")
}

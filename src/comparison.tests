import ./parser
import ./shorthand { expand }

// The lines are separated by semicolons.
fn with_main(body: Str) -> Program {
  parser.parse("record Node @next count total\nfunc main\n@a = new Node\n{expand(body)}\nend")
}

fn agree(first: Str, second: Str) -> Bool {
  compare(with_main(first), with_main(second), 0, Settings { schedule: :every_nth(1) }).agree()
}

test "a needless barrier makes no difference" {
  expect agree("store @a Node.next @a", "store.bare @a Node.next @a")
}

test "runs differ if they print other things, leave other heaps, or one misses a link" {
  expect not agree("print 1", "print 2")
  expect not agree(
    "store @a Node.count 1; poll; @a = null",
    "store @a Node.count 2; poll; @a = null",
  )
  expect not agree(
    "@b = new Node; store @a Node.next @b",
    "@b = new Node; store.bare @a Node.next @b",
  )
  expect not agree("n = 1 / 1", "n = 1 / 0")
}

// These two heaps had the same 64-bit hash, when that was all that was compared.
test "runs differ if two words do, even ones that would cancel out in a hash" {
  changed = "store @a Node.count -9223372036854775808; store @a Node.total 4194304"
  expect not agree("store @a Node.count 0; store @a Node.total 0", changed)
}

test "runs differ if their heaps do at just one collection" {
  counts = each((1, 0, 0), (0, 1, 0), (0, 0, 1))
  expect not agree(with_counts((0, 0, 0)), with_counts(counts))
}

fn with_counts(counts: (Int, Int, Int)) -> Text {
  [counts.0, counts.1, counts.2].map(count => "store @a Node.count {count}").join("; poll; ")
}

test "runs differ if their roots do, or one has another collection" {
  expect not agree("@b = @a", "@b = null")
  expect not agree("poll", "n = 0") and not agree("n = 0", "poll")
}

import ./parser
import ./program { Barrier, Runtime }
import ./shorthand { expand }

const records = "record Node @next @kids[2] count\nrecord Leaf\n"

// Runs main, whose heading is line 3, and returns what it printed too.
fn run_main(
  source: Str,
  settings: Settings = Settings {},
  runtime: Runtime = Runtime {},
) -> (Outcome, List<Int>) {
  parsed = parser.parse(records + source, runtime)
  var printed = List<Int>()
  start = parsed.find_function("main") else panic("the test has no main")
  outcome = run(parsed, start, settings, number => printed.push(number))
  (outcome, printed)
}

fn ending_of(body: Str) -> Ending {
  run_main("func main\n{body}\nend", Settings { fuel: 100 }).0.ending
}

const always = Settings { schedule: :every_nth(1) }

test "a list that's built by recursion survives a collection at every chance" {
  source = """
    func main n
      @list = call build n
    next:
      count = load @list Node.count
      print count
      @list = load @list Node.next
      if @list != null goto next
    end
    func build n -> link
      if n == 0 goto empty
      @node = new Node
      store @node Node.count n
      n = n - 1
      @rest = call build n
      store @node Node.next @rest
      return @node
    empty:
      return null
    end
    """

  (outcome, printed) = run_main(source, Settings { ..always, arguments: [4] })
  expect printed == [4, 3, 2, 1] and outcome.ending == :finished
  expect outcome.link_stores == 4 and outcome.barriers == 4 and outcome.collections == 5
  expect outcome.objects_recorded == 3 and outcome.links_checked == 1
}

test "a missing barrier is found by the next collection, even if that's the last" {
  store = "func main\n@a = new Node\n@b = new Leaf\nstore.bare @a Node.kids[1] @b\n"
  link = MissedLink { holder: 0, slot: 2, target: 1, stored_at: 6 }
  expect run_main("{store}poll\nprint 1\nend", always).0.ending == :missed(link, 7)
  expect run_main("{store}print 1\nend", always).0.ending == :missed(link, 8)
  expect run_main("{store}n = 1 / 0\nend", always).0.ending == :missed(link, 7)
  expect run_main("{store}barrier @a\nend", always).0.ending == :finished
}

// Runs the body of main, whose lines are separated by semicolons and start at line 4.
fn run_on(runtime: Runtime, body: Str) -> Outcome {
  run_main("func main\n{expand(body)}\nend", always, runtime).0
}

// A Node has three links and a number.
const large_nodes = Runtime { large: 4 }

test "a large object is born old and off the record" {
  made = "@a = new Node {each("", "nocollect")}; @b = new Leaf nocollect"
  expect run_on(large_nodes, "{made}; store.bare @a Node.next @b").ending
    == :missed(MissedLink { holder: 0, slot: 0, target: 1, stored_at: 6 }, 7)
  expect run_on(Runtime { large: 5 }, "{made}; store.bare @a Node.next @b").ending == :finished

  outcome = run_on(large_nodes, "{made}; store @a Node.next @b")
  expect outcome.ending == :finished and outcome.objects_recorded == 1
  expect outcome.links_checked == 1
}

test "a link to a large object needs no record" {
  body = "@a = new Node; poll; @b = new Node nocollect; store.bare @a Node.next @b"
  outcome = run_on(large_nodes, body)
  expect outcome.ending == :finished and outcome.links_checked == 0 and outcome.collections == 3
}

// Runs some lines in which @a is an old Row and @y is a young Leaf. "S f" stores @y in the field f
// of @a, and "B f" does that with no barrier.
fn run_row(barrier: Barrier, lines: Str) -> Outcome {
  body = expand(lines).lines().map(line => match line.cut(' ') {
    ("S", some(field)) => "store @a Row.{field} @y"
    ("B", some(field)) => "store.bare @a Row.{field} @y"
    else => Text(line)
  })

  source = "func main\n@a = new Row\n@y = new Leaf\n{body.join("\n")}\nend\n"
  declared = "record Row @left @cells[2] @right @only[1]"
  run_main(source + declared, always, Runtime { barrier }).0
}

// Returns the kinds of barrier with which those lines miss no link.
fn safe_kinds(lines: Str) -> Text {
  Barrier.all
    .filter(kind => run_row(kind, lines).ending == :finished)
    .map(kind => kind.name)
    .join(" ")
}

test "a store's barrier records its object, its card or its slot" {
  field = each("left", "cells[1]", "only[0]")
  expect safe_kinds("S {field}; B {field}") == "object card slot"
  expect safe_kinds("S {field}; B cells[0]") == "object"
  expect safe_kinds("S {field}; poll; @y = new Leaf; B {field}") == ""
  expect safe_kinds("S {field}; B right") == if field == "left" { "object card" } else { "object" }
}

test "a barrier by itself records its object, its plain fields or nothing" {
  expect safe_kinds("barrier @a; B left; B right") == "object card"
  expect safe_kinds("barrier @a; B {each("cells[0]", "only[0]")}") == "object"
}

test "a slot is only recorded for a young link, and then stays on record" {
  expect safe_kinds("store @a Row.left {each("@a", "null")}; B left") == "object card"
  expect safe_kinds("S left; store @a Row.left null; B left") == "object card slot"
}

test "an object counts once between collections, if any of it is recorded" {
  kind = each(Barrier.all)
  expect run_row(kind, "S cells[0]; S left; S cells[1]; barrier @a").objects_recorded == 1
  expect run_row(kind, "S left; @y = new Leaf; S left").objects_recorded == 2

  idle = run_row(kind, "barrier @a; store @a Row.left @a")
  expect idle.barriers == 2 and idle.objects_recorded == Int(kind != :slot)
}

test "under card, a barrier records nothing of an object that has no plain field" {
  (fields, count) = each(("@cells[1]", 0), ("", 0), ("@cells[1] total", 1))
  source = "func main\n@a = new Row\npoll\nbarrier @a\nend\nrecord Row {fields}"
  outcome = run_main(source, always, Runtime { barrier: :card }).0
  expect outcome.barriers == 1 and outcome.objects_recorded == count
}

test "nothing that's marked nocollect collects" {
  source = "func main\n@a = new Node nocollect\ncall f\ncall g\nend\nextern f nocollect\nextern g"
  expect run_main(source, always).0.collections == 2
}

test "each schedule collects when it says" {
  polls = "func main\n{"poll\n".repeat(30)}end"
  expect run_main(polls, Settings { schedule: :every_nth(7) }).0.collections == 4 + 1
  expect run_main(polls, Settings { schedule: :by_pattern([true, false]) }).0.collections == 15 + 1
  expect 3 < run_main(polls, Settings { schedule: :by_seed(each(0..5)) }).0.collections < 20
}

test "a random schedule seldom collects in deep recursion, even with an empty heap" {
  source = "func main n\nif n == 0 goto done\npoll\nn = n - 1\ncall main n\ndone:\nend"
  outcome = run_main(source, Settings { arguments: [6000] }).0
  expect outcome.ending == :finished and 10 < outcome.collections < 300
}

type Amount = Int where 0 <= it <= 40

// Recurses with some registers in each call, over a list that's kept and nodes that aren't.
fn growing_source(registers: Amount, kept: Amount, garbage: Amount) -> Text {
  names = List.filled_by(registers, i => "@r{i} = @list\n").join("")
  keep = "@node = new Node nocollect\nstore @node Node.next @list\n@list = @node\n".repeat(kept)
  waste = "@node = new Node nocollect\n".repeat(garbage)
  "func main n\ncall grow null n\nend\nfunc grow @list n\nif n == 0 goto done\n"
    + "{names}{keep}{waste}poll\nn = n - 1\ncall grow @list n\ndone:\nend"
}

test "whatever grows, a random schedule's tracing stays in proportion to the run" (
  seed: Int,
  registers: Amount,
  kept: Amount,
  garbage: Amount,
) {
  chances = 2000
  parsed = parser.parse(records + growing_source(registers, kept, garbage))
  var machine = Machine.new(parsed, 0, Settings { arguments: [chances], schedule: :by_seed(seed) })
  var traced = 0, largest = 0
  while machine.ending is none {
    machine.advance(parsed, _ => {})
    live = machine.links.size + machine.heap.old_words()
    traced += live
    largest = max(largest, live)
  }

  // That's twice the average for each chance, and enough more that luck can't exceed it.
  expect machine.ending == :finished and traced <= 64 * chances + 20 * largest
}

test "a fault ends the run at its line" {
  expect ending_of("store null Node.next null") == :faulted(:null_link, 4)
  expect ending_of("@a = new Leaf\nn = load @a Node.count") == :faulted(:wrong_record, 5)
  expect ending_of("@a = new Node\n@a = load @a Node.kids[{each(-1, 2)}]")
    == :faulted(:bad_index, 5)
  expect ending_of("n = 9223372036854775807 + 1") == :faulted(:overflow, 4)
  expect ending_of("again:\ngoto again") == :faulted(:out_of_fuel, 5)
  expect ending_of("call main") == :faulted(:out_of_fuel, 4)
  huge = "func main\n@a = new Huge {each("", "nocollect")}\nend\nrecord Huge @all[4294967295]"
  expect run_main(huge, always).0.ending == :faulted(:heap_full, 4)
}

test "arithmetic is exact, or else a fault" {
  expect Operator.all.map(operator => compute(operator, -7, 2)) == [-5, -9, -14, -3, -1]
  expect compute(:remainder, Int.min_value(), -1) == 0
  expect compute(each(:divide, :multiply), Int.min_value(), -1) fails :overflow
  expect compute(:subtract, Int.min_value(), 1) fails :overflow
  expect compute(each(:divide, :remainder), 1, 0) fails :zero_divisor
}

fn passing(a: Int, b: Int) -> Text {
  Comparison.all.filter(test => compare(test, a, b)).map(test => test.symbol).join(" ")
}

test "each comparison does what its symbol says" {
  expect passing(1, 2) == "!= < <=" and passing(2, 2) == "== <= >=" and passing(3, 2) == "!= > >="
}

import random
import ./samples

const declared = """
  record Node @next @kids[2] count
  extern audit @a n
  func make -> link
    return null
  end

  """

// Returns the instructions of a function whose first line is line 7.
fn ops(body: Str) -> List<Op> {
  parse("{declared}func f @a n\n{body}\nend").functions[2].code.map(instruction => instruction.op)
}

fn refusal(body: Str) -> Text {
  _ = ops(body) catch e { return "{e.line}: {e.message}" }
  "accepted"
}

const next = Place {
  object: 1,
  record: 0,
  first_slot: 0,
  size: 1,
  is_table: false,
  index: :literal(0),
}

const kid = Place { ..next, first_slot: 1, size: 2, is_table: true, index: :register(0) }
const count = Place { ..next, first_slot: 3 }

test "each instruction is read" {
  expect ops("@b = new Node")[0] == :allocate(2, 0, may_collect: true)
  expect ops("@b = new Node nocollect")[0] == :allocate(2, 0, may_collect: false)
  expect ops("@a = null")[0] == :move_link(1, 0)
  expect ops("@b = load @a Node.kids[n]")[0] == :load_link(2, kid)
  expect ops("store @a Node.next null")[0] == :store_link(next, 0, has_barrier: true)
  expect ops("store.bare @a Node.next @a")[0] == :store_link(next, 1, has_barrier: false)
  expect ops("barrier @a")[0] == :barrier(1)
  expect ops("m = load @a Node.count")[0] == :load_number(1, count)
  expect ops("store @a Node.count -7")[0] == :store_number(count, :literal(-7))
  expect ops("n = n % 2")[0] == :compute(0, :remainder, :register(0), :literal(2))
  expect ops("m = n")[0] == :compute(1, :add, :register(0), :literal(0))
  expect ops("poll\nprint n") == [:poll, :print(:register(0)), :leave(none)]
  expect ops("call audit @a 5")[0]
    == :call(Call { callee: 0, links: [1], numbers: [:literal(5)], destination: none })
  expect ops("@b = call make")[0]
    == :call(Call { callee: 1, links: [], numbers: [], destination: :link(2) })
}

test "a jump can name a label that's further down" {
  expect ops("top:\nif @a != null goto out\nif n <= 3 goto top\nout:\ngoto top") == [
    :label(0),
    :branch(:links(1, 0, are_same: false), 1),
    :branch(:numbers(:at_most, :register(0), :literal(3)), 0),
    :label(1),
    :jump(0),
  ]

  expect parse("func f\npoll\na:\npoll\nb:\nend").functions[0].labels == [1, 3]
}

test "a name that doesn't exist is refused" {
  expect refusal("poll\ngoto out") == "8: there's no label out"
  expect refusal("print m") == "7: nothing sets m"
  expect refusal("barrier @b") == "7: nothing sets @b"
  expect refusal("call g") == "7: there's no function g"
  expect refusal("@b = new Leaf") == "7: there's no record Leaf"
  expect refusal("n = load @a Node.size") == "7: there's no field Node.size"
}

test "links and numbers can't be mixed" {
  expect refusal("print @a") == "7: expected a number, but @a is a link"
  expect refusal("@a = n") == "7: expected a link, but n is a number"
  expect refusal("n = new Node") == "7: \"new Node\" doesn't give a number"
  expect refusal("store @a Node.next n") == "7: Node.next holds a link"
  expect refusal("store @a Node.count @a") == "7: Node.count holds a number"
  expect refusal("if @a < @a goto x\nx:") == "7: links are compared by == or !="
  expect refusal("call audit n @a") == "7: audit takes (link, number)"
  expect refusal("n = call make") == "7: make doesn't return a number"
  expect refusal("return n") == "7: this function has no result"
  expect parse("func f -> link\nreturn 1\nend") fails declarations.SyntaxError { line: 2, .. }
  expect parse("func f -> link\npoll\nend") fails declarations.SyntaxError { line: 3, .. }
}

test "a malformed instruction, or a name that's declared twice, is refused" {
  expect refusal("jump x") == "7: \"jump x\" isn't an instruction"
  expect refusal("null = @a") == "7: \"null\" can't be a name"
  expect refusal("x:\nx:") == "8: the label x is declared twice"
  expect refusal("if n = 1 goto x\nx:") == "7: = isn't a comparison"
  expect refusal("@b = load @a Node.kids") == "7: Node.kids needs an index"
  expect refusal("@b = load @a Node.next[0]") == "7: Node.next isn't a table"
  expect refusal("n = 9223372036854775808")
    == "7: \"9223372036854775808\" isn't a 64-bit whole number"
  expect parse("func f @a @a\nend") fails declarations.SyntaxError { line: 1, .. }
}

// Unicode's other line breaks, after which a reader may see a new line.
const odd_breaks = ["\r", "\u{b}", "\u{c}", "\u{85}", "\u{2028}", "\u{2029}"]

// Leaves out the lines, which a layout can change.
fn meaning_of(source: Str) -> Program {
  var parsed = parse(source)
  for edit function in parsed.functions {
    function.line = 0
    for edit instruction in function.code { instruction.line = 0 }
  }

  parsed
}

test "however its lines end, a program is read whole or else refused" (seed: Int) {
  var rng = random.new(seed)
  plain = samples.program_text(seed)
  expected = meaning_of(plain)
  lines = plain.lines()
  comments = lines.map(_ => Text(rng.choice(["", " # é → …", "#"]) else ""))
  breaks = lines.map(_ => Text(rng.choice(["\n", "\r\n", "\n\r", "\n\u{c}"]) else ""))
  var laid_out = List.filled_by(lines.size, i => lines[i] + comments[i] + breaks[i])
  expect meaning_of(laid_out.join("")) == expected

  for odd_break in odd_breaks {
    at = rng.below(lines.size)
    usual = replace(edit laid_out[at], lines[at] + comments[at] + odd_break)
    source = laid_out.join("")
    laid_out[at] = usual
    is_misread = (meaning_of(source) != expected) catch _ { false }
    expect not is_misread
  }
}

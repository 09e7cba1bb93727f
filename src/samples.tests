// Random programs for the other tests. They have branches, loops, stray jumps, dead code,
// recursion, every instruction and records of several shapes. They seldom fault, because @a, @b and
// @c are always Nodes and @x is always a Box.
import random
import ./causes { Model, Point }
import ./machine { Pattern }
import ./parser
import ./program { Barrier, FunctionId, Line, Program, Runtime, SlotCount }

type Writer { rng: random.Rng, text: Text = "", label_count: Int = 0, has_bare_stores: Bool }

const functions = ["f0", "f1", "f2"]

// A Box declares a number before its links, a Leaf has no links, and a Mark has no slots at all. A
// Node has a table of size 1.
const declarations = """
  record Leaf weight
  record Node @next @kids[2] @last[1] @box count
  record Mark
  record Box tag @items[3] totals[2] @owner
  extern busy @a
  extern quiet @a nocollect
  """

// A Node has 6 slots and a Box has 7, so these make neither, one or both large, or all but a Mark.
const limits: List<SlotCount?> = [none, 7, 6, 1]

// The first is the one that no options describe.
pub const runtimes =
  limits.flat_map(large => Barrier.all.map(barrier => Runtime { barrier, large }))

// Returns the options that describe a runtime.
pub fn options(runtime: Runtime) -> Text {
  barrier = if runtime.barrier == :object { "" } else { " --barrier {runtime.barrier.name}" }
  if runtime.large is some(limit) { "{barrier} --large {limit}" } else { barrier }
}

// Numbers that a heap could take for addresses, or for a header's flags.
const odd_numbers = ["k", "-1", "7", "4294967296", "8589934593", "-9223372036854775808"]

const faults = [
  "store @n Node.next @a",
  "store @x Node.next @a",
  "m = load @a Box.tag",
  "store @x Box.items[k] @a",
  "m = 9223372036854775805 + k",
  "m = k % 2\nm = 5 / m",
]

// Returns a program whose main takes no arguments. Its bare stores, if it has any, may be unsafe.
pub fn program_text(seed: Int, has_bare_stores: Bool = false) -> Text {
  var writer = Writer { rng: random.new(seed), has_bare_stores }
  writer.add(declarations)
  writer.add("func main\n@a = new Node\n@b = new Node\n{writer.pick(["", "poll"])}\nk = 1")
  writer.add_body(result: "", may_collect: true)
  for name in functions {
    writer.add("{writer.pick(["func", "func", "func", "entry"])} {name} @a k @b -> link")
    writer.add_body(result: writer.object(), may_collect: writer.rng.chance(0.4))
  }

  writer.add("func score j @a @b k -> number\nk = k - j")
  writer.add_body(result: "k", may_collect: writer.rng.chance(0.4))
  writer.text
}

// Returns a small program that's mostly loops, stores and copies, and has no dead code in a
// function. Its main takes no arguments.
pub fn looping_text(seed: Int) -> Text {
  var writer = Writer { rng: random.new(seed), has_bare_stores: false }
  writer.add(declarations)
  writer.add("func main\n@a = new Node\n@b = new Node\npoll\nk = 1")
  writer.add_looping_body()
  for name in functions[..2] {
    writer.add("{writer.pick(["func", "func", "entry"])} {name} @a k @b")
    writer.add_looping_body()
  }

  writer.text
}

// Returns the same program with each function's blocks in another order. A block here ends with a
// goto or a return, and the first stays where it is.
pub fn shuffled(source: Str, seed: Int) -> Text {
  var rng = random.new(seed), text = "", blocks = List<Text>(), block = ""
  for line in source.lines() {
    block.add("{line}\n")
    if line.starts_with("goto") or line.starts_with("return") {
      blocks.push(replace(edit block, ""))
    } else if line.starts_with("end") {
      rng.shuffle(edit blocks[1..])
      text.add(replace(edit blocks, []).join(""))
      text.add(replace(edit block, ""))
    }
  }

  text
}

// Each line says which it is, so that it can be found in a listing or once it's been moved.
pub fn numbered(source: Str) -> Text {
  var text = ""
  for index, line in source.lines() { text.add("{line} #{index + 1}\n") }
  text
}

// Nearly every sample has a store that nothing reaches. Here those keep their barriers, so that
// it's the other bare stores that decide whether the program is safe.
pub fn with_reached_bare_stores(seed: Int, runtime: Runtime = Runtime {}) -> Program {
  careless = parser.parse(program_text(seed, has_bare_stores: true), runtime)
  model = Model(careless)
  var mended = copy careless
  for id, edit function in mended.functions {
    for at, edit instruction in function.code {
      :store_link(place, value, _) = instruction.op else continue
      if not model.is_reached(Point { function: FunctionId(id), at }) {
        instruction.op = :store_link(place, value, has_barrier: true)
      }
    }
  }

  mended
}

// Returns the lines of a few of the link stores, or of most.
pub fn lines_to_keep(program: Program, seed: Int) -> Set<Line> {
  var rng = random.new(seed), keep = Set<Line>()
  odds = rng.choice([1, 2, 4, 12]) else panic("there's a choice")
  for function in program.functions {
    for instruction in function.code {
      if instruction.op is :store_link(..) and rng.below(odds) == 0 { keep.add(instruction.line) }
    }
  }

  keep
}

// Returns schedules that range from always collecting to seldom doing so.
pub fn patterns(seed: Int) -> List<Pattern> {
  var rng = random.new(seed), found = List<Pattern>()
  for odds in [1, 2, 2, 3, 6] { found.push(List.filled_by(23, _ => rng.below(odds) == 0)) }
  found
}

fn Writer.add(edit self, lines: Str) { @text.add("{lines}\n") }
fn Writer.pick(edit self, words: [Str]) -> Text { words[@rng.below(words.size)] }
fn Writer.object(edit self) -> Text { @pick(["@a", "@a", "@b", "@c"]) }

fn Writer.field(edit self) -> Text {
  @pick(["Node.next", "Node.next", "Node.kids[0]", "Node.kids[1]", "Node.last[0]"])
}

fn Writer.new_label(edit self) -> Text {
  @label_count += 1
  "L{@label_count}"
}

fn Writer.add_body(edit self, result: Str, may_collect: Bool) {
  @label_count = 0
  @add("@c = @b\n@n = null\n@t = null\n@x = new Box nocollect\nL0:")
  @add_block(2 + @rng.below(9), depth: 0, result: result, may_collect: may_collect)
  @add("return {result}\nend")
}

fn Writer.add_block(edit self, count: Int, depth: Int, result: Str, may_collect: Bool) {
  for _ in 0..count {
    if depth < 3 and @rng.chance(0.3) {
      @add_compound(depth + 1, result, may_collect and @rng.chance(0.6))
    } else {
      @add_statement(result, may_collect)
    }
  }
}

// A loop or a branch is written as a list of parts, with a block to go between each two. These are
// the forms that both kinds of sample have.
fn loop_tested_last(top: Str, exit: Str) -> List<Text> {
  i = "i{top}"
  ["{i} = 0\n{top}:", "{i} = {i} + 1\nif {i} < 3 goto {top}\n{exit}:"]
}

fn loop_tested_first(top: Str, exit: Str) -> List<Text> {
  i = "i{top}"
  ["{i} = k % 4\n{top}:\nif {i} <= 0 goto {exit}", "{i} = {i} - 1\ngoto {top}\n{exit}:"]
}

fn Writer.one_armed_if(edit self, top: Str, exit: Str) -> List<Text> {
  ["{@condition()} goto {exit}\n{top}:", "{exit}:"]
}

fn Writer.add_compound(edit self, depth: Int, result: Str, may_collect: Bool) {
  first = @new_label()
  last = @new_label()
  i = "i{first}"
  parts: List<Text> = match @rng.below(5) {
    0 => ["{@condition()} goto {first}", "goto {last}\n{first}:\n{@store()}\n{last}:"]
    1 => @one_armed_if(first, last)
    2 => loop_tested_last(first, last)
    // This loop's exit is above it.
    3 => [
      "{i} = k % 4\ngoto {first}in\n{first}out:\ngoto {last}\n{first}in:\n{first}:\n"
        + "if {i} <= 0 goto {first}out",
      "{i} = {i} - 1\ngoto {first}\n{last}:",
    ]
    else => loop_tested_first(first, last)
  }

  @add(parts[0])
  @add_block(1 + @rng.below(4), depth, result, may_collect)
  @add(parts[1])
}

// Steps k through a cycle, so that a branch goes both ways in one run.
fn Writer.condition(edit self) -> Text {
  if @rng.chance(0.1) { return "if {@object()} {@pick(["==", "!="])} {@object()}" }
  "k = k * 7\nk = k % 11\nif k {@pick(["< 6", "> 7", "== 2"])}"
}

fn Writer.store(edit self) -> Text {
  store = if @has_bare_stores and @rng.chance(0.5) { "store.bare" } else { "store" }

  // A barrier is only missed if the value is young, so it often is.
  value = @pick(["@young", "@young", "@young", "@a", "@c", "@n", "null"])
  setup = if value == "@young" { "@young = new Node nocollect\n" } else { "" }
  match @rng.below(10) {
    0 => {
      item = @pick(["Leaf", "Mark", "Box", "Node"])
      "j = k % 3\nj = j + 3\nj = j % 3\n@item = new {item} nocollect\n{store} @x Box.items[j] @item"
    }
    1 => "{setup}{store} @x Box.owner {value}"
    2 => "{store} {@object()} Node.box @x"
    else => "{setup}{store} {@object()} {@field()} {value}"
  }
}

fn Writer.box_statement(edit self, may_collect: Bool) -> Text {
  field = @pick(["Box.tag", "Box.totals[0]", "Box.totals[1]"])
  match @rng.below(4) {
    0 => if may_collect { "@x = new Box" } else { "@x = new Box nocollect" }
    1 => {
      skip = @new_label()
      "@t = load {@object()} Node.box\nif @t == null goto {skip}\n@x = @t\n{skip}:"
    }
    2 => "m = load @x {field}\nprint m"
    else => "store @x {field} {@pick(odd_numbers)}"
  }
}

// Jumps over something that would collect.
fn Writer.dead_code(edit self) -> Text {
  skip = @new_label()
  dead = @pick(["poll", "@a = new Node", "call busy @a", "{skip}dead:\npoll\ngoto {skip}dead"])
  "goto {skip}\n{dead}\n{skip}:"
}

fn Writer.add_statement(edit self, result: Str, may_collect: Bool) {
  statement = match @rng.below(29) {
    0..=2 if may_collect => "{@object()} = new Node"
    3 if may_collect => @pick(["poll", "call busy @a"])
    4 | 5 => "{@object()} = new Node nocollect"
    6 => "{@object()} = {@object()}"
    7 => "@n = {@pick(["null", "@a", "@c", "load @b Node.next"])}"
    8 => {
      skip = @new_label()
      "@t = load {@object()} {@field()}\nif @t == null goto {skip}\n{@object()} = @t\n{skip}:"
    }
    9 | 10 if may_collect or @rng.chance(0.3) =>
      "{@pick(["", "@a =", "@c ="])} call {@pick(functions)} {@object()} k {@object()}"
    11 => "store {@object()} Node.count k\nm = load {@object()} Node.count\nprint m"
    12 => "{@condition()} goto L{@rng.below(@label_count + 1)}"
    13 => {
      skip = @new_label()
      "{@condition()} goto {skip}\nreturn {result}\n{skip}:"
    }
    14 if @has_bare_stores and @rng.chance(0.3) => "@t = load @x Box.items[1]\nbarrier @t"
    14 => if @has_bare_stores { "barrier {@object()}" } else { "call quiet @a" }
    15 if @rng.chance(0.3) => @pick(faults)
    16..=18 => @box_statement(may_collect)
    19 if may_collect => "m = call score 1 {@object()} {@object()} k\nprint m"
    20 => @dead_code()
    else => @store()
  }

  @add(statement)
}

fn Writer.add_looping_body(edit self) {
  @label_count = 0
  @add("@c = @a\n@d = @b\nL0:")
  @add_looping_block(depth: 0)
  @add("return\nend")
}

fn Writer.add_looping_block(edit self, depth: Int) {
  for _ in 0..1 + @rng.below(3) {
    if depth == 0 or (depth < 3 and @rng.chance(0.45)) {
      @add_looping_compound(depth + 1)
    } else {
      @add(@looping_statement())
    }
  }
}

fn Writer.add_looping_compound(edit self, depth: Int) {
  first = @new_label()
  last = @new_label()
  parts: List<Text> = match @rng.below(if depth == 1 { 3 } else { 8 }) {
    0 => loop_tested_last(first, last)
    1 => loop_tested_first(first, last)
    // This loop's way out is in its middle.
    2 => [
      "{first}:",
      "{@condition()} goto {first}on",
      "goto {last}\n{first}on:",
      "goto {first}\n{last}:",
    ]
    3 => @one_armed_if(first, last)
    4 => ["goto {first}\n{first}:", "goto {last}\n{last}:"]
    else => ["{@condition()} goto {first}", "goto {last}\n{first}:", "goto {last}\n{last}:"]
  }

  @add(parts[0])
  for part in parts[1..] {
    @add_looping_block(depth)
    @add(part)
  }
}

fn Writer.looping_statement(edit self) -> Text {
  object = @pick(["@a", "@a", "@a", "@a", "@b", "@c", "@c", "@d"])
  match @rng.below(40) {
    0 => "poll"
    1 => "{object} = {@pick(["new Node nocollect", "@b"])}"
    2 => "{@condition()} goto L{@rng.below(@label_count + 1)}"
    3 | 4 => "call {@pick(functions[..2])} {object} k @b"
    5 | 6 => "store {object} Node.next null"
    7..=15 => "{@pick(["@c", "@c", "@d"])} = {object}"
    else => "@young = new Node nocollect\nstore {object} {@field()} @young"
  }
}

// Reads a program's text into instruction records. In a program that it accepts, every register,
// label, field and function exists and is of the right kind.
import ./declarations { Body, Declarations, check_name, cut_index, kind_of, refuse }
import ./program {
  Call, Comparison, Destination, Function, Instruction, Kind, Line, Number, Op, Operator, Place,
  Program, Register, Runtime, Test, Value,
}

pub fn parse(source: Str, runtime: Runtime = Runtime {}) -> Program {
  (declared, bodies) = declarations.scan(source)
  var functions = List<Function>()
  for id, body in bodies {
    functions.push(read_function(declared, declared.functions[id], body))
  }

  Program { records: declared.records, functions, runtime }
}

// Gives each name a number, in the order that they're first added.
type Names { ids: Map<Text, u32> = Map() }

fn Names.add(edit self, name: Str) -> ignorable Bool {
  if @ids.has(name) { return false }
  @ids[name] = u32(@ids.size)
  true
}

// The names that one function's instructions can use, and the line that's being read.
type Scope {
  declared: read Declarations,
  line: Line,
  result: Kind?,
  links: Names = Names {},
  numbers: Names = Names {},
  labels: Names = Names {},
}

fn read_function(declared: Declarations, heading: Function, body: Body) -> Function {
  var scope = Scope { declared, line: heading.line, result: heading.result }
  scope.links.add("null")
  for parameter in body.parameters {
    if not scope.add_register(parameter) { refuse(heading.line, "{parameter} is declared twice") }
  }

  for statement in body.statements {
    scope.line = statement.line
    scope.add_names(statement.words)
  }

  var code = List<Instruction>()
  for statement in body.statements {
    scope.line = statement.line
    code.push(Instruction { line: statement.line, op: scope.op(statement.words) })
  }

  if code.last()?.op is not some(:jump(_) | :leave(_)) {
    if heading.result is some(kind) {
      refuse(body.end_line, "expected the return of a {kind.name}")
    }

    code.push(Instruction { line: body.end_line, op: :leave(none) })
  }

  var function = Function {
    ..heading,
    link_names: scope.links.ids.keys(),
    number_count: u32(scope.numbers.ids.size),
  }

  function.set_code(code)
  function
}

// Adds the register that a statement sets, or the label that it defines.
fn Scope.add_names(edit self, words: [Str]) {
  if words is [register, "=", ..] {
    _ = @add_register(register)
  } else if words is [word] and word.strip_suffix(":") is some(label) {
    check_name(@line, label)
    if not @labels.add(label) { refuse(@line, "the label {label} is declared twice") }
  }
}

// Returns true if the register is new.
fn Scope.add_register(edit self, word: Str) -> Bool {
  check_name(@line, word.trim_prefix("@"))
  if kind_of(word) == :link { @links.add(word) } else { @numbers.add(word) }
}

fn Scope.op(self, words: [Str]) -> Op {
  match words {
    [to, "=", ..] => @assignment(to, words[2..])
    [word] if word.ends_with(":") => :label(@label(word.trim_suffix(":")))
    ["goto", label] => :jump(@label(label))
    ["if", a, symbol, b, "goto", label] => :branch(@test(a, symbol, b), @label(label))
    ["call", callee, ..] => :call(@call(callee, words[2..], none))
    ["return"] => @leave(none)
    ["return", value] => @leave(value)
    ["poll"] => :poll
    ["store", object, field, value] if kind_of(value) == :number =>
      :store_number(@place(object, field, :number), @number(value))
    ["store" | "store.bare", object, field, value] =>
      :store_link(@place(object, field, :link), @link(value), has_barrier: words[0] == "store")
    ["barrier", object] => :barrier(@link(object))
    ["print", value] => :print(@number(value))
    else => refuse(@line, "\"{words.join(" ")}\" isn't an instruction")
  }
}

fn Scope.assignment(self, to: Str, words: [Str]) -> Op {
  destination: Destination = match kind_of(to) {
    :link => :link(@link(to))
    :number => :number(@number_register(to))
  }

  match (destination, words) {
    (:number(register), [a, symbol, b]) if operator_of(symbol) is some(operator) =>
      :compute(register, operator, @number(a), @number(b))
    (:number(register), [from]) => :compute(register, :add, @number(from), :literal(0))
    (:link(register), [from]) => :move_link(register, @link(from))
    (:link(register), ["new", record] | ["new", record, "nocollect"]) => {
      id = @declared.record_ids.get(record) else refuse(@line, "there's no record {record}")
      :allocate(register, id, may_collect: words.size == 2)
    }
    (:link(register), ["load", object, field]) => :load_link(register, @place(object, field, :link))
    (:number(register), ["load", object, field]) =>
      :load_number(register, @place(object, field, :number))
    (_, ["call", callee, ..]) => :call(@call(callee, words[2..], destination))
    else => refuse(@line, "\"{words.join(" ")}\" doesn't give a {kind_of(to).name}")
  }
}

fn operator_of(symbol: Str) -> Operator? {
  Operator.all.first_where(operator => operator.symbol == symbol)
}

fn Scope.test(self, a: Str, symbol: Str, b: Str) -> Test {
  comparison = Comparison.all.first_where(each => each.symbol == symbol)
    else refuse(@line, "{symbol} isn't a comparison")
  if kind_of(a) == :number { return :numbers(comparison, @number(a), @number(b)) }
  if comparison is not :equal | :unequal { refuse(@line, "links are compared by == or !=") }
  :links(@link(a), @link(b), are_same: comparison == :equal)
}

fn Scope.call(self, name: Str, arguments: [Str], destination: Destination?) -> Call {
  callee = @declared.function_ids.get(name) else refuse(@line, "there's no function {name}")
  heading = @declared.functions[callee]
  if arguments.map(kind_of) != heading.parameters {
    refuse(@line, "{name} takes ({heading.parameters.map(kind => kind.name).join(", ")})")
  }

  if destination is some(to) {
    kind: Kind = if to is :link(_) { :link } else { :number }
    if heading.result != kind { refuse(@line, "{name} doesn't return a {kind.name}") }
  }

  var call = Call { callee, links: [], numbers: [], destination }
  for argument in arguments {
    match @value(argument) {
      :link(register) => call.links.push(register)
      :number(number) => call.numbers.push(number)
    }
  }

  call
}

fn Scope.leave(self, word: Str?) -> Op {
  if word.map(kind_of) != @result {
    kind = @result else refuse(@line, "this function has no result")
    refuse(@line, "expected the return of a {kind.name}")
  }

  :leave(word.map(value => @value(value)))
}

fn Scope.place(self, object: Str, word: Str, kind: Kind) -> Place {
  (name, index) = cut_index(@line, word)
  (record, field) = @declared.fields.get(name) else refuse(@line, "there's no field {name}")
  if field.kind != kind { refuse(@line, "{name} holds a {field.kind.name}") }
  if index is none and field.table_size is not none { refuse(@line, "{name} needs an index") }
  if index is not none and field.table_size is none { refuse(@line, "{name} isn't a table") }

  Place {
    object: @link(object),
    record,
    first_slot: field.first_slot,
    size: field.table_size else 1,
    is_table: field.table_size is not none,
    index: @number(index else "0"),
  }
}

fn Scope.value(self, word: Str) -> Value {
  if kind_of(word) == :link { :link(@link(word)) } else { :number(@number(word)) }
}

fn Scope.link(self, word: Str) -> Register {
  if kind_of(word) != :link { refuse(@line, "expected a link, but {word} is a number") }
  @links.ids.get(word) else refuse(@line, "nothing sets {word}")
}

fn Scope.number(self, word: Str) -> Number {
  if kind_of(word) != :number { refuse(@line, "expected a number, but {word} is a link") }
  if word.get(0) is some(first) and first.is_letter() { return :register(@number_register(word)) }
  :literal(word.to_int() else refuse(@line, "\"{word}\" isn't a 64-bit whole number"))
}

fn Scope.number_register(self, word: Str) -> Register {
  @numbers.ids.get(word) else refuse(@line, "nothing sets {word}")
}

fn Scope.label(self, name: Str) -> u32 {
  @labels.ids.get(name) else refuse(@line, "there's no label {name}")
}

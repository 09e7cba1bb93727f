// The first pass over a program's text. It splits the text into words, and reads the records and
// the functions' headings, so that an instruction can name one that's declared further down.
import ./program { Field, Function, FunctionId, Kind, Line, Linkage, Record, RecordId }

pub data SyntaxError { line: Line, message: Text }

// A line that has something on it besides a comment.
pub data Statement { line: Line, words: List<Str> }

// A function's text, from the names of its parameters to its `end`.
pub data Body { parameters: List<Str>, statements: List<Statement>, end_line: Line }

pub data Declarations {
  records: List<Record> = [],
  functions: List<Function> = [],
  record_ids: Map<Text, RecordId> = Map(),
  function_ids: Map<Text, FunctionId> = Map(),
  // Finds a field by its full name, such as "Account.balance".
  fields: Map<Text, (RecordId, Field)> = Map(),
}

pub fn refuse(line: Line, message: Str) -> never fails SyntaxError {
  fail SyntaxError { line, message }
}

// Returns the declarations, and a body for each function.
pub fn scan(source: Str) -> (Declarations, List<Body>) {
  var declarations = Declarations {}, bodies = List<Body>(), is_in_body = false
  for index, text in source.lines() {
    line = Line.of(index + 1) else refuse(Line.max_value(), "the file has too many lines")
    if text.trim().chars.any(is_line_break) {
      refuse(line, "a line has to end with LF or CR LF, but this has another line break")
    }

    words = text.cut('#').0.words().list()
    if words.is_empty() { continue }

    if is_in_body {
      edit body = bodies[bodies.size - 1]
      if words is ["end"] {
        body.end_line = line
        is_in_body = false
      } else {
        body.statements.push(Statement { line, words })
      }
    } else if words is ["record", name, ..] {
      declarations.add_record(line, name, words[2..])
    } else if words is ["func" | "entry" | "extern", _, ..] {
      bodies.push(declarations.add_function(line, words))
      is_in_body = words[0] != "extern"
    } else {
      refuse(line, "expected record, func, entry or extern, and then a name")
    }
  }

  if is_in_body and declarations.functions.last() is some(open) {
    refuse(open.line, "{open.name} has no end")
  }

  (declarations, bodies)
}

// A reader may see a new line after one of these, though it would still be in the comment before.
fn is_line_break(char: Char) -> Bool {
  char is '\r' | '\u{b}' | '\u{c}' | '\u{85}' | '\u{2028}' | '\u{2029}'
}

fn Declarations.add_record(edit self, line: Line, name: Str, words: [Str]) {
  check_name(line, name)
  if @record_ids.has(name) { refuse(line, "the record {name} is declared twice") }

  id = RecordId(@records.size)
  var record = Record { name, fields: [], link_slots: 0, slots: 0 }
  for kind in [Kind.link, Kind.number] {
    for word in words.filter(word => kind_of(word) == kind) {
      field = read_field(line, word, record.slots)
      if @fields.put("{name}.{field.name}", (id, field)) is not none {
        refuse(line, "the field {field.name} is declared twice")
      }

      record.slots =
        record.slots.checked_add(field.table_size else 1) else refuse(line, "{name} is too large")
      record.fields.push(field)
    }

    if kind == :link { record.link_slots = record.slots }
  }

  @record_ids[name] = id
  @records.push(record)
}

fn read_field(line: Line, word: Str, first_slot: u32) -> Field {
  (name, size) = cut_index(line, word.trim_prefix("@"))
  check_name(line, name)
  var field = Field { name, kind: kind_of(word), first_slot, table_size: none }
  if size is some(digits) {
    field.table_size = u32.of(digits.to_int() else 0)
    if field.table_size is none | some(0) {
      refuse(line, "a table's size must be from 1 to {u32.max_value()}")
    }
  }

  field
}

fn Declarations.add_function(edit self, line: Line, heading: [Str]) -> Body {
  name = heading[1]
  check_name(line, name)
  if @function_ids.has(name) { refuse(line, "the function {name} is declared twice") }

  linkage: Linkage = match heading[0] {
    "extern" => :external
    "entry" => :entry
    else => if name == "main" { :entry } else { :local }
  }

  var parameters = heading[2..], result: Kind? = none, statements = List<Statement>()
  if linkage == :external {
    if parameters.has("->") { refuse(line, "an extern can't have a result") }
    if parameters.last() == "nocollect" {
      parameters = parameters[..parameters.size - 1]
    } else {
      statements.push(Statement { line, words: ["poll"] })
    }
  } else if parameters.last_items(2) is ["->", kind] {
    result = Kind.from_name(kind) else refuse(line, "a result is a link or a number")
    parameters = parameters[..parameters.size - 2]
  }

  @function_ids[name] = FunctionId(@functions.size)
  @functions.push(Function { name, line, linkage, parameters: parameters.map(kind_of), result })
  Body { parameters: copy parameters, statements, end_line: line }
}

pub fn kind_of(word: Str) -> Kind {
  if word.starts_with("@") or word == "null" { :link } else { :number }
}

// Splits "name[index]" into its two parts.
pub fn cut_index(line: Line, word: Str) -> (Str, Str?) {
  (name, some(rest)) = word.cut('[') else return (word, none)
  (name, rest.strip_suffix("]") else refuse(line, "{word} has no closing bracket"))
}

pub fn check_name(line: Line, name: Str) {
  is_name = name.get(0) is some(first)
    and first.is_letter()
    and name.bytes.all(byte => byte.is_letter() or byte.is_digit() or byte is '_' | '-')
  if not is_name or name == "null" { refuse(line, "\"{name}\" can't be a name") }
}

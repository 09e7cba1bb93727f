// A program, as the instruction records that every other module works on. README.md describes the
// text that they're read from.

// A line of the source, counted from 1.
pub type Line = u32

// A function has one set of registers for links and another for numbers. Its parameters come first
// in each, and the rest start as null or 0.
pub type Register = u32

// Nothing writes to link register 0, so `null` is an operand like any other.
pub const null_register: Register = 0

pub type LabelId = u32
pub type RecordId = u32
pub type FunctionId = u32

pub type Kind = link | number

// The runtime isn't part of the text, but it decides what the instructions do.
pub data Program { records: List<Record>, functions: List<Function>, runtime: Runtime }

pub data Runtime {
  barrier: Barrier = :object,
  // An object with at least this many slots is born old.
  large: SlotCount? = none,
}

// What a barrier on an old object puts on record, until the next collection.
pub type Barrier =
  | object  // The whole object.
  | card    // All its plain fields, but for a store to a table just that entry.
  | slot    // Just the slot that's stored to, and only if the link is young.

// Whether a store to this place can share a barrier with others: its own then covers them, and
// theirs or a `barrier` covers it.
pub fn Barrier.combines(self, place: Place) -> Bool {
  match self {
    :object => true
    :card => not place.is_table
    :slot => false
  }
}

pub type SlotCount = Int where it >= 1

pub fn Runtime.is_large(self, slots: u32) -> Bool { @large is some(limit) and slots >= limit }

// An object's slots hold all of its links, and then all of its numbers.
pub data Record { name: Text, fields: List<Field>, link_slots: u32, slots: u32 }

// A field with a `table_size` has that many slots, and is used with an index.
pub data Field { name: Text, kind: Kind, first_slot: u32, table_size: u32? }

pub type Linkage =
  | local     // Only this program calls it.
  | entry     // Outside code may call it too, with any arguments.
  | external  // It's outside code. Its body here is a stand-in, which only says if it may collect.

pub data Function {
  name: Text,
  line: Line,
  linkage: Linkage,
  parameters: List<Kind>,
  result: Kind?,
  link_names: List<Text> = ["null"],
  number_count: u32 = 0,
  // The position in `code` of each label.
  labels: List<Size> = [],
  // It ends with a jump or a return.
  code: List<Instruction> = [],
}

pub data Instruction { line: Line, op: Op }

// An instruction that writes a register has that register first.
pub type Op =
  | label(LabelId)
  | jump(LabelId)
  | branch(Test, LabelId)
  | call(Call)
  | leave(Value?)
  | poll
  | allocate(Register, RecordId, may_collect: Bool)
  | move_link(Register, from: Register)
  | load_link(Register, Place)
  | store_link(Place, value: Register, has_barrier: Bool)
  | barrier(Register)
  | compute(Register, Operator, Number, Number)
  | load_number(Register, Place)
  | store_number(Place, Number)
  | print(Number)

// Whether it's one of the two instructions that only a thinned program has.
pub fn Op.is_thinned(self) -> Bool { self is :barrier(_) | :store_link(_, _, false) }

// Returns the link register that it writes.
pub fn Op.link_set(self) -> Register? {
  match self {
    :allocate(to, _, _) | :move_link(to, _) | :load_link(to, _) => to
    :call(Call { destination: some(:link(to)), .. }) => to
    else => none
  }
}

pub type Number = register(Register) | literal(Int)
pub type Value = link(Register) | number(Number)
pub type Destination = link(Register) | number(Register)

// Slot `first_slot + index` of the object in a link register. The object has to be a `record`, and
// the index has to be below `size`.
pub data Place {
  object: Register,
  record: RecordId,
  first_slot: u32,
  size: u32,
  is_table: Bool,
  index: Number,
}

pub data Call {
  callee: FunctionId,
  links: List<Register>,
  numbers: List<Number>,
  destination: Destination?,
}

pub type Test = numbers(Comparison, Number, Number) | links(Register, Register, are_same: Bool)

pub table Comparison | symbol: Str {
  equal              | "=="
  unequal            | "!="
  less               | "<"
  at_most            | "<="
  greater            | ">"
  at_least           | ">="
}

pub table Operator | symbol: Str {
  add              | "+"
  subtract         | "-"
  multiply         | "*"
  divide           | "/"
  remainder        | "%"
}

pub fn Program.is_born_old(self, record: RecordId) -> Bool {
  @runtime.is_large(@records[record].slots)
}

pub fn Program.find_function(self, name: Str) -> FunctionId? {
  @functions.find_where(function => function.name == name).map(id => FunctionId(id))
}

// Sets the function's code, and notes where its labels are.
pub fn Function.set_code(edit self, take code: List<Instruction>) {
  @labels = List.filled(code.count(instruction => instruction.op is :label(_)), 0)
  for at, instruction in code {
    if instruction.op is :label(label) { @labels[label] = at }
  }

  @code = code
}

// A simulated generational heap, in one block of words. The old objects come first, and the young
// ones are allocated after them. An object is a header word and then its slots.
//
// A test collection doesn't rely on the barriers' record, but checks it. It looks at every link of
// every old object, and then traces the whole heap and makes all that survives old.
import ./program { Line, Record, RecordId }

// The position of an object's header. Word 0 is unused, so that 0 can be null.
pub type Address = u32
pub const null: Address = 0

// A header's low half is the object's RecordId, or its new address once it has moved. A link's low
// half is an address, and its high half is the line that stored it, for the report of a miss.
const on_record = u64(1) << 32
const moved = u64(1) << 33
const high_half = ~u64(0) <<% 32

fn low_half(word: u64) -> u32 { u32.wrap(word) }

// A link from an old object to a young one, which no barrier put on record.
pub data MissedLink { holder: RecordId, slot: u32, target: RecordId, stored_at: Line }

// The objects no longer fit in the addresses that there are.
pub data HeapFull {}

type Shape { link_slots: u32, slots: u32 }

pub type Heap {
  shapes: List<Shape>,
  words: List<u64> = [0],
  // The other half of a copying collection, which is kept to save allocating it each time.
  spare: List<u64> = [],
  young_start: Size = 1,
  pub readonly collections: Int = 0,
  // How many times a barrier found an old object that wasn't yet on record.
  pub readonly objects_recorded: Int = 0,
  // How many links from old to young the collections have found on record.
  pub readonly links_checked: Int = 0,
}

pub fn Heap.new(records: [Record]) -> Heap {
  Heap { shapes: records.map(each => Shape { link_slots: each.link_slots, slots: each.slots }) }
}

pub fn Heap.old_words(self) -> Int { @young_start - 1 }
pub fn Heap.young_words(self) -> Int { @words.size - @young_start }

pub fn Heap.has_same_words(self, other: Heap) -> Bool { @words == other.words }

// Returns a young object whose slots are all null or 0.
pub fn Heap.allocate(edit self, record: RecordId) -> Address {
  slots = @shapes[record].slots
  if @words.size + slots >= Address.max_value() { fail HeapFull {} }
  object = Address(@words.size)
  @words.push(u64(record))
  @words.grow_by(slots, 0)
  object
}

pub fn Heap.record_of(self, object: Address) -> RecordId { low_half(@words[object]) }

// Returns the position of one of an object's slots, which is valid until the next collection.
pub fn slot_at(object: Address, slot: Int) -> Int { Int(object) + 1 + slot }

pub fn Heap.load_link(self, at: Int) -> Address { low_half(@words[at]) }
pub fn Heap.load_number(self, at: Int) -> Int { Int.wrap(@words[at]) }
pub fn Heap.store_number(edit self, at: Int, number: Int) { @words[at] = u64.wrap(number) }

pub fn Heap.store_link(edit self, at: Int, target: Address, line: Line) {
  @words[at] = (u64(line) << 32) | u64(target)
}

// Puts an old object on record until the next collection. It ignores null and young objects.
pub fn Heap.barrier(edit self, object: Address) {
  if object != null and object < @young_start and (@words[object] & on_record) == 0 {
    @words[object] |= on_record
    @objects_recorded += 1
  }
}

// Runs a test collection, and updates the roots to where their objects have moved.
pub fn Heap.collect(edit self, edit roots: [Address]) {
  @collections += 1
  @check_record()
  @trace_from(edit roots)
}

// This looks at dead objects too, since a collection of only the young can't tell that they're
// dead.
fn Heap.check_record(edit self) {
  var object = 1
  while object < @young_start {
    header = @words[object]
    shape = @shapes[low_half(header)]
    for slot in 0..Int(shape.link_slots) {
      link = @words[object + 1 + slot]
      if low_half(link) < @young_start { continue }
      if (header & on_record) == 0 {
        fail MissedLink {
          holder: low_half(header),
          slot: u32(slot),
          target: @record_of(low_half(link)),
          stored_at: Line(link >> 32),
        }
      }

      @links_checked += 1
    }

    object += 1 + Int(shape.slots)
  }
}

// Copies what's live, breadth first. The result depends only on the shape of what's live, and not
// on where it was, so two runs' heaps can be compared word for word.
fn Heap.trace_from(edit self, edit roots: [Address]) {
  @spare.clear()
  @spare.push(0)
  for edit root in roots { root = @evacuate(root) }

  var object = 1
  while object < @spare.size {
    shape = @shapes[low_half(@spare[object])]
    for at in object + 1..object + 1 + Int(shape.link_slots) {
      link = @spare[at]
      target = @evacuate(low_half(link))
      @spare[at] = (link & high_half) | u64(target)
    }

    object += 1 + Int(shape.slots)
  }

  swap(edit @words, edit @spare)
  @young_start = @words.size
}

// Returns an object's new address, and copies it there if this is the first link to it.
inline fn Heap.evacuate(edit self, object: Address) -> Address {
  if object == null { return null }
  header = @words[object]
  if (header & moved) != 0 { return low_half(header) }

  record = low_half(header)
  address = Address(@spare.size)
  @spare.push(u64(record))
  @spare.extend(@words[slot_at(object, 0)..slot_at(object, @shapes[record].slots)])
  @words[object] = moved | u64(address)
  address
}

// A simulated generational heap, in one block of words. The survivors of the last collection come
// first, and are old. New objects are allocated after them, and are young unless they're large. An
// object is a header word and then its slots.
//
// A test collection doesn't rely on the barriers' record, but checks it. It looks at every link of
// every old object, and then traces the whole heap and makes all that survives old.
import ./program { Line, Record, RecordId, Runtime }

// The position of an object's header. Word 0 is unused, so that 0 can be null.
pub type Address = u32
pub const null: Address = 0

// A header's low half is the object's RecordId, or its new address once it has moved. A link's low
// half is an address, and its high half is the line that stored it, for the report of a miss.
const moved = u64(1) << 32
const high_half = ~u64(0) <<% 32

// These flags in a header say what of its object is on record.
const whole = u64(1) << 33
const plain_fields = u64(1) << 34
const some_slots = u64(1) << 35

fn low_half(word: u64) -> u32 { u32.wrap(word) }

// A link from an old object to a young one, which no barrier put on record.
pub data MissedLink { holder: RecordId, slot: u32, target: RecordId, stored_at: Line }

// The objects no longer fit in the addresses that there are.
pub data HeapFull {}

type Shape { link_slots: u32, slots: u32 } where link_slots <= slots

pub type Heap {
  runtime: Runtime,
  shapes: List<Shape>,
  // For each record, the slots that aren't entries of a table.
  plain_slots: List<Set<Int>>,
  words: List<u64> = [0],
  // The other half of a copying collection, which is kept to save allocating it each time.
  spare: List<u64> = [],
  new_start: Size = 1,
  // The slots that are on record by themselves, each as its object and its number in that.
  slots_on_record: Set<(Int, Int)> = Set(),
  pub readonly collections: Int = 0,
  // How many times a barrier recorded some of an object that had nothing on record.
  pub readonly objects_recorded: Int = 0,
  // How many links from old to young the collections have found on record.
  pub readonly links_checked: Int = 0,
}
  claim 1 <= @new_start <= @words.size

pub fn Heap.new(records: [Record], runtime: Runtime) -> Heap {
  shapes = records.map(each => Shape { link_slots: each.link_slots, slots: each.slots })
  Heap { runtime, shapes, plain_slots: records.map(plain_slots_of) }
}

fn plain_slots_of(record: Record) -> Set<Int> {
  Set.of(
    record.fields.filter(field => field.table_size is none).map(field => Int(field.first_slot))
  )
}

pub fn Heap.old_words(self) -> Int { @new_start - 1 }
pub fn Heap.new_words(self) -> Int { @words.size - @new_start }

pub fn Heap.has_same_words(self, other: Heap) -> Bool { @words == other.words }

// Returns a new object whose slots are all null or 0.
pub fn Heap.allocate(edit self, record: RecordId) -> Address {
  slots = @shapes[record].slots
  if @words.size + slots >= Address.max_value() { fail HeapFull {} }
  object = Address(@words.size)
  @words.push(u64(record))
  @words.grow_by(slots, 0)
  object
}

pub fn Heap.record_of(self, object: Address) -> RecordId { low_half(@words[object]) }

// Null isn't young. On a runtime with no large objects, this doesn't have to read the header.
inline fn Heap.is_young(self, link: Address) -> Bool {
  claim result == (link != null and not @is_old(link))

  link >= @new_start
    and (@runtime.large is none or not @runtime.is_large(@shapes[@record_of(link)].slots))
}

// Returns the position of one of an object's slots, which is valid until the next collection.
pub fn slot_at(object: Address, slot: Int) -> Int { Int(object) + 1 + slot }

pub fn Heap.load_link(self, at: Int) -> Address { low_half(@words[at]) }
pub fn Heap.load_number(self, at: Int) -> Int { Int.wrap(@words[at]) }
pub fn Heap.store_number(edit self, at: Int, number: Int) { @words[at] = u64.wrap(number) }

pub fn Heap.store_link(edit self, at: Int, target: Address, line: Line) {
  claim @load_link(at) == target and @line_at(at) == line
  claim @words == (old @words).with_item_at(at, @words[at])

  @words[at] = (u64(line) << 32) | u64(target)
}

// Runs a `barrier` instruction. It ignores null and young objects.
pub inline fn Heap.barrier(edit self, object: Address) {
  // It puts on record what the runtime says, and nothing else.
  claim every at in 0..@words.size {
    every slot: Int {
      is_recorded = match @runtime.barrier {
        :object => true
        :card => @is_plain(at, slot)
        :slot => false
      }

      @is_on_record(at, slot)
        == ((old self).is_on_record(at, slot) or (at == object and @is_old(at) and is_recorded))
    }
  }

  if object == null or @is_young(object) { return }
  match @runtime.barrier {
    :object => @flag(object, whole)
    :card => if not @plain_slots[@record_of(object)].is_empty() { @flag(object, plain_fields) }
    :slot => {}
  }
}

// Runs the barrier of a link that's just been stored at this position in the object.
pub inline fn Heap.store_barrier(edit self, object: Address, stored_at: Int) {
  // It puts on record what the runtime says, and nothing else.
  claim every at in 0..@words.size {
    every slot: Int {
      stored = stored_at - object - 1
      is_recorded = match @runtime.barrier {
        :object => true
        :card => slot == stored or (@is_plain(at, slot) and @is_plain(at, stored))
        :slot => slot == stored and (old self).links_to_young(stored_at)
      }

      @is_on_record(at, slot)
        == ((old self).is_on_record(at, slot) or (at == object and @is_old(at) and is_recorded))
    }
  }

  // So on no runtime can a collection miss the link.
  claim if object < @words.size { not @is_missed(object, stored_at - object - 1) }

  if object == null or @is_young(object) { return }
  if @runtime.barrier == :object { @flag(object, whole) } else { @record_part(object, stored_at) }
}

// This is kept out of the machine's inner loop, which it would slow for every runtime.
fn Heap.record_part(edit self, object: Address, stored_at: Int) {
  slot = stored_at - slot_at(object, 0)
  if @runtime.barrier == :card and @plain_slots[@record_of(object)].has(slot) {
    @flag(object, plain_fields)
  } else if @runtime.barrier == :card or @is_young(@load_link(stored_at)) {
    @flag(object, some_slots)
    @slots_on_record.add((Int(object), slot))
  }
}

inline fn Heap.flag(edit self, object: Address, part: u64) {
  proved require part == whole or part == plain_fields or part == some_slots
  claim @words.size == old @words.size
    and every at in 0..@words.size { low_half(@words[at]) == low_half((old @words)[at]) }

  claim every at in 0..@words.size {
    every slot: Int {
      is_in_part = part == whole or (part == plain_fields and @is_plain(at, slot))
      @is_on_record(at, slot)
        == ((old self).is_on_record(at, slot) or (at == object and is_in_part))
    }
  }

  header = @words[object]
  if (header & part) != 0 { return }
  if (header & (whole | plain_fields | some_slots)) == 0 { @objects_recorded += 1 }
  @words[object] = header | part
}

inline fn Heap.has_on_record(self, object: Int, slot: Int) -> Bool {
  claim result == @is_on_record(object, slot)

  header = @words[object]
  (header & whole) != 0
    or ((header & plain_fields) != 0 and @plain_slots[low_half(header)].has(slot))
    or @slots_on_record.has((object, slot))
}

// Runs a test collection, and updates the roots to where their objects have moved.
pub fn Heap.collect(edit self, edit roots: [Address]) {
  // It fails just if some link from old to young isn't on record, and then it names such a link.
  claim fails == not (old self).is_all_on_record()
  claim if fails MissedLink(link) { (old self).has_missed(link) }

  // Otherwise all that's left is old and off the record, so no earlier barrier can hide a miss.
  claim if succeeds {
    @new_words() == 0 and every at in 1..@new_start {
      if @is_object(at) {
        every slot: Int { not @is_on_record(at, slot) }
      }
    }
  }

  @collections += 1
  @check_record()
  @slots_on_record.clear()
  @trace_from(edit roots)
  proof fresh_is_off_record(@shapes, @words, 1, @words.size)
}

// This looks at dead objects too, since a collection of only the young can't tell that they're
// dead.
fn Heap.check_record(edit self) {
  claim fails == not (old self).is_all_on_record()
  claim if fails MissedLink(link) { (old self).has_missed(link) }

  // Only a large object can be old and lie among the new ones.
  end = if @runtime.large is none { @new_start } else { @words.size }
  var object = 1
  while object < end {
    invariant every at in object..end {
      (old self).is_object(at) == leads_to(@shapes, @words, object, at)
    }

    invariant every at in 1..min(object, end) {
      if (old self).is_object(at) { (old self).has_links_on_record(at) }
    }

    shape = @shapes[low_half(@words[object])]
    if object < @new_start or @runtime.is_large(shape.slots) {
      @links_checked += @check_links(object, shape)
    }

    object += 1 + Int(shape.slots)
  }
}

// Returns how many of an old object's links are to young ones, if they're all on record.
inline fn Heap.check_links(self, object: Int, shape: Shape) -> Int {
  proved require 0 < object < @words.size and @is_old(object)
  proved require shape == shape_at(@shapes, @words, object)
  claim fails == not @has_links_on_record(object)
  claim if fails MissedLink(link) { @is_missed_as(object, link) }

  var count = 0
  for slot in 0..Int(shape.link_slots) {
    link = @words[object + 1 + slot]
    if not @is_young(low_half(link)) { continue }
    if not @has_on_record(object, slot) {
      fail MissedLink {
        holder: low_half(@words[object]),
        slot: u32(slot),
        target: @record_of(low_half(link)),
        stored_at: Line(link >> 32),
      }
    }

    count += 1
  }

  count
}

// Copies what's live, breadth first. The result depends only on the shape of what's live, and not
// on where it was, so two runs' heaps can be compared word for word.
fn Heap.trace_from(edit self, edit roots: [Address]) {
  claim @new_start == @words.size and is_fresh(@shapes, @words, 1, @words.size)

  @spare.clear()
  @spare.push(0)
  for edit root in roots {
    spec before = @spare
    root = @evacuate(root)
    proof stays_fresh(@shapes, before, @spare, 1, before.size)
  }

  var object = 1
  while object < @spare.size {
    // What's been scanned is whole objects with no flags set, and so is what's waiting.
    invariant is_fresh(@shapes, @spare, 1, object)
      and is_fresh(@shapes, @spare, object, @spare.size)

    shape = @shapes[low_half(@spare[object])]
    next = object + 1 + Int(shape.slots)
    spec header = @spare[object]
    for at in object + 1..object + 1 + Int(shape.link_slots) {
      invariant is_fresh(@shapes, @spare, 1, object)
        and is_fresh(@shapes, @spare, next, @spare.size)
      invariant @spare.get(object) == header

      spec before = @spare
      link = @spare[at]
      target = @evacuate(low_half(link))
      @spare[at] = (link & high_half) | u64(target)
      proof stays_fresh(@shapes, before, @spare, next, before.size)
    }

    proof joins_fresh(@shapes, @spare, 1, object, next)
    object = next
  }

  swap(edit @words, edit @spare)
  @new_start = @words.size
}

// Returns an object's new address, and copies it there if this is the first link to it.
inline fn Heap.evacuate(edit self, object: Address) -> Address {
  claim (old @spare).is_prefix_of(@spare)
    and is_fresh(@shapes, @spare, old @spare.size, @spare.size)

  if object == null { return null }
  header = @words[object]
  if (header & moved) != 0 { return low_half(header) }

  record = low_half(header)
  address = Address(@spare.size)
  @spare.push(u64(record))
  @spare.extend(@words[slot_at(object, 0)..slot_at(object, @shapes[record].slots)])
  @words[object] = moved | u64(address)
  address
}

// The objects lie end to end from word 1, each with as many slots as its header's record has.
spec fn Heap.is_object(self, at: Int) -> Bool { leads_to(@shapes, @words, 1, at) }

spec fn leads_to(shapes: [Shape], words: [u64], from: Int, at: Int) -> Bool {
  decreases at - from

  if from >= at { return from == at }
  leads_to(shapes, words, from + 1 + shape_at(shapes, words, from).slots, at)
}

spec fn word_at(words: [u64], at: Int) -> u64 { words.get(at) else 0 }

spec fn shape_at(shapes: [Shape], words: [u64], object: Int) -> Shape {
  shapes.get(low_half(word_at(words, object))) else Shape { link_slots: 0, slots: 0 }
}

// Whether the object has survived a collection, or was born old.
spec fn Heap.is_old(self, object: Int) -> Bool {
  0 < object < @new_start
    or (object > 0
      and @runtime.large is some(limit)
      and shape_at(@shapes, @words, object).slots >= limit)
}

spec fn Heap.links_to_young(self, at: Int) -> Bool {
  target = low_half(word_at(@words, at))
  target != null and not @is_old(target)
}

spec fn Heap.is_plain(self, object: Int, slot: Int) -> Bool {
  @plain_slots.get(low_half(word_at(@words, object))) is some(slots) and slots.has(slot)
}

spec fn Heap.is_on_record(self, object: Int, slot: Int) -> Bool {
  header = word_at(@words, object)
  (header & whole) != 0
    or ((header & plain_fields) != 0 and @is_plain(object, slot))
    or @slots_on_record.has((object, slot))
}

spec fn Heap.line_at(self, at: Int) -> Int { word_at(@words, at) >> 32 }

// Whether this slot is a link from an old object to a young one, and isn't on record.
spec fn Heap.is_missed(self, object: Int, slot: Int) -> Bool {
  0 <= slot < shape_at(@shapes, @words, object).link_slots
    and @is_old(object)
    and @links_to_young(object + 1 + slot)
    and not @is_on_record(object, slot)
}

spec fn Heap.has_links_on_record(self, object: Int) -> Bool {
  every slot in 0..shape_at(@shapes, @words, object).link_slots { not @is_missed(object, slot) }
}

// Whether every link from an old object to a young one is on record.
spec fn Heap.is_all_on_record(self) -> Bool {
  every at in 1..@words.size {
    if @is_object(at) { @has_links_on_record(at) }
  }
}

spec fn Heap.has_missed(self, link: MissedLink) -> Bool {
  any object in 1..@words.size { @is_object(object) and @is_missed_as(object, link) }
}

// Whether the report is true of this object.
spec fn Heap.is_missed_as(self, object: Int, link: MissedLink) -> Bool {
  at = object + 1 + link.slot
  @is_missed(object, link.slot)
    and link.holder == low_half(word_at(@words, object))
    and link.target == low_half(word_at(@words, low_half(word_at(@words, at))))
    and link.stored_at == @line_at(at)
}

// Whether the words from one position to another are whole objects, with no flags set.
spec fn is_fresh(shapes: [Shape], words: [u64], from: Int, to: Int) -> Bool {
  claim if result { 0 <= from <= to <= words.size }
  decreases to - from

  if not 0 <= from < to { return from == to and 0 <= to <= words.size }
  word_at(words, from) <= u32.max_value()
    and is_fresh(shapes, words, from + 1 + shape_at(shapes, words, from).slots, to)
}

proof fn stays_fresh(shapes: [Shape], before: [u64], after: [u64], from: Int, to: Int) {
  require is_fresh(shapes, before, from, to) and to <= after.size
  require every at in from..to { word_at(before, at) == word_at(after, at) }
  claim is_fresh(shapes, after, from, to)
}

proof fn joins_fresh(shapes: [Shape], words: [u64], from: Int, middle: Int, to: Int) {
  require is_fresh(shapes, words, from, middle) and is_fresh(shapes, words, middle, to)
  claim is_fresh(shapes, words, from, to)
}

proof fn fresh_is_off_record(shapes: [Shape], words: [u64], from: Int, to: Int) {
  require is_fresh(shapes, words, from, to)
  claim every at in from..to {
    if leads_to(shapes, words, from, at) { word_at(words, at) <= u32.max_value() }
  }
}

import ./heap { Address, MissedLink }
import ./machine { Machine, Settings }
import ./parser
import ./program { Instruction, Record }
import ./samples
import ./thinning

const no_arguments = Registers { links: [], numbers: [] }

// What the machine counts, and the reference doesn't.
data Tally { link_stores: Int = 0, objects_recorded: Int = 0, links_checked: Int = 0 }

fn Run.instruction(self, parsed: Program) -> Instruction {
  parsed.functions[@frame.function].code[@frame.at]
}

// Returns each slot of an object.
fn slots_of(object: Size, record: Record) -> List<Slot> {
  record.fields.flat_map(field => List.filled_by(field.table_size else 1, i => Slot {
    object,
    number: field.first_slot + i,
    is_entry: field.table_size is not none,
  }))
}

fn Tally.add_collection(edit self, parsed: Program, memory: Memory) {
  for object, record in memory.objects {
    if memory.on_record.has(:whole(object))
        or slots_of(object, parsed.records[record]).any(slot => memory.is_on_record(slot)) {
      @objects_recorded += 1
    }
  }

  @links_checked += memory.links.count(
    (slot, link) => not memory.young.has(slot.object) and memory.is_young(link)
  )
}

// Runs as far as Machine.advance does, and returns the line of the last instruction.
fn Run.advance_to_collection(edit self, parsed: Program, edit tally: Tally) -> u32 {
  loop {
    Instruction { line, op } = @instruction(parsed)
    collects =
      op is :poll | :allocate(_, _, true) and @world.pattern[@world.chances % @world.pattern.size]
    if collects { tally.add_collection(parsed, @world.memory) }
    @advance(parsed)
    if op is :store_link(..) and @ending is none { tally.link_stores += 1 }
    if @ending is some(:finished(_) | :faulted(_)) { tally.add_collection(parsed, @world.memory) }
    if collects or @ending is not none { return line }
  }
}

// Pairs each live object of the reference with its address in the machine.
type Pairing { addresses: Map<Size, Address> = Map(), objects: List<Size> = [] }

fn Pairing.expect_same(edit self, link: Link, address: Address) {
  expect (link is none) == (address == heap.null)
  object = link else return
  if not @addresses.has(object) { @objects.push(object) }
  expect @addresses.get_or_insert(object, address) == address
}

// Expects the machine's heap to hold just what the reference's registers can reach. The objects
// below `survivors` were made before the last collection.
fn expect_same_heap(parsed: Program, run: Run, fast: Machine, survivors: Size) {
  var pairing = Pairing {}
  roots = (run.callers + [run.frame]).flat_map(frame => frame.registers.links)
  expect roots.size == fast.links.size
  for i, root in roots { pairing.expect_same(root, fast.links[i]) }

  var done = 0, old_words = 0, new_words = 0
  while pairing.objects.get(done) is some(object) {
    address = pairing.addresses[object]
    record = parsed.records[run.world.memory.objects[object]]
    expect fast.heap.record_of(address) == run.world.memory.objects[object]
    for slot in slots_of(object, record) {
      at = heap.slot_at(address, slot.number)
      if slot.number < record.link_slots {
        link = run.world.memory.links.get(slot) else none
        pairing.expect_same(link, fast.heap.load_link(at))
      } else {
        expect fast.heap.load_number(at) == (run.world.numbers.get(slot) else 0)
      }
    }

    is_old = object < survivors or run.ending is not none
    expect is_old == (address <= fast.heap.old_words())
    if is_old { old_words += 1 + record.slots } else { new_words += 1 + record.slots }
    done += 1
  }

  expect Set.of(pairing.addresses.values()).size == pairing.objects.size
  expect new_words == fast.heap.new_words()

  // A `new` that has just collected may have overwritten the only link to an old object.
  expect old_words == fast.heap.old_words() or (new_words > 0 and old_words < fast.heap.old_words())
}

// Expects the link that the machine reports to be one that the reference missed.
fn expect_missed(parsed: Program, memory: Memory, missed: MissedLink) {
  expect memory.links.any(
    (slot, link) => not memory.young.has(slot.object)
      and not memory.is_on_record(slot)
      and link is some(target)
      and memory.young.has(target)
      and (memory.objects[slot.object], slot.number) == (missed.holder, Int(missed.slot))
      and memory.objects[target] == missed.target
  )

  code = parsed.functions.flat_map(function => function.code)
  expect code.any(
    instruction => instruction.line == missed.stored_at
      and instruction.op is :store_link(place, _, false)
      and place.record == missed.holder
  )
}

// Runs main on both, expects them to agree after each collection, and returns how they ended.
fn run_both(parsed: Program, pattern: Pattern) -> Text {
  start = parsed.find_function("main") else panic("a sample has a main")
  var run = Run.start(parsed, start, no_arguments, World { pattern, fuel: 200 }), tally = Tally {}
  var fast = Machine.new(parsed, start, Settings { schedule: :by_pattern(pattern), fuel: 200 })
  var printed = List<Int>()
  loop {
    line = run.advance_to_collection(parsed, edit tally)
    fast.advance(parsed, number => printed.push(number))
    expect printed == run.world.printed
    if fast.ending is not none { expect fast.outcome().barriers == run.world.barriers }

    if not run.world.memory.is_all_on_record() {
      some(:missed(link, found_at)) = fast.ending else panic("the machine overlooked a miss")
      expect run.ending is not none and found_at == line
      expect_missed(parsed, run.world.memory, link)
      return "missed"
    }

    // A `new` makes its object just after it collects.
    is_new = parsed.functions.any(
      function => function.code.any(each => each.line == line and each.op is :allocate(..))
    )

    expect_same_heap(parsed, run, fast, survivors: run.world.memory.objects.size - Int(is_new))
    expect (fast.ending is none) == (run.ending is none)
    ending = run.ending else continue
    outcome = fast.outcome()
    expect tally == Tally {
      link_stores: outcome.link_stores,
      objects_recorded: outcome.objects_recorded,
      links_checked: outcome.links_checked,
    }

    if ending is :faulted(fault) {
      expect outcome.ending == :faulted(fault, line)
      return fault.name
    }

    expect ending is :finished(_) and outcome.ending == :finished
    return "finished"
  }
}

test "the machine agrees with the reference, and misses the same links" (
  seed: Int,
  pattern: Pattern,
) {
  source = samples.program_text(seed, has_bare_stores: true)
  for runtime in samples.runtimes { _ = run_both(parser.parse(source, runtime), pattern) }
}

test "the machine and the reference agree on samples that end in each way" {
  var endings = Map<Text, Int>()
  for seed in 0..400 {
    parsed = parser.parse(samples.program_text(seed, has_bare_stores: true))
    for pattern in samples.patterns(seed) { endings.increment(run_both(parsed, pattern)) }
  }

  expect endings["finished"] > 600 and endings["missed"] > 200
  expect endings["out_of_fuel"] > 40 and endings["null_link"] > 0
  expect ["wrong_record", "bad_index", "overflow", "zero_divisor"].all(name => endings.has(name))
}

test "the machine and the reference agree on samples whose misses depend on the runtime" {
  runtime = each(samples.runtimes[1..])
  var changed = 0
  for seed in 0..100 {
    source = samples.program_text(seed, has_bare_stores: true)
    (usual, other) = (parser.parse(source), parser.parse(source, runtime))
    for pattern in samples.patterns(seed) {
      if run_both(usual, pattern) != run_both(other, pattern) { changed += 1 }
    }
  }

  expect changed >= 5
}

// The proof doesn't cover a run that panics, so this also shows that such runs don't.
test "a thinned program runs on the reference without a miss" (seed: Int, pattern: Pattern) {
  original = parser.parse(samples.program_text(seed), each(samples.runtimes))
  certified = thinning.thin(original).thinned
  start = certified.program.find_function("main") else panic("a sample has a main")
  run = call_entry(certified, start, no_arguments, World { pattern, fuel: 200 })
  expect run.ending is some(:finished(_) | :faulted(_)) and run.world.memory.is_all_on_record()
}

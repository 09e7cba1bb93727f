// A node has two links and then a number.
fn node_heap() -> Heap {
  Heap.new([Record { name: "Node", fields: [], link_slots: 2, slots: 3 }], Runtime {})
}

// Returns a heap with an old object that links to a young one, and the old one as its only root.
fn old_to_young() -> (Heap, List<Address>) {
  var heap = node_heap()
  var roots: List<Address> = [heap.allocate(0)]
  heap.collect(edit roots)
  young = heap.allocate(0)
  heap.store_number(slot_at(young, 2), -5)
  heap.store_link(slot_at(roots[0], 1), young, line: 12)
  (heap, roots)
}

test "a link from old to young that isn't on record is reported" {
  var (heap, roots) = old_to_young()
  expect heap.collect(edit roots) fails MissedLink { holder: 0, slot: 1, target: 0, stored_at: 12 }
}

test "a missed link is reported even in an object that has died" {
  var (heap, roots) = old_to_young()
  roots.clear()
  expect heap.collect(edit roots) fails MissedLink { .. }
}

test "a barrier records an object once, and the link survives" {
  var (heap, roots) = old_to_young()
  heap.barrier(roots[0])
  heap.barrier(roots[0])
  heap.collect(edit roots)
  expect heap.objects_recorded == 1 and heap.links_checked == 1
  expect heap.load_number(slot_at(heap.load_link(slot_at(roots[0], 1)), 2)) == -5
}

test "a collection clears the record" {
  var (heap, roots) = old_to_young()
  heap.barrier(roots[0])
  heap.collect(edit roots)
  young = heap.allocate(0)
  heap.store_link(slot_at(roots[0], 0), young, line: 20)
  expect heap.collect(edit roots) fails MissedLink { slot: 0, stored_at: 20, .. }
}

test "a barrier on null or a young object records nothing" {
  var heap = node_heap()
  young = heap.allocate(0)
  heap.barrier(null)
  heap.barrier(young)
  expect heap.objects_recorded == 0
}

// Collects a ring of two nodes that comes after some garbage.
fn collected_ring(garbage: Int, number: Int) -> Heap {
  var heap = node_heap()
  for _ in 0..garbage { _ = heap.allocate(0) }
  first = heap.allocate(0)
  second = heap.allocate(0)
  heap.store_link(slot_at(first, 0), second, line: 1)
  heap.store_link(slot_at(second, 0), first, line: 2)
  heap.store_number(slot_at(second, 2), number)
  var roots: List<Address> = [first, null, first]
  heap.collect(edit roots)
  heap
}

test "only what's live is kept, and where it was makes no difference" {
  heap = collected_ring(garbage: 9, number: 7)
  expect heap.old_words() == 8 and heap.new_words() == 0
  expect heap.has_same_words(collected_ring(garbage: 0, number: 7))
  expect not heap.has_same_words(collected_ring(garbage: 9, number: 8))
}

test "an object that there are no addresses for is refused" {
  huge = Record { name: "Huge", fields: [], link_slots: 0, slots: u32.max_value() }
  var heap = Heap.new([huge], Runtime {})
  expect heap.allocate(0) fails HeapFull {}
}

// Works out which objects a loop's first turn is sure to store to, before it leaves the loop or
// goes back to its top.
//
// It's a forward dataflow analysis of the one loop. What's known only weakens, so it ends.
import ./loops { Loop, Loops }
import ./program { Function, Register }
import ./verdicts { Verdict }

// What every path from the start of the turn has done.
type Progress {
  // For each object that's been stored to, the store's index among the needy ones.
  stored: Map<Register, Size> = Map(),
}

// Takes another path into account, and returns true if less is now known.
fn Progress.weaken(edit self, other: Progress) -> ignorable Bool {
  size = @stored.size
  @stored.retain((object, store) => other.stored.get(object) == store)
  @stored.size < size
}

pub data Turn {
  function: read Function,
  loops: read Loops,
  body: Loop,
  // The function's stores that keep their barriers and can be combined, in order.
  needy: [Verdict],
}

type Search {
  at_labels: Map<Size, Progress> = Map(),
  at_end: Progress? = none,
  // The ranks and positions of the labels that have to be walked again.
  stale: Heap<(Size, Size)> = Heap(),
}

// Returns a store for each such object that's wanted, and whose register the loop doesn't set. They
// come in the order that a path makes them.
pub fn Turn.sure_stores(self, start: Size, is_wanted: fn(Register) -> Bool) -> List<Verdict> {
  var search = Search {}
  @walk(edit search, start, Progress {}, is_wanted)
  while search.stale.pop((a, b) => a < b) is some((_, at)) {
    if search.stale.peek()?.1 == at { continue }
    if search.at_end is some(end) and end.stored.is_empty() { break }
    @walk(edit search, at, search.at_labels[at], is_wanted)
  }

  end = search.at_end else panic("a path leads back to a loop's top")
  end.stored.map((_, store) => @needy[store])
}

// Follows a path up to the next label, or to the end of the turn.
fn Turn.walk(
  self,
  edit search: Search,
  start: Size,
  take progress: Progress,
  is_wanted: fn(Register) -> Bool,
) {
  code = @function.code[..]
  for at in start..code.size {
    op = code[at].op
    if op is :store_link(place, _, _) and not progress.stored.has(place.object) {
      store = @needy.partition_point(verdict => verdict.at < at)
      if @needy.get(store)?.at == at
          and not @loops.sets(@body, place.object)
          and is_wanted(place.object) {
        progress.stored[place.object] = store
      }
    }

    if op is :jump(label) | :branch(_, label) {
      @arrive(edit search, @function.labels[label], progress)
    }

    if op is :jump(_) { return }
    if code[at + 1].op is :label(_) or not @loops.is_inside(at + 1, @body) {
      return @arrive(edit search, at + 1, progress)
    }
  }
}

fn Turn.arrive(self, edit search: Search, at: Size, progress: Progress) {
  if at == @body.top or not @loops.is_inside(at, @body) {
    if edit search.at_end is some(end) { end.weaken(progress) } else { search.at_end = progress }
    return
  }

  if edit search.at_labels.get(at) is some(known) {
    if not known.weaken(progress) { return }
  } else {
    search.at_labels[at] = progress
  }

  search.stale.push((@loops.rank_of(at), at), (a, b) => a < b)
}

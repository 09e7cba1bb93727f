// Works out which objects a loop's first turn is sure to store to, before it leaves the loop or
// goes back to its top. An object goes by the register that holds it for the whole loop.
//
// It's a forward dataflow analysis of the one loop. What's known only weakens, so it ends.
import ./control { Ways }
import ./loops { Loop, Loops }
import ./program { Function, Line, Register }
import ./verdicts { Verdict }

// An object that each path has a needy store to.
pub data Target {
  // Its own register, even if those stores go through copies.
  object: Register,
  // The line of one of them.
  store_line: Line,
  // Whether some path has none but those that `--keep` names.
  relies_on_named: Bool,
}

// What every path from the start of the turn has done.
type Progress {
  targets: Map<Register, Target> = Map(),
  // The object that's in each register that holds a copy.
  copies: Map<Register, Register> = Map(),
}

// Takes another path into account, and returns true if less is now known.
fn Progress.weaken(edit self, other: Progress) -> ignorable Bool {
  known = @amount_known()
  @copies.retain((register, object) => other.copies.get(register) == object)
  @targets.retain((object, _) => other.targets.has(object))
  for object, edit target in @targets {
    if other.targets[object].relies_on_named { target.relies_on_named = true }
  }

  @amount_known() < known
}

fn Progress.amount_known(self) -> Int {
  @copies.size + @targets.size + @targets.count((_, target) => not target.relies_on_named)
}

pub data Turn {
  function: read Function,
  loops: read Loops,
  body: Loop,
  // The function's stores that keep their barriers and can be combined, in order.
  needy: [Verdict],
  keep: read Set<Line>,
  // The last loop that's been given a barrier above it, for each object that has one.
  covering: read Map<Register, Loop>,
}

type Search {
  at_labels: Map<Size, Progress> = Map(),
  at_end: Progress? = none,
  // The ranks and positions of the labels that have to be walked again.
  stale: Heap<(Size, Size)> = Heap(),
}

// The targets come in the order that a path stores to them.
pub fn Turn.targets(self, start: Size) -> List<Target> {
  var search = Search {}
  @walk(edit search, start, Progress {})
  while search.stale.pop((a, b) => a < b) is some((_, at)) {
    if search.stale.peek()?.1 == at { continue }
    if search.at_end is some(end) and end.targets.is_empty() { break }
    @walk(edit search, at, search.at_labels[at])
  }

  end = search.at_end else panic("a path leads back to a loop's top")
  end.targets.values()
}

// Follows a path up to the next label, or to the end of the turn.
fn Turn.walk(self, edit search: Search, start: Size, take progress: Progress) {
  code = @function.code[..]
  for at in start..code.size {
    op = code[at].op
    if op is :store_link(..) { @note_store(edit progress, at) }
    if op is :move_link(to, from) and @object_in(from, progress) is some(object) {
      progress.copies[to] = object
    } else if op.link_set() is some(to) {
      _ = progress.copies.swap_remove(to)
    }

    ways = Ways.of(@function, at)
    if ways.jump is some(label) { @arrive(edit search, label, progress) }
    below = ways.below else return
    if code[below].op is :label(_) or not @loops.is_inside(below, @body) {
      return @arrive(edit search, below, progress)
    }
  }
}

fn Turn.note_store(self, edit progress: Progress, at: Size) {
  store = @needy.get(@needy.partition_point(verdict => verdict.at < at)) else return
  if store.at != at { return }
  object = @object_in(store.object, progress) else return
  first = Target { object, store_line: store.line, relies_on_named: true }
  edit target = progress.targets.get_or_insert(object, first)
  if not @keep.has(store.line) { target.relies_on_named = false }
}

// Returns the object that a register holds, unless a barrier above this loop couldn't cover it, or
// one above an outer loop already does.
fn Turn.object_in(self, register: Register, progress: Progress) -> Register? {
  if @loops.sets(@body, register) { return progress.copies.get(register) }
  if @covering.get(register) is some(outer) and @loops.is_inside(@body.top, outer) { return none }
  register
}

fn Turn.arrive(self, edit search: Search, at: Size, progress: Progress) {
  if at == @body.top or not @loops.is_inside(at, @body) {
    if edit search.at_end is some(end) { end.weaken(progress) } else { search.at_end = progress }
    return
  }

  if edit search.at_labels.get(at) is some(known) {
    if not known.weaken(progress) { return }
  } else {
    search.at_labels[at] = progress
  }

  search.stale.push((@loops.rank_of(at), at), (a, b) => a < b)
}

// Combines the barriers of all a loop's turns into one, just above the loop.
//
// That's only done where it can't cost more than it saves. The loop has to be entered from its top,
// never collect, keep the object in one register, and be sure to store to it on its first turn. If
// the loop begins with its exit test, a copy of that test goes above the barrier, so that a loop of
// no turns pays nothing. Only a store that can be combined counts.
import ./collecting { Collecting }
import ./first_turn { SureStore, Turn }
import ./flow { Flow }
import ./loops { Loop, Loops }
import ./matching { Pin }
import ./program { Function, FunctionId, Instruction, Line, Program, Register }
import ./verdicts { Verdict }

pub data Hoist {
  function: FunctionId,
  // The position and the line of the loop's label.
  top: Size,
  line: Line,
  copies_test: Bool,
  // There's one for each object that gets a barrier above the loop.
  stores: List<SureStore>,
}

// Returns the hoists in the order of the program's text. They're the same whatever is in `keep`,
// but for saying which were taken from those stores.
pub fn find(
  program: Program,
  collecting: Collecting,
  verdicts: [Verdict],
  keep: Set<Line>,
) -> List<Hoist> {
  var hoists = List<Hoist>()
  for group in verdicts
      .filter(verdict => verdict.needs_barrier() and verdict.can_combine)
      .chunks_by(verdict => verdict.function) {
    id = group[0].function
    hoists.append(find_in(id, program.functions[id], collecting, group, keep))
  }

  hoists
}

fn find_in(
  id: FunctionId,
  function: Function,
  collecting: Collecting,
  needy: [Verdict],
  keep: Set<Line>,
) -> List<Hoist> {
  if function.labels.is_empty() { return [] }
  loops = Loops.of(function, collecting)

  var covering = Map<Register, Loop>(), hoists = List<Hoist>()
  for body in loops.all {
    if body.is_jumped_into or loops.might_collect(body) { continue }
    top = body.top
    copies_test = function.code[top + 1].op is :branch(_, exit)
      and not loops.is_inside(function.labels[exit], body)
    stores =
      Turn { function, loops, body, needy, keep, covering }.sure_stores(top + 1 + Int(copies_test))
    for store in stores { covering[store.verdict.object] = body }
    if not stores.is_empty() {
      hoists.push(Hoist { function: id, top, line: function.code[top].line, copies_test, stores })
    }
  }

  hoists.sort_by_int(hoist => hoist.top)
  hoists
}

// Adds the hoists' barriers and tests. A barrier gets the line of its loop's label.
pub fn insert(edit program: Program, hoists: [Hoist]) {
  for group in hoists.chunks_by(hoist => hoist.function) {
    edit function = program.functions[group[0].function]
    var code = List<Instruction>(), done: Size = 0
    for hoist in group {
      code.extend(function.code[done..hoist.top])
      done = hoist.top
      if hoist.copies_test { code.push(function.code[hoist.top + 1]) }
      for store in hoist.stores {
        code.push(Instruction { line: hoist.line, op: :barrier(store.verdict.object) })
      }
    }

    code.extend(function.code[done..])
    function.set_code(code)
  }
}

// Gives each hoisted store what's known above its loop, now that the hoists have been inserted, and
// leaves out those that need no barrier there. Returns true if it left any out.
pub fn review(edit hoists: List<Hoist>, flow: Flow) -> Bool {
  for edit hoist in hoists {
    for edit store in hoist.stores {
      object = store.verdict.object
      edit known = store.verdict.known else panic("a hoisted store is reached")
      known.object = flow.before_barrier(hoist.line, object) else panic("so is its barrier")
    }
  }

  withdraw(edit hoists, store => not store.verdict.needs_barrier())
}

// Leaves out the barriers that were taken from some of the stores. Returns true if there were any.
pub fn withdraw(edit hoists: List<Hoist>, should_go: fn(SureStore) -> Bool) -> Bool {
  count = hoists.sum(hoist => hoist.stores.size)
  for edit hoist in hoists { hoist.stores.retain(store => not should_go(store)) }
  hoists.retain(hoist => not hoist.stores.is_empty())
  hoists.sum(hoist => hoist.stores.size) < count
}

// Says how each function lines up with the original, once the hoists have been inserted. The
// leads are left at 0.
pub fn pins(original: Program, hoists: [Hoist]) -> List<List<Pin>> {
  var by_function = List.filled(original.functions.size, List<Pin>()), done: Size = 0
  for id, function in original.functions {
    count = hoists[done..].partition_point(hoist => hoist.function == id)
    by_function[id] = pins_in(function, hoists[done..done + count])
    done += count
  }

  by_function
}

fn pins_in(function: Function, hoists: [Hoist]) -> List<Pin> {
  var found = List<Pin>(), done: Size = 0
  for at in 0..function.code.size {
    var pin = Pin { at }
    if hoists.get(done) is some(hoist) and hoist.top == at {
      if hoist.copies_test { found.push(pin) }
      pin.is_tested = hoist.copies_test
      found.grow_by(hoist.stores.size, pin)
      done += 1
    }

    found.push(pin)
  }

  found
}

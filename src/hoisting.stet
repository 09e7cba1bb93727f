// Combines the barriers of all a loop's turns into one, just above the loop.
//
// That's only done where it can't cost more than it saves. The loop has to be entered from its top,
// never collect, keep the object in one register, and be sure to store to it on its first turn. If
// the loop begins with its exit test, a copy of that test goes above the barrier, so that a loop of
// no turns pays nothing. Only a store that can be combined counts.
import ./collecting { Collecting }
import ./first_turn { Target, Turn }
import ./flow { Belief, Flow }
import ./loops { Loop, Loops }
import ./matching { Pin }
import ./program { Function, FunctionId, Instruction, Line, Program, Register }
import ./verdicts { Verdict, judge }

pub data Hoist {
  function: FunctionId,
  // The position and the line of the loop's label.
  top: Size,
  line: Line,
  copies_test: Bool,
  // Each gets a barrier above the loop.
  targets: List<Target>,
}

// Returns the hoists in the order of the program's text. They're the same whatever is in `keep`,
// but for saying which targets rely on those stores.
pub fn find(program: Program, keep: Set<Line>) -> List<Hoist> {
  (needy, collecting) = analyze(program)
  var hoists = List<Hoist>()
  for group in needy.chunks_by(verdict => verdict.function) {
    id = group[0].function
    hoists.append(find_in(id, program.functions[id], collecting, group, keep))
  }

  hoists
}

// Returns the stores that keep their barriers and can be combined, and what might collect. The rest
// of the flow can be large, so it's freed before the loops are searched.
fn analyze(program: Program) -> (List<Verdict>, Collecting) {
  flow = Flow.of(program)
  needy = judge(program, flow).filter(verdict => verdict.needs_barrier() and verdict.can_combine)
  (needy, flow.collecting)
}

fn find_in(
  id: FunctionId,
  function: Function,
  collecting: Collecting,
  needy: [Verdict],
  keep: Set<Line>,
) -> List<Hoist> {
  if function.labels.is_empty() { return [] }
  loops = Loops.of(function, collecting)

  var covering = Map<Register, Loop>(), hoists = List<Hoist>()
  for body in loops.all {
    if body.is_jumped_into or loops.might_collect(body) { continue }
    top = body.top
    copies_test = function.code[top + 1].op is :branch(_, exit)
      and not loops.is_inside(function.labels[exit], body)
    targets =
      Turn { function, loops, body, needy, keep, covering }.targets(top + 1 + Int(copies_test))
    for target in targets { covering[target.object] = body }
    if not targets.is_empty() {
      hoists.push(Hoist { function: id, top, line: function.code[top].line, copies_test, targets })
    }
  }

  hoists.sort_by_int(hoist => hoist.top)
  hoists
}

// Adds the hoists' barriers and tests. A barrier gets the line of its loop's label.
pub fn insert(edit program: Program, hoists: [Hoist]) {
  for group in hoists.chunks_by(hoist => hoist.function) {
    edit function = program.functions[group[0].function]
    var code = List<Instruction>(), done: Size = 0
    for hoist in group {
      code.extend(function.code[done..hoist.top])
      done = hoist.top
      if hoist.copies_test { code.push(function.code[hoist.top + 1]) }
      for target in hoist.targets {
        code.push(Instruction { line: hoist.line, op: :barrier(target.object) })
      }
    }

    code.extend(function.code[done..])
    function.set_code(code)
  }
}

// Returns the hoists with just some of their targets. One that has none left goes altogether.
pub fn filter(hoists: [Hoist], should_stay: fn(Hoist, Target) -> Bool) -> List<Hoist> {
  hoists.filter_map(hoist => {
    targets = hoist.targets.filter(target => should_stay(hoist, target))
    if targets.is_empty() { none } else { Hoist { ..hoist, targets } }
  })
}

// Leaves out the barriers whose objects are already covered when they run. The flow is of a program
// that the hoists have been inserted in.
pub fn without_covered(hoists: [Hoist], flow: Flow) -> List<Hoist> {
  filter(hoists, (hoist, target) => not known_above(hoist, target, flow).implies(:covered))
}

// A barrier above the loop whose label is at this line, and what's known of its object before it.
pub data Addition { function: FunctionId, line: Line, object: Register, known: Belief }

// The flow is of a program that the hoists have been inserted in.
pub fn additions(hoists: [Hoist], flow: Flow) -> List<Addition> {
  hoists.flat_map(hoist => hoist.targets.map(target => Addition {
    function: hoist.function,
    line: hoist.line,
    object: target.object,
    known: known_above(hoist, target, flow),
  }))
}

fn known_above(hoist: Hoist, target: Target, flow: Flow) -> Belief {
  flow.before_barrier(hoist.line, target.object) else panic("a barrier above a loop is reached")
}

// Says how each function lines up with the original, once the hoists have been inserted. The
// leads are left at 0.
pub fn pins(original: Program, hoists: [Hoist]) -> List<List<Pin>> {
  var by_function = List.filled(original.functions.size, List<Pin>()), done: Size = 0
  for id, function in original.functions {
    count = hoists[done..].partition_point(hoist => hoist.function == id)
    by_function[id] = pins_in(function, hoists[done..done + count])
    done += count
  }

  by_function
}

fn pins_in(function: Function, hoists: [Hoist]) -> List<Pin> {
  var found = List<Pin>(), done: Size = 0
  for at in 0..function.code.size {
    var pin = Pin { at }
    if hoists.get(done) is some(hoist) and hoist.top == at {
      if hoist.copies_test { found.push(pin) }
      pin.is_tested = hoist.copies_test
      found.grow_by(hoist.targets.size, pin)
      done += 1
    }

    found.push(pin)
  }

  found
}

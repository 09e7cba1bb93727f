// Decides whether a program's bare stores are safe, given the analysis's summaries. It trusts
// nothing in them, and calls none of the analysis: it walks each block once, and checks that every
// step follows from the one before.
import ./facts { Fact, Summary }
import ./program { Function, Op, Program, RecordId }

// A program that has passed the check.
pub type Certified { pub readonly program: Program, pub readonly summaries: List<Summary> }
  claim is_valid(@program, @summaries)
  // Being valid says nothing of code that's never reached, so none of that may hold a bare store.
  claim is_each_bare_store_reached(@program)

pub fn Certified.of(take program: Program, take summaries: List<Summary>) -> Certified? {
  if summaries.size != program.functions.size { return none }
  for id, function in program.functions {
    if not check_function(program, summaries, function, summaries[id]) { return none }
  }

  if not reaches_each_bare_store(program) { return none }
  Certified { program, summaries }
}

// The instruction at a position in a function's code.
data Point { function: Size, at: Size }

// A summary can have facts for a place that nothing reaches, so this follows the paths itself. The
// functions have to pass their check first, which keeps each path inside the code.
fn reaches_each_bare_store(program: Program) -> Bool {
  claim if result { is_each_bare_store_reached(program) }

  var seen = program.functions.map(function => List.filled(function.code.size, false))
  var waiting = List<Point>()
  for id, function in program.functions {
    if function.linkage == :entry { waiting.push(Point { function: id, at: 0 }) }
  }

  while waiting.pop() is some(point) {
    invariant every next in waiting { is_reached(program, next) }
    invariant every id, marks in seen {
      every at, is_seen in marks {
        if is_seen { is_reached(program, Point { function: id, at }) }
      }
    }

    if seen[point.function][point.at] { continue }
    seen[point.function][point.at] = true
    proof one_more_step(program, point)
    function = program.functions[point.function]
    op = function.code[point.at].op
    if op is :call(call) { waiting.push(Point { function: call.callee, at: 0 }) }
    if op is :jump(to) | :branch(_, to) { waiting.push(Point { ..point, at: function.labels[to] }) }
    if op is not :jump(_) | :leave(_) { waiting.push(Point { ..point, at: point.at + 1 }) }
  }

  every id, function in program.functions {
    every at, instruction in function.code {
      seen[id][at] or instruction.op is not :store_link(_, _, false)
    }
  }
}

fn check_function(
  program: Program,
  summaries: [Summary],
  function: Function,
  own: Summary,
) -> Bool {
  claim if result { is_valid_function(program, summaries, function, own) }

  if function.linkage == :entry and not takes_anything(function, own) { return false }
  if own.at_labels.size != function.labels.size or not has_true_labels(function) { return false }
  if own.at_start is some(known) and not check_block(program, summaries, function, own, 0, known) {
    return false
  }

  for label, at in function.labels {
    if own.at_labels[label] is some(known)
        and not check_block(program, summaries, function, own, at + 1, known) {
      return false
    }
  }

  true
}

fn has_true_labels(function: Function) -> Bool {
  every label, at in function.labels {
    function.code.get(at)?.op is some(:label(found)) and found == label
  }
}

// Whether the summary assumes nothing of the function's arguments.
fn takes_anything(function: Function, own: Summary) -> Bool {
  known = own.at_start else return false
  link_count = function.parameters.count(kind => kind == :link)
  every register in 1..=link_count { fact_of(known, register) == :unknown }
}

fn check_block(
  program: Program,
  summaries: [Summary],
  function: Function,
  own: Summary,
  start: Int,
  at_start: [Fact],
) -> Bool {
  claim if result {
    is_safe_from(program, summaries, function, own, start, at_start)
  }

  var known = copy at_start
  for at in start..function.code.size {
    op = function.code[at].op
    if not is_allowed(program, summaries, own, op, known) { return false }
    if op is :label(label) { return function.labels.get(label) == at }
    if op is :jump(_) | :leave(_) { return true }
    apply(program, summaries, op, edit known)
  }

  false
}

// Whether an instruction is safe, and keeps the promises that the summaries make to other code.
pub fn is_allowed(
  program: Program,
  summaries: [Summary],
  own: Summary,
  op: Op,
  known: [Fact],
) -> Bool {
  if might_collect(summaries, op) and not own.might_collect { return false }
  match op {
    :store_link(place, value, false) => {
      needed: Fact = if program.runtime.barrier.combines(place) { :covered } else { :young }
      fact_of(known, place.object).implies(needed) or fact_of(known, value) == :null
    }
    :label(label) | :jump(label) | :branch(_, label) => own.at_labels.get(label)
        is some(some(there))
      and every register, fact in there { fact_of(known, register).implies(fact) }
    :call(call) => summaries.get(call.callee) is some(callee)
      and callee.at_start is some(there)
      and every i, link in call.links { fact_of(known, link).implies(fact_of(there, 1 + i)) }
    :leave(some(:link(register))) => fact_of(known, register).implies(own.result)
    else => true
  }
}

pub fn might_collect(summaries: [Summary], op: Op) -> Bool {
  match op {
    :poll | :allocate(_, _, true) => true
    :call(call) => summaries.get(call.callee) is not some(Summary { might_collect: false, .. })
    else => false
  }
}

// Changes what's known before an instruction into what's known after it.
fn apply(program: Program, summaries: [Summary], op: Op, edit known: List<Fact>) {
  claim known == facts_after(program, summaries, op, old known)

  if might_collect(summaries, op) {
    for edit fact in known { fact = after_collection(fact) }
  }

  if learned(program, summaries, op, known) is some((register, fact)) and register < known.size {
    known[register] = fact
  }
}

fn after_collection(fact: Fact) -> Fact {
  if fact == :null { :null } else { :unknown }
}

// Returns the link register that an instruction sets or records, and its new fact.
fn learned(program: Program, summaries: [Summary], op: Op, known: [Fact]) -> (u32, Fact)? {
  barrier = program.runtime.barrier
  match op {
    :allocate(to, record, _) => (to, if is_born_young(program, record) { :young } else { :unknown })
    :move_link(to, from) => (to, fact_of(known, from))
    :load_link(to, _) => (to, :unknown)
    :call(call) if call.destination is some(:link(to)) =>
      (to, summaries.get(call.callee)?.result else :unknown)
    :barrier(object) if barrier != :slot and fact_of(known, object) == :unknown =>
      (object, :covered)
    :store_link(place, _, true)
      if barrier.combines(place) and fact_of(known, place.object) == :unknown =>
        (place.object, :covered)
    else => none
  }
}

fn is_born_young(program: Program, id: RecordId) -> Bool {
  program.records.get(id) is some(record) and not program.runtime.is_large(record.slots)
}

// Nothing is known of a register that a list of facts leaves out.
pub fn fact_of(known: [Fact], register: Int) -> Fact { known.get(register) else :unknown }

// What a passed check means. reference.stet proves that it's enough.
pub spec fn is_valid(program: Program, summaries: [Summary]) -> Bool {
  summaries.size == program.functions.size and every id, function in program.functions {
    is_valid_function(program, summaries, function, summaries[id])
  }
}

pub spec fn is_valid_function(
  program: Program,
  summaries: [Summary],
  function: Function,
  own: Summary,
) -> Bool {
  if function.linkage == :entry and not takes_anything(function, own) { return false }
  if not has_true_labels(function) { return false }
  if own.at_start is some(known) and not is_safe_from(program, summaries, function, own, 0, known) {
    return false
  }

  own.at_labels.size == function.labels.size and every label, at in function.labels {
    if own.at_labels[label] is some(known) {
      is_safe_from(program, summaries, function, own, at + 1, known)
    }
  }
}

// Whether each instruction from here to the end of the block is allowed.
pub spec fn is_safe_from(
  program: Program,
  summaries: [Summary],
  function: Function,
  own: Summary,
  at: Int,
  known: [Fact],
) -> Bool {
  decreases function.code.size - at

  if not 0 <= at < function.code.size { return false }
  op = function.code[at].op
  if not is_allowed(program, summaries, own, op, known) { return false }
  if op is :label(label) { return function.labels.get(label) == at }
  op is :jump(_) | :leave(_)
    or is_safe_from(
      program,
      summaries,
      function,
      own,
      at + 1,
      facts_after(program, summaries, op, known),
    )
}

pub spec fn facts_after(program: Program, summaries: [Summary], op: Op, known: [Fact]) -> [Fact] {
  claim result.size == known.size

  kept = if might_collect(summaries, op) {
    known.map(fact => after_collection(fact))
  } else {
    known
  }

  if learned(program, summaries, op, kept) is some((register, fact)) and register < kept.size {
    kept.with_item_at(register, fact)
  } else {
    kept
  }
}

spec data Steps { count: Int }

spec fn is_each_bare_store_reached(program: Program) -> Bool {
  every id, function in program.functions {
    every at, instruction in function.code {
      if instruction.op is :store_link(_, _, false) {
        is_reached(program, Point { function: id, at })
      }
    }
  }
}

// Whether some path from main or an entry reaches the point.
spec fn is_reached(program: Program, point: Point) -> Bool {
  any steps: Steps { is_reached_in(program, point, steps.count) }
}

spec fn is_reached_in(program: Program, point: Point, steps: Int) -> Bool {
  decreases steps

  if steps <= 0 {
    return point.at == 0 and program.functions.get(point.function)?.linkage == :entry
  }

  any from: Point {
    is_reached_in(program, from, steps - 1) and leads_to(program, from, point)
  }
}

// Each call is taken to return, and each branch to go both ways.
spec fn leads_to(program: Program, from: Point, to: Point) -> Bool {
  function = program.functions.get(from.function) else return false
  op = function.code.get(from.at)?.op else return false
  if op is :call(call) and to == Point { function: call.callee, at: 0 } { return true }
  if to.function != from.function { return false }
  if op is :jump(label) | :branch(_, label) and function.labels.get(label) == to.at { return true }
  op is not :jump(_) | :leave(_) and to.at == from.at + 1
}

proof fn name_steps(program: Program, point: Point, steps: Steps) {
  require is_reached_in(program, point, steps.count)
  claim is_reached(program, point)
}

proof fn one_more_step(program: Program, from: Point) {
  require is_reached(program, from)
  claim every to: Point {
    if leads_to(program, from, to) { is_reached(program, to) }
  }

  prove every steps: Steps {
    every to: Point {
      if is_reached_in(program, from, steps.count) and leads_to(program, from, to) {
        is_reached(program, to)
      }
    }
  } by {
    name_steps(program, to, Steps { count: max(steps.count, 0) + 1 })
  }
}

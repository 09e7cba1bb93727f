// Puts back the barriers that `--keep` asks for.
//
// A barrier above a loop is paid for by the store that it was taken from. If that store keeps its
// own, the function's other bare stores have to pay, or else the barrier above the loop has to go.
import ./hoisting { Hoist }
import ./matching { Pin }
import ./program { Function, FunctionId, Instruction, Line, Program }

// This is the lowest line that was asked for and has no link store.
pub data NothingToKeep { line: Int }

// Checks that each line that was asked for has a link store.
pub fn store_lines(program: Program, asked: [Int]) -> Set<Line> {
  claim fails == any line in asked { not has_link_store(program, line) }
  claim if fails NothingToKeep { line: lowest } {
    asked.has(lowest)
      and not has_link_store(program, lowest)
      and every line in asked { line >= lowest or has_link_store(program, line) }
  }

  claim if succeeds {
    every line: Line { result.has(line) == asked.has(line) }
  }

  var found = Set<Line>()
  if asked.is_empty() { return found }

  wanted = Set.of(asked)
  for id, function in program.functions {
    invariant every earlier in program.functions[..id] {
      is_each_found(earlier.code, wanted, found)
    }

    for at, instruction in function.code {
      invariant every earlier in program.functions[..id] {
        is_each_found(earlier.code, wanted, found)
      }

      invariant is_each_found(function.code[..at], wanted, found)

      if instruction.op is :store_link(..) and wanted.has(instruction.line) {
        found.add(instruction.line)
      }
    }
  }

  missing = asked.filter(number => not (Line.of(number) is some(line) and found.has(line)))
  if missing.min() is some(line) { fail NothingToKeep { line } }
  found
}

spec fn has_link_store(program: Program, line: Int) -> Bool {
  any function in program.functions {
    any instruction in function.code {
      instruction.line == line and instruction.op is :store_link(..)
    }
  }
}

spec fn is_each_found(code: [Instruction], wanted: Set<Int>, found: Set<Line>) -> Bool {
  every instruction in code {
    if instruction.op is :store_link(..) and wanted.has(instruction.line) {
      found.has(instruction.line)
    }
  }
}

// Returns those of these lines whose stores are bare.
pub fn bare_lines(program: Program, keep: Set<Line>) -> Set<Line> {
  var bare = Set<Line>()
  if keep.is_empty() { return bare }
  for function in program.functions {
    for instruction in function.code {
      if instruction.op is :store_link(_, _, false) and keep.has(instruction.line) {
        bare.add(instruction.line)
      }
    }
  }

  bare
}

// Gives each store at one of these lines its barrier.
pub fn put_back(edit program: Program, keep: Set<Line>) {
  if keep.is_empty() { return }
  for edit function in program.functions {
    for edit instruction in function.code {
      if instruction.op is :store_link(place, value, false) and keep.has(instruction.line) {
        instruction.op = :store_link(place, value, has_barrier: true)
      }
    }
  }
}

// In each function that can't pay for its barriers above loops, leaves out those that were taken
// from the stores in `keep`. Returns true if it left any out.
pub fn withdraw_unpaid(
  edit hoists: List<Hoist>,
  original: Program,
  thinned: Program,
  keep: Set<Line>,
) -> Bool {
  paid = recount(original, thinned, hoists, keep)
  hoisting.withdraw(edit hoists, store => keep.has(store.line) and paid[store.function] is none)
}

// Says how each function lines up with the original, once what's unpaid has been withdrawn.
pub fn pins(
  original: Program,
  thinned: Program,
  hoists: [Hoist],
  keep: Set<Line>,
) -> List<List<Pin>> {
  var by_function = hoisting.pins(original, hoists)
  for id, paid in recount(original, thinned, hoists, keep) {
    by_function[id] = paid else panic("each barrier that's left is paid for")
  }

  by_function
}

// Returns new pins for each function that has a barrier taken from a store in `keep`, or none for
// one that can't pay.
fn recount(
  original: Program,
  thinned: Program,
  hoists: [Hoist],
  keep: Set<Line>,
) -> Map<FunctionId, List<Pin>?> {
  var found = Map<FunctionId, List<Pin>?>()
  for group in hoists.chunks_by(hoist => hoist.function) {
    if not group.any(hoist => hoist.stores.any(store => keep.has(store.line))) { continue }
    id = group[0].function
    found[id] =
      with_worst_leads(hoisting.pins_in(original.functions[id], group), thinned.functions[id], keep)
  }

  found
}

// Gives each pin the greatest lead of any path to it. Returns none if a path is still ahead when it
// returns, or can get further ahead by going round.
fn with_worst_leads(take pins: List<Pin>, function: Function, keep: Set<Line>) -> List<Pin>? {
  // Short of that, no path gains more than this, so a greater saving needn't be remembered.
  added = i32(function.code.count(instruction => instruction.op is :barrier(_)))
  for edit pin in pins { pin.lead = -added }
  pins[0].lead = 0

  var is_settled = false
  while not is_settled {
    is_settled = true
    for at, instruction in function.code {
      var lead = pins[at].lead
      if instruction.op is :barrier(_) { lead += 1 }
      if instruction.op is :store_link(_, _, false) and not keep.has(instruction.line) { lead -= 1 }
      if lead > added or (lead > 0 and instruction.op is :leave(_)) { return none }

      for next in next_positions(function, at, pins[at].is_tested) {
        if pins[next].lead >= lead { continue }
        pins[next].lead = lead
        if next <= at { is_settled = false }
      }
    }
  }

  pins
}

// A jump lands below its label, and a loop's first turn passes a test that's been copied.
fn next_positions(function: Function, at: Size, is_tested: Bool) -> List<Int> {
  match function.code[at].op {
    :leave(_) => []
    :jump(label) => [function.labels[label] + 1]
    :branch(_, label) => [function.labels[label] + 1, at + 1]
    :label(_) if is_tested => [at + 2]
    else => [at + 1]
  }
}

// Whether no bare store stands for one at these lines of the original. It goes by the pins, since a
// listing that's read back has lines of its own.
pub fn is_obeyed(keep: Set<Line>, original: Program, thinned: Program, pins: [List<Pin>]) -> Bool {
  keep.is_empty() or every id, function in thinned.functions {
    every at, instruction in function.code {
      instruction.op is not :store_link(_, _, false)
        or not keep.has(original.functions[id].code[pins[id][at].at].line)
    }
  }
}

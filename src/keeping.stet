// Puts back the barriers that `--keep` asks for.
import ./drafting { Draft, Drafter }
import ./hoisting
import ./leads
import ./matching { Pin }
import ./program { Instruction, Line, Program }

// This is the lowest line that was asked for and has no link store.
pub data NothingToKeep { line: Int }

// Checks that each line that was asked for has a link store.
pub fn store_lines(program: Program, asked: [Int]) -> Set<Line> {
  claim fails == any line in asked { not has_link_store(program, line) }
  claim if fails NothingToKeep { line: lowest } {
    asked.has(lowest)
      and not has_link_store(program, lowest)
      and every line in asked { line >= lowest or has_link_store(program, line) }
  }

  claim if succeeds {
    every line: Line { result.has(line) == asked.has(line) }
  }

  var found = Set<Line>()
  if asked.is_empty() { return found }

  wanted = Set.of(asked)
  for id, function in program.functions {
    invariant every earlier in program.functions[..id] {
      is_each_found(earlier.code, wanted, found)
    }

    for at, instruction in function.code {
      invariant every earlier in program.functions[..id] {
        is_each_found(earlier.code, wanted, found)
      }

      invariant is_each_found(function.code[..at], wanted, found)

      if instruction.op is :store_link(..) and wanted.has(instruction.line) {
        found.add(instruction.line)
      }
    }
  }

  missing = asked.filter(number => not (Line.of(number) is some(line) and found.has(line)))
  if missing.min() is some(line) { fail NothingToKeep { line } }
  found
}

spec fn has_link_store(program: Program, line: Int) -> Bool {
  any function in program.functions {
    any instruction in function.code {
      instruction.line == line and instruction.op is :store_link(..)
    }
  }
}

spec fn is_each_found(code: [Instruction], wanted: Set<Int>, found: Set<Line>) -> Bool {
  every instruction in code {
    if instruction.op is :store_link(..) and wanted.has(instruction.line) {
      found.has(instruction.line)
    }
  }
}

// A draft whose named stores have their barriers, and the pins that show it to cost no more than
// the original. The other fields are as in a Thinning.
pub data Kept { draft: Draft, pins: List<List<Pin>>, restored: Set<Line>, unasked: List<Line> = [] }

// The named stores keep their barriers in the plain draft, unless that would leave a barrier above
// a loop unpaid for. Then it's done in a draft that has none which rely on them.
pub fn put_back(drafter: Drafter, take plain: Draft, keep: Set<Line>) -> Kept {
  restored = restore(edit plain, keep)
  if pins_if_paid(drafter.original, plain) is some(pins) {
    return Kept { draft: plain, pins, restored }
  }

  Draft { verdicts: before, hoists, .. } = take plain
  var draft = drafter.with_fewer(hoisting.filter(hoists, (_, target) => not target.relies_on_named))
  restore(edit draft, keep)
  pins = pins_if_paid(drafter.original, draft) else panic("no hoist relies on a named store")

  var unasked = List<Line>()
  for index, store in draft.verdicts {
    if store.has_barrier and not before[index].has_barrier { unasked.push(store.line) }
  }

  Kept { draft, pins, restored, unasked }
}

// Gives the named stores that are bare their barriers, and returns their lines.
//
// The draft isn't analyzed again, so that no other store's reason names one of these barriers. Its
// summaries still pass the checker, since a barrier never makes less known.
fn restore(edit draft: Draft, keep: Set<Line>) -> ignorable Set<Line> {
  var restored = Set<Line>()
  for edit store in draft.verdicts {
    if store.has_barrier or not keep.has(store.line) { continue }
    store.set_barrier(edit draft.program, true)
    store.has_barrier = true
    restored.add(store.line)
  }

  restored
}

// A barrier above a loop is paid for by the stores that it was taken from. If it relies on a named
// one, other bare stores have to pay in its place, and this returns none if they don't.
fn pins_if_paid(original: Program, draft: Draft) -> List<List<Pin>>? {
  pins = hoisting.pins(original, draft.hoists)
  if draft.hoists.any(hoist => hoist.targets.any(target => target.relies_on_named)) {
    leads.paid_anywhere(pins, draft.program)
  } else {
    leads.paid_in_first_turn(pins, draft.program)
  }
}

// Whether no bare store stands for one at these lines of the original. It goes by the pins, since a
// listing that's read back has lines of its own.
pub fn is_obeyed(keep: Set<Line>, original: Program, thinned: Program, pins: [List<Pin>]) -> Bool {
  keep.is_empty() or every id, function in thinned.functions {
    every at, instruction in function.code {
      instruction.op is not :store_link(_, _, false)
        or not keep.has(original.functions[id].code[pins[id][at].at].line)
    }
  }
}

// Puts back the barriers that `--keep` asks for.
import ./hoisting { Hoist }
import ./leads
import ./matching { Pin }
import ./program { Instruction, Line, Program }

// This is the lowest line that was asked for and has no link store.
pub data NothingToKeep { line: Int }

// Checks that each line that was asked for has a link store.
pub fn store_lines(program: Program, asked: [Int]) -> Set<Line> {
  claim fails == any line in asked { not has_link_store(program, line) }
  claim if fails NothingToKeep { line: lowest } {
    asked.has(lowest)
      and not has_link_store(program, lowest)
      and every line in asked { line >= lowest or has_link_store(program, line) }
  }

  claim if succeeds {
    every line: Line { result.has(line) == asked.has(line) }
  }

  var found = Set<Line>()
  if asked.is_empty() { return found }

  wanted = Set.of(asked)
  for id, function in program.functions {
    invariant every earlier in program.functions[..id] {
      is_each_found(earlier.code, wanted, found)
    }

    for at, instruction in function.code {
      invariant every earlier in program.functions[..id] {
        is_each_found(earlier.code, wanted, found)
      }

      invariant is_each_found(function.code[..at], wanted, found)

      if instruction.op is :store_link(..) and wanted.has(instruction.line) {
        found.add(instruction.line)
      }
    }
  }

  missing = asked.filter(number => not (Line.of(number) is some(line) and found.has(line)))
  if missing.min() is some(line) { fail NothingToKeep { line } }
  found
}

spec fn has_link_store(program: Program, line: Int) -> Bool {
  any function in program.functions {
    any instruction in function.code {
      instruction.line == line and instruction.op is :store_link(..)
    }
  }
}

spec fn is_each_found(code: [Instruction], wanted: Set<Int>, found: Set<Line>) -> Bool {
  every instruction in code {
    if instruction.op is :store_link(..) and wanted.has(instruction.line) {
      found.has(instruction.line)
    }
  }
}

pub fn bare_lines(program: Program) -> Set<Line> {
  var bare = Set<Line>()
  for function in program.functions {
    for instruction in function.code {
      if instruction.op is :store_link(_, _, false) { bare.add(instruction.line) }
    }
  }

  bare
}

// Gives each store at one of these lines its barrier.
pub fn put_back(edit program: Program, keep: Set<Line>) {
  if keep.is_empty() { return }
  for edit function in program.functions {
    for edit instruction in function.code {
      if instruction.op is :store_link(place, value, false) and keep.has(instruction.line) {
        instruction.op = :store_link(place, value, has_barrier: true)
      }
    }
  }
}

// A barrier above a loop is paid for by the stores that it was taken from. If one of those is in
// `keep`, and other bare stores can pay in its place, returns the pins that show it.
pub fn repaid_pins(
  original: Program,
  thinned: Program,
  hoists: [Hoist],
  keep: Set<Line>,
) -> List<List<Pin>>? {
  if not hoists.any(hoist => hoist.targets.any(target => target.relies_on_named)) { return none }
  leads.fit(hoisting.pins(original, hoists), thinned, keep)
}

// Whether no bare store stands for one at these lines of the original. It goes by the pins, since a
// listing that's read back has lines of its own.
pub fn is_obeyed(keep: Set<Line>, original: Program, thinned: Program, pins: [List<Pin>]) -> Bool {
  keep.is_empty() or every id, function in thinned.functions {
    every at, instruction in function.code {
      instruction.op is not :store_link(_, _, false)
        or not keep.has(original.functions[id].code[pins[id][at].at].line)
    }
  }
}

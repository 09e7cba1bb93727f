// Puts back the barriers that `--keep` asks for.
import ./matching { Pin }
import ./program { Line, Program }

// This is the lowest line that was asked for and has no link store.
pub data NothingToKeep { line: Int }

// Checks that each line that was asked for has a link store.
pub fn store_lines(program: Program, asked: [Int]) -> Set<Line> {
  var found = Set<Line>()
  if asked.is_empty() { return found }

  wanted = Set.of(asked)
  for function in program.functions {
    for instruction in function.code {
      if instruction.op is :store_link(..) and wanted.has(instruction.line) {
        found.add(instruction.line)
      }
    }
  }

  missing = asked.filter(number => not (Line.of(number) is some(line) and found.has(line)))
  if missing.min() is some(line) { fail NothingToKeep { line } }
  found
}

// Returns those of these lines whose stores are bare.
pub fn bare_lines(program: Program, keep: Set<Line>) -> Set<Line> {
  var bare = Set<Line>()
  if keep.is_empty() { return bare }
  for function in program.functions {
    for instruction in function.code {
      if instruction.op is :store_link(_, _, false) and keep.has(instruction.line) {
        bare.add(instruction.line)
      }
    }
  }

  bare
}

// Gives each store at one of these lines its barrier.
pub fn put_back(edit program: Program, keep: Set<Line>) {
  if keep.is_empty() { return }
  for edit function in program.functions {
    for edit instruction in function.code {
      if instruction.op is :store_link(place, value, false) and keep.has(instruction.line) {
        instruction.op = :store_link(place, value, has_barrier: true)
      }
    }
  }
}

// Whether no bare store stands for one at these lines of the original. It goes by the pins, since a
// listing that's read back has lines of its own.
pub fn is_obeyed(keep: Set<Line>, original: Program, thinned: Program, pins: [List<Pin>]) -> Bool {
  keep.is_empty() or every id, function in thinned.functions {
    every at, instruction in function.code {
      instruction.op is not :store_link(_, _, false)
        or not keep.has(original.functions[id].code[pins[id][at].at].line)
    }
  }
}

// Puts back the barriers that `--keep` asks for.
import ./matching { Pin }
import ./program { Line, Program }

// Returns those of these lines whose stores are bare.
pub fn bare_lines(program: Program, keep: Set<Line>) -> Set<Line> {
  var bare = Set<Line>()
  if keep.is_empty() { return bare }
  for function in program.functions {
    for instruction in function.code {
      if instruction.op is :store_link(_, _, false) and keep.has(instruction.line) {
        bare.add(instruction.line)
      }
    }
  }

  bare
}

// Gives each store at one of these lines its barrier.
pub fn put_back(edit program: Program, keep: Set<Line>) {
  if keep.is_empty() { return }
  for edit function in program.functions {
    for edit instruction in function.code {
      if instruction.op is :store_link(place, value, false) and keep.has(instruction.line) {
        instruction.op = :store_link(place, value, has_barrier: true)
      }
    }
  }
}

// Whether no bare store stands for one at these lines of the original. It goes by the pins, since a
// listing that's read back has lines of its own.
pub fn is_obeyed(keep: Set<Line>, original: Program, thinned: Program, pins: [List<Pin>]) -> Bool {
  keep.is_empty() or every id, function in thinned.functions {
    every at, instruction in function.code {
      instruction.op is not :store_link(_, _, false)
        or not keep.has(original.functions[id].code[pins[id][at].at].line)
    }
  }
}

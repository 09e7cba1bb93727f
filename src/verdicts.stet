// Says of each link store whether it needs a barrier.
import ./checker { Certified }
import ./flow { Flow, Store }
import ./program { FunctionId, Line, Program, Register }

pub data Verdict {
  function: FunctionId,
  at: Size,
  line: Line,
  object: Register,
  has_barrier: Bool,
  // Whether the runtime lets this store share a barrier with others.
  can_combine: Bool,
  // What's known there, or none if no path reaches the store.
  known: Store?,
}

pub fn Verdict.stores_null(self) -> Bool { @known is some(store) and store.value.implies(:null) }

// Whether some path reaches the store with an object that may be old and not on record, and a value
// that may not be null.
pub fn Verdict.needs_barrier(self) -> Bool {
  @known is some(store) and not store.object.implies(:covered) and not @stores_null()
}

// Whether a path reaches the store, and no path needs its barrier.
pub fn Verdict.can_be_bare(self) -> Bool { @known is not none and not @needs_barrier() }

// Changes the store that this is about, in the program that was judged.
pub fn Verdict.set_barrier(self, edit program: Program, has_barrier: Bool) {
  edit op = program.functions[@function].code[@at].op
  :store_link(place, value, _) = op else panic("a verdict is about a link store")
  op = :store_link(place, value, has_barrier)
}

// Returns a verdict for each link store, in the order of the program's text.
pub fn judge(program: Program, flow: Flow) -> List<Verdict> {
  var found = List<Verdict>()
  for id, function in program.functions {
    for at, instruction in function.code {
      :store_link(place, _, has_barrier) = instruction.op else continue
      found.push(Verdict {
        function: FunctionId(id),
        at,
        line: instruction.line,
        object: place.object,
        has_barrier,
        can_combine: program.runtime.barrier.combines(place),
        known: flow.store_at(id, at),
      })
    }
  }

  found
}

// These bare stores need their barriers, or can't be checked because no path reaches them.
pub data Unsafe { verdicts: List<Verdict> }

pub fn verify(take program: Program) -> Certified {
  flow = Flow.of(program)
  unsafe =
    judge(program, flow).filter(verdict => not verdict.has_barrier and not verdict.can_be_bare())
  if not unsafe.is_empty() { fail Unsafe { verdicts: unsafe } }
  summaries = flow.summaries(program)
  Certified.of(program, summaries) else panic("the checker disagrees with the analysis")
}

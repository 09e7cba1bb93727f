// Decides which barriers go and which are added, as if there were no `--keep`. Nothing here is
// trusted: thinning.stet has the result checked.
import ./facts { Summary }
import ./flow { Flow }
import ./hoisting { Addition, Hoist }
import ./program { Line, Program }
import ./verdicts { Verdict, judge }

// A thinned program that hasn't been checked yet, and what the analysis says of it.
pub data Draft {
  program: Program,
  summaries: List<Summary>,
  // Every draft of an original has a verdict for each of its link stores, in the same order.
  verdicts: List<Verdict>,
  additions: List<Addition>,
  hoists: List<Hoist>,
}

pub type Drafter { pub readonly original: read Program, null_stores: List<Verdict> }

pub fn Drafter.new(original: Program) -> Drafter {
  null_stores = judge(original, Flow.of(original)).filter(verdict => verdict.stores_null())
  Drafter { original, null_stores }
}

// Returns the draft with every hoist that's worth having. `keep` only marks their targets.
pub fn Drafter.plain(self, keep: Set<Line>) -> Draft {
  base = @base()
  found = hoisting.find(base, keep)
  @draft(base, found)
}

// Returns a draft with just these hoists, which are some of the plain draft's.
pub fn Drafter.with_fewer(self, hoists: [Hoist]) -> Draft {
  draft = @draft(@base(), hoists)
  if draft.hoists != hoists { panic("fewer barriers can't cover more") }
  draft
}

// A store of null loses its barrier first, so that no other store comes to rely on that barrier.
fn Drafter.base(self) -> Program {
  var program = copy @original
  for store in @null_stores { store.set_barrier(edit program, false) }
  program
}

fn Drafter.draft(self, take base: Program, proposed: [Hoist]) -> Draft {
  var hoisted = Hoisted(base, proposed)

  // The barrier above one loop may cover the object of another, such as one in a function it calls.
  // The second then records nothing new, so the others' reasons are still true without it.
  hoists = hoisting.without_covered(proposed, hoisted.flow)
  additions = hoisting.additions(hoists, hoisted.flow)
  if hoists != proposed { hoisted = Hoisted(@base(), hoists) }
  program = hoisted.without_needless_barriers()

  // The finished program is analyzed afresh, so that no reason names a barrier that has gone.
  flow = Flow.of(program)
  Draft {
    summaries: flow.summaries(program),
    verdicts: judge(program, flow),
    program,
    additions,
    hoists,
  }
}

// A program with barriers above its loops, and the flow of just that program.
type Hoisted { program: Program, flow: Flow }

fn Hoisted.new(take base: Program, hoists: [Hoist]) -> Hoisted {
  hoisting.insert(edit base, hoists)
  Hoisted { flow: Flow.of(base), program: base }
}

fn Hoisted.without_needless_barriers(take self) -> Program {
  for store in judge(@program, @flow) {
    if store.can_be_bare() { store.set_barrier(edit @program, false) }
  }

  @program
}

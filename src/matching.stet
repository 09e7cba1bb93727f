// Decides whether a thinned program is still the original but for its barriers, and pays for no
// more of them. It trusts nothing in the pins, and calls none of the thinning: it checks that each
// instruction leads from one pin to the next.
import ./program { Function, LabelId, Op, Program }

// How a run of the original stands when the thinned function is about to run some instruction.
pub data Pin {
  // The original's position.
  at: Size,
  // This call's share of a limit on how many more barriers the thinned run has paid for than the
  // original. A caller hands over the lead of the function's first pin, and gets nothing back.
  lead: i32 = 0,
  // Whether the original is at a loop's label, and the test below that is known not to jump.
  is_tested: Bool = false,
}

// Each function has a pin for each of its thinned instructions. Lines aren't compared.
pub fn is_matched(original: Program, thinned: Program, pins: [List<Pin>]) -> Bool {
  thinned.runtime == original.runtime
    and thinned.records == original.records
    and thinned.functions.size == original.functions.size
    and pins.size == original.functions.size
    and every id, function in original.functions {
      Match {
        original: function,
        thinned: thinned.functions[id],
        pins: pins[id],
        all_pins: pins,
      }.is_whole()
    }
}

type Match { original: read Function, thinned: read Function, pins: [Pin], all_pins: [List<Pin>] }

fn Match.is_whole(self) -> Bool {
  have_same_heading(@original, @thinned)
    and @original.code.all(instruction => not instruction.op.is_thinned())
    and @pins.size == @thinned.code.size
    and @pins.first() is some(first)
    and @leads_to(0, Pin { at: 0, lead: if @original.linkage == :entry { 0 } else { first.lead } })
    and every at, pin in @pins { @is_step(at, pin) }
}

fn have_same_heading(a: Function, b: Function) -> Bool {
  a.name == b.name
    and a.linkage == b.linkage
    and a.parameters == b.parameters
    and a.result == b.result
    and a.link_names == b.link_names
    and a.number_count == b.number_count
}

// Whether each way on from the thinned instruction at this position is one that the original takes.
fn Match.is_step(self, at: Size, pin: Pin) -> Bool {
  op = @thinned.code[at].op
  theirs = op_at(@original, pin.at) else return false
  next = Pin { at: pin.at + 1, lead: pin.lead }
  match op {
    // The original waits while a barrier above a loop runs.
    :barrier(_) => @leads_to(at + 1, Pin { ..pin, lead: pin.lead + 1 })
    // This is a copy of the loop's test.
    :branch(_, exit) if theirs is :label(_) => op_at(@original, next.at) == op
      and @jumps_alike(at, exit, next)
      and @leads_to(at + 1, Pin { ..pin, is_tested: true })
    // So neither can leave the loop before its first turn.
    :label(_) if pin.is_tested => op == theirs
      and op_at(@thinned, at + 1) == op_at(@original, next.at)
      and @leads_to(at + 2, Pin { ..next, at: next.at + 1 })
    // A barrier that's gone pays for one that was added, or that will be.
    :store_link(place, value, false) => theirs == :store_link(place, value, has_barrier: true)
      and @leads_to(at + 1, Pin { ..next, lead: pin.lead - 1 })
    :jump(label) => op == theirs and @jumps_alike(at, label, pin)
    :branch(_, label) => op == theirs and @jumps_alike(at, label, pin) and @leads_to(at + 1, next)
    :call(call) => op == theirs
      and @all_pins.get(call.callee)?.first() is some(first)
      and @leads_to(at + 1, Pin { ..next, lead: pin.lead - first.lead })
    :leave(_) => op == theirs and pin.lead <= 0
    else => op == theirs and @leads_to(at + 1, next)
  }
}

// A backward jump uses fuel, so the two have to agree on that too.
fn Match.jumps_alike(self, at: Size, label: LabelId, from: Pin) -> Bool {
  ours = @thinned.labels.get(label) else return false
  theirs = @original.labels.get(label) else return false
  (ours < at) == (theirs < from.at) and @leads_to(ours + 1, Pin { at: theirs + 1, lead: from.lead })
}

// Whether what's true on arriving at a thinned position is enough for the pin there.
fn Match.leads_to(self, at: Int, arriving: Pin) -> Bool {
  pin = @pins.get(at) else return false
  pin.at == arriving.at and pin.lead >= arriving.lead and (arriving.is_tested or not pin.is_tested)
}

pub fn op_at(function: Function, at: Int) -> read Op? { function.code.get(at)?.op }

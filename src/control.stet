// Where control can go next within a function. The checkers and the slow models spell this out for
// themselves, so that a mistake here can't get past them.
import ./program { Function }

// The positions that can come just after an instruction. A call is taken to return, and a branch to
// go both ways.
pub data Ways {
  // The label that it jumps or branches to.
  jump: Size? = none,
  // The next line, if it runs on into that.
  below: Size? = none,
}

// It's inline because some passes ask this of each line many times over.
pub inline fn Ways.of(function: Function, at: Size) -> Ways {
  match function.code[at].op {
    :leave(_) => Ways {}
    :jump(label) => Ways { jump: function.labels[label] }
    :branch(_, label) => Ways { jump: function.labels[label], below: at + 1 }
    else => Ways { below: at + 1 }
  }
}

pub inline fn Ways.for_each(self, visit: fn(Size)) {
  if @jump is some(next) { visit(next) }
  if @below is some(next) { visit(next) }
}

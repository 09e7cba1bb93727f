// Works out which functions might collect, directly or through the functions that they call.
import bitset { BitSet }
import ./control { Ways }
import ./program { Function, FunctionId, Op, Program }

// A poll, or an allocation that may collect.
pub data Point { function: FunctionId, at: Size }

pub type Collecting {
  // For each function that might collect, the point that it reaches in the fewest calls.
  points: List<Point?>,
}

pub fn Collecting.of(program: Program) -> Collecting {
  var points = List<Point?>(), queue = Deque<Int>()
  var callers = List.filled(program.functions.size, List<Int>())
  for id, function in program.functions {
    reached = reached_positions(function)
    own = reached.first_where(at => is_collection_point(function.code[at].op))
    points.push(own.map(at => Point { function: FunctionId(id), at }))
    if own is not none { queue.push_back(id) }
    for at in reached {
      if function.code[at].op is :call(call) { callers[call.callee].push(id) }
    }
  }

  while queue.pop_front() is some(callee) {
    for caller in callers[callee] {
      if points[caller] is none {
        points[caller] = points[callee]
        queue.push_back(caller)
      }
    }
  }

  Collecting { points }
}

// Returns, in order, the positions that some path from the function's start reaches.
fn reached_positions(function: Function) -> List<Size> {
  var reached = BitSet.new(), waiting: List<Size> = [0]
  while waiting.pop() is some(at) {
    if not reached.add(at) { continue }
    Ways.of(function, at).for_each(next => waiting.push(next))
  }

  reached.list()
}

fn is_collection_point(op: Op) -> Bool { op is :poll | :allocate(_, _, true) }

pub fn Collecting.point_of(self, id: FunctionId) -> Point? { @points[id] }

pub fn Collecting.function_might(self, id: FunctionId) -> Bool { @points[id] is not none }

pub fn Collecting.op_might(self, op: Op) -> Bool {
  if op is :call(call) { @function_might(call.callee) } else { is_collection_point(op) }
}

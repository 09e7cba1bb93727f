// Works out which functions might collect, directly or through the functions that they call.
import ./program { FunctionId, Instruction, Op, Program }

pub type Collecting {
  // For each function that might collect, the position of an instruction that's nearest to doing
  // so.
  witnesses: List<Size?>,
}

pub fn Collecting.of(program: Program) -> Collecting {
  var witnesses = List<Size?>(), queue = Deque<Int>()
  var call_sites = List.filled(program.functions.size, List<(Int, Size)>())
  for id, function in program.functions {
    witnesses.push(function.code.find_where(instruction => is_collection_point(instruction.op)))
    if witnesses[id] is not none { queue.push_back(id) }
    for at, instruction in function.code {
      if instruction.op is :call(call) { call_sites[call.callee].push((id, at)) }
    }
  }

  while queue.pop_front() is some(callee) {
    for (caller, at) in call_sites[callee] {
      if witnesses[caller] is none {
        witnesses[caller] = at
        queue.push_back(caller)
      }
    }
  }

  Collecting { witnesses }
}

fn is_collection_point(op: Op) -> Bool { op is :poll | :allocate(_, _, true) }

pub fn Collecting.function_might(self, id: FunctionId) -> Bool { @witnesses[id] is not none }

pub fn Collecting.op_might(self, op: Op) -> Bool {
  if op is :call(call) { @function_might(call.callee) } else { is_collection_point(op) }
}

// Returns an instruction that shows why a function might collect. If it's a call, then that
// callee's witness is one call nearer to a collection.
pub fn Collecting.witness(self, program: Program, id: FunctionId) -> read Instruction? {
  program.functions[id].code[try @witnesses[id]]
}

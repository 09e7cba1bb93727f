// A slow model for the tests of explanations. It finds every cause that a reason could truly give,
// by following a link backward along each path. It shares no code with the analysis, and unlike
// that, it can match each return with its call.
import ./program { FunctionId, Line, Op, Place, Program, RecordId, Register }

// The moment just before an instruction.
pub data Point { function: FunctionId, at: Size }

pub type Event =
  | null
  | made(Line)  // It was born young.
  | born_old(Line)
  | loaded(Line)
  | outside(FunctionId)
  | barrier(Line)

// What lies between an event and the point that's asked about, on one path.
pub data Since {
  first_collection: Line? = none,
  // Whether the link has had a barrier, with nothing after it that might collect.
  is_covered: Bool = false,
}

pub data Cause { event: Event, since: Since }

pub type Model { program: read Program, reached: Set<Point> }

pub fn Model.new(program: Program) -> Model {
  var reached = Set<Point>(), waiting = List<Point>()
  for id, function in program.functions {
    if function.linkage == :entry { waiting.push(Point { function: FunctionId(id), at: 0 }) }
  }

  while waiting.pop() is some(point) {
    if reached.has(point) { continue }
    reached.add(point)
    function = program.functions[point.function]
    op = function.code[point.at].op
    if op is :call(call) { waiting.push(Point { function: call.callee, at: 0 }) }
    if op is :jump(to) | :branch(_, to) { waiting.push(Point { ..point, at: function.labels[to] }) }
    if op is not :jump(_) | :leave(_) { waiting.push(Point { ..point, at: point.at + 1 }) }
  }

  Model { program, reached }
}

pub fn Model.is_reached(self, point: Point) -> Bool { @reached.has(point) }

pub fn Model.op(self, point: Point) -> read Op {
  @program.functions[point.function].code[point.at].op
}

pub fn Model.line(self, point: Point) -> Line {
  @program.functions[point.function].code[point.at].line
}

fn Model.birth(self, record: RecordId, line: Line) -> Event {
  slots = @program.records[record].fields.sum(field => Int(field.table_size else 1))
  if @program.runtime.large is some(limit) and slots >= limit {
    :born_old(line)
  } else {
    :made(line)
  }
}

// Whether the barrier of a store, or a `barrier`, is one that several stores can share.
fn Model.is_shared(self, op: Op) -> Bool {
  kind = @program.runtime.barrier
  :store_link(place, _, _) = op else return kind != :slot
  is_plain = @program.records[place.record].fields.any(
    field => field.first_slot == place.first_slot and field.table_size is none
  )
  kind == :object or (kind == :card and is_plain)
}

// Returns each poll, and each allocation that may collect, that an instruction is or may call.
// One that no path reaches can't collect.
pub fn Model.collections_in(self, point: Point) -> List<Point> {
  var points: List<Point> = [point], called = Set<FunctionId>(), done = 0
  while points.get(done) is some(next) {
    done += 1
    :call(call) = @op(next) else continue
    if called.has(call.callee) { continue }
    called.add(call.callee)
    for at in 0..@program.functions[call.callee].code.size {
      inner = Point { function: call.callee, at }
      if @is_reached(inner) { points.push(inner) }
    }
  }

  points.filter(each => @op(each) is :poll | :allocate(_, _, true))
}

// A function that the search has entered backward, by its returns.
data Visit { callee: FunctionId, since: Since }

// The link that's being followed is in this register, at this point.
data Spot { point: Point, register: Register, since: Since = Since {}, visit: Visit? = none }

type Search {
  model: read Model,
  mixes_callers: Bool,
  sees_barriers: Bool,
  causes: Set<Cause> = Set(),
  seen: Set<Spot> = Set(),
  waiting: List<Spot> = [],
  // For each visit, the calls that began it, and the spots where it has got back to a parameter.
  calls: Map<Visit, List<Spot>> = Map(),
  parameters: Map<Visit, List<Spot>> = Map(),
}

// With `mixes_callers`, a function may return what any of its callers passed. At a store that
// no other's barrier can cover, the causes are as if no barrier had run.
pub fn Model.causes(
  self,
  point: Point,
  register: Register,
  mixes_callers: Bool = false,
) -> Set<Cause> {
  var search = Search { model: self, mixes_callers, sees_barriers: @is_shared(@op(point)) }
  search.add(Spot { point, register })
  while search.waiting.pop() is some(spot) { search.go_back_from(spot) }
  search.causes
}

fn Search.add(edit self, spot: Spot) {
  if @seen.has(spot) or not @model.is_reached(spot.point) { return }
  @seen.add(spot)
  @waiting.push(spot)
}

fn Search.note(edit self, event: Event, spot: Spot) {
  @causes.add(Cause { event, since: spot.since })
}

fn Search.go_back_from(edit self, spot: Spot) {
  function = @model.program.functions[spot.point.function]
  if @model.op(spot.point) is :label(label) {
    for at, instruction in function.code {
      if instruction.op is :jump(to) | :branch(_, to) and to == label {
        @add(Spot { ..spot, point: Point { ..spot.point, at } })
      }
    }
  }

  if spot.point.at == 0 { return @go_to_callers(spot) }
  above = Point { ..spot.point, at: spot.point.at - 1 }
  if @model.is_reached(above) { @undo(Spot { ..spot, point: above }) }
}

// The spot's point is that of an instruction, and the rest is as it was just after that.
fn Search.undo(edit self, after: Spot) {
  line = @model.line(after.point)
  var before = after
  match @model.op(after.point) {
    :jump(_) | :leave(_) => return
    :allocate(to, record, _) if to == after.register =>
      return @note(@model.birth(record, line), after)
    :load_link(to, _) if to == after.register => return @note(:loaded(line), after)
    :call(call) if call.destination == :link(after.register) =>
      return @go_to_returns(call.callee, after)
    :move_link(to, from) if to == after.register => before.register = from
    :barrier(object) | :store_link(Place { object, .. }, _, true)
        if object == after.register
          and @sees_barriers
          and @model.is_shared(@model.op(after.point)) => {
      @note(:barrier(line), after)
      if after.since.first_collection is none { before.since.is_covered = true }
    }
    else => if not @model.collections_in(after.point).is_empty() {
      before.since.first_collection = line
    }
  }

  @add(before)
}

fn Search.go_to_returns(edit self, callee: FunctionId, call: Spot) {
  visit = Visit { callee, since: call.since }
  @calls.get_or_insert(visit, []).push(call)
  for parameter in copy @parameters.get_or_insert(visit, []) { @go_to_argument(call, parameter) }
  for at, instruction in @model.program.functions[callee].code {
    :leave(some(:link(register))) = instruction.op else continue
    @add(Spot {
      point: Point { function: callee, at },
      register,
      since: call.since,
      visit: if @mixes_callers { none } else { visit },
    })
  }
}

fn Search.go_to_callers(edit self, start: Spot) {
  id = start.point.function
  function = @model.program.functions[id]
  if not 1 <= start.register <= function.parameters.count(kind => kind == :link) {
    return @note(:null, start)
  }

  if start.visit is some(visit) {
    @parameters.get_or_insert(visit, []).push(start)
    for call in copy @calls[visit] { @go_to_argument(call, start) }
    return
  }

  if function.linkage == :entry { @note(:outside(id), start) }
  for point in @model.reached {
    if @model.op(point) is :call(call) and call.callee == id {
      @go_to_argument(Spot { ..start, point }, start)
    }
  }
}

fn Search.go_to_argument(edit self, caller: Spot, parameter: Spot) {
  :call(call) = @model.op(caller.point) else panic("a caller is at a call")
  @add(Spot { ..caller, register: call.links[parameter.register - 1], since: parameter.since })
}

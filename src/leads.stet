// Works out whether a thinned program's bare stores pay for its added barriers, across branches,
// loops and calls. A path's lead is how many more barriers it has run than the original's has.
//
// There are two ways to find the leads. Usually each barrier above a loop is paid for in that
// loop's first turn, so `paid_in_first_turn` only has to look there, and can't fail. Once `--keep`
// has taken a store that paid, any other may pay in its place, or none. `paid_anywhere` decides
// that. It could do the first job too, but it searches the whole program, which would slow every
// thinning.
import bitset { BitSet }
import graph { Graph }
import ./control { Ways }
import ./matching { Pin }
import ./program { Function, Program }

// Gives the pins their leads, by following each path from an added barrier until it's even again.
// Every path has to get even within the function.
pub fn paid_in_first_turn(take pins: List<List<Pin>>, program: Program) -> List<List<Pin>> {
  for id, function in program.functions { follow_barriers(edit pins[id], function) }
  pins
}

fn follow_barriers(edit pins: [Pin], function: Function) {
  var stale = BitSet.new(), done: Size = 0
  for at, instruction in function.code {
    if instruction.op is :barrier(_) { stale.add(at) }
  }

  while (stale.first_from(done) else stale.first_from(0)) is some(at) {
    stale.remove(at)
    done = at
    op = function.code[at].op
    lead = pins[at].lead + i32(op is :barrier(_)) - i32(op is :store_link(_, _, false))
    ways = ways_on(function, at, pins[at])
    ways.for_each(next => {
      if lead > pins[next].lead {
        pins[next].lead = lead
        stale.add(next)
      }
    })
  }
}

// Only a path that runs into a loop's label has been past the barriers and the test above it. So a
// jump lands below its label, and that path skips the loop's own test if the copy didn't jump.
fn ways_on(function: Function, at: Size, pin: Pin) -> Ways {
  if pin.is_tested and function.code[at].op is :label(_) { return Ways { below: at + 2 } }
  ways = Ways.of(function, at)
  Ways { ..ways, jump: ways.jump.map(label => label + 1) }
}

// Gives the pins their leads. Returns none if main or an entry can return with a lead above 0, or
// if one can grow without limit.
pub fn paid_anywhere(take pins: List<List<Pin>>, program: Program) -> List<List<Pin>>? {
  paths = Paths.of(program, pins)
  greatest = greatest_leads(paths) catch Unpaid(_) { return none }

  // The checker wants each function to return with no lead, and its caller to make up for that.
  for id, function in program.functions {
    at_return = greatest[paths.starts[id + 1] - 1]
    if function.linkage == :entry and at_return > 0 { return none }
    for at, edit pin in pins[id] { pin.lead = greatest[paths.starts[id] + at] - at_return }
  }

  pins
}

// No lead or saving is counted past this, so that the checker's sums fit in a pin.
const max_lead: i32 = 1 << 29

// Going back at once settles a small cycle before its leads are passed on. This stops one that
// gains on each turn from holding up the rest.
const visits_per_round = 3

type Unpaid {}

// What a path does to its lead as it leaves a node.
type Step =
  | add(i32)
  | call(callee_end: Size)
  | end  // The function has returned, and the node's edges lead to its calls.

// A graph of the whole program. Each function has a node for each position, and then one for its
// end.
type Paths { edges: Graph, steps: List<Step>, starts: List<Size> }

fn Paths.of(program: Program, pins: [List<Pin>]) -> Paths {
  var starts: List<Size> = [0], edges = List<(Int, Int)>(), steps = List<Step>()
  for id, function in program.functions { starts.push(starts[id] + function.code.size + 1) }
  for id, function in program.functions {
    for at, instruction in function.code {
      node = starts[id] + at
      step: Step = match instruction.op {
        :barrier(_) => :add(1)
        :store_link(_, _, false) => :add(-1)
        :call(call) => :call(starts[call.callee + 1] - 1)
        else => :add(0)
      }

      steps.push(step)
      if step is :call(callee_end) { edges.push((callee_end, node)) }
      if instruction.op is :leave(_) { edges.push((node, starts[id + 1] - 1)) }
      ways_on(function, at, pins[id][at]).for_each(next => edges.push((node, starts[id] + next)))
    }

    steps.push(:end)
  }

  linked = Graph.from_edges(steps.size, edges) else panic("each edge is between two nodes")
  Paths { edges: linked, steps, starts }
}

type Leads {
  paths: read Paths,
  // For each node, the greatest lead of a path to it from its function's start, and the node before
  // it on that path.
  greatest: List<i32>,
  causes: List<u32?>,
  // The nodes in the order that they're visited, and each one's rank in that.
  order: [u32],
  ranks: List<Size>,
  // The ranks of the nodes that have to be visited again. None is below `lowest`.
  stale: BitSet = BitSet.new(),
  lowest: Size = 0,
  // By rank.
  visits: List<Int>,
}

// Returns the nodes in the order to visit them, whatever order they're written in. The members of a
// group lead to each other, and come after all else that leads to them. Among them, a node comes
// after those that lead to it without going round a cycle, and as soon after as it can.
fn Paths.order(self, groups: [u32]) -> List<u32> {
  // allow(slow-guard): it looks at each node once, as the search does.
  var order = @edges.postorder(List.filled_by(@steps.size, node => node))
  var depths = List.filled(@steps.size, 0), is_placed = List.filled(@steps.size, false)
  for node in reverse order {
    is_placed[node] = true
    for next in @edges.successors(node) {
      if not is_placed[next] { depths[next] = max(depths[next], depths[node] + 1) }
    }
  }

  // A group has a higher number than those that it leads to. No depth reaches the count of nodes,
  // so a depth only decides within a group.
  order.sort_by_int(node => depths[node] - Int(groups[node]) * @steps.size)
  order
}

fn greatest_leads(paths: Paths) -> List<i32> {
  count = paths.steps.size
  groups = paths.edges.strongly_connected_components().labels
  order = paths.order(groups)
  var leads = Leads {
    paths,
    greatest: List.filled(count, -max_lead),
    causes: List.filled(count, none),
    order,
    ranks: List.filled(count, 0),
    visits: List.filled(count, 0),
  }

  for start in paths.starts[..paths.starts.size - 1] { leads.greatest[start] = 0 }
  for rank, node in order { leads.ranks[node] = rank }
  _ = leads.stale.add_range(0, count)

  var done: Size = 0
  for group in order.chunks_by(node => groups[node]) {
    leads.settle(done, done + group.size)
    done += group.size
  }

  leads.greatest
}

// Visits the nodes of these ranks until none has a greater lead to pass on. A search for a cycle
// can cost far more than a round does, so there's only one each time that their count doubles.
fn Leads.settle(edit self, first: Size, end: Size) {
  var round = 1, next_search = 1, put_off: List<Size> = []
  loop {
    @lowest = first
    while @stale.first_from(@lowest) is some(rank) and rank < end {
      @stale.remove(rank)
      @lowest = rank
      if @visits[rank] < round * visits_per_round { @visit(rank) } else { put_off.push(rank) }
    }

    if put_off.is_empty() { return }
    if round == next_search {
      if @has_gaining_cycle(first, end) { fail Unpaid {} }
      next_search *= 2
    }

    while put_off.pop() is some(rank) { @stale.add(rank) }
    round += 1
  }
}

fn Leads.mark_stale(edit self, node: u32) {
  @stale.add(@ranks[node])
  @lowest = min(@lowest, @ranks[node])
}

fn Leads.visit(edit self, rank: Size) {
  @visits[rank] += 1
  node = @order[rank]
  successors = @paths.edges.successors(node)
  lead = @greatest[node] + match @paths.steps[node] {
    :add(cost) => cost
    :call(callee_end) => @greatest[callee_end]
    :end => {
      for call in successors { @mark_stale(call) }
      return
    }
  }

  if lead > max_lead { fail Unpaid {} }
  for next in successors {
    if lead > @greatest[next] {
      @greatest[next] = lead
      @causes[next] = node
      @mark_stale(next)
    }
  }
}

// Whether a node of these ranks got its lead from itself, by a loop or a recursion. A lead is only
// passed on if it's greater, so then it has gained by going round, and can do so without limit.
fn Leads.has_gaining_cycle(self, first: Size, end: Size) -> Bool {
  sources = Graph.of(@order[first..end], (edit edges, node) => {
    cause = @causes[node] else return
    if @ranks[cause] >= first { edges.add(@ranks[cause] - first) }
    if @paths.steps[cause] is :call(callee_end) and @ranks[callee_end] >= first {
      edges.add(@ranks[callee_end] - first)
    }
  })

  _ = sources.reverse_toposort() catch _ { return true }
  false
}

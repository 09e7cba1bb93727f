// Finds a function's loops by its paths, wherever their blocks are written.
//
// A loop has a label at its top. Its lines are those that can only be reached through that label,
// and can lead back to it without leaving them. So the code that it exits to isn't among them.
import graph { Dominators, Graph, UnionFind }
import ./collecting { Collecting }
import ./control { Ways }
import ./program { Function, Register }

// Each position has a rank, such that a loop's ranks are consecutive. That makes a question about a
// loop quick to answer, however many others are nested in it.
pub type Loops {
  // Each comes before the loops that are inside it.
  pub readonly all: List<Loop> = [],
  ranks: List<Size>,
  // These are sorted, and hold the ranks of the lines that might collect or that set a register.
  collections: List<Size> = [],
  writes: List<(Register, Size)> = [],
}

pub data Loop {
  // The position of its label.
  top: Size,
  span: Span,
  // Whether something outside it jumps to its label, instead of running into that.
  is_jumped_into: Bool,
}

// The ranks of a loop's lines run from `first`, which is its label's, up to just before `end`.
pub data Span { first: Size, end: Size }

fn Span.has(self, rank: Size) -> Bool { @first <= rank < @end }

pub fn Loops.of(function: Function, collecting: Collecting) -> Loops {
  nest = Nest.of(function)
  var loops = Loops { ranks: nest.ranks() }
  for top in nest.order {
    if nest.sizes[top] > 1 { loops.add_loop(function, nest, top) }
  }

  loops.all.sort_by_int(found => found.span.first)
  loops.rank_unreached(function, nest)
  for at, instruction in function.code {
    if collecting.op_might(instruction.op) { loops.collections.push(loops.ranks[at]) }
    if instruction.op.link_set() is some(register) {
      loops.writes.push((register, loops.ranks[at]))
    }
  }

  loops.collections.sort()
  loops.writes.sort()
  loops
}

// Within a loop, a line ranks below those that it leads to, unless that's by going round a cycle.
pub fn Loops.rank_of(self, at: Size) -> Size { @ranks[at] }

pub fn Loops.is_inside(self, at: Size, body: Loop) -> Bool { body.span.has(@ranks[at]) }

pub fn Loops.might_collect(self, body: Loop) -> Bool {
  next = @collections.partition_point(rank => rank < body.span.first)
  @collections.get(next) is some(rank) and rank < body.span.end
}

pub fn Loops.sets(self, body: Loop, register: Register) -> Bool {
  next = @writes.partition_point(write => write < (register, body.span.first))
  @writes.get(next) is some(write) and write < (register, body.span.end)
}

fn Loops.add_loop(edit self, function: Function, nest: Nest, top: Size) {
  is_jumped_into = nest.sources.successors(top).any(
    from => nest.is_reached(from)
      and not nest.dominators.dominates(top, from)
      and Ways.of(function, from).jump == top
  )

  @all.push(Loop { top, span: @span_from(nest, top), is_jumped_into })
}

// For a position that isn't the top of a loop, the span has just its own rank.
fn Loops.span_from(self, nest: Nest, top: Size) -> Span {
  Span { first: @ranks[top], end: @ranks[top] + nest.sizes[top] }
}

// Lines that no path reaches are a loop's if they run into one of its lines, or lie between two.
// They share a rank with that line, or with the label of the innermost such loop.
fn Loops.rank_unreached(edit self, function: Function, nest: Nest) {
  var start: Size = 0
  for below in 0..function.code.size {
    if not nest.is_reached(below) { continue }
    if start < below {
      var host = below
      if Ways.of(function, below - 1).below is none {
        // Go out from the line below them, to the first loop that also has the line above.
        while not @span_from(nest, host).has(@ranks[start - 1]) { host = nest.owners[host] }
      }

      for at in start..below { @ranks[at] = @ranks[host] }
    }

    start = below + 1
  }
}

// How the positions that a path reaches are nested. One more position, past the end of the code,
// stands for the whole function.
type Nest {
  // Its edges lead from each position to those that can come just before it.
  sources: Graph,
  dominators: Dominators,
  // Each comes after all that dominate it.
  order: List<u32>,
  // The label of the innermost loop that's around each position, other than that label's own.
  owners: List<Size>,
  // How many positions a label's loop has. For any other, it's 1.
  sizes: List<Size>,
}

fn Nest.of(function: Function) -> Nest {
  whole = function.code.size
  paths = Graph.filled_by(whole, (edit edges, at) => {
    Ways.of(function, at).for_each(next => edges.add(next))
  })

  var nest = Nest {
    sources: paths.reversed(),
    dominators: paths.dominators(0),
    order: paths.postorder([0]).reversed(),
    owners: List.filled(whole, whole),
    sizes: List.filled(whole + 1, 1),
  }

  nest.gather()
  nest.sizes[whole] += nest.order.size
  nest
}

fn Nest.is_reached(self, at: Size) -> Bool { @dominators.dominates(0, at) }

// Walks back from each loop's ends to its label, inner loops first. A loop that's done is merged
// into its label's place in the order, so that the loops around it pass it in one step.
fn Nest.gather(edit self) {
  var places: List<Size> = List.filled(@owners.size, 0)
  for place, at in @order { places[at] = place }

  var merged = UnionFind.new(), waiting = List<u32>()
  for place, top in reverse @order {
    for from in @sources.successors(top) {
      if @dominators.dominates(top, from) { waiting.push(from) }
    }

    while waiting.pop() is some(at) {
      if not @is_reached(at) { continue }
      member = @order[merged.find(places[at])]
      if not merged.union(place, places[member]) { continue }
      @owners[member] = top
      @sizes[top] += @sizes[member]
      waiting.extend(@sources.successors(member))
    }
  }
}

// The whole function has rank 0, and so for now does each position that no path reaches.
fn Nest.ranks(self) -> List<Size> {
  var ranks: List<Size> = List.filled(@sizes.size, 0)
  var next: List<Size> = List.filled(@sizes.size, 1)
  for at in @order {
    ranks[at] = next[@owners[at]]
    next[@owners[at]] += @sizes[at]
    next[at] = ranks[at] + 1
  }

  ranks
}

// Reads each row that `explain` prints for a random program, as a user would, and checks that it's
// true of the thinned program.
import ./causes { Cause, Event, Model, Point, Since }
import ./explanation
import ./parser
import ./program { FunctionId, Line, Program, Register, Runtime }
import ./samples
import ./thinning

const hedge = " (perhaps for another caller of a function that returned it)"

type Reader { program: read Program, model: Model, keep: Set<Line> }

// Returns the instructions of a line. A loop's label shares its line with the barriers above it.
fn Reader.points_at(self, line: Str) -> List<Point> {
  var points = List<Point>()
  for id, function in @program.functions {
    for at, instruction in function.code {
      if instruction.line == line_of(line) { points.push(Point { function: FunctionId(id), at }) }
    }
  }

  points
}

fn Reader.name_at(self, point: Point) -> Str { @program.functions[point.function].name }

fn line_of(word: Str) -> Line { u32(word.to_int() else panic("a line is a number")) }

// Returns the link store or the barrier that a row is about, and that instruction's object.
fn Reader.subject_of(self, words: [Str]) -> (Point, Register) {
  for point in @points_at(words[0]) {
    expect @name_at(point) == words[1]
    names = @program.functions[point.function].link_names[..]
    match @program.functions[point.function].code[point.at].op {
      :barrier(object) if words[2] == "added" and names[object] == words[8] =>
        return (point, object)
      :store_link(place, _, has_barrier) if words[2] != "added" => {
        expect has_barrier == (words[2] == "kept")
        return (point, place.object)
      }
      else => {}
    }
  }

  panic("the thinned program has nothing for this row")
}

// Checks a row, and returns its instruction and the kind of reason that it gives.
fn Reader.check_row(self, row: Str) -> (Point, Text) {
  plain = row.trim_suffix(hedge).replace(",", "")
  words = plain.words().list()
  (point, object) = @subject_of(words)
  fate = words[2]
  reason = if fate == "added" { words[8..] } else { words[3..] }
  if reason.join(" ") == "no path from main or an entry reaches it" {
    expect fate == "kept" and not @model.is_reached(point)
    return (point, "unreached")
  }

  expect @model.is_reached(point)
  if reason.join(" ") == "--keep asks for it" {
    expect fate == "kept" and @keep.has(line_of(words[0]))
    return (point, "asked for")
  }

  if reason.join(" ") == "it only ever stores null" {
    :store_link(_, value, _) = @model.op(point) else panic("only a store has a value")
    expect fate == "dropped" and is_always_null(@model.causes(point, value))
    return (point, "stores null")
  }

  expect reason[0] == @program.functions[point.function].link_names[object]
  is_hedged = row.ends_with(hedge)
  kind = @check_cause(fate, reason[1..], @model.causes(point, object, mixes_callers: is_hedged))
  (point, if is_hedged { "hedged" } else { kind })
}

// A barrier only goes for what's true on every path. The line that's named is from some path.
fn Reader.check_cause(self, fate: Str, reason: [Str], causes: Set<Cause>) -> Text {
  origins = causes.filter(cause => cause.event is not :barrier(_))
  exposed = causes.filter(cause => not cause.since.is_covered)
  match reason {
    ["is", "always", "null", ..] => {
      expect fate == "dropped" and is_always_null(causes)
      return "null"
    }
    ["is", "still", "young", "from", "line", line] => {
      expect fate == "dropped" and origins.all(cause => is_null_or_young(cause))
      expect causes.any(cause => cause.event == :made(line_of(line)))
      return "young"
    }
    ["is", "covered", "by", "the", "barrier", ..] => {
      line = reason[reason.size - 1]
      is_above = reason[5..8] == ["above", "the", "loop"]
      expect fate == "combined"
      expect origins.all(cause => is_null_or_young(cause) or cause.since.is_covered)
      expect causes.has(Cause { event: :barrier(line_of(line)), since: Since {} })
      expect @points_at(line).any(point => @model.op(point) is :label(_)) == is_above
      return if is_above { "covered above" } else { "covered" }
    }
    else => expect fate == "kept" or fate == "added"
  }

  match reason {
    ["may", "be", "old", "as", "it", "was", "loaded", "at", "line", line] => {
      expect exposed.any(cause => cause.event == :loaded(line_of(line)))
      "loaded"
    }
    ["may", "be", "old", "as", "it", "was", "born", "old", "at", "line", line] => {
      expect exposed.any(cause => cause.event == :born_old(line_of(line)))
      "born old"
    }
    ["may", "be", "old", "as", "outside", "code", "can", "pass", "it", "to", name] => {
      expect exposed.any(
        cause => cause.event is :outside(id) and @program.functions[id].name == name
      )
      "outside"
    }
    ["was", "young", "but", ..] => {
      line = @check_collection(reason[3..])
      expect exposed.any(cause => cause.event is :made(_) and cause.since.first_collection == line)
      "aged"
    }
    ["was", "on", "record", "but", ..] => {
      line = @check_collection(reason[4..])
      expect exposed.any(
        cause => cause.event is :barrier(_) and cause.since.first_collection == line
      )
      "forgotten"
    }
    else => panic("this test doesn't know the reason")
  }
}

fn is_always_null(causes: Set<Cause>) -> Bool {
  causes.all(cause => cause.event is :null | :barrier(_))
}

fn is_null_or_young(cause: Cause) -> Bool {
  cause.event == :null or (cause.event is :made(_) and cause.since.first_collection is none)
}

// Checks that what's blamed is what the words say, and might collect. Returns its line.
fn Reader.check_collection(self, words: [Str]) -> Line {
  if words is ["the", kind, "at", "line", line, "might", "collect"] {
    expect @points_at(line).any(point => @kind_at(point) == kind)
    return line_of(line)
  }

  ["the", "call", "to", name, "at", "line", line, "might", "collect", ..] =
    words else panic("this test doesn't know the cause")
  [point] = @points_at(line) else panic("a call has its line to itself")
  :call(call) = @model.op(point) else panic("the line isn't a call")
  expect @program.functions[call.callee].name == name
  expect @model.collections_in(point).any(inner => match words[9..] {
    [] => @is_outside(inner) and inner.function == call.callee
    ["in", owner] => @is_outside(inner) and @name_at(inner) == owner
    ["by", "the", kind, "at", "line", at] =>
      not @is_outside(inner) and @kind_at(inner) == kind and @model.line(inner) == line_of(at)
    else => false
  })

  line_of(line)
}

fn Reader.is_outside(self, point: Point) -> Bool {
  @program.functions[point.function].linkage == :external
}

fn Reader.kind_at(self, point: Point) -> Str {
  match @model.op(point) {
    :poll => "poll"
    :allocate(_, _, true) => "allocation"
    else => "something else"
  }
}

// Returns the kind of each row.
fn check_rows(source: Str, runtime: Runtime = Runtime {}, keep: Set<Line> = Set()) -> List<Text> {
  original = parser.parse(source, runtime)
  thinning = thinning.thin(original, keep)
  thinned = thinning.thinned.program

  // No reason takes a barrier into account that's only there for --keep.
  var judged = copy thinned
  for verdict in thinning.verdicts {
    if keep.has(verdict.line) and verdict.can_be_bare() {
      edit op = judged.functions[verdict.function].code[verdict.at].op
      :store_link(place, value, true) = op else panic("a named store has its barrier")
      op = :store_link(place, value, has_barrier: false)
    }
  }

  reader = Reader { program: thinned, model: Model(judged), keep }
  text = explanation.thinning_text(original, thinning)
  rows = text.lines()
  checked = rows[..rows.size - 1].map(row => reader.check_row(row))

  // Each link store and each barrier has a row of its own.
  code = thinned.functions.flat_map(function => function.code)
  expect checked.size == code.count(instruction => instruction.op is :store_link(..) | :barrier(_))
  expect Set.of(checked.map(row => row.0)).size == checked.size
  checked.map(row => row.1)
}

test "each reason is true" (seed: Int) {
  for runtime in samples.runtimes { _ = check_rows(samples.program_text(seed), runtime) }
}

test "each reason is true when some stores have to keep their barriers" (seed: Int) {
  source = samples.program_text(seed)
  keep = samples.lines_to_keep(parser.parse(source), seed)
  for runtime in samples.runtimes { _ = check_rows(source, runtime, keep) }
}

test "each reason is true wherever a loop's blocks and stores are written" (seed: Int) {
  _ = check_rows(samples.shuffled(samples.looping_text(seed), seed))
}

test "the samples give every kind of reason" {
  var kinds = Map<Text, Int>()
  for seed in 0..300 {
    for kind in check_rows(samples.program_text(seed)) { kinds.increment(kind) }
  }

  expect kinds.size == 11 and kinds.all((_, count) => count >= 5)
}

fn kinds_on(runtime: Runtime) -> Set<Text> {
  Set.of(List.filled_by(40, seed => check_rows(samples.program_text(seed), runtime)).join([]))
}

test "a large object is never young, but its barriers combine" {
  kinds = kinds_on(Runtime { large: 6 })
  expect ["born old", "covered", "covered above", "forgotten"].all(kind => kinds.has(kind))
  expect not kinds.has("young") and not kinds.has("aged")
}

test "under card, barriers still combine, and under slot no reason speaks of one" {
  about_barriers = ["covered", "covered above", "forgotten"]
  expect kinds_on(Runtime { barrier: :card })
    .has_all(Set.of(about_barriers.map(kind => Text(kind))))
  kinds = kinds_on(Runtime { barrier: :slot })
  expect kinds.has("young") and not about_barriers.any(kind => kinds.has(kind))
}

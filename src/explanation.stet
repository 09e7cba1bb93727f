// Puts the verdicts into words.
import unicode
import ./collecting { Collecting }
import ./flow { Belief }
import ./program { Function, Line, Op, Program }
import ./thinning { Thinning }
import ./verdicts { Verdict }

type Explainer { program: read Program, collecting: Collecting }

fn Explainer.new(program: Program) -> Explainer {
  Explainer { program, collecting: Collecting.of(program) }
}

type Fate = dropped | combined | kept | added

fn fate_of(verdict: Verdict) -> Fate {
  if verdict.has_barrier { return :kept }
  is_covered = verdict.known is some(store) and store.object.reason == :recorded
  if is_covered and not verdict.stores_null() { :combined } else { :dropped }
}

type Row { line: Line, function: Str, fate: Fate, reason: Text }

// Returns a row for each link store and each barrier above a loop, and then the totals.
pub fn thinning_text(original: Program, thinning: Thinning) -> Text {
  explainer = Explainer(original)
  var rows = thinning.verdicts.map(verdict => Row {
    line: verdict.line,
    function: original.functions[verdict.function].name,
    fate: fate_of(verdict),
    reason: if thinning.restored.has(verdict.line) {
      "--keep asks for it"
    } else {
      explainer.reason(verdict)
    },
  })

  for added in thinning.additions {
    function = original.functions[added.function]
    cause = explainer.belief_text(function.link_names[added.object], added.known)
    reason = "once for the whole loop: {cause}"
    rows.push(Row { line: added.line, function: function.name, fate: :added, reason })
  }

  rows.sort_by_int(row => row.line)
  cells: List<List<Text>> = rows.map(row => ["{row.line}", row.function, row.fate.name, row.reason])
  totals = Fate.all.map(fate => "{rows.count(row => row.fate == fate)} {fate.name}")
  unicode.format_table(cells, [:right])
    + "{thinning.verdicts.size.with_noun("link store", "link stores")}. Barriers: {totals.join(", ")}.\n"
}

pub fn unsafe_text(program: Program, unsafe: [Verdict]) -> Text {
  explainer = Explainer(program)
  var text = ""
  for verdict in unsafe {
    problem = if verdict.known is none { "can't be checked" } else { "needs a barrier" }
    text.add("line {verdict.line} {problem}: {explainer.reason(verdict)}\n")
  }

  text
}

fn Explainer.reason(self, verdict: Verdict) -> Text {
  store = verdict.known else return "no path from main or an entry reaches it"
  if verdict.stores_null() { return "it only ever stores null" }
  @belief_text(@program.functions[verdict.function].link_names[verdict.object], store.object)
}

fn Explainer.belief_text(self, object: Str, belief: Belief) -> Text {
  Belief { reason, line, route } = belief
  cause = match reason {
    :null => return "{object} is always null, so the store can only fault"
    :allocated => "{object} is still young, from line {line}"
    :recorded if @op_at(line) is :label(_) =>
      "{object} is covered by the barrier above the loop at line {line}"
    :recorded => "{object} is covered by the barrier at line {line}"
    :born_old => "{object} may be old, as it was born old at line {line}"
    :loaded => "{object} may be old, as it was loaded at line {line}"
    :from_outside => "{object} may be old, as outside code can pass it to {@function_at(line).name}"
    :aged => "{object} was young, but {@collection_at(line)}"
    :forgotten => "{object} was on record, but {@collection_at(line)}"
  }

  if route == :pooled {
    "{cause} (perhaps for another caller of a function that returned it)"
  } else {
    cause
  }
}

fn Explainer.collection_at(self, line: Line) -> Text {
  :call(call) = @op_at(line) else return "{point_name(@op_at(line))} at line {line} might collect"
  callee = @program.functions[call.callee]
  text = "the call to {callee.name} at line {line} might collect"
  if callee.linkage == :external { return text }

  point = @collecting.point_of(call.callee) else panic("only a call that might collect is blamed")
  owner = @program.functions[point.function]
  if owner.linkage == :external { return "{text}, in {owner.name}" }
  "{text}, by {point_name(owner.code[point.at].op)} at line {owner.code[point.at].line}"
}

fn point_name(op: Op) -> Str {
  if op is :poll { "the poll" } else { "the allocation" }
}

fn Explainer.function_at(self, line: Line) -> read Function {
  @program.functions[@program.functions.partition_point(function => function.line <= line) - 1]
}

fn Explainer.op_at(self, line: Line) -> read Op {
  code = @function_at(line).code[..]
  code[code.partition_point(instruction => instruction.line < line)].op
}

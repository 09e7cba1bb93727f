// Puts the outcome of a run into words.
import unicode
import ./comparison { Runs }
import ./heap { MissedLink }
import ./machine { Ending, Outcome }
import ./program { Program, Record }

pub fn ending_text(program: Program, ending: Ending) -> Text {
  match ending {
    :finished => "finished"
    :faulted(fault, line) => "stopped at line {line}: {fault.message}"
    :missed(link, line) => "failed the collection at line {line}: {miss_text(program, link)}"
  }
}

fn miss_text(program: Program, link: MissedLink) -> Text {
  holder = program.records[link.holder]
  "line {link.stored_at} stored a young {program.records[link.target].name} in"
    + " {slot_name(holder, link.slot)} of an old {holder.name}, which isn't on record"
}

fn slot_name(record: Record, slot: u32) -> Text {
  field = record.fields.last_where(each => each.first_slot <= slot)
    else panic("the first field starts at slot 0")
  if field.table_size is none { field.name } else { "{field.name}[{slot - field.first_slot}]" }
}

table Count        | title: Str {
  link_stores      | "links stored"
  barriers         | "barriers run"
  objects_recorded | "objects put on record"
  collections      | "collections"
  links_checked    | "old-to-young links checked"
}

fn Count.in_outcome(self, outcome: Outcome) -> Int {
  match self {
    :link_stores => outcome.link_stores
    :barriers => outcome.barriers
    :objects_recorded => outcome.objects_recorded
    :collections => outcome.collections
    :links_checked => outcome.links_checked
  }
}

fn count_rows(outcomes: [Outcome]) -> List<List<Text>> {
  Count.all.map(count => {
    var row: List<Text> = [count.title]
    for outcome in outcomes { row.push(count.in_outcome(outcome).with_commas()) }
    row
  })
}

pub fn counts_text(outcome: Outcome) -> Text {
  unicode.format_table(count_rows([outcome]), [:left, :right])
}

pub fn comparison_text(program: Program, runs: Runs) -> Text {
  heading: List<List<Text>> = [["", "original", "thinned"]]
  counts = unicode.format_table(heading + count_rows([runs.original, runs.thinned]), [
    :left,
    :right,
    :right,
  ])
  original_ending = ending_text(program, runs.original.ending)
  if not runs.agree() {
    thinned_ending = ending_text(program, runs.thinned.ending)
    return "{counts}The runs DIFFER.\nThe original {original_ending}.\nThe thinned one {thinned_ending}.\n"
  }

  "{counts}Both runs {original_ending}.\n"
    + "They printed the same, and had the same heap at each collection.\n"
    + savings_text(runs.original.barriers, runs.thinned.barriers)
}

fn savings_text(before: Int, after: Int) -> Text {
  if before == 0 {
    return "The original ran no barriers, so there were none to save.\n"
  }

  saved = before - after
  percent = (100.0 * F64(saved) / F64(before)).to_fixed(1)
  "Thinning saved {saved.with_commas()} of {before.with_noun("barrier", "barriers")} ({percent}%).\n"
}

// Puts the outcome of a run into words.
import unicode
import ./heap { MissedLink }
import ./machine { Ending, Outcome }
import ./program { Program, Record }

pub fn ending_text(program: Program, ending: Ending) -> Text {
  match ending {
    :finished => "finished"
    :faulted(fault, line) => "stopped at line {line}: {fault.message}"
    :missed(link, line) => "failed the collection at line {line}: {miss_text(program, link)}"
  }
}

fn miss_text(program: Program, link: MissedLink) -> Text {
  holder = program.records[link.holder]
  "line {link.stored_at} stored a young {program.records[link.target].name} in"
    + " {slot_name(holder, link.slot)} of an old {holder.name}, which isn't on record"
}

fn slot_name(record: Record, slot: u32) -> Text {
  field = record.fields.last_where(each => each.first_slot <= slot)
    else panic("the first field starts at slot 0")
  if field.table_size is none { field.name } else { "{field.name}[{slot - field.first_slot}]" }
}

table Count        | title: Str {
  link_stores      | "links stored"
  barriers         | "barriers run"
  objects_recorded | "objects put on record"
  collections      | "collections"
  links_checked    | "old-to-young links checked"
}

fn Count.in_outcome(self, outcome: Outcome) -> Int {
  match self {
    :link_stores => outcome.link_stores
    :barriers => outcome.barriers
    :objects_recorded => outcome.objects_recorded
    :collections => outcome.collections
    :links_checked => outcome.links_checked
  }
}

fn count_rows(outcomes: [Outcome]) -> List<List<Text>> {
  Count.all.map(count => {
    var row: List<Text> = [count.title]
    for outcome in outcomes { row.push(count.in_outcome(outcome).with_commas()) }
    row
  })
}

pub fn counts_text(outcome: Outcome) -> Text {
  unicode.format_table(count_rows([outcome]), [:left, :right])
}

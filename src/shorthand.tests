// Helpers that let a test write a small program on one line.
import ./listing
import ./parser
import ./program { Barrier, Line, Op, Program, Runtime }
import ./thinning

// Turns each "; " into a line break.
pub fn expand(lines: Str) -> Text { lines.replace("; ", "\n") }

pub const declared =
  "record Node @next @kids[1]\nextern busy\nextern quiet nocollect\nentry f n @p @q\n"

// Thins the body of f, whose lines are separated by semicolons. S is short for a store to @p. A
// store that ends with ! has to keep its barrier.
pub fn thinned(body: Str, barrier: Barrier = :object) -> Text {
  marked = declared + expand(body).replace("S", "store @p Node.next @q") + "\nend\n"
  var keep = Set<Line>()
  for index, line in marked.lines() {
    if line.ends_with("!") { keep.add(Line(index + 1)) }
  }

  source = marked.replace("!\n", "\n")
  original = parser.parse(source, Runtime { barrier })
  text = listing.thinned_text(original, source, thinning.thin(original, keep))
  text.trim_prefix(declared)
    .trim_suffix("\nend\n")
    .replace("store @p Node.next @q", "S")
    .replace("store.bare @p Node.next @q", "bare")
    .replace("\n", "; ")
}

// Leaves out the lines, which differ between a program and its listing.
pub fn ops_of(program: Program) -> List<List<Op>> {
  program.functions.map(function => function.code.map(instruction => instruction.op))
}

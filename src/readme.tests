// Checks that README.md shows just what its example prints.
import server/scenarios { run_command }
import ./tool { with_tool }

const readme: Str = embed "../README.md"
const small: Str = embed "../examples/small.ir"

// Whether the text is the whole of one of the page's indented blocks.
fn is_shown(text: Str) -> Bool {
  block = text.lines().map(line => if line.is_empty() { "" } else { "    {line}" }).join("\n")
  readme.contains("\n\n{block}\n\n")
}

test "README.md's example runs just as it's shown" with scenarios {
  command =
    each("thin examples/small.ir", "explain examples/small.ir", "compare examples/small.ir 1000")

  expect is_shown(small) and readme.contains("`out/barriers {command}`")
  with_tool([("examples/small.ir", small)], () => {
    result = run_command(command)
    expect result.exit_code == 0 and is_shown(result.stdout)
  })
}

import ./parser
import ./shorthand { expand }

const declared = "\nrecord Node @next\nextern busy\nextern quiet nocollect"

// Returns the reason and its line for the object of each store.
fn beliefs(source: Str) -> Text {
  parsed = parser.parse(source + declared)
  flow = Flow.of(parsed)
  var found = List<Text>()
  for id, function in parsed.functions {
    for at, instruction in function.code {
      if instruction.op is not :store_link(..) { continue }
      store = flow.store_at(id, at)
      found.push(
        if store is some(known) {
          "{known.object.reason.name} {known.object.line}"
        } else {
          "unreached"
        }
      )
    }
  }

  found.join(", ")
}

// The lines are separated by semicolons. @a is made on line 2, and the last line stores to it.
fn belief_after(lines: Str) -> Text {
  beliefs("entry f n @p\n@a = new Node\n{expand(lines)}\nstore @a Node.next @a\nend")
}

test "an object is young until something might collect" {
  expect belief_after("{each("print n", "call quiet", "@b = new Node nocollect")}") == "allocated 2"
  expect belief_after("{each("poll", "call busy", "@b = new Node", "call f n @a")}") == "aged 3"
}

test "a barrier counts until something might collect" {
  expect belief_after("poll; barrier @a; call quiet") == "recorded 4"
  expect belief_after("poll; store @a Node.next null") == "aged 3, recorded 4"
  expect belief_after("poll; store.bare @a Node.next null") == "aged 3, aged 3"
  expect belief_after("poll; barrier @a; call busy") == "forgotten 5"
}

test "what's known follows the value and not the register" {
  expect belief_after("@b = @a; @a = @p; @a = @b") == "allocated 2"
  expect belief_after("@a = @p") == "from_outside 1"
  expect belief_after("@a = load @a Node.next") == "loaded 3"
  expect belief_after("@a = null; poll") == "null 0"
}

test "the weakest path decides" {
  expect belief_after("if n < 0 goto x; poll; x:") == "aged 4"
  expect belief_after("if n < 0 goto x; poll; barrier @a; x:") == "recorded 5"
  expect belief_after("if n < 0 goto x; poll; return; x:") == "allocated 2"
  expect belief_after("goto x; poll; x:") == "allocated 2"
  expect belief_after("return") == "unreached"
}

test "a loop carries a collection round to its top, however many turns that takes" {
  expect belief_after("x:; store @a Node.next @a; poll; if n < 0 goto x; return")
    == "aged 5, unreached"
  expect belief_after("@b = @a; @c = @a; x:; @a = @b; @b = @c; @c = @p; if n < 0 goto x")
    == "from_outside 1"
}

test "a parameter is young if every caller's argument is" {
  callee = "func fill @x\nstore @x Node.next @x\nend\n"
  main = "func main\n@a = new Node\ncall fill @a\n"
  expect beliefs("{callee}{main}end") == "allocated 5"
  expect beliefs("{callee}{main}poll\ncall fill @a\nend") == "aged 7"
  expect beliefs("{callee.replace("func", "entry")}{main}end") == "from_outside 1"
  expect beliefs("{callee}func main\nend") == "unreached"
}

test "a result is young if every return's is, even though the call might collect" {
  main = "func main\n@a = call make 3\nstore @a Node.next @a\nend\n"
  make = "func make n -> link\n@x = new Node\nif n == 0 goto out\n"
  expect beliefs("{main}{make}@x = call make 0\nout:\nreturn @x\nend") == "allocated 6"
  expect beliefs("{main}{make}call make 0\nout:\nreturn @x\nend") == "aged 8"
}

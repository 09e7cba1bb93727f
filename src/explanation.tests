import ./declarations { kind_of }
import ./flow { Flow }
import ./listing
import ./parser
import ./samples
import ./shorthand { expand }

const declared = """
  record Node @next
  extern audit
  func log
    call audit
  end
  func make
    @x = new Node
  end
  func wrapper
    call make
  end
  entry f @p
    @a = new Node

  """

// Returns the reason for a store to @a after these lines, which start at line 14.
fn reason_after(lines: Str, value: Str = "@p") -> Text {
  parsed = parser.parse("{declared}{expand(lines)}\nstore @a Node.next {value}\nend")
  Explainer(parsed).reason(verdicts.judge(parsed, Flow.of(parsed))[0])
}

test "a barrier that's needed is traced to its cause" {
  expect reason_after("@a = load @a Node.next") == "@a may be old, as it was loaded at line 14"
  expect reason_after("@a = @p") == "@a may be old, as outside code can pass it to f"
  expect reason_after("poll") == "@a was young, but the poll at line 14 might collect"
  expect reason_after("poll; barrier @a; @b = new Node")
    == "@a was on record, but the allocation at line 16 might collect"
}

test "a call that might collect is traced to where it would" {
  expect reason_after("call audit")
    == "@a was young, but the call to audit at line 14 might collect"
  expect reason_after("call log")
    == "@a was young, but the call to log at line 14 might collect, in audit"
  expect reason_after("call wrapper")
    == "@a was young, but the call to wrapper at line 14 might collect, by the allocation at line 7"
}

test "a poll that can never run isn't blamed, and keeps no barrier" {
  caller = "end; entry h @p; @a = new Node; call g"
  expect reason_after("end; func g; goto x; poll; x:; poll; {caller}")
    == "@a was young, but the call to g at line 23 might collect, by the poll at line 19"
  expect reason_after("end; func g; return; poll; {caller}") == "@a is still young, from line 20"
}

test "a barrier that isn't needed has a reason" {
  expect reason_after("") == "@a is still young, from line 13"
  expect reason_after("poll; barrier @a") == "@a is covered by the barrier at line 15"
  expect reason_after("poll", value: "null") == "it only ever stores null"
  expect reason_after("@a = null") == "@a is always null, so the store can only fault"
  expect reason_after("return") == "no path from main or an entry reaches it"
}

test "the barrier that's named is the latest one, and not one that a loop has made out of date" {
  lines = "poll; barrier @a; x:; if @p == null goto y; poll; goto x; y:; barrier @a; z:"
  expect reason_after(lines) == "@a is covered by the barrier at line 21"
}

test "a reason says when it may be about another caller's object" {
  same = "end; func same @x -> link; return @x; end; entry g @p; @a = new Node"
  hedge = " (perhaps for another caller of a function that returned it)"
  loaded = "@b = load @a Node.next; @b = call same @b"
  expect reason_after("{loaded}; {same}; @a = call same @a")
    == "@a may be old, as it was loaded at line 14{hedge}"
  expect reason_after("{same.replace("func", "entry")}; @a = call same @a")
    == "@a may be old, as outside code can pass it to same{hedge}"
  expect reason_after("{same}; @a = call same @a") == "@a is still young, from line 19"
}

test "every store has a row, and they're added up" {
  store = "store @p Node.next"
  original =
    parser.parse("{declared}store @a Node.next @p\n{store} @a\n{store} null\n{store} @p\nend")
  expect thinning_text(original, thinning.thin(original)) == """
    14  f  dropped   @a is still young, from line 13
    15  f  kept      @p may be old, as outside code can pass it to f
    16  f  dropped   it only ever stores null
    17  f  combined  @p is covered by the barrier at line 15
    4 link stores. Barriers: 2 dropped, 1 combined, 1 kept, 0 added.

    """
}

test "a barrier above a loop has a row of its own" {
  original = parser.parse("{declared}poll\nx:\nstore @a Node.next @p\ngoto x\nend")
  expect thinning_text(original, thinning.thin(original)) == """
    15  f  added     once for the whole loop: @a was young, but the poll at line 14 might collect
    16  f  combined  @a is covered by the barrier above the loop at line 15
    1 link store. Barriers: 0 dropped, 1 combined, 0 kept, 1 added.

    """
}

test "an added barrier's reason isn't from a path that the barrier above another loop covers" {
  body = "poll; x:; call g @a; store @a Node.next @p; if @p == null goto x; call g @p; end"
  inner = "func g @b; y:; store @b Node.next @b; goto y; end"
  original = parser.parse(declared + expand("{body}; {inner}"))
  expect thinning_text(original, thinning.thin(original))
    .contains("once for the whole loop: @b may be old, as outside code can pass it to f")
}

test "each barrier that remains has a row" (seed: Int) {
  source = samples.program_text(seed)
  original = parser.parse(source)
  thinned = thinning.thin(original)
  explained = thinning_text(original, thinned)
  text = listing.thinned_text(original, source, thinned)
  expect explained.count("  added  ") == text.count("\nbarrier ")
  expect explained.count("  kept  ") == text.lines()
    .count(line => line.words().list() is ["store", _, _, value] and kind_of(value) == :link)
}

import ./flow { Flow }
import ./machine { Settings }
import ./parser
import ./program { Runtime }
import ./samples
import ./shorthand { expand }

// Returns whether a program passes with the analysis's summaries, once `forge` has changed them.
fn passes(source: Str, forge: fn(edit List<Summary>)) -> Bool {
  parsed = parser.parse("{expand(source)}\nrecord Node @next")
  var summaries = Flow.of(parsed).summaries(parsed)
  forge(edit summaries)
  Certified.of(parsed, summaries) is not none
}

fn is_safe(source: Str) -> Bool {
  passes(source, (edit _) => {})
}

const bare = "store.bare @a Node.next @a"

test "a bare store needs a young object, one on record, or a null value" {
  expect is_safe("entry f; @a = new Node; {bare}; end")
  expect is_safe("entry f @a; barrier @a; {bare}; end")
  expect is_safe("entry f @a; store.bare @a Node.next null; end")
  expect not is_safe("entry f @a; {bare}; end")
  expect not is_safe("entry f @a; barrier @a; poll; {bare}; end")
}

test "a bare store needs a path that reaches it" {
  safe = "@a = new Node; {bare}"
  expect is_safe("func g; {safe}; end; entry f; goto x; return; x:; call g; end")
  expect not is_safe("func g; {safe}; end")
  expect not is_safe("func g; {safe}; call g; end; entry f; return; call g; end")
  expect not is_safe("entry f; {each("return", "goto x", "return; y:")}; {safe}; x:; end")
}

test "a summary can't make up a path" {
  uncalled = "func g; @a = new Node nocollect; {bare}; end"
  expect not passes(uncalled, (edit summaries) => summaries[0].at_start = [:null, :null])

  cut_off = "entry f; return; x:; @a = new Node nocollect; {bare}; goto x; end"
  expect not passes(cut_off, (edit summaries) => summaries[0].at_labels[0] = [:null, :unknown])
}

test "a summary can't hide a collection" {
  source = "extern g; func h; call g; end; entry f; @a = new Node; call h; {bare}; end"
  expect not passes(source, (edit summaries) => summaries[1].might_collect = false)
  expect not passes(
    source,
    (edit summaries) => for id in 0..2 { summaries[id].might_collect = false },
  )
}

test "a summary can't overstate what's known at a label, a start or a return" {
  looping = "entry f; @a = new Node; x:; {bare}; poll; goto x; end"
  expect not passes(looping, (edit summaries) => summaries[0].at_labels[0] = [:null, :young])
  expect not passes(looping, (edit summaries) => summaries[0].at_labels[0] = none)

  calling = "{each("func", "entry")} g @a; {bare}; end; entry f @b; call g @b; end"
  expect not passes(calling, (edit summaries) => summaries[0].at_start = [:null, :young])
  expect not passes(calling, (edit summaries) => summaries[0].at_start = none)
  expect not passes("entry f @a; {bare}; end", (edit summaries) => summaries[0].at_start = none)

  returning = "func g @b -> link; return @b; end; entry f @a; @a = call g @a; {bare}; end"
  expect not passes(returning, (edit summaries) => summaries[0].result = :young)
}

// Returns whether a program passes on a runtime, with the summaries that suit the usual one.
fn passes_on(runtime: Runtime, source: Str) -> Bool {
  usual = parser.parse("{expand(source)}\nrecord Node @next @kids[1]")
  Certified.of(Program { ..usual, runtime }, Flow.of(usual).summaries(usual)) is not none
}

test "a summary can't make a large object young" {
  source = "entry f; @a = new Node; {each("", "x:; ")}{bare}; end"
  expect passes_on(Runtime { large: 3 }, source) and not passes_on(Runtime { large: 2 }, source)
}

test "a summary can't make a barrier cover more than the runtime records" {
  (plain, entry) = ("store @a Node.next @a", "store @a Node.kids[0] @a")
  first = each(plain, entry, "barrier @a")
  second = each(plain, entry)
  source = "entry f @a; {first}; {each("", "x:; ")}{second.replace("store", "store.bare")}; end"
  expect passes_on(Runtime {}, source)
  expect passes_on(Runtime { barrier: :card }, source) == (first != entry and second != entry)
  expect not passes_on(Runtime { barrier: :slot }, source)
}

test "summaries or labels that don't fit the code are refused" {
  source = "entry f; goto x; x:; poll; end"
  expect not passes(source, (edit summaries) => summaries.clear())
  expect not passes(source, (edit summaries) => summaries[0].at_labels.clear())

  var parsed = parser.parse(expand(source))
  summaries = Flow.of(parsed).summaries(parsed)
  parsed.functions[0].labels[0] = 2
  expect Certified.of(parsed, summaries) is none
}

test "what the analysis says of a program with all its barriers always passes" (seed: Int) {
  parsed = parser.parse(samples.program_text(seed), each(samples.runtimes))
  expect Certified.of(parsed, Flow.of(parsed).summaries(parsed)) is not none
}

fn expect_no_miss(parsed: Program, seed: Int) {
  start = parsed.find_function("main") else panic("a sample has a main")
  for pattern in samples.patterns(seed) {
    settings = Settings { schedule: :by_pattern(pattern), fuel: 200 }
    expect machine.run(parsed, start, settings, _ => {}).ending is not :missed(..)
  }
}

test "no program that passes ever misses a link" {
  var passed = 0
  for seed in 0..1000 {
    parsed = samples.with_reached_bare_stores(seed)
    if Certified.of(parsed, Flow.of(parsed).summaries(parsed)) is none { continue }
    passed += 1
    expect_no_miss(parsed, seed)
  }

  expect 100 < passed < 900
}

test "no program that passes for another runtime misses a link on that runtime" {
  runtime = each(samples.runtimes[1..])
  var passed = 0
  for seed in 0..600 {
    parsed = samples.with_reached_bare_stores(seed, runtime)
    if Certified.of(parsed, Flow.of(parsed).summaries(parsed)) is none { continue }
    passed += 1
    expect_no_miss(parsed, seed)
  }

  expect passed >= 5
}

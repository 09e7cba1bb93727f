# Notes

## Open questions about the spec
None.

## Rules that must always hold
Each holds on the runtime that `--barrier` and `--large` describe.
1. A barrier is dropped only when it's unnecessary on every path.
2. Any call that might collect ends the assumption that an object is young, or is on record.
3. At each test collection, every link from old to young is in a slot that's on record, or the run
   fails and says which link isn't.
4. The thinned program does what the original does: the same output, the same heap and the same
   ending.
5. A run that finishes never pays for more barriers after thinning than before, even with
   `--keep`, and wherever a loop's blocks and stores are written.
6. Every barrier that remains comes with the reason why. A reason is true of the thinned program:
   the line that it blames might collect, and a barrier that it names is still there.
7. When `verify` says that every bare store is safe, a path from main or an entry reaches each one,
   and each is safe on every such path. So the program never misses a link.
8. Whatever `thin` prints passes `verify` with the same `--barrier` and `--large`.
9. With neither option, the runtime is `--barrier object` with every object born young. Support for
   the other runtimes mustn't change its answers, or slow it.
10. Each store that `--keep` names has its barrier in the thinned program.
11. Support for `--keep` mustn't change an answer without it, or slow one.
12. `--keep` never gives an unnamed store its barrier back without saying so.

## Other rules
### The runtime
A thinned program is only safe on a runtime that agrees with all four of these, so check yours.
- **A barrier on an old object records what `--barrier` says,** until the next collection. A slot is
  one plain field, or one entry of a table.
  - `object`, the default: the whole object, whatever was stored.
  - `card`: all the plain fields, for a store to one of them or a `barrier`. For a store to a table,
    even of size 1, just that entry. So only stores to plain fields are combined, or get a barrier
    above a loop, and a store to a table covers nothing.
  - `slot`: just the slot that's stored to, and only if the link is young. A `barrier` records
    nothing. So nothing is combined or added.
- **A `new` might collect,** and so ends the youth of earlier objects, unless it's marked `nocollect`.
- **An object is born young, unless it has at least `--large` slots,** links and numbers alike. Then
  it's born old and not on record, even with `nocollect`, and is old at either end of a link. Its
  barriers combine as any old object's do, and storing it is no reason to drop one.
- **No other thread starts a collection.** One only starts at a `new`, a `poll` or a call.

### The command
- An instruction record is one line of text, in the format that README.md gives.
- `--large` and `--keep` take a 64-bit number, as the other options do.
- There's no limit on a program's size. README.md says how time grows.
- Each call is taken to return, and each branch to go both ways. That also decides what a path
  reaches. It's safe, but can keep a needless barrier, and `explain` calls the result of a function
  that never returns "always null".
- `thin`, `explain` and `compare` refuse a program that already has a `store.bare` or a `barrier`.
- A store that no path from main or an entry reaches keeps its barrier. If it's bare, `verify` says
  that it can't be checked, even if it stores null or its object is new, but `run` still runs the
  file. An unreached `store` or `barrier` is no fault, and nor is a file that has a function but
  no main or entry.
- `thin`, `explain` and `verify` refuse a file with no `func` and no `entry`, with "there's no
  function in this file". Any other fault in it, or in `--keep`, is reported first.
- A function might collect if some path from its start reaches a `poll`, a `new` or a call that
  might. But a loop gets no barrier above it if any of its lines is one of those, reached or not.
- A barrier covers its own register and later copies of it, but not a copy that was made before.
- Where a store can never be combined, its reason says why the object may be old, as if no barrier
  had run.
- Where paths meet, an explanation gives the cause on one of the paths where the least is known.
- A function's callers all share what's known of its result. So where it returns an argument, the
  cause may be another caller's, and the explanation says so.
- A loop's lines are those that can only be reached through its label, and can lead back to it
  without leaving them, wherever they're written. So the code that it exits to isn't among them. A
  line that no path reaches is among them if it runs into one of them, or lies between two.
- A loop only gets a barrier above it if it's entered by running into its label. If it begins with
  its exit test, a copy of that test goes above the barrier. A run that stops between that barrier
  and the loop's first store has paid for it and saved nothing, so `compare` can report a saving
  below 0.
- A first turn is sure to store to an object if every path of it has a store to that object that
  would otherwise keep its barrier. They may be different stores, through the register or a copy of
  it made in that turn. A store through a copy only counts if it's to that object on every path
  that reaches it, since it may otherwise keep its barrier and break rule 5.
- A loop gets no barrier above it if the one above another loop already covers its object.
- Registers and fields start as null or 0. A register that nothing in its function sets is refused.
- A run faults on a null object, a field of another record, an index outside its table, an overflow,
  a divisor of 0, or a heap of more than 2^32 words. Division rounds toward 0.
- An extern has no result. In a run it does nothing but give the collector a chance, and it's trusted
  to run its own barriers.
- Every run ends with one more collection, even after a fault. A missed link counts even if the old
  object has died.
- A slot stays on record until the next collection, whatever is stored in it later.
- A barrier that records nothing still counts as run. An object counts as put on record once between
  collections, at the first barrier that records any of it. A number is a plain field too, so under
  `card` a `barrier` counts any old object but one that has only tables, or no fields.
- `--barrier` and `--large` don't change when a run collects.
- A random schedule collects less often as the heap grows, and as the calls in progress hold more
  link registers. `--every 1` doesn't find every miss, since it can make both ends of a link old
  before the store.
- Without `--fuel`, a program that loops forever runs forever, and endless recursion uses up memory.
  So does endless printing under `compare`, which keeps all that both runs print.
- `run` prints the program's numbers on standard output, and its counts on standard error.
- Lines end with LF or CR LF. Another line break within a line, such as a lone CR or a NEL, is
  refused, even in a comment.
- The thinned text keeps the original's comments and layout, but its lines end with LF. It doesn't
  name the options. `explain` and `compare` give the original's line numbers.

### Putting a barrier back
- `--keep` changes only the stores that it names, and their rows. Other stores are judged, and their
  reasons given, as if a barrier that's only there for `--keep` weren't.
- The exception is a barrier above a loop that was taken from a named store: without the named
  stores, the first turn wouldn't be sure to store to its object. Such barriers stay if other bare
  stores pay for them: no path through main or an entry, with its calls, runs more added barriers
  than bare stores, and no loop or recursion does on a turn, even one that's never reached or never
  ends. Otherwise they all go, and so does a copied test with no barrier left below it. The stores
  that then need their barriers get them back, and the reasons are those of that program.
- The lines on standard error about unnamed stores come before any standard output.
- A named store that would be bare without the option always has the reason "--keep asks for it".
- `--keep` comes after the command's name. A line with no link store is reported after a syntax
  error, but before any other fault in the file.

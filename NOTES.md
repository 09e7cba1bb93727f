# Notes

## Open questions about the spec
None.

## Rules that must always hold
1. A barrier is dropped only when it's unnecessary on every path.
2. Any call that might collect ends the assumption that an object is young, or is on record.
3. At each test collection, every link from old to young is on record, or the run fails and says
   which link isn't.
4. The thinned program does what the original does: the same output, the same heap and the same
   ending.
5. A run that finishes never pays for more barriers after thinning than before.
6. Every barrier that remains comes with the reason why. A reason is true of the thinned program:
   the line that it blames might collect, and a barrier that it names is still there.
7. When `verify` says that every bare store is safe, a path from main or an entry reaches each one,
   and each is safe on every such path.
8. Whatever `thin` prints passes `verify`.

## Other rules
### The runtime
A thinned program is only safe on a runtime that agrees with all four of these, so check yours.
- **A barrier puts the whole old object on record** until the next collection, whatever was stored.
  That's what lets one barrier stand for several stores. A runtime that records single fields or
  cards, or that first looks at the value, can't combine them.
- **A `new` might collect,** and so ends the youth of earlier objects, unless it's marked `nocollect`.
- **Every object is born young,** however large it is.
- **No other thread starts a collection.** One only starts at a `new`, a `poll` or a call.

### The command
- An instruction record is one line of text, in the format that README.md gives.
- There's no limit on a program's size. README.md says how time grows.
- Each call is taken to return, and each branch to go both ways. That also decides what a path
  reaches. It's safe, but can keep a needless barrier, and `explain` calls the result of a function
  that never returns "always null".
- `thin`, `explain` and `compare` refuse a program that already has a `store.bare` or a `barrier`.
- A store that no path from main or an entry reaches keeps its barrier. If it's bare, `verify` says
  that it can't be checked, even if it stores null or its object is new, but `run` still runs the
  file. An unreached `store` or `barrier` is no fault, and nor is a file with no main or entry.
- A function might collect if some path from its start reaches a `poll`, a `new` or a call that
  might. But a loop gets no barrier above it if any of its lines is one of those, reached or not.
- A barrier covers its own register and later copies of it, but not a copy that was made before.
- Where paths meet, an explanation gives the cause on one of the paths where the least is known.
- A function's callers all share what's known of its result. So where it returns an argument, the
  cause may be another caller's, and the explanation says so.
- A loop only gets a barrier above it if it's entered by running into its label. If it begins with
  its exit test, a copy of that test goes above the barrier. A run that stops between that barrier
  and the loop's first store has paid for it and saved nothing, so `compare` can report a saving
  below 0.
- A loop gets no barrier above it if the one above another loop already covers its object.
- Registers and fields start as null or 0. A register that nothing in its function sets is refused.
- A run faults on a null object, a field of another record, an index outside its table, an overflow,
  a divisor of 0, or a heap of more than 2^32 words. Division rounds toward 0.
- An extern has no result. In a run it does nothing but give the collector a chance, and it's trusted
  to run its own barriers.
- Every run ends with one more collection, even after a fault. A missed link counts even if the old
  object has died.
- A random schedule collects less often as the heap grows, and as the calls in progress hold more
  link registers. `--every 1` doesn't find every miss, since it can make both ends of a link old
  before the store.
- Without `--fuel`, a program that loops forever runs forever, and endless recursion uses up memory.
  So does endless printing under `compare`, which keeps all that both runs print.
- `run` prints the program's numbers on standard output, and its counts on standard error.
- Lines end with LF or CR LF. Another line break within a line, such as a lone CR or a NEL, is
  refused, even in a comment.
- The thinned text keeps the original's comments and layout, but its lines end with LF. `explain` and
  `compare` give the original's line numbers.

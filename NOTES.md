# Notes

## Open questions about the spec
None.

## Rules that must always hold
Each holds on the runtime that `--barrier` and `--large` describe.
1. A barrier is dropped only when it's unnecessary on every path.
2. Any call that might collect ends the assumption that an object is young, or is on record.
3. At each test collection, every link from old to young is in a slot that's on record, or the run
   fails and says which link isn't.
4. The thinned program does what the original does: the same output, the same heap and the same
   ending.
5. A run that finishes never pays for more barriers after thinning than before, even with
   `--keep`, and wherever a loop's blocks and stores are written.
6. Every barrier that remains comes with the reason why. A reason is true of the thinned program:
   the line that it blames might collect, and a barrier that it names is still there.
7. When `verify` says that every bare store is safe, a path from main or an entry reaches each one,
   and each is safe on every such path. So the program never misses a link.
8. Whatever `thin` prints passes `verify` with the same `--barrier` and `--large`.
9. With neither option, the runtime is `--barrier object` with every object born young.
10. Each store that `--keep` names has its barrier in the thinned program.
11. `--keep` never gives an unnamed store its barrier back without saying so.

## Other rules
### Input and output
- `--keep` comes after the command's name. Each option's number has to fit in 64 bits.
- Lines end with LF or CR LF. Another line break within a line, such as a lone CR or a NEL, is
  refused, even in a comment. So is a register that nothing in its function sets.
- `thin`, `explain` and `compare` refuse a program that already has a `store.bare` or a `barrier`.
- Only the first fault in the input is reported, in this order: a file that can't be read, a syntax
  error, a `--keep` line with no link store, a file with no function or with no main that can be
  run, and a program that's already thinned.
- The thinned text keeps the original's comments and layout, but its lines end with LF. `explain`
  and `compare` give the original's line numbers.
- `run` prints the program's numbers on standard output, and its counts on standard error.

### Paths and reasons
- Each call is taken to return, and each branch to go both ways. That also decides what a path
  reaches. It's safe, but can keep a needless barrier, and `explain` calls the result of a function
  that never returns "always null".
- A store that no path from main or an entry reaches keeps its barrier. If it's bare, `verify` says
  that it can't be checked, even if it stores null or its object is new, but `run` still runs the
  file. An unreached `store` or `barrier` is no fault, and nor is a file that has a function but
  no main or entry.
- A function might collect if some path from its start reaches a `poll`, a `new` or a call that
  might.
- A barrier covers its own register and later copies of it, but not a copy that was made before.
- An object that `--large` makes old starts off the record, even with `nocollect`, and is old at
  either end of a link. Its barriers combine as any old object's do, and storing it is no reason to
  drop one.
- Where paths meet, a reason gives the cause on one of the paths where the least is known. A
  function's callers all share what's known of its result, so where it returns an argument, the
  cause may be another caller's, and the reason says so. If the kind of barrier never lets a store
  be combined, its reason says why the object may be old, as if no barrier had run.

### Loops
- A loop's lines are those that can only be reached through its label, and can lead back to it
  without leaving them. So the code that it exits to isn't among them. A line that no path reaches
  is among them if it runs into one of them, or lies between two.
- Without `--keep`, a loop gets a barrier above it for an object just if all of these hold:
  - It's only entered by running into its label.
  - None of its lines might collect or sets the object's register, whether it's reached or not.
  - Its first turn is sure to store to the object, as README.md describes, counting only stores that
    can be combined and would otherwise keep their barriers.
  - The barrier above another loop doesn't already cover the object.
- If such a loop begins with its exit test, a copy of that test goes above the barrier. A run that
  stops between the barrier and the loop's first store has paid for it and saved nothing, so
  `compare` can report a saving below 0.

### Putting a barrier back
- A named store that would be bare without `--keep` always has the reason "--keep asks for it".
  Other stores are judged, and their reasons given, as if its barrier weren't there.
- A barrier above a loop stands in for a named store if, without the named stores, the first turn
  wouldn't be sure to store to its object. Such barriers stay if other bare stores pay for them: no
  path through main or an entry, with its calls, runs more added barriers than bare stores, and no
  loop or recursion does on a turn, even one that's never reached or never ends. Otherwise they all
  go, and so does a copied test with no barrier left below it.
- The lines on standard error about unnamed stores come before any standard output.

### Runs
- Registers and fields start as null or 0. Division rounds toward 0.
- A run faults on a null object, a field of another record, an index outside its table, an overflow,
  a divisor of 0, or a heap of more than 2^32 words.
- An extern has no result. In a run it does nothing but give the collector a chance, and it's
  trusted to run its own barriers. A miss that's found in an extern cites its declaration, and not
  the call.
- Every run ends with one more collection, even after a fault. A missed link counts even if the old
  object has died.
- Under each kind of barrier, a slot stays on record until the next collection, whatever is stored
  in it later. A barrier that records nothing still counts as run, and an object counts as put on
  record once between collections, at the first barrier that records any of it. A number is a plain
  field too, so under `card` a `barrier` counts any old object but one that has only tables, or no
  fields.
- A random schedule collects less often as the heap grows, and as the calls in progress hold more
  link registers. No schedule depends on `--barrier` or `--large`. `--every 1` doesn't find every
  miss, since it can make both ends of a link old before the store.
- Without `--fuel`, a program that loops forever runs forever, and endless recursion uses up memory.
  So does endless printing under `compare`, which keeps all that both runs print.

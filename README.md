# barriers

This command takes the needless write barriers out of a program. It's for a team that is moving old
programs to a runtime with a generational garbage collector, where every stored link pays for one.

Such a collector sorts objects by age. An object is **young** when it's made, and becomes **old** at
the next collection. To save time, the collector doesn't search the old objects, so it has to be
told of each **link**, or pointer, from an old object to a young one. That's the job of a
**barrier**: a little code that runs with each store of a link, and puts the old object **on
record** until the next collection. If such a link isn't on record, it's **missed**, and the
collector may free an object that's still in use.

A store needs no barrier if its object is sure to be young, or to be on record already. This command
follows every path through a program's branches, loops and calls to find those stores, and leaves
them **bare**, with no barrier. That's called **thinning**. It also explains the barriers that
remain, and runs both versions on a simulated heap to count the savings.

## An example
Build the command first.

    stet build -o out/barriers

This program, examples/small.ir, makes `n` entries and links each to a bank. Each `new` might
collect.

    record Bank @newest @unposted
    record Entry @bank

    func main n
      @bank = new Bank
    again:
      @entry = new Entry
      store @entry Entry.bank @bank
      store @bank Bank.newest @entry
      store @bank Bank.unposted @entry
      n = n - 1
      if n > 0 goto again
    end

`out/barriers thin examples/small.ir` prints the thinned program, in which two stores are bare.

    record Bank @newest @unposted
    record Entry @bank

    func main n
      @bank = new Bank
    again:
      @entry = new Entry
      store.bare @entry Entry.bank @bank
      store @bank Bank.newest @entry
      store.bare @bank Bank.unposted @entry
      n = n - 1
      if n > 0 goto again
    end

`out/barriers explain examples/small.ir` gives each store's line and function, and says why its
barrier goes or stays.

     8  main  dropped   @entry is still young, from line 7
     9  main  kept      @bank was on record, but the allocation at line 7 might collect
    10  main  combined  @bank is covered by the barrier at line 9
    3 link stores. Barriers: 1 dropped, 1 combined, 1 kept, 0 added.

`out/barriers compare examples/small.ir 1000` runs both versions with `n` set to 1,000, and counts
the savings.

                                original  thinned
    links stored                   3,000    3,000
    barriers run                   3,000    1,000
    objects put on record            337      337
    collections                      338      338
    old-to-young links checked       674      674
    Both runs finished.
    They printed the same, and had the same heap at each collection.
    Thinning saved 2,000 of 3,000 barriers (66.7%).

## Before you use the output
**Describe your runtime with `--barrier` and `--large`.** Leaving them off assumes the most of it:
that a barrier records the whole object, and that every object is born young. On any other runtime,
that output can lose links, though `verify` and `compare` without the options find nothing wrong.
"Choosing the options" says what to give.

**Check when your runtime can collect.** A collection may only start at a `poll`, a `new` or a call
to an extern, and never at one that's marked `nocollect`. The output isn't safe if another thread
can start one. "How sure it is" lists all that the proofs assume.

**Mark every function that outside code calls as an `entry`.** A function that the file itself
calls, and that outside code calls too, is only checked for outside callers if it's marked.
Otherwise `thin` and `verify` go by the file's own calls alone, and can't tell that the mark is
missing.

**Check a thinned file with `verify`, and not just with `run`.** A run seldom collects once its heap
is large, so it can pass an unsafe program that `verify` refuses.

## The commands
| Command | What it does |
|-|-|
| `thin FILE` | It prints the program without its needless barriers. |
| `explain FILE` | It prints a row for each link store and each barrier that's added, and then the totals. |
| `compare FILE N…` | It runs both versions side by side, compares their heaps word for word after each collection, and counts the savings. |
| `verify FILE` | It checks a program that's already thinned, whether by `thin` or by hand. |
| `run FILE N…` | It runs a program as it's written, and fails if a collection finds a missed link. |

A file of `-` is standard input. The numbers after the file are main's arguments. `compare` and
`run` collect at random moments, which `--seed N` changes, or with `--every N` at every Nth chance.
`--fuel N` stops a run after N calls and backward jumps.

`verify` prints a line for each bare store that it can't pass, in order of line number.
`out/barriers verify examples/unsafe.ir` prints this one.

    line 10 needs a barrier: @account was young, but the allocation at line 9 might collect

If no path from main or an entry reaches a bare store, its line says that it can't be checked.

`thin`, `explain` and `verify` refuse a file with no `func` and no `entry`, so a build that made
nothing doesn't pass. `compare` and `run` only need a `main`, even if that's just `extern main`.

The exit code is 0 for success, 1 if a link may be missed or was, a bare store can't be checked or
the two runs differ, 2 for bad input, and 3 if the simulated program faulted or ran out of fuel.
It's 101 for a panic, or in place of 0 if output couldn't be written, 102 if memory ran out, and 141
if the reader closed the pipe.

## Choosing the options
All five commands take `--barrier` and `--large`. A slot is one plain field, or one entry of a
table, which is an array inside an object. For `--barrier`, read what your write barrier does to an
old object:

| If a store's barrier records | Use | `barrier @a` then records | Stores that combine |
|-|-|-|-|
| The whole object, whatever was stored | `object`, the default | The whole object | All |
| All the plain fields for a store to one, but in a table just that entry | `card` | All the plain fields | Those to plain fields |
| Just that slot, and only if the link is young | `slot` | Nothing | None |

Choose a row that promises no more than your runtime does. `slot` promises the least, so use it if
one object's plain fields can lie on two cards, if the barrier looks at the value first, or if you
aren't sure. A table of size 1 is still a table.

Give `--large N` if your allocator puts an object with N or more slots straight among the old. Count
links and numbers alike, and each entry of a table: `record Bank @log @accounts[50] total` has 52.
If your limit is in bytes, take the fewest slots that can reach it, header included.

The thinned text doesn't name the options, so keep them with your build, and pass the same ones to
each command. To check a file that was thinned for another runtime, `verify` it with yours:

    out/barriers thin examples/bank.ir > thinned.ir
    out/barriers verify thinned.ir --barrier card --large 100

## Putting a barrier back
To try a build with a suspect barrier back in it, give `--keep` the store's line, as `explain` shows
it. `thin`, `explain` and `compare` take it, as often as you like, with any `--barrier` and
`--large`:

    out/barriers thin examples/bank.ir --keep 62 --keep 52 > thinned.ir
    out/barriers explain examples/bank.ir --keep 62 --keep 52
    out/barriers compare examples/bank.ir 10000 --keep 62 --keep 52

Those stores are printed as they were written, and no other goes bare because of them. `compare` now
counts 50,211 barriers saved in place of 60,321, and these are four of `explain`'s seventeen rows:

    52  transfer      kept      --keep asks for it
    53  transfer      dropped   @credit is still young, from line 50
    61  transfer      kept      @from may be old, as it was loaded at line 27
    62  transfer      kept      --keep asks for it

A store that keeps its barrier anyway has its usual reason. A line with no link store is bad input.

**The rest of the text stays the same, with one exception.** A barrier above a loop stands in for a
store's. If you name that store, and some path could then run more barriers than the original does,
the barriers above loops that stood in for named stores are left out. Stores that relied on them get
their own back, and `explain` and `compare` describe that program. NOTES.md has the exact rule.
All three commands name each such store on standard error, in order of line, so that you don't blame
the wrong one. That changes neither the output nor the exit code:

    barriers: line 5 has its barrier back too, as --keep takes away a barrier above a loop

## Programs
Each line is one declaration or instruction, with spaces between its words, and `#` starts a
comment. A name that begins with `@` is a register or a field that holds a link, and any other holds
a 64-bit number. examples/bank.ir is a longer program than the one above.

| Declaration | Meaning |
|-|-|
| `record Bank @log @accounts[50] total` | A kind of object and its fields. `[50]` makes a table. |
| `func f @a n -> link` … `end` | A function that only this file calls. The result is `link`, `number` or left out. |
| `entry f @a` … `end` | One that outside code may call too, with any object. `main` is always one. |
| `extern f @a n` | Outside code, which might collect, unless the line ends with `nocollect`. |

| Instruction | Meaning |
|-|-|
| `@a = new Bank` | Might collect, and then makes an object, which is young unless it's large. With `nocollect` after it, it never collects. |
| `poll` | Might collect. |
| `store @a Bank.accounts[i] @b` | Stores a link or `null`, and runs a barrier. A number's store has none. |
| `store.bare @a Bank.log @b` | Stores a link with no barrier. |
| `barrier @a` | If @a is old, puts on record what `--barrier` says, until the next collection. |
| `@b = load @a Bank.log`, `n = load @a Bank.total` | Reads a field. |
| `@b = @a`, `n = 5`, `n = n + 1` | Copies or computes, with `+ - * / %`. |
| `top:`, `goto top`, `if n < 9 goto top` | Jumps, with `== != < <= > >=`. Links have `==` and `!=`. |
| `call f @a 3`, `@b = call f @a 3`, `return`, `return @a` | Calls and returns. |
| `print n` | Prints a number. |

## What's thinned
- A barrier is **dropped** if the object is young on every path, or the value is always null. Youth
  passes into a function if every caller's argument is young, and out through its result. An object
  that's born old is never young.
- It's **combined** with an earlier one if, on every path, the object is young or has been put on
  record since anything might have collected.
- One is **added** above a loop, in place of those inside, if the loop never collects and its first
  turn is sure to store to the object. Each path of that turn may have a store of its own, through
  the object's register or a copy that's made in the turn, but a store in a called function doesn't
  count. Nor does one through a register that only holds the copy on some of the paths to it. The
  loop's blocks can be written anywhere in its function.

Under `card`, only stores to plain fields are combined or get a barrier above a loop, and a store to
a table covers nothing. Under `slot`, barriers are only dropped.

## How sure it is
In short, the search for needless barriers isn't proved, but its result is checked on every call.
It's proved that a program which passes those checks never misses a link, does what the original
does, and runs no more barriers if it finishes. Reading a program, finding the savings and wording
the reports are only tested. The rest of this section gives the details and the assumptions.

All of this is for each of the three kinds of barrier, with any `--large` or none, and with any
`--keep`. But it's only for the runtime that the options describe: nothing is proved of a file
that's thinned or verified for one runtime and run on another.

**Checked on every call.** The analysis and the thinning aren't proved. Their result has to pass two
checkers before anything is printed, or the command panics. `thin` also reads its own text back, and
puts that through both. `verify` uses the first.
- src/checker.stet checks that a path reaches each bare store, and that each is safe.
- src/matching.stet checks that the declarations and instructions are still the original's, but for
  the barriers and the loop tests that are copied above them. It also checks that no path which
  finishes runs more barriers than the original's.

The result and the text are also checked to have no bare store at a line that `--keep` names.

**Proved of a program that passes the first checker,** and so of any that `thin` prints or `verify`
passes:
- A path from main or an entry reaches each of its bare stores, if each call is taken to return and
  each branch to go both ways (src/checker.stet).
- It never misses a link. Every link from old to young is on record at each collection, and when the
  run ends (src/reference.stet).

**Proved of a program that passes both** (src/lockstep.stet). `verify` has no original to go by, so
it says nothing of these:
- It prints what the original does, leaves the same heap, and ends with the same result or the same
  kind of fault. The heaps can differ in which objects are on record.
- If it finishes, it has run no more barriers than the original.

All but the first of those four hold for a run of any length that starts at main or an entry, with
any arguments, on a heap whose links from old to young are all on record. They don't cover outside
code calling a function that isn't marked as an `entry`. And they assume that:
- The collector only runs at a `poll`, a `new` or a call to an extern, and never at one that's
  marked `nocollect`. It may take or skip any of those chances. A collector that can start at any
  other moment isn't covered.
- A collection makes every object old, and nothing moves or dies.
- An extern does nothing else. It stores no link, and doesn't call back into the program.

That's how the plain interpreter in src/reference.stet works. The three proofs are about its runs,
unless it panics, and the command doesn't use it. They start from the program as it was read, and
not from its text. The last two step the two versions side by side, with the same collections. That
each then runs just as it would alone is only tested.

**Proved of `--keep`** (src/keeping.stet): it's refused just if a line that it names has no link
store, and the lowest such line is the one that's picked for the message. Otherwise the lines to
keep are exactly those that were named. That their stores have barriers is checked on every call.

**Proved of the simulator** that `run` and `compare` use (src/heap.stet and src/machine.stet):
- A collection fails for a missed link just if some link from an old object to a young one isn't on
  record, and then it names such a link. The run ends there, with that link as its ending.
- A barrier on an old object puts on record just the slots that its kind says, and one on a young
  object puts none there. After a store's barrier, that slot isn't a missed link.
- A collection that passes leaves nothing young or on record.
- In a run that ends, a collection follows the last link store.

Those proofs find the objects by walking the heap from header to header. It's only tested that each
link and register points at one of them, that the simulator knows which slots are plain fields, that
each instruction does the right thing to the heap, and that a collection copies all that's live and
keeps it as it was.

**The rest is only tested,** by examples and on random programs. The tests check these things:
- The options and a program are read correctly, which includes counting a record's slots and telling
  its tables from its plain fields. The thinned text keeps its comments and layout.
- Needless barriers are found, and the checkers accept what the thinning makes. A slow model says
  which loops get a barrier above them, with their blocks in any order.
- `--keep` changes no other line or row, unless a path could then run more barriers than the
  original. A slow model decides which it is. Standard error then names just the other stores that
  get their barriers back.
- Neither interpreter panics, and the simulator agrees with the plain one: on the output and the
  heap after each collection, on the counts, and on how and where a run ends.
- `verify` lists just the bare stores that are unreached or unsafe, once each and in order, and only
  says "safe" if there are none. A slow model checks the whole list.
- `compare` reports what happened, and each report has the right wording and exit code.
- Each link store and each barrier has a row in `explain`, and its reason is true. A slow model
  checks each row against every path of the thinned program.

## Limits on time and memory
There's no limit on a program's size, and 900,000 lines of small functions are thinned in two or
three seconds. Under `card` the program is analyzed twice, which takes about two thirds longer. Some
shapes of program cost much more.
- One very large function can be slow, and take gigabytes. Its memory grows with the number of
  labels times the number of link registers, and its time with at least the number of lines times
  that of link registers.
- Time grows with the square of how deep loops nest.
- It also grows with the square of how many calls in a row each take the link that the last
  returned: 1,000 such calls take 0.1 s, and 10,000 take 11 s.
- Thinning is about as slow if main calls each of 10,000 functions, and each returns the link that
  the next one returns.
- `--keep` adds about 40%, even in a ring of 20,000 functions or with 20,000 loops inside an outer
  one. That's timed on nine shapes of program, and isn't a bound: at worst, finding what pays for a
  barrier grows with the square of a cycle's size.
- With `--every 1`, the time that `run` and `compare` take grows with the square of the run, if the
  heap grows too.

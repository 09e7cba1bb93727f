# Reviews

## 2027-01-09, at 41911ed
I found two bugs. Neither loses a link, or changes what a thinned program does.

### What I tried
- About 50,000 random programs, with nested loops, stray jumps, recursion and entries, on each kind
  of barrier, with and without `--large` and `--keep`. An interpreter of my own ran each original and
  thinned text, and agreed with `compare` on the ending and the counts. Nothing panicked, missed a
  link, or finished with more barriers. `verify` passed all that `thin` printed, and no hand-thinned
  program that missed a link. On a fifth of them, I compared `thin` and `explain` without `--keep`
  with 09d6177, from before that option: they print the same.
- examples/bank.ir cut short at every byte, 30,000 garbled copies of it, and the file twice over,
  through a link, and piped from `thin` into `thin`. Odd spaces and line ends, a byte order mark, odd
  values for the options, and arithmetic at its limits.
- Programs of up to 900,000 lines, in a dozen shapes.

### Bug 1: one `--keep` turns a thinning of under a second into seven minutes
The input is 20,000 small functions, each with one loop. Each calls the next, and the last may start
the batch again. It has 580,008 lines.

    awk -v n=20000 'BEGIN {
      print "record Node @next\nfunc main\n@a = new Node\npoll\ncall p0 @a\nend"
      for (i = 0; i < n; i++) {
        print "func p" i " @a\npoll\nk = 3"
        print "again:\nstore @a Node.next @a\nk = k - 1\nif k > 0 goto again"
        for (j = 0; j < 20; j++) print "k = k + 1"
        print (i < n - 1 ? "call p" i + 1 " @a" : "if k > 0 goto done\ncall p0 @a\ndone:") "\nend"
      }
    }' > batch.ir
    barriers thin batch.ir --keep 11

**The right answer** is the same text in seconds. It differs from the plain one in two lines, and the
option is for trying one build after another. README.md warns that time can grow with the square of
the labels, but says that "20,000 take 5 s", and this file has 20,001.

**What it did:**

| n | Lines | `thin` | `thin --keep 11` |
|-|-|-|-|
| 5,000 | 145,008 | 0.1 s | 16 s |
| 10,000 | 290,008 | 0.3 s | 106 s |
| 20,000 | 580,008 | 0.6 s | 409 s |

A single function with 20,000 labels and 420,000 lines also went from 0.3 s to 37 s.

### Bug 2: a loop that's sure to store to an object doesn't always get a barrier above it

    record Bank @credit @debit
    record Entry
    func main n
      @bank = new Bank
      @entry = new Entry
    again:
      odd = n % 2
      if odd == 1 goto debit
      store @bank Bank.credit @entry
      goto next
    debit:
      store @bank Bank.debit @entry
    next:
      n = n - 1
      if n > 0 goto again
    end

**The right answer** is one barrier above the loop, and both stores combined. README.md says that one
is added "if the loop never collects and its first turn is sure to store to the object", and none of
the exceptions in NOTES.md applies. Thinned that way by hand, the program passes `verify`, and runs 1
barrier in 1,000 turns.

**What it did:** `explain` says "0 combined, 2 kept, 0 added", and `compare FILE 1000` says "Thinning
saved 0 of 1,000 barriers". A loop also gets none if each turn stores through a copy (`@b = @bank`,
and then `store @b …`), or by calling a function that only stores to its argument.

### For the owner to decide
README.md or NOTES.md names each of these gaps. I tried them, and they could hurt a user.
- **`--keep` can put back barriers that weren't named,** though the ticket says that the rest of the
  text stays. It's the open question in NOTES.md. Take a loop that stores to `@bank` under an `if`,
  and then always. Keep the second store, and the first gets its barrier back too, while the one
  above the loop goes. Naming a store in one entry can also take the barrier from above a loop in
  another, if a store is named there as well. `thin` says nothing of either, so a team whose heap bug
  goes away may blame the wrong store.
- **`verify` passes an empty file.** So `barriers thin missing.ir | barriers verify -` prints "Every
  bare store is safe on every path." and exits with 0, after `thin`'s error on standard error.
- **The defaults are the least safe choice, and the thinned text doesn't name its options.** bank.ir,
  thinned with none, passes `verify` with none, but fails it with `--barrier card` or `slot`. It
  still finishes `run FILE 10000` on both, so a run is no check of that.
- **A missing `entry` mark goes unnoticed.** If the file only passes a function young objects, its
  stores go bare and pass `verify`. Add the mark to that text, and `verify` refuses them.
- **Some shapes are slow without `--keep`.** 10,000 calls in a row that each take the last one's link
  took 10 s, as README.md says. So, nearly, did a shape that it doesn't list: main calls each of
  10,000 functions, and each returns the link that the next one returns (50,000 lines, 9 s).

## 2027-01-09, at c6dfad4
I found one more bug. It costs savings, and loses no link. The code hasn't changed since the review
above, so its two bugs are still open.

### What I tried
That review looked at safety, counts and garbled text. So I looked at what the reports say, at how a
program is laid out, and at the simulator's speed.
- About 89,000 random programs, with blocks out of line and jumps out of nested loops, on each kind
  of barrier, with and without `--large` and `--keep`. Nothing panicked, and all of this held:
  - Each row of `explain` agrees with `thin`'s text, and each line that it cites holds what it says.
    "Still young", "covered" and "null" were true each time that my own interpreter ran the store.
  - With half the stores made bare by hand, `run --every N --fuel N` agrees with that interpreter on
    the output, the exit code, the counts and the line of a fault. In the 7,000 runs that missed a
    link, it named a link that was missed, and the right lines.
  - Nothing changes with keywords for names (`end = 0`, `store:`), comments that look like code, or
    mixed line ends. With the declarations shuffled, no store's fate changes.
- Each control character and Unicode space at five places in a line. Negative arguments, repeated
  options, options before the command, a folder as the file, and closed or full streams.
- Sixteen more large shapes, of up to 900,000 lines, such as 200,000 fields, 100,000 entries or
  externs, and a random call graph. A run that fills a table of a million entries, drops it, and then
  collects 333,000 times. The slow ones are below.

### Bug: a loop gets no barrier above it if one of its blocks is written below it

    record Bank @last
    record Entry
    func main n
      @bank = new Bank
      @entry = new Entry
    again:
      store @bank Bank.last @entry
      if n == 500 goto report
    back:
      n = n - 1
      if n > 0 goto again
      return
    report:
      print n
      goto back
    end

**The right answer** is one barrier above `again:`, and the store combined. The loop never collects,
its first instruction is the store, and it's only entered by running into its label. So README.md
says that it gets one, and no exception in NOTES.md applies. Thinned that way by hand, the program
passes `verify`, and runs 1 barrier in 1,000 turns. Going out to a rare case and back is ordinary in
a program that's written with `goto`.

**What it did:** `explain` says "0 combined, 1 kept, 0 added", and `compare FILE 1000` says "Thinning
saved 0 of 1,000 barriers". With `print n` moved up into the loop, it saves 999.

The same goes for a loop that begins with its exit test, if the code that it exits to lies above such
a block. With `done:` and its `return` moved to the end, this body too goes from 0 saved to 999:

    again:
      if n == 0 goto done
      store @bank Bank.last @entry
      n = n - 1
      if n == 500 goto report
      goto again
    done:
      return
    report:
      print n
      goto again

This breaks the same sentence of README.md as bug 2 above. There it was the form of the store that
mattered, and here it's only the order of the blocks.

### For the owner to decide
README.md or NOTES.md names the first two gaps, and neither names the rest.
- **On a large heap, `run` hardly collects, and can pass an unsafe program.** Give examples/unsafe.ir
  1,000 turns, and each of the seeds from 1 to 100 finds its missed link. Then have main first make
  one object with a table of a million entries. Now 58 of those seeds exit with 0, and so does the
  default, whose only hint is "collections 2". `verify` still refuses the file.
- **One large function can take gigabytes.** With a new link register and a label every five lines,
  as a compiler might write it, `thin` took 3 s and 0.7 GB for 50,000 lines, and 28 s and 6 GB for
  150,000. A function with 50,000 jumps to one shared block, which jumps back to each by number,
  last first, took 14 s.
- **`--every 1` takes time that grows with the square of the run,** if the heap grows too.
  `compare examples/bank.ir 40000` takes 0.1 s, and 92 s with it. It's the option that a user would
  turn to for the first gap.
- **A miss that's found in an extern cites the extern's declaration.** `run` says "failed the
  collection at line 2", where line 2 is `extern log`, and not which call to `log` it was. The line
  of the store is right.

#!/bin/sh
# Runs the built program, $PROGRAM, on inputs that are large in each way that could make it slow.
set -eu

# Thins a program and checks the result, and then expects a line from each of explain and compare.
# Any other arguments are options, which verify gets too, except for --keep.
check() {
  file=$1 explained=$2 compared=$3
  shift 3
  runtime=$(printf '%s\n' "$@" | sed '/^--keep=/d')
  "$PROGRAM" thin "$file" "$@" | "$PROGRAM" verify - $runtime > /dev/null
  "$PROGRAM" explain "$file" "$@" | grep -F "$explained"
  "$PROGRAM" compare "$file" "$@" | grep -F "$compared"
}

# Prints a --keep for each line of a file that matches a pattern.
keep_each() { awk -v pattern="$2" '$0 ~ pattern { print "--keep=" NR }' "$1"; }

# A chain of 20,000 calls, each to a function that's declared above its caller.
awk 'BEGIN {
  print "record Node @next\nfunc f0 @p n\nend"
  for (i = 1; i <= 20000; i++) {
    print "func f" i " @p n\n@a = new Node\nstore @a Node.next @p"
    print "again:\nstore @p Node.next @a\nn = n - 1\nif n > 0 goto again"
    print "call f" i - 1 " @a 3\nend"
  }
  print "func main\n@a = new Node\ncall f20000 @a 3\nend"
}' > chain.ir
check chain.ir '20000 dropped, 20000 combined, 0 kept, 20000 added' 'saved 60,000 of 80,000'
check chain.ir '20000 dropped, 20000 combined, 0 kept, 20000 added' 'saved 60,000 of 80,000' \
  --barrier card
check chain.ir '20000 dropped, 0 combined, 20000 kept, 0 added' 'saved 20,000 of 80,000' \
  --barrier slot
check chain.ir '0 dropped, 20000 combined, 20000 kept, 20000 added' 'saved 40,000 of 80,000' \
  --large 1

# Without its main, none of that chain's bare stores is reached.
"$PROGRAM" thin chain.ir | sed 's/^func main$/func Main/' > unreached.ir
code=0
"$PROGRAM" verify unreached.ir > report || code=$?
[ "$code" = 1 ]
[ "$(grep -cF "can't be checked" report)" = 40000 ]

# Each function's young store can pay for the barrier above its loop, unless that's named too.
check chain.ir '20000 dropped, 0 combined, 20000 kept, 20000 added' 'saved 0 of 80,000' \
  $(keep_each chain.ir '^store @p')
check chain.ir '0 dropped, 0 combined, 40000 kept, 0 added' 'saved 0 of 80,000' \
  $(keep_each chain.ir '^store')

# One function with 2,000 link registers and as many labels.
awk 'BEGIN {
  print "record Node @next\nfunc main\n@r0 = new Node"
  for (i = 1; i <= 2000; i++) {
    print "@r" i " = new Node\nif 1 < 0 goto skip" i "\nstore @r" i " Node.next @r" i - 1
    print "skip" i ":\nstore @r" i - 1 " Node.next @r" i
  }
  print "end"
}' > wide.ir
check wide.ir '2000 dropped, 0 combined, 2000 kept' 'saved 2,000 of 4,000'

# Loops that are nested 2,000 deep.
awk 'BEGIN {
  print "record Node @next\nfunc main\n@a = new Node\npoll"
  for (i = 1; i <= 2000; i++) print "top" i ":"
  print "store @a Node.next @a"
  for (i = 2000; i >= 1; i--) print "if 1 < 0 goto top" i
  print "end"
}' > deep.ir
check deep.ir '1 combined, 0 kept, 1 added' 'saved 0 of 1 barrier'
check deep.ir '0 combined, 1 kept, 0 added' 'saved 0 of 1 barrier' $(keep_each deep.ir '^store')

# One function with 20,000 loops. Each stores in one arm of an if, and through a copy in the other,
# which is written at the end of the function.
awk 'BEGIN {
  print "record Node @next\nfunc main\n@a = new Node"
  for (i = 1; i <= 20000; i++) {
    print "poll\nk = 3\ntop" i ":\nk = k - 1\nif k == 1 goto far" i "\nstore @a Node.next @a"
    print "back" i ":\nif k > 0 goto top" i
  }
  print "return"
  for (i = 1; i <= 20000; i++) print "far" i ":\n@b = @a\nstore @b Node.next @a\ngoto back" i
  print "end"
}' > far.ir
check far.ir '40000 combined, 0 kept, 20000 added' 'saved 40,000 of 60,000'

# A table that's born old, and has a million entries put on record one by one.
cat > table.ir <<'END'
record Ledger @entries[1000000]
record Entry
func main
  @ledger = new Ledger
  i = 0
again:
  @entry = new Entry nocollect
  store @ledger Ledger.entries[i] @entry
  i = i + 1
  if i < 1000000 goto again
end
END
for kind in card slot; do
  check table.ir '0 combined, 1 kept, 0 added' 'links checked  1,000,000  1,000,000' \
    --barrier "$kind" --large 1000000
done

# Recursion that's a million calls deep, with a chance to collect in each.
printf 'func main n\nif n == 0 goto done\npoll\nn = n - 1\ncall main n\ndone:\nend\n' > recursive.ir
"$PROGRAM" compare recursive.ir 1000000 | grep -F 'Both runs finished.'

# A million transfers, which leave two million objects live.
"$PROGRAM" compare "$(dirname "$0")/../examples/bank.ir" 1000000 | grep -F 'Both runs finished.'

#!/bin/sh
# Checks that `--keep` takes the built program, $PROGRAM, a few times as long as a plain thinning.
set -eu

milliseconds() { echo $(($(date +%s%N) / 1000000)); }

# Thins a program with and without one `--keep`, and expects so many barriers to leave the tops of
# its loops. The named store is the only other line that changes.
check() {
  file=$1 line=$2 taken_away=$3
  start=$(milliseconds)
  "$PROGRAM" thin "$file" > plain
  limit=$((6 * ($(milliseconds) - start) / 1000 + 2))
  timeout "$limit" "$PROGRAM" thin "$file" --keep "$line" > kept ||
    { echo "$file: --keep $line failed, or took over $limit s"; exit 1; }

  [ $(($(grep -c '^barrier' plain) - $(grep -c '^barrier' kept))) = "$taken_away" ]
  grep -v '^barrier' plain | sed "${line}s/^store.bare/store/" > expected
  grep -v '^barrier' kept | cmp - expected
}

# Small functions that call each other in a ring, each with a loop that stores.
ring() {
  awk -v n="$1" 'BEGIN {
    print "record Node @next\nfunc main\n@a = new Node\npoll\ncall p0 @a\nend"
    for (i = 0; i < n; i++) {
      print "func p" i " @a\npoll\nk = 3"
      print "again:\nstore @a Node.next @a\nk = k - 1\nif k > 0 goto again"
      for (j = 0; j < 20; j++) print "k = k + 1"
      print (i < n - 1 ? "call p" i + 1 " @a" : "if k > 0 goto done\ncall p0 @a\ndone:") "\nend"
    }
  }'
}

# One function, with such loops inside an outer one.
nest() {
  awk -v n="$1" 'BEGIN {
    print "record Node @next\nfunc main\n@a = new Node\nouter:"
    for (i = 0; i < n; i++) {
      print "poll\nk = 3\nagain" i ":\nstore @a Node.next @a\nk = k - 1\nif k > 0 goto again" i
      for (j = 0; j < 15; j++) print "k = k + 1"
    }
    print "if k < 0 goto outer\nend"
  }'
}

ring 20000 > ring.ir
check ring.ir 11 1
nest 20000 > nest.ir
check nest.ir 8 1

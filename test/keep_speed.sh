#!/bin/sh
# Checks that `--keep` takes the built program, $PROGRAM, a few times as long as a plain thinning.
# Each program has one long cycle, of calls or of jumps, that passes 20,000 loops.
set -eu

milliseconds() { echo $(($(date +%s%N) / 1000000)); }

# Thins p.ir with and without keeping its marked store. Besides that store, nothing may change but
# the barrier above its loop, which stays just if it's paid for, and a test that's copied with it.
check() {
  shape=$1 is_paid=$2
  start=$(milliseconds)
  "$PROGRAM" thin p.ir > plain
  limit=$((6 * ($(milliseconds) - start) / 1000 + 2))
  line=$(grep -n '# marked' p.ir | cut -d: -f1)
  timeout "$limit" "$PROGRAM" thin p.ir --keep "$line" > kept ||
    { echo "$shape, paid $is_paid: --keep $line failed, or took over $limit s"; exit 1; }

  [ "$(grep -c '^barrier' plain)" = 20000 ]
  [ "$(grep -c '^barrier' kept)" = $((19999 + is_paid)) ]
  grep -v -e '^barrier' -e '^if' plain | sed '/# marked/s/^store.bare/store/' > expected
  grep -v -e '^barrier' -e '^if' kept | cmp - expected
}

# Prints the ith loop, in one of two forms. The first is marked, and a store of null can pay for it.
loop='
  function loop(i, has_exit_test, padding,  j) {
    print "poll\nk = 3\nagain" i ":" (has_exit_test ? "\nif k == 0 goto out" i : "")
    print "store @a Node.next @a" (i == 0 ? " # marked" : "") "\nk = k - 1"
    print has_exit_test ? "goto again" i "\nout" i ":" : "if k > 0 goto again" i
    if (i == 0 && is_paid) print "store @a Node.next null"
    for (j = 0; j < padding; j++) print "k = k + 1"
  }'

# Small functions that call each other, each with a loop.
functions() {
  awk -v n=20000 -v shape="$1" -v is_paid="$2" "$loop"'
    function call(i) { print "call p" (i + n) % n " @a" }
    BEGIN {
      print "record Node @next\nfunc main\n@a = new Node\npoll\ncall p0 @a\nend"
      for (i = 0; i < n; i++) {
        print "func p" i " @a"
        loop(i, 0, shape == "ring" ? 20 : 5)
        if (shape != "ring" || i == n - 1) print "if k > 0 goto done"
        if (shape == "both_ways" || shape == "scattered") {
          print "if k < 0 goto onward"
          call(shape == "scattered" ? i * 7919 : i - 1)
          print "return\nonward:"
        }
        call(shape == "backward_ring" ? i - 1 : i + 1)
        print "done:\nend"
      }
    }'
}

# One function, with the loops inside an outer one.
blocks() {
  awk -v n=20000 -v shape="$1" -v is_paid="$2" "$loop"'
    BEGIN {
      print "record Node @next\nfunc main\n@a = new Node\ngoto part0"
      for (at = 0; at < n; at++) {
        i = shape == "last_first" ? n - 1 - at : at
        print "part" i ":"
        loop(i, shape == "exit_tests", shape == "nest" ? 15 : 5)
        if (shape == "overlapping" && i > 0) print "if k < 0 goto part" i - 1
        if (shape == "two_ways_in") {
          saving = "store @a Node.next null\n"
          print "if k < 0 goto side" i "\nturn" i ":\n" saving "goto test" i
          print "side" i ":\n" saving saving "test" i ":\nif k < 0 goto turn" i
        }
        print "goto part" i + 1
      }
      print "part" n ":\nif k < 0 goto part0\nend"
    }'
}

for is_paid in 0 1; do
  for shape in ring backward_ring both_ways scattered; do
    functions "$shape" "$is_paid" > p.ir
    check "$shape" "$is_paid"
  done
  for shape in nest exit_tests last_first overlapping; do
    blocks "$shape" "$is_paid" > p.ir
    check "$shape" "$is_paid"
  done
done

# Between its loops are small ones that have two ways in, and whose savings always pay.
blocks two_ways_in 1 > p.ir
check two_ways_in 1

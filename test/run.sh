#!/bin/sh
# Tests the output and exit codes of the built program, $PROGRAM. It runs in an empty folder.
set -eu

# Runs a command, saves what it prints in the files out and err, and checks its exit code.
expect_exit() {
  expected_code=$1
  shift
  code=0
  "$@" > out 2> err || code=$?
  if [ "$code" != "$expected_code" ]; then
    echo "$*: expected exit code $expected_code, but got $code: $(cat err)"
    exit 1
  fi
}

expect_text() {
  grep -qF -- "$2" "$1" || { echo "expected '$2' in $1, but got: $(cat "$1")"; exit 1; }
}

examples=$(dirname "$0")/../examples

expect_exit 0 "$PROGRAM" run "$examples/bank.ir" 1000
expect_text err 'The run finished.'
mv out original_output

expect_exit 0 "$PROGRAM" thin "$examples/bank.ir"
mv out thinned.ir
expect_exit 0 "$PROGRAM" verify thinned.ir
expect_exit 0 "$PROGRAM" run thinned.ir 1000 --every 1
diff original_output out

expect_exit 0 "$PROGRAM" explain "$examples/bank.ir"
expect_text out '16 link stores. Barriers: 7 dropped, 3 combined, 6 kept, 1 added.'

expect_exit 0 "$PROGRAM" compare "$examples/bank.ir" 10000
expect_text out 'Thinning saved 60,321 of 80,643 barriers (74.8%).'

expect_exit 0 "$PROGRAM" explain "$examples/bank.ir" --keep 62 --keep 52
expect_text out '62  transfer      kept      --keep asks for it'
expect_exit 0 "$PROGRAM" compare "$examples/bank.ir" 10000 --keep 62 --keep 52
expect_text out 'Thinning saved 50,211 of 80,643 barriers (62.3%).'

expect_exit 1 "$PROGRAM" verify "$examples/unsafe.ir"
expect_text out 'line 10 needs a barrier'

expect_exit 1 "$PROGRAM" run "$examples/unsafe.ir"
expect_text err "isn't on record"

expect_exit 2 "$PROGRAM" run missing
expect_text err 'no such file or folder'

# Lost output isn't bad input, and each command reports it in the same way.
to_full_disk() { "$@" > /dev/full; }
if [ -w /dev/full ]; then
  for command in thin explain verify; do
    expect_exit 101 to_full_disk "$PROGRAM" "$command" "$examples/bank.ir"
    expect_text err 'standard output'
  done
  for command in compare run; do
    expect_exit 101 to_full_disk "$PROGRAM" "$command" "$examples/bank.ir" 10
    expect_text err 'standard output'
  done
fi

# A reader that stops early ends a command quietly. Each prints far more than a pipe holds.
awk 'BEGIN {
  print "record Node @next\nfunc main\n@a = new Node"
  for (i = 0; i < 50000; i++) print "store @a Node.next @a\nprint 1234567890123456789"
  print "end"
}' > long.ir
for command in thin explain run; do
  { code=0; "$PROGRAM" "$command" long.ir 2> err || code=$?; echo "$code" > code; } | head -n 1 > out
  if [ "$(cat code)" != 141 ] || [ -s err ]; then
    echo "$command | head: expected a quiet 141, but got $(cat code): $(cat err)"
    exit 1
  fi
done

expect_exit 0 "$PROGRAM" --help
expect_text out usage

#!/bin/sh
# Tests the output and exit codes of the built program, $PROGRAM. It runs in an empty folder.
set -eu

# Plays a script, saves what it prints in the file out, and checks its exit code.
play() {
  printf '%b' "$2" > script
  code=0
  "$PROGRAM" script > out 2>&1 || code=$?
  [ "$code" = "$1" ] || { echo "expected exit code $1, but got $code: $(cat out)"; exit 1; }
}

expect_text() {
  grep -qF -- "$1" out || { echo "expected '$1', but got: $(cat out)"; exit 1; }
}

play 0 ''
expect_text '0 of 0 orders confirmed'

play 0 'sell 5 at 2\nbuy 3 at 2.50\nwait 1000000\n'
expect_text '3 at 2.00 with #1'
expect_text '0 gaps, 0 handovers, 0 messages between replicas'

play 0 'buy 1 at 2, delay all by 1000000\n'
expect_text 'voted empty by r1 r2; r1 r2 r3 ignored the late packet'

play 1 'stop all\nbuy 1 at 2\n'
expect_text '0 of 1 order confirmed'

play 2 'buy 1 at 2, lose r9\n'
expect_text 'gaps: line 1: expected `all`, or replicas'

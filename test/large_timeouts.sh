#!/bin/sh
# Plays 100,000 orders with timeouts through an outage.
set -eu

# play CLAUSES BEFORE AFTER SUMMARY
play() {
  awk -v clauses="$1" -v before="$2" -v after="$3" 'BEGIN {
    print before
    for (i = 0; i < 100000; i++) printf "%s 1 at 10, %s\n", (i % 2 ? "buy" : "sell"), clauses
    print after
  }' > script

  # This takes about a second. Looking at every waiting order in each tick would take far longer.
  timeout 20 "$PROGRAM" script > out
  grep -qF "$4" out || { echo "expected '$4', but got: $(tail -n 2 out)"; exit 1; }
}

stale='0 of 100,000 orders confirmed, 100,000 timed out.'
play 'timeout 80' 'stop all' 'wait 100\nresume all' "$stale"
play 'timeout 80' 'stop all' '' "$stale"
play 'lose all, timeout 49' '' '' "$stale"
play 'timeout 1000000' 'stop all' 'resume all' '100,000 of 100,000 orders confirmed.'

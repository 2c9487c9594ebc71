#!/bin/sh
# Plays long scripts and the largest group. Exit code 0 means that every order was confirmed.
set -eu

# play ORDERS BEFORE AFTER, with a restart after every 10,000 orders.
play() {
  awk -v count="$1" -v before="$2" -v after="$3" 'BEGIN {
    print before
    for (i = 1; i <= count; i++) {
      printf "%s %d at 10.%02d\n", (i % 2 ? "buy" : "sell"), 1 + i % 97, i * 37 % 89
      if (i % 10000 == 0) print "restart"
    }
    print after
  }' > script
  "$PROGRAM" script > out
  tail -n 2 out
}

play 100000 'replicas 5\nloss 30%\njitter 5' 'stop r1 r2'
play 100000 'stop r2 r3\nloss 10%' 'resume all'
play 200 'replicas 999\nloss 20%' 'restart\nstop r1'
play 100000 'stop r3\nloss 10%' ''
play 1 "replicas 99\nstop $(seq -s ' ' -f 'r%g' 49)" ''

#!/bin/sh
# An order with 10,000 trades waits through the longest outage, and is sent 20,000 times.
set -eu

[ -x /usr/bin/time ] || { echo 'GNU time is needed to read the peak memory' > "$SKIP_FILE"; exit 0; }

# play LINES, which come while the followers are stopped.
play() {
  awk -v lines="$1" 'BEGIN {
    for (i = 0; i < 10000; i++) print "sell 1 at 1"
    print "wait 5\nstop r2 r3\n" lines "\nwait 1000000\nresume all"
  }' > script

  /usr/bin/time -f %M -o peak "$PROGRAM" script > out
  [ "$(cat peak)" -lt 195000 ] || { echo "it took $(cat peak) KB"; exit 1; }
}

play 'buy 10000 at 1'

# Behind a gap, the leader answers all the resends at once.
play 'sell 1 at 2, lose all\nbuy 10000 at 1'

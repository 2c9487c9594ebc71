#!/bin/sh
# Rests 100,000 orders at one price, then amends each, and then cancels each.
set -eu

# play STRIDE TERMS RESULT. The stride sets the sequence in which the orders are picked.
play() {
  awk -v stride="$1" -v terms="$2" 'BEGIN {
    count = 100000
    for (i = 0; i < count; i++) print "sell 10 at 10"
    for (i = 0; i < count; i++) printf "amend %d to %s\n", 1 + i * stride % count, terms
    for (i = 0; i < count; i++) printf "cancel %d\n", 1 + i * stride % count
    print "buy 1 at 99"
  }' > script

  # This takes about a second. Searching the queue for each order would take far longer.
  timeout 20 "$PROGRAM" script > out
  [ "$(grep -c "$3\$" out)" = 100000 ] || { echo "not every amend $3"; exit 1; }
  [ "$(grep -c "cancelled ${2%% *}\$" out)" = 100000 ] || { echo "a cancel went wrong"; exit 1; }
  grep -q '^  buy   99.00  1  *#300001$' out || { echo "a cancelled order traded"; exit 1; }
}

for stride in 1 99999 37813; do
  play "$stride" '5 at 10' 'kept its place'
  play "$stride" '20 at 10' 'lost its place'
done

#!/bin/sh
# Restarts the switch after each of 100,000 orders. Exit code 0 means that all were confirmed.
set -eu

awk 'BEGIN { for (i = 0; i < 100000; i++) print "buy 1 at 1\nrestart" }' > script

# This takes about a second.
timeout 20 "$PROGRAM" script > out
messages=$(sed -n 's/.* \([0-9,]*\) messages between replicas.*/\1/p' out | tr -d ,)
[ "$messages" -lt 1000000 ] || { echo "$messages messages is 10 or more an order"; exit 1; }

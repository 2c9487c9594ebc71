#!/bin/sh
# A handover has to finish while the network is still slow, since `stop all` ends all hope of it.
set -eu

for replicas in 3 5; do
  for jitter in 80 200 500; do
    for fault in 'restart' 'stop r1'; do
      printf '%s\n' "replicas $replicas" "jitter $jitter" 'sell 5 at 9' "$fault" 'buy 3 at 9' \
        'wait 100000' 'stop all' > script
      for seed in $(seq 20); do
        "$PROGRAM" --seed "$seed" script > out || { echo "failed at seed $seed:"; cat script; exit 1; }
      done
    done
  done
done

#!/bin/sh
# Measures busy queues, and fails if one takes more than README.md says. The results depend on the
# machine, so the gate doesn't run it. Run it by hand, from the project's top.
set -eu

stet build slow/busy_queue.stet -o tmp/busy_queue

# The number that README.md has before these words.
figure() {
  grep -oE "[0-9][0-9,.]* $1" README.md | cut -d ' ' -f 1 | tr -d , | grep .
}

item_bytes=$(figure 'bytes for an item')
status=0

check() {
  backlog=$1 adds=$2
  peak=$(tmp/busy_queue "$backlog" "$adds")
  allowed=$((backlog * item_bytes))
  echo "$backlog waiting, $adds adds: $((peak / 1000000)) MB of $((allowed / 1000000))"
  if [ "$peak" -gt "$allowed" ]; then status=1; fi
}

check 530000 3000000
check 1100000 6000000
exit $status

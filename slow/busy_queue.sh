#!/bin/sh
# Measures busy queues, and fails if one takes more than README.md says. It takes minutes, and the
# results depend on the machine, so run it by hand on a quiet one, from the project's top.
set -eu

stet build slow/busy_queue.stet -o tmp/busy_queue

# The number that README.md has before these words.
figure() {
  grep -oE "[0-9][0-9,.]* $1" README.md | cut -d ' ' -f 1 | tr -d , | grep .
}

item_bytes=$(figure 'bytes for an item')
seconds=$(figure 's for a million items')
status=0

check() {
  backlog=$1 adds=$2 urgent=$3 swing=$4 points=$5
  measured=$(tmp/busy_queue "$@")
  peak=${measured% *} slowest=${measured#* }

  most_bytes=$((backlog * item_bytes))
  most_ms=$(awk "BEGIN { print int($seconds * $backlog / 1000) }")

  # A small backlog's calls are so short that any pause of the machine would outlast them.
  verdict=ok
  if [ "$peak" -gt "$most_bytes" ] || { [ "$backlog" -ge 100000 ] && [ "$slowest" -gt "$most_ms" ]; }
  then
    verdict=OVER status=1
  fi

  echo "$verdict: $backlog waiting, $adds adds, $urgent% urgent, $swing% swings, $points points:" \
    "$((peak / 1000000)) MB of $((most_bytes / 1000000)), $slowest ms of $most_ms"
}

check 530000 3000000 0 0 0
check 1100000 6000000 0 0 0

# The tables double at each power of two, so an item costs the most just past one. The peak creeps
# up over the first rebuilds, so even a small backlog gets a long run.
for size in 10000 66000 100000 270000 530000 1000000 1100000 2100000; do
  for share in 0 50 100; do
    for depth in 0 100; do check $size $((10000000 + 4 * size)) $share $depth 0; done
  done
done

# An item's list of points is at its emptiest just past a power of two, too.
for count in 1 15 255; do
  for share in 0 100; do check 270000 2000000 $share 0 $count; done
done

exit $status

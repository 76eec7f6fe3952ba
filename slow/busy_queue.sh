#!/bin/sh
# Measures busy queues, and fails if one takes more than README.md says. It takes minutes, and the
# results depend on the machine, so run it by hand on a quiet one, from the project's top.
set -eu

stet build slow/busy_queue.stet -o tmp/busy_queue

# The number that README.md has before these words.
figure() {
  grep -oE "[0-9][0-9,.]* $1" README.md | cut -d ' ' -f 1 | tr -d , | grep .
}

# Prints the most bytes and milliseconds that README.md allows. Both its rule and its table have to
# hold, and the table is for items that list no points.
allowance() {
  if [ "$urgent" -eq 0 ]; then
    item_bytes=$(figure 'bytes for an item') seconds=$(figure 's for a million items') column=3
  else
    item_bytes=$(figure 'bytes if any are urgent') seconds=$(figure 's if any are urgent') column=5
  fi

  item_bytes=$((item_bytes + points * $(figure 'bytes for each point')))
  tr -d , < README.md | awk -F '|' "
    function min(a, b) { return a < b ? a : b }
    BEGIN {
      mb = $backlog * $item_bytes / 1e6 + $(figure 'MB for the process')
      seconds = $backlog * $seconds / 1e6
    }
    \$2 + 0 == $backlog && $points == 0 {
      mb = min(mb, \$$column + 0)
      seconds = min(seconds, \$($column + 1) + 0)
    }
    END { printf \"%.0f %.0f\", mb * 1e6, seconds * 1e3 }"
}

status=0

check() {
  backlog=$1 adds=$2 urgent=$3 swing=$4 points=$5
  allowed=$(allowance)
  most_bytes=${allowed% *} most_ms=${allowed#* }
  measured=$(tmp/busy_queue "$@")
  peak=${measured% *} slowest=${measured#* }

  # A small backlog's calls are so short that any pause of the machine would outlast them.
  if [ "$peak" -le "$most_bytes" ] && { [ "$backlog" -lt 100000 ] || [ "$slowest" -le "$most_ms" ]; }
  then
    verdict=ok
  else
    verdict=OVER status=1
  fi

  echo "$verdict: $backlog waiting, $adds adds, $urgent% urgent, $swing% swings, $points points:" \
    "$((peak / 1000000)) MB of $((most_bytes / 1000000)), $slowest ms of $most_ms"
}

check 530000 3000000 0 0 0
check 1100000 6000000 0 0 0

# The tables double at each power of two, so an item costs the most just past one. The peak creeps
# up over the first rebuilds, so even a small backlog gets a long run.
for size in 10000 66000 100000 270000 530000 1000000 1100000 2100000; do
  for share in 0 50 100; do
    for depth in 0 100; do check $size $((10000000 + 4 * size)) $share $depth 0; done
  done
done

# An item's list of points is at its emptiest just past a power of two, too.
for count in 1 15 255; do
  for share in 0 100; do check 270000 2000000 $share 0 $count; done
done

exit $status

// Keeps a queue busy and then empties it. Prints the process's peak memory in bytes, and the
// slowest call in milliseconds. busy_queue.sh runs it once for each shape, since a process has only
// one peak.
import framefill { Format, Item, Queue }
import random
import unix { Process }

const packet = Format { capacity: 1200, header_size: 16, alignment: 4, min_fragment: 32 }

// With no points to list, it can be split anywhere.
fn message(edit rng: random.Rng, points: Size) -> Item {
  if points == 0 { return Item { size: rng.below(2000), splits: :anywhere } }
  Item { size: points + 1 + rng.below(1000), splits: :at(List.filled_by(points, at => at + 1)) }
}

fn time<E>(call: fn() fails E) -> Duration {
  start = Clock.monotonic()
  call()
  Clock.monotonic() - start
}

fn main() {
  [backlog, adds, urgent_percent, swing_percent, points] = Env.args()
      .filter_map(arg => arg.to_int())
    else panic("usage: BACKLOG ADDS URGENT_PERCENT SWING_PERCENT POINTS")

  var rng = random.new(1), queue = Queue(packet), slowest = 0s

  // A new stream for each item is what costs the most.
  for stream in 1..=adds {
    item = Item { ..message(edit rng, points), stream, is_urgent: rng.below(100) < urgent_percent }
    slowest = max(slowest, time(() => { queue.add(item) }))

    // Now and then the sender catches up on part of its backlog, which then builds up again.
    most_waiting = if stream == adds {
      0
    } else if rng.below(2 * backlog) == 0 {
      backlog - rng.below(1 + backlog * swing_percent / 100)
    } else {
      backlog
    }

    while queue.waiting_items() > most_waiting {
      slowest = max(slowest, time(() => { _ = queue.take(1) }))
    }
  }

  :ok(_, _, peak) = Process.resource_usage() else panic("can't read the peak memory")
  Console.print("{peak} {slowest.ms()}")
}

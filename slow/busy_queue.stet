// Keeps a queue busy, and prints the process's peak memory in bytes. busy_queue.sh runs it once for
// each shape, since a process has only one peak.
import framefill { Format, Item, Queue }
import random
import unix { Process }

const packet = Format { capacity: 1200, header_size: 16, alignment: 4, min_fragment: 32 }

fn main() {
  [backlog, adds] = Env.args().filter_map(arg => arg.to_int()) else panic("usage: BACKLOG ADDS")

  var rng = random.new(1), queue = Queue(packet)
  for stream in 0..adds {
    queue.add(Item { size: rng.below(2000), stream, splits: :anywhere })
    while queue.waiting_items() > backlog { _ = queue.take(1) }
  }

  :ok(_, _, peak) = Process.resource_usage() else panic("can't read the peak memory")
  Console.print("{peak}")
}

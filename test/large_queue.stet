// Runs queues with large backlogs, each shaped so that a slip in one part would make every call
// take time in proportion to what's waiting.
import framefill { Format, Item, Queue }

const count = 1_000_000
const format = Format { capacity: 100, header_size: 10 }

// Checks that the next frame is just this item.
fn take_item(edit queue: Queue, number: Int) {
  [piece] = queue.take(1).plan.pieces() else panic("a take should give one piece")
  if piece.item != number { panic("item {piece.item} came in place of {number}") }
}

fn drain(streams: Int) {
  var queue = Queue(format)
  for number in 0..count { queue.add(Item { size: 90, stream: number % streams }) }
  for number in 0..count { take_item(edit queue, number) }
  if queue.waiting_items() > 0 { panic("items were left") }
}

fn keep_steady(backlog: Int) {
  var queue = Queue(format)
  for number in 0..backlog + count {
    queue.add(Item { size: 90, stream: number })
    if number >= backlog { take_item(edit queue, number - backlog) }
  }
}

// Every frame starts with the large item, and has room for a short one too.
fn pass_by(large: Item) {
  var queue = Queue(format)
  queue.add(large)
  for number in 1..count {
    queue.add(Item { size: 20, stream: number })
    if queue.take(1).plan.pieces().size != 2 { panic("a short item was held up") }
  }
}

// The large item's next piece spans a million points, and never fits the gaps that are offered.
fn top_up_past_stuck_item() {
  var queue = Queue(Format { capacity: 2 * count, header_size: 10, min_fragment: count })
  queue.add(Item { size: 3 * count, splits: :at(List.filled_by(3 * count, at => at)) })
  for number in 1..count {
    queue.add(Item { size: 20, stream: number })
    if not queue.take(0, used: 2 * count - 50).is_topped_up { panic("a short item was held up") }
  }
}

// Each urgent item goes at once, and the million ordinary ones are still waiting at the end.
fn pass_the_backlog() {
  var queue = Queue(format)
  for number in 0..count { queue.add(Item { size: 90, stream: 1 + number % 1000 }) }
  for number in count..2 * count {
    queue.add(Item { size: 90, is_urgent: true })
    take_item(edit queue, number)
  }

  if queue.waiting_items() != count or queue.waiting_bytes() != 90 * count {
    panic("the ordinary items should still be waiting")
  }
}

// Half a million urgent items wait behind an ordinary one of their stream, while others pass them.
fn pass_held_urgent_items() {
  var queue = Queue(format)
  for number in 0..count / 2 { queue.add(Item { size: 90, is_urgent: number > 0 }) }
  for number in count / 2..count {
    queue.add(Item { size: 90, stream: number, is_urgent: true })
    take_item(edit queue, number)
  }

  for number in 0..count / 2 { take_item(edit queue, number) }
}

fn time<E>(name: Str, run: fn() fails E) {
  start = Clock.monotonic()
  run()
  Console.print("{name}: {(Clock.monotonic() - start).ms()} ms")
}

fn main() {
  time("1000 streams", () => drain(1000))
  time("a million streams", () => drain(count))
  time("no backlog", () => keep_steady(0))

  // With one short of a power of two waiting, the slots would be full after every add.
  time("a steady backlog", () => keep_steady((1 << 19) - 1))
  time("one enormous item", () => pass_by(Item { size: 1 << 50, splits: :multiples_of(60) }))

  points: List<Size> = List.filled_by(count, at => 60 * at)
  time("many points", () => pass_by(Item { size: 60 * count, splits: :at(points) }))
  time("a stuck item", () => top_up_past_stuck_item())
  time("urgent items pass a backlog", () => pass_the_backlog())
  time("urgent items are held by their stream", () => pass_held_urgent_items())
}

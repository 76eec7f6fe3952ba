// What a refusal says has to be true, whether the items were packed at once or added to a queue.
import framefill { Format, Item, Overfull, PackError, Queue, pack }
import random
import ./helpers { splittable, usual, whole }
import ./model
import ./workloads { wide_workload, workload }

fn refusal_to_pack(format: Format, items: [Item]) -> Text? {
  _ = pack(format, items) catch e { return "{e}" }
  none
}

fn refusal_to_add(edit queue: Queue, item: Item) -> Text? {
  _ = queue.add(item) catch e { return "{e}" }
  none
}

fn expect_misfit(format: Format, item: Item, bytes: Str) {
  expected = "item 0 can never fit, as its bytes {bytes} can't be split, "
    + "and with a header and padding they overflow a frame"

  var queue = Queue(format)
  expect refusal_to_pack(format, [item]) == expected
  expect refusal_to_add(edit queue, item) == expected
}

test "an item that's shorter than a frame is told that its header counts" {
  expect_misfit(usual, whole(91), "0..91")
}

test "an empty item is told that its header counts, if that alone overflows a frame" {
  expect_misfit(Format { ..usual, capacity: 8 }, whole(0), "0..0")
}

test "an item that fits with its header is told that its padding counts" {
  aligned = Format { capacity: 1500, header_size: 20, alignment: 8 }
  expect_misfit(aligned, whole(1480), "0..1480")
}

test "a misfit's message names the item that can't fit" {
  expect refusal_to_pack(usual, [whole(5), whole(91)])
    == "item 1 can never fit, as its bytes 0..91 can't be split, "
      + "and with a header and padding they overflow a frame"
}

test "each of the first three misfits gets the whole reason" {
  reason = "can never fit, as its bytes 0..91 can't be split, "
    + "and with a header and padding they overflow a frame"

  expect refusal_to_pack(usual, List.filled(5, whole(91)))
    == "item 0 {reason}; item 1 {reason}; item 2 {reason}; and 2 more"
}

fn refusal_of_misfits(count: Size) -> Text {
  refusal_to_pack(usual, List.filled(count, whole(91))) else panic("none was refused")
}

test "a failure's message stays short, however many items can't fit" {
  message = refusal_of_misfits(1000)
  expect message.count("can never fit") == 3 and message.ends_with("; and 997 more")
}

test "a failure's message counts the rest only if there are any" {
  three = refusal_of_misfits(3)
  expect three.count("can never fit") == 3 and three.ends_with("overflow a frame")
  expect refusal_of_misfits(4) == "{three}; and 1 more"
}

test "a point past the end has a message that names its item" {
  expect "{PackError.point_past_end(3)}" == "item 3 has a split point past its end"
}

test "a refused take's message gives the used bytes and the capacity" {
  expect Overfull { used: 101, capacity: 100 }.text() == "101 bytes can't be used in a frame of 100"
}

const too_many_bytes =
  "the plan's frames, or the queue's waiting items, would have more bytes than an Int can count"

test "a queue with too many bytes waiting says so" {
  var queue = Queue(usual)
  item = splittable(1 << 55)
  for _ in 0..255 { queue.add(item) }
  expect refusal_to_add(edit queue, item) == too_many_bytes
}

test "a plan whose frames have too many bytes says so" {
  (huge, item) = (Format { ..usual, capacity: 1 << 55 }, whole(1 << 54))
  expect refusal_to_pack(huge, List.filled(256, item)) == too_many_bytes
  expect "{PackError.too_large}" == too_many_bytes
}

// Checks the reason as its reader would, counting only the costs that it names.
fn expect_true_of(message: Str, format: Format, items: [Item]) {
  words = message.words().list()
  item = items[words[1].to_int() else panic("it names no item")]
  stretch = words.first_where(word => word.contains("..")) else panic("it names no bytes")
  [start, end] = stretch.split('.').filter_map(part => part.to_int()) else panic("a bad stretch")

  expect 0 <= start <= end <= item.size
  for point in start + 1..end { expect not model.may_end_at(item, point) }

  as_told = Format {
    ..format,
    header_size: if message.contains("header") { format.header_size } else { 0 },
    alignment: if message.contains("padding") { format.alignment } else { 1 },
  }

  expect model.padded_size(as_told, end - start) > format.capacity
}

test "whatever a misfit's message says would overflow a frame really would" (seed: Int) {
  work = each(workload(seed), wide_workload(seed))
  var queue = Queue(work.format)
  for item in work.items {
    if refusal_to_add(edit queue, item) is some(message) {
      expect_true_of(message, work.format, work.items)
    }
  }

  if refusal_to_pack(work.format, work.items) is some(message) {
    for reason in message.split(';').list().first_items(3) {
      expect_true_of(reason, work.format, work.items)
    }
  }
}

test "a refusal for too many bytes names what really has too many" (seed: u64) {
  var rng = random.new(seed)
  capacity = (1 << 55) + rng.below(1 << 55)
  huge = Format { capacity, header_size: rng.below(100) }

  // Each takes over half of a frame, so a plan has one frame for each.
  items = List.filled_by(rng.below(600), _ => Item {
    size: capacity / 2 + 1 + rng.below(capacity / 3),
    stream: rng.below(3),
    is_urgent: rng.below(2) == 0,
  })

  if refusal_to_pack(huge, items) is some(message) {
    expect message.contains("plan") and i128(capacity) * items.size > Int.max_value()
  }

  var queue = Queue(huge)
  for item in items {
    if refusal_to_add(edit queue, item) is some(message) {
      expect message.contains("waiting")
      expect i128(queue.waiting_bytes()) + item.size > Int.max_value()
    }

    if rng.below(10) == 0 { _ = queue.take(1) }
  }
}

test "a point past the end is blamed on the item that lists it" (seed: Int) {
  work = workload(seed)
  wrong = Item { size: 5, splits: :at([6]) }
  expected = "item {work.items.size} has a split point past its end"

  var queue = Queue(work.format)
  for item in work.items { _ = refusal_to_add(edit queue, item) }
  expect refusal_to_add(edit queue, wrong) == expected
  expect refusal_to_pack(work.format, work.items + [wrong]) == expected
}

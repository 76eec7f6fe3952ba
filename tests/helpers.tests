// What the tests of worked examples share: a format, short ways to write items, and a way to write
// frames as text.
import framefill { Batch, Format, Item, Plan, Queue, pack }

// A piece can carry 90 bytes, and a fragment of under 10 is small.
pub const usual = Format { capacity: 100, header_size: 10 }

// The same, but a fragment of under 20 is small.
pub const strict = Format { ..usual, min_fragment: 20 }

// A take of this many frames gets all that's waiting.
pub const no_limit = Size.largest()

pub fn whole(size: Size, stream: Int = 0) -> Item { Item { size, stream } }
pub fn splittable(size: Size, stream: Int = 0) -> Item { Item { size, stream, splits: :anywhere } }
pub fn urgent(item: Item) -> Item { Item { ..item, is_urgent: true } }

pub fn queue_of(format: Format, items: [Item]) -> Queue {
  var queue = Queue(format)
  for item in items { queue.add(item) }
  queue
}

// The items and the bytes that are waiting.
pub fn waiting(queue: Queue) -> (Int, Int) { (queue.waiting_items(), queue.waiting_bytes()) }

// Writes each piece as "item:start..end" or "item:start..end@offset", with a bar between frames.
pub fn sketch(plan: Plan, with_offsets: Bool = false) -> Text {
  frames = plan.frames.map(frame => {
    frame.pieces
      .map(piece => {
        span = "{piece.item}:{piece.start}..{piece.end}"
        if with_offsets { "{span}@{piece.offset}" } else { span }
      })
      .join(" ")
  })

  frames.join(" | ")
}

// Sketches a take with its offsets, and with a plus before a frame that was topped up.
pub fn sketch_take(batch: Batch) -> Text {
  (if batch.is_topped_up { "+" } else { "" }) + sketch(batch.plan, with_offsets: true)
}

// Sketches the frames that the items get, both at once and from a queue in one plain take.
pub fn frames_of(format: Format, items: [Item]) -> Text {
  plan = pack(format, items)
  var queue = queue_of(format, items)
  expect queue.take(no_limit).plan == plan
  sketch(plan, with_offsets: true)
}

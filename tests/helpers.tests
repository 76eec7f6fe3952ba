import framefill { Format, Item, Plan, Queue, pack }

// Writes each piece as "item:start..end", with a bar between frames.
pub fn sketch(plan: Plan) -> Text {
  plan.frames
    .map(frame => frame.pieces.map(piece => "{piece.item}:{piece.start}..{piece.end}").join(" "))
    .join(" | ")
}

// The same, with each piece as "item:start..end@offset".
pub fn sketch_with_offsets(plan: Plan) -> Text {
  frames = plan.frames.map(frame => {
    frame.pieces.map(piece => "{piece.item}:{piece.start}..{piece.end}@{piece.offset}").join(" ")
  })

  frames.join(" | ")
}

pub fn queue_of(format: Format, items: [Item]) -> Queue {
  var queue = Queue(format)
  for item in items { queue.add(item) }
  queue
}

// The frames that the items get, both at once and from a queue in one plain take.
pub fn frames_of(format: Format, items: [Item]) -> Text {
  plan = pack(format, items)
  var queue = queue_of(format, items)
  expect queue.take(Size.largest()).plan == plan
  sketch_with_offsets(plan)
}

// The items and the bytes that are waiting.
pub fn waiting(queue: Queue) -> (Int, Int) { (queue.waiting_items(), queue.waiting_bytes()) }

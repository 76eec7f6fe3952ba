import framefill { Plan, Queue }

// Writes each piece as "item:start..end", with a bar between frames.
pub fn sketch(plan: Plan) -> Text {
  plan.frames
    .map(frame => frame.pieces.map(piece => "{piece.item}:{piece.start}..{piece.end}").join(" "))
    .join(" | ")
}

// The items and the bytes that are waiting.
pub fn waiting(queue: Queue) -> (Int, Int) { (queue.waiting_items(), queue.waiting_bytes()) }

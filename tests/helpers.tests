import framefill { Plan }

// Writes each piece as "item:start..end", with a bar between frames.
pub fn sketch(plan: Plan) -> Text {
  plan.frames
    .map(frame => frame.pieces.map(piece => "{piece.item}:{piece.start}..{piece.end}").join(" "))
    .join(" | ")
}

// The terms that the claims are stated in. They're never compiled, and they call none of the
// planner's code, so that a slip there can't change what the claims mean.
import ./framefill { Format, Frame, Piece }

// The least padding that takes a piece with this payload to a multiple of the alignment.
pub spec fn padding_after(format: Format, payload: Int) -> Int {
  (-(format.header_size + payload)).floor_mod(format.alignment)
}

pub spec fn padded_size(format: Format, payload: Int) -> Int {
  format.header_size + payload + padding_after(format, payload)
}

// Each piece is aligned, and with its header and padding it ends within the limit, and before any
// later piece starts.
pub spec fn pieces_fit(format: Format, pieces: [Piece], limit: Int) -> Bool {
  every at, piece in pieces {
    piece.offset % format.alignment == 0
      and piece.offset + padded_size(format, piece.end - piece.start) <= limit
      and every earlier in pieces[..at] {
        earlier.offset + padded_size(format, earlier.end - earlier.start) <= piece.offset
      }
  }
}

// Each byte of the frame is counted once, and under the right name.
pub spec fn is_accounted_for(format: Format, frame: Frame) -> Bool {
  usage = frame.usage
  usage.payload == frame.pieces.sum(piece => piece.end - piece.start)
    and usage.headers == frame.pieces.size * format.header_size
    and usage.padding == frame.pieces.sum(piece => padding_after(format, piece.end - piece.start))
    and usage.unused >= 0
    and usage.payload + usage.headers + usage.padding + usage.unused == format.capacity
}

// The terms that the claims are stated in. They're never compiled, and they call none of the
// planner's code, so that a slip there can't change what the claims mean.
import ./framefill { Batch, Format, Frame, Item, Misfit, PackError, Piece, Plan, Usage }

// The least padding that takes a piece with this payload to a multiple of the alignment.
pub spec fn padding_after(format: Format, payload: Int) -> Int {
  (-(format.header_size + payload)).floor_mod(format.alignment)
}

pub spec fn padded_size(format: Format, payload: Int) -> Int {
  format.header_size + payload + padding_after(format, payload)
}

// The first aligned offset at or after the bytes that are already used in a frame.
pub spec fn first_offset(format: Format, used: Int) -> Int {
  used + (-used).floor_mod(format.alignment)
}

// Each piece is aligned, and with its header and padding it ends within the limit, and before any
// later piece starts.
pub spec fn pieces_fit(format: Format, pieces: [Piece], limit: Int) -> Bool {
  every at, piece in pieces {
    piece.offset % format.alignment == 0
      and piece.offset + padded_size(format, piece.end - piece.start) <= limit
      and every earlier in pieces[..at] {
        earlier.offset + padded_size(format, earlier.end - earlier.start) <= piece.offset
      }
  }
}

// The first piece is at the frame's start, or as soon as it can be after the used bytes, and only
// padding comes between one piece and the next. So a receiver can find each header from the one
// before.
pub spec fn are_back_to_back(format: Format, pieces: [Piece], used: Int) -> Bool {
  every at, piece in pieces {
    piece.offset
      == first_offset(format, used)
        + pieces[..at].sum(earlier => padded_size(format, earlier.end - earlier.start))
  }
}

// Each byte of the frame is counted once, and under the right name, unless it was already used.
pub spec fn is_accounted_for(format: Format, frame: Frame, used: Int) -> Bool {
  usage = frame.usage
  usage.payload == frame.pieces.sum(piece => piece.end - piece.start)
    and usage.headers == frame.pieces.size * format.header_size
    and usage.padding
      == first_offset(format, used)
        - used
        + frame.pieces.sum(piece => padding_after(format, piece.end - piece.start))
    and usage.unused >= 0
    and bytes_in(usage) == format.capacity - used
}

pub spec fn bytes_in(usage: Usage) -> Int {
  usage.payload + usage.headers + usage.padding + usage.unused
}

// The pieces in the order that a receiver gets them.
pub spec fn as_sent(plan: Plan) -> [Piece] { plan.frames.flat_map(frame => frame.pieces) }

pub spec fn bytes_sent(pieces: [Piece], item: Int) -> Int {
  pieces.sum(piece => if piece.item == item { piece.end - piece.start } else { 0 })
}

pub spec fn is_sent(pieces: [Piece], item: Int) -> Bool {
  any piece in pieces { piece.item == item }
}

pub spec fn is_reported(misfits: [Misfit], item: Int) -> Bool {
  any misfit in misfits { misfit.item == item }
}

// Each piece starts where its item's earlier pieces left off. An empty one is the only piece of an
// empty item.
pub spec fn follow_on(items: [Item], pieces: [Piece]) -> Bool {
  every at, piece in pieces {
    piece.item < items.size
      and piece.start == bytes_sent(pieces[..at], piece.item)
      and if piece.start == piece.end {
        items[piece.item].size == 0 and not is_sent(pieces[..at], piece.item)
      }
  }
}

// Each item is either reported and not sent at all, or is sent exactly once and in order.
pub spec fn covers_items(items: [Item], pieces: [Piece], misfits: [Misfit]) -> Bool {
  follow_on(items, pieces) and every index, item in items {
    if is_reported(misfits, index) {
      not is_sent(pieces, index)
    } else {
      is_sent(pieces, index) and bytes_sent(pieces, index) == item.size
    }
  }
}

// No piece comes after one of a later item in its stream.
pub spec fn keeps_streams_in_order(items: [Item], pieces: [Piece]) -> Bool {
  (every piece in pieces { piece.item < items.size }) and every at, piece in pieces {
    every earlier in pieces[..at] {
      if items[earlier.item].stream == items[piece.item].stream { earlier.item <= piece.item }
    }
  }
}

// The frame doesn't overflow or have a hole, and its bytes are counted correctly.
pub spec fn is_sound_frame(format: Format, frame: Frame, used: Int) -> Bool {
  pieces_fit(format, frame.pieces, format.capacity)
    and are_back_to_back(format, frame.pieces, used)
    and is_accounted_for(format, frame, used)
}

// Each frame is sound, and the bytes of the whole plan are counted correctly.
pub spec fn has_sound_frames(format: Format, plan: Plan) -> Bool {
  (every frame in plan.frames { is_sound_frame(format, frame, 0) })
    and is_total_of(plan.usage, plan.frames)
}

// The same for a take, whose first frame may come after the bytes that were said to be used.
pub spec fn has_sound_batch(format: Format, used: Size?, batch: Batch) -> Bool {
  (if batch.is_topped_up { used is not none and batch.plan.frames.size > 0 })
    and (every at, frame in batch.plan.frames {
      is_sound_frame(format, frame, if at == 0 and batch.is_topped_up { used else 0 } else { 0 })
    })
    and is_total_of(batch.plan.usage, batch.plan.frames)
}

pub spec fn new_frames(batch: Batch) -> Int { batch.plan.frames.size - Int(batch.is_topped_up) }

pub spec fn is_total_of(usage: Usage, frames: [Frame]) -> Bool {
  usage.payload == frames.sum(frame => frame.usage.payload)
    and usage.headers == frames.sum(frame => frame.usage.headers)
    and usage.padding == frames.sum(frame => frame.usage.padding)
    and usage.unused == frames.sum(frame => frame.usage.unused)
}

pub spec fn has_no_empty_frame(plan: Plan) -> Bool {
  every frame in plan.frames { frame.pieces.size > 0 }
}

// Whether a piece may start or end here.
pub spec fn is_boundary(item: Item, point: Int) -> Bool {
  point == 0 or point == item.size or match item.splits {
    :nowhere => false
    :anywhere => true
    :multiples_of(step) => point % step == 0
    :at(points) => any listed in points { listed == point }
  }
}

pub spec fn is_legal_span(items: [Item], item: Int, start: Int, end: Int) -> Bool {
  0 <= item < items.size and is_boundary(items[item], start) and is_boundary(items[item], end)
}

pub spec fn splits_legally(items: [Item], plan: Plan) -> Bool {
  every frame in plan.frames {
    every piece in frame.pieces { is_legal_span(items, piece.item, piece.start, piece.end) }
  }
}

pub spec fn is_unsplittable(item: Item, start: Int, end: Int) -> Bool {
  start <= end <= item.size and every point in start + 1..end { not is_boundary(item, point) }
}

// A frame with nothing else in it has room for a piece with this payload.
pub spec fn fits_alone(format: Format, payload: Int) -> Bool {
  padded_size(format, payload) <= format.capacity
}

// It's one way to cut the item into pieces that fit, given as the points from its start to its end.
pub spec fn is_way_to_cut(format: Format, item: Item, points: [Size]) -> Bool {
  points.size >= 1
    and points[0] == 0
    and points[points.size - 1] == item.size
    and every at in 1..points.size {
      points[at - 1] < points[at]
        and is_boundary(item, points[at])
        and fits_alone(format, points[at] - points[at - 1])
    }
}

pub spec fn is_small_fragment(format: Format, item: Item, length: Int) -> Bool {
  length < item.size and length < (format.min_fragment else format.header_size)
}

pub spec fn small_fragments_between(format: Format, item: Item, points: [Size]) -> Int {
  range_list(1, points.size)
    .count(at => is_small_fragment(format, item, points[at] - points[at - 1]))
}

pub spec fn small_fragments_sent(format: Format, item: Item, index: Int, pieces: [Piece]) -> Int {
  pieces.count(
    piece => piece.item == index and is_small_fragment(format, item, piece.end - piece.start)
  )
}

// No other way to cut an item would give it fewer small fragments.
pub spec fn has_fewest_small_fragments(format: Format, items: [Item], pieces: [Piece]) -> Bool {
  every index, item in items {
    every points: List<Size> {
      if is_way_to_cut(format, item, points) {
        small_fragments_sent(format, item, index, pieces)
          <= small_fragments_between(format, item, points)
      }
    }
  }
}

// No stretch of the item that has to stay in one piece is too long for a frame.
pub spec fn can_fit(format: Format, item: Item) -> Bool {
  every start in 0..=item.size {
    every end in start..=item.size {
      if is_unsplittable(item, start, end) { fits_alone(format, end - start) }
    }
  }
}

// The bytes that it names can't be split, and would overflow even an empty frame.
pub spec fn can_never_fit(format: Format, items: [Item], misfit: Misfit) -> Bool {
  misfit.item < items.size
    and is_unsplittable(items[misfit.item], misfit.start, misfit.end)
    and not fits_alone(format, misfit.end - misfit.start)
}

// The items that can never fit are all listed, once each and in order, and no others are.
pub spec fn lists_misfits(format: Format, items: [Item], misfits: [Misfit]) -> Bool {
  (every misfit in misfits { can_never_fit(format, items, misfit) })
    and (every at in 1..misfits.size { misfits[at - 1].item < misfits[at].item })
    and every index, item in items { is_reported(misfits, index) == not can_fit(format, item) }
}

pub spec fn has_point_past_end(item: Item) -> Bool {
  item.splits is :at(points) and any point in points { point > item.size }
}

pub spec fn has_valid_points(items: [Item]) -> Bool {
  every item in items { not has_point_past_end(item) }
}

// The least payload that's too long for a frame, and no less than 1.
pub spec fn too_long(format: Format) -> Int {
  max(format.capacity / format.alignment * format.alignment - format.header_size + 1, 1)
}

// A frame for each item that can fit, and two for each frame's worth of their bytes.
pub spec fn most_frames(format: Format, items: [Item]) -> Int {
  items.sum(item => if can_fit(format, item) { too_long(format) + 2 * item.size } else { 0 })
    / too_long(format)
}

// The failure is a true report.
pub spec fn is_justified(format: Format, items: [Item], error: PackError) -> Bool {
  match error {
    :never_fit(misfits) => misfits.size > 0 and lists_misfits(format, items, misfits)
    :point_past_end(index) =>
      index < items.size and has_point_past_end(items[index]) and has_valid_points(items[..index])
    :too_large => most_frames(format, items) * format.capacity > Int.max_value()
  }
}

// Every item that a queue has been offered, whether each was accepted, and the pieces of all its
// takes in order.
pub spec data Traffic { items: List<Item>, accepted: List<Bool>, sent: List<Piece> }

pub spec fn Traffic.is_accepted(self, index: Int) -> Bool {
  0 <= index < @items.size == @accepted.size and @accepted[index]
}

// An empty item waits until it has had its one piece.
pub spec fn Traffic.is_waiting(self, index: Int) -> Bool {
  @is_accepted(index) and (not is_sent(@sent, index) or @bytes_to_go(index) > 0)
}

pub spec fn Traffic.bytes_to_go(self, index: Int) -> Int {
  if @is_accepted(index) { @items[index].size - bytes_sent(@sent, index) } else { 0 }
}

pub spec fn Traffic.waiting_items(self) -> Int {
  range_list(0, @items.size).count(index => @is_waiting(index))
}

pub spec fn Traffic.waiting_bytes(self) -> Int {
  range_list(0, @items.size).sum(index => @bytes_to_go(index))
}

// Only accepted items are sent, and their bytes go at most once and in order.
pub spec fn Traffic.sends_bytes_once(self) -> Bool {
  follow_on(@items, @sent)
    and every piece in @sent { @is_accepted(piece.item) and @bytes_to_go(piece.item) >= 0 }
}

// No item has been started while an earlier one of its stream is still waiting.
pub spec fn Traffic.passes_no_waiting_item(self) -> Bool {
  every later, item in @items {
    every index in 0..later {
      if @is_waiting(index) and @items[index].stream == item.stream { not is_sent(@sent, later) }
    }
  }
}

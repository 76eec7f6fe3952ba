// Shows that frames keep the rules in rules.stet if the drafts that they were laid out from are
// valid, as sequence.stet defines that. None of this is compiled.
import ../framefill { Format, Frame, Item, Misfit, Piece }
import ../rules
import ./cuts
import ./cutter { Limits, limits_of }
import ./draft { Draft, Part, carry_the_same }
import ./sequence { weight_in, weight_of }

pub spec fn are_laid_out(frames: [Frame], drafts: [Draft]) -> Bool {
  frames.size == drafts.size
    and every at, frame in frames { carry_the_same(frame.pieces, drafts[at].parts) }
}

pub spec fn pieces_of(frames: [Frame]) -> [Piece] { frames.flat_map(frame => frame.pieces) }

pub spec fn parts_of(drafts: [Draft]) -> [Part] { drafts.flat_map(draft => draft.parts) }

spec fn are_orderly(items: [Item], limits: Limits, parts: [Part]) -> Bool {
  every at, part in parts {
    sequence.is_well_cut(items, limits, part) and every earlier in 0..at {
      sequence.precedes(items, parts[earlier], part.item, part.start)
    }
  }
}

pub proof fn finished_plan_is_right(
  format: Format,
  items: [Item],
  misfits: [Misfit],
  drafts: [Draft],
  frames: [Frame],
) {
  require sequence.are_valid(format, items, drafts), are_laid_out(frames, drafts)
  require rules.lists_misfits(format, items, misfits)
  require sequence.carry_all(items, limits_of(format), drafts)

  spec pieces = frames.flat_map(frame => frame.pieces)
  claim rules.covers_items(items, pieces, misfits)
  claim rules.keeps_streams_in_order(items, pieces)
  claim rules.has_fewest_small_fragments(format, items, pieces)

  same_in_a_row(frames, drafts)
  pieces_so_far_are_right(format, items, drafts, pieces)
  prove every index, item in items {
    weight_of(drafts, index)
      == if rules.is_reported(misfits, index) { 0 } else { max(item.size, 1) }
  } by {
    cutter.limits_match(format, item)
    prove limits_of(format).admit(item)
      or every draft in drafts { weight_in(draft.parts, index) == 0 }
  }
}

// The rules that don't need every item to be finished.
pub proof fn pieces_so_far_are_right(
  format: Format,
  items: [Item],
  drafts: [Draft],
  pieces: [Piece],
) {
  require sequence.are_valid(format, items, drafts), carry_the_same(pieces, parts_of(drafts))
  claim rules.follow_on(items, pieces)
  claim rules.keeps_streams_in_order(items, pieces)
  claim rules.has_fewest_small_fragments(format, items, pieces)
  claim every piece in pieces {
    rules.is_legal_span(items, piece.item, piece.start, piece.end)
  }

  claim every index, item in items { weighs(pieces, index, item, weight_of(drafts, index)) }

  (limits, parts) = (limits_of(format), parts_of(drafts))
  orderly_in_a_row(format, items, drafts)
  prove every index in 0..items.size { weight_in(parts, index) == weight_of(drafts, index) } by {
    weight_in_a_row(drafts, index)
  }

  prove every part in parts { max(part.end, 1) <= weight_of(drafts, part.item) }
  prove every index, item in items { weighs(pieces, index, item, weight_in(parts, index)) } by {
    weight_is_bytes(items, limits, pieces, parts, index)
  }

  prove every at, piece in pieces {
    piece.item < items.size and weighs(pieces[..at], piece.item, items[piece.item], piece.start)
  } by {
    starts_at_weight(items, limits, parts, at)
    weight_is_bytes(items, limits, pieces[..at], parts[..at], piece.item)
  }

  prove every index, item in items {
    every points: List<Size> {
      if rules.is_way_to_cut(format, item, points) {
        rules.small_fragments_sent(format, item, index, pieces)
          <= rules.small_fragments_between(format, item, points)
      }
    }
  } by {
    small_sent_so_far(format, items, pieces, index)
    no_way_does_better(format, item, points, points.size - 1)
  }
}

pub proof fn bytes_add_up(frames: [Frame], capacity: Int) {
  require every frame in frames { rules.bytes_in(frame.usage) == capacity }
  claim frames.sum(frame => rules.bytes_in(frame.usage)) == frames.size * capacity

  if frames.size > 0 { bytes_add_up(frames[..frames.size - 1], capacity) }
}

pub proof fn same_in_a_row(frames: [Frame], drafts: [Draft]) {
  require are_laid_out(frames, drafts)
  claim carry_the_same(pieces_of(frames), parts_of(drafts))

  if frames.size > 0 {
    same_in_a_row(frames[..frames.size - 1], drafts[..drafts.size - 1])
  }
}

proof fn weight_in_a_row(drafts: [Draft], item: Int) {
  claim weight_in(parts_of(drafts), item) == weight_of(drafts, item)

  if drafts.size > 0 { weight_in_a_row(drafts[..drafts.size - 1], item) }
}

proof fn orderly_in_a_row(format: Format, items: [Item], drafts: [Draft]) {
  require every draft in drafts { sequence.is_sound(format, items, draft) }
  require sequence.are_in_order(items, drafts)
  claim are_orderly(items, limits_of(format), parts_of(drafts))

  if drafts.last() is some(last) {
    earlier = drafts[..drafts.size - 1]
    orderly_in_a_row(format, items, earlier)
    prove every part in last.parts {
      sequence.all_precede(items, parts_of(earlier), part.item, part.start)
    }
  }
}

// An item's parts don't overlap, so if none goes beyond what they weigh, they leave no holes.
proof fn starts_at_weight(items: [Item], limits: Limits, parts: [Part], at: Int) {
  require are_orderly(items, limits, parts), 0 <= at < parts.size

  spec part = parts[at]

  require every other in parts {
    if other.item == part.item { max(other.end, 1) <= weight_in(parts, part.item) }
  }

  claim part.start == weight_in(parts[..at], part.item)

  weight_between(items, limits, parts[..at], part.item, 0, part.start)
  weight_between(
    items,
    limits,
    parts[at + 1..],
    part.item,
    max(part.end, 1),
    weight_in(parts, part.item),
  )
}

proof fn weight_between(
  items: [Item],
  limits: Limits,
  parts: [Part],
  item: Int,
  low: Int,
  high: Int,
) {
  require are_orderly(items, limits, parts), low <= high
  require every part in parts {
    if part.item == item { low <= part.start and max(part.end, 1) <= high }
  }

  claim weight_in(parts, item) <= high - low

  if parts.last() is some(last) {
    weight_between(
      items,
      limits,
      parts[..parts.size - 1],
      item,
      low,
      if last.item == item { last.start } else { high },
    )
  }
}

// The pieces carry as much of the item as this weight stands for.
pub spec fn weighs(pieces: [Piece], index: Int, item: Item, weight: Int) -> Bool {
  weight >= 0
    and rules.is_sent(pieces, index) == (weight > 0)
    and rules.bytes_sent(pieces, index) == if item.size == 0 { 0 } else { weight }
}

proof fn weight_is_bytes(
  items: [Item],
  limits: Limits,
  pieces: [Piece],
  parts: [Part],
  index: Int,
) {
  require carry_the_same(pieces, parts), 0 <= index < items.size
  require every part in parts { sequence.is_well_cut(items, limits, part) }
  claim weighs(pieces, index, items[index], weight_in(parts, index))

  if parts.size > 0 {
    weight_is_bytes(items, limits, pieces[..pieces.size - 1], parts[..parts.size - 1], index)
  }
}

spec fn is_thrifty(format: Format, items: [Item], piece: Piece) -> Bool {
  piece.item < items.size
    and if items[piece.item].size == 0 {
      piece.end == 0
    } else {
      cuts.is_thrifty(items[piece.item], limits_of(format), piece.start, piece.end)
    }
}

// It fits one frame, but cuts.stet would count it as small there, where the rules don't.
spec fn is_short(format: Format, item: Item) -> Bool {
  item.size < limits_of(format).min_fragment and item.size <= format.max_payload()
}

// Each of an item's small fragments leaves one fewer to come. A short item is never split.
proof fn small_sent_so_far(format: Format, items: [Item], pieces: [Piece], index: Int) {
  require rules.follow_on(items, pieces), 0 <= index < items.size
  require every piece in pieces { is_thrifty(format, items, piece) }

  spec (item, limits) = (items[index], limits_of(format))
  spec sent = rules.bytes_sent(pieces, index)
  spec small = rules.small_fragments_sent(format, item, index, pieces)
  claim small + cuts.fewest_small(item, limits, sent) <= cuts.fewest_small(item, limits, 0)
  claim if is_short(format, item) { small == 0 and (sent == 0 or sent == item.size) }

  if pieces.last() is some(last) {
    earlier = pieces[..pieces.size - 1]
    small_sent_so_far(format, items, earlier, index)
    if last.item == index and item.size > 0 and is_short(format, item) {
      cuts.short_rest_stays_whole(item, limits, last.start, last.end)
    }
  }
}

// A way to cut the item can't save more small fragments later than it has made by this point.
proof fn no_way_does_better(format: Format, item: Item, points: [Size], at: Int) {
  require rules.is_way_to_cut(format, item, points), 0 <= at < points.size

  spec limits = limits_of(format)
  claim points[at] <= item.size
  claim is_short(format, item)
    or cuts.fewest_small(item, limits, 0)
      <= cuts.fewest_small(item, limits, points[at]) + range_list(1, at + 1)
        .count(done => rules.is_small_fragment(format, item, points[done] - points[done - 1]))

  if at > 0 {
    no_way_does_better(format, item, points, at - 1)
    cuts.none_does_better(item, limits, points[at - 1], points[at])
  }
}

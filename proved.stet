// Checks on the terms in rules.stet themselves. If one of those were too lax, the claims that use
// it would still be proved, but would promise less than they seem to.
import ./framefill { Format, Item, Misfit, PackError, Piece }
import ./rules

const two_items: List<Item> = [Item { size: 10 }, Item { size: 0 }]

spec fn span(item: u8, start: u8, end: u8) -> Piece {
  Piece { item, start: min(start, end), end, offset: 0 }
}

spec fn covers(pieces: [Piece], reported: [u8]) -> Bool {
  rules.covers_items(two_items, pieces, reported.map(item => Misfit { item, start: 0, end: 0 }))
}

pub proof fn each_item_is_sent_or_reported() {
  claim covers([span(0, 0, 4), span(0, 4, 10), span(1, 0, 0)], []) and covers([span(1, 0, 0)], [0])
  claim not covers([span(0, 0, 10)], []) and not covers([span(0, 0, 10), span(1, 0, 0)], [0])
  claim not covers([span(0, 0, 10), span(1, 0, 0), span(2, 0, 0)], [])
}

// Fragments can't leave a hole, overlap, swap, stop short or run over.
pub proof fn fragments_meet_exactly() {
  claim not covers([span(0, 0, 4), span(0, 5, 10)], [1])
  claim not covers([span(0, 0, 5), span(0, 4, 10)], [1])
  claim not covers([span(0, 4, 10), span(0, 0, 4)], [1])
  claim not covers([span(0, 0, 9)], [1]) and not covers([span(0, 0, 11)], [1])
}

pub proof fn only_an_empty_item_has_an_empty_piece() {
  claim not covers([span(0, 0, 10), span(0, 10, 10)], [1])
  claim not covers([span(1, 0, 0), span(1, 0, 0)], [0])
}

pub proof fn only_another_stream_comes_between_fragments() {
  spec pieces = [span(0, 0, 4), span(1, 0, 0), span(0, 4, 10)]
  claim not rules.keeps_streams_in_order(two_items, pieces)
  claim rules.keeps_streams_in_order([Item { size: 10 }, Item { size: 0, stream: 1 }], pieces)
}

// A frame holds 10 bytes of payload, and a fragment of under 4 is small.
const tight = Format { capacity: 12, header_size: 2, min_fragment: 4 }

pub proof fn a_needless_small_fragment_is_ruled_out() {
  spec items = [Item { size: 11, splits: :anywhere }]
  claim not rules.has_fewest_small_fragments(tight, items, [span(0, 0, 10), span(0, 10, 11)])

  spec better: List<Size> = [0, 7, 11]
  prove rules.is_way_to_cut(tight, items[0], better)
}

// An empty piece takes 2 bytes there.
pub proof fn a_frame_has_no_holes() {
  spec first = span(1, 0, 0)
  claim rules.are_back_to_back(tight, [first, Piece { ..first, offset: 2 }], 0)
  claim not rules.are_back_to_back(tight, [first, Piece { ..first, offset: 3 }], 0)
  claim not rules.are_back_to_back(tight, [Piece { ..first, offset: 1 }], 0)
}

pub proof fn a_topped_up_frame_starts_at_the_next_aligned_offset() {
  spec (aligned, first) = (Format { ..tight, alignment: 4 }, span(1, 0, 0))
  claim rules.are_back_to_back(aligned, [Piece { ..first, offset: 4 }], 4)
  claim rules.are_back_to_back(aligned, [Piece { ..first, offset: 8 }], 5)
  claim not rules.are_back_to_back(aligned, [Piece { ..first, offset: 4 }], 5)
  claim not rules.are_back_to_back(aligned, [Piece { ..first, offset: 8 }], 4)
}

spec fn traffic(is_first_accepted: Bool, sent: [Piece]) -> rules.Traffic {
  rules.Traffic { items: two_items, accepted: [is_first_accepted, true], sent }
}

pub proof fn what_is_not_handed_out_is_waiting() {
  spec begun = traffic(true, [span(0, 0, 4)])
  claim begun.sends_bytes_once() and begun.bytes_to_go(0) == 6
  claim begun.is_waiting(0) and begun.is_waiting(1)
  claim not traffic(true, [span(0, 0, 10)]).is_waiting(0) and not traffic(false, []).is_waiting(0)
  claim not traffic(true, [span(0, 0, 11)]).sends_bytes_once()
  claim not traffic(false, [span(0, 0, 10)]).sends_bytes_once()
}

pub proof fn only_a_refused_item_can_be_passed() {
  claim traffic(false, [span(1, 0, 0)]).passes_no_waiting_item()
  claim not traffic(true, [span(1, 0, 0)]).passes_no_waiting_item()
}

pub proof fn misfits_are_listed_exactly() {
  spec items = [Item { size: 11 }, Item { size: 10 }, Item { size: 12 }]
  spec (first, last) =
    (Misfit { item: 0, start: 0, end: 11 }, Misfit { item: 2, start: 0, end: 12 })
  claim rules.lists_misfits(tight, items, [first, last])
  claim not rules.lists_misfits(tight, items, [first])
    and not rules.lists_misfits(tight, items, [last, first])
  claim not rules.lists_misfits(tight, items, [first, first, last])
  claim not rules.lists_misfits(tight, items, [first, Misfit { item: 1, start: 0, end: 10 }, last])
}

// These are all that an item is refused for, apart from its size and its number in a queue.
pub proof fn the_mark_is_no_reason_to_refuse(format: Format, item: Item, is_urgent: Bool) {
  spec marked = Item { ..item, is_urgent }
  claim rules.can_fit(format, marked) == rules.can_fit(format, item)
  claim rules.has_point_past_end(marked) == rules.has_point_past_end(item)
}

// An item isn't called a misfit if there's any way at all to send it.
pub proof fn what_can_be_cut_can_fit(format: Format, item: Item, points: [Size]) {
  require item.size > 0, rules.is_way_to_cut(format, item, points)
  claim rules.can_fit(format, item)

  prove every start in 0..=item.size {
    every end in start..=item.size {
      if rules.is_unsplittable(item, start, end) { rules.fits_alone(format, end - start) }
    }
  } by {
    at = points.find_where(point => point > start) else 1
    prove points[at] - points[at - 1] <= format.max_payload()
  }
}

// Everyday work is never too large: that's up to 2^40 items, with up to 2^40 bytes in all, in
// frames of up to 2^20 bytes. If its points are valid and its items can fit, no failure is
// justified.
pub proof fn everyday_work_is_planned(format: Format, items: [Item]) {
  require format.capacity <= 1 << 20, items.size <= 1 << 40, items.sum(item => item.size) <= 1 << 40
  claim not rules.is_justified(format, items, :too_large)
  claim if rules.has_valid_points(items) and every item in items { rules.can_fit(format, item) } {
    every error: PackError { not rules.is_justified(format, items, error) }
  }

  each = rules.too_long(format)
  prove items.sum(item => if rules.can_fit(format, item) { each + 2 * item.size } else { 0 })
    <= each * items.size + 2 * items.sum(item => item.size)
  prove rules.most_frames(format, items) <= 3 << 40
}

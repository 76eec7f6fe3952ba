// Checks on the terms in rules.stet themselves. If one of those were too lax, the claims that use
// it would still be proved, but would promise less than they seem to.
import ./framefill { Item, Misfit, Piece }
import ./rules

const two_items: List<Item> = [Item { size: 10 }, Item { size: 0 }]

spec fn span(item: u8, start: u8, end: u8) -> Piece {
  Piece { item, start: min(start, end), end, offset: 0 }
}

spec fn covers(pieces: [Piece], reported: [u8]) -> Bool {
  rules.covers_items(two_items, pieces, reported.map(item => Misfit { item, start: 0, end: 0 }))
}

pub proof fn each_item_is_sent_or_reported() {
  claim covers([span(0, 0, 4), span(0, 4, 10), span(1, 0, 0)], []) and covers([span(1, 0, 0)], [0])
  claim not covers([span(0, 0, 10)], []) and not covers([span(0, 0, 10), span(1, 0, 0)], [0])
  claim not covers([span(0, 0, 10), span(1, 0, 0), span(2, 0, 0)], [])
}

// Fragments can't leave a hole, overlap, swap, stop short or run over.
pub proof fn fragments_meet_exactly() {
  claim not covers([span(0, 0, 4), span(0, 5, 10)], [1])
  claim not covers([span(0, 0, 5), span(0, 4, 10)], [1])
  claim not covers([span(0, 4, 10), span(0, 0, 4)], [1])
  claim not covers([span(0, 0, 9)], [1]) and not covers([span(0, 0, 11)], [1])
}

pub proof fn only_an_empty_item_has_an_empty_piece() {
  claim not covers([span(0, 0, 10), span(0, 10, 10)], [1])
  claim not covers([span(1, 0, 0), span(1, 0, 0)], [0])
}

pub proof fn only_another_stream_comes_between_fragments() {
  spec pieces = [span(0, 0, 4), span(1, 0, 0), span(0, 4, 10)]
  claim not rules.keeps_streams_in_order(two_items, pieces)
  claim rules.keeps_streams_in_order([Item { size: 10 }, Item { size: 0, stream: 1 }], pieces)
}

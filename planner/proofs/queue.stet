// The lemmas behind the claims in queue.stet. They turn what the backlog knows about drafts into
// facts about the pieces that were handed out.
part of framefill

spec fn traffic_of(past: Past, sent: [Piece]) -> Traffic {
  Traffic { items: past.items, accepted: past.accepted, sent }
}

spec fn is_consistent(backlog: Backlog, past: Past, sent: [Piece]) -> Bool {
  backlog.tracks(past) and carry_the_same(sent, outcome.parts_of(past.drafts))
}

proof fn traffic_keeps_the_rules(backlog: Backlog, past: Past, sent: [Piece]) {
  require is_consistent(backlog, past, sent)

  spec traffic = traffic_of(past, sent)
  claim traffic.sends_bytes_once()
  claim rules.keeps_streams_in_order(past.items, sent) and traffic.passes_no_waiting_item()
  claim every piece in sent {
    rules.is_legal_span(past.items, piece.item, piece.start, piece.end)
  }

  claim rules.has_fewest_small_fragments(past.format, past.items, sent)
  claim traffic.waiting_items() == backlog.heads.unfinished and traffic.waiting_bytes() >= 0

  outcome.pieces_so_far_are_right(past.format, past.items, past.drafts, sent)
  knows_what_waits(backlog, past)
  prove every index in 0..past.items.size {
    traffic.is_waiting(index) == past.is_waiting(index) and traffic.bytes_to_go(index) >= 0
  }
}

proof fn offer_adds_no_bytes(backlog: Backlog, past: Past, sent: [Piece], item: Item) {
  require is_consistent(backlog, past, sent)
  claim is_consistent(backlog, past.offering(item), sent)
  claim traffic_of(past.offering(item), sent).waiting_bytes()
    == traffic_of(past, sent).waiting_bytes()

  offer_changes_nothing(backlog, past, item)
  (before, now) = (traffic_of(past, sent), traffic_of(past.offering(item), sent))
  sum_same(
    range_list(0, past.items.size),
    index => before.bytes_to_go(index),
    index => now.bytes_to_go(index),
  )
}

proof fn accepting_adds_its_bytes(backlog: Backlog, past: Past, sent: [Piece], number: Int) {
  require is_consistent(backlog, past, sent),
    0 <= number < past.items.size,
    not past.accepted[number]

  spec before = traffic_of(past, sent)
  spec now = traffic_of(past.accepting(number), sent)
  claim now.waiting_bytes() == before.waiting_bytes() + past.items[number].size

  traffic_keeps_the_rules(backlog, past, sent)
  sum_differs_at(
    range_list(0, past.items.size),
    number,
    index => before.bytes_to_go(index),
    index => now.bytes_to_go(index),
  )
}

proof fn take_counts_its_bytes(
  backlog: Backlog,
  past: Past,
  sent: [Piece],
  drafts: [Draft],
  plan: Plan,
) {
  spec pieces = rules.as_sent(plan)

  require backlog.tracks(past.after(drafts)), carry_the_same(sent, outcome.parts_of(past.drafts))
  require carry_the_same(pieces, outcome.parts_of(drafts))

  spec now = traffic_of(past.after(drafts), sent + pieces)
  claim is_consistent(backlog, past.after(drafts), sent + pieces)
  claim now.waiting_bytes() >= 0
  claim now.waiting_bytes()
    == traffic_of(past, sent).waiting_bytes() - pieces.sum(piece => piece.end - piece.start)

  traffic_keeps_the_rules(backlog, past.after(drafts), sent + pieces)
  pieces_lessen_the_bytes(traffic_of(past, sent), pieces)
}

proof fn pieces_lessen_the_bytes(before: Traffic, pieces: [Piece]) {
  require every piece in pieces { before.is_accepted(piece.item) }

  spec now = Traffic { ..before, sent: before.sent + pieces }
  claim now.waiting_bytes() == before.waiting_bytes() - pieces.sum(piece => piece.end - piece.start)

  if pieces.last() is some(last) {
    earlier = pieces[..pieces.size - 1]
    pieces_lessen_the_bytes(before, earlier)
    between = Traffic { ..before, sent: before.sent + earlier }
    sum_differs_at(
      range_list(0, before.items.size),
      last.item,
      index => between.bytes_to_go(index),
      index => now.bytes_to_go(index),
    )
  }
}

proof fn payloads_add_up(frames: [Frame]) {
  require every frame in frames {
    frame.usage.payload == frame.pieces.sum(piece => piece.end - piece.start)
  }

  claim frames.sum(frame => frame.usage.payload)
    == outcome.pieces_of(frames).sum(piece => piece.end - piece.start)

  if frames.size > 0 { payloads_add_up(frames[..frames.size - 1]) }
}

proof fn spares_used_bytes(format: Format, pieces: [Piece], used: Int) {
  require rules.are_back_to_back(format, pieces, used)
  claim every piece in pieces { piece.offset >= used }
}

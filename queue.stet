// Packs items as they arrive, a few frames at a time.
part of framefill

// Items that are waiting to be sent in frames of one format.
pub type Queue {
  pub readonly format: Format,
  backlog: Backlog,
  next_number: Size = 0,
  bytes_left: Int = 0,
  past: ProofOnly<Past>,
  sent: ProofOnly<List<Piece>> = proof_only([]),
}
  claim @past.format == @format and @past.items.size == @next_number
  claim is_consistent(@backlog, @past, @sent)
  claim @bytes_left == traffic_of(@past, @sent).waiting_bytes() and @bytes_left >= 0

// All that has gone in and come out. The claims on `add` and `take` say how each changes it.
internal spec fn Queue.traffic(self) -> Traffic { traffic_of(@past, @sent) }

// However its adds and takes were mixed, all of a queue's takes together keep the rules.
pub proof fn every_queue_keeps_the_rules(queue: Queue) {
  spec traffic = queue.traffic()
  claim traffic.sends_bytes_once()
  claim rules.keeps_streams_in_order(traffic.items, traffic.sent)
    and traffic.passes_no_waiting_item()
  claim every piece in traffic.sent {
    rules.is_legal_span(traffic.items, piece.item, piece.start, piece.end)
  }

  claim rules.has_fewest_small_fragments(queue.format, traffic.items, traffic.sent)

  traffic_keeps_the_rules(queue.backlog, queue.past, queue.sent)
}

// The frames of one take.
pub data Batch {
  plan: Plan,
  // The plan's first frame is the partly filled one, and not a new one. It has just the pieces that
  // were added, and its counts leave out the used bytes.
  is_topped_up: Bool,
}

// A take said that more bytes are used than a frame has.
pub data Overfull { used: Size, capacity: Size }

pub Overfull is Shown {
  fn text(self) -> Text { "{@used} bytes can't be used in a frame of {@capacity}" }
}

pub fn Queue.new(format: Format) -> Queue {
  claim result.format == format
    and result.traffic().items.size == 0
    and result.traffic().sent.size == 0

  Queue {
    format,
    backlog: Backlog(),
    past: proof_only(Past { format, items: [], accepted: [], drafts: [] }),
  }
}

// How many items are unfinished, including any that have been sent in part.
pub fn Queue.waiting_items(self) -> Size {
  claim result == @traffic().waiting_items()

  proof traffic_keeps_the_rules(@backlog, @past, @sent)
  @backlog.unfinished()
}

// How many of their bytes are still to go.
pub fn Queue.waiting_bytes(self) -> Int {
  claim result == @traffic().waiting_bytes()

  @bytes_left
}

// Returns the item's number, which its pieces will name. Items are numbered from 0 in the order
// that they're offered, so one that's refused uses up a number too. It doesn't hold up its stream.
pub fn Queue.add(edit self, item: Item) -> ignorable Size fails PackError {
  spec before = (old self).traffic()
  spec is_numbered = before.items.size < Size.largest()
  claim never panics
  claim terminates
  claim @format == old @format and @traffic().sent == before.sent
  claim if is_numbered {
    identical(@traffic().items, before.items + [item])
      and @traffic().accepted == before.accepted + [succeeds]
  } else {
    fails :too_large and identical(self, old self)
  }

  claim if is_numbered {
    if rules.has_point_past_end(item) {
      fails :point_past_end(refused) and refused == before.items.size
    } else if not rules.can_fit(@format, item) {
      fails :never_fit([misfit])
        and misfit.item == before.items.size
        and rules.can_never_fit(@format, @traffic().items, misfit)
    } else if before.waiting_bytes() + item.size > Int.max_value() {
      fails :too_large
    } else {
      succeeds and result == before.items.size
    }
  }

  number = @next_number
  if number == largest_size { fail :too_large }
  @next_number += 1
  proof offer_adds_no_bytes(@backlog, @past, @sent, item)
  @past = proof_only(@past.offering(item))

  if item.has_point_past_end() { fail :point_past_end(number) }
  added = Cutter(number, item, Limits.of(@format)) catch misfit { fail :never_fit([misfit]) }
  if item.size > most_bytes - @bytes_left { fail :too_large }

  proof accepting_adds_its_bytes(@backlog, @past, @sent, number)
  @backlog.add(added, item.is_urgent, @past)
  @past = proof_only(@past.accepting(number))
  @bytes_left += item.size
  number
}

// Fills up to this many new frames from all that's waiting. The rest waits, even part of an item.
//
// If you have a partly filled frame, give the bytes that are `used` in it, and it's filled first.
// If you `will_top_up` the last frame later, no split is undone, since that would use up its room.
pub fn Queue.take(
  edit self,
  most_frames: Size,
  used: Size? = none,
  will_top_up: Bool = false,
) -> Batch fails Overfull {
  spec before = (old self).traffic()
  claim never panics
  claim terminates
  claim fails == ((used else 0) > @format.capacity)
  claim if fails { identical(self, old self) }
  claim @format == old @format
    and identical(@traffic().items, before.items)
    and @traffic().accepted == before.accepted
  claim if succeeds { @traffic().sent == before.sent + rules.as_sent(result.plan) }
  claim if succeeds {
    rules.has_sound_batch(@format, used, result) and rules.has_no_empty_frame(result.plan)
  }

  claim if succeeds and result.is_topped_up {
    every piece in result.plan.frames[0].pieces { piece.offset >= (used else 0) }
  }

  claim if succeeds { rules.new_frames(result) <= most_frames }
  claim if succeeds and rules.new_frames(result) < most_frames and @traffic().waiting_items() > 0 {
    (rules.new_frames(result) + 1) * @format.capacity
        + @format.capacity
        - (used else @format.capacity)
      > Int.max_value()
  }

  capacity = @format.capacity
  if used is some(bytes) and bytes > capacity { fail Overfull { used: bytes, capacity } }

  filled = @backlog.take(@format, @past, most_frames, used, will_top_up)
  @past = proof_only(@past.after(filled.drafts()))
  @backlog.trim(@past)

  batch = lay_out(proof_only(@format), filled, proof_only(used))
  proof take_counts_its_bytes(@backlog, old @past, @sent, filled.drafts(), batch.plan)
  @sent = proof_only(@sent + rules.as_sent(batch.plan))
  @bytes_left -= batch.plan.usage.payload
  proof traffic_keeps_the_rules(@backlog, @past, @sent)
  proof if batch.is_topped_up {
    spares_used_bytes(@format, batch.plan.frames[0].pieces, used else 0)
  }

  batch
}

// Gives each piece its offset, and counts the bytes.
fn lay_out(format: ProofOnly<Format>, filled: Take, used: ProofOnly<Size?>) -> Batch {
  proved require filled.suits(format, used) and filled.bytes(format) <= most_bytes
  claim rules.has_sound_batch(format, used, result) and rules.has_no_empty_frame(result.plan)
  claim rules.new_frames(result) == filled.new_frames.size
  claim carry_the_same(rules.as_sent(result.plan), outcome.parts_of(filled.drafts()))
  claim result.plan.usage.payload
    == rules.as_sent(result.plan).sum(piece => piece.end - piece.start)

  is_topped_up = filled.top_up is not none
  var frames = List<Frame>()
  frames.reserve(Int(is_topped_up) + filled.new_frames.size)
  if filled.top_up is some(draft) { frames.push(draft.lay_out()) }
  for draft in filled.new_frames { frames.push(draft.lay_out()) }

  proof outcome.same_in_a_row(frames, filled.drafts())
  proof outcome.bytes_add_up(frames[Int(is_topped_up)..], format.capacity)
  proof payloads_add_up(frames)
  Batch { plan: Plan { usage: total_usage(frames), frames }, is_topped_up }
}

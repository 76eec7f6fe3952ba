// Packs items as they arrive, a few frames at a time.
part of framefill

// Items that are waiting to be sent in frames of one format.
pub type Queue {
  format: Format,
  backlog: Backlog,
  next_number: Size = 0,
  bytes_left: Int = 0,
  past: ProofOnly<Past>,
}
  claim @backlog.tracks(@past) and @past.format == @format and @past.items.size == @next_number

// The frames of one take.
pub data Batch {
  plan: Plan,
  // The plan's first frame is the partly filled one, and not a new one. It has just the pieces that
  // were added, and its counts leave out the used bytes.
  is_topped_up: Bool,
}

// A take said that more bytes are used than a frame has.
pub data Overfull { used: Size, capacity: Size }

pub Overfull is Shown {
  fn text(self) -> Text { "{@used} bytes can't be used in a frame of {@capacity}" }
}

pub fn Queue.new(format: Format) -> Queue {
  Queue {
    format,
    backlog: Backlog(),
    past: proof_only(Past { format, items: [], accepted: [], drafts: [] }),
  }
}

// How many items are unfinished, including any that have been sent in part.
pub fn Queue.waiting_items(self) -> Size { @backlog.unfinished() }

// How many of their bytes are still to go.
pub fn Queue.waiting_bytes(self) -> Int { @bytes_left }

// Returns the item's number, which its pieces will name. Items are numbered from 0 in the order
// that they're offered, so one that's refused uses up a number too. It doesn't hold up its stream.
pub fn Queue.add(edit self, item: Item) -> ignorable Size fails PackError {
  number = @next_number
  if number == Size.largest() { fail :too_large }
  @next_number += 1
  proof backlog.offer_changes_nothing(@backlog, @past, item)
  @past = proof_only(@past.offering(item))

  if item.has_point_past_end() { fail :point_past_end(number) }
  added = Cutter(number, item, Limits.of(@format)) catch misfit { fail :never_fit([misfit]) }
  if item.size > most_bytes - @bytes_left { fail :too_large }

  @backlog.add(added, @past)
  @past = proof_only(@past.accepting(number))
  @bytes_left += item.size
  number
}

// Fills up to this many new frames from all that's waiting. The rest waits, even part of an item.
//
// If you have a partly filled frame, give the bytes that are `used` in it, and it's filled first.
// If you `will_top_up` the last frame later, no split is undone, since that would use up its room.
pub fn Queue.take(
  edit self,
  most_frames: Size,
  used: Size? = none,
  will_top_up: Bool = false,
) -> Batch fails Overfull {
  capacity = @format.capacity
  if used is some(bytes) and bytes > capacity { fail Overfull { used: bytes, capacity } }

  // Past the last aligned offset, not even an empty piece has a place.
  open = if used is some(bytes) and bytes <= @format.usable_size() { used } else { none }
  var drafts = @backlog.take(@format, @past, most_frames, open, will_top_up)
  @past = proof_only(@past.after(drafts))
  @backlog.trim(@past)

  is_topped_up = open is not none and not drafts[0].parts.is_empty()
  if open is not none and not is_topped_up { drafts.remove(0) }

  frames = drafts.map(draft => draft.lay_out())
  usage = total_usage(frames)
  @bytes_left -= usage.payload
  Batch { plan: Plan { frames, usage }, is_topped_up }
}

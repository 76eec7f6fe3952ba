// Packs items as they arrive, a few frames at a time.
part of framefill

// Items that are waiting to be sent in frames of one format.
pub type Queue {
  format: Format,
  backlog: Backlog,
  next_number: Size = 0,
  bytes_left: Int = 0,
  // Every item so far, refused or not.
  offered: ProofOnly<List<Item>> = proof_only([]),
  drafted: ProofOnly<List<Draft>> = proof_only([]),
}

pub fn Queue.new(format: Format) -> Queue { Queue { format, backlog: Backlog(Limits.of(format)) } }

// How many items are unfinished, including any that have been sent in part.
pub fn Queue.waiting_items(self) -> Size { @backlog.unfinished() }

// How many of their bytes are still to go.
pub fn Queue.waiting_bytes(self) -> Int { @bytes_left }

// Returns the item's number, which its pieces will name. Items are numbered from 0 in the order
// that they're offered, so one that's refused uses up a number too. It doesn't hold up its stream.
pub fn Queue.add(edit self, item: Item) -> ignorable Size fails PackError {
  number = @next_number
  if number == Size.largest() { fail :too_large }
  @next_number += 1
  @offered = proof_only(@offered + [item])

  if item.has_point_past_end() { fail :point_past_end(number) }
  limits = Limits.of(@format)
  added = Cutter(number, item, limits) catch misfit { fail :never_fit([misfit]) }
  if item.size > most_bytes - @bytes_left { fail :too_large }

  @backlog.add(added, proof_only(@offered), limits)
  @bytes_left += item.size
  number
}

// Fills up to this many frames from all that's waiting. The rest waits, even part of an item.
pub fn Queue.take(edit self, most_frames: Size) -> Plan {
  items: ProofOnly<[Item]> = proof_only(@offered)
  var filled = List<Draft>()
  count = min(most_frames, most_bytes / @format.capacity)
  @backlog.fill_frames(@format, items, proof_only(@drafted), edit filled, count)
  @backlog.trim(items, Limits.of(@format))
  drafts = rejoin.undo_needless_splits(@format, items, filled)

  frames = drafts.map(draft => draft.lay_out())
  usage = total_usage(proof_only(@format), frames)
  @bytes_left -= usage.payload
  @drafted = proof_only(@drafted + drafts)
  Plan { frames, usage }
}

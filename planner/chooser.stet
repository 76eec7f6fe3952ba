// Chooses among a row of items by the room that they need. Heads has one chooser for all of its
// items and Urgent has another, so this is the one place that says how a gap is given out.
import ../framefill { largest_size }
import ./needs { Needs, absent }

// The room that each item needs for all that it has left, and for its shortest piece.
pub type Chooser { whole: Needs, partial: Needs }
  claim @whole.row().size == @partial.row().size

pub spec fn Chooser.slots(self) -> Int { @whole.row().size }

pub spec fn Chooser.needs_at(self, index: Int) -> (Int, Int) {
  (@whole.row().get(index) else absent, @partial.row().get(index) else absent)
}

// The least room in which an item would be chosen.
pub spec fn Chooser.need(self, index: Int) -> Int { min(@needs_at(index).0, @needs_at(index).1) }

pub spec fn Chooser.is_present(self, index: Int) -> Bool { @needs_at(index).0 <= largest_size }

pub spec fn Chooser.is_absent(self, index: Int) -> Bool { @needs_at(index) == (absent, absent) }

// Makes a row of at least this many items, all absent. It's inlined because a queue that's nearly
// empty rebuilds its slots on almost every call.
pub inline fn Chooser.new(count: Size) -> Chooser {
  claim result.slots() >= count and every index in 0..result.slots() { result.is_absent(index) }

  Chooser { whole: Needs(count), partial: Needs(count) }
}

pub fn Chooser.size(self) -> Size {
  claim result == @slots()

  @whole.size()
}

// Doubles the row. The new items are absent.
pub fn Chooser.grow(edit self) {
  claim @slots() > (old self).slots()
  claim every index in 0..@slots() { @needs_at(index) == (old self).needs_at(index) }

  @whole.grow()
  @partial.grow()
}

pub fn Chooser.put(edit self, index: Size, whole: Size, partial: Size) {
  proved require index < @slots()

  @whole.put(index, whole)
  @partial.put(index, partial)
}

pub fn Chooser.remove(edit self, index: Size) {
  proved require index < @slots()

  @whole.remove(index)
  @partial.remove(index)
}

// Whether a piece of this item may go in the room.
pub fn Chooser.fits(self, index: Size, room: Int) -> Bool {
  proved require index < @slots()
  claim result == (@need(index) <= room)

  min(@whole.get(index), @partial.get(index)) <= room
}

// The earliest item that's present, however much room it needs.
pub fn Chooser.earliest(self) -> Size? { @whole.first_within(largest_size) }

// The earliest item that can finish in this room, or else the earliest that can be split there.
// Finishing comes first because it costs no extra header.
pub fn Chooser.best_for(self, room: Size) -> Size? {
  @whole.first_within(room) else @partial.first_within(room)
}

// A second copy of what the urgent items need, so that they can be searched apart from the others.
// It has places for just those items, so its cost doesn't depend on how many others are waiting.
//
// Its edits aren't inlined, since that slows their callers even when nothing is urgent.
import hint
import ./needs { Needs, absent }

// An item's place in the rows is the place of its index in the list.
pub type Urgent { pub readonly indexes: List<Size>, whole: Needs, partial: Needs }

pub fn Urgent.new() -> Urgent { Urgent { indexes: [], whole: Needs(1), partial: Needs(1) } }

// Adds an item after all the others. It's absent until its needs are put.
pub fn Urgent.push(edit self, index: Size) {
  hint.no_inline()
  if @indexes.size == @whole.size() { @whole.grow() }
  if @indexes.size == @partial.size() { @partial.grow() }
  @indexes.push(index)
}

// Does nothing if the item is ordinary.
pub fn Urgent.put(edit self, index: Size, whole: Size, partial: Size) {
  hint.no_inline()
  place = @place_of(index) else return
  @whole.put(place, whole)
  @partial.put(place, partial)
}

// Does nothing if the item is ordinary.
pub fn Urgent.remove(edit self, index: Size) {
  hint.no_inline()
  place = @place_of(index) else return
  @whole.remove(place)
  @partial.remove(place)
}

pub fn Urgent.has(self, index: Size) -> Bool { @place_of(index) is not none }

fn Urgent.place_of(self, index: Size) -> Size? {
  place = @indexes.partition_point(each => each < index)
  if @indexes.get(place) == index { place } else { none }
}

pub fn Urgent.earliest(self) -> Size? { @indexes[try @whole.first_within(Size.largest())] }

// The earliest that can finish in this room, or else the earliest that can be split there.
pub fn Urgent.best_for(self, room: Size) -> Size? {
  @indexes[try (@whole.first_within(room) else @partial.first_within(room))]
}

// A second copy of what the urgent items need, so that they can be searched apart from the others.
// It has places for just those items, so its cost doesn't depend on how many others are waiting.
import ./needs { Needs, absent }

// An item's place in the rows is the place of its index in the list.
pub type Urgent { pub readonly indexes: List<Size>, whole: Needs, partial: Needs }
  claim every place, index in @indexes {
    every earlier in 0..place { @indexes[earlier] < index }
  }
  claim ends_after(@whole.row(), @indexes.size) and ends_after(@partial.row(), @indexes.size)

// The row has this many items, and any others are absent.
spec fn ends_after(row: [Int], count: Int) -> Bool {
  0 <= count <= row.size and every place in count..row.size { row[place] == absent }
}

// The room that the item in this place needs for all that it has left, and for its shortest piece.
pub spec fn Urgent.needs_at(self, place: Int) -> (Int, Int) {
  (@whole.row().get(place) else absent, @partial.row().get(place) else absent)
}

pub fn Urgent.new() -> Urgent { Urgent { indexes: [], whole: Needs(1), partial: Needs(1) } }

// Adds an item after all the others. It's absent until its needs are put.
pub fn Urgent.push(edit self, index: Size) {
  proved require every each in @indexes { each < index }
  claim @indexes == old @indexes + [index] and @needs_at(old @indexes.size) == (absent, absent)
  claim every place in 0..old @indexes.size { @needs_at(place) == (old self).needs_at(place) }

  if @indexes.size == @whole.size() { @whole.grow() }
  if @indexes.size == @partial.size() { @partial.grow() }
  @indexes.push(index)
}

// Does nothing if the item is ordinary.
pub fn Urgent.put(edit self, index: Size, whole: Size, partial: Size) {
  claim @indexes == old @indexes
  claim every at, each in @indexes {
    @needs_at(at)
      == if each == index { (Int(whole), Int(partial)) } else { (old self).needs_at(at) }
  }

  place = @place_of(index) else return
  @whole.put(place, whole)
  @partial.put(place, partial)
}

// Does nothing if the item is ordinary.
pub fn Urgent.remove(edit self, index: Size) {
  claim @indexes == old @indexes
  claim every at, each in @indexes {
    @needs_at(at) == if each == index { (absent, absent) } else { (old self).needs_at(at) }
  }

  place = @place_of(index) else return
  @whole.remove(place)
  @partial.remove(place)
}

pub fn Urgent.has(self, index: Size) -> Bool { @place_of(index) is not none }

fn Urgent.place_of(self, index: Size) -> Size? {
  claim if result is some(found) { found < @indexes.size }
  claim every at, each in @indexes { (each == index) == (result == at) }

  place = @indexes.partition_point(each => each < index)
  if @indexes.get(place) == index { place } else { none }
}

pub fn Urgent.earliest(self) -> Size? { @indexes[try @whole.first_within(Size.largest())] }

// The earliest that can finish in this room, or else the earliest that can be split there.
pub fn Urgent.best_for(self, room: Size) -> Size? {
  @indexes[try (@whole.first_within(room) else @partial.first_within(room))]
}

// A second copy of what the urgent items need, so that they can be searched apart from the others.
// It has places for just those items, so its cost doesn't depend on how many others are waiting.
import ./chooser { Chooser }

// An item's place in the chooser is the place of its index in the list.
pub type Urgent { pub readonly indexes: List<Size>, pub readonly chooser: Chooser }
  claim every place, index in @indexes {
    every earlier in 0..place { @indexes[earlier] < index }
  }
  claim @indexes.size <= @chooser.slots()
  claim every place in @indexes.size..@chooser.slots() { @chooser.is_absent(place) }

pub fn Urgent.new() -> Urgent { Urgent { indexes: [], chooser: Chooser(1) } }

// Adds an item after all the others. It's absent until its needs are put.
pub fn Urgent.push(edit self, index: Size) {
  proved require every each in @indexes { each < index }
  claim @indexes == old @indexes + [index] and @chooser.is_absent(old @indexes.size)
  claim every place in 0..old @indexes.size {
    @chooser.needs_at(place) == (old @chooser).needs_at(place)
  }

  if @indexes.size == @chooser.size() { @chooser.grow() }
  @indexes.push(index)
}

// Does nothing if the item is ordinary.
pub fn Urgent.put(edit self, index: Size, whole: Size, partial: Size) {
  claim @indexes == old @indexes
  claim every at, each in @indexes {
    @chooser.needs_at(at)
      == if each == index { (Int(whole), Int(partial)) } else { (old @chooser).needs_at(at) }
  }

  if @place_of(index) is some(place) { @chooser.put(place, whole, partial) }
}

// Does nothing if the item is ordinary.
pub fn Urgent.remove(edit self, index: Size) {
  claim @indexes == old @indexes
  claim every at, each in @indexes {
    if each == index {
      @chooser.is_absent(at)
    } else {
      @chooser.needs_at(at) == (old @chooser).needs_at(at)
    }
  }

  if @place_of(index) is some(place) { @chooser.remove(place) }
}

pub fn Urgent.has(self, index: Size) -> Bool { @place_of(index) is not none }

fn Urgent.place_of(self, index: Size) -> Size? {
  claim if result is some(found) { found < @indexes.size }
  claim every at, each in @indexes { (each == index) == (result == at) }

  place = @indexes.partition_point(each => each < index)
  if @indexes.get(place) == index { place } else { none }
}

pub fn Urgent.earliest(self) -> Size? { @indexes[try @chooser.earliest()] }

pub fn Urgent.best_for(self, room: Size) -> Size? { @indexes[try @chooser.best_for(room)] }

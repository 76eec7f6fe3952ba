// Cuts pieces off the front of one item, at its split points and with as few small fragments as
// those allow.
import ../framefill { Format, Item, Misfit, PositiveSize }
import ./draft { Part }
import ./grid

// A fragment is small if it's under min_fragment, and no piece can be over max_payload.
pub data Limits { min_fragment: PositiveSize, max_payload: Int }

pub fn Limits.of(format: Format) -> Limits {
  min_fragment = format.min_fragment else format.header_size

  // A fragment is never empty, so 0 means the same as 1.
  Limits { min_fragment: max(min_fragment, 1), max_payload: format.max_payload() }
}

// The bytes before start have been cut off.
pub type Cutter { item: Size, size: Size, start: Size, step: PositiveSize }

// Fails if the item can never fit.
pub fn Cutter.new(index: Size, item: Item, limits: Limits) -> Cutter fails Misfit {
  step = match item.splits {
    :nowhere => max(item.size, 1)
    :anywhere => 1
    :multiples_of(step) => step
  }

  longest_stretch = min(step, item.size)
  if longest_stretch > limits.max_payload {
    fail Misfit { item: index, start: 0, end: longest_stretch }
  }

  Cutter { item: index, size: item.size, start: 0, step }
}

pub fn Cutter.rest(self) -> Size { @size - @start }

// The least room in which `cut` succeeds.
pub fn Cutter.least_room(self, limits: Limits) -> Size {
  grid.shortest_piece(@step, limits, @rest())
}

// Cuts off the longest piece that's allowed and fits the room, which is all the rest if that fits.
pub fn Cutter.cut(edit self, limits: Limits, room: Size) -> Part? {
  start = @start
  @start += try grid.longest_piece(@step, limits, @rest(), room)
  Part { item: @item, start, end: @start }
}

// Cuts pieces off the front of one item, at its split points and with as few small fragments as
// those allow.
import ../framefill { Format, Item, Misfit, PositiveSize, largest_size }
import ../rules
import ./cuts
import ./draft { Part, aligned_capacity }
import ./grid
import ./stops { Stop }

// A fragment is small if it's under min_fragment, and no piece can be over max_payload.
pub data Limits { min_fragment: PositiveSize, max_payload: Int }
  where -largest_size <= max_payload <= largest_size

// Proofs use this in place of `Limits.of`. If a `proved require` reaches ordinary code that has a
// guard, even through a type's `where` or claim, Stet refuses `must not panic` in a program that
// imports the package. test/importer.sh would catch that.
pub spec fn limits_of(format: Format) -> Limits {
  Limits {
    min_fragment: max(format.min_fragment else format.header_size, 1),
    max_payload: aligned_capacity(format) - format.header_size,
  }
}

pub fn Limits.of(format: Format) -> Limits {
  claim result == limits_of(format)

  min_fragment = format.min_fragment else format.header_size

  // A fragment is never empty, so 0 means the same as 1.
  Limits { min_fragment: max(min_fragment, 1), max_payload: format.max_payload() }
}

// No stretch of the item that has to stay in one piece is over the limit.
pub spec fn Limits.admit(self, item: Item) -> Bool {
  every start in 0..=item.size {
    every end in start..=item.size {
      if rules.is_unsplittable(item, start, end) { end - start <= @max_payload }
    }
  }
}

pub proof fn limits_match(format: Format, item: Item) {
  claim every payload: Size {
    rules.fits_alone(format, payload) == (payload <= format.max_payload())
  }

  claim limits_of(format).admit(item) == rules.can_fit(format, item)
}

type Points = grid(PositiveSize) | listed(List<Stop>)

// They're the points of this item, which has a piece left to cut from a permitted point.
spec fn Points.suit(self, item: Item, limits: Limits, start: Int) -> Bool {
  0 <= start < max(item.size, 1) and rules.is_boundary(item, start) and match self {
    :grid(step) => min(step, item.size) <= limits.max_payload
      and (item.size == 0 or grid.is_on_grid(item, step, start))
    :listed(listed) => stops.describe(listed, item, limits)
  }
}

// The length of the shortest piece that's allowed from start.
fn Points.shortest_piece(
  self,
  item: ProofOnly<Item>,
  limits: Limits,
  start: Size,
  rest: Size,
) -> Size {
  proved require @suit(item, limits, start) and rest == item.size - start
  claim if rest == 0 { result == 0 } else { cuts.is_shortest_cut(item, limits, start, result) }

  match self {
    :grid(step) => grid.shortest_piece(step, item, limits, rest)
    :listed(listed) => stops.shortest_piece(listed, item, limits, start)
  }
}

// The bytes before start have been cut off.
pub type Cutter {
  pub readonly item: Size,
  pub readonly stream: Int,
  size: Size,
  pub readonly start: Size,
  points: Points,
  // The least room in which `cut` succeeds. It's kept, since finding it can take a scan of many
  // points, and a queue asks again whenever it rebuilds its slots.
  pub readonly least_room: Size,
}
  claim @start <= @size

// It's for one of these items, which can fit, and it has a piece left to cut from a permitted
// point.
pub spec fn Cutter.suits(self, items: [Item], limits: Limits) -> Bool {
  @item < items.size
    and @size == items[@item].size
    and @stream == items[@item].stream
    and @points.suit(items[@item], limits, @start)
    and @accepts(items, limits, @least_room)
    and @least_room <= limits.max_payload
}

// They're for items that can fit, in the order that those were given.
pub spec fn are_in_order(cutters: [Cutter], items: [Item], limits: Limits) -> Bool {
  every at, cutter in cutters {
    cutter.item < items.size
      and limits.admit(items[cutter.item])
      and every earlier in 0..at { cutters[earlier].item < cutter.item }
  }
}

pub spec fn has_one_for(cutters: [Cutter], item: Int) -> Bool {
  any cutter in cutters { cutter.item == item }
}

// There's one for each item that can fit, and nothing has been cut yet.
pub spec fn are_ready(cutters: [Cutter], items: [Item], limits: Limits) -> Bool {
  are_in_order(cutters, items, limits)
    and (every cutter in cutters { cutter.suits(items, limits) and cutter.start == 0 })
    and every index, item in items {
      if limits.admit(item) { has_one_for(cutters, index) }
    }
}

// Fails if the item can never fit.
pub fn Cutter.new(index: Size, item: Item, limits: Limits) -> Cutter fails Misfit {
  claim succeeds == limits.admit(item)
  claim if fails Misfit(misfit) {
    misfit.item == index
      and misfit.end - misfit.start > limits.max_payload
      and rules.is_unsplittable(item, misfit.start, misfit.end)
  }

  points: Points = match item.splits {
    :nowhere => :grid(max(item.size, 1))
    :anywhere => :grid(1)
    :multiples_of(step) => :grid(step)
    // A list of stops needs two different ends, and an empty item has only one. It has nowhere to
    // be split anyway, so any grid will do, and the test below finds out if its header can't fit.
    :at(_) if item.size == 0 => :grid(1)
    :at(listed) => :listed(stops.list(index, item, listed, limits))
  }

  if points is :grid(step) and min(step, item.size) > limits.max_payload {
    fail Misfit { item: index, start: 0, end: min(step, item.size) }
  }

  proof {
    match points {
      :grid(step) => grid.one_step_suffices(item, limits, step)
      :listed(listed) => stops.gaps_suffice(listed, item, limits)
    }
  }

  least_room = points.shortest_piece(proof_only(item), limits, 0, item.size)
  Cutter { item: index, stream: item.stream, size: item.size, start: 0, points, least_room }
}

pub fn Cutter.rest(self) -> Size { @size - @start }

// It can cut a piece that fits this room.
pub spec fn Cutter.accepts(self, items: [Item], limits: Limits, room: Int) -> Bool {
  @item < items.size
    and (@size - @start <= room or any end in @start + 1..=@start + room {
      cuts.is_allowed(items[@item], limits, @start, end)
    })
}

// Cuts off the longest piece that's allowed and fits the room, which is all the rest if that fits.
pub fn Cutter.cut(edit self, items: ProofOnly<[Item]>, limits: Limits, room: Size) -> Part? {
  proved require @suits(items, limits) and room <= limits.max_payload
  claim if (old self).accepts(items, limits, room) { result is not none }
  claim if result is some(part) { part.size() <= room }
  claim if result is some(part) {
    part == Part { item: @item, start: old @start, end: @start }
      and (@size == 0 or cuts.is_best_cut(items[@item], limits, part.start, room, part.size()))
  }

  claim if result is some(part) { rules.is_legal_span(items, part.item, part.start, part.end) }
  claim @item == old @item and @size == old @size
  claim @start <= @size and if @start < @size { @suits(items, limits) }

  length = try match @points {
    :grid(step) => grid.longest_piece(step, proof_only(items[@item]), limits, @rest(), room)
    :listed(listed) => stops.longest_piece(listed, proof_only(items[@item]), limits, @start, room)
  }

  part = Part { item: @item, start: @start, end: @start + length }
  @start = part.end
  if @start < @size {
    @least_room = @points.shortest_piece(proof_only(items[@item]), limits, @start, @rest())
  } else {
    // A queue may keep a finished cutter for a while, and its list of points could be long.
    @points = :grid(1)
  }

  part
}

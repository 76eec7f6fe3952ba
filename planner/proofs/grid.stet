// The lemmas behind the claims in grid.stet. They show that counting blocks gives the same answers
// as counting bytes.
part of grid

// The rest of an item from start on, in both bytes and blocks.
spec data Row { item: Item, limits: Limits, step: Int, start: Int, blocks: Blocks }

spec fn Row.is_valid(self) -> Bool {
  is_on_grid(@item, @step, @start) and @blocks.measure(@step, @limits, @item.size - @start)
}

// The point that has this many blocks after it.
spec fn Row.point(self, count: Int) -> Int {
  if count == 0 { @item.size } else { @start + (@blocks.count - count) * @step }
}

// The number of blocks after this point.
spec fn Row.count(self, point: Int) -> Int {
  if point == @item.size { 0 } else { @blocks.count - (point - @start) / @step }
}

proof fn same_pieces(row: Row, count: Int, cut: Int) {
  require row.is_valid(), 1 <= cut <= count <= row.blocks.count

  spec (start, end) = (row.point(count), row.point(count - cut))
  claim row.start <= start < end <= row.item.size
  claim end == min(start + cut * row.step, row.item.size)
  claim cuts.is_possible(row.item, row.limits, start, end) == row.blocks.is_possible(count, cut)
  claim cuts.smallness(row.limits, end - start) == row.blocks.smallness(count, cut)
}

proof fn ends_a_block(row: Row, count: Int, end: Int) {
  require row.is_valid(), 1 <= count <= row.blocks.count
  require cuts.is_possible(row.item, row.limits, row.point(count), end)
  claim 0 <= row.count(end) < count and row.point(row.count(end)) == end

  if end < row.item.size {
    prove end - row.start == (end / row.step - row.start / row.step) * row.step
  }
}

proof fn same_fewest(row: Row, count: Int) {
  require row.is_valid(), 0 <= count <= row.blocks.count
  decreases count
  claim cuts.fewest_small(row.item, row.limits, row.point(count)) == row.blocks.fewest_small(count)

  if count > 0 {
    start = row.point(count)
    prove every end in start + 1..=row.item.size {
      if cuts.is_possible(row.item, row.limits, start, end) {
        row.blocks.fewest_small(count) <= cuts.fewest_through(row.item, row.limits, start, end)
      }
    } by {
      ends_a_block(row, count, end)
      same_pieces(row, count, count - row.count(end))
      same_fewest(row, row.count(end))

      // No cut beats the formula, and below, one cut meets it.
      blocks.none_does_better(row.blocks, count, count - row.count(end))
    }

    cut = row.blocks.thrifty_cut(count)
    blocks.one_is_thrifty(row.blocks, count)
    same_pieces(row, count, cut)
    same_fewest(row, count - cut)
    cuts.best_is_thrifty(row.item, row.limits, start, row.point(count - cut))
  }
}

proof fn cut_in_bytes(row: Row, cut: Int) {
  require row.is_valid(), row.blocks.is_thrifty(row.blocks.count, cut)

  spec length = min(cut * row.step, row.item.size - row.start)
  claim cuts.is_thrifty(row.item, row.limits, row.start, row.start + length)
  claim cuts.smallness(row.limits, length) == row.blocks.smallness(row.blocks.count, cut)

  same_pieces(row, row.blocks.count, cut)
  same_fewest(row, row.blocks.count)
}

proof fn cut_in_blocks(row: Row, end: Int) {
  require row.is_valid(), cuts.is_thrifty(row.item, row.limits, row.start, end)

  spec cut = row.blocks.count - row.count(end)
  claim row.blocks.is_thrifty(row.blocks.count, cut)
  claim end == min(row.start + cut * row.step, row.item.size)
  claim cuts.smallness(row.limits, end - row.start) == row.blocks.smallness(row.blocks.count, cut)

  ends_a_block(row, row.blocks.count, end)
  same_fewest(row, row.blocks.count)
}

proof fn shortest_in_bytes(row: Row, cut: Int) {
  require row.is_valid(), row.blocks.is_shortest(cut)

  spec length = min(cut * row.step, row.item.size - row.start)
  claim cuts.is_shortest_cut(row.item, row.limits, row.start, length)

  cut_in_bytes(row, cut)
  prove every end in row.start + 1..row.start + length {
    if cuts.is_thrifty(row.item, row.limits, row.start, end) {
      end - row.start < row.limits.min_fragment
    }
  } by {
    cut_in_blocks(row, end)
  }

  if length < row.limits.min_fragment {
    prove every end in row.start + length + 1..=row.item.size {
      if cuts.is_thrifty(row.item, row.limits, row.start, end) { length >= row.limits.min_fragment }
    } by {
      cut_in_blocks(row, end)
    }
  }
}

proof fn longest_in_bytes(row: Row, room: Int, cut: Int) {
  require row.is_valid(), 0 <= room < row.item.size - row.start
  require row.blocks.is_longest(cut, room / row.step)
  claim cut * row.step <= room
  claim cuts.is_thrifty(row.item, row.limits, row.start, row.start + cut * row.step)
  claim cuts.is_longest(row.item, row.limits, row.start, row.start + cut * row.step, room)

  cut_in_bytes(row, cut)
  prove every end in row.start + 1..=row.start + room {
    if cuts.is_thrifty(row.item, row.limits, row.start, end) { end <= row.start + cut * row.step }
  } by {
    cut_in_blocks(row, end)
  }
}

// A stretch with no multiple of the step inside it is no longer than a step.
pub proof fn one_step_suffices(item: Item, limits: Limits, step: PositiveSize) {
  require item.size == 0 or is_on_grid(item, step, 0)
  require min(step, item.size) <= limits.max_payload
  claim limits.admit(item)

  prove every start in 0..=item.size {
    every end in start..=item.size {
      if rules.is_unsplittable(item, start, end) { end - start <= limits.max_payload }
    }
  } by {
    next = (start / step + 1) * step
    prove next >= end or rules.is_boundary(item, next)
  }
}

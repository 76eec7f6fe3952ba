// The lemmas behind the claims in blocks.stet.
part of blocks

// The fewest fragments that have to come before the last one.
spec fn Blocks.inner(self, count: Int) -> Int {
  claim result >= 0 and (result == 0) == (count <= @max_last)
  claim count <= result * @max_inner + @max_last
  claim result == 0 or count > (result - 1) * @max_inner + @max_last

  if count <= @max_last { 0 } else { (count - @max_last - 1) / @max_inner + 1 }
}

spec fn Blocks.clean(self, count: Int) -> Bool {
  @min_last <= @max_last and @inner(count) * @min_inner + @min_last <= count
}

pub proof fn none_does_better(blocks: Blocks, count: Int, cut: Int) {
  require blocks.is_possible(count, cut)
  claim blocks.fewest_small(count)
    <= blocks.smallness(count, cut) + blocks.fewest_small(count - cut)
}

// A cut that keeps to the fewest small pieces.
pub spec fn Blocks.thrifty_cut(self, count: Int) -> Int {
  if count <= @max_last {
    count
  } else if @min_inner <= @max_inner and @clean(count) {
    min(@max_inner, count - ((@inner(count) - 1) * @min_inner + @min_last))
  } else if @min_inner > @max_inner and @min_last <= @max_last {
    min(@max_inner, count - @max_last)
  } else {
    @max_inner
  }
}

pub proof fn one_is_thrifty(blocks: Blocks, count: Int) {
  require count >= 1
  claim blocks.is_thrifty(count, blocks.thrifty_cut(count))
}

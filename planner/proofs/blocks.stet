// The lemmas behind the claims in blocks.stet.
part of blocks

// The fewest fragments that have to come before the last one.
spec fn Blocks.inner(self, count: Int) -> Int {
  claim result >= 0 and (result == 0) == (count <= @max_last)
  claim count <= result * @max_inner + @max_last
  claim result == 0 or count > (result - 1) * @max_inner + @max_last

  if count <= @max_last { 0 } else { (count - @max_last - 1) / @max_inner + 1 }
}

spec fn Blocks.clean(self, count: Int) -> Bool {
  @min_last <= @max_last and @inner(count) * @min_inner + @min_last <= count
}

proof fn inner_is_least(blocks: Blocks, count: Int, inner: Int) {
  require inner >= 0
  claim (blocks.inner(count) <= inner) == (count <= inner * blocks.max_inner + blocks.max_last)
}

proof fn clean_range(blocks: Blocks, count: Int, inner: Int) {
  require inner >= 0, blocks.min_last <= blocks.max_last
  require inner * blocks.min_inner + blocks.min_last
    <= count
    <= inner * blocks.max_inner + blocks.max_last
  claim blocks.clean(count)

  inner_is_least(blocks, count, inner)
}

proof fn next_clean(blocks: Blocks, count: Int) {
  require blocks.min_inner <= blocks.max_inner, blocks.min_last <= blocks.max_last

  spec least = blocks.inner(count) * blocks.min_inner + blocks.min_last
  claim least <= blocks.inner(count) * blocks.max_inner + blocks.max_last
  claim blocks.clean(least)
  claim every lower in count..least { not blocks.clean(lower) } by {
    inner_is_least(blocks, count, blocks.inner(lower))
  }

  clean_range(blocks, least, blocks.inner(count))
}

proof fn previous_clean(blocks: Blocks, count: Int) {
  require blocks.min_inner <= blocks.max_inner,
    blocks.min_last <= blocks.max_last,
    not blocks.clean(count)

  spec inner = blocks.inner(count)
  spec greatest = if inner == 0 { 0 } else { (inner - 1) * blocks.max_inner + blocks.max_last }
  claim inner == 0 or (greatest >= 1 and blocks.clean(greatest))
  claim every higher in greatest + 1..=count { not blocks.clean(higher) } by {
    if inner > 0 { inner_is_least(blocks, higher, inner - 1) }
  }

  if inner > 0 { clean_range(blocks, greatest, inner - 1) }
}

pub proof fn none_does_better(blocks: Blocks, count: Int, cut: Int) {
  require blocks.is_possible(count, cut)
  claim blocks.fewest_small(count)
    <= blocks.smallness(count, cut) + blocks.fewest_small(count - cut)

  left = count - cut
  if left > 0 {
    inner_is_least(blocks, count, blocks.inner(left) + 1)
    if blocks.clean(left) and cut >= blocks.min_inner {
      clean_range(blocks, count, blocks.inner(left) + 1)
    }
  }
}

// A cut that keeps to the fewest small pieces.
pub spec fn Blocks.thrifty_cut(self, count: Int) -> Int {
  if count <= @max_last {
    count
  } else if @min_inner <= @max_inner and @clean(count) {
    min(@max_inner, count - ((@inner(count) - 1) * @min_inner + @min_last))
  } else if @min_inner > @max_inner and @min_last <= @max_last {
    min(@max_inner, count - @max_last)
  } else {
    @max_inner
  }
}

pub proof fn one_is_thrifty(blocks: Blocks, count: Int) {
  require count >= 1
  claim blocks.is_thrifty(count, blocks.thrifty_cut(count))

  cut = blocks.thrifty_cut(count)
  if count > blocks.max_last {
    inner_is_least(blocks, count - cut, blocks.inner(count) - 1)
    if blocks.min_inner <= blocks.max_inner and blocks.clean(count) {
      prove (blocks.inner(count) - 1) * blocks.min_inner
        <= (blocks.inner(count) - 1) * blocks.max_inner
      clean_range(blocks, count - cut, blocks.inner(count) - 1)
    }
  }

  none_does_better(blocks, count, cut)
}

proof fn forced_is_shortest(blocks: Blocks) {
  require blocks.min_inner > blocks.max_inner
  claim blocks.is_shortest(blocks.thrifty_cut(blocks.count))

  one_is_thrifty(blocks, blocks.count)
  if blocks.count > blocks.max_last { inner_is_least(blocks, blocks.count, 1) }
}

proof fn clean_is_shortest(blocks: Blocks, left: Int) {
  require blocks.min_inner <= blocks.max_inner, blocks.clean(blocks.count)
  require left == 0 or (1 <= left <= blocks.count - blocks.min_inner and blocks.clean(left))
  require every higher in left + 1..=blocks.count - blocks.min_inner { not blocks.clean(higher) }
  claim blocks.is_shortest(blocks.count - left)

  one_is_thrifty(blocks, blocks.count)
}

proof fn unclean_is_shortest(blocks: Blocks) {
  require blocks.min_inner <= blocks.max_inner, not blocks.clean(blocks.count)
  claim blocks.is_shortest(
    if blocks.count <= blocks.max_last { blocks.count } else { blocks.min_inner }
  )

  if blocks.count > blocks.max_last { none_does_better(blocks, blocks.count, blocks.min_inner) }
}

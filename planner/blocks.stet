// Chooses cuts in a row of equal blocks, by counting them. grid.stet turns bytes into blocks.
import ../framefill { PositiveSize }
import ./cutter { Limits }

part proofs/blocks

// The rest of an item as a row of blocks, each a step long, apart from the last, which may be
// shorter. A fragment that fits a frame and isn't small has from min_last to max_last blocks if it
// ends the item, and from min_inner to max_inner if it doesn't. Either range may be empty.
//
// A number of blocks at the item's end is *clean* if it can be sent with no small fragment. With k
// inner fragments, the clean numbers run from k * min_inner + min_last to k * max_inner + max_last.
pub type Blocks {
  pub readonly count: Size,
  pub readonly min_inner: Size,
  pub readonly max_inner: Size,
  pub readonly min_last: Int,
  pub readonly max_last: Int,
}
  claim @count >= 1
  claim 1 <= @min_inner <= @min_last <= @min_inner + 1
  claim 1 <= @max_inner <= @max_last <= @max_inner + 1

pub fn Blocks.new(step: PositiveSize, limits: Limits, rest: PositiveSize) -> Blocks {
  proved require step <= limits.max_payload
  claim result.measure(step, limits, rest)

  count = rest.ceil_div(step)
  missing = count * step - rest
  Blocks {
    count,
    min_inner: limits.min_fragment.ceil_div(step),
    max_inner: limits.max_payload / step,
    min_last: (limits.min_fragment + missing).ceil_div(step),
    max_last: (limits.max_payload + missing) / step,
  }
}

// These are the right numbers of blocks for that many bytes.
pub spec fn Blocks.measure(self, step: Int, limits: Limits, rest: Int) -> Bool {
  missing = @count * step - rest
  0 <= missing < step
    and (@min_inner - 1) * step < limits.min_fragment <= @min_inner * step
    and @max_inner * step <= limits.max_payload < (@max_inner + 1) * step
    and (@min_last - 1) * step < limits.min_fragment + missing <= @min_last * step
    and @max_last * step <= limits.max_payload + missing < (@max_last + 1) * step
}

// A piece could have the first `cut` of the last `count` blocks, if it had a frame to itself.
pub spec fn Blocks.is_possible(self, count: Int, cut: Int) -> Bool {
  1 <= cut <= count and cut <= if cut == count { @max_last } else { @max_inner }
}

pub spec fn Blocks.smallness(self, count: Int, cut: Int) -> Int {
  if cut < (if cut == count { @min_last } else { @min_inner }) { 1 } else { 0 }
}

// The fewest small pieces that could carry the last `count` blocks.
pub spec fn Blocks.fewest_small(self, count: Int) -> Int {
  if count <= 0 {
    0
  } else if @min_inner > @max_inner {
    @inner(count) + if @min_last <= min(@max_last, count) { 0 } else { 1 }
  } else {
    if @clean(count) { 0 } else { 1 }
  }
}

pub spec fn Blocks.is_thrifty(self, count: Int, cut: Int) -> Bool {
  @is_possible(count, cut)
    and @smallness(count, cut) + @fewest_small(count - cut) == @fewest_small(count)
}

// It's thrifty, and no shorter cut is thrifty unless it's small. If it's small, it's the longest.
pub spec fn Blocks.is_shortest(self, cut: Int) -> Bool {
  @is_thrifty(@count, cut)
    and (every shorter in 1..cut {
      if @is_thrifty(@count, shorter) { @smallness(@count, shorter) == 1 }
    })
    and (@smallness(@count, cut) == 0
      or every longer in cut + 1..=@count { not @is_thrifty(@count, longer) })
}

// It's the longest thrifty cut that has no more blocks than fit.
pub spec fn Blocks.is_longest(self, cut: Int, fitting: Int) -> Bool {
  cut <= fitting
    and @is_thrifty(@count, cut)
    and every longer in cut + 1..=fitting { not @is_thrifty(@count, longer) }
}

// The number of blocks in the shortest piece that's allowed.
pub fn Blocks.shortest_cut(self) -> Size {
  claim @is_shortest(result)

  if @has_only_small_cuts() {
    return if @count <= @max_last { @count } else { @forced_cut() }
  }

  if @is_clean(@count) {
    left = @clean_at_most(@count - @min_inner)
    return @count - (left else 0)
  }

  if @count <= @max_last { @count } else { @min_inner }
}

// The number of blocks in the longest piece that's allowed, if there's only room for some of them.
pub fn Blocks.longest_cut(self, fitting: Size) -> Size? {
  proved require 1 <= fitting < @count and fitting <= @max_inner
  claim if result is some(cut) { @is_longest(cut, fitting) } else { @shortest_cut() > fitting }

  if @has_only_small_cuts() {
    cut = @forced_cut()
    return if @count > @max_last and cut <= fitting { cut } else { none }
  }

  // If what's left isn't clean, it costs just one small fragment, which is put off until the end.
  var cut: Int = fitting
  if @is_clean(@count) { cut = @count - @clean_at_least(@count - fitting) }

  if cut >= @min_inner { cut } else { none }
}

fn Blocks.has_only_small_cuts(self) -> Bool { @min_inner > @max_inner }

// When every cut makes a small fragment, the longest cuts make the fewest. But the last cut stops
// short if that keeps the item's last fragment from being small too.
fn Blocks.forced_cut(self) -> Int {
  if @min_last <= @max_last { min(@max_inner, @count - @max_last) } else { @max_inner }
}

fn Blocks.fewest_inner_fragments(self, count: Int) -> Int {
  claim result == @inner(count)

  if count <= @max_last { 0 } else { (count - @max_last).ceil_div(@max_inner) }
}

fn Blocks.is_clean(self, count: Int) -> Bool {
  proved require @min_inner <= @max_inner and count <= @count
  claim result == @clean(count)

  @min_last <= @max_last and @clean_at_least(count) == count
}

// The least clean number that's at least count.
fn Blocks.clean_at_least(self, count: Int) -> Int {
  proved require @min_inner <= @max_inner and @min_last <= @max_last and count <= @count
  claim result >= count and @clean(result)
  claim every lower in count..result { not @clean(lower) }

  max(count, @fewest_inner_fragments(count) * @min_inner + @min_last)
}

// The greatest clean number that's at most count.
fn Blocks.clean_at_most(self, count: Int) -> Int? {
  proved require @min_inner <= @max_inner and @min_last <= @max_last and count <= @count
  claim if result is some(left) { 1 <= left <= count and @clean(left) }
  claim every higher in (result else 0) + 1..=count { not @clean(higher) }

  if @is_clean(count) { return count }
  inner = @fewest_inner_fragments(count)
  if inner == 0 { none } else { (inner - 1) * @max_inner + @max_last }
}

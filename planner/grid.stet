// Chooses where to cut an item that may be split at every multiple of a step. Such an item can have
// billions of split points, so this works by arithmetic and never lists them.
//
// In each function, `rest` is the number of bytes that the item has left, from a split point on.
import ../framefill { PositiveSize }
import ./cutter { Limits }

// The length of the shortest piece that `longest_piece` returns for any room.
pub fn shortest_piece(step: PositiveSize, limits: Limits, rest: Size) -> Size {
  if rest <= step { return rest }

  blocks = Blocks(step, limits, rest)
  if blocks.has_only_small_cuts() {
    return if rest <= limits.max_payload { rest } else { blocks.forced_cut() * step }
  }

  if blocks.is_clean(blocks.count) {
    left = blocks.clean_at_most(blocks.count - blocks.min_inner) else return rest
    return (blocks.count - left) * step
  }

  if rest <= limits.max_payload { rest } else { blocks.min_inner * step }
}

// The length of the longest piece that fits the room and leads to no needless small fragment.
pub fn longest_piece(step: PositiveSize, limits: Limits, rest: Size, room: Size) -> Size? {
  claim if result is some(length) { length <= room }
  claim if result is some(length) { length == rest or (length < rest and length % step == 0) }

  if rest <= room { return rest }
  if room < step { return none }

  blocks = Blocks(step, limits, rest)
  fitting = room / step
  if blocks.has_only_small_cuts() {
    cut = blocks.forced_cut()
    return if rest > limits.max_payload and cut <= fitting { cut * step } else { none }
  }

  // If what's left isn't clean, it costs just one small fragment, which is put off until the end.
  var cut = fitting
  if blocks.is_clean(blocks.count) {
    cut = blocks.count - blocks.clean_at_least(blocks.count - fitting)
  }

  if cut >= blocks.min_inner { cut * step } else { none }
}

// The rest of an item as a row of blocks, each a step long, apart from the last, which may be
// shorter. A fragment that fits a frame and isn't small has from min_last to max_last blocks if it
// ends the item, and from min_inner to max_inner if it doesn't. Either range may be empty.
//
// A number of blocks at the item's end is *clean* if it can be sent with no small fragment. With k
// inner fragments, the clean numbers run from k * min_inner + min_last to k * max_inner + max_last.
type Blocks { count: Int, min_inner: Int, max_inner: Int, min_last: Int, max_last: Int }

fn Blocks.new(step: PositiveSize, limits: Limits, rest: Size) -> Blocks {
  count = rest.ceil_div(step)
  missing = count * step - rest
  Blocks {
    count,
    min_inner: limits.min_fragment.ceil_div(step),
    max_inner: limits.max_payload / step,
    min_last: (limits.min_fragment + missing).ceil_div(step),
    max_last: (limits.max_payload + missing) / step,
  }
}

fn Blocks.has_only_small_cuts(self) -> Bool { @min_inner > @max_inner }

// When every cut makes a small fragment, the longest cuts make the fewest. But the last cut stops
// short if that keeps the item's last fragment from being small too.
fn Blocks.forced_cut(self) -> Int {
  if @min_last <= @max_last { min(@max_inner, @count - @max_last) } else { @max_inner }
}

fn Blocks.fewest_inner_fragments(self, count: Int) -> Int {
  if count <= @max_last { 0 } else { (count - @max_last).ceil_div(@max_inner) }
}

fn Blocks.is_clean(self, count: Int) -> Bool {
  @min_last <= @max_last and @clean_at_least(count) == count
}

// The least clean number that's at least count.
fn Blocks.clean_at_least(self, count: Int) -> Int {
  max(count, @fewest_inner_fragments(count) * @min_inner + @min_last)
}

// The greatest clean number that's at most count.
fn Blocks.clean_at_most(self, count: Int) -> Int? {
  if @is_clean(count) { return count }
  inner = @fewest_inner_fragments(count)
  if inner == 0 { none } else { (inner - 1) * @max_inner + @max_last }
}

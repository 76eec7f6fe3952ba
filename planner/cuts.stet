// Says which cuts are right, without saying how to find them. The proofs of grid.stet and
// stops.stet show that both find these, and none of this is compiled.
//
// A whole item that's short counts as small here. That changes no choice, since splitting it could
// only make more small pieces.
import ../framefill { Item }
import ../rules
import ./cutter { Limits }

// 1 if a piece of this length is small, or else 0.
pub spec fn smallness(limits: Limits, length: Int) -> Int {
  if 0 < length < limits.min_fragment { 1 } else { 0 }
}

// A piece from start could end here, if it had a frame to itself.
pub spec fn is_possible(item: Item, limits: Limits, start: Int, end: Int) -> Bool {
  start < end <= item.size and rules.is_boundary(item, end) and end - start <= limits.max_payload
}

// The fewest small pieces that could carry the item from start on.
pub spec fn fewest_small(item: Item, limits: Limits, start: Int) -> Int {
  opaque

  claim result >= 0
  claim if start >= item.size { result == 0 }

  fewest_ending_by(item, limits, start, item.size)
}

// The same, if the first of them has to end by last. No way takes more than one for each byte.
spec fn fewest_ending_by(item: Item, limits: Limits, start: Int, last: Int) -> Int {
  decreases (max(item.size - start, 0), max(last - start, 0))
  claim 0 <= result <= max(item.size - start, 0)

  if last <= start { return max(item.size - start, 0) }
  sooner = fewest_ending_by(item, limits, start, last - 1)
  if not is_possible(item, limits, start, last) { return sooner }
  min(sooner, smallness(limits, last - start) + fewest_ending_by(item, limits, last, item.size))
}

// The same, if the first of them ends here.
pub spec fn fewest_through(item: Item, limits: Limits, start: Int, end: Int) -> Int {
  smallness(limits, end - start) + fewest_small(item, limits, end)
}

// The piece is possible, and leads to no needless small one.
pub spec fn is_thrifty(item: Item, limits: Limits, start: Int, end: Int) -> Bool {
  is_possible(item, limits, start, end)
    and fewest_through(item, limits, start, end) == fewest_small(item, limits, start)
}

// No longer piece that's thrifty fits the room.
pub spec fn is_longest(item: Item, limits: Limits, start: Int, end: Int, room: Int) -> Bool {
  every later in end + 1..=start + room { not is_thrifty(item, limits, start, later) }
}

// The piece is thrifty, and if it's small then it isn't shortened to fit a gap.
pub spec fn is_allowed(item: Item, limits: Limits, start: Int, end: Int) -> Bool {
  is_thrifty(item, limits, start, end)
    and (end - start >= limits.min_fragment
      or is_longest(item, limits, start, end, limits.max_payload))
}

// It's the length of the shortest piece that's allowed.
pub spec fn is_shortest_cut(item: Item, limits: Limits, start: Int, length: Int) -> Bool {
  is_allowed(item, limits, start, start + length)
    and every end in start + 1..start + length { not is_allowed(item, limits, start, end) }
}

// It's the length of the longest piece that's allowed in this room, or none if there's no such
// piece.
pub spec fn is_best_cut(item: Item, limits: Limits, start: Int, room: Int, cut: Size?) -> Bool {
  match cut {
    some(length) => length <= room
      and is_thrifty(item, limits, start, start + length)
      and is_longest(item, limits, start, start + length, room)
    none => every end in start + 1..=start + room { not is_allowed(item, limits, start, end) }
  }
}

pub proof fn none_does_better(item: Item, limits: Limits, start: Int, end: Int) {
  require is_possible(item, limits, start, end)
  claim fewest_small(item, limits, start) <= fewest_through(item, limits, start, end)

  none_ending_by_does_better(item, limits, start, end, item.size)
}

proof fn none_ending_by_does_better(item: Item, limits: Limits, start: Int, end: Int, last: Int) {
  require is_possible(item, limits, start, end), end <= last
  decreases last - end
  claim fewest_ending_by(item, limits, start, last) <= fewest_through(item, limits, start, end)

  if end < last {
    none_ending_by_does_better(item, limits, start, end, last - 1)
  }
}

// To find the fewest, it's enough to compare the places where the first piece could end.
pub proof fn best_is_thrifty(item: Item, limits: Limits, start: Int, best: Int) {
  require is_possible(item, limits, start, best)
  require every end in start + 1..=item.size {
    if is_possible(item, limits, start, end) {
      fewest_through(item, limits, start, best) <= fewest_through(item, limits, start, end)
    }
  }

  claim is_thrifty(item, limits, start, best)

  none_does_better(item, limits, start, best)
  bound_holds(item, limits, start, fewest_through(item, limits, start, best), item.size)
}

proof fn bound_holds(item: Item, limits: Limits, start: Int, bound: Int, last: Int) {
  require bound <= item.size - start
  require every end in start + 1..=item.size {
    if is_possible(item, limits, start, end) { bound <= fewest_through(item, limits, start, end) }
  }

  decreases max(last - start, 0)
  claim bound <= fewest_ending_by(item, limits, start, last)

  if last > start { bound_holds(item, limits, start, bound, last - 1) }
}

// If any piece is possible, then one is thrifty.
pub proof fn one_is_thrifty(item: Item, limits: Limits, start: Int, possible: Int) {
  require is_possible(item, limits, start, possible)
  claim any end in start + 1..=item.size { is_thrifty(item, limits, start, end) }

  none_does_better(item, limits, start, possible)
  bound = fewest_small(item, limits, start)
  if not any end in start + 1..=item.size { is_thrifty(item, limits, start, end) } {
    bound_holds(item, limits, start, bound + 1, item.size)
  }
}

// If all the rest fits a frame, then splitting it can't do better.
pub proof fn rest_is_thrifty(item: Item, limits: Limits, start: Int) {
  require is_possible(item, limits, start, item.size)
  claim is_thrifty(item, limits, start, item.size)

  best_is_thrifty(item, limits, start, item.size)
}

// Two thrifty pieces in a row make one, if a frame can hold it.
pub proof fn joins_are_thrifty(item: Item, limits: Limits, start: Int, middle: Int, end: Int) {
  require is_thrifty(item, limits, start, middle), is_thrifty(item, limits, middle, end)
  require end - start <= limits.max_payload
  claim is_thrifty(item, limits, start, end)

  none_does_better(item, limits, start, end)
}

// So the room that's left after the longest piece is too little for another.
pub proof fn nothing_follows(item: Item, limits: Limits, start: Int, middle: Int, room: Int) {
  require middle == item.size or is_thrifty(item, limits, start, middle)
  require is_longest(item, limits, start, middle, room), room <= limits.max_payload
  claim middle == item.size or item.size - start > room
  claim every end in middle + 1..=start + room { not is_thrifty(item, limits, middle, end) } by {
    if is_thrifty(item, limits, middle, end) { joins_are_thrifty(item, limits, start, middle, end) }
  }
}

// If all the rest fits a frame and is small, then splitting it would make two small pieces.
pub proof fn short_rest_stays_whole(item: Item, limits: Limits, start: Int, end: Int) {
  require is_thrifty(item, limits, start, end)
  require item.size - start < limits.min_fragment, item.size - start <= limits.max_payload
  claim end == item.size

  if end < item.size { rest_is_thrifty(item, limits, end) }
}

// Chooses where to cut an item that may be split at every multiple of a step. Such an item can have
// billions of split points, so this works by arithmetic and never lists them.
//
// In each function, `rest` is the number of bytes that the item has left, from a split point on.
import ../framefill { Item, PositiveSize }
import ../rules
import ./blocks { Blocks }
import ./cuts
import ./cutter { Limits }

part proofs/grid

// The item may be split at just the multiples of the step, and start is one of them.
pub spec fn is_on_grid(item: Item, step: Int, start: Int) -> Bool {
  step >= 1
    and 0 <= start < item.size
    and start % step == 0
    and every point in 1..item.size { rules.is_boundary(item, point) == (point % step == 0) }
}

// The length of the shortest piece that `longest_piece` returns for any room.
pub fn shortest_piece(
  step: PositiveSize,
  item: ProofOnly<Item>,
  limits: Limits,
  rest: Size,
) -> Size {
  spec start = item.size - rest
  proved require rest == 0 or is_on_grid(item, step, start)
  proved require min(step, rest) <= limits.max_payload
  claim if rest == 0 { result == 0 } else { cuts.is_shortest_cut(item, limits, start, result) }

  if rest <= step { return rest }

  row = Blocks(step, limits, rest)
  cut = row.shortest_cut()
  proof shortest_in_bytes(Row { item, limits, step, start, blocks: row }, cut)
  min(cut * step, rest)
}

// The length of the longest piece that fits the room and leads to no needless small fragment.
pub fn longest_piece(
  step: PositiveSize,
  item: ProofOnly<Item>,
  limits: Limits,
  rest: Size,
  room: Size,
) -> Size? {
  spec start = item.size - rest
  proved require rest == 0 or is_on_grid(item, step, start)
  proved require room <= limits.max_payload
  claim if result is some(length) { length <= room }
  claim if result is some(length) { length == rest or (length < rest and length % step == 0) }
  claim rest == 0 or cuts.is_best_cut(item, limits, start, room, result)

  if rest <= room { return rest }

  if room < step { return none }

  row = Blocks(step, limits, rest)
  spec both = Row { item, limits, step, start, blocks: row }
  cut = row.longest_cut(room / step) else {
    proof shortest_in_bytes(both, row.shortest_cut())
    return none
  }

  proof longest_in_bytes(both, room, cut)
  cut * step
}

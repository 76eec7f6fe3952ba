// Chooses where to cut an item that may be split at every multiple of a step. Such an item can have
// billions of split points, so this works by arithmetic and never lists them.
//
// In each function, `rest` is the number of bytes that the item has left, from a split point on.
import ../framefill { PositiveSize }
import ./blocks { Blocks }
import ./cutter { Limits }

// The length of the shortest piece that `longest_piece` returns for any room.
pub fn shortest_piece(step: PositiveSize, limits: Limits, rest: Size) -> Size {
  proved require min(step, rest) <= limits.max_payload

  if rest <= step { return rest }
  min(Blocks(step, limits, rest).shortest_cut() * step, rest)
}

// The length of the longest piece that fits the room and leads to no needless small fragment.
pub fn longest_piece(step: PositiveSize, limits: Limits, rest: Size, room: Size) -> Size? {
  proved require room <= limits.max_payload
  claim if result is some(length) { length <= room }
  claim if result is some(length) { length == rest or (length < rest and length % step == 0) }

  if rest <= room { return rest }
  if room < step { return none }
  (try Blocks(step, limits, rest).longest_cut(room / step)) * step
}

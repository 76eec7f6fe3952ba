// Chooses where to cut an item whose split points are listed.
//
// A piece is found by scanning the stops that one frame could reach. Any two pieces in a row reach
// further than the first one's scan did, so each stop is only scanned a few times.
import ../framefill { Misfit }
import ./cutter { Limits }

// A split point or an end of the item, with the fewest small fragments that could follow it.
pub data Stop { point: Size, small_after: Size }

pub spec fn has_stop(stops: [Stop], point: Int) -> Bool {
  any stop in stops { stop.point == point }
}

// Returns an item's stops in order, from 0 to its size. Fails if the item can never fit.
pub fn list(item: Size, size: Size, points: [Size], limits: Limits) -> List<Stop> fails Misfit {
  claim if succeeds {
    every stop in result {
      stop.point == 0 or stop.point == size or points.has(stop.point)
    }
  }

  claim if fails Misfit(misfit) {
    misfit.item == item
      and misfit.start <= misfit.end <= size
      and misfit.end - misfit.start > limits.max_payload
      and every point in points { not misfit.start < point < misfit.end }
  }

  var inner = points.filter(point => 0 < point < size)
  inner.sort()
  inner.dedup()

  var stops = List<Stop>()
  stops.push(Stop { point: 0, small_after: 0 })
  for point in inner { stops.push(Stop { point, small_after: 0 }) }
  stops.push(Stop { point: size, small_after: 0 })

  for at in 1..stops.size {
    (start, end) = (stops[at - 1].point, stops[at].point)
    if end - start > limits.max_payload { fail Misfit { item, start, end } }
  }

  count_small_fragments(edit stops, limits)
  stops
}

// Works back from the item's end. The best next stop is one that has the fewest small fragments
// after it, and of those the furthest, since that's the least likely to make a small one now.
fn count_small_fragments(edit stops: [Stop], limits: Limits) {
  claim every at, stop in stops { stop.point == (old stops)[at].point }

  // The stops within reach that are or could become the best, with the best in front.
  var candidates = Deque<Stop>()
  for at in reverse 0..stops.size - 1 {
    (point, next) = (stops[at].point, stops[at + 1])
    while candidates.last() is some(last) and last.small_after > next.small_after {
      candidates.pop_back()
    }

    candidates.push_back(next)
    while candidates[0].point - point > limits.max_payload { candidates.pop_front() }

    best = candidates[0]
    stops[at].small_after = best.small_after + Int(best.point - point < limits.min_fragment)
  }
}

// The length of the shortest piece that `longest_piece` returns for any room.
pub fn shortest_piece(stops: [Stop], limits: Limits, start: Size) -> Size {
  claim has_stop(stops, start + result)

  at = stops.partition_point(stop => stop.point < start)
  var forced: Size? = none
  for stop in stops[at + 1..] {
    length = stop.point - start
    if length > limits.max_payload { break }
    if is_useful(limits, stops[at], stop) { return length }
    if stop.small_after < stops[at].small_after { forced = length }
  }

  // No cut avoids a small fragment here, so make the longest that leaves fewer for later.
  forced else panic("a stop's count of small fragments came from no later stop")
}

// The length of the longest piece that fits the room and leads to no needless small fragment.
pub fn longest_piece(stops: [Stop], limits: Limits, start: Size, room: Size) -> Size? {
  claim if result is some(length) { length <= room and has_stop(stops, start + length) }

  var longest = shortest_piece(stops, limits, start)
  if longest > room { return none }

  at = stops.partition_point(stop => stop.point < start)
  for stop in stops[at + 1..] {
    if stop.point - start > room { break }
    if is_useful(limits, stops[at], stop) { longest = stop.point - start }
  }

  longest
}

// Whether the fragment between two stops isn't small, and adds no small ones later.
fn is_useful(limits: Limits, from: Stop, to: Stop) -> Bool {
  to.point - from.point >= limits.min_fragment and to.small_after == from.small_after
}

// Chooses where to cut an item whose split points are listed.
//
// A piece is found by scanning the stops that one frame could reach. Any two pieces in a row reach
// further than the first one's scan did, so each stop is only scanned a few times.
import ../framefill { Item, Misfit }
import ../rules
import ./cutter { Limits }
import ./cuts

part proofs/stops

// A split point or an end of the item, with the fewest small fragments that could follow it.
pub data Stop { point: Size, small_after: Size }

pub spec fn has_stop(stops: [Stop], point: Int) -> Bool {
  any stop in stops { stop.point == point }
}

// They're the item's ends and all of its split points, in order.
pub spec fn are_stops_of(stops: [Stop], item: Item) -> Bool {
  stops.size >= 2
    and stops[0].point == 0
    and stops[stops.size - 1].point == item.size
    and (every stop in stops {
      stop.point <= item.size and rules.is_boundary(item, stop.point)
    })
    and (every at, stop in stops {
      every earlier in 0..at { stops[earlier].point < stop.point }
    })
    and every point in 0..=item.size {
      if rules.is_boundary(item, point) { has_stop(stops, point) }
    }
}

pub spec fn gaps_fit(stops: [Stop], limits: Limits) -> Bool {
  every at in 1..stops.size { stops[at].point - stops[at - 1].point <= limits.max_payload }
}

spec fn is_counted(stop: Stop, item: Item, limits: Limits) -> Bool {
  stop.point <= item.size
    and rules.is_boundary(item, stop.point)
    and stop.small_after == cuts.fewest_small(item, limits, stop.point)
}

// They're the stops of an item that can fit, with the right counts.
pub spec fn describe(stops: [Stop], item: Item, limits: Limits) -> Bool {
  are_stops_of(stops, item)
    and gaps_fit(stops, limits)
    and every stop in stops { is_counted(stop, item, limits) }
}

// Returns the stops of an item that lists these points. Fails if the item can never fit.
pub fn list(index: Size, item: Item, points: [Size], limits: Limits) -> List<Stop> fails Misfit {
  proved require item.size > 0 and item.splits is :at(listed) and listed == points
  claim if succeeds { describe(result, item, limits) }
  claim if fails Misfit(misfit) {
    misfit.item == index
      and misfit.end - misfit.start > limits.max_payload
      and rules.is_unsplittable(item, misfit.start, misfit.end)
  }

  var stops = in_order(item, points)
  for at in 1..stops.size {
    (start, end) = (stops[at - 1].point, stops[at].point)
    if end - start > limits.max_payload { fail Misfit { item: index, start, end } }
  }

  spec uncounted = stops
  count_small_fragments(edit stops, proof_only(item), limits)
  proof same_points(uncounted, stops, item)
  stops
}

fn in_order(item: Item, points: [Size]) -> List<Stop> {
  proved require item.size > 0 and item.splits is :at(listed) and listed == points
  claim are_stops_of(result, item) and result[result.size - 1].small_after == 0

  var inner = points.filter(point => 0 < point < item.size)
  inner.sort()
  inner.dedup()
  prove every point in inner { 0 < point < item.size and rules.is_boundary(item, point) }
  prove every point in 1..item.size {
    if rules.is_boundary(item, point) { inner.has(point) }
  }

  prove every at, point in inner {
    every earlier in 0..at { inner[earlier] < point }
  }

  var stops = List<Stop>()
  stops.push(Stop { point: 0, small_after: 0 })
  for done, point in inner {
    invariant stops.size == done + 1 and stops[0].point == 0

    stops.push(Stop { point, small_after: 0 })
  }

  stops.push(Stop { point: item.size, small_after: 0 })
  prove every at, point in inner { has_stop(stops, point) } by {
    prove stops[at + 1].point == point
  }

  stops
}

// Works back from the item's end. The best next stop is one that has the fewest small fragments
// after it, and of those the furthest, since that's the least likely to make a small one now.
fn count_small_fragments(edit stops: [Stop], item: ProofOnly<Item>, limits: Limits) {
  proved require are_stops_of(stops, item) and gaps_fit(stops, limits)
  proved require stops[stops.size - 1].small_after == 0
  claim every at, stop in stops { stop.point == (old stops)[at].point }
  claim every stop in stops { is_counted(stop, item, limits) }

  // The stops within reach that are or could become the best, with the best in front.
  var candidates = Deque<Stop>()
  for at in reverse 0..stops.size - 1 {
    invariant every index in at..stops.size { is_counted(stops[index], item, limits) }

    // Each stop within reach is a candidate, or does no better than one.
    invariant are_candidates(candidates.items(), item, limits, stops[at].point)

    (point, next) = (stops[at].point, stops[at + 1])
    proof gap_is_unsplittable(old stops, item, at + 1)
    spec before = candidates.items()
    add_candidate(edit candidates, next)
    spec added = candidates.items()
    drop_beyond(edit candidates, point + limits.max_payload)
    proof step_back(before, added, candidates.items(), item, limits, point, next)

    best = candidates[0]
    proof first_is_best(candidates.items(), item, limits, point)
    stops[at].small_after = best.small_after + Int(best.point - point < limits.min_fragment)
  }
}

// Adds a stop at the back, after dropping those that have more small fragments after them.
fn add_candidate(edit candidates: Deque<Stop>, next: Stop) {
  claim is_added(old candidates.items(), candidates.items(), next)

  while candidates.last() is some(last) and last.small_after > next.small_after {
    decreases candidates.size

    candidates.pop_back()
  }

  candidates.push_back(next)
}

fn drop_beyond(edit candidates: Deque<Stop>, reach: Int) {
  claim is_dropped(old candidates.items(), candidates.items(), reach)

  while candidates.first() is some(first) and first.point > reach {
    decreases candidates.size

    candidates.pop_front()
  }
}

// The length of the shortest piece that `longest_piece` returns for any room.
pub fn shortest_piece(stops: [Stop], item: ProofOnly<Item>, limits: Limits, start: Size) -> Size {
  proved require describe(stops, item, limits)
    and start < item.size
    and rules.is_boundary(item, start)
  claim cuts.is_shortest_cut(item, limits, start, result)

  at = position(stops, item, start)
  var forced: Size? = none
  for next in at + 1..stops.size {
    invariant every done in at + 1..next {
      length = stops[done].point - start
      if cuts.is_thrifty(item, limits, start, stops[done].point) {
        length < limits.min_fragment and forced is some(longest) and length <= longest
      }
    }

    invariant if forced is some(length) {
      length < limits.min_fragment and cuts.is_thrifty(item, limits, start, start + length)
    }

    stop = stops[next]
    length = stop.point - start
    if length > limits.max_payload { break }
    proof cuts.none_does_better(item, limits, start, stop.point)
    if is_useful(limits, stops[at], stop) { return length }
    if stop.small_after < stops[at].small_after { forced = length }
  }

  // No cut avoids a small fragment here, so make the longest that leaves fewer for later.
  prove cuts.is_possible(item, limits, start, stops[at + 1].point)
  proof cuts.one_is_thrifty(item, limits, start, stops[at + 1].point)
  prove every end in start + 1..=item.size {
    if cuts.is_thrifty(item, limits, start, end) {
      forced is some(longest) and end - start <= longest
    }
  }

  forced else panic("a stop's count of small fragments came from no later stop")
}

// The length of the longest piece that fits the room and leads to no needless small fragment.
pub fn longest_piece(
  stops: [Stop],
  item: ProofOnly<Item>,
  limits: Limits,
  start: Size,
  room: Size,
) -> Size? {
  proved require describe(stops, item, limits)
    and start < item.size
    and rules.is_boundary(item, start)
  proved require room <= limits.max_payload
  claim cuts.is_best_cut(item, limits, start, room, result)

  var longest = shortest_piece(stops, item, limits, start)
  if longest > room { return none }

  spec shortest = longest
  at = position(stops, item, start)
  for next in at + 1..stops.size {
    invariant longest <= room and cuts.is_thrifty(item, limits, start, start + longest)
    invariant longest == shortest
      or (shortest < longest and start + longest <= stops[next - 1].point)

    stop = stops[next]
    if stop.point - start > room { break }
    if is_useful(limits, stops[at], stop) { longest = stop.point - start }
  }

  longest
}

fn position(stops: [Stop], item: ProofOnly<Item>, start: Size) -> Size {
  proved require are_stops_of(stops, item) and start < item.size and rules.is_boundary(item, start)
  claim result < stops.size - 1 and stops[result].point == start

  stops.partition_point(stop => stop.point < start)
}

// Whether the fragment between two stops isn't small, and adds no small ones later.
fn is_useful(limits: Limits, from: Stop, to: Stop) -> Bool {
  to.point - from.point >= limits.min_fragment and to.small_after == from.small_after
}

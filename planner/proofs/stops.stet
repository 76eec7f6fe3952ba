// The lemmas behind the claims in stops.stet.
part of stops

proof fn same_points(before: [Stop], after: [Stop], item: Item) {
  require are_stops_of(before, item), before.size == after.size
  require every at, stop in after { stop.point == before[at].point }
  claim are_stops_of(after, item)
}

// From front to back, they get nearer and have no fewer small fragments after them.
spec fn are_ranked(candidates: [Stop]) -> Bool {
  every at, stop in candidates {
    every earlier in 0..at {
      candidates[earlier].point > stop.point and candidates[earlier].small_after <= stop.small_after
    }
  }
}

// One of them is at this point with no higher a count, or is nearer and has a lower one.
spec fn stand_for(candidates: [Stop], point: Int, count: Int) -> Bool {
  any stop in candidates {
    stop.point <= point and stop.small_after + Int(stop.point < point) <= count
  }
}

spec fn are_candidates(candidates: [Stop], item: Item, limits: Limits, start: Int) -> Bool {
  are_ranked(candidates)
    and (every stop in candidates {
      is_counted(stop, item, limits) and cuts.is_possible(item, limits, start, stop.point)
    })
    and every end in start + 1..=item.size {
      if cuts.is_possible(item, limits, start, end) {
        stand_for(candidates, end, cuts.fewest_small(item, limits, end))
      }
    }
}

spec fn is_added(before: [Stop], after: [Stop], next: Stop) -> Bool {
  kept = after.size - 1
  0 <= kept <= before.size
    and after[kept] == next
    and (every at in 0..kept { after[at] == before[at] })
    and (kept == 0 or before[kept - 1].small_after <= next.small_after)
    and every at in kept..before.size { before[at].small_after > next.small_after }
}

spec fn is_dropped(before: [Stop], after: [Stop], reach: Int) -> Bool {
  after.size <= before.size
    and after == before[before.size - after.size..]
    and (after.size == 0 or after[0].point <= reach)
    and every at in 0..before.size - after.size { before[at].point > reach }
}

proof fn step_back(
  before: [Stop],
  added: [Stop],
  after: [Stop],
  item: Item,
  limits: Limits,
  point: Int,
  next: Stop,
) {
  require are_candidates(before, item, limits, next.point), is_counted(next, item, limits)
  require cuts.is_possible(item, limits, point, next.point),
    rules.is_unsplittable(item, point, next.point)
  require is_added(before, added, next), is_dropped(added, after, point + limits.max_payload)
  claim after.size > 0 and are_candidates(after, item, limits, point)
}

proof fn first_is_best(candidates: [Stop], item: Item, limits: Limits, start: Int) {
  require are_candidates(candidates, item, limits, start), candidates.size > 0
  claim cuts.is_thrifty(item, limits, start, candidates[0].point)

  cuts.best_is_thrifty(item, limits, start, candidates[0].point)
}

proof fn gap_is_unsplittable(stops: [Stop], item: Item, at: Int) {
  require are_stops_of(stops, item), 1 <= at < stops.size
  claim rules.is_unsplittable(item, stops[at - 1].point, stops[at].point)
}

// A stretch with no stop inside it lies within one gap, so a piece can span it.
pub proof fn gaps_suffice(stops: [Stop], item: Item, limits: Limits) {
  require are_stops_of(stops, item), gaps_fit(stops, limits)
  claim limits.admit(item)

  prove every start in 0..=item.size {
    every end in start..=item.size {
      if rules.is_unsplittable(item, start, end) { end - start <= limits.max_payload }
    }
  }
}

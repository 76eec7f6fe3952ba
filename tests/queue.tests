import framefill { Format, Item, Misfit, Queue, pack_what_fits }
import ./helpers { no_limit, sketch, splittable, usual, waiting, whole }
import ./workloads { Workload, with_urgent_items, workload }

test "items that arrive later share frames with the rest of an earlier one" {
  var queue = Queue(usual)
  expect queue.add(splittable(250, 1)) == 0
  expect sketch(queue.take(1).plan) == "0:0..90" and waiting(queue) == (1, 160)

  expect queue.add(whole(20, 1)) == 1
  expect queue.add(whole(5, 2)) == 2
  plan = queue.take(5).plan
  expect sketch(plan) == "0:90..180 | 0:180..250 2:0..5 | 1:0..20"
  expect plan.pieces().map(piece => piece.offset) == [0, 0, 80, 0]
  expect waiting(queue) == (0, 0) and queue.take(5).plan.frames.is_empty()
}

test "a cut looks ahead to later takes, so that no fragment is small" {
  var queue = Queue(usual)
  queue.add(splittable(185))
  for expected in ["0:0..90", "0:90..175", "0:175..185"] {
    expect sketch(queue.take(1).plan) == expected
  }
}

test "a refused item uses up a number, and doesn't hold up its stream" {
  var queue = Queue(usual)
  expect queue.add(whole(91)) fails :never_fit([misfit])
    and misfit == Misfit { item: 0, start: 0, end: 91 }
  expect queue.add(Item { size: 40, splits: :at([41]) }) fails :point_past_end(1)
  expect queue.add(whole(40)) == 2
  expect waiting(queue) == (1, 40) and sketch(queue.take(1).plan) == "2:0..40"
}

test "a point past the end is reported before a misfit" {
  var queue = Queue(usual)
  expect queue.add(Item { size: 500, splits: :at([501]) }) fails :point_past_end(0)
}

test "an empty item waits, though it has no bytes" {
  var queue = Queue(usual)
  queue.add(whole(0))
  expect queue.take(0).plan.frames.is_empty() and waiting(queue) == (1, 0)
  expect sketch(queue.take(1).plan) == "0:0..0" and waiting(queue) == (0, 0)
}

test "a split is only undone if both fragments are in the same take" {
  var queue = Queue(usual)
  for _ in 0..2 { queue.add(splittable(50)) }
  var other = copy queue
  expect sketch(other.take(2).plan) == "0:0..50 | 1:0..50"
  expect sketch(queue.take(1).plan) == "0:0..50 1:0..30"
    and sketch(queue.take(1).plan) == "1:30..50"
}

test "a take from an enormous item plans only the frames that it returns" {
  var queue = Queue(usual)
  queue.add(splittable(1 << 40))
  expect sketch(queue.take(3).plan) == "0:0..90 | 0:90..180 | 0:180..270"
  expect waiting(queue) == (1, (1 << 40) - 270)
}

// Returns the items that were left out.
fn expect_one_take_to_match_packing(work: Workload) -> ignorable List<Misfit> {
  var queue = Queue(work.format), misfits = List<Misfit>()
  for item in work.items {
    _ = queue.add(item) catch :never_fit(refused) { misfits.extend(refused) }
  }

  expect (queue.take(no_limit).plan, misfits) == pack_what_fits(work.format, work.items)
  misfits
}

test "adding everything and taking it all gives the plan that packing at once does" {
  for seed in 0..5000 { expect_one_take_to_match_packing(workload(seed)) }
}

test "with any marks, one plain take gives pack's plan, and the same items are left out" {
  for seed in 0..5000 {
    plain = workload(seed)
    misfits = expect_one_take_to_match_packing(with_urgent_items(plain, seed))
    expect misfits == pack_what_fits(plain.format, plain.items).1
  }
}

import framefill { Format, Item, Misfit, Queue, Usage, pack, pack_what_fits }
import ./helpers {
  frames_of, no_limit, queue_of, sketch, sketch_take, splittable, urgent, usual, waiting, whole,
}
import ./workloads { with_urgent_items, workload }

test "an urgent item goes ahead of an earlier ordinary one" {
  expect frames_of(usual, [splittable(250, 1), urgent(whole(20, 2))])
    == "1:0..20@0 0:0..60@30 | 0:60..150@0 | 0:150..240@0 | 0:240..250@0"
  expect frames_of(usual, [splittable(250, 1), whole(20, 2)])
    == "0:0..90@0 | 0:90..180@0 | 0:180..250@0 | 1:0..20@0"
}

test "ordinary items get the gaps that no urgent item can use" {
  expect frames_of(usual, [whole(30, 1), urgent(whole(60, 2)), urgent(whole(50, 3)), whole(15, 4)])
    == "1:0..60@0 3:0..15@70 | 2:0..50@0 0:0..30@60"
}

test "an urgent item is split in a gap where an ordinary one could finish" {
  expect frames_of(usual, [whole(20, 1), urgent(whole(50, 2)), urgent(splittable(200, 3))])
    == "1:0..50@0 2:0..30@60 | 2:30..120@0 | 2:120..200@0 | 0:0..20@0"
}

test "an urgent item that can finish in a gap comes before an earlier one that can be split" {
  expect frames_of(usual, [urgent(whole(50, 1)), urgent(splittable(90, 2)), urgent(whole(30, 3))])
    == "0:0..50@0 2:0..30@60 | 1:0..90@0"
}

test "a needless split is undone, whichever item is urgent" {
  expect frames_of(usual, [splittable(40, 1), urgent(whole(60, 2))]) == "1:0..60@0 | 0:0..40@0"
  expect frames_of(usual, [urgent(whole(60, 2)), urgent(splittable(40, 1))])
    == "0:0..60@0 | 1:0..40@0"
}

test "a ping passes a file that's partly sent, which carries on from where it stopped" {
  var queue = Queue(Format { capacity: 1200, header_size: 16, alignment: 4, min_fragment: 32 })
  queue.add(splittable(1_048_576, 1))
  expect queue.take(10).plan.frames.size == 10
  queue.add(urgent(whole(40, 2)))
  expect sketch_take(queue.take(1)) == "1:0..40@0 0:11840..12968@56"
  expect waiting(queue) == (1, 1_035_608)
}

test "an urgent item starts a topped-up frame, if a piece of it may go there" {
  var short = queue_of(usual, [whole(20, 1), urgent(whole(25, 2))])
  expect sketch_take(short.take(0, used: 60)) == "+1:0..25@60" and waiting(short) == (1, 20)

  var long = queue_of(usual, [whole(20, 1), urgent(whole(80, 2))])
  expect sketch_take(long.take(0, used: 60)) == "+0:0..20@60" and waiting(long) == (1, 80)

  var split = queue_of(usual, [urgent(splittable(80, 1)), urgent(whole(20, 2))])
  expect sketch_take(split.take(0, used: 60)) == "+0:0..30@60"
}

test "an urgent item tops up an aligned frame at a listed point, and finishes ahead of a backlog" {
  aligned = Format { capacity: 100, header_size: 8, alignment: 4, min_fragment: 16 }
  listed = Item { size: 120, stream: 2, splits: :at([80, 40, 80]) }
  var queue = queue_of(aligned, [splittable(200, 1), urgent(listed)])
  batch = queue.take(0, used: 45)
  expect sketch_take(batch) == "+1:0..40@48"
  expect batch.plan.frames[0].usage == Usage { payload: 40, headers: 8, padding: 3, unused: 4 }

  for _ in 0..20 { queue.add(whole(90, 3)) }
  expect sketch_take(queue.take(1)) == "1:40..120@0" and waiting(queue) == (21, 2000)
}

test "a topped-up frame that's too full for the earliest urgent item is filled as a gap is" {
  var queue = queue_of(usual, [splittable(200, 1), whole(20, 2), urgent(whole(80, 3))])
  expect sketch_take(queue.take(0, used: 60)) == "+1:0..20@60"
  queue.add(urgent(splittable(200, 4)))
  expect sketch_take(queue.take(0, used: 60)) == "+3:0..30@60"
}

test "an urgent item is numbered and refused like any other" {
  var queue = queue_of(usual, [whole(20, 1)])
  expect queue.add(urgent(whole(91, 2))) fails :never_fit([misfit])
    and misfit == Misfit { item: 1, start: 0, end: 91 }
  expect queue.add(urgent(Item { size: 40, splits: :at([41]) })) fails :point_past_end(2)
  expect sketch_take(queue.take(1)) == "0:0..20@0" and waiting(queue) == (0, 0)
  expect queue.add(urgent(whole(0, 2))) == 3 and waiting(queue) == (1, 0)
}

test "an urgent item doesn't overtake its own stream, but goes first once it's next there" {
  var queue = queue_of(usual, [splittable(200, 1), whole(90, 2)])
  expect sketch(queue.take(1).plan) == "0:0..90"
  expect queue.add(urgent(whole(90, 1))) == 2
  expect sketch(queue.take(no_limit).plan) == "0:90..180 | 0:180..200 | 2:0..90 | 1:0..90"
}

test "an urgent item that waits for its stream hurries nothing, and holds up no other urgent item" {
  items = [whole(90, 1), whole(90, 2), urgent(whole(90, 2)), urgent(whole(90, 3))]
  expect sketch(pack(usual, items)) == "3:0..90 | 0:0..90 | 1:0..90 | 2:0..90"

  var queue = queue_of(usual, [splittable(200, 1), urgent(whole(20, 1)), whole(20, 2)])
  expect sketch_take(queue.take(0, used: 60)) == "+0:0..30@60"
}

test "later urgent items keep passing one that's behind an ordinary item of its stream" {
  var queue = queue_of(usual, [whole(90, 0), urgent(whole(5, 0))])
  for number in 2..2 + each(3, 1000) {
    queue.add(urgent(whole(90, 1)))
    expect sketch(queue.take(1).plan) == "{number}:0..90"
  }

  expect waiting(queue) == (2, 95)
  expect sketch_take(queue.take(5)) == "0:0..90@0 | 1:0..5@0"
}

test "an ordinary item isn't hurried by an urgent one before it in its stream" {
  items = [whole(90, 1), urgent(whole(90, 2)), whole(90, 2)]
  expect sketch(pack(usual, items)) == "1:0..90 | 0:0..90 | 2:0..90"
}

test "marks change nothing in one stream, or if every item has one" {
  for seed in 0..3000 {
    plain = workload(seed)
    marked = with_urgent_items(plain, seed)
    expect pack_what_fits(plain.format, marked.items.map(item => Item { ..item, stream: 0 }))
      == pack_what_fits(plain.format, plain.items.map(item => Item { ..item, stream: 0 }))
    expect pack_what_fits(plain.format, plain.items.map(urgent))
      == pack_what_fits(plain.format, plain.items)
  }
}

// The frame in which each of the first items finishes, unless it's left out.
fn last_frames(format: Format, items: [Item], count: Size) -> List<Int?> {
  (plan, _) = pack_what_fits(format, items)
  List.filled_by(count, index => {
    plan.frames.find_last_where(frame => frame.pieces.any(piece => piece.item == index))
  })
}

// It needs no model. The ordinary items are listed first, where they'd do the most harm.
test "ordinary items of other streams never make an urgent item finish later" {
  for seed in 0..5000 {
    work = workload(seed)
    pressing = work.items.map(urgent)
    others = workload(seed + 5000).items.map(item => Item { ..item, stream: -1 - item.stream })
    expect last_frames(work.format, others + pressing, others.size + pressing.size)[others.size..]
      == last_frames(work.format, pressing, pressing.size)
  }
}

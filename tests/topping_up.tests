import framefill { Batch, Format, Item, Overfull, Queue, Usage, pack }
import ./helpers { no_limit, queue_of, sketch_take, splittable, usual, waiting, whole }

test "a partly filled frame is filled first, from its first aligned offset" {
  aligned = Format { capacity: 100, header_size: 8, alignment: 4, min_fragment: 16 }
  var queue = queue_of(aligned, [whole(21), splittable(130)])
  batch = queue.take(1, used: 50)
  expect sketch_take(batch) == "+0:0..21@52 | 1:0..92@0" and waiting(queue) == (1, 38)
  expect batch.plan.frames[0].usage == Usage { payload: 21, headers: 8, padding: 5, unused: 16 }
  expect batch.plan.usage == Usage { payload: 113, headers: 16, padding: 5, unused: 16 }
}

test "a split into a partly filled frame is undone, unless the last frame will be topped up" {
  full = queue_of(usual, [splittable(50)])
  var plain = copy full, saving = copy full, short = copy full
  expect sketch_take(plain.take(1, used: 60)) == "0:0..50@0"
  expect sketch_take(saving.take(1, used: 60, will_top_up: true)) == "+0:0..30@60 | 0:30..50@0"
  expect sketch_take(short.take(0, used: 60)) == "+0:0..30@60" and waiting(short) == (1, 20)
}

test "a take that will be topped up undoes no split between its new frames" {
  var queue = queue_of(usual, List.filled(2, splittable(50)))
  expect sketch_take(queue.take(2, will_top_up: true)) == "0:0..50@0 1:0..30@60 | 1:30..50@0"
}

test "the earliest item starts a partly filled frame, if a piece of it may go there" {
  other = whole(20, 2)
  var split = queue_of(usual, [splittable(200, 1), other])
  expect sketch_take(split.take(0, used: 60)) == "+0:0..30@60" and waiting(split) == (2, 190)

  var passed = queue_of(usual, [whole(80, 1), other])
  expect sketch_take(passed.take(0, used: 60)) == "+1:0..20@60" and waiting(passed) == (1, 80)
}

test "too many used bytes are refused, and a frame with no room isn't returned" {
  var queue = queue_of(usual, [whole(40)])
  expect queue.take(1, used: 101) fails Overfull { used: 101, capacity: 100 }
  expect sketch_take(queue.take(0, used: each(95, 100))) == "" and waiting(queue) == (1, 40)
  expect sketch_take(queue.take(1, used: 95)) == "0:0..40@0"
}

test "a frame with no bytes used doesn't count toward the limit" {
  var queue = queue_of(usual, [splittable(500)])
  expect sketch_take(queue.take(1, used: 0)) == "+0:0..90@0 | 0:90..180@0"
}

test "an empty piece needs an aligned offset within the frame" {
  var queue = queue_of(Format { capacity: 100, header_size: 0, alignment: 8 }, [whole(0)])
  expect sketch_take(queue.take(0, used: each(97, 100))) == ""
  expect sketch_take(queue.take(0, used: each(89, 96))) == "+0:0..0@96"
}

test "a log that tops up its last page takes no more pages than it would at once" {
  page = Format { capacity: 4096, header_size: 7 }
  records = List.filled(1000, splittable(2100))
  var queue = Queue(page), pages = 0, used: Size? = none
  for record in records {
    queue.add(record)
    batch = queue.take(no_limit, used, will_top_up: true)
    pages += batch.plan.frames.size - Int(batch.is_topped_up)
    if batch.plan.frames.last() is some(last) { used = page.capacity - last.usage.unused }
  }

  expect pages == 516 and pack(page, records).frames.size == 516
}

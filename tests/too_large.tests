// An Int has to be able to count the bytes of a plan, of a take, and of a queue's waiting items.
import framefill { Format, Item, Queue, Usage, pack }
import ./helpers { no_limit, queue_of, sketch, splittable, urgent, usual, waiting, whole }

test "a plan whose bytes can't be counted is refused" {
  huge = Format { capacity: Size.largest(), header_size: 0 }
  item = whole(Size.largest())
  expect pack(huge, List.filled(127, item)).usage.payload == 127 * Size.largest()
  expect pack(huge, List.filled(128, item)) fails :too_large
}

test "a frame's unused bytes count toward a plan's limit" {
  (huge, item) = (Format { ..usual, capacity: 1 << 55 }, whole(1 << 54))
  expect pack(huge, List.filled(255, item)).frames.size == 255
  expect pack(huge, List.filled(256, item)) fails :too_large
}

test "a plan with exactly as many bytes as an Int can count isn't refused" {
  capacity = Int.max_value() / 337
  items = List.filled(337, whole(capacity - 1))
  usage = pack(Format { capacity, header_size: 1 }, items).usage
  expect usage == Usage { payload: Int.max_value() - 337, headers: 337, padding: 0, unused: 0 }
  expect pack(Format { capacity: capacity + 1, header_size: 1 }, items) fails :too_large
}

test "a plan of fragments is too large only once its own frames are" {
  // An Int can count the bytes of 127 such frames, and each carries 10 bytes of payload.
  huge = Format { capacity: Size.largest(), header_size: Size.largest() - 10 }
  expect pack(huge, [splittable(1270)]).frames.size == 127
  expect pack(huge, [splittable(1271)]) fails :too_large
}

test "a plan is refused as soon as it's too large, and doesn't fill memory first" {
  a_byte_each = Format { capacity: Size.largest(), header_size: Size.largest() - 1 }
  expect pack(a_byte_each, [splittable(1 << 40)]) fails :too_large
}

test "many items aren't too large if they share a huge frame" {
  huge = Format { capacity: Size.largest(), header_size: 1 }
  expect pack(huge, List.filled(1000, whole(1))).frames.size == 1
}

test "a misfit is reported even if the other items' plan would be too large" {
  huge = Format { capacity: Size.largest(), header_size: 1 }
  items = List.filled(128, whole(Size.largest() - 1)) + [whole(Size.largest())]
  expect pack(huge, items) fails :never_fit([misfit]) and misfit.item == 128
}

test "marks can cost a frame, and so make a plan too large" {
  unit = 1 << 49
  scaled = Format { capacity: 100 * unit, header_size: 10 * unit }
  first = [whole(50 * unit, 1), splittable(90 * unit, 2)]
  others = [whole(25 * unit, 3)] + List.filled(161, whole(90 * unit, 3))
  expect pack(scaled, first + others).frames.size == 163
  expect pack(scaled, first.map(urgent) + others) fails :too_large
}

test "an item is refused if the waiting bytes couldn't be counted, until a take makes room" {
  var queue = Queue(usual)
  for _ in 0..127 { queue.add(splittable(Size.largest())) }
  expect queue.add(splittable(Size.largest())) fails :too_large
  expect queue.add(whole(Size.largest())) fails :never_fit(_)
  expect queue.add(splittable(Size.largest() - 1)) == 129
  expect queue.add(whole(1)) fails :too_large
  expect queue.add(whole(0)) == 131 and waiting(queue) == (129, Int.max_value())

  expect sketch(queue.take(1).plan) == "0:0..90"
  expect queue.add(whole(90)) == 132
}

test "an item that would make too many bytes wait isn't counted as waiting" {
  item = splittable(1 << 55)
  var queue = queue_of(usual, List.filled(255, item))
  expect queue.add(item) fails :too_large
  expect queue.waiting_items() == 255
}

test "a take stops short if more frames would have too many bytes to count" {
  var queue = Queue(Format { capacity: Size.largest(), header_size: Size.largest() - 1 })
  queue.add(splittable(200))
  expect queue.take(no_limit).plan.frames.size == 127
    and queue.take(no_limit).plan.frames.size == 73
}

// 337 of these frames have exactly as many bytes as an Int can count. Each can carry 4.
const vast_size = Int.max_value() / 337
const vast = Format { capacity: vast_size, header_size: vast_size - 4, min_fragment: 1 }
const filling = whole(4)

test "a partly filled frame's bytes are only counted if it gets a piece" {
  var unused = queue_of(vast, List.filled(338, filling))
  expect unused.take(no_limit, used: 1).plan.frames.size == 337 and unused.waiting_items() == 1

  var topped = queue_of(vast, [whole(1)] + List.filled(338, filling))
  expect topped.take(no_limit, used: 1).plan.frames.size == 337 and topped.waiting_items() == 2
}

test "a partly filled frame's bytes aren't counted if undoing a split takes its piece away" {
  var queue = queue_of(vast, [splittable(3)] + List.filled(338, filling))
  batch = queue.take(each(337, 338, no_limit), used: 2)
  expect not batch.is_topped_up and batch.plan.frames.size == 337 and waiting(queue) == (2, 8)
}

import framefill { Format, Item, pack }
import ./helpers { frames_of, queue_of, sketch, waiting }

const format = Format { capacity: 100, header_size: 10, min_fragment: 5 }

fn splittable(sizes: [Size]) -> List<Item> { sizes.map(size => Item { size, splits: :anywhere }) }

test "an item stays whole if splitting it would gain nothing" {
  expect sketch(pack(format, splittable([50, 50]))) == "0:0..50 | 1:0..50"
}

test "a split that saves a frame is kept" {
  expect sketch(pack(format, splittable([50, 50, 50]))) == "0:0..50 1:0..30 | 1:30..50 2:0..50"
}

test "undoing one split makes room to undo the one before" {
  expect sketch(pack(format, splittable([70, 70, 70]))) == "0:0..70 | 1:0..70 | 2:0..70"
}

test "padding counts when fragments are joined" {
  aligned = Format { ..format, alignment: 8 }
  expect sketch(pack(aligned, splittable([46, 46, 30]))) == "0:0..46 | 1:0..46 2:0..30"
  expect sketch(pack(aligned, splittable([46, 47, 30]))) == "0:0..46 1:0..30 | 1:30..47 2:0..30"
}

test "a split is kept if the next fragment's frame has no room, even though it saves no frame" {
  items = [
    Item { size: 50 },
    Item { size: 50, splits: :anywhere },
    Item { size: 40 },
    Item { size: 40 },
  ]
  expect frames_of(Format { ..format, min_fragment: 10 }, items)
    == "0:0..50@0 1:0..30@60 | 1:30..50@0 2:0..40@30 | 3:0..40@0"
}

test "a split is undone even if a frame lies between its fragments" {
  items = [
    Item { size: 50, stream: 1 },
    Item { size: 80, stream: 1 },
    Item { size: 60, stream: 2, splits: :anywhere },
  ]
  expect frames_of(Format { ..format, min_fragment: 10 }, items)
    == "0:0..50@0 | 1:0..80@0 | 2:0..60@0"
}

test "the room that an undone split frees stays empty" {
  layout = Format { ..format, min_fragment: none }
  (long, short) = (Item { size: 90, stream: 2, splits: :anywhere }, Item { size: 25, stream: 3 })
  first = Item { size: 50, stream: 1, is_urgent: true }
  expect frames_of(layout, [first, Item { ..long, is_urgent: true }, short])
    == "0:0..50@0 | 1:0..90@0 | 2:0..25@0"

  var queue = queue_of(layout, [Item { ..long, stream: 1 }, Item { ..short, stream: 2 }])
  batch = queue.take(1, used: 60)
  expect not batch.is_topped_up and sketch(batch.plan) == "0:0..90" and waiting(queue) == (1, 25)
}

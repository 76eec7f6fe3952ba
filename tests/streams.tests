import framefill { Format, Item, pack, pack_what_fits }
import ./helpers { frames_of, sketch }

const format = Format { capacity: 100, header_size: 10, min_fragment: 20 }

test "another stream fills a gap, but a later item of the same stream doesn't" {
  items = [Item { size: 60 }, Item { size: 60 }, Item { size: 5 }, Item { size: 15, stream: 7 }]
  expect sketch(pack(format, items)) == "0:0..60 3:0..15 | 1:0..60 2:0..5"
}

test "streams whose numbers differ only in their high bits are different streams" {
  first = Item { size: 60, stream: 1 }
  items = [first, first, Item { size: 15, stream: (1 << 32) + 1 }]
  expect frames_of(Format { ..format, min_fragment: 10 }, items)
    == "0:0..60@0 2:0..15@70 | 1:0..60@0"
}

test "a whole item from another stream is preferred to a split" {
  items = [Item { size: 50 }, Item { size: 80, splits: :anywhere }, Item { size: 30, stream: 1 }]
  expect sketch(pack(format, items)) == "0:0..50 2:0..30 | 1:0..80"
}

test "another stream's item is split if nothing else can use the gap" {
  items = [Item { size: 50 }, Item { size: 50 }, Item { size: 60, stream: -1, splits: :anywhere }]
  expect sketch(pack(format, items)) == "0:0..50 2:0..30 | 1:0..50 2:30..60"
}

test "small items don't hold up an earlier large one" {
  large = Item { size: 200, splits: :anywhere }
  small = Item { size: 30, stream: 1 }
  expect sketch(pack(format, [large, small, small, small]))
    == "0:0..90 | 0:90..180 | 0:180..200 1:0..30 | 2:0..30 3:0..30"
}

test "a stream carries on after an item that's left out" {
  (plan, misfits) = pack_what_fits(format, [Item { size: 5 }, Item { size: 500 }, Item { size: 6 }])
  expect sketch(plan) == "0:0..5 2:0..6" and misfits.size == 1
}

test "a plan lists its pieces in the order that they're sent, and not by item" {
  items = [Item { size: 50 }, Item { size: 50 }, Item { size: 60, stream: 1, splits: :anywhere }]
  expect pack(format, items).pieces().map(piece => piece.item) == [0, 2, 1, 2]
}

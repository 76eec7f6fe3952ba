import framefill { Format, Item, pack, pack_what_fits }
import ./helpers { frames_of, sketch, splittable, strict, usual, whole }

test "another stream fills a gap, but a later item of the same stream doesn't" {
  items = [whole(60), whole(60), whole(5), whole(15, 7)]
  expect sketch(pack(strict, items)) == "0:0..60 3:0..15 | 1:0..60 2:0..5"
}

test "streams whose numbers differ only in their high bits are different streams" {
  first = whole(60, 1)
  items = [first, first, whole(15, (1 << 32) + 1)]
  expect frames_of(usual, items) == "0:0..60@0 2:0..15@70 | 1:0..60@0"
}

test "a whole item from another stream is preferred to a split" {
  items = [whole(50), splittable(80), whole(30, 1)]
  expect sketch(pack(strict, items)) == "0:0..50 2:0..30 | 1:0..80"
}

test "another stream's item is split if nothing else can use the gap" {
  items = [whole(50), whole(50), splittable(60, -1)]
  expect sketch(pack(strict, items)) == "0:0..50 2:0..30 | 1:0..50 2:30..60"
}

test "small items don't hold up an earlier large one" {
  large = splittable(200)
  small = whole(30, 1)
  expect sketch(pack(strict, [large, small, small, small]))
    == "0:0..90 | 0:90..180 | 0:180..200 1:0..30 | 2:0..30 3:0..30"
}

test "a stream carries on after an item that's left out" {
  (plan, misfits) = pack_what_fits(strict, [whole(5), whole(500), whole(6)])
  expect sketch(plan) == "0:0..5 2:0..6" and misfits.size == 1
}

test "a plan lists its pieces in the order that they're sent, and not by item" {
  items = [whole(50), whole(50), splittable(60, 1)]
  expect pack(strict, items).pieces().map(piece => piece.item) == [0, 2, 1, 2]
}

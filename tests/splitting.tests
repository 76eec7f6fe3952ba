import framefill { Format, Item, Misfit, Splits, pack, pack_what_fits }
import ./helpers { frames_of, sketch, splittable, strict, usual, whole }

fn alone(format: Format, size: Size, splits: Splits) -> Text {
  sketch(pack(format, [Item { size, splits }]))
}

test "an item that's larger than a frame is split" {
  expect alone(strict, 250, :anywhere) == "0:0..90 | 0:90..180 | 0:180..250"
  expect alone(strict, 250, :multiples_of(8)) == "0:0..88 | 0:88..176 | 0:176..250"
}

test "an item is split to fill a gap" {
  items = [whole(50), splittable(60), whole(50)]
  expect sketch(pack(strict, items)) == "0:0..50 1:0..30 | 1:30..60 2:0..50"
}

test "a gap that would only hold a small fragment stays empty" {
  items = [whole(61), splittable(120)]
  expect sketch(pack(strict, items)) == "0:0..61 | 1:0..90 | 1:90..120"
}

test "cuts stop short so that the last fragment isn't small" {
  expect alone(strict, 91, :anywhere) == "0:0..71 | 0:71..91"
  expect alone(Format { ..strict, min_fragment: 80 }, 245, :anywhere)
    == "0:0..85 | 0:85..165 | 0:165..245"
}

test "by default, a fragment is small if it's shorter than its header" {
  expect alone(Format { ..strict, min_fragment: none }, 91, :anywhere) == "0:0..81 | 0:81..91"
  expect alone(Format { ..strict, min_fragment: 0 }, 91, :anywhere) == "0:0..90 | 0:90..91"
}

test "a small fragment that can't be avoided doesn't keep an item out" {
  expect alone(strict, 181, :multiples_of(90)) == "0:0..90 | 0:90..180 | 0:180..181"
  expect alone(Format { ..strict, min_fragment: 500 }, 100, :anywhere) == "0:0..90 | 0:90..100"
}

test "a small fragment that can't be avoided isn't shortened to fit a gap" {
  stricter = Format { ..strict, min_fragment: 60 }
  long = splittable(91)
  expect frames_of(stricter, [whole(30), long]) == "0:0..30@0 | 1:0..90@0 | 1:90..91@0"
  expect frames_of(stricter, [whole(20), long]) == "0:0..20@0 1:0..60@30 | 1:60..91@0"
}

test "an item can never fit if its step doesn't" {
  expect pack(strict, [Item { size: 200, splits: :multiples_of(91) }]) fails :never_fit([misfit])
    and misfit == Misfit { item: 0, start: 0, end: 91 }
  expect alone(strict, 90, :multiples_of(91)) == "0:0..90"
}

test "the largest sizes don't overflow" {
  size = Size.largest()
  huge = Format { capacity: size, header_size: 1, min_fragment: each(0, size / 2, size) }
  plan = pack(huge, [Item { size, splits: :multiples_of(each(1, 3, size - 1)) }])
  expect plan.frames.size == 2 and plan.usage.payload == size
}

test "listed points may be unsorted or repeated, and may include the item's ends" {
  expect alone(strict, 200, :at([200, 130, 50, 0, 50, 70])) == "0:0..70 | 0:70..130 | 0:130..200"
  expect alone(strict, 0, :at([0])) == "0:0..0"
  expect alone(strict, 5, :at([])) == "0:0..5"
}

test "a point is passed over if it would force a small fragment later" {
  // From 90, the only way on is to 100, and from there to 190.
  expect alone(strict, 260, :at([60, 90, 100, 190]))
    == "0:0..60 | 0:60..100 | 0:100..190 | 0:190..260"
}

test "one small fragment that's forced doesn't let others in" {
  items = [whole(75), Item { size: 181, splits: :at([5, 90, 180]) }]
  expect sketch(pack(strict, items)) == "0:0..75 | 1:0..90 | 1:90..180 | 1:180..181"
}

test "a misfit names the first stretch that's too long" {
  expect pack(strict, [Item { size: 400, splits: :at([300, 50, 141]) }]) fails :never_fit([misfit])
    and misfit == Misfit { item: 0, start: 50, end: 141 }
}

test "if a header doesn't fit, each item's misfit is its first stretch" {
  (plan, misfits) = pack_what_fits(Format { ..usual, capacity: 8 }, [
    whole(0),
    splittable(5),
    Item { size: 5, splits: :multiples_of(2) },
    Item { size: 5, splits: :at([3]) },
    whole(5),
  ])

  expect plan.frames.is_empty()
  expect misfits.map(misfit => "{misfit.item}:{misfit.start}..{misfit.end}").join(" ")
    == "0:0..0 1:0..1 2:0..2 3:0..3 4:0..5"
}

test "a point past the item's end is refused" {
  items = [whole(5), Item { size: 50, splits: :at([20, 51]) }]
  expect pack(strict, items) fails :point_past_end(1)
}

test "the first point past an end is refused, even after a misfit or in an empty item" {
  items = [whole(500), Item { size: 0, splits: :at([1]) }, Item { size: 5, splits: :at([6]) }]
  expect pack(strict, items) fails :point_past_end(1)
}

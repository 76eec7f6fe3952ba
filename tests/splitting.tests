import framefill { Format, Item, Misfit, Splits, pack }
import ./helpers { sketch }

const usual = Format { capacity: 100, header_size: 10, min_fragment: 20 }

fn alone(format: Format, size: Size, splits: Splits) -> Text {
  sketch(pack(format, [Item { size, splits }]))
}

test "an item that's larger than a frame is split" {
  expect alone(usual, 250, :anywhere) == "0:0..90 | 0:90..180 | 0:180..250"
  expect alone(usual, 250, :multiples_of(8)) == "0:0..88 | 0:88..176 | 0:176..250"
}

test "an item is split to fill a gap" {
  items = [Item { size: 50 }, Item { size: 60, splits: :anywhere }, Item { size: 50 }]
  expect sketch(pack(usual, items)) == "0:0..50 1:0..30 | 1:30..60 2:0..50"
}

test "a gap that would only hold a small fragment stays empty" {
  items = [Item { size: 61 }, Item { size: 120, splits: :anywhere }]
  expect sketch(pack(usual, items)) == "0:0..61 | 1:0..90 | 1:90..120"
}

test "cuts stop short so that the last fragment isn't small" {
  expect alone(usual, 91, :anywhere) == "0:0..71 | 0:71..91"
  expect alone(Format { ..usual, min_fragment: 80 }, 245, :anywhere)
    == "0:0..85 | 0:85..165 | 0:165..245"
}

test "by default, a fragment is small if it's shorter than its header" {
  expect alone(Format { ..usual, min_fragment: none }, 91, :anywhere) == "0:0..81 | 0:81..91"
  expect alone(Format { ..usual, min_fragment: 0 }, 91, :anywhere) == "0:0..90 | 0:90..91"
}

test "a small fragment that can't be avoided doesn't keep an item out" {
  expect alone(usual, 181, :multiples_of(90)) == "0:0..90 | 0:90..180 | 0:180..181"
  expect alone(Format { ..usual, min_fragment: 500 }, 100, :anywhere) == "0:0..90 | 0:90..100"
}

test "an item can never fit if its step doesn't" {
  expect pack(usual, [Item { size: 200, splits: :multiples_of(91) }]) fails :never_fit([misfit])
    and misfit == Misfit { item: 0, start: 0, end: 91 }
  expect alone(usual, 90, :multiples_of(91)) == "0:0..90"
}

test "the largest sizes don't overflow" {
  size = Size.largest()
  huge = Format { capacity: size, header_size: 1, min_fragment: each(0, size / 2, size) }
  plan = pack(huge, [Item { size, splits: :multiples_of(each(1, 3, size - 1)) }])
  expect plan.frames.size == 2 and plan.usage.payload == size
}

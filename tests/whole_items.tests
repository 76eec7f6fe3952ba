import framefill { Format, Item, Misfit, Usage, pack, pack_what_fits }
import ./helpers { frames_of, sketch }

const format = Format { capacity: 100, header_size: 10 }

fn of_sizes(sizes: [Size]) -> List<Item> { sizes.map(size => Item { size }) }

test "no items need no frames" {
  plan = pack(format, [])
  expect plan.frames.is_empty()
  expect plan.usage == Usage { payload: 0, headers: 0, padding: 0, unused: 0 }
}

test "items share a frame only if their headers fit too" {
  expect sketch(pack(format, of_sizes([40, 40]))) == "0:0..40 1:0..40"
  expect sketch(pack(format, of_sizes([40, 41]))) == "0:0..40 | 1:0..41"
}

test "an empty item still costs a header" {
  expect sketch(pack(format, of_sizes([80, 0, 0]))) == "0:0..80 1:0..0 | 2:0..0"
}

test "with no header, an empty item fits at the very end of a full frame" {
  expect frames_of(Format { ..format, header_size: 0, min_fragment: 10 }, of_sizes([100, 0, 1]))
    == "0:0..100@0 1:0..0@100 | 2:0..1@0"
}

test "a plan's usage is the total of its frames'" {
  plan = pack(Format { ..format, alignment: 8 }, of_sizes([33, 38, 5]))
  expect sketch(plan) == "0:0..33 1:0..38 | 2:0..5"
  expect plan.usage == Usage { payload: 76, headers: 30, padding: 6, unused: 88 }
}

test "every item that can never fit is reported" {
  items = of_sizes([91, 90, 200])
  misfits: List<Misfit> = [
    Misfit { item: 0, start: 0, end: 91 },
    Misfit { item: 2, start: 0, end: 200 },
  ]

  expect pack(format, items) fails :never_fit(reported) and reported == misfits

  (plan, left_out) = pack_what_fits(format, items)
  expect sketch(plan) == "1:0..90" and left_out == misfits
}

test "a failure says which item can't fit, and why" {
  message = sketch(pack(format, of_sizes([5, 91]))) catch e { "{e}" }
  expect message
    == "item 1 can never fit, as its bytes 0..91 can't be split, "
      + "and with a header and padding they overflow a frame"
}

test "a failure's message stays short, however many items can't fit" {
  message = sketch(pack(format, List.filled(1000, Item { size: 91 }))) catch e { e.text() }
  expect message.count("can never fit") == 3 and message.ends_with("; and 997 more")
}

test "a failure's message counts the rest only if there are any" {
  three = sketch(pack(format, List.filled(3, Item { size: 91 }))) catch e { e.text() }
  four = sketch(pack(format, List.filled(4, Item { size: 91 }))) catch e { e.text() }
  expect three.count("can never fit") == 3 and three.ends_with("overflow a frame")
  expect four == "{three}; and 1 more"
}

test "an item can't fit if its padding doesn't" {
  expect pack(Format { ..format, alignment: 8 }, of_sizes([87])) fails :never_fit(_)
}

test "nothing fits if a header doesn't" {
  expect pack(Format { capacity: 9, header_size: 10 }, of_sizes([0])) fails :never_fit(_)
}

test "a plan whose bytes can't be counted is refused" {
  huge = Format { capacity: Size.largest(), header_size: 0 }
  item = Item { size: Size.largest() }
  expect pack(huge, List.filled(127, item)).usage.payload == 127 * Size.largest()
  expect pack(huge, List.filled(128, item)) fails :too_large
}

test "a plan with exactly as many bytes as an Int can count isn't refused" {
  capacity = Int.max_value() / 337
  items = List.filled(337, Item { size: capacity - 1 })
  usage = pack(Format { capacity, header_size: 1 }, items).usage
  expect usage == Usage { payload: Int.max_value() - 337, headers: 337, padding: 0, unused: 0 }
  expect pack(Format { capacity: capacity + 1, header_size: 1 }, items) fails :too_large
}

test "a plan is refused as soon as it's too large, and doesn't fill memory first" {
  a_byte_each = Format { capacity: Size.largest(), header_size: Size.largest() - 1 }
  expect pack(a_byte_each, [Item { size: 1 << 40, splits: :anywhere }]) fails :too_large
}

test "many items aren't too large if they share a huge frame" {
  huge = Format { capacity: Size.largest(), header_size: 1 }
  expect pack(huge, List.filled(1000, Item { size: 1 })).frames.size == 1
}

test "a misfit is reported even if the other items' plan would be too large" {
  huge = Format { capacity: Size.largest(), header_size: 1 }
  items = List.filled(128, Item { size: Size.largest() - 1 }) + of_sizes([Size.largest()])
  expect pack(huge, items) fails :never_fit([misfit]) and misfit.item == 128
}

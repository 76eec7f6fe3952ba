import framefill { Format, Item, Misfit, Usage, pack, pack_what_fits }
import ./helpers { frames_of, sketch, usual, whole }

test "no items need no frames" {
  plan = pack(usual, [])
  expect plan.frames.is_empty()
  expect plan.usage == Usage { payload: 0, headers: 0, padding: 0, unused: 0 }
}

test "items share a frame only if their headers fit too" {
  expect sketch(pack(usual, [whole(40), whole(40)])) == "0:0..40 1:0..40"
  expect sketch(pack(usual, [whole(40), whole(41)])) == "0:0..40 | 1:0..41"
}

test "an empty item still costs a header" {
  expect sketch(pack(usual, [whole(80), whole(0), whole(0)])) == "0:0..80 1:0..0 | 2:0..0"
}

test "with no header, an empty item fits at the very end of a full frame" {
  bare = Format { ..usual, header_size: 0, min_fragment: 10 }
  expect frames_of(bare, [whole(100), whole(0), whole(1)]) == "0:0..100@0 1:0..0@100 | 2:0..1@0"
}

test "a plan's usage is the total of its frames'" {
  plan = pack(Format { ..usual, alignment: 8 }, [whole(33), whole(38), whole(5)])
  expect sketch(plan) == "0:0..33 1:0..38 | 2:0..5"
  expect plan.usage == Usage { payload: 76, headers: 30, padding: 6, unused: 88 }
}

test "every item that can never fit is reported" {
  items = [whole(91), whole(90), whole(200)]
  misfits: List<Misfit> = [
    Misfit { item: 0, start: 0, end: 91 },
    Misfit { item: 2, start: 0, end: 200 },
  ]

  expect pack(usual, items) fails :never_fit(reported) and reported == misfits

  (plan, left_out) = pack_what_fits(usual, items)
  expect sketch(plan) == "1:0..90" and left_out == misfits
}

test "an item can't fit if its padding doesn't" {
  expect pack(Format { ..usual, alignment: 8 }, [whole(87)]) fails :never_fit(_)
}

test "nothing fits if a header doesn't" {
  expect pack(Format { capacity: 9, header_size: 10 }, [whole(0)]) fails :never_fit(_)
}

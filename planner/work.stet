// Measures the work that the schedule has left, to show that it ends and to bound its frames. None
// of this is compiled.
//
// Each piece lessens the work. A frame's first piece lessens it by more than a frame can carry,
// since it either finishes its item, or is so long that it and the next piece overflow a frame.
import ../framefill { Format, Item }
import ../rules
import ./cuts
import ./cutter { Limits, limits_of }
import ./draft { Draft, Part }
import ./sequence { weight_in, weight_of }

// The work that's left after these drafts, and these parts of the next one.
pub spec fn left(items: [Item], limits: Limits, drafts: [Draft], parts: [Part]) -> Int {
  opaque

  claim result >= 0

  range_list(0, items.size)
    .sum(index => left_in(items[index], limits, weight_of(drafts, index) + weight_in(parts, index)))
}

spec fn left_in(item: Item, limits: Limits, sent: Int) -> Int {
  claim result >= 0

  if not limits.admit(item) or sent >= max(item.size, 1) { return 0 }
  per_frame(limits) + (item.size - sent) + (item.size - nearest_end(item, limits, sent, sent))
}

pub spec fn per_frame(limits: Limits) -> Int { max(limits.max_payload + 1, 1) }

// The first place, from here on, where a thrifty piece from start could end.
spec fn nearest_end(item: Item, limits: Limits, start: Int, from: Int) -> Int {
  decreases max(item.size - from, 0)
  claim min(from, item.size) <= result <= item.size
  claim result == item.size or cuts.is_thrifty(item, limits, start, result)
  claim every end in from..result { not cuts.is_thrifty(item, limits, start, end) }

  if from >= item.size { return item.size }
  if cuts.is_thrifty(item, limits, start, from) {
    from
  } else {
    nearest_end(item, limits, start, from + 1)
  }
}

pub proof fn part_lessens_it(
  items: [Item],
  limits: Limits,
  drafts: [Draft],
  parts: [Part],
  part: Part,
) {
  require sequence.is_well_cut(items, limits, part)
  require part.start == weight_of(drafts, part.item) + weight_in(parts, part.item)

  spec done = left(items, limits, drafts, parts) - left(items, limits, drafts, parts + [part])
  claim done >= if sequence.is_full_length(items, limits, part) { per_frame(limits) } else { 1 }

  item = items[part.item]
  if sequence.is_full_length(items, limits, part) {
    cuts.nothing_follows(item, limits, part.start, part.end, limits.max_payload)
  }

  sum_differs_at(
    range_list(0, items.size),
    part.item,
    index => left_in(items[index], limits, weight_of(drafts, index) + weight_in(parts, index)),
    index => left_in(
      items[index],
      limits,
      weight_of(drafts, index) + weight_in(parts + [part], index),
    ),
  )
}

pub proof fn closing_keeps_it(items: [Item], limits: Limits, drafts: [Draft], draft: Draft) {
  claim left(items, limits, drafts + [draft], []) == left(items, limits, drafts, draft.parts)
}

pub proof fn bounds_the_frames(format: Format, items: [Item], frames: Int) {
  spec limits = limits_of(format)

  require frames * per_frame(limits) <= left(items, limits, [], [])

  claim frames <= rules.most_frames(format, items)

  prove every item in items { limits.admit(item) == rules.can_fit(format, item) }

  prove left(items, limits, [], []) <= items.sum(item => if rules.can_fit(format, item) {
    per_frame(limits) + 2 * item.size
  } else {
    0
  })
}

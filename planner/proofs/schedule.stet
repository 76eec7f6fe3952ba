// The terms in which schedule.stet describes how far it has got.
part of schedule

// The heads are up to date, and each unfinished item's cutter can go on.
pub spec fn agree(cutters: [Cutter], heads: Heads, items: [Item], limits: Limits) -> Bool {
  heads.is_sound()
    and cutters.size == heads.streams.size
    and cutter.are_in_order(cutters, items, limits)
    and (every at, each in cutters { heads.streams[at] == items[each.item].stream })
    and every at, each in cutters { heads.is_up_to_date(at, each, items, limits) }
}

pub spec fn same_items(before: [Cutter], after: [Cutter]) -> Bool {
  before.size == after.size and every at in 0..after.size { before[at].item == after[at].item }
}

// The weight that has been cut from an item.
pub spec fn progress(cutters: [Cutter], heads: Heads, items: [Item], at: Int) -> Int {
  if not (0 <= at < cutters.size == heads.finished.size and cutters[at].item < items.size) {
    return 0
  }

  if heads.finished[at] { max(items[cutters[at].item].size, 1) } else { cutters[at].start }
}

// The parts may be sent before all that's yet to be cut.
pub spec fn precede_the_rest(
  parts: [Part],
  cutters: [Cutter],
  heads: Heads,
  items: [Item],
) -> Bool {
  cutters.size == heads.finished.size and every at, each in cutters {
    heads.finished[at] or all_precede(items, parts, each.item, each.start)
  }
}

// No more of this part's item can be cut to fit the room.
spec fn is_stuck(
  part: Part,
  cutters: [Cutter],
  heads: Heads,
  items: [Item],
  limits: Limits,
  room: Int,
) -> Bool {
  cutters.size == heads.finished.size and every at, each in cutters {
    if each.item == part.item and not heads.finished[at] { not each.accepts(items, limits, room) }
  }
}

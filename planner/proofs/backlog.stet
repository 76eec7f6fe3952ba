// The terms in which backlog.stet says that a backlog agrees with the queue's past.
part of backlog

// Each slot is right about its own item.
spec fn Backlog.agrees_with(self, past: Past) -> Bool {
  schedule.agree(@cutters, @heads, past.items, past.limits())
    and heads.are_latest(@latest, @heads.streams)
    and (every draft in past.drafts {
      schedule.precede_the_rest(draft.parts, @cutters, @heads, past.items)
    })
    and every at, each in @cutters {
      weight_of(past.drafts, each.item) == schedule.progress(@cutters, @heads, past.items, at)
    }
}

// Only accepted items have slots, and those that have none aren't waiting.
spec fn account_for(cutters: [Cutter], past: Past) -> Bool {
  (every each in cutters { past.final_weight(each.item) > 0 })
    and every index in 0..past.items.size {
      cutter.has_one_for(cutters, index)
        or weight_of(past.drafts, index) == past.final_weight(index)
    }
}

// The cutter can go on from where the past left its item.
spec fn is_current(each: Cutter, past: Past) -> Bool {
  each.suits(past.items, past.limits())
    and past.limits().admit(past.items[each.item])
    and weight_of(past.drafts, each.item) == each.start
    and every draft in past.drafts {
      sequence.all_precede(past.items, draft.parts, each.item, each.start)
    }
}

// The take has been filled from this backlog, after the past, and no split has been undone yet.
spec fn Backlog.is_partway_through(self, past: Past, filled: Take) -> Bool {
  @tracks(past.after(filled.drafts()))
    and sequence.resume_after(past.drafts, filled.drafts())
    and filled.suits(past.format, filled.top_up?.used)
    and every draft in filled.new_frames {
      sequence.starts_afresh(past.items, past.limits(), draft)
    }
}

// An item has a part among the drafts just if it has some weight there.
pub proof fn has_weight(drafts: [Draft], item: Int) {
  claim weight_of(drafts, item) >= 0
  claim (weight_of(drafts, item) == 0) == every draft in drafts {
    every part in draft.parts { part.item != item }
  }
}

pub proof fn offer_changes_nothing(backlog: Backlog, past: Past, item: Item) {
  require backlog.tracks(past)
  claim backlog.tracks(past.offering(item))

  now = past.offering(item)
  offer_keeps_it_valid(past, item)

  prove schedule.agree(backlog.cutters, backlog.heads, now.items, now.limits())
  prove backlog.agrees_with(now)
}

// Undoing splits changes no item's weight, so the backlog is still right.
proof fn joining_changes_nothing(backlog: Backlog, past: Past, filled: [Draft], joined: [Draft]) {
  spec before = past.after(filled)
  spec now = past.after(joined)

  require backlog.tracks(before), now.is_valid()
  require every item: Size { weight_of(joined, item) == weight_of(filled, item) }

  claim backlog.tracks(now)

  prove every item: Size {
    weight_of(now.drafts, item) == weight_of(before.drafts, item)
  }

  prove every draft in now.drafts {
    every part in draft.parts {
      every at, each in backlog.cutters {
        backlog.heads.finished[at] or sequence.precedes(now.items, part, each.item, each.start)
      }
    }
  } by {
    has_weight(before.drafts, part.item)
  }
}

// What the backlog says about the past.
pub proof fn knows_what_waits(backlog: Backlog, past: Past) {
  require backlog.tracks(past)
  claim every index in 0..past.items.size {
    weight_of(past.drafts, index) <= past.final_weight(index)
  }

  claim backlog.heads.unfinished
    == range_list(0, past.items.size).count(index => past.is_waiting(index))

  // No item is started while an earlier one of its stream is waiting.
  claim every later in 0..past.items.size {
    every index in 0..later {
      if past.is_waiting(index) and past.items[index].stream == past.items[later].stream {
        weight_of(past.drafts, later) == 0
      }
    }
  } by {
    has_weight(past.drafts, later)
  }

  same_count(backlog.cutters, backlog.heads.finished, past, past.items.size)
}

proof fn same_count(cutters: [Cutter], finished: [Bool], past: Past, count: Int) {
  require cutters.size == finished.size, count >= 0
  require every at, each in cutters {
    each.item < count
      and past.is_waiting(each.item) == not finished[at]
      and every earlier in 0..at { cutters[earlier].item < each.item }
  }

  require every index in 0..count {
    if past.is_waiting(index) { cutter.has_one_for(cutters, index) }
  }

  decreases count
  claim finished.count(is_finished => not is_finished)
    == range_list(0, count).count(index => past.is_waiting(index))

  if count > 0 {
    kept = if cutters.last() is some(last) and last.item == count - 1 {
      cutters.size - 1
    } else {
      cutters.size
    }

    same_count(cutters[..kept], finished[..kept], past, count - 1)
  }
}

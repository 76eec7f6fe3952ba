// What has to be true of a list of drafts, for the plan that's laid out from it to keep the rules.
// The schedule makes it true, and joining fragments keeps it so. None of this is compiled.
import ../framefill { Format, Item }
import ../rules
import ./cuts
import ./cutter { Limits, limits_of }
import ./draft { Draft, Part }

// Its ends are where its item allows, and it leads to no needless small fragment.
pub spec fn is_well_cut(items: [Item], limits: Limits, part: Part) -> Bool {
  rules.is_legal_span(items, part.item, part.start, part.end)
    and limits.admit(items[part.item])
    and if items[part.item].size == 0 {
      part.end == 0
    } else {
      cuts.is_thrifty(items[part.item], limits, part.start, part.end)
    }
}

// It can't be made longer, even in a frame to itself.
pub spec fn is_full_length(items: [Item], limits: Limits, part: Part) -> Bool {
  part.item < items.size
    and cuts.is_longest(items[part.item], limits, part.start, part.end, limits.max_payload)
}

// The part may be sent before the bytes of an item from start on.
pub spec fn precedes(items: [Item], part: Part, item: Int, start: Int) -> Bool {
  part.item < items.size
    and 0 <= item < items.size
    and (if items[part.item].stream == items[item].stream { part.item <= item })
    and if part.item == item { max(part.end, 1) <= start }
}

pub spec fn all_precede(items: [Item], parts: [Part], item: Int, start: Int) -> Bool {
  every part in parts { precedes(items, part, item, start) }
}

// A frame's parts are well cut and in order, and no two are from one item.
pub spec fn suit_a_frame(items: [Item], limits: Limits, parts: [Part]) -> Bool {
  every at, part in parts {
    is_well_cut(items, limits, part) and every earlier in 0..at {
      parts[earlier].item != part.item and precedes(items, parts[earlier], part.item, part.start)
    }
  }
}

pub spec fn is_sound(format: Format, items: [Item], draft: Draft) -> Bool {
  draft.format == format and suit_a_frame(items, limits_of(format), draft.parts)
}

// Its frame had no bytes used, and it has a first part that can't be made longer.
pub spec fn starts_afresh(items: [Item], limits: Limits, draft: Draft) -> Bool {
  draft.used == 0 and draft.parts.size > 0 and is_full_length(items, limits, draft.parts[0])
}

pub spec fn comes_before(items: [Item], earlier: [Part], later: [Part]) -> Bool {
  every part in later { all_precede(items, earlier, part.item, part.start) }
}

pub spec fn are_in_order(items: [Item], drafts: [Draft]) -> Bool {
  every at, draft in drafts {
    every earlier in 0..at { comes_before(items, drafts[earlier].parts, draft.parts) }
  }
}

// The bytes of an item that the parts carry. An empty part weighs 1, so that it's counted too.
pub spec fn weight_in(parts: [Part], item: Int) -> Int {
  parts.sum(part => if part.item == item { max(part.end - part.start, 1) } else { 0 })
}

pub spec fn weight_of(drafts: [Draft], item: Int) -> Int {
  drafts.sum(draft => weight_in(draft.parts, item))
}

// Each part starts where its item left off, in the drafts before it or in the earlier ones, which
// are those of a queue's earlier takes.
pub spec fn resume_after(earlier: [Draft], drafts: [Draft]) -> Bool {
  every at, draft in drafts {
    every part in draft.parts {
      part.start == weight_of(earlier, part.item) + weight_of(drafts[..at], part.item)
    }
  }
}

// No part goes beyond the weight of its item. If they're in order too, they leave no holes.
pub spec fn leave_no_holes(drafts: [Draft]) -> Bool {
  every draft in drafts { end_within(draft.parts, drafts) }
}

pub spec fn end_within(parts: [Part], drafts: [Draft]) -> Bool {
  every part in parts { max(part.end, 1) <= weight_of(drafts, part.item) }
}

// Each item that can fit is there in full.
pub spec fn carry_all(items: [Item], limits: Limits, drafts: [Draft]) -> Bool {
  every index, item in items {
    if limits.admit(item) { weight_of(drafts, index) == max(item.size, 1) }
  }
}

// Frames that are laid out from valid drafts keep the rules in rules.stet, as outcome.stet shows.
pub spec fn are_valid(format: Format, items: [Item], drafts: [Draft]) -> Bool {
  (every draft in drafts { is_sound(format, items, draft) })
    and are_in_order(items, drafts)
    and leave_no_holes(drafts)
}

// The drafts are still valid if this one comes next.
pub proof fn one_more(format: Format, items: [Item], drafts: [Draft], next: Draft) {
  require are_valid(format, items, drafts), is_sound(format, items, next)
  require every draft in drafts { comes_before(items, draft.parts, next.parts) }
  require every part in next.parts { part.start == weight_of(drafts, part.item) }
  claim are_valid(format, items, drafts + [next])
}

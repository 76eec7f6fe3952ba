// The terms in which rejoin.stet describes the drafts that it has settled, which are last first.
part of rejoin

spec fn are_settled(format: Format, items: [Item], settled: [Draft]) -> Bool {
  every at, draft in settled {
    sequence.is_sound(format, items, draft)
      and every later in 0..at { comes_before(items, draft.parts, settled[later].parts) }
  }
}

spec fn precedes_all(items: [Item], part: Part, settled: [Draft]) -> Bool {
  every draft in settled {
    every later in draft.parts { sequence.precedes(items, part, later.item, later.start) }
  }
}

spec fn precede_all(items: [Item], parts: [Part], settled: [Draft]) -> Bool {
  every part in parts { precedes_all(items, part, settled) }
}

// There's a part of this item at the place, and it has this start.
spec fn starts_at(settled: [Draft], place: Place, item: Int, start: Int) -> Bool {
  place.draft < settled.size
    and place.part < settled[place.draft].parts.size
    and settled[place.draft].parts[place.part].item == item
    and settled[place.draft].parts[place.part].start == start
}

// The only change is that the fragment at the place now starts where the part did.
spec fn is_joined(before: [Draft], after: [Draft], place: Place, part: Part) -> Bool {
  before.size == after.size and every index, draft in after {
    draft.parts.size == before[index].parts.size and every at, each in draft.parts {
      was = before[index].parts[at]
      each.item == was.item
        and each.end == was.end
        and each.start
          == if index == place.draft and at == place.part { part.start } else { was.start }
    }
  }
}

// Nothing has changed but where some parts start.
spec fn have_same_shape(before: [Draft], after: [Draft]) -> Bool {
  before.size == after.size and every index, draft in after {
    draft.used == before[index].used
      and draft.parts.size == before[index].parts.size
      and every at, each in draft.parts {
        each.item == before[index].parts[at].item and each.end == before[index].parts[at].end
      }
  }
}

// The draft comes just after the unsettled ones, which are the first of the take's.
proof fn comes_next(
  format: Format,
  items: [Item],
  earlier: [Draft],
  drafts: [Draft],
  unsettled: [Draft],
  draft: Draft,
) {
  require sequence.are_valid(format, items, earlier + drafts),
    sequence.resume_after(earlier, drafts)
  require unsettled.size < drafts.size, identical(unsettled, drafts[..unsettled.size])
  require identical(draft, drafts[unsettled.size])
  claim sequence.is_sound(format, items, draft)
    and sequence.end_within(draft.parts, earlier + drafts)
  claim every waiting in earlier + unsettled { comes_before(items, waiting.parts, draft.parts) }
  claim every part in draft.parts { part.start == weight_of(earlier + unsettled, part.item) }
}

// Turned round and put after the earlier ones, the settled drafts are still valid.
proof fn stay_valid_when_reversed(
  format: Format,
  items: [Item],
  earlier: [Draft],
  drafts: [Draft],
  backward: [Draft],
  settled: [Draft],
) {
  require sequence.are_valid(format, items, earlier + drafts), are_settled(format, items, backward)
  require identical(settled, backward.reversed())
  require every waiting in earlier { precede_all(items, waiting.parts, backward) }
  require every done in backward { sequence.end_within(done.parts, earlier + drafts) }
  require every item: Size { weight_of(backward, item) == weight_of(drafts, item) }
  claim sequence.are_valid(format, items, earlier + settled)
  claim every item: Size { weight_of(settled, item) == weight_of(drafts, item) }

  prove every draft in earlier {
    every later in settled { comes_before(items, draft.parts, later.parts) }
  }

  prove every item: Size {
    weight_of(earlier + settled, item) == weight_of(earlier + drafts, item)
  }
}

proof fn leaves_room(format: Format, parts: [Part], at: Int) {
  require 0 <= at < parts.size
  claim space_for(format, parts[..at]) + rules.padded_size(format, parts[at].size())
    <= space_for(format, parts)
}

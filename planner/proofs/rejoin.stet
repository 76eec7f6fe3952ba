// The terms in which rejoin.stet describes the drafts that it has settled, which are last first.
part of rejoin

spec fn are_settled(format: Format, items: [Item], settled: [Draft]) -> Bool {
  every at, draft in settled {
    sequence.is_sound(format, items, draft)
      and every later in 0..at { comes_before(items, draft.parts, settled[later].parts) }
  }
}

spec fn precedes_all(items: [Item], part: Part, settled: [Draft]) -> Bool {
  every draft in settled {
    every later in draft.parts { sequence.precedes(items, part, later.item, later.start) }
  }
}

spec fn precede_all(items: [Item], parts: [Part], settled: [Draft]) -> Bool {
  every part in parts { precedes_all(items, part, settled) }
}

// There's a part of this item at the place, and it has this start.
spec fn starts_at(settled: [Draft], place: Place, item: Int, start: Int) -> Bool {
  place.draft < settled.size
    and place.part < settled[place.draft].parts.size
    and settled[place.draft].parts[place.part].item == item
    and settled[place.draft].parts[place.part].start == start
}

// The only change is that the fragment at the place now starts where the part did.
spec fn is_joined(before: [Draft], after: [Draft], place: Place, part: Part) -> Bool {
  before.size == after.size and every index, draft in after {
    draft.parts.size == before[index].parts.size and every at, each in draft.parts {
      was = before[index].parts[at]
      each.item == was.item
        and each.end == was.end
        and each.start
          == if index == place.draft and at == place.part { part.start } else { was.start }
    }
  }
}

proof fn leaves_room(format: Format, parts: [Part], at: Int) {
  require 0 <= at < parts.size
  claim space_for(format, parts[..at]) + rules.padded_size(format, parts[at].size())
    <= space_for(format, parts)
}

// Decides which piece goes next.
//
// Each frame starts with the earliest item that isn't finished, so a large item isn't held up by a
// flow of small ones. The gap after it goes to whichever streams can use it. In both choices,
// urgent items come first.
import ../framefill { Format, Item, largest_size, most_bytes }
import ../rules
import ./cuts
import ./cutter { Cutter, Limits, are_ready, limits_of }
import ./draft { Draft, Part, aligned_capacity }
import ./heads { Heads }
import ./sequence { all_precede, weight_in, weight_of }
import ./work

part proofs/schedule

// Returns none as soon as the frames have more bytes in all than an Int can count.
pub fn fill_frames(format: Format, items: [Item], take cutters: List<Cutter>) -> List<Draft>? {
  proved require are_ready(cutters, items, limits_of(format))
  claim if result is some(drafts) {
    drafts.size <= rules.most_frames(format, items) and drafts.size * format.capacity <= most_bytes
  } else {
    rules.most_frames(format, items) * format.capacity > most_bytes
  }

  claim if result is some(drafts) {
    sequence.are_valid(format, items, drafts)
      and sequence.carry_all(items, limits_of(format), drafts)
      and sequence.resume_after([], drafts)
      and every draft in drafts { sequence.starts_afresh(items, limits_of(format), draft) }
  }

  limits = Limits.of(format)
  most_countable = most_bytes / format.capacity
  var drafts = List<Draft>(), heads = Heads(cutters, items, limits)
  while heads.unfinished > 0 {
    invariant agree(cutters, heads, items, limits) and same_items(old cutters, cutters)
    invariant every draft in drafts { sequence.starts_afresh(items, limits, draft) }
    invariant sequence.are_valid(format, items, drafts) and sequence.resume_after([], drafts)

    // So whichever part is cut next, the drafts stay in order.
    invariant every draft in drafts { precede_the_rest(draft.parts, cutters, heads, items) }
    invariant every at, cutter in cutters {
      weight_of(drafts, cutter.item) == progress(cutters, heads, items, at)
    }

    invariant drafts.size * work.per_frame(limits)
      <= work.left(items, limits, [], []) - work.left(items, limits, drafts, [])
    decreases most_countable - drafts.size

    spec before = drafts
    drafts.push(
      fill_frame(
        format,
        proof_only(items),
        limits,
        proof_only(drafts),
        edit cutters,
        edit heads,
        used: 0,
      )
    )
    proof sequence.one_more(format, items, before, drafts[before.size])
    proof work.closing_keeps_it(items, limits, before, drafts[before.size])
    proof work.bounds_the_frames(format, items, drafts.size)
    if drafts.size > most_countable { return none }
  }

  prove every is_finished in heads.finished { is_finished }
  prove every each in cutters {
    weight_of(drafts, each.item) == max(items[each.item].size, 1)
  }

  prove every at, each in old cutters { cutters[at].item == each.item }
  drafts
}

// A frame with some bytes used may get no part.
pub fn fill_frame(
  format: Format,
  items: ProofOnly<[Item]>,
  limits: Limits,
  earlier: ProofOnly<[Draft]>,
  edit cutters: [Cutter],
  edit heads: Heads,
  used: Size,
) -> Draft {
  proved require limits == limits_of(format) and agree(cutters, heads, items, limits)
  proved require used <= aligned_capacity(format)
  proved require every draft in earlier { precede_the_rest(draft.parts, cutters, heads, items) }
  proved require every at, cutter in cutters {
    weight_of(earlier, cutter.item) == progress(cutters, heads, items, at)
  }

  claim agree(cutters, heads, items, limits) and same_items(old cutters, cutters)
  claim heads.streams == old heads.streams
  claim sequence.is_sound(format, items, result) and result.used == used
  claim every part in result.parts { cutter.has_one_for(old cutters, part.item) }
  claim if used == 0 and old heads.unfinished > 0 {
    sequence.starts_afresh(items, limits, result)
      and work.left(items, limits, earlier, result.parts)
        <= work.left(items, limits, earlier, []) - work.per_frame(limits)
  }

  claim every draft in earlier { sequence.comes_before(items, draft.parts, result.parts) }
  claim every part in result.parts { part.start == weight_of(earlier, part.item) }
  claim every draft in earlier { precede_the_rest(draft.parts, cutters, heads, items) }
  claim precede_the_rest(result.parts, cutters, heads, items)
  claim every at, cutter in cutters {
    weight_of(earlier, cutter.item) + weight_in(result.parts, cutter.item)
      == progress(cutters, heads, items, at)
  }

  var draft = Draft(format, used), next = heads.first_for(draft.room())
  while next is some(index) {
    invariant agree(cutters, heads, items, limits) and same_items(old cutters, cutters)

    // The parts so far are well cut and in order.
    invariant draft.format == format and sequence.suit_a_frame(items, limits, draft.parts)
    invariant if next is some(chosen) { heads.has(chosen) and heads.need(chosen) <= draft.room() }
    invariant if used == 0 and old heads.unfinished > 0 {
      if draft.parts.is_empty() {
        next is not none and draft.room() == limits.max_payload
      } else {
        sequence.is_full_length(items, limits, draft.parts[0])
          and work.left(items, limits, earlier, draft.parts)
            <= work.left(items, limits, earlier, []) - work.per_frame(limits)
      }
    }

    invariant every done in earlier { precede_the_rest(done.parts, cutters, heads, items) }
    invariant precede_the_rest(draft.parts, cutters, heads, items)
    invariant every at, cutter in cutters {
      weight_of(earlier, cutter.item) + weight_in(draft.parts, cutter.item)
        == progress(cutters, heads, items, at)
    }

    invariant every part in draft.parts {
      is_stuck(part, cutters, heads, items, limits, draft.room())
    }

    // Each pass adds a part, and the work that there was at the start limits how many there can be.
    invariant draft.parts.size
      <= work.left(items, limits, earlier, []) - work.left(items, limits, earlier, draft.parts)
    decreases largest_size - draft.parts.size

    prove every part in draft.parts { part.item != cutters[index].item }
    part = next_part(items, limits, edit cutters, edit heads, index, draft.room())
    proof work.part_lessens_it(items, limits, earlier, draft.parts, part)
    draft.add(part)
    next = heads.best_for(draft.room())
  }

  draft
}

// Cuts the longest part that fits the room from the item with this cutter.
fn next_part(
  items: ProofOnly<[Item]>,
  limits: Limits,
  edit cutters: [Cutter],
  edit heads: Heads,
  index: Size,
  room: Size,
) -> Part {
  proved require agree(cutters, heads, items, limits) and heads.has(index)
  proved require heads.need(index) <= room <= limits.max_payload
  claim agree(cutters, heads, items, limits) and same_items(old cutters, cutters)
  claim heads.streams == old heads.streams
  claim result.item == cutters[index].item and result.start == (old cutters)[index].start
  claim result.end == cutters[index].start and result.size() <= room
  claim sequence.is_well_cut(items, limits, result)
  claim cuts.is_longest(items[result.item], limits, result.start, result.end, room)
  claim heads.finished[index] == (result.end == items[result.item].size)
  claim every at in 0..cutters.size {
    at == index
      or (cutters[at].start == (old cutters)[at].start
        and heads.finished[at] == (old heads).finished[at])
  }

  claim every at, cutter in cutters {
    heads.finished[at] or sequence.precedes(items, result, cutter.item, cutter.start)
  }

  claim is_stuck(result, cutters, heads, items, limits, room - result.size())

  edit cutter = cutters[index]
  part = cutter.cut(items, limits, room) else panic("a cutter refused its least room")
  if cutter.rest() > 0 {
    heads.update(index, cutters, items, limits)
  } else {
    heads.finish(index, cutters, items, limits)
  }

  proof cuts.nothing_follows(items[part.item], limits, part.start, part.end, room)
  part
}

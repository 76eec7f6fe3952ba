// Undoes the splits that turned out to gain nothing.
//
// The schedule splits an item to fill a gap before it knows whether that will save a frame. If the
// frame with the next fragment ends up with room for both, they're joined there, which saves a
// header. The item still finishes in the same frame, so no stream's order changes.
//
// No new frame is left empty. Its first piece was the longest that a frame could hold, so it can't
// be joined to anything. A top-up may lose all of its pieces, and is then dropped.
import ../framefill { Format, Item }
import ../rules
import ./cuts
import ./cutter { Limits, limits_of }
import ./draft { Draft, Part, space_for }
import ./sequence { comes_before, weight_in, weight_of }
import ./takes { Take }

part proofs/rejoin

data Place { draft: Size, part: Size }

// It goes from the last frame to the first, since each join makes room for a join before it.
pub fn undo_needless_splits(
  format: Format,
  items: ProofOnly<[Item]>,
  earlier: ProofOnly<[Draft]>,
  edit filled: Take,
) {
  spec limits = limits_of(format)
  spec drafts = (old filled).drafts()
  spec all = earlier + drafts
  proved require sequence.are_valid(format, items, earlier + filled.drafts())
    and sequence.resume_after(earlier, filled.drafts())
  claim sequence.are_valid(format, items, earlier + filled.drafts())
  claim every item: Size { weight_of(filled.drafts(), item) == weight_of(drafts, item) }
  claim filled.new_frames.size == old filled.new_frames.size
  claim every at, draft in filled.new_frames {
    stands_for(items, limits, draft, (old filled).new_frames[at])
  }

  claim if filled.top_up is some(draft) {
    (old filled).top_up is some(before)
      and stands_for(items, limits, draft, before)
      and draft.parts.size > 0
  }

  // For each item that has been split, where its earliest fragment so far is.
  var settled = List<Draft>(), next_fragment = Map<Size, Place>()
  while filled.new_frames.pop() is some(draft) {
    invariant filled.new_frames.size + settled.size == old filled.new_frames.size
      and identical(filled.drafts(), drafts[..drafts.size - settled.size])
    invariant are_settled(format, items, settled)
    invariant every done in settled { sequence.end_within(done.parts, all) }
    invariant every at, done in settled {
      stands_for(items, limits, done, drafts[drafts.size - 1 - at])
    }

    invariant every waiting in earlier + filled.drafts() {
      precede_all(items, waiting.parts, settled)
    }

    invariant every item, next in next_fragment {
      starts_at(settled, next, item, weight_of(earlier + filled.drafts(), item))
    }

    invariant every item: Size {
      weight_of(filled.drafts(), item) + weight_of(settled, item) == weight_of(drafts, item)
    }

    decreases filled.new_frames.size

    spec preceding = earlier + filled.drafts()
    proof comes_next(format, items, earlier, drafts, filled.drafts(), draft)
    kept = settle(
      format,
      items,
      proof_only(all),
      proof_only(preceding),
      draft,
      edit settled,
      edit next_fragment,
    )
    settled.push(kept)
  }

  if filled.top_up is some(draft) {
    proof comes_next(format, items, earlier, drafts, [], draft)
    kept = settle(format, items, proof_only(all), earlier, draft, edit settled, edit next_fragment)
    filled.top_up = kept.unless_empty()
  }

  spec backward = if filled.top_up is some(draft) { settled + [draft] } else { settled }
  settled.reverse()
  filled.new_frames = settled
  proof stay_valid_when_reversed(format, items, earlier, drafts, backward, filled.drafts())
}

// The draft is for the same frame as before, and isn't empty if that's a new one.
pub spec fn stands_for(items: [Item], limits: Limits, draft: Draft, before: Draft) -> Bool {
  draft.used == before.used
    and draft.parts.size <= before.parts.size
    and if sequence.starts_afresh(items, limits, before) { draft.parts.size > 0 }
}

// Moves each of a draft's parts to its next fragment if it can, and returns a draft of the rest.
fn settle(
  format: Format,
  items: ProofOnly<[Item]>,
  all: ProofOnly<[Draft]>,
  earlier: ProofOnly<[Draft]>,
  draft: Draft,
  edit settled: List<Draft>,
  edit next_fragment: Map<Size, Place>,
) -> Draft {
  spec limits = limits_of(format)
  proved require sequence.is_sound(format, items, draft) and sequence.end_within(draft.parts, all)
  proved require every done in settled { sequence.end_within(done.parts, all) }
  proved require every part in draft.parts { part.start == weight_of(earlier, part.item) }
  proved require are_settled(format, items, settled) and precede_all(items, draft.parts, settled)
  proved require every waiting in earlier {
    comes_before(items, waiting.parts, draft.parts) and precede_all(items, waiting.parts, settled)
  }

  proved require every item, next in next_fragment {
    starts_at(settled, next, item, weight_of(earlier, item) + weight_in(draft.parts, item))
  }

  claim are_settled(format, items, settled + [result])
  claim every done in settled + [result] { sequence.end_within(done.parts, all) }
  claim stands_for(items, limits, result, draft) and have_same_shape(old settled, settled)
  claim every waiting in earlier { precede_all(items, waiting.parts, settled + [result]) }
  claim every item, next in next_fragment {
    starts_at(settled + [result], next, item, weight_of(earlier, item))
  }

  claim every item: Size {
    weight_of(settled, item) + weight_in(result.parts, item)
      == weight_of(old settled, item) + weight_in(draft.parts, item)
  }

  var kept = Draft(format, draft.used)
  for at, part in draft.parts {
    invariant kept.format == format and sequence.suit_a_frame(items, limits, kept.parts)
    invariant kept.used == draft.used and kept.parts.size <= at
    invariant if at > 0 and sequence.starts_afresh(items, limits, draft) { kept.parts.size > 0 }
    invariant have_same_shape(old settled, settled)
    invariant space_for(format, kept.parts) <= space_for(format, draft.parts[..at])
    invariant every done in kept.parts {
      any index in 0..at { draft.parts[index] == done }
    }

    invariant are_settled(format, items, settled) and settled.size == old settled.size
    invariant precede_all(items, kept.parts, settled)
    invariant every later in at..draft.parts.size {
      precedes_all(items, draft.parts[later], settled)
    }

    invariant every waiting in earlier { precede_all(items, waiting.parts, settled) }
    invariant every item, next in next_fragment {
      if next.draft == settled.size {
        next.part < kept.parts.size and kept.parts[next.part].item == item
      } else {
        starts_at(
          settled,
          next,
          item,
          weight_of(earlier, item) + weight_in(draft.parts[at..], item),
        )
      }
    }

    invariant every item: Size {
      weight_of(settled, item) + weight_in(kept.parts, item)
        == weight_of(old settled, item) + weight_in(draft.parts[..at], item)
    }

    prove every done in kept.parts {
      done.item != part.item and sequence.precedes(items, done, part.item, part.start)
    }

    prove weight_in(draft.parts[at + 1..], part.item) == 0
    prove every item: Size {
      weight_in(draft.parts[at..], item)
        == weight_in(draft.parts[at + 1..], item)
          + if item == part.item { max(part.size(), 1) } else { 0 }
    }

    here = Place { draft: settled.size, part: kept.parts.size }
    var has_joined = false
    if edit next_fragment.get(part.item) is some(next) {
      has_joined = try_join(proof_only(format), items, edit settled, next, part)
      if not has_joined { next = here }
      if part.start == 0 { next_fragment.swap_remove(part.item) }
    } else if part.start > 0 {
      next_fragment[part.item] = here
    }

    proof leaves_room(format, draft.parts, at)
    if not has_joined { kept.add(part) }
  }

  prove every done in kept.parts { done.start == weight_of(earlier, done.item) }
  prove every waiting in earlier { comes_before(items, waiting.parts, kept.parts) }
  kept
}

// Joins a part to the front of its item's next fragment, if that one's frame has room.
fn try_join(
  format: ProofOnly<Format>,
  items: ProofOnly<[Item]>,
  edit settled: [Draft],
  next: Place,
  part: Part,
) -> Bool {
  spec limits = limits_of(format)
  proved require are_settled(format, items, settled) and precedes_all(items, part, settled)
  proved require sequence.is_well_cut(items, limits, part)
    and starts_at(settled, next, part.item, part.start + max(part.end - part.start, 1))
  claim are_settled(format, items, settled) and have_same_shape(old settled, settled)
  claim if result {
    is_joined(old settled, settled, next, part)
  } else {
    identical(settled, old settled)
  }

  claim if result { not sequence.is_full_length(items, limits, part) }
  claim every item: Size {
    weight_of(settled, item)
      == weight_of(old settled, item)
        + if result and item == part.item { max(part.size(), 1) } else { 0 }
  }

  spec following = settled[next.draft].parts[next.part]
  prove sequence.is_well_cut(items, limits, following) and part.end == following.start
  has_joined = settled[next.draft].try_join(next.part, part)
  proof if has_joined {
    cuts.joins_are_thrifty(items[part.item], limits, part.start, part.end, following.end)
    prove every item: Size {
      weight_in(settled[next.draft].parts, item)
        == weight_in((old settled)[next.draft].parts, item)
          + if item == part.item { part.size() } else { 0 }
    }
  }

  has_joined
}

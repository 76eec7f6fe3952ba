// Undoes the splits that turned out to gain nothing.
//
// The schedule splits an item to fill a gap before it knows whether that will save a frame. If the
// frame with the next fragment ends up with room for both, they're joined there, which saves a
// header. The item still finishes in the same frame, so no stream's order changes.
//
// No frame is left empty. Its first piece was the longest that a frame could hold, so it can't be
// joined to anything.
import ../framefill { Format, Item }
import ./draft { Draft, space_for }

data Place { draft: Size, part: Size }

// It goes from the last frame to the first, since each join makes room for a join before it.
pub fn undo_needless_splits(
  format: Format,
  items: [Item],
  take drafts: List<Draft>,
) -> List<Draft> {
  proved require every draft in drafts { draft.suits(format, items) }
  claim every draft in result { draft.suits(format, items) }

  var settled = List<Draft>(), next_fragment = List.filled<Place?>(items.size, none)
  while drafts.pop() is some(draft) {
    invariant every waiting in drafts { waiting.suits(format, items) }

    var kept = Draft(format)
    for at, part in draft.parts {
      invariant kept.suits(format, items)
      invariant every done in settled { done.suits(format, items) }
      invariant space_for(format, kept.parts) <= space_for(format, draft.parts[..at])

      if next_fragment[part.item] is some(next) and settled[next.draft].try_join(next.part, part) {
        continue
      }

      next_fragment[part.item] = Place { draft: settled.size, part: kept.parts.size }
      kept.add(part)
    }

    settled.push(kept)
  }

  settled.reverse()
  settled
}

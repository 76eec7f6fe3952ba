// Decides which piece goes next.
//
// Each frame starts with the earliest item that isn't finished, so a large item isn't held up by a
// flow of small ones. The gap after it goes to whichever streams can use it.
import ../framefill { Format, Item }
import ./cutter { Cutter, Limits }
import ./draft { Draft }
import ./heads { Heads }

pub fn fill_frames(
  format: Format,
  items: ProofOnly<[Item]>,
  take cutters: List<Cutter>,
) -> List<Draft> {
  proved require every cutter in cutters { cutter.suits(items, Limits.of(format)) }
  claim every draft in result { draft.suits(format, items) }

  limits = Limits.of(format)
  var drafts = List<Draft>(), heads = Heads(cutters, items, limits)
  while heads.earliest() is some(earliest) {
    invariant cutters.size == heads.finished.size and every at, each_cutter in cutters {
      heads.finished[at] or each_cutter.suits(items, limits)
    }

    invariant heads.is_sound()

    var draft = Draft(format), next: Size? = earliest
    while next is some(index) {
      invariant cutters.size == heads.finished.size and every at, each_cutter in cutters {
        heads.finished[at] or each_cutter.suits(items, limits)
      }

      invariant draft.suits(format, items)
      invariant heads.is_sound() and if next is some(chosen) { heads.has(chosen) }

      edit cutter = cutters[index]
      draft.add(
        cutter.cut(items, limits, draft.room()) else panic("a cutter refused its least room")
      )
      if cutter.rest() > 0 {
        heads.update(index, cutter, items, limits)
      } else {
        heads.finish(index, cutters, items, limits)
      }

      next = heads.best_for(draft.room())
    }

    drafts.push(draft)
  }

  drafts
}

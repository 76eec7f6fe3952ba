// Decides which piece goes next.
import ../framefill { Format }
import ./cutter { Cutter, Limits }
import ./draft { Draft }

// Places the items in the order that they were given.
pub fn fill_frames(format: Format, take cutters: List<Cutter>) -> List<Draft> {
  limits = Limits.of(format)
  var drafts = List<Draft>(), draft = Draft(format)
  for edit cutter in cutters {
    loop {
      if cutter.least_room(limits) > draft.room() {
        drafts.push(replace(edit draft, Draft(format)))
      }

      draft.add(cutter.cut(limits, draft.room()) else panic("a cutter refused its least room"))
      if cutter.rest() == 0 { break }
    }
  }

  if not draft.parts.is_empty() { drafts.push(draft) }
  drafts
}

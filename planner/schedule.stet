// Decides which piece goes next.
import ../framefill { Format, Item }
import ./draft { Draft, Part }

// Places the items that can fit in the order that they were given.
pub fn fill_frames(format: Format, items: [Item]) -> List<Draft> {
  var drafts = List<Draft>(), draft = Draft(format)
  for index, item in items {
    if item.size > format.max_payload() { continue }
    if item.size > draft.room() { drafts.push(replace(edit draft, Draft(format))) }
    draft.add(Part { item: index, start: 0, end: item.size })
  }

  if not draft.parts.is_empty() { drafts.push(draft) }
  drafts
}

// The frames that are planned and returned together, while they're still drafts.
import ../framefill { Format, most_bytes }
import ./draft { Draft }

// Packing at once is a single take, with nothing to top up.
pub data Take {
  // What's added to the caller's partly filled frame. It's none unless that frame gets a piece.
  top_up: Draft? = none,
  new_frames: List<Draft> = [],
}

// All of its drafts, in the order that they're sent.
pub spec fn Take.drafts(self) -> [Draft] {
  if @top_up is some(draft) { [draft] + @new_frames } else { @new_frames }
}

// It tops up no frame but the one that has these bytes used, and none of its drafts is empty.
pub spec fn Take.suits(self, format: Format, used: Size?) -> Bool {
  (if @top_up is some(draft) {
    draft.format == format and used == draft.used and draft.parts.size > 0
  })
    and every draft in @new_frames {
      draft.format == format and draft.used == 0 and draft.parts.size > 0
    }
}

// The bytes that its plan has to count, which leave out the used ones.
pub spec fn Take.bytes(self, format: Format) -> Int {
  @new_frames.size * format.capacity
    + if @top_up is some(draft) { format.capacity - draft.used } else { 0 }
}

// The most new frames that it can have, if an Int is to count their bytes and the top-up's.
pub fn Take.most_countable(self, format: Format) -> Int {
  proved require if @top_up is some(draft) { draft.used <= format.capacity }

  top_up_bytes = if @top_up is some(draft) { format.capacity - draft.used } else { 0 }
  (most_bytes - top_up_bytes) / format.capacity
}

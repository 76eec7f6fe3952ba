// All that has happened to a queue, which the proofs remember and the code doesn't. None of this is
// compiled.
import ../framefill { Format, Item }
import ./cutter { Limits, limits_of }
import ./draft { Draft }
import ./sequence

// The items are all that were offered, and the drafts are those of every take so far.
pub spec data Past { format: Format, items: List<Item>, accepted: List<Bool>, drafts: List<Draft> }

pub spec fn Past.limits(self) -> Limits { limits_of(@format) }

pub spec fn Past.is_valid(self) -> Bool {
  @accepted.size == @items.size and sequence.are_valid(@format, @items, @drafts)
}

pub spec fn Past.after(self, more: [Draft]) -> Past { Past { ..self, drafts: @drafts + more } }

// An item counts as refused until it's accepted.
pub spec fn Past.offering(self, item: Item) -> Past {
  Past { ..self, items: @items + [item], accepted: @accepted + [false] }
}

pub spec fn Past.accepting(self, index: Int) -> Past {
  if 0 <= index < @accepted.size {
    Past { ..self, accepted: @accepted.with_item_at(index, true) }
  } else {
    self
  }
}

// The weight that an item's parts will have once it's no longer waiting.
pub spec fn Past.final_weight(self, index: Int) -> Int {
  if 0 <= index < @items.size == @accepted.size and @accepted[index] {
    max(@items[index].size, 1)
  } else {
    0
  }
}

pub spec fn Past.is_waiting(self, index: Int) -> Bool {
  sequence.weight_of(@drafts, index) < @final_weight(index)
}

pub proof fn offer_keeps_it_valid(past: Past, item: Item) {
  require past.is_valid()
  claim past.offering(item).is_valid()
  claim sequence.weight_of(past.drafts, past.items.size) == 0

  prove every draft in past.drafts {
    every part in draft.parts { part.item < past.items.size }
  }

  prove every draft in past.drafts { sequence.weight_in(draft.parts, past.items.size) == 0 }
  prove every draft in past.drafts { sequence.is_sound(past.format, past.items + [item], draft) }
}

// Random inputs that are small enough for the model, and crowded enough that most need decisions.
import framefill { Format, Item, Splits }
import random

pub data Workload { format: Format, items: List<Item> }

pub fn workload(seed: Int) -> Workload {
  var rng = random.new(u64.wrap(seed))
  format = Format {
    capacity: 1 + rng.below(30),
    header_size: rng.below(5),
    alignment: if rng.below(2) == 0 { 1 } else { 1 + rng.below(5) },
    min_fragment: if rng.below(5) == 0 { none } else { rng.below(14) },
  }

  Workload { format, items: List.filled_by(rng.below(9), _ => random_item(edit rng)) }
}

// Headers, steps and the least fragment can each take most of a frame, and many items are empty.
pub fn wide_workload(seed: Int) -> Workload {
  var rng = random.new(u64.wrap(seed))
  capacity = 1 + rng.below(60)
  format = Format {
    capacity,
    header_size: rng.below(1 + capacity / (1 + rng.below(8))),
    alignment: if rng.below(2) == 0 { 1 } else { 1 + rng.below(16) },
    min_fragment: if rng.below(5) == 0 { none } else { rng.below(capacity + 2) },
  }

  items = List.filled_by(rng.below(12), _ => {
    size = if rng.below(6) == 0 { 0 } else { rng.below(capacity * (1 + rng.below(3))) }
    splits = random_splits(edit rng, size, largest_step: capacity, most_points: 40)
    Item { size, stream: rng.below(5), splits }
  })

  Workload { format, items }
}

// The same work, with a few, most or all of its items marked.
pub fn with_urgent_items(work: Workload, seed: Int) -> Workload {
  var rng = random.new(~u64.wrap(seed))
  in_five = 1 + rng.below(5)
  Workload {
    ..work,
    items: work.items.map(item => Item { ..item, is_urgent: rng.below(5) < in_five }),
  }
}

fn random_item(edit rng: random.Rng) -> Item {
  size = rng.below(if rng.below(2) == 0 { 12 } else { 45 })
  splits = random_splits(edit rng, size, largest_step: 9, most_points: 13)
  Item { size, stream: rng.below(3), splits }
}

fn random_splits(edit rng: random.Rng, size: Size, largest_step: Int, most_points: Int) -> Splits {
  match rng.below(5) {
    0 => :nowhere
    1 => :anywhere
    2 => :multiples_of(1 + rng.below(largest_step))
    else => :at(List.filled_by(rng.below(most_points + 1), _ => rng.below(size + 1)))
  }
}

// Random inputs that are small enough for the model, and crowded enough that most need decisions.
import framefill { Format, Item, Splits }
import random

pub data Workload { format: Format, items: List<Item> }

pub fn workload(seed: Int) -> Workload {
  var rng = random.new(u64(seed))
  format = Format {
    capacity: 1 + rng.below(30),
    header_size: rng.below(5),
    alignment: if rng.below(2) == 0 { 1 } else { 1 + rng.below(5) },
    min_fragment: if rng.below(5) == 0 { none } else { rng.below(14) },
  }

  Workload { format, items: List.filled_by(rng.below(9), _ => random_item(edit rng)) }
}

fn random_item(edit rng: random.Rng) -> Item {
  size = rng.below(if rng.below(2) == 0 { 12 } else { 45 })
  splits: Splits = match rng.below(5) {
    0 => :nowhere
    1 => :anywhere
    2 => :multiples_of(1 + rng.below(9))
    else => :at(List.filled_by(rng.below(14), _ => rng.below(size + 1)))
  }

  Item { size, stream: rng.below(3), splits }
}

// Sizes that are far too large for the model.
import framefill { Format, Item, pack_what_fits }
import random

test "any format plans items of a few frames each" (format: Format, drawn: [Item; 4]) {
  // A larger item is legal, but its plan could have more pieces than memory holds.
  largest = min(4 * max(format.max_payload(), 1), Size.largest())
  items = drawn.map(item => {
    size = min(item.size, largest)
    if item.splits is :at(points) {
      Item { ..item, size, splits: :at(points.filter(point => point <= size)) }
    } else {
      Item { ..item, size }
    }
  })

  (plan, misfits) = pack_what_fits(format, items)
  left_out = misfits.sum(misfit => items[misfit.item].size)
  expect plan.usage.payload + left_out == items.sum(item => item.size)
}

fn with_points_listed(item: Item) -> Item {
  :multiples_of(step) = item.splits else return item
  Item { ..item, splits: :at(List.filled_by(item.size / step, at => (at + 1) * step)) }
}

test "a step gives the same plan as a list of its multiples, at any scale" {
  for seed in 0..3000 {
    var rng = random.new(u64(seed))
    scale = 1 << (6 + rng.below(44))
    format = Format {
      capacity: scale + rng.below(scale),
      header_size: rng.below(scale / 8),
      alignment: 1 + rng.below(scale / 8),
      min_fragment: rng.below(scale),
    }

    items = List.filled_by(6, _ => {
      step = scale / 32 + rng.below(scale >> rng.below(5))
      Item { size: rng.below(8 * scale), stream: rng.below(2), splits: :multiples_of(step) }
    })

    expect pack_what_fits(format, items) == pack_what_fits(format, items.map(with_points_listed))
  }
}

import framefill { Format, Item, pack_what_fits }
import ./model { Span }
import ./workloads { wide_workload, with_urgent_items, workload }

fn expect_same_as_model(format: Format, items: [Item]) {
  (plan, misfits) = pack_what_fits(format, items)
  spans = plan.frames.map(frame => {
    frame.pieces.map(piece => Span { item: piece.item, start: piece.start, end: piece.end })
  })

  expect spans == model.plan(format, items)
  for index, item in items {
    expect misfits.any(misfit => misfit.item == index) == not model.can_fit(format, item)
  }

  var stretches = List<Span>()
  for index, item in items {
    if model.first_misfit(format, index, item) is some(stretch) { stretches.push(stretch) }
  }

  expect misfits.map(misfit => Span { item: misfit.item, start: misfit.start, end: misfit.end })
    == stretches
}

test "random workloads get the model's plan" {
  set_time_limit(120s)
  for seed in 0..20_000 {
    work = workload(seed)
    expect_same_as_model(work.format, work.items)
  }
}

test "random workloads with urgent items get the model's plan" {
  set_time_limit(120s)
  for seed in 0..10_000 {
    work = with_urgent_items(workload(seed), seed)
    expect_same_as_model(work.format, work.items)
  }
}

// The seed is generated, so `stet test --for` keeps trying new ones.
test "workloads with larger frames, headers and steps get the model's plan" (seed: Int) {
  set_time_limit(120s)
  work = wide_workload(seed)
  expect_same_as_model(work.format, work.items)
}

test "many streams get the model's plan" {
  set_time_limit(120s)
  for seed in 0..200 {
    var items = List<Item>()
    for batch in 0..15 {
      for item in workload(1000 * seed + batch).items {
        items.push(Item { ..item, stream: item.stream + 2 * batch })
      }
    }

    expect_same_as_model(workload(seed).format, items)
  }
}

test "every small item with a step gets the model's cuts, after every size of gap" {
  set_time_limit(120s)
  capacity = each(1..=9)
  format = Format { capacity, header_size: 0, min_fragment: each(1..=capacity + 1) }
  for step in 1..=5 {
    for size in 0..=22 {
      for used in 0..capacity {
        // The last item shows whether the gap after the split one was measured right.
        items = [Item { size: used }, Item { size, splits: :multiples_of(step) }, Item { size: 1 }]
        expect_same_as_model(format, items)
      }
    }
  }
}

test "every set of points in a small item gets the model's cuts" {
  set_time_limit(120s)
  capacity = each(2..=6)
  format = Format { capacity, header_size: 0, min_fragment: each(2..=capacity + 1) }
  for chosen in 0..1 << 9 {
    var points = List<Size>()
    for point in 1..10 {
      if ((chosen >> (point - 1)) & 1) == 1 { points.push(point) }
    }

    for used in 0..capacity {
      expect_same_as_model(format, [Item { size: used }, Item { size: 10, splits: :at(points) }])
    }
  }
}

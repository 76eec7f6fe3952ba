// Adds and takes in any order.
import framefill { Format, Frame, Item, Overfull, Piece, Queue, Usage, pack }
import random
import ./helpers { waiting }
import ./model { Sheet, Span }
import ./workloads { Workload, wide_workload, with_urgent_items, workload }

// Several workloads' items in one format, so that the queue grows and shrinks a few times.
fn long_workload(seed: Int) -> Workload {
  items = List.filled_by(6, batch => workload(100 * seed + batch).items).flat_map(batch => batch)
  Workload { format: workload(seed).format, items }
}

fn lay_out(format: Format, sheet: Sheet) -> Frame {
  var pieces = List<Piece>(), offset = model.first_offset(format, sheet.used)
  var payload = 0, padding = offset - sheet.used
  for span in sheet.spans {
    size = span.end - span.start
    pieces.push(Piece { item: span.item, start: span.start, end: span.end, offset })
    offset += model.padded_size(format, size)
    payload += size
    padding += model.padded_size(format, size) - format.header_size - size
  }

  headers = pieces.size * format.header_size
  Frame { pieces, usage: Usage { payload, headers, padding, unused: format.capacity - offset } }
}

fn expect_same_take(
  work: Workload,
  edit queue: Queue,
  edit rests: List<Span>,
  edit rng: random.Rng,
) {
  capacity = work.format.capacity
  (most, will_top_up) = (rng.below(1 + rng.below(7)), rng.below(3) == 0)
  used: Size? = if rng.below(3) == 0 { none } else { rng.below(capacity + 2) }
  if used == capacity + 1 {
    expect queue.take(most, used, will_top_up) fails Overfull { .. }
    return
  }

  batch = queue.take(most, used, will_top_up)
  sheets = model.take_frames(work.format, work.items, edit rests, most, used, will_top_up)
  expect batch.plan.frames == sheets.map(sheet => lay_out(work.format, sheet))
  expect batch.is_topped_up == sheets.any(sheet => sheet.is_topped_up)
}

fn expect_same_as_model(work: Workload, seed: Int) {
  var rng = random.new(u64.wrap(seed)), queue = Queue(work.format), rests = List<Span>(), number = 0
  adds_in_ten = 3 + rng.below(7)
  while number < work.items.size or not rests.is_empty() {
    if number < work.items.size and rng.below(10) < adds_in_ten {
      item = work.items[number]
      if model.can_fit(work.format, item) {
        expect queue.add(item) == number
        rests.push(Span { item: number, start: 0, end: item.size })
      } else {
        expect queue.add(item) fails :never_fit([misfit])
          and model.first_misfit(work.format, number, item)
            == Span { item: misfit.item, start: misfit.start, end: misfit.end }
      }

      number += 1
    } else {
      expect_same_take(work, edit queue, edit rests, edit rng)
    }

    expect waiting(queue) == (rests.size, rests.sum(rest => rest.end - rest.start))
  }
}

test "any mix of adds and takes gets the model's frames and counts" {
  set_time_limit(120s)
  for seed in 0..2000 { expect_same_as_model(long_workload(seed), seed) }
}

test "adds and takes with larger frames, headers and steps get the model's frames" (
  seed: Int,
  calls: Int,
) {
  set_time_limit(120s)
  expect_same_as_model(wide_workload(seed), calls)
}

test "adds and takes with urgent items get the model's frames" {
  set_time_limit(120s)
  for seed in 0..2000 {
    var work = with_urgent_items(long_workload(seed), seed)

    // With many streams, fewer of the urgent items wait behind their own.
    if seed % 2 == 0 {
      for number, edit item in work.items { item.stream += 3 * (number % 7) }
    }

    expect_same_as_model(work, seed)
  }
}

test "adds and takes with urgent items in larger frames get the model's frames" (
  seed: Int,
  calls: Int,
) {
  set_time_limit(120s)
  expect_same_as_model(with_urgent_items(wide_workload(seed), seed), calls)
}

// It needs no model: the pages are put together as a log would, and read back.
test "one stream that's always topped up fills as many frames as at once, with its bytes in order" {
  set_time_limit(120s)
  for seed in 0..3000 {
    work = long_workload(seed)
    format = work.format
    items =
      work.items.filter(item => model.can_fit(format, item)).map(item => Item { ..item, stream: 0 })

    var rng = random.new(u64(seed)), queue = Queue(format), added = 0
    var pages = List<List<Piece>>(), used: Size? = none
    while added < items.size or queue.waiting_items() > 0 {
      if added < items.size and rng.below(2) == 0 {
        queue.add(items[added])
        added += 1
        continue
      }

      batch = queue.take(rng.below(4), used, will_top_up: true)
      for at, frame in batch.plan.frames {
        if at > 0 or not batch.is_topped_up { pages.push([]) }
        pages[pages.size - 1].extend(frame.pieces)
        used = format.capacity - frame.usage.unused
      }
    }

    expect pages.size == pack(format, items).frames.size
    expect_read_back(format, items, pages)
  }
}

fn expect_read_back(format: Format, items: [Item], pages: [List<Piece>]) {
  var item = 0, start = 0
  for page in pages {
    var offset = 0
    for piece in page {
      expect (piece.item, piece.start, piece.offset) == (item, start, offset)
      offset += model.padded_size(format, piece.size())
      (item, start) = if piece.end == items[item].size { (item + 1, 0) } else { (item, piece.end) }
    }

    expect offset <= format.capacity
  }

  expect item == items.size
}

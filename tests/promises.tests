// What a caller relies on, tested without any knowledge of how pieces are chosen.
import framefill { Format, Frame, Item, Piece, Plan, Usage, pack_what_fits }
import ./model
import ./workloads { workload }

type Cell = unused | header | padding | payload(Int, Int)

// Writes a frame a byte at a time. A byte of payload holds its item and its position in the item.
fn write(format: Format, frame: Frame) -> List<Cell> {
  var cells = List.filled(format.capacity, Cell.unused), written = 0
  for piece in frame.pieces {
    var bytes = List.filled(format.header_size, Cell.header)
    for at in piece.start..piece.end { bytes.push(:payload(piece.item, at)) }
    while bytes.size % format.alignment != 0 { bytes.push(:padding) }

    expect piece.offset % format.alignment == 0
    expect piece.offset == written
    written += bytes.size
    for at, cell in bytes {
      expect cells.get(piece.offset + at) == :unused
      cells[piece.offset + at] = cell
    }
  }

  cells
}

fn usage_of(cells: [Cell]) -> Usage {
  Usage {
    payload: cells.count(cell => cell is :payload(_, _)),
    headers: cells.count(cell => cell is :header),
    padding: cells.count(cell => cell is :padding),
    unused: cells.count(cell => cell is :unused),
  }
}

fn pieces_of(plan: Plan, item: Int) -> List<Piece> {
  plan.frames.flat_map(frame => frame.pieces.filter(piece => piece.item == item))
}

test "a receiver gets each stream's bytes once and in order, and every byte is counted" {
  for seed in 0..5000 {
    work = workload(seed)
    (plan, misfits) = pack_what_fits(work.format, work.items)
    var wire = List<Cell>()
    for frame in plan.frames {
      cells = write(work.format, frame)
      expect not frame.pieces.is_empty() and frame.usage == usage_of(cells)
      wire.extend(cells)
    }

    expect plan.usage == usage_of(wire)
    for stream in 0..3 {
      var sent = List<Cell>()
      for index, item in work.items {
        if item.stream != stream or misfits.any(misfit => misfit.item == index) { continue }
        for at in 0..item.size { sent.push(:payload(index, at)) }
      }

      received =
        wire.filter(cell => cell is :payload(item, _) and work.items[item].stream == stream)
      expect received == sent
    }
  }
}

test "an item is split only at its points, with the fewest small fragments that those allow" {
  for seed in 0..5000 {
    work = workload(seed)
    (plan, _) = pack_what_fits(work.format, work.items)
    for index, item in work.items {
      pieces = pieces_of(plan, index)
      expect pieces.all(piece => model.may_end_at(item, piece.end))
      if pieces.size > 1 {
        small = pieces.count(piece => model.is_small(work.format, piece.size()))
        expect model.fewest_small(work.format, item)[0] == small
      }
    }
  }
}

// Tries every way to send one stream with no small fragment. A state is the number of frames so
// far and the bytes used in the last, and the least state is the best one to go on from.
fn fewest_frames(format: Format, items: [Item]) -> Int? {
  var state = (1, 0)
  for item in items {
    // The best state once a piece has ended at each byte.
    var best = List.filled<(Int, Int)?>(item.size + 1, none)
    for start in 0..max(item.size, 1) {
      (frames, used) = if start == 0 { state } else { best[start] else continue }
      for end in model.possible_ends(format, item, start) {
        if end - start < item.size and model.is_small(format, end - start) { continue }
        size = model.padded_size(format, end - start)
        next = if used + size <= format.capacity {
          (frames, used + size)
        } else {
          (frames + 1, size)
        }

        if best[end] is some(known) and known <= next { continue }
        best[end] = next
      }
    }

    state = try best[item.size]
  }

  state.0
}

test "one stream gets the fewest frames possible, if it needs no small fragment" {
  var compared = 0
  for seed in 0..10_000 {
    work = workload(seed)
    items = work.items
      .filter(item => fewest_frames(work.format, [item]) is not none)
      .map(item => Item { ..item, stream: 0 })
    if items.size < 2 { continue }

    (plan, _) = pack_what_fits(work.format, items)
    expect fewest_frames(work.format, items) == plan.frames.size
    compared += 1
  }

  expect compared > 3000
}

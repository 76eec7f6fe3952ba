// A slow, plain planner, which tries every byte of every item. It calls none of the package's code.
import framefill { Format, Item }

pub data Span { item: Int, start: Int, end: Int }

pub fn padded_size(format: Format, payload: Int) -> Int {
  var size = format.header_size + payload
  while size % format.alignment != 0 { size += 1 }
  size
}

pub fn may_end_at(item: Item, point: Int) -> Bool {
  point == item.size or match item.splits {
    :nowhere => false
    :anywhere => true
    :multiples_of(step) => point % step == 0
    :at(points) => points.has(point)
  }
}

pub fn is_small(format: Format, length: Int) -> Bool {
  length < (format.min_fragment else format.header_size)
}

// Where a piece from start could end, if it had a frame to itself.
pub fn possible_ends(format: Format, item: Item, start: Int) -> List<Int> {
  var ends = List<Int>()
  for end in min(start + 1, item.size)..=item.size {
    if may_end_at(item, end) and padded_size(format, end - start) <= format.capacity {
      ends.push(end)
    }
  }

  ends
}

// For each byte of an item, the fewest small pieces that could carry it from there on, if any can.
pub fn fewest_small(format: Format, item: Item) -> List<Int?> {
  var fewest = List.filled<Int?>(item.size + 1, none)
  fewest[item.size] = 0
  for start in reverse 0..item.size {
    fewest[start] = possible_ends(format, item, start)
      .filter_map(end => fewest[end].map(later => later + Int(is_small(format, end - start))))
      .min()
  }

  fewest
}

pub fn can_fit(format: Format, item: Item) -> Bool {
  padded_size(format, 0) <= format.capacity and fewest_small(format, item)[0] is not none
}

// The first stretch between two neighboring places to split that's too long for a frame.
pub fn first_misfit(format: Format, index: Int, item: Item) -> Span? {
  var start = 0
  for end in min(1, item.size)..=item.size {
    if not may_end_at(item, end) { continue }
    if padded_size(format, end - start) > format.capacity {
      return Span { item: index, start, end }
    }

    start = end
  }

  none
}

// The ends that cost no needless small fragment. If they're all small, only the last is allowed.
pub fn allowed_ends(format: Format, item: Item, start: Int) -> List<Int> {
  if item.size == 0 { return [0] }

  fewest = fewest_small(format, item)
  best = possible_ends(format, item, start).filter(end => {
    fewest[end].map(later => later + Int(is_small(format, end - start))) == fewest[start]
  })

  useful = best.filter(end => not is_small(format, end - start))
  if useful.is_empty() { best.last_items(1) } else { useful }
}

// A frame whose first bytes may have been used by an earlier take.
pub data Sheet { used: Int = 0, is_topped_up: Bool = false, spans: List<Span> = [] }

pub fn first_offset(format: Format, used: Int) -> Int {
  var offset = used
  while offset % format.alignment != 0 { offset += 1 }
  offset
}

fn fits(format: Format, frame: Sheet, span: Span) -> Bool {
  filled = frame.spans.sum(other => padded_size(format, other.end - other.start))
  first_offset(format, frame.used) + filled + padded_size(format, span.end - span.start)
    <= format.capacity
}

fn longest_fitting(format: Format, items: [Item], frame: Sheet, rest: Span) -> Span? {
  allowed_ends(format, items[rest.item], rest.start)
    .map(end => Span { ..rest, end })
    .last_where(span => fits(format, frame, span))
}

// The earliest of these that can finish in the gap, or else the earliest that can be split there.
fn fill_gap(format: Format, items: [Item], frame: Sheet, offered: [Span]) -> Span? {
  if offered.first_where(rest => fits(format, frame, rest)) is some(rest) { return rest }
  offered.filter_map(rest => longest_fitting(format, items, frame, rest)).first()
}

fn next_span(format: Format, items: [Item], frame: Sheet, waiting: [Span]) -> Span? {
  heads = waiting.filter(rest => {
    stream = items[rest.item].stream
    not waiting.any(other => other.item < rest.item and items[other.item].stream == stream)
  })

  urgent = heads.filter(rest => items[rest.item].is_urgent)
  ordinary = heads.filter(rest => not items[rest.item].is_urgent)
  earliest = try (urgent.first() else waiting.first())
  if frame.spans.is_empty() and longest_fitting(format, items, frame, earliest) is some(span) {
    return span
  }

  fill_gap(format, items, frame, urgent) else fill_gap(format, items, frame, ordinary)
}

// Joins a fragment to its item's next one if that one's frame has room, and says whether it did.
fn join_forward(format: Format, edit frames: [Sheet], from: Int, span: Span) -> Bool {
  for edit frame in frames[from + 1..] {
    at = frame.spans.find_where(next => next.item == span.item) else continue
    joined = Span { ..span, end: frame.spans[at].end }
    others = Sheet { ..frame, spans: frame.spans.filter(other => other.item != span.item) }
    if not fits(format, others, joined) { return false }
    frame.spans[at] = joined
    return true
  }

  false
}

fn fill(format: Format, items: [Item], edit waiting: List<Span>, take frame: Sheet) -> Sheet {
  while next_span(format, items, frame, waiting) is some(span) {
    frame.spans.push(span)
    waiting.retain(rest => rest != span)
    for edit rest in waiting {
      if rest.item == span.item { rest.start = span.end }
    }
  }

  frame
}

// One take from a queue, in which the rest of each unfinished item is waiting.
pub fn take_frames(
  format: Format,
  items: [Item],
  edit waiting: List<Span>,
  most: Int,
  used: Size? = none,
  will_top_up: Bool = false,
) -> List<Sheet> {
  var frames = List<Sheet>()
  if used is some(bytes) {
    frames.push(fill(format, items, edit waiting, Sheet { used: bytes, is_topped_up: true }))
  }

  for _ in 0..most {
    if waiting.is_empty() { break }
    frames.push(fill(format, items, edit waiting, Sheet {}))
  }

  if not will_top_up {
    for at in reverse 0..frames.size {
      for span in copy frames[at].spans {
        if join_forward(format, edit frames, at, span) {
          frames[at].spans.retain(other => other != span)
        }
      }
    }
  }

  frames.filter(frame => not (frame.is_topped_up and frame.spans.is_empty()))
}

pub fn plan(format: Format, items: [Item]) -> List<List<Span>> {
  var waiting = List<Span>()
  for index, item in items {
    if can_fit(format, item) { waiting.push(Span { item: index, start: 0, end: item.size }) }
  }

  take_frames(format, items, edit waiting, Int.max_value()).map(frame => frame.spans)
}

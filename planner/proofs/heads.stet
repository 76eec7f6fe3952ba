// The terms in which heads.stet says which items may be sent next, and what room they need.
part of heads

// This item isn't finished, and the earlier ones of its stream are.
pub spec fn Heads.has(self, index: Int) -> Bool { is_head(@streams, @finished, index) }

pub spec fn is_head(streams: [Int], finished: [Bool], index: Int) -> Bool {
  0 <= index < streams.size == finished.size
    and not finished[index]
    and every earlier in 0..index { streams[earlier] != streams[index] or finished[earlier] }
}

// The least room in which an item would be chosen.
pub spec fn Heads.need(self, index: Int) -> Int { @chooser.need(index) }

// The item is finished or its cutter can go on, and it's only chosen for a room that it can use.
pub spec fn Heads.is_up_to_date(
  self,
  index: Int,
  cutter: Cutter,
  items: [Item],
  limits: Limits,
) -> Bool {
  0 <= index < @finished.size
    and (@finished[index] or cutter.suits(items, limits))
    and if @has(index) {
      cutter.accepts(items, limits, @need(index)) and @need(index) <= limits.max_payload
    }
}

pub spec fn Heads.is_sound(self) -> Bool {
  @streams.size == @finished.size <= @slots()
    and are_links(@next_in_stream, @streams)
    and finish_in_order(@streams, @finished)
    and @urgent_copy_is_right(@finished.size)
    and every index in 0..@slots() {
      if @has(index) { @chooser.is_present(index) } else { @chooser.is_absent(index) }
    }
}

// The urgent items are among the first so many, and both copies of their needs are the same.
spec fn Heads.urgent_copy_is_right(self, count: Int) -> Bool {
  if @urgent is some(urgent) {
    every place, index in urgent.indexes {
      index < count <= @slots() and urgent.chooser.needs_at(place) == @chooser.needs_at(index)
    }
  } else {
    true
  }
}

// Each link leads to the next item of the same stream.
spec fn are_links(links: [Size?], streams: [Int]) -> Bool {
  links.size == streams.size and every index, link in links {
    (if link is some(next) {
      index < next < streams.size and streams[next] == streams[index]
    })
      and every between in index + 1..(link else streams.size) {
        streams[between] != streams[index]
      }
  }
}

// The map has the last item of each stream.
pub spec fn are_latest(latest: Map<Int, Size>, streams: [Int]) -> Bool {
  (every stream, last in latest { last < streams.size and streams[last] == stream })
    and every index, stream in streams { latest.get(stream) is some(last) and index <= last }
}

pub spec fn Heads.slots(self) -> Int { @chooser.slots() }

spec fn finish_in_order(streams: [Int], finished: [Bool]) -> Bool {
  streams.size == finished.size and every index in 0..streams.size {
    every earlier in 0..index {
      if finished[index] and streams[earlier] == streams[index] { finished[earlier] }
    }
  }
}

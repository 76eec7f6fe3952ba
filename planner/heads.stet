// Keeps track of which items may be sent next, and finds one for a gap.
import ../framefill { Item, largest_size }
import ./chooser { Chooser }
import ./cutter { Cutter, Limits }
import ./urgent { Urgent }

part proofs/heads

// The first unfinished item of each stream, by its cutter's index. No other item can be chosen,
// even if it's urgent, which is what keeps each stream in order.
pub type Heads {
  chooser: Chooser,
  // The urgent items are in here too. It's made for the first one, so that others don't pay for it.
  urgent: Urgent?,
  next_in_stream: List<Size?>,
  pub readonly streams: ProofOnly<List<Int>>,
  pub readonly finished: List<Bool>,
  pub readonly unfinished: Size,
}
  claim @unfinished == @finished.count(is_finished => not is_finished)

// It has no items yet, and room for at least this many.
pub fn Heads.with_slots(slots: Size) -> Heads {
  claim result.is_sound() and result.slots() >= slots and result.finished.size == 0

  var heads = Heads {
    chooser: Chooser(slots),
    urgent: none,
    next_in_stream: [],
    streams: proof_only([]),
    finished: [],
    unfinished: 0,
  }

  heads.next_in_stream.reserve(slots)
  heads.finished.reserve(slots)
  heads
}

pub fn Heads.new(cutters: [Cutter], items: [Item], limits: Limits) -> Heads {
  proved require every cutter in cutters { cutter.suits(items, limits) }
  claim result.is_sound()
  claim every at, cutter in cutters { result.is_up_to_date(at, cutter, items, limits) }
  claim result.streams == cutters.map(cutter => cutter.stream)
  claim every is_finished in result.finished { not is_finished }

  var heads = Heads.with_slots(cutters.size), latest = Map<Int, Size>()
  for index, cutter in cutters {
    invariant heads.streams.size == index

    invariant every done in 0..index { heads.is_up_to_date(done, cutters[done], items, limits) }

    heads.push(cutter, items[cutter.item].is_urgent, edit latest)
  }

  heads
}

pub fn Heads.is_full(self) -> Bool {
  claim result == (@finished.size == @slots())

  @finished.size == @chooser.size()
}

pub fn Heads.is_urgent(self, index: Size) -> Bool { @urgent is some(urgent) and urgent.has(index) }

// Adds an item after all the others. `latest` has the last item of each stream, and is kept by the
// caller, since it's of no use once there are no more to add.
pub fn Heads.push(edit self, cutter: Cutter, is_urgent: Bool, edit latest: Map<Int, Size>) {
  proved require @is_sound() and @finished.size < @slots() and are_latest(latest, @streams)
  claim @is_sound() and @slots() == (old self).slots() and are_latest(latest, @streams)
  claim @streams == old @streams + [cutter.stream] and @finished == old @finished + [false]
  claim every at in 0..old @finished.size {
    @has(at) == (old self).has(at) and @need(at) == (old self).need(at)
  }

  claim if @has(old @finished.size) {
    @need(old @finished.size) == min(cutter.rest(), cutter.least_room)
  }

  index = @finished.size
  var is_next = true
  if latest.put(cutter.stream, index) is some(previous) {
    @next_in_stream[previous] = index
    is_next = @finished[previous]
  }

  if is_urgent {
    if @urgent is none { @urgent = Urgent() }
    if edit @urgent is some(urgent) { urgent.push(index) }
  }

  if is_next { @set_needs(index, cutter) }
  @next_in_stream.push(none)
  @streams = proof_only(@streams + [cutter.stream])
  @finished.push(false)
  @unfinished += 1
}

// The earliest urgent item that may be sent, or else the earliest item.
fn Heads.first_in_line(self) -> Size? {
  proved require @is_sound()
  claim if result is some(index) {
    @has(index)
  } else {
    every is_finished in @finished { is_finished }
  }

  claim every index in 0..@finished.size {
    if @is_urgent(index) and @has(index) { result is some(chosen) and @is_urgent(chosen) }
  }

  @urgent?.earliest() else @chooser.earliest()
}

// The item that starts a frame. In a new frame that's always the first in line, but a partly
// filled one may have too little room for it.
pub fn Heads.first_for(self, room: Int) -> Size? {
  proved require @is_sound() and room <= largest_size
  claim if result is some(index) {
    @has(index) and @need(index) <= room
  } else {
    @unfinished == 0 or any index in 0..@finished.size { @has(index) and @need(index) > room }
  }

  index = try @first_in_line()
  if @chooser.fits(index, room) { index } else { @best_for(room) }
}

// The item that gets a gap. The urgent items have the first offer.
pub fn Heads.best_for(self, room: Int) -> Size? {
  proved require @is_sound() and room <= largest_size
  claim if result is some(index) { @has(index) and @need(index) <= room }
  claim every index in 0..@finished.size {
    if @is_urgent(index) and 0 <= @need(index) <= room {
      result is some(chosen) and @is_urgent(chosen)
    }
  }

  if room < 0 { return none }
  @urgent?.best_for(room) else @chooser.best_for(room)
}

// Notes what an item needs now that a piece has been cut from it.
pub fn Heads.update(
  edit self,
  index: Size,
  cutters: [Cutter],
  items: ProofOnly<[Item]>,
  limits: Limits,
) {
  proved require @is_sound()
    and @has(index)
    and cutters.size == @finished.size
    and cutters[index].suits(items, limits)
  proved require every at, cutter in cutters {
    at == index or @is_up_to_date(at, cutter, items, limits)
  }

  claim @is_sound() and @streams == old @streams and @finished == old @finished
  claim every at, cutter in cutters { @is_up_to_date(at, cutter, items, limits) }

  @set_needs(index, cutters[index])
}

pub fn Heads.finish(
  edit self,
  index: Size,
  cutters: [Cutter],
  items: ProofOnly<[Item]>,
  limits: Limits,
) {
  proved require @is_sound() and @has(index) and cutters.size == @finished.size
  proved require every at, cutter in cutters {
    at == index or @is_up_to_date(at, cutter, items, limits)
  }

  claim @is_sound() and @streams == old @streams
  claim @finished == (old @finished).with_item_at(index, true)
  claim every at, cutter in cutters { @is_up_to_date(at, cutter, items, limits) }

  // With the next item in first, the trees usually change only near their leaves.
  if @next_in_stream[index] is some(next) { @set_needs(next, cutters[next]) }
  @chooser.remove(index)
  if edit @urgent is some(urgent) { urgent.remove(index) }
  @finished[index] = true
  @unfinished -= 1
}

// With the urgent copy to update, it would otherwise be left as a call in the hottest loops.
inline fn Heads.set_needs(edit self, index: Size, cutter: Cutter) {
  proved require index < @slots()

  @chooser.put(index, cutter.rest(), cutter.least_room)
  if edit @urgent is some(urgent) { urgent.put(index, cutter.rest(), cutter.least_room) }
}

// Decides which piece goes next.
//
// Each frame starts with the earliest item that isn't finished, so a large item isn't held up by a
// flow of small ones. The gap after it goes to whichever streams can use it.
import ../framefill { Format, Item }
import ./cutter { Cutter, Limits }
import ./draft { Draft }
import ./needs { Needs }

pub fn fill_frames(
  format: Format,
  items: ProofOnly<[Item]>,
  take cutters: List<Cutter>,
) -> List<Draft> {
  proved require every cutter in cutters { cutter.suits(items) }
  claim every draft in result { draft.suits(format, items) }

  limits = Limits.of(format)
  var drafts = List<Draft>(), heads = Heads(cutters, limits)
  while heads.earliest() is some(earliest) {
    invariant every cutter in cutters { cutter.suits(items) }

    var draft = Draft(format), next: Size? = earliest
    while next is some(index) {
      invariant every each_cutter in cutters { each_cutter.suits(items) }
      invariant draft.suits(format, items)

      edit cutter = cutters[index]
      draft.add(cutter.cut(limits, draft.room()) else panic("a cutter refused its least room"))
      if cutter.rest() > 0 {
        heads.offer(index, cutter, limits)
      } else {
        heads.finish(index, cutters, limits)
      }

      next = heads.best_for(draft.room())
    }

    drafts.push(draft)
  }

  drafts
}

// The first unfinished item of each stream, by its cutter's index. No other item can be chosen,
// which is what keeps each stream in order.
type Heads {
  // The room that each needs for all that it has left, and for its shortest piece.
  whole: Needs,
  partial: Needs,
  next_in_stream: List<Size?>,
}

fn Heads.new(cutters: [Cutter], limits: Limits) -> Heads {
  var heads = Heads {
    whole: Needs(cutters.size),
    partial: Needs(cutters.size),
    next_in_stream: List.filled<Size?>(cutters.size, none),
  }

  var latest = Map<Int, Size>()
  for index, cutter in cutters {
    match latest.put(cutter.stream, index) {
      some(previous) => heads.next_in_stream[previous] = index
      none => heads.offer(index, cutter, limits)
    }
  }

  heads
}

fn Heads.earliest(self) -> Size? { @whole.first_within(Size.largest()) }

// Finishing an item costs no extra header, so that comes before splitting one.
fn Heads.best_for(self, room: Int) -> Size? {
  if room < 0 { return none }
  @whole.first_within(room) else @partial.first_within(room)
}

fn Heads.offer(edit self, index: Size, cutter: Cutter, limits: Limits) {
  @whole.put(index, cutter.rest())
  @partial.put(index, cutter.least_room(limits))
}

fn Heads.finish(edit self, index: Size, cutters: [Cutter], limits: Limits) {
  // With the next item in first, the trees usually change only near their leaves.
  if @next_in_stream[index] is some(next) { @offer(next, cutters[next], limits) }
  @whole.remove(index)
  @partial.remove(index)
}

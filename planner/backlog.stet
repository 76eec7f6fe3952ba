// The items that are waiting in a queue.
import ../framefill { Format, Item }
import ./cutter { Cutter, Limits }
import ./draft { Draft }
import ./heads { Heads }
import ./rejoin
import ./schedule

// The cutters are in the order that their items were added. A finished one keeps its slot until
// the slots are next rebuilt, so that the others needn't move each time.
pub type Backlog { cutters: List<Cutter>, heads: Heads, latest: Map<Int, Size> }

pub fn Backlog.new(slots: Size = 0) -> Backlog {
  Backlog { cutters: [], heads: Heads.with_slots(slots), latest: Map() }
}

pub fn Backlog.unfinished(self) -> Size { @heads.unfinished }

pub fn Backlog.add(edit self, take added: Cutter) {
  if @heads.is_full() { @rebuild() }
  @push(added)
}

fn Backlog.push(edit self, take added: Cutter) {
  @heads.push(added, edit @latest)
  @cutters.push(added)
}

// Fills the frames of one take. If some bytes are used, the first draft tops up their frame, and
// may be empty.
pub fn Backlog.take(
  edit self,
  format: Format,
  items: ProofOnly<[Item]>,
  earlier: ProofOnly<[Draft]>,
  most_frames: Size,
  used: Size?,
  will_top_up: Bool,
) -> List<Draft> {
  wanted = min(most_frames, Int.max_value() / format.capacity)
  var drafts = List<Draft>(), allowed = wanted
  if used is some(bytes) {
    limits = Limits.of(format)
    drafts.push(
      schedule.fill_frame(format, items, limits, earlier, edit @cutters, edit @heads, bytes)
    )
    if not drafts[0].parts.is_empty() {
      allowed = min(wanted, (Int.max_value() - (format.capacity - bytes)) / format.capacity)
    }
  }

  count = drafts.size + allowed
  @fill_frames(format, items, earlier, edit drafts, count)
  if will_top_up { return drafts }

  // The topped-up frame's bytes can cost a new frame, but not if undoing splits then empties it.
  // Only a take of about 2^63 bytes gets here, so it can afford to try that on a copy.
  if allowed < wanted and drafts.size == count {
    var trial = copy self, longer = copy drafts
    trial.fill_frames(format, items, earlier, edit longer, count + 1)
    joined = rejoin.undo_needless_splits(format, items, longer)
    if joined[0].parts.is_empty() {
      self = trial
      return joined
    }
  }

  rejoin.undo_needless_splits(format, items, drafts)
}

// Fills new frames until there are this many drafts, or nothing is left.
fn Backlog.fill_frames(
  edit self,
  format: Format,
  items: ProofOnly<[Item]>,
  earlier: ProofOnly<[Draft]>,
  edit drafts: List<Draft>,
  count: Int,
) {
  limits = Limits.of(format)
  while drafts.size < count and @heads.unfinished > 0 {
    before: ProofOnly<[Draft]> = proof_only(earlier + drafts)
    drafts.push(schedule.fill_frame(format, items, limits, before, edit @cutters, edit @heads))
  }
}

// Gives memory back once most of the items are finished. Those pay for the time that it takes.
pub fn Backlog.trim(edit self) {
  if 2 * @heads.unfinished < @cutters.size { @rebuild() }
}

// Drops the finished items, and makes room for as many again as are left.
fn Backlog.rebuild(edit self) {
  fresh = Backlog(2 * @heads.unfinished + 1)
  Backlog { cutters, heads, .. } = take replace(edit self, fresh)
  for at, each in take cutters {
    if not heads.finished[at] { @push(each) }
  }
}

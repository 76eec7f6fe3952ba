// The items that are waiting in a queue.
import ../framefill { Format, Item, most_bytes }
import ./cutter { Cutter, Limits }
import ./draft { Draft }
import ./heads { Heads }
import ./past { Past }
import ./rejoin
import ./schedule
import ./sequence { weight_of }

part proofs/backlog

// The cutters are in the order that their items were added. A finished one keeps its slot until
// the slots are next rebuilt, so that the others needn't move each time.
pub type Backlog { cutters: List<Cutter>, pub readonly heads: Heads, latest: Map<Int, Size> }

// The past kept the rules, and this is what it left waiting.
pub spec fn Backlog.tracks(self, past: Past) -> Bool {
  past.keeps_the_rules() and @agrees_with(past) and account_for(@cutters, past)
}

pub fn Backlog.new(slots: Size = 0) -> Backlog {
  var cutters = List<Cutter>()
  cutters.reserve(slots)
  Backlog { cutters, heads: Heads.with_slots(slots), latest: Map() }
}

pub fn Backlog.unfinished(self) -> Size { @heads.unfinished }

// Accepts the item that was offered last.
pub fn Backlog.add(edit self, take added: Cutter, is_urgent: Bool, past: ProofOnly<Past>) {
  proved require @tracks(past)
    and added.item == past.items.size - 1
    and not past.accepted[added.item]
  proved require added.start == 0
    and added.suits(past.items, past.limits())
    and past.limits().admit(past.items[added.item])
  claim @tracks(past.accepting(added.item))

  prove weight_of(past.drafts, added.item) == 0
  proof has_weight(past.drafts, added.item)
  prove is_current(added, past)
  if @heads.is_full() { @rebuild(past) }
  @push(added, is_urgent, past)

  prove account_for(@cutters, past.accepting(past.items.size - 1))
}

fn Backlog.push(edit self, take added: Cutter, is_urgent: Bool, past: ProofOnly<Past>) {
  proved require @agrees_with(past) and @cutters.size < @heads.slots()
  proved require is_current(added, past) and every each in @cutters { each.item < added.item }
  claim @agrees_with(past) and identical(@cutters, old @cutters + [added])
  claim @heads.slots() == (old @heads).slots()

  @heads.push(added, is_urgent, edit @latest)
  @cutters.push(added)
}

// They're the drafts of one take, and an Int can count the bytes of those that aren't empty.
pub spec fn make_a_take(format: Format, drafts: [Draft], used: Size?) -> Bool {
  drafts.size >= Int(used is not none)
    and (every at, draft in drafts {
      draft.format == format
        and if at == 0 and used is some(bytes) {
          draft.used == bytes
        } else {
          draft.used == 0 and draft.parts.size > 0
        }
    })
    and (drafts.size - Int(used is not none)) * format.capacity
        + (if used is some(bytes) and drafts[0].parts.size > 0 {
          format.capacity - bytes
        } else {
          0
        })
      <= most_bytes
}

// Fills the frames of one take. If some bytes are used, the first draft tops up their frame, and
// may be empty.
pub fn Backlog.take(
  edit self,
  format: Format,
  past: ProofOnly<Past>,
  most_frames: Size,
  used: Size?,
  will_top_up: Bool,
) -> List<Draft> {
  proved require @tracks(past) and format == past.format
  proved require (used else 0) <= format.capacity - format.capacity % format.alignment
  claim @tracks(past.after(result)) and make_a_take(format, result, used)
  claim result.size - Int(used is not none) <= most_frames
  claim result.size - Int(used is not none) == most_frames
    or @heads.unfinished == 0
    or (result.size + 1) * format.capacity - (used else 0) > most_bytes

  wanted = min(most_frames, most_bytes / format.capacity)
  var drafts = List<Draft>(), allowed = wanted
  if used is some(bytes) {
    drafts.push(@fill_frame(format, past, bytes))
    if not drafts[0].parts.is_empty() {
      allowed = min(wanted, (most_bytes - (format.capacity - bytes)) / format.capacity)
    }
  }

  count = drafts.size + allowed
  @fill_frames(format, past, proof_only(used), edit drafts, count)
  prove (drafts.size - Int(used is not none)) * format.capacity <= allowed * format.capacity
  prove make_a_take(format, drafts, used)
  if will_top_up { return drafts }

  // The topped-up frame's bytes can cost a new frame, but not if undoing splits then empties it.
  // Only a take of about 2^63 bytes gets here, so it can afford to try that on a copy.
  if allowed < wanted and drafts.size == count {
    var trial = copy self, longer = copy drafts
    trial.fill_frames(format, past, proof_only(used), edit longer, count + 1)
    joined = undo_splits(format, proof_only(trial), past, proof_only(used), longer)
    if joined[0].parts.is_empty() {
      prove (joined.size - 1) * format.capacity <= wanted * format.capacity
      self = trial
      return joined
    }
  }

  undo_splits(format, proof_only(self), past, proof_only(used), drafts)
}

// Fills new frames until there are this many drafts, or nothing is left.
fn Backlog.fill_frames(
  edit self,
  format: Format,
  past: ProofOnly<Past>,
  used: ProofOnly<Size?>,
  edit drafts: List<Draft>,
  count: Int,
) {
  proved require @tracks(past.after(drafts)) and carry_on(past, drafts, used)
  proved require format == past.format and drafts.size <= count
  claim @tracks(past.after(drafts)) and carry_on(past, drafts, used)
  claim old drafts.size <= drafts.size <= count and (drafts.size == count or @heads.unfinished == 0)
  claim identical(drafts[..old drafts.size], old drafts)

  while drafts.size < count and @heads.unfinished > 0 {
    // To the slots, the drafts so far are already part of the past.
    invariant @tracks(past.after(drafts))
    invariant carry_on(past, drafts, used)
    decreases count - drafts.size

    drafts.push(@fill_frame(format, proof_only(past.after(drafts)), 0))
  }
}

fn Backlog.fill_frame(edit self, format: Format, past: ProofOnly<Past>, used: Size) -> Draft {
  proved require @tracks(past) and format == past.format
  proved require used <= format.capacity - format.capacity % format.alignment
  claim @tracks(past.after([result])) and result.used == used
  claim every part in result.parts { part.start == weight_of(past.drafts, part.item) }
  claim if used == 0 and old @heads.unfinished > 0 {
    sequence.starts_afresh(past.items, past.limits(), result)
  }

  filled = schedule.fill_frame(
    format,
    proof_only(past.items),
    Limits.of(format),
    proof_only(past.drafts),
    edit @cutters,
    edit @heads,
    used,
  )
  proof sequence.one_more(format, past.items, past.drafts, filled)
  prove every index in 0..past.items.size {
    if cutter.has_one_for(old @cutters, index) {
      cutter.has_one_for(@cutters, index)
    } else {
      sequence.weight_in(filled.parts, index) == 0
    }
  }

  prove account_for(@cutters, past.after([filled]))
  filled
}

fn undo_splits(
  format: Format,
  backlog: ProofOnly<Backlog>,
  past: ProofOnly<Past>,
  used: ProofOnly<Size?>,
  take drafts: List<Draft>,
) -> List<Draft> {
  proved require backlog.tracks(past.after(drafts))
    and carry_on(past, drafts, used)
    and format == past.format
  claim backlog.tracks(past.after(result)) and result.size == old drafts.size
  claim every at, draft in result {
    draft.format == format and rejoin.stands_for(past.items, past.limits(), draft, (old drafts)[at])
  }

  joined =
    rejoin.undo_needless_splits(format, proof_only(past.items), proof_only(past.drafts), drafts)
  proof joining_changes_nothing(backlog, past, old drafts, joined)

  joined
}

// Gives memory back once most of the items are finished. Those pay for the time that it takes.
pub fn Backlog.trim(edit self, past: ProofOnly<Past>) {
  proved require @tracks(past)
  claim @tracks(past) and @heads.unfinished == old @heads.unfinished

  if 2 * @heads.unfinished < @cutters.size { @rebuild(past) }
  proof knows_what_waits(old self, past)
  proof knows_what_waits(self, past)
}

// Drops the finished items, and makes room for as many again as are left.
fn Backlog.rebuild(edit self, past: ProofOnly<Past>) {
  proved require @tracks(past)
  claim @tracks(past) and @cutters.size < @heads.slots()

  spec was = self
  fresh = Backlog(2 * @heads.unfinished + 1)
  Backlog { cutters, heads, .. } = take replace(edit self, fresh)
  for at, each in take cutters {
    invariant @agrees_with(past) and @heads.slots() > heads.unfinished
    invariant @cutters.size == heads.finished[..at].count(is_finished => not is_finished)
    invariant every kept in @cutters {
      past.final_weight(kept.item) > 0
        and every later in at..was.cutters.size { kept.item < was.cutters[later].item }
    }

    invariant every done in 0..at {
      heads.finished[done] or cutter.has_one_for(@cutters, was.cutters[done].item)
    }

    if not heads.finished[at] {
      prove is_current(each, past)
      prove heads.finished[..at].count(is_finished => not is_finished) <= heads.unfinished
      spec before = @cutters
      @push(each, heads.is_urgent(at), past)
      prove @cutters[before.size].item == was.cutters[at].item
    }
  }
}

// The items that are waiting in a queue.
import ../framefill { Format, Item, most_bytes }
import ./cutter { Cutter, Limits }
import ./draft { Draft, aligned_capacity }
import ./heads { Heads }
import ./past { Past, offer_keeps_it_valid }
import ./rejoin
import ./schedule
import ./sequence { weight_of }
import ./takes { Take }

part proofs/backlog

// The cutters are in the order that their items were added. A finished one keeps its slot until
// the slots are next rebuilt, so that the others needn't move each time.
pub type Backlog { cutters: List<Cutter>, pub readonly heads: Heads, latest: Map<Int, Size> }

// The past is valid, and this is what it left waiting.
pub spec fn Backlog.tracks(self, past: Past) -> Bool {
  past.is_valid() and @agrees_with(past) and account_for(@cutters, past)
}

pub fn Backlog.new(slots: Size = 0) -> Backlog {
  var cutters = List<Cutter>()
  cutters.reserve(slots)
  Backlog { cutters, heads: Heads.with_slots(slots), latest: Map() }
}

pub fn Backlog.unfinished(self) -> Size { @heads.unfinished }

// Accepts the item that was offered last.
pub fn Backlog.add(edit self, take added: Cutter, is_urgent: Bool, past: ProofOnly<Past>) {
  proved require @tracks(past)
    and added.item == past.items.size - 1
    and not past.accepted[added.item]
  proved require added.start == 0
    and added.suits(past.items, past.limits())
    and past.limits().admit(past.items[added.item])
  claim @tracks(past.accepting(added.item))

  prove weight_of(past.drafts, added.item) == 0
  proof has_weight(past.drafts, added.item)
  prove is_current(added, past)
  if @heads.is_full() { @rebuild(past) }
  @push(added, is_urgent, past)
}

fn Backlog.push(edit self, take added: Cutter, is_urgent: Bool, past: ProofOnly<Past>) {
  proved require @agrees_with(past) and @cutters.size < @heads.slots()
  proved require is_current(added, past) and every each in @cutters { each.item < added.item }
  claim @agrees_with(past) and identical(@cutters, old @cutters + [added])
  claim @heads.slots() == (old @heads).slots()

  @heads.push(added, is_urgent, edit @latest)
  @cutters.push(added)
}

// Fills the frames of one take. If the caller has a partly filled frame, `used` is its used bytes.
pub fn Backlog.take(
  edit self,
  format: Format,
  past: ProofOnly<Past>,
  most_frames: Size,
  used: Size?,
  will_top_up: Bool,
) -> Take {
  proved require @tracks(past) and format == past.format and (used else 0) <= format.capacity
  claim @tracks(past.after(result.drafts())) and result.suits(format, used)
  claim result.new_frames.size <= most_frames and result.bytes(format) <= most_bytes
  claim result.new_frames.size == most_frames
    or @heads.unfinished == 0
    or (result.new_frames.size + 2) * format.capacity - (used else format.capacity) > most_bytes

  var filled = Take {}
  if used is some(bytes) { filled.top_up = @fill_top_up(format, past, bytes) }
  @fill_new_frames(format, past, edit filled, min(most_frames, filled.most_countable(format)))
  if will_top_up { return filled }

  is_cut_short = filled.new_frames.size < most_frames and @heads.unfinished > 0
  if is_cut_short and @trade_top_up_for_a_frame(format, past, filled) is some(longer) {
    return longer
  }

  undo_splits(format, proof_only(self), past, edit filled)
  filled
}

// Fills what's left of a partly filled frame. Returns none if it gets no piece.
fn Backlog.fill_top_up(edit self, format: Format, past: ProofOnly<Past>, used: Size) -> Draft? {
  proved require @tracks(past) and format == past.format
  claim @is_partway_through(past, Take { top_up: result })
  claim if result is some(draft) { draft.used == used }

  // Past the last aligned offset, not even an empty piece has a place.
  if used > format.usable_size() { return none }
  @fill_frame(format, past, used).unless_empty()
}

// Fills new frames until the take has this many, or nothing is left.
fn Backlog.fill_new_frames(
  edit self,
  format: Format,
  past: ProofOnly<Past>,
  edit filled: Take,
  limit: Int,
) {
  proved require @is_partway_through(past, filled)
  proved require format == past.format and filled.new_frames.size <= limit
  claim @is_partway_through(past, filled) and identical(filled.top_up, old filled.top_up)
  claim old filled.new_frames.size <= filled.new_frames.size <= limit
  claim filled.new_frames.size == limit or @heads.unfinished == 0

  while filled.new_frames.size < limit and @heads.unfinished > 0 {
    invariant @is_partway_through(past, filled)
    decreases limit - filled.new_frames.size

    spec before = filled.drafts()
    filled.new_frames.push(@fill_frame(format, proof_only(past.after(before)), used: 0))
    spec added = filled.new_frames[filled.new_frames.size - 1]
    prove identical(filled.drafts(), before + [added])
    prove sequence.resume_after(past.drafts, before + [added])
  }
}

// The top-up's bytes can cost a take its last new frame, though undoing splits may then leave
// nothing in the top-up. If so, this returns the take with that frame, and with its splits undone.
// If not, it changes nothing. Only a take of about 2^63 bytes is tried, so it can afford a copy.
fn Backlog.trade_top_up_for_a_frame(
  edit self,
  format: Format,
  past: ProofOnly<Past>,
  filled: Take,
) -> Take? {
  proved require @is_partway_through(past, filled) and format == past.format
  proved require @heads.unfinished > 0
  claim if result is some(longer) {
    @tracks(past.after(longer.drafts()))
      and longer.suits(format, none)
      and longer.new_frames.size == filled.new_frames.size + 1
      and longer.bytes(format) <= most_bytes
  } else {
    identical(self, old self)
  }

  one_more = filled.new_frames.size + 1
  if one_more > most_bytes / format.capacity { return none }

  var trial = copy self, longer = copy filled
  trial.fill_new_frames(format, past, edit longer, one_more)
  undo_splits(format, proof_only(trial), past, edit longer)
  if longer.top_up is not none { return none }

  self = trial
  longer
}

fn Backlog.fill_frame(edit self, format: Format, past: ProofOnly<Past>, used: Size) -> Draft {
  proved require @tracks(past) and format == past.format
  proved require used <= aligned_capacity(format)
  claim @tracks(past.after([result])) and result.used == used
  claim every part in result.parts { part.start == weight_of(past.drafts, part.item) }
  claim if used == 0 and old @heads.unfinished > 0 {
    sequence.starts_afresh(past.items, past.limits(), result)
  }

  filled = schedule.fill_frame(
    format,
    proof_only(past.items),
    Limits.of(format),
    proof_only(past.drafts),
    edit @cutters,
    edit @heads,
    used,
  )
  proof sequence.one_more(format, past.items, past.drafts, filled)
  prove every index in 0..past.items.size {
    if cutter.has_one_for(old @cutters, index) {
      cutter.has_one_for(@cutters, index)
    } else {
      sequence.weight_in(filled.parts, index) == 0
    }
  }

  prove account_for(@cutters, past.after([filled]))
  filled
}

fn undo_splits(
  format: Format,
  backlog: ProofOnly<Backlog>,
  past: ProofOnly<Past>,
  edit filled: Take,
) {
  proved require backlog.is_partway_through(past, filled) and format == past.format
  claim backlog.tracks(past.after(filled.drafts()))
  claim filled.suits(format, (old filled).top_up?.used)
  claim filled.new_frames.size == old filled.new_frames.size

  rejoin.undo_needless_splits(format, proof_only(past.items), proof_only(past.drafts), edit filled)
  proof joining_changes_nothing(backlog, past, (old filled).drafts(), filled.drafts())
}

// Gives memory back once most of the items are finished. Those pay for the time that it takes.
pub fn Backlog.trim(edit self, past: ProofOnly<Past>) {
  proved require @tracks(past)
  claim @tracks(past) and @heads.unfinished == old @heads.unfinished

  if 2 * @heads.unfinished < @cutters.size { @rebuild(past) }
  proof knows_what_waits(old self, past)
  proof knows_what_waits(self, past)
}

// Drops the finished items, and makes room for as many again as are left.
fn Backlog.rebuild(edit self, past: ProofOnly<Past>) {
  proved require @tracks(past)
  claim @tracks(past) and @cutters.size < @heads.slots()

  spec was = self
  fresh = Backlog(2 * @heads.unfinished + 1)
  Backlog { cutters, heads, .. } = take replace(edit self, fresh)
  for at, each in take cutters {
    invariant @agrees_with(past) and @heads.slots() > heads.unfinished
    invariant @cutters.size == heads.finished[..at].count(is_finished => not is_finished)
    invariant every kept in @cutters {
      past.final_weight(kept.item) > 0
        and every later in at..was.cutters.size { kept.item < was.cutters[later].item }
    }

    invariant every done in 0..at {
      heads.finished[done] or cutter.has_one_for(@cutters, was.cutters[done].item)
    }

    if not heads.finished[at] {
      prove is_current(each, past)
      prove heads.finished[..at].count(is_finished => not is_finished) <= heads.unfinished
      spec before = @cutters
      @push(each, heads.is_urgent(at), past)
      prove @cutters[before.size].item == was.cutters[at].item
    }
  }
}

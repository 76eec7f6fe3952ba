// Plans how to pack items, such as messages or records, into frames of a fixed capacity, such as
// packets or pages, where each piece of an item costs a header.
//
// `pack` and `pack_what_fits` plan a whole list at once. For items that arrive over time, a `Queue`
// gives a few frames at a time, and can top up a frame that's partly filled.
//
// It works on sizes alone. The caller keeps the bytes, and writes them where the plan says.

pub module

// A caller can't catch a panic or an endless loop, so both are ruled out for every input.
must not panic
must terminate
must be proved

import ./planner/backlog { Backlog, knows_what_waits, offer_changes_nothing }
import ./planner/cutter { Cutter, Limits, limits_of }
import ./planner/draft { Draft, carry_the_same }
import ./planner/outcome
import ./planner/past { Past }
import ./planner/rejoin
import ./planner/schedule
import ./planner/sequence
import ./planner/takes { Take }
import ./rules { Traffic }

part queue, planner/proofs/queue

pub type PositiveSize = Size where it >= 1

// The code and the planner's proofs always use these names. If a `proved require` reached either
// call, even through a type's `where`, Stet would refuse `must not panic` in a program that imports
// the package, which test/importer.sh would catch. The claims that callers rely on spell the calls
// out, so that a slip here can't change what they promise.
internal const most_bytes = Int.max_value()
internal const largest_size = Size.largest()

// How frames are laid out. Each piece is a header, then its payload, then padding.
pub data Format {
  // The room for pieces in one frame. If a frame has a header of its own, subtract that first.
  capacity: PositiveSize,
  // What each piece costs, whether it's a whole item or a fragment.
  header_size: Size,
  // Each piece is padded to a multiple of this, so each header starts at a multiple of it.
  alignment: PositiveSize = 1,
  // A fragment with less payload than this is small, and is only made if the item can't be sent
  // with fewer small ones. If it's none, a fragment is small when it's shorter than its header.
  min_fragment: Size? = none,
}

// The most payload that one piece can carry. It's negative if not even a header fits in a frame.
pub fn Format.max_payload(self) -> Int {
  claim every payload: Size { (payload <= result) == rules.fits_alone(self, payload) }

  @usable_size() - @header_size
}

// The part of a frame that padded pieces can fill.
internal fn Format.usable_size(self) -> Size { @capacity - @capacity % @alignment }

// The room that a piece takes in a frame, with its header and its padding.
internal fn Format.footprint(self, payload: Size) -> Int {
  (@header_size + payload).round_up(@alignment)
}

// Where an item may be split. A point is the number of the item's bytes that come before it.
pub type Splits =
  | nowhere
  | anywhere
  | multiples_of(PositiveSize)
  // The points may be in any order, and may repeat or include 0 and the item's size.
  | at(List<Size>)

pub data Item {
  size: Size,
  // Any number that names its stream. A stream's items are sent in the order that they were given.
  stream: Int = 0,
  splits: Splits = :nowhere,
  // It goes ahead of the ordinary items of other streams, once it's next in its own.
  is_urgent: Bool = false,
}

fn Item.has_point_past_end(self) -> Bool {
  @splits is :at(points) and points.any(point => point > @size)
}

// A whole item or a fragment of one, and its place in a frame.
pub data Piece {
  // The item's index in the list that was packed, or its number in a queue.
  item: Size,
  // The piece carries the item's bytes from start up to end, which isn't included.
  start: Size,
  end: Size,
  // Where its header starts in the frame. The payload follows the header directly.
  offset: Size,
} where start <= end

// How many bytes of payload the piece carries.
pub fn Piece.size(self) -> Size { @end - @start }

// What the bytes of a frame, or of a whole plan, are spent on. Each is counted in one field.
pub data Usage { payload: Int, headers: Int, padding: Int, unused: Int }
  where payload >= 0, headers >= 0, padding >= 0, unused >= 0, headers <= most_bytes - padding

pub fn Usage.overhead(self) -> Int { @headers + @padding }

pub data Frame { pieces: List<Piece>, usage: Usage }

pub data Plan { frames: List<Frame>, usage: Usage }

// The pieces of all the frames, in the order that they're sent.
pub fn Plan.pieces(self) -> List<Piece> {
  claim result == rules.as_sent(self)

  @frames.flat_map(frame => frame.pieces)
}

// An item that can never fit, and why: its bytes from start up to end can't be split, and are more
// than one piece can carry.
pub data Misfit { item: Size, start: Size, end: Size }

pub type PackError =
  // Every item that can never fit, in the order that they were given.
  | never_fit(List<Misfit>)
  // The item with this index lists a point beyond its size. Its points were probably measured from
  // somewhere else, so using the others would split it in the wrong places.
  | point_past_end(Size)
  // The frames have more bytes in all than an Int can count, or a queue's waiting items would.
  | too_large

pub PackError is Shown {
  fn text(self) -> Text {
    match self {
      :never_fit(misfits) => {
        shown = misfits.first_items(3).map(misfit => misfit.text()).join("; ")
        if misfits.size > 3 { "{shown}; and {misfits.size - 3} more" } else { shown }
      }
      :point_past_end(item) => "item {item} has a split point past its end"
      :too_large => "the plan's frames, or the queue's waiting items, "
        + "would have more bytes than an Int can count"
    }
  }
}

pub Misfit is Shown {
  fn text(self) -> Text {
    "item {@item} can never fit, as its bytes {@start}..{@end} can't be split, "
      + "and with a header and padding they overflow a frame"
  }
}

// Plans frames that carry all of the items. If any can never fit, it fails and reports each one.
pub fn pack(format: Format, items: [Item]) -> Plan fails PackError {
  claim never panics
  claim terminates
  claim if succeeds { rules.has_sound_frames(format, result) }
  claim if succeeds { rules.splits_legally(items, result) }
  claim if succeeds { rules.covers_items(items, rules.as_sent(result), []) }
  claim if succeeds { rules.keeps_streams_in_order(items, rules.as_sent(result)) }
  claim if succeeds {
    rules.has_fewest_small_fragments(format, items, rules.as_sent(result))
  }

  claim if succeeds { rules.has_no_empty_frame(result) }
  claim if succeeds { result.frames.size <= rules.most_frames(format, items) }
  claim if fails PackError(error) { rules.is_justified(format, items, error) }
  claim if not rules.has_valid_points(items) {
    fails :point_past_end(_)
  } else if any item in items { not rules.can_fit(format, item) } {
    fails :never_fit(_)
  }

  (cutters, misfits) = prepare(format, items)
  if not misfits.is_empty() { fail :never_fit(misfits) }
  plan_frames(format, items, cutters, proof_only(misfits))
}

// Plans frames for the items that can fit, and returns the others beside the plan.
pub fn pack_what_fits(format: Format, items: [Item]) -> (Plan, List<Misfit>) fails PackError {
  claim never panics
  claim terminates
  claim if succeeds { rules.has_sound_frames(format, result.0) }
  claim if succeeds { rules.splits_legally(items, result.0) }
  claim if succeeds { rules.covers_items(items, rules.as_sent(result.0), result.1) }
  claim if succeeds { rules.keeps_streams_in_order(items, rules.as_sent(result.0)) }
  claim if succeeds {
    rules.has_fewest_small_fragments(format, items, rules.as_sent(result.0))
  }

  claim if succeeds { rules.has_no_empty_frame(result.0) }
  claim if succeeds { result.0.frames.size <= rules.most_frames(format, items) }
  claim if succeeds { rules.lists_misfits(format, items, result.1) }
  claim if fails PackError(error) {
    error is not :never_fit(_) and rules.is_justified(format, items, error)
  }

  claim if not rules.has_valid_points(items) { fails :point_past_end(_) }

  (cutters, misfits) = prepare(format, items)
  (plan_frames(format, items, cutters, proof_only(misfits)), misfits)
}

// Makes a cutter for each item that can fit, and a misfit for each of the others.
fn prepare(format: Format, items: [Item]) -> (List<Cutter>, List<Misfit>) fails PackError {
  claim succeeds == rules.has_valid_points(items)
  claim if succeeds { cutter.are_ready(result.0, items, limits_of(format)) }
  claim if succeeds { rules.lists_misfits(format, items, result.1) }
  claim if fails PackError(error) {
    error is :point_past_end(_) and rules.is_justified(format, items, error)
  }

  limits = Limits.of(format)
  var cutters = List<Cutter>(), misfits = List<Misfit>()
  cutters.reserve(items.size)
  for index, item in items {
    invariant every made in cutters {
      made.item < index and made.start == 0 and made.suits(items, limits)
    }

    invariant every done in 0..index {
      if limits.admit(items[done]) { cutter.has_one_for(cutters, done) }
    }

    if item.has_point_past_end() { fail :point_past_end(index) }
    cutters.push(Cutter(index, item, limits)) catch misfit { misfits.push(misfit) }
  }

  (cutters, misfits)
}

fn plan_frames(
  format: Format,
  items: [Item],
  take cutters: List<Cutter>,
  misfits: ProofOnly<[Misfit]>,
) -> Plan fails PackError {
  proved require cutter.are_ready(cutters, items, limits_of(format))
  proved require rules.lists_misfits(format, items, misfits)
  claim if succeeds { rules.has_sound_frames(format, result) }
  claim if succeeds { rules.splits_legally(items, result) }
  claim if succeeds { rules.covers_items(items, rules.as_sent(result), misfits) }
  claim if succeeds { rules.keeps_streams_in_order(items, rules.as_sent(result)) }
  claim if succeeds {
    rules.has_fewest_small_fragments(format, items, rules.as_sent(result))
  }

  claim if succeeds { rules.has_no_empty_frame(result) }
  claim if succeeds { result.frames.size <= rules.most_frames(format, items) }
  claim if fails PackError(error) {
    error is :too_large and rules.is_justified(format, items, error)
  }

  new_frames = schedule.fill_frames(format, items, cutters) else fail :too_large
  var filled = Take { new_frames }
  rejoin.undo_needless_splits(format, proof_only(items), proof_only([]), edit filled)
  drafts = filled.new_frames
  frames = drafts.map(draft => draft.lay_out())

  proof outcome.finished_plan_is_right(format, items, misfits, drafts, frames)
  prove every draft in drafts {
    draft.format == format and draft.used == 0 and draft.parts.size > 0
  }

  proof outcome.bytes_add_up(frames, format.capacity)
  Plan { usage: total_usage(frames), frames }
}

fn total_usage(frames: [Frame]) -> Usage {
  proved require frames.sum(frame => rules.bytes_in(frame.usage)) <= most_bytes
  claim rules.is_total_of(result, frames)

  var payload = 0, headers = 0, padding = 0, unused = 0
  for done, frame in frames {
    invariant payload + headers + padding + unused
      == frames[..done].sum(each => rules.bytes_in(each.usage))

    payload += frame.usage.payload
    headers += frame.usage.headers
    padding += frame.usage.padding
    unused += frame.usage.unused
  }

  Usage { payload, headers, padding, unused }
}

// A frame while it's being planned. Its pieces get their offsets only once they're all settled.
import ../framefill { Format, Frame, Piece, Usage }
import ../rules

// The bytes of an item from start up to end.
pub data Part { item: Size, start: Size, end: Size } where start <= end

pub fn Part.size(self) -> Size { @end - @start }

// The last aligned offset in a frame, which no padded piece can go past. Proofs use this in place
// of `Format.usable_size`, for the reason that's given at `limits_of` in cutter.stet.
pub spec fn aligned_capacity(format: Format) -> Int {
  format.capacity - format.capacity % format.alignment
}

pub spec fn space_for(format: Format, parts: [Part]) -> Int {
  parts.sum(part => rules.padded_size(format, part.end - part.start))
}

pub type Draft {
  pub readonly format: Format,
  // The bytes at the frame's start that were filled before this draft.
  pub readonly used: Size,
  pub readonly parts: List<Part>,
  free: Size,
}
  claim @free % @format.alignment == 0
  claim rules.first_offset(@format, @used) + space_for(@format, @parts) + @free
    == aligned_capacity(@format)

pub fn Draft.new(format: Format, used: Size) -> Draft {
  proved require used <= aligned_capacity(format)

  Draft { format, used, parts: [], free: format.usable_size() - used.round_up(format.alignment) }
}

// The most payload that one more piece could carry. It's negative if not even a header fits.
pub fn Draft.room(self) -> Int { @free - @format.header_size }

pub fn Draft.add(edit self, part: Part) {
  proved require part.end - part.start <= @free - @format.header_size
  claim @parts.size == old @parts.size + 1

  @parts.push(part)
  @free -= @format.footprint(part.size())
}

pub fn Draft.unless_empty(take self) -> Draft? {
  if @parts.is_empty() { none } else { self }
}

// Joins an item's previous fragment to the front of the part at this index, if there's room.
pub fn Draft.try_join(edit self, at: Size, previous: Part) -> Bool {
  proved require at < @parts.size
    and @parts[at].item == previous.item
    and @parts[at].start == previous.end
  claim if result {
    @format == old @format
      and @used == old @used
      and @parts
        == (old @parts).with_item_at(at, Part { ..(old @parts)[at], start: previous.start })
      and @parts[at].size() <= @format.max_payload()
  } else {
    identical(self, old self)
  }

  part = @parts[at]
  joined = Part { ..part, start: previous.start }
  free = @free + @format.footprint(part.size()) - @format.footprint(joined.size())
  if free < 0 { return false }

  @parts[at] = joined
  @free = free
  true
}

pub spec fn carry_the_same(pieces: [Piece], parts: [Part]) -> Bool {
  pieces.size == parts.size and every at, piece in pieces {
    piece.item == parts[at].item and piece.start == parts[at].start and piece.end == parts[at].end
  }
}

pub fn Draft.lay_out(self) -> Frame {
  claim rules.pieces_fit(@format, result.pieces, @format.capacity)
  claim rules.are_back_to_back(@format, result.pieces, @used)
  claim rules.is_accounted_for(@format, result, @used)
  claim carry_the_same(result.pieces, @parts)

  var pieces = List<Piece>(), offset: Int = @used.round_up(@format.alignment), payload = 0
  pieces.reserve(@parts.size)
  for at, part in @parts {
    invariant offset % @format.alignment == 0
    invariant offset == rules.first_offset(@format, @used) + space_for(@format, @parts[..at])
    invariant rules.pieces_fit(@format, pieces, offset)

    pieces.push(Piece { item: part.item, start: part.start, end: part.end, offset })
    offset += @format.footprint(part.size())
    payload += part.size()
  }

  headers = pieces.size * @format.header_size
  padding = offset - @used - headers - payload
  Frame { pieces, usage: Usage { payload, headers, padding, unused: @format.capacity - offset } }
}

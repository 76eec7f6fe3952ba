// Checks a finished plan's pieces against the items, without relying on how they were chosen.
import ../framefill { Item, Misfit, Piece }
import ../rules

// Whether each item is either sent exactly once and in order, or reported and not sent at all.
pub fn covers_items(items: [Item], pieces: [Piece], misfits: [Misfit]) -> Bool {
  claim if result { rules.covers_items(items, pieces, misfits) }

  var sent = List.filled<Size?>(items.size, none)
  for at, piece in pieces {
    invariant rules.follow_on(items, pieces[..at])
    invariant every index, end in sent {
      (end else 0) == rules.bytes_sent(pieces[..at], index)
        and (end is not none) == rules.is_sent(pieces[..at], index)
    }

    if piece.item >= items.size or piece.start != (sent[piece.item] else 0) { return false }
    if piece.start == piece.end and (items[piece.item].size > 0 or sent[piece.item] is not none) {
      return false
    }

    sent[piece.item] = piece.end
  }

  var is_reported = List.filled(items.size, false)
  for at, misfit in misfits {
    invariant every index, flag in is_reported { flag == rules.is_reported(misfits[..at], index) }

    if misfit.item >= items.size { return false }
    is_reported[misfit.item] = true
  }

  for index, item in items {
    expected: Size? = if is_reported[index] { none } else { item.size }
    if sent[index] != expected { return false }
  }

  true
}

// Whether no piece comes after one of a later item in its stream.
pub fn keeps_streams_in_order(items: [Item], pieces: [Piece]) -> Bool {
  claim if result { rules.keeps_streams_in_order(items, pieces) }

  var latest = Map<Int, Size>()
  for at, piece in pieces {
    invariant every done in pieces[..at] {
      latest.get(items[done.item].stream) is some(last) and done.item <= last
    }

    item = items.get(piece.item) else return false
    if latest.put(item.stream, piece.item) is some(previous) and previous > piece.item {
      return false
    }
  }

  true
}

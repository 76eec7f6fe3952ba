test "each piece is padded, so that the next header is aligned" {
  format = Format { capacity: 30, header_size: 3, alignment: 4 }
  var draft = Draft(format, used: 0)
  draft.add(Part { item: 0, start: 10, end: 16 })
  draft.add(Part { item: 1, start: 0, end: 5 })

  frame = draft.lay_out()
  expect frame.pieces.map(piece => piece.offset) == [0, 12]
  expect frame.usage == Usage { payload: 11, headers: 6, padding: 3, unused: 10 }
  expect frame.usage.overhead() == 9
}

test "the room that's left allows for a header and for the last piece's padding" {
  format = Format { capacity: 30, header_size: 3, alignment: 4 }
  var draft = Draft(format, used: 0)
  expect draft.room() == 25 and format.max_payload() == 25
  draft.add(Part { item: 0, start: 0, end: 22 })
  expect draft.room() == -3
}

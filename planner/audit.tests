const two_items: List<Item> = [Item { size: 10 }, Item { size: 0 }]

fn of_spans(spans: [(Size, Size, Size)]) -> List<Piece> {
  spans.map(((item, start, end)) => Piece { item, start, end, offset: 0 })
}

fn covers(spans: [(Size, Size, Size)], reported: [Size] = []) -> Bool {
  covers_items(two_items, of_spans(spans), reported.map(item => Misfit { item, start: 0, end: 0 }))
}

test "each item has to be either sent or reported" {
  expect covers([(0, 0, 4), (0, 4, 10), (1, 0, 0)]) and covers([(1, 0, 0)], [0])
  expect not covers([(0, 0, 10)]) and not covers([(0, 0, 10), (1, 0, 0)], [0])
  expect not covers([(0, 0, 10), (1, 0, 0), (2, 0, 0)])
}

test "fragments can't leave a hole, overlap, swap, stop short or run over" {
  expect not covers([(0, 0, 4), (0, 5, 10)], [1])
  expect not covers([(0, 0, 5), (0, 4, 10)], [1])
  expect not covers([(0, 4, 10), (0, 0, 4)], [1])
  expect not covers([(0, 0, 9)], [1]) and not covers([(0, 0, 11)], [1])
}

test "only an empty item has an empty piece, and only one" {
  expect not covers([(0, 0, 10), (0, 10, 10)], [1])
  expect not covers([(1, 0, 0), (1, 0, 0)], [0])
}

test "only another stream's item may come between fragments" {
  pieces = of_spans([(0, 0, 4), (1, 0, 0), (0, 4, 10)])
  expect not keeps_streams_in_order(two_items, pieces)
  expect keeps_streams_in_order([Item { size: 10 }, Item { size: 0, stream: 1 }], pieces)
}

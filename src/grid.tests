const middle = Area { left: 2, top: 2, right: 3, bottom: 3 }
const corner = Area { left: 4, top: 4, right: 4, bottom: 4 }

test "columns are lettered as in a spreadsheet" {
  expect [1, 2, 26, 27, 52, 53, 702, 703].map(column => Cell { column, row: 7 }.code())
    == ["A7", "B7", "Z7", "AA7", "AZ7", "BA7", "ZZ7", "AAA7"]
}

test "an area is written as one cell or as two corners" {
  expect corner.code() == "D4"
  expect middle.code() == "B2-C3"
}

fn cut(whole: (Int, Int), others: [(Int, Int)]) -> List<(Int, Int)> {
  spans = others.map(((first, last)) => Span { first, last })
  Span { first: whole.0, last: whole.1 }.cut(spans).map(piece => (piece.first, piece.last))
}

test "a span is cut wherever another starts or ends" {
  expect cut((2, 9), []) == [(2, 9)]
  expect cut((2, 9), [(1, 1), (2, 9), (10, 12)]) == [(2, 9)]
  expect cut((2, 9), [(5, 12), (4, 6)]) == [(2, 3), (4, 4), (5, 6), (7, 9)]
}

test "a span can reach the largest coordinate" {
  end = Int.max_value()
  expect cut((1, end), [(end, end)]) == [(1, end - 1), (end, end)]
}

const middle = Area { left: 2, top: 2, right: 3, bottom: 3 }
const whole = Area { left: 1, top: 1, right: 4, bottom: 4 }
const corner = Area { left: 4, top: 4, right: 4, bottom: 4 }

test "columns are lettered as in a spreadsheet" {
  expect [1, 2, 26, 27, 52, 53, 702, 703].map(column => Cell { column, row: 7 }.code())
    == ["A7", "B7", "Z7", "AA7", "AZ7", "BA7", "ZZ7", "AAA7"]
}

test "an area is written as one cell or as two corners" {
  expect corner.code() == "D4"
  expect middle.code() == "B2-C3"
}

test "areas overlap only if they share a cell" {
  expect whole.overlap(middle) == middle
  expect middle.overlap(corner) is none
}

test "taking one area out of another leaves what's around it" {
  expect whole.without(middle).map(piece => piece.code()) == ["A1-D1", "A2-A3", "D2-D3", "A4-D4"]
  expect middle.without(corner) == [middle]
  expect middle.without(whole).is_empty()
}

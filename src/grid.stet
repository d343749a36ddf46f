// Cells and rectangles on a panel's grid. Columns are lettered and rows are numbered, as in a
// spreadsheet. Nothing here visits cells one by one, so the size of a grid costs nothing.

// A column or a row, counted from 1.
pub type Coordinate = Int where it >= 1

pub data Cell { column: Coordinate, row: Coordinate }

// A rectangle of cells, which includes its edges and so is never empty.
pub data Area { left: Coordinate, top: Coordinate, right: Coordinate, bottom: Coordinate }
  where left <= right and top <= bottom

pub spec fn Area.has(self, cell: Cell) -> Bool {
  @left <= cell.column <= @right and @top <= cell.row <= @bottom
}

// Returns the area that the two make together, if the other lies along the whole of this one's
// right or bottom edge.
pub fn Area.joined_with(self, other: Area) -> Area? {
  claim if result is some(both) {
    every cell: Cell {
      both.has(cell) == (@has(cell) or other.has(cell)) and not (@has(cell) and other.has(cell))
    }
  }

  is_beside = @rows() == other.rows() and @right == other.left - 1
  is_below = @columns() == other.columns() and @bottom == other.top - 1
  if is_beside or is_below {
    Area { ..self, right: other.right, bottom: other.bottom }
  } else {
    none
  }
}

// Some neighboring columns, or some neighboring rows.
pub data Span { first: Coordinate, last: Coordinate } where first <= last

pub fn Span.has(self, at: Int) -> Bool { @first <= at <= @last }

pub fn Span.size(self) -> Coordinate { @last - @first + 1 }

pub fn Area.columns(self) -> Span { Span { first: @left, last: @right } }

pub fn Area.rows(self) -> Span { Span { first: @top, last: @bottom } }

// The span is either all inside the other one or all outside it.
pub spec fn Span.is_uncut_by(self, other: Span) -> Bool {
  @last < other.first or other.last < @first or (other.first <= @first and @last <= other.last)
}

// Cuts the span wherever one of the others starts or ends, and returns the pieces in order.
pub fn Span.cut(self, others: [Span]) -> List<Span> {
  claim result.size > 0 and result[0].first == @first and result[result.size - 1].last == @last
  claim every at in 1..result.size { result[at].first == result[at - 1].last + 1 }
  claim every piece in result { @first <= piece.first and piece.last <= @last }
  claim every piece in result {
    every other in others { piece.is_uncut_by(other) }
  }

  var pieces = List<Span>(), rest = self
  loop {
    piece = rest.first_piece(others)
    pieces.push(piece)
    if piece.last == rest.last { return pieces }
    rest = Span { ..rest, first: piece.last + 1 }
  }
}

fn Span.first_piece(self, others: [Span]) -> Span {
  claim result.first == @first and result.last <= @last
  claim every other in others { result.is_uncut_by(other) }

  var last = @last
  for other in others {
    if @first < other.first {
      last = min(last, other.first - 1)
    } else if @first <= other.last {
      last = min(last, other.last)
    }
  }

  Span { first: @first, last }
}

pub spec fn is_letter(byte: u8) -> Bool { byte is 'A'..='Z' | 'a'..='z' }

// A is 1, Z is 26 and AA is 27, in either case.
pub spec fn column_named(letters: [u8]) -> Int {
  claim result >= 0

  last = letters.last() else return 0
  26 * column_named(letters[..letters.size - 1]) + max(digit_of(last) - 9, 0)
}

// The cell that a text such as B2 means, if it's one.
pub spec fn cell_named(text: [u8]) -> Cell? {
  claim if result is not none { not text.has('-') and not text.has(':') }

  digits_start = try text.find_where(byte => not is_letter(byte))
  column = column_named(text[..digits_start])
  row = try text[digits_start..].parse_digits(10)
  if 1 <= column <= Int.max_value() and row >= 1 { Cell { column, row } } else { none }
}

// The area that a text such as B2 or B2-C3 means, if it's one.
pub spec fn area_named(text: [u8]) -> Area? {
  (before, after) = text.cut('-')
  first = try cell_named(before)
  last = try cell_named(after else before)
  if first.column > last.column or first.row > last.row { return none }
  Area { left: first.column, top: first.row, right: last.column, bottom: last.row }
}

spec fn column_text(column: Int) -> [u8] {
  claim column_named(result) == max(column, 0)
  claim every byte in result { 'A' <= byte <= 'Z' }

  if column <= 0 { return [] }
  column_text((column - 1) / 26) + [u8('A' + (column - 1) % 26)]
}

spec fn cell_text(cell: Cell) -> [u8] {
  claim cell_named(result) == cell

  proof number_reads_back(cell.row, 0)

  column_text(cell.column) + decimal(cell.row)
}

// How an area is written, which reads back as the same area.
pub spec fn area_text(area: Area) -> [u8] {
  claim area_named(result) == area and not result.has(':')

  first = Cell { column: area.left, row: area.top }
  last = Cell { column: area.right, row: area.bottom }
  proof cut_join(cell_text(first), '-', cell_text(last))
  if first == last { cell_text(first) } else { cell_text(first) + "-" + cell_text(last) }
}

// Columns run from A to Z, and then AA, AB and so on.
fn column_letters(column: Coordinate) -> Text {
  claim result == column_text(column)

  var letters = "", rest: Int = column
  while rest > 0 {
    invariant column_text(rest) + letters.bytes == column_text(column)

    letters = "{Char('A' + u8((rest - 1) % 26))}{letters}"
    rest = (rest - 1) / 26
  }

  letters
}

pub fn Cell.code(self) -> Text {
  claim result == cell_text(self)

  "{column_letters(@column)}{@row}"
}

// Writes the area as a sheet would: B2 for one cell, and B2-C3 for more.
pub fn Area.code(self) -> Text {
  claim result == area_text(self)

  first = Cell { column: @left, row: @top }
  last = Cell { column: @right, row: @bottom }
  if first == last { first.code() } else { "{first.code()}-{last.code()}" }
}

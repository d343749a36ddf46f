// Cells and rectangles on a panel's grid. Columns are lettered and rows are numbered, as in a
// spreadsheet. Nothing here visits cells one by one, so the size of a grid costs nothing.

// A column or a row, counted from 1.
pub type Coordinate = Int where it >= 1

pub data Cell { column: Coordinate, row: Coordinate }

// A rectangle of cells, which includes its edges and so is never empty.
pub data Area { left: Coordinate, top: Coordinate, right: Coordinate, bottom: Coordinate }
  where left <= right and top <= bottom

pub spec fn Area.has(self, cell: Cell) -> Bool {
  @left <= cell.column <= @right and @top <= cell.row <= @bottom
}

// Returns the cells that are in both areas, or none if there aren't any.
pub fn Area.overlap(self, other: Area) -> Area? {
  claim every cell: Cell {
    (result is some(both) and both.has(cell)) == (@has(cell) and other.has(cell))
  }

  left = max(@left, other.left)
  top = max(@top, other.top)
  right = min(@right, other.right)
  bottom = min(@bottom, other.bottom)
  if left <= right and top <= bottom { Area { left, top, right, bottom } } else { none }
}

// Returns the cells that aren't in the other area, as at most four areas that don't overlap.
pub fn Area.without(self, other: Area) -> List<Area> {
  claim every cell: Cell {
    result.count(piece => piece.has(cell)) == if @has(cell) and not other.has(cell) { 1 } else { 0 }
  }

  hole = @overlap(other) else return [self]
  var pieces = List<Area>()
  if @top < hole.top { pieces.push(Area { ..self, bottom: hole.top - 1 }) }
  if @left < hole.left {
    pieces.push(Area { ..hole, left: @left, right: hole.left - 1 })
  }

  if hole.right < @right {
    pieces.push(Area { ..hole, left: hole.right + 1, right: @right })
  }

  if hole.bottom < @bottom { pieces.push(Area { ..self, top: hole.bottom + 1 }) }
  pieces
}

// Columns run from A to Z, and then AA, AB and so on.
fn column_letters(column: Coordinate) -> Text {
  var letters = "", rest: Int = column
  while rest > 0 {
    letters = "{Char('A' + u8((rest - 1) % 26))}{letters}"
    rest = (rest - 1) / 26
  }

  letters
}

pub fn Cell.code(self) -> Text { "{column_letters(@column)}{@row}" }

// Writes the area as a sheet would: B2 for one cell, and B2-C3 for more.
pub fn Area.code(self) -> Text {
  first = Cell { column: @left, row: @top }
  last = Cell { column: @right, row: @bottom }
  if first == last { first.code() } else { "{first.code()}-{last.code()}" }
}

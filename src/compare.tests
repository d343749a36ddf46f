import ./helpers { marks, scheme_of }

const company = scheme_of("""
  panel HD 6x6 Hood
  panel RF 6x6 Roof
  severity 0 scuff
  severity 1 scratch
  severity 2 dent
  """)

// Returns each finding's patches, with any earlier severity after a slash.
fn compare(checkout: Str, returned: Str) -> List<Text> {
  findings(marks(checkout, company), marks(returned, company))
    .map(finding => finding.patches.map(show).join(" "))
}

fn show(patch: Patch) -> Text {
  if patch.was is some(severity) { "{patch.area.code()}/{severity}" } else { patch.area.code() }
}

test "a mark that was covered at an equal or greater severity is left out" {
  expect compare("HD:B2:1", "HD:B2:1").is_empty()
  expect compare("HD:A1-C3:2", "HD:B2:1").is_empty()
  expect compare("HD:B2:1", "").is_empty()
}

test "several marks can give the cover together" {
  expect compare("HD:A1-A2:1 HD:B1:2 HD:B2-C3:1", "HD:A1-B2:1").is_empty()
  expect compare("HD:A1-A2:1 HD:B1:0 HD:B2-C3:1", "HD:A1-B2:1") == ["B1/0"]
}

test "two light marks don't add up to a worse one" {
  expect compare("HD:B2:1 HD:B2:1", "HD:B2:2") == ["B2/1"]
}

test "another panel gives no cover" { expect compare("RF:B2:2", "HD:B2:0") == ["B2"] }

test "a mark that has spread is reported with just its new cells" {
  expect compare("HD:B2-C2:1", "HD:B2-D2:1") == ["D2"]
  expect compare("HD:B2:1", "HD:A1-C3:1") == ["A1-C1 A2 C2 A3-C3"]
}

test "a cell is compared with the worst of its checkout marks" {
  checkout = each("HD:B2:0 HD:B2:1", "HD:B2:1 HD:B2:0")
  expect compare(checkout, "HD:B2:2") == ["B2/1"]
  expect compare(checkout, "HD:B2:1").is_empty()
}

test "return marks don't cover each other" {
  expect compare("", "HD:A1-B1:2 HD:B1:1") == ["A1-B1", "B1"]
}

test "neighboring cells with the same checkout severity are one range" {
  expect compare("HD:A1:1 HD:A2:2 HD:A3:1", "HD:A1-C3:1") == ["B1-C3"]
  expect compare("HD:A1:0 HD:B1:0 HD:A2-B2:0", "HD:A1-B2:1") == ["A1-B2/0"]
  expect compare("HD:A1:0 HD:B1:1", "HD:A1-C1:2") == ["A1/0 B1/1 C1"]
}

// Generated marks are on a small grid, so that they often overlap.
type SmallCoordinate = Int where 1 <= it <= 6
type Rank = Int where 0 <= it <= 2

data Drawn {
  is_on_roof: Bool,
  columns: (SmallCoordinate, SmallCoordinate),
  rows: (SmallCoordinate, SmallCoordinate),
  severity: Rank,
}

fn Drawn.mark(self) -> Mark {
  (left, right) = (min(@columns.0, @columns.1), max(@columns.0, @columns.1))
  (top, bottom) = (min(@rows.0, @rows.1), max(@rows.0, @rows.1))
  area = Area { left, top, right, bottom }
  Mark { panel: if @is_on_roof { 1 } else { 0 }, area, severity: @severity, line: 1 }
}

fn cells(area: Area) -> List<Cell> {
  var all = List<Cell>()
  for row in area.top..=area.bottom {
    for column in area.left..=area.right { all.push(Cell { column, row }) }
  }

  all
}

test "the ranges don't depend on how the checkout damage was written up" (
  drawn: List<Drawn>,
  returned: Drawn,
) {
  checkout = drawn.map(each_one => each_one.mark())
  var cell_by_cell = List<Mark>()
  for mark in checkout.reversed() {
    for cell in cells(mark.area) {
      area = Area { left: cell.column, top: cell.row, right: cell.column, bottom: cell.row }
      cell_by_cell.push(Mark { ..mark, area })
    }
  }

  expect findings(checkout, [returned.mark()]) == findings(cell_by_cell, [returned.mark()])
}

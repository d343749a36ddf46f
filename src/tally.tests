import ./helpers { marks, scheme_of }

const company = scheme_of("""
  panel HD 4x3 Hood
  panel BIG 9223372036854775807x9223372036854775807 Largest
  severity 0 scuff
  severity 1 scratch
  severity 2 dent
  """)

// Writes each count as its number of cells, and then their severity at checkout and at return.
fn tally(panel: Size, checkout: Str, returned: Str) -> Text {
  count_cells(
    panel,
    company.panels[panel].last_cell,
    marks(checkout, company),
    marks(returned, company),
  )
    .map(count => "{count.cells} {show(count.history.was)}>{show(count.history.now)}")
    .join(", ")
}

fn show(worst: Size?) -> Text {
  if worst is some(severity) { "{severity}" } else { "_" }
}

test "a cell is counted once, at its worst on each sheet" {
  expect tally(0, "HD:A1:0 HD:A1:1", "HD:A1-B1:2 HD:A1-C1:0 HD:A1-B1:2")
    == "9 _>_, 1 _>0, 1 _>2, 1 1>2"
}

test "counts run from the lightest now, and then from the lightest at checkout" {
  expect tally(0, "HD:A1-A3:2 HD:B1-B3:0", "HD:A1-D1:2 HD:A2-C2:1")
    == "3 _>_, 1 0>_, 1 2>_, 1 _>1, 1 0>1, 1 2>1, 2 _>2, 1 0>2, 1 2>2"
}

test "another panel's marks don't count" { expect tally(0, "BIG:A1:1", "BIG:A1:2") == "12 _>_" }

test "the largest grid is counted exactly" {
  expect tally(1, "BIG:B2:0", "BIG:A1-CRPXNLSKVLJFHG9223372036854775807:1")
    == "85070591730234615847396907784232501248 _>1, 1 0>1"
}

// Why counting a rectangle at a time gives the same numbers as counting cell by cell.
part of tally

proof fn columns_are_alike(
  panel: Int,
  first: Int,
  last: Int,
  row: Int,
  shared: History,
  checkout: [Mark],
  returned: [Mark],
) {
  require 1 <= first <= last + 1
  require every column in first..last + 1 {
    history_at(panel, column, row, checkout, returned) == shared
  }

  decreases last + 1 - first
  claim every history: History {
    row_histories(panel, last, row, checkout, returned).count_of(history)
      == row_histories(panel, first - 1, row, checkout, returned).count_of(history)
        + if history == shared { last - first + 1 } else { 0 }
  }

  if first <= last {
    columns_are_alike(panel, first, last - 1, row, shared, checkout, returned)
  }
}

proof fn rows_are_alike(
  panel: Int,
  columns: Int,
  band: Span,
  last: Int,
  checkout: [Mark],
  returned: [Mark],
) {
  require band.first - 1 <= last <= band.last
  require every mark in checkout {
    if mark.panel == panel { band.is_uncut_by(mark.area.rows()) }
  }

  require every mark in returned {
    if mark.panel == panel { band.is_uncut_by(mark.area.rows()) }
  }

  decreases last + 1 - band.first
  claim every history: History {
    histories(panel, columns, last, checkout, returned).count_of(history)
      == histories(panel, columns, band.first - 1, checkout, returned).count_of(history)
        + (last - band.first + 1)
          * row_histories(panel, columns, band.first, checkout, returned).count_of(history)
  }

  if band.first <= last {
    rows_are_alike(panel, columns, band, last - 1, checkout, returned)
    prove every column in 1..columns + 1 {
      worst(panel, column, last, checkout) == worst(panel, column, band.first, checkout)
    }

    prove every column in 1..columns + 1 {
      worst(panel, column, last, returned) == worst(panel, column, band.first, returned)
    }

    prove identical(
      row_histories(panel, columns, last, checkout, returned),
      row_histories(panel, columns, band.first, checkout, returned),
    )
  }
}

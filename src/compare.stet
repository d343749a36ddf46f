// Decides which return marks are new damage, and in which cells.
import ./grid { Area, Cell, Span }
import ./sheet { Mark }

// Cells that are new or worse. `was` is their worst severity at checkout, or none if they were
// clean.
pub data Patch { area: Area, was: Size? }

// A return mark that's new or worse, and where.
pub data Finding { mark: Mark, patches: List<Patch> }

spec fn is_on(mark: Mark, panel: Size, cell: Cell) -> Bool {
  mark.panel == panel and mark.area.has(cell)
}

// The cell is part of the mark, and no checkout mark covered it at an equal or greater severity.
spec fn is_new_damage(mark: Mark, cell: Cell, checkout: [Mark]) -> Bool {
  mark.area.has(cell) and not any earlier in checkout {
    is_on(earlier, mark.panel, cell) and earlier.severity >= mark.severity
  }
}

pub spec fn has_new_damage(mark: Mark, checkout: [Mark]) -> Bool {
  any cell: Cell { is_new_damage(mark, cell, checkout) }
}

spec fn is_worst_at(was: Size?, panel: Size, cell: Cell, marks: [Mark]) -> Bool {
  if was is some(severity) {
    (any mark in marks { is_on(mark, panel, cell) and mark.severity == severity })
      and every mark in marks {
        if is_on(mark, panel, cell) { mark.severity <= severity }
      }
  } else {
    every mark in marks { not is_on(mark, panel, cell) }
  }
}

spec fn has_true_checkout_severity(patches: [Patch], panel: Size, checkout: [Mark]) -> Bool {
  every patch in patches {
    every cell: Cell {
      if patch.area.has(cell) { is_worst_at(patch.was, panel, cell, checkout) }
    }
  }
}

pub spec fn times_listed(patches: [Patch], cell: Cell) -> Int {
  patches.count(patch => patch.area.has(cell))
}

// Returns the return marks that are new or worse, in the order of their sheet.
pub fn findings(checkout: [Mark], returned: [Mark]) -> List<Finding> {
  // The findings are the marks with new damage, in the order of the return sheet.
  claim result.map(finding => finding.mark)
    == returned.filter(mark => has_new_damage(mark, checkout))

  // Each cell of new damage is listed once, and no other cell is listed.
  claim every finding in result {
    every cell: Cell {
      times_listed(finding.patches, cell) == Int(is_new_damage(finding.mark, cell, checkout))
    }
  }

  // A listed cell comes with the worst severity that it had at checkout.
  claim every finding in result {
    has_true_checkout_severity(finding.patches, finding.mark.panel, checkout)
  }

  var all = List<Finding>()
  for mark in returned {
    patches = new_damage(mark, checkout)
    prove if patches.size > 0 {
      area = patches[0].area
      times_listed(patches, Cell { column: area.left, row: area.top }) > 0
    }

    if not patches.is_empty() { all.push(Finding { mark, patches }) }
  }

  all
}

// A customer who brings a car back with no marks but those that it left with is billed for nothing,
// in whatever order they're written.
pub proof fn unchanged_car_has_no_findings(checkout: [Mark], returned: [Mark]) {
  require every mark in returned {
    any earlier in checkout { earlier == Mark { ..mark, line: earlier.line } }
  }

  claim findings(checkout, returned).is_empty()
}

// Cuts the mark into bands of rows, along the edges of the checkout marks. All the rows of a band
// were alike at checkout, so they're judged together.
fn new_damage(mark: Mark, checkout: [Mark]) -> List<Patch> {
  claim every cell: Cell {
    times_listed(result, cell) == Int(is_new_damage(mark, cell, checkout))
  }

  claim has_true_checkout_severity(result, mark.panel, checkout)

  on_panel = checkout.filter(earlier => earlier.panel == mark.panel)
  bands = mark.area.rows().cut(on_panel.map(earlier => earlier.area.rows()))
  var patches = List<Patch>()
  for at, rows in bands {
    invariant every cell: Cell {
      times_listed(patches, cell)
        == Int(at > 0 and cell.row <= bands[at - 1].last and is_new_damage(mark, cell, checkout))
    }

    patches.append(join_neighbors(new_damage_in_band(mark, rows, checkout)))
  }

  join_downward(patches)
}

// Cuts the band along the edges of the checkout marks that cross it. All the cells of a piece were
// alike at checkout, so its first cell stands for them.
fn new_damage_in_band(mark: Mark, rows: Span, checkout: [Mark]) -> List<Patch> {
  proved require mark.area.top <= rows.first and rows.last <= mark.area.bottom
  proved require every earlier in checkout {
    if earlier.panel == mark.panel { rows.is_uncut_by(earlier.area.rows()) }
  }

  claim every cell: Cell {
    times_listed(result, cell) == Int(rows.has(cell.row) and is_new_damage(mark, cell, checkout))
  }

  claim has_true_checkout_severity(result, mark.panel, checkout)

  crossing =
    checkout.filter(earlier => earlier.panel == mark.panel and earlier.area.rows().has(rows.first))
  pieces = mark.area.columns().cut(crossing.map(earlier => earlier.area.columns()))
  var patches = List<Patch>()
  for at, columns in pieces {
    invariant every cell: Cell {
      times_listed(patches, cell) == Int(
        at > 0
          and cell.column <= pieces[at - 1].last
          and rows.has(cell.row)
          and is_new_damage(mark, cell, checkout)
      )
    }

    area = Area { left: columns.first, top: rows.first, right: columns.last, bottom: rows.last }
    was = worst_at(mark.panel, Cell { column: area.left, row: area.top }, crossing)
    prove every cell: Cell {
      if area.has(cell) { is_worst_at(was, mark.panel, cell, checkout) }
    }

    is_covered = was is some(severity) and severity >= mark.severity
    if not is_covered { patches.push(Patch { area, was }) }
  }

  patches
}

pub fn worst_at(panel: Size, cell: Cell, marks: [Mark]) -> Size? {
  claim is_worst_at(result, panel, cell, marks)

  var worst: Size? = none
  for mark in marks {
    if mark.panel == panel
        and mark.area.columns().has(cell.column)
        and mark.area.rows().has(cell.row) {
      worst = if worst is some(so_far) { max(so_far, mark.severity) } else { mark.severity }
    }
  }

  worst
}

// Each cell of the joined patches has a checkout severity that it had among the pieces.
spec fn keeps_checkout_severity(joined: [Patch], pieces: [Patch]) -> Bool {
  every whole in joined {
    every cell: Cell {
      if whole.area.has(cell) {
        any piece in pieces { piece.area.has(cell) and piece.was == whole.was }
      }
    }
  }
}

// Joins patches that are stacked, and returns them in reading order. Since each band was joined
// across first, the ranges don't depend on how the checkout damage was written up.
fn join_downward(patches: [Patch]) -> List<Patch> {
  claim every cell: Cell { times_listed(result, cell) == times_listed(patches, cell) }
  claim keeps_checkout_severity(result, patches)

  by_column = patches.sorted_by(patch => (patch.area.left, patch.area.top))
  join_neighbors(by_column).sorted_by(patch => (patch.area.top, patch.area.left))
}

// Joins each patch to the one before it, if they were alike at checkout and make a rectangle.
fn join_neighbors(patches: [Patch]) -> List<Patch> {
  claim every cell: Cell { times_listed(result, cell) == times_listed(patches, cell) }
  claim keeps_checkout_severity(result, patches)

  var joined = List<Patch>()
  for patch in patches {
    if joined.last() is some(last)
        and last.was == patch.was
        and last.area.joined_with(patch.area) is some(area) {
      joined[joined.size - 1] = Patch { area, was: patch.was }
    } else {
      joined.push(patch)
    }
  }

  joined
}

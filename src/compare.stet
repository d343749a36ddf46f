// Decides which return marks are new damage, and in which cells.
import ./grid { Area, Cell, Span }
import ./sheet { Mark }

// Cells that are new or worse. `was` is their worst severity at checkout, or none if they were
// clean.
pub data Patch { area: Area, was: Size? }

// A return mark that's new or worse, and where.
pub data Finding { mark: Mark, patches: List<Patch> }

spec fn is_on(mark: Mark, panel: Size, cell: Cell) -> Bool {
  mark.panel == panel and mark.area.has(cell)
}

// The cell is part of the mark, and no checkout mark covered it at an equal or greater severity.
spec fn is_new_damage(mark: Mark, cell: Cell, checkout: [Mark]) -> Bool {
  mark.area.has(cell) and not any earlier in checkout {
    is_on(earlier, mark.panel, cell) and earlier.severity >= mark.severity
  }
}

spec fn is_worst_at(was: Size?, panel: Size, cell: Cell, marks: [Mark]) -> Bool {
  if was is some(severity) {
    (any mark in marks { is_on(mark, panel, cell) and mark.severity == severity })
      and every mark in marks {
        if is_on(mark, panel, cell) { mark.severity <= severity }
      }
  } else {
    every mark in marks { not is_on(mark, panel, cell) }
  }
}

spec fn times_listed(patches: [Patch], cell: Cell) -> Int {
  patches.count(patch => patch.area.has(cell))
}

// Returns the return marks that are new or worse, in the order of their sheet.
pub fn findings(checkout: [Mark], returned: [Mark]) -> List<Finding> {
  // A mark with even one cell of new damage is reported.
  claim every mark in returned {
    every cell: Cell {
      if is_new_damage(mark, cell, checkout) {
        any finding in result { finding.mark == mark }
      }
    }
  }

  // Only return marks are reported, and each with some cells.
  claim every finding in result {
    returned.has(finding.mark) and not finding.patches.is_empty()
  }

  // Each cell of new damage is listed once, and no other cell is listed.
  claim every finding in result {
    every cell: Cell {
      times_listed(finding.patches, cell)
        == if is_new_damage(finding.mark, cell, checkout) { 1 } else { 0 }
    }
  }

  // A listed cell comes with the worst severity that it had at checkout.
  claim every finding in result {
    every patch in finding.patches {
      every cell: Cell {
        if patch.area.has(cell) { is_worst_at(patch.was, finding.mark.panel, cell, checkout) }
      }
    }
  }

  var all = List<Finding>()
  for mark in returned {
    patches = new_damage(mark, checkout)
    if not patches.is_empty() { all.push(Finding { mark, patches }) }
  }

  all
}

// Cuts the mark into bands of rows, along the edges of the checkout marks. All the rows of a band
// have the same history, so they're judged together.
fn new_damage(mark: Mark, checkout: [Mark]) -> List<Patch> {
  claim every cell: Cell {
    times_listed(result, cell) == if is_new_damage(mark, cell, checkout) { 1 } else { 0 }
  }

  claim every patch in result {
    every cell: Cell {
      if patch.area.has(cell) { is_worst_at(patch.was, mark.panel, cell, checkout) }
    }
  }

  on_panel = checkout.filter(earlier => earlier.panel == mark.panel)
  var patches = List<Patch>()
  for rows in mark.area.rows().cut(on_panel.map(earlier => earlier.area.rows())) {
    crossing = on_panel.filter(earlier => earlier.area.rows().has(rows.first))
    patches.append(join_neighbors(new_damage_in_band(mark, rows, crossing)))
  }

  // Joining across and then down gives ranges that don't depend on how checkout was written up.
  patches.sort_by(patch => (patch.area.left, patch.area.top))
  patches = join_neighbors(patches)
  patches.sort_by(patch => (patch.area.top, patch.area.left))
  patches
}

// `crossing` has the checkout marks that reach these rows, each of which spans them all.
fn new_damage_in_band(mark: Mark, rows: Span, crossing: [Mark]) -> List<Patch> {
  var patches = List<Patch>()
  for columns in mark.area.columns().cut(crossing.map(earlier => earlier.area.columns())) {
    was = worst_in_column(crossing, columns.first)
    if was is some(severity) and severity >= mark.severity { continue }
    area = Area { left: columns.first, top: rows.first, right: columns.last, bottom: rows.last }
    patches.push(Patch { area, was })
  }

  patches
}

fn worst_in_column(marks: [Mark], column: Int) -> Size? {
  var worst: Size? = none
  for mark in marks {
    if mark.area.columns().has(column) {
      worst = if worst is some(so_far) { max(so_far, mark.severity) } else { mark.severity }
    }
  }

  worst
}

// Joins each patch to the one before it, if they have the same history and make a rectangle.
fn join_neighbors(patches: [Patch]) -> List<Patch> {
  var joined = List<Patch>()
  for patch in patches {
    if joined.last() is some(last)
        and last.was == patch.was
        and last.area.joined_with(patch.area) is some(area) {
      joined[joined.size - 1] = Patch { area, was: patch.was }
    } else {
      joined.push(patch)
    }
  }

  joined
}

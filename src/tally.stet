// Counts a panel's cells by their worst severity on each sheet. The bill is worked out from these
// counts alone, so it can't matter how the marks were ordered, split or repeated.
part proofs/tally

import big { Nat }
import ./compare { worst_at }
import ./grid { Cell, Coordinate, Span }
import ./sheet { Mark }

// A cell's worst severity at checkout and at return, or none where no mark has it.
pub data History { was: Size?, now: Size? }

// These are the cells that the report lists.
pub fn History.is_new_or_worse(self) -> Bool { level(@now) > level(@was) }

// How many cells have one history. The largest grid has more than an Int can count.
pub data Count { history: History, cells: Nat }

spec fn covers(mark: Mark, panel: Int, column: Int, row: Int) -> Bool {
  mark.panel == panel
    and mark.area.left <= column <= mark.area.right
    and mark.area.top <= row <= mark.area.bottom
}

spec fn worst(panel: Int, column: Int, row: Int, marks: [Mark]) -> Size? {
  claim if result is some(severity) {
    any mark in marks {
      covers(mark, panel, column, row) and mark.severity == severity
    }
  }

  claim every mark in marks {
    if covers(mark, panel, column, row) { result is some(severity) and mark.severity <= severity }
  }

  last = marks.last() else return none
  others = worst(panel, column, row, marks[..marks.size - 1])
  if not covers(last, panel, column, row) { return others }
  if others is some(severity) and severity > last.severity { others } else { some(last.severity) }
}

pub spec fn history_at(
  panel: Int,
  column: Int,
  row: Int,
  checkout: [Mark],
  returned: [Mark],
) -> History {
  History { was: worst(panel, column, row, checkout), now: worst(panel, column, row, returned) }
}

spec fn row_histories(
  panel: Int,
  columns: Int,
  row: Int,
  checkout: [Mark],
  returned: [Mark],
) -> [History] {
  range_list(1, columns + 1).map(column => history_at(panel, column, row, checkout, returned))
}

// The history of each cell of a grid, once, in reading order.
pub spec fn histories(
  panel: Int,
  columns: Int,
  rows: Int,
  checkout: [Mark],
  returned: [Mark],
) -> [History] {
  range_list(1, rows + 1).flat_map(row => row_histories(panel, columns, row, checkout, returned))
}

pub spec fn is_lighter(one: Size?, other: Size?) -> Bool {
  severity = other else return false
  lighter = one else return true
  lighter < severity
}

pub spec fn comes_before(one: History, other: History) -> Bool {
  is_lighter(one.now, other.now) or (one.now == other.now and is_lighter(one.was, other.was))
}

// Each cell is in exactly one count, no count is zero, and they're in order.
pub spec fn are_counts_of(all: [Count], cells: [History]) -> Bool {
  (every count in all {
    cells.has(count.history) and count.cells.value() == cells.count_of(count.history)
  })
    and (every cell in cells {
      any count in all { count.history == cell }
    })
    and every at, count in all {
      every earlier in 0..at { comes_before(all[earlier].history, count.history) }
    }
}

spec fn counted(counts: Map<History, Nat>, history: History) -> Int {
  if counts.get(history) is some(cells) { cells.value() } else { 0 }
}

// Returns a count for each history that the panel's cells have, from the lightest now, and then
// from the lightest at checkout.
//
// It cuts the grid into bands of rows, along the edges of the marks on both sheets. All the rows of
// a band are alike, so they're counted together.
pub fn count_cells(
  panel: Size,
  last_cell: Cell,
  checkout: [Mark],
  returned: [Mark],
) -> List<Count> {
  claim are_counts_of(result, histories(panel, last_cell.column, last_cell.row, checkout, returned))

  before = checkout.filter(mark => mark.panel == panel)
  after = returned.filter(mark => mark.panel == panel)
  bands =
    (Span { first: 1, last: last_cell.row }).cut((before + after).map(mark => mark.area.rows()))
  var counts = Map<History, Nat>()
  for at, rows in bands {
    invariant every history: History {
      counted(counts, history)
        == histories(
          panel,
          last_cell.column,
          if at > 0 { bands[at - 1].last } else { 0 },
          checkout,
          returned,
        ).count_of(history)
    }

    // No checkout mark starts or ends inside the band.
    prove every mark in checkout {
      if mark.panel == panel { rows.is_uncut_by(mark.area.rows()) }
    }

    // Nor does a return mark.
    prove every mark in returned {
      if mark.panel == panel { rows.is_uncut_by(mark.area.rows()) }
    }

    count_band(edit counts, panel, rows, last_cell.column, checkout, returned)
    proof rows_are_alike(panel, last_cell.column, rows, rows.last, checkout, returned)
  }

  in_order(
    counts,
    proof_only(histories(panel, last_cell.column, last_cell.row, checkout, returned)),
  )
}

// Cuts the band along the edges of the marks that cross it. All the cells of a piece have the same
// history, so its first cell stands for them.
fn count_band(
  edit counts: Map<History, Nat>,
  panel: Size,
  rows: Span,
  last_column: Coordinate,
  checkout: [Mark],
  returned: [Mark],
) {
  proved require every _, cells in counts { cells.value() > 0 }
  claim every _, cells in counts { cells.value() > 0 }
  claim every history: History {
    counted(counts, history)
      == counted(old counts, history)
        + rows.size() * row_histories(panel, last_column, rows.first, checkout, returned)
          .count_of(history)
  }

  before = checkout.filter(mark => mark.panel == panel and mark.area.rows().has(rows.first))
  after = returned.filter(mark => mark.panel == panel and mark.area.rows().has(rows.first))
  pieces =
    (Span { first: 1, last: last_column }).cut((before + after).map(mark => mark.area.columns()))
  for at, columns in pieces {
    invariant every _, cells in counts { cells.value() > 0 }
    invariant every history: History {
      counted(counts, history)
        == counted(old counts, history)
          + rows.size()
            * row_histories(
              panel,
              if at > 0 { pieces[at - 1].last } else { 0 },
              rows.first,
              checkout,
              returned,
            ).count_of(history)
    }

    cell = Cell { column: columns.first, row: rows.first }
    history = History { was: worst_at(panel, cell, before), now: worst_at(panel, cell, after) }
    prove every mark in before { columns.is_uncut_by(mark.area.columns()) }
    prove every mark in after { columns.is_uncut_by(mark.area.columns()) }

    // The whole piece was like its first cell at checkout.
    prove every column in columns.first..columns.last + 1 {
      worst(panel, column, rows.first, checkout) == history.was
    }

    // It is at return, too.
    prove every column in columns.first..columns.last + 1 {
      worst(panel, column, rows.first, returned) == history.now
    }

    proof columns_are_alike(
      panel, columns.first, columns.last, rows.first, history, checkout, returned,
    )
    cells = Nat.from_u64(u64(rows.size())).mul(Nat.from_u64(u64(columns.size())))
    counts[history] = if counts.get(history) is some(so_far) { so_far.add(cells) } else { cells }
  }
}

fn in_order(counts: Map<History, Nat>, all: ProofOnly<[History]>) -> List<Count> {
  proved require every _, cells in counts { cells.value() > 0 }
  proved require every history: History { counted(counts, history) == all.count_of(history) }
  claim are_counts_of(result, all)

  counts
    .map((history, cells) => Count { history, cells })
    .sorted_by(count => (level(count.history.now), level(count.history.was)))
}

// No damage is lighter than any severity.
fn level(severity: Size?) -> Int {
  if severity is some(rank) { rank + 1 } else { 0 }
}

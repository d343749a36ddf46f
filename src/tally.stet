// Counts a panel's cells by their worst severity on each sheet. The bill is worked out from these
// counts alone, so it can't matter how the marks were ordered, split or repeated.
import big { Nat }
import ./compare { worst_at }
import ./grid { Cell, Span }
import ./sheet { Mark }

// A cell's worst severity at checkout and at return, or none where no mark has it.
pub data History { was: Size?, now: Size? }

// These are the cells that the report lists.
pub fn History.is_new_or_worse(self) -> Bool { level(@now) > level(@was) }

// How many cells have one history. The largest grid has more than an Int can count.
pub data Group { history: History, cells: Nat }

// Returns a group for each history that the panel's cells have, from the lightest now, and then
// from the lightest at checkout.
//
// It cuts the grid into bands of rows, along the edges of the marks on both sheets. All the rows of
// a band are alike, so they're counted together.
pub fn groups(panel: Size, last_cell: Cell, checkout: [Mark], returned: [Mark]) -> List<Group> {
  before = checkout.filter(mark => mark.panel == panel)
  after = returned.filter(mark => mark.panel == panel)
  edges = (before + after).map(mark => mark.area.rows())
  var counts = Map<History, Nat>()
  for rows in (Span { first: 1, last: last_cell.row }).cut(edges) {
    count_band(edit counts, panel, rows, last_cell.column, before, after)
  }

  counts
    .map((history, cells) => Group { history, cells })
    .sorted_by(group => (level(group.history.now), level(group.history.was)))
}

// Cuts the band along the edges of the marks that cross it. All the cells of a piece have the same
// history, so its first cell stands for them.
fn count_band(
  edit counts: Map<History, Nat>,
  panel: Size,
  rows: Span,
  last_column: grid.Coordinate,
  checkout: [Mark],
  returned: [Mark],
) {
  before = checkout.filter(mark => mark.area.rows().has(rows.first))
  after = returned.filter(mark => mark.area.rows().has(rows.first))
  edges = (before + after).map(mark => mark.area.columns())
  for columns in (Span { first: 1, last: last_column }).cut(edges) {
    cell = Cell { column: columns.first, row: rows.first }
    history = History { was: worst_at(panel, cell, before), now: worst_at(panel, cell, after) }
    cells = Nat.from_u64(u64(rows.size())).mul(Nat.from_u64(u64(columns.size())))
    counts[history] = if counts.get(history) is some(so_far) { so_far.add(cells) } else { cells }
  }
}

// No damage is lighter than any severity.
fn level(worst: Size?) -> Int {
  if worst is some(severity) { severity + 1 } else { 0 }
}

// Why pricing a group at a time gives the same sums as pricing cell by cell.
part of bill

proof fn groups_add_up(groups: [Group], cells: [History], cents: fn(History) -> Int) {
  require are_groups_of(groups, cells)
  claim groups.sum(group => group.cells.value() * cents(group.history)) == cells.sum(cents)

  prove every group in groups {
    group.cells.value() * cents(group.history)
      == cells.sum(cell => if group.history == cell { cents(cell) } else { 0 })
  } by {
    equal_cells_add_up(cells, group.history, cents)
  }

  prove every cell in cells {
    cents(cell) == groups.sum(group => if group.history == cell { cents(cell) } else { 0 })
  } by {
    one_group_has(groups, cell, cents(cell))
  }

  sum_by_rows_or_columns(
    groups,
    cells,
    (group, cell) => if group.history == cell { cents(cell) } else { 0 },
    group => group.cells.value() * cents(group.history),
    cents,
  )
}

proof fn equal_cells_add_up(cells: [History], history: History, cents: fn(History) -> Int) {
  claim cells.sum(cell => if history == cell { cents(cell) } else { 0 })
    == cells.count_of(history) * cents(history)

  if cells.size > 0 { equal_cells_add_up(cells[..cells.size - 1], history, cents) }
}

proof fn one_group_has(groups: [Group], cell: History, cents: Int) {
  require every at, group in groups {
    every earlier in 0..at { groups[earlier].history != group.history }
  }

  claim groups.sum(group => if group.history == cell { cents } else { 0 })
    == if any group in groups { group.history == cell } { cents } else { 0 }

  if groups.size > 0 { one_group_has(groups[..groups.size - 1], cell, cents) }
}

// The lemmas behind bill.stet's claims. They show that pricing the counts gives the same sums as
// pricing cell by cell, that old damage is free, that only one bill fits a panel's cells, and that
// a min never lowers a bill.
part of bill

proof fn counts_add_up(counts: [Count], cells: [History], cents: fn(History) -> Int) {
  require are_counts_of(counts, cells)
  claim counts.sum(count => count.cells.value() * cents(count.history)) == cells.sum(cents)

  prove every count in counts {
    count.cells.value() * cents(count.history)
      == cells.sum(cell => if count.history == cell { cents(cell) } else { 0 })
  } by {
    equal_cells_add_up(cells, count.history, cents)
  }

  prove every cell in cells {
    cents(cell) == counts.sum(count => if count.history == cell { cents(cell) } else { 0 })
  } by {
    one_count_has(counts, cell, cents(cell))
  }

  sum_by_rows_or_columns(
    counts,
    cells,
    (count, cell) => if count.history == cell { cents(cell) } else { 0 },
    count => count.cells.value() * cents(count.history),
    cents,
  )
}

proof fn equal_cells_add_up(cells: [History], history: History, cents: fn(History) -> Int) {
  claim cells.sum(cell => if history == cell { cents(cell) } else { 0 })
    == cells.count_of(history) * cents(history)

  if cells.size > 0 { equal_cells_add_up(cells[..cells.size - 1], history, cents) }
}

proof fn one_count_has(counts: [Count], cell: History, cents: Int) {
  require every at, count in counts {
    every earlier in 0..at { counts[earlier].history != count.history }
  }

  claim counts.sum(count => if count.history == cell { cents } else { 0 })
    == if any count in counts { count.history == cell } { cents } else { 0 }

  if counts.size > 0 { one_count_has(counts[..counts.size - 1], cell, cents) }
}

proof fn old_panel_is_free(panel: Int, checkout: [Mark], returned: [Mark], scheme: Scheme) {
  require 0 <= panel < scheme.panels.size
  require every mark in returned { not compare.has_new_damage(mark, checkout) }
  claim not has_charged(cells_of(panel, checkout, returned, scheme))

  spec last = scheme.panels[panel].last_cell
  prove every row in 1..last.row + 1 {
    every column in 1..last.column + 1 {
      not is_charged(history_at(panel, column, row, checkout, returned))
    }
  } by {
    old_cell_is_free(panel, Cell { column, row }, checkout, returned)
  }
}

proof fn old_cell_is_free(panel: Int, cell: Cell, checkout: [Mark], returned: [Mark]) {
  require every mark in returned { not compare.has_new_damage(mark, checkout) }
  claim not is_charged(history_at(panel, cell.column, cell.row, checkout, returned))
}

proof fn one_bill_fits(one: PanelBill, other: PanelBill, cells: [History], rates: Rates) {
  require one.panel == other.panel, is_bill_for(one, cells, rates), is_bill_for(other, cells, rates)
  claim one == other

  one_order_fits(one.charges, other.charges)
  prove every at, a in one.charges { a == other.charges[at] } by {
    spec b = other.charges[at]
    a.cells.equals_by_value(b.cells)
    a.per_cell.cents.equals_by_value(b.per_cell.cents)
    a.amount.cents.equals_by_value(b.amount.cents)
  }

  if one.adjustment is some(:raised_to(a) | :limited_to(a))
      and other.adjustment is some(:raised_to(b) | :limited_to(b)) {
    a.cents.equals_by_value(b.cents)
  }
}

proof fn one_order_fits(one: [Charge], other: [Charge]) {
  require are_in_order(one), are_in_order(other)
  require every a in one {
    any b in other { a.history == b.history }
  }

  require every b in other {
    any a in one { a.history == b.history }
  }

  decreases one.size
  claim one.size == other.size and every at, a in one { a.history == other[at].history }

  if one.size > 0 { one_order_fits(one[..one.size - 1], other[..other.size - 1]) }
}

proof fn a_min_never_lowers_a_panel(cells: [History], rates: Rates, with_min: Rates) {
  require adds_at_most_a_min(with_min, rates)
  claim panel_cost(cells, rates) <= panel_cost(cells, with_min)
}

proof fn dearer_panels_add_up(cheaper: [PanelBill], dearer: [PanelBill]) {
  require cheaper.size == dearer.size
  require every at, part in cheaper { part.cents() <= dearer[at].cents() }
  claim cheaper.sum(part => part.cents()) <= dearer.sum(part => part.cents())

  if cheaper.size > 0 {
    dearer_panels_add_up(cheaper[..cheaper.size - 1], dearer[..dearer.size - 1])
  }
}

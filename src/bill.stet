// Works out what the customer pays.
part proofs/bill

import big { Nat }
import ./compare { times_listed }
import ./grid { Cell }
import ./money { Amount }
import ./prices { Rates }
import ./scheme { Scheme }
import ./sheet { Mark }
import ./tally { Count, History, are_counts_of, comes_before, history_at, is_lighter }

// What a panel's new or worse cells with one history cost, each and together.
pub data Charge { history: History, cells: Nat, per_cell: Amount, amount: Amount }

// What a panel costs, where its min or its max makes that more or less than its charges.
pub type Adjustment = raised_to(Amount) | limited_to(Amount)

pub data PanelBill { panel: Size, charges: List<Charge>, adjustment: Adjustment? }

// The excess is applied only if it's less than the total.
pub data Bill { panels: List<PanelBill>, total: Amount, applied_excess: Amount? }

pub fn PanelBill.cost(self) -> Amount {
  if @adjustment is some(:raised_to(cost) | :limited_to(cost)) { cost } else { sum(@charges) }
}

pub fn Bill.to_pay(self) -> Amount { @applied_excess else @total }

// The history of each cell of the panel's grid, once.
spec fn cells_of(panel: Int, checkout: [Mark], returned: [Mark], scheme: Scheme) -> [History] {
  defined = scheme.panels.get(panel) else return []
  tally.histories(panel, defined.last_cell.column, defined.last_cell.row, checkout, returned)
}

spec fn is_charged(cell: History) -> Bool { is_lighter(cell.was, cell.now) }

spec fn has_charged(cells: [History]) -> Bool {
  any cell in cells { is_charged(cell) }
}

spec fn cents_for(worst: Size?, rates: Rates) -> Int {
  severity = worst else return 0
  listed = rates.per_cell.get(severity) else return 0
  listed.value()
}

spec fn cell_cost(cell: History, rates: Rates) -> Int {
  if is_charged(cell) { cents_for(cell.now, rates) - cents_for(cell.was, rates) } else { 0 }
}

spec fn cents_left(most: Amount, cells: [History], rates: Rates) -> Int {
  max(most.value() - cells.sum(cell => cents_for(cell.was, rates)), 0)
}

spec fn panel_cost(cells: [History], rates: Rates) -> Int {
  full = cells.sum(cell => cell_cost(cell, rates))
  raised = if rates.min is some(least) and full > 0 { max(full, least.value()) } else { full }
  if rates.max is some(most) { min(raised, cents_left(most, cells, rates)) } else { raised }
}

spec fn cents_charged(charges: [Charge]) -> Int { charges.sum(one => one.amount.value()) }

spec fn PanelBill.cents(self) -> Int {
  match @adjustment {
    some(:raised_to(cost) | :limited_to(cost)) => cost.value()
    none => cents_charged(@charges)
  }
}

spec fn is_charge_for(one: Charge, cells: [History], rates: Rates) -> Bool {
  is_charged(one.history)
    and cells.has(one.history)
    and one.cells.value() == cells.count_of(one.history)
    and one.per_cell.value() == cell_cost(one.history, rates)
    and one.amount.value() == one.cells.value() * one.per_cell.value()
}

spec fn are_in_order(charges: [Charge]) -> Bool {
  every at, one in charges {
    every earlier in 0..at { comes_before(charges[earlier].history, one.history) }
  }
}

// Each new or worse cell is in exactly one charge, no other cell is in any, and they're in order.
spec fn are_charges_for(charges: [Charge], cells: [History], rates: Rates) -> Bool {
  (every one in charges { is_charge_for(one, cells, rates) })
    and (every cell in cells {
      if is_charged(cell) {
        any one in charges { one.history == cell }
      }
    })
    and are_in_order(charges)
}

spec fn is_bill_for(part: PanelBill, cells: [History], rates: Rates) -> Bool {
  are_charges_for(part.charges, cells, rates)
    and cents_charged(part.charges) == cells.sum(cell => cell_cost(cell, rates))
    and part.cents() == panel_cost(cells, rates)
    and match part.adjustment {
      some(:raised_to(cost)) => cost.value() > cents_charged(part.charges)
      some(:limited_to(cost)) => cost.value() < cents_charged(part.charges)
      none => true
    }
}

// The rates are those of the scheme's panels, in its order.
pub fn work_out(
  checkout: [Mark],
  returned: [Mark],
  scheme: Scheme,
  rates: [Rates],
  excess: Amount?,
) -> Bill {
  require rates.size == scheme.panels.size

  // The bill has the panels with a new or worse cell, in order, each with the charges for its
  // cells.
  claim result.panels.map(part => part.panel) == range_list(0, rates.size)
    .filter(panel => has_charged(cells_of(panel, checkout, returned, scheme)))

  claim every part in result.panels {
    part.panel < rates.size
      and is_bill_for(part, cells_of(part.panel, checkout, returned, scheme), rates[part.panel])
  }

  // The total is the sum of what's shown, and the customer pays that or the excess, if it's less.
  claim result.total.value() == result.panels.sum(part => part.cents())
  claim result.applied_excess
    == if excess is some(most) and most.value() < result.total.value() { excess } else { none }

  // Nobody pays more than the excess, or more for a panel than what was left of it.
  claim if excess is some(most) { result.to_pay().value() <= most.value() }
  claim every part in result.panels {
    if rates.get(part.panel)?.max is some(most) {
      part.cents()
        <= cents_left(most, cells_of(part.panel, checkout, returned, scheme), rates[part.panel])
    }
  }

  // A min counts once. A panel costs more than its charges only if it has a min and they aren't
  // zero, and then it costs no more than that min.
  claim every part in result.panels {
    if part.cents() > cents_charged(part.charges) {
      cents_charged(part.charges) > 0
        and rates.get(part.panel)?.min is some(least)
        and part.cents() <= least.value()
    }
  }

  var panels = List<PanelBill>(), total = Amount.zero()
  for at, panel in scheme.panels {
    spec cells = cells_of(at, checkout, returned, scheme)
    counts = tally.count_cells(at, panel.last_cell, checkout, returned)
    part = bill_panel(at, counts, rates[at], proof_only(cells))
    prove if part.charges.size > 0 { cells.has(part.charges[0].history) }
    prove has_charged(cells) == (part.charges.size > 0)
    total = total.plus(part.cost())
    if not part.charges.is_empty() { panels.push(part) }
  }

  Bill { panels, total, applied_excess: if_lower(excess, total) }
}

fn bill_panel(
  panel: Size,
  counts: [Count],
  rates: Rates,
  cells: ProofOnly<[History]>,
) -> PanelBill {
  proved require are_counts_of(counts, cells)
  claim result.panel == panel and is_bill_for(result, cells, rates)

  charges =
    counts.filter(count => count.history.is_new_or_worse()).map(count => charge(count, rates))
  proof counts_add_up(counts, cells, cell => cell_cost(cell, rates))
  proof counts_add_up(counts, cells, cell => cents_for(cell.was, rates))
  prove cents_charged(charges)
    == counts.sum(count => count.cells.value() * cell_cost(count.history, rates))
  prove are_charges_for(charges, cells, rates)
  PanelBill {
    panel,
    charges,
    adjustment: adjust(sum(charges), rates.min, left_of_max(counts, rates)),
  }
}

// A panel never costs more than what's left of its max, even if that's less than its min.
fn adjust(charged: Amount, least: Amount?, left: Amount?) -> Adjustment? {
  if if_lower(left, charged) is some(limit) { return :limited_to(limit) }
  if charged.cents.is_zero() { return none }  // The panel isn't sent for repair.
  asked = try least
  raised = if_lower(left, asked) else asked
  if charged.is_below(raised) { :raised_to(raised) } else { none }
}

fn charge(count: Count, rates: Rates) -> Charge {
  per_cell = price(count.history.now, rates).minus(price(count.history.was, rates))
    else panic("worse damage never has a lower price")
  Charge {
    history: count.history,
    cells: count.cells,
    per_cell,
    amount: per_cell.times(count.cells),
  }
}

// What the panel was still worth at checkout, if it has a max.
fn left_of_max(counts: [Count], rates: Rates) -> Amount? {
  claim (result is none) == (rates.max is none)
  claim if rates.max is some(most) and result is some(left) {
    left.value() == max(
      most.value() - counts.sum(count => count.cells.value() * cents_for(count.history.was, rates)),
      0,
    )
  }

  most = try rates.max
  var used = Amount.zero()
  for at, count in counts {
    invariant used.value()
      == counts[..at].sum(done => done.cells.value() * cents_for(done.history.was, rates))

    used = used.plus(price(count.history.was, rates).times(count.cells))
  }

  most.minus(used) else Amount.zero()
}

fn price(worst: Size?, rates: Rates) -> Amount {
  claim result.value() == cents_for(worst, rates)

  if worst is some(severity) { rates.per_cell[severity] } else { Amount.zero() }
}

fn sum(charges: [Charge]) -> Amount {
  claim result.value() == cents_charged(charges)

  var total = Amount.zero()
  for one in charges { total = total.plus(one.amount) }
  total
}

// Returns the limit, if there's one and it lowers the amount.
fn if_lower(limit: Amount?, amount: Amount) -> Amount? {
  if limit is some(most) and most.is_below(amount) { most } else { none }
}

// The cells that are charged for are those that the report lists.
pub proof fn charged_cells_are_listed(panel: Size, cell: Cell, checkout: [Mark], returned: [Mark]) {
  spec history = history_at(panel, cell.column, cell.row, checkout, returned)
  claim is_charged(history) == any finding in compare.findings(checkout, returned) {
    finding.mark.panel == panel and times_listed(finding.patches, cell) > 0
  }
}

// A customer whose car has only old damage is charged nothing.
pub proof fn old_damage_is_free(
  checkout: [Mark],
  returned: [Mark],
  scheme: Scheme,
  rates: [Rates],
  excess: Amount?,
) {
  require rates.size == scheme.panels.size
  require every mark in returned { not compare.has_new_damage(mark, checkout) }

  claim if work_out(checkout, returned, scheme, rates, excess) returns due {
    due.panels.is_empty() and due.to_pay().value() == 0
  }

  prove every panel in 0..rates.size {
    not has_charged(cells_of(panel, checkout, returned, scheme))
  } by {
    old_panel_is_free(panel, checkout, returned, scheme)
  }
}

// Two pairs of sheets that give each cell the same worst severities get the same bill, however
// their marks are ordered, split or repeated.
pub proof fn only_the_worst_counts(
  checkout: [Mark],
  returned: [Mark],
  other_checkout: [Mark],
  other_returned: [Mark],
  scheme: Scheme,
  rates: [Rates],
  excess: Amount?,
) {
  require rates.size == scheme.panels.size
  require every panel in 0..rates.size {
    cells_of(panel, checkout, returned, scheme)
      == cells_of(panel, other_checkout, other_returned, scheme)
  }

  claim if work_out(checkout, returned, scheme, rates, excess) returns one {
    if work_out(other_checkout, other_returned, scheme, rates, excess) returns other {
      one == other
    }
  }

  if work_out(checkout, returned, scheme, rates, excess) returns one
      and work_out(other_checkout, other_returned, scheme, rates, excess) returns other {
    prove one.panels.map(part => part.panel) == other.panels.map(part => part.panel)
    prove every at, part in one.panels { part == other.panels[at] } by {
      one_bill_fits(
        part,
        other.panels[at],
        cells_of(part.panel, checkout, returned, scheme),
        rates[part.panel],
      )
    }

    one.total.cents.equals_by_value(other.total.cents)
  }
}

spec fn adds_at_most_a_min(changed: Rates, rates: Rates) -> Bool {
  changed.per_cell == rates.per_cell
    and changed.max == rates.max
    and (rates.min is none or changed.min == rates.min)
}

// Adding a min to any panels that had none lowers neither the total nor what the customer pays.
pub proof fn a_min_never_lowers_a_bill(
  checkout: [Mark],
  returned: [Mark],
  scheme: Scheme,
  rates: [Rates],
  with_mins: [Rates],
  excess: Amount?,
) {
  require rates.size == scheme.panels.size, with_mins.size == rates.size
  require every panel, one in rates { adds_at_most_a_min(with_mins[panel], one) }

  claim if work_out(checkout, returned, scheme, rates, excess) returns plain {
    if work_out(checkout, returned, scheme, with_mins, excess) returns raised {
      plain.total.value() <= raised.total.value()
        and plain.to_pay().value() <= raised.to_pay().value()
    }
  }

  if work_out(checkout, returned, scheme, rates, excess) returns plain
      and work_out(checkout, returned, scheme, with_mins, excess) returns raised {
    prove every at, part in plain.panels { part.cents() <= raised.panels[at].cents() } by {
      a_min_never_lowers_a_panel(
        cells_of(part.panel, checkout, returned, scheme),
        rates[part.panel],
        with_mins[part.panel],
      )
    }

    dearer_panels_add_up(plain.panels, raised.panels)
  }
}

// Works out what the customer pays.
import big { Nat }
import ./money { Amount }
import ./prices { Rates }
import ./scheme { Scheme }
import ./sheet { Mark }
import ./tally { Group, History }

// What a panel's new or worse cells with one history cost, each and together.
pub data Charge { history: History, cells: Nat, per_cell: Amount, amount: Amount }

// `limited_to` is what's left of the panel's max, if that's less than its charges.
pub data PanelBill { panel: Size, charges: List<Charge>, limited_to: Amount? }

// `limited_to` is the excess, if that's less than the total.
pub data Bill { panels: List<PanelBill>, total: Amount, limited_to: Amount? }

pub fn PanelBill.cost(self) -> Amount { @limited_to else sum(@charges) }

pub fn Bill.to_pay(self) -> Amount { @limited_to else @total }

// The rates are those of the scheme's panels, in its order.
pub fn work_out(
  checkout: [Mark],
  returned: [Mark],
  scheme: Scheme,
  rates: [Rates],
  excess: Amount?,
) -> Bill {
  var panels = List<PanelBill>(), total = Amount.zero()
  for at, panel in scheme.panels {
    part = bill_panel(at, tally.groups(at, panel.last_cell, checkout, returned), rates[at])
    total = total.plus(part.cost())
    if not part.charges.is_empty() { panels.push(part) }
  }

  Bill { panels, total, limited_to: if_lower(excess, total) }
}

fn bill_panel(panel: Size, groups: [Group], rates: Rates) -> PanelBill {
  charges =
    groups.filter(group => group.history.is_new_or_worse()).map(group => charge(group, rates))
  PanelBill { panel, charges, limited_to: if_lower(left_of_max(groups, rates), sum(charges)) }
}

fn charge(group: Group, rates: Rates) -> Charge {
  per_cell = price(group.history.now, rates).minus(price(group.history.was, rates))
    else panic("worse damage never has a lower price")
  Charge {
    history: group.history,
    cells: group.cells,
    per_cell,
    amount: per_cell.times(group.cells),
  }
}

// What the panel was still worth at checkout, if it has a max.
fn left_of_max(groups: [Group], rates: Rates) -> Amount? {
  most = try rates.max
  var used = Amount.zero()
  for group in groups {
    used = used.plus(price(group.history.was, rates).times(group.cells))
  }

  most.minus(used) else Amount.zero()
}

fn price(worst: Size?, rates: Rates) -> Amount {
  if worst is some(severity) { rates.per_cell[severity] } else { Amount.zero() }
}

fn sum(charges: [Charge]) -> Amount {
  var total = Amount.zero()
  for one in charges { total = total.plus(one.amount) }
  total
}

// Returns the limit, if there's one and it lowers the amount.
fn if_lower(limit: Amount?, amount: Amount) -> Amount? {
  if limit is some(most) and most.is_below(amount) { most } else { none }
}

// Writes the bill that the customer reads.
import ./bill { Bill, Charge, PanelBill }
import ./money { amount_text }
import ./report { severity_name }
import ./scheme { Scheme }

spec fn charge_text(charge: Charge, scheme: Scheme) -> [u8] {
  now = charge.history.now else return []
  state = if charge.history.was is some(was) {
    "was ".bytes + severity_name(was, scheme)
  } else {
    "new".bytes
  }

  "  ".bytes
    + severity_name(now, scheme)
    + ", "
    + state
    + ": "
    + decimal(charge.cells.value())
    + " x "
    + amount_text(charge.per_cell)
    + " = "
    + amount_text(charge.amount)
    + "\n"
}

spec fn entry_text(part: PanelBill, scheme: Scheme) -> [u8] {
  panel = scheme.panels.get(part.panel) else return []
  "{panel.code}  {panel.name}\n".bytes
    + part.charges.flat_map(charge => charge_text(charge, scheme))
    + match part.adjustment {
      some(:raised_to(cost)) => "  raised to ".bytes + amount_text(cost) + "\n"
      some(:limited_to(cost)) => "  limited to ".bytes + amount_text(cost) + "\n"
      none => []
    }
}

spec fn ending_text(due: Bill) -> [u8] {
  total = "Total: ".bytes + amount_text(due.total) + "\n"
  excess = due.applied_excess else return total + "To pay: " + amount_text(due.total) + "\n"
  total
    + "Limited to the excess: "
    + amount_text(excess)
    + "\nTo pay: "
    + amount_text(excess)
    + "\n"
}

pub fn write(due: Bill, scheme: Scheme) -> Text {
  // The text has every panel, charge, raise and limit of the bill, in order, and nothing else.
  claim result
    == "Charges\n".bytes + due.panels.flat_map(part => entry_text(part, scheme)) + ending_text(due)

  var text = "Charges\n"
  for part in due.panels { text.add(entry(part, scheme)) }
  text.add(ending(due))
  text
}

fn entry(part: PanelBill, scheme: Scheme) -> Text {
  claim result == entry_text(part, scheme)

  panel = scheme.panels[part.panel]
  var text = "{panel.code}  {panel.name}\n"
  for charge in part.charges { text.add(charge_line(charge, scheme)) }
  match part.adjustment {
    some(:raised_to(cost)) => text.add("  raised to {cost.text()}\n")
    some(:limited_to(cost)) => text.add("  limited to {cost.text()}\n")
    none => {}
  }

  text
}

fn charge_line(charge: Charge, scheme: Scheme) -> Text {
  claim result == charge_text(charge, scheme)

  now = charge.history.now else panic("a cell that's charged for is damaged")
  state = if charge.history.was is some(was) { "was {scheme.severities[was].name}" } else { "new" }
  product = "{charge.cells.decimal()} x {charge.per_cell.text()} = {charge.amount.text()}"
  "  {scheme.severities[now].name}, {state}: {product}\n"
}

fn ending(due: Bill) -> Text {
  claim result == ending_text(due)

  var text = "Total: {due.total.text()}\n"
  if due.applied_excess is some(excess) { text.add("Limited to the excess: {excess.text()}\n") }
  text.add("To pay: {due.to_pay().text()}\n")
  text
}

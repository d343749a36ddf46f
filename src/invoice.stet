// Writes the bill that the customer reads.
import ./bill { Bill, Charge, PanelBill }
import ./scheme { Scheme }

pub fn write(due: Bill, scheme: Scheme) -> Text {
  var text = "Charges\n"
  for part in due.panels { text.add(entry(part, scheme)) }
  text.add(ending(due))
  text
}

fn entry(part: PanelBill, scheme: Scheme) -> Text {
  panel = scheme.panels[part.panel]
  var text = "{panel.code}  {panel.name}\n"
  for charge in part.charges { text.add(charge_line(charge, scheme)) }
  if part.limited_to is some(left) { text.add("  limited to {left.text()}\n") }
  text
}

fn charge_line(charge: Charge, scheme: Scheme) -> Text {
  now = charge.history.now else panic("a cell that's charged for is damaged")
  state = if charge.history.was is some(was) { "was {scheme.severities[was].name}" } else { "new" }
  product = "{charge.cells.decimal()} x {charge.per_cell.text()} = {charge.amount.text()}"
  "  {scheme.severities[now].name}, {state}: {product}\n"
}

fn ending(due: Bill) -> Text {
  var text = "Total: {due.total.text()}\n"
  if due.limited_to is some(excess) { text.add("Limited to the excess: {excess.text()}\n") }
  text.add("To pay: {due.to_pay().text()}\n")
  text
}

import ./helpers { amount, marks, scheme_of }
import ./source

const company = scheme_of("""
  panel HD 6x4 Hood
  panel LFD 4x3 Left front door
  severity 1 scuff
  severity 2 scratch
  severity 3 dent
  """)

const plain_prices = "HD 10 20 45.05\nLFD 12.50 25 60 max 240"
const prices_with_mins = "HD 10 10 25 min 75\nLFD 10 25 60 min 90 max 240"

fn bill(checkout: Str, returned: Str, excess: Amount? = none, list: Str = plain_prices) -> Bill {
  rates = prices.parse(source.lines(list), company)
  work_out(marks(checkout, company), marks(returned, company), company, rates, excess)
}

fn to_pay(checkout: Str, returned: Str) -> Text { bill(checkout, returned).to_pay().text() }

test "a cell is charged once, at its worst" {
  expect to_pay("", "HD:A1:3 HD:A1-B1:1 HD:A1:3") == "55.05"
}

test "a worse cell costs the difference from the worst that it had" {
  expect to_pay("HD:A1:2 HD:A1:1", "HD:A1:3") == "25.05"
}

test "old damage costs nothing, and a repair earns nothing" {
  expect bill("HD:A1-B1:3 HD:C1:2", "HD:A1:1 HD:C1:2").panels.is_empty()
  expect to_pay("HD:A1-B1:3 HD:C1:2", "HD:A1:1 HD:C1-D1:2") == "20.00"
}

test "a panel costs at most what was left of its max" {
  expect to_pay("", "LFD:A1-D3:3 HD:A1:1") == "250.00"

  // Each cell of checkout damage counts once, whether or not it's on the return sheet.
  returned = each("LFD:A2-D3:3", "LFD:A1-D3:3")
  expect to_pay("LFD:A1-D1:3 LFD:A1:3", returned) == "0.00"
  expect to_pay("LFD:A1-B1:1 LFD:A1:2 HD:A1:3", returned) == "202.50"
  expect to_pay("LFD:A1-D2:3", returned) == "0.00"
}

test "a limit is given only if it lowers the sum" {
  expect bill("", "LFD:A1-D1:3").panels[0].adjustment is none
  expect bill("", "HD:A1:1", Amount.read("10")).applied_excess is none
  expect bill("", "HD:A1:1", Amount.read("9.99")).applied_excess == Amount.read("9.99")
  expect bill("", "HD:A1:1", Amount.zero()).to_pay() == Amount.zero()
}

test "a panel is raised to its min once, for new or worse cells" {
  (checkout, returned) =
    each(("", "HD:A1:1"), ("HD:A1:1", "HD:A1:3"), ("HD:A1:1", "HD:A1-B1:3 HD:C1:1 HD:C1:1"))
  due = bill(checkout, returned, list: prices_with_mins)
  expect due.panels[0].adjustment == :raised_to(amount("75"))
  expect due.total == amount("75")
}

test "a panel isn't raised if it reaches its min, or costs nothing" {
  (returned, total) = each(("HD:A2-C2:3", "75"), ("HD:A2-D2:3", "100"), ("HD:A1:2", "0"))
  due = bill("HD:A1:1", returned, list: prices_with_mins)
  expect due.panels[0].adjustment is none
  expect due.total == amount(total)
}

test "a min never takes a panel past what was left of its max" {
  (checkout, adjustment, total) = each(
    ("LFD:A1-B1:3 LFD:A2-C2:1", some(Adjustment.raised_to(amount("90"))), "90"),
    ("LFD:A1-C1:3", some(Adjustment.raised_to(amount("60"))), "60"),
    ("LFD:A1-C1:3 LFD:D1:2 LFD:A2:1", none, "25"),
    ("LFD:A1-C1:3 LFD:A2-B2:2", some(Adjustment.limited_to(amount("10"))), "10"),
    ("LFD:A1-D1:3", some(Adjustment.limited_to(amount("0"))), "0"),
  )
  due = bill(checkout, "LFD:D3:2", list: prices_with_mins)
  expect due.panels[0].adjustment == adjustment
  expect due.total == amount(total)
}

test "the excess limits a total of raised panels" {
  due = bill("", "HD:A1:1 LFD:A1:1", amount("100"), list: prices_with_mins)
  expect due.total == amount("165")
  expect due.to_pay() == amount("100")
}

import ./scheme as schemes
import ./sheet
import ./source

const company = schemes.parse("""
  panel HD 6x4 Hood
  panel LFD 4x3 Left front door
  severity 1 scuff
  severity 2 scratch
  severity 3 dent
  """)

fn marks(codes: Str) -> List<Mark> { sheet.parse(source.lines(codes), company) }

fn bill(checkout: Str, returned: Str, excess: Amount? = none) -> Bill {
  rates = prices.parse(source.lines("HD 10 20 45.05\nLFD 12.50 25 60 max 240"), company)
  work_out(marks(checkout), marks(returned), company, rates, excess)
}

fn to_pay(checkout: Str, returned: Str) -> Text { bill(checkout, returned).to_pay().text() }

test "a cell is charged once, at its worst" {
  expect to_pay("", "HD:A1:3 HD:A1-B1:1 HD:A1:3") == "55.05"
}

test "a worse cell costs the difference from the worst that it had" {
  expect to_pay("HD:A1:2 HD:A1:1", "HD:A1:3") == "25.05"
}

test "old damage costs nothing, and a repair earns nothing" {
  expect bill("HD:A1-B1:3 HD:C1:2", "HD:A1:1 HD:C1:2").panels.is_empty()
  expect to_pay("HD:A1-B1:3 HD:C1:2", "HD:A1:1 HD:C1-D1:2") == "20.00"
}

test "a panel costs at most what was left of its max" {
  expect to_pay("", "LFD:A1-D3:3 HD:A1:1") == "250.00"

  // Each cell of checkout damage counts once, whether or not it's on the return sheet.
  returned = each("LFD:A2-D3:3", "LFD:A1-D3:3")
  expect to_pay("LFD:A1-D1:3 LFD:A1:3", returned) == "0.00"
  expect to_pay("LFD:A1-B1:1 LFD:A1:2 HD:A1:3", returned) == "202.50"
  expect to_pay("LFD:A1-D2:3", returned) == "0.00"
}

test "a limit is given only if it lowers the sum" {
  expect bill("", "LFD:A1-D1:3").panels[0].limited_to is none
  expect bill("", "HD:A1:1", Amount.read("10")).limited_to is none
  expect bill("", "HD:A1:1", Amount.read("9.99")).limited_to == Amount.read("9.99")
  expect bill("", "HD:A1:1", Amount.zero()).to_pay() == Amount.zero()
}

import ./helpers { marks, scheme_of }
import ./money { Amount }
import ./prices
import ./source

const company = scheme_of("""
  panel HD 60x40 Hood
  panel LFD 4x3 Left front door
  panel RB 6x2 Rear bumper
  severity 1 scuff
  severity 2 scratch
  severity 3 dent
  """)

fn invoice(checkout: Str, returned: Str, excess: Amount? = none) -> Text {
  rates = prices.parse(source.lines("LFD 12.50 25 60 min 90 max 175\n* 10 20 45.05"), company)
  write(
    bill.work_out(marks(checkout, company), marks(returned, company), company, rates, excess),
    company,
  )
}

test "a bill with both kinds of charge, and both limits" {
  expect invoice("LFD:B2:2", "RB:D1:1 LFD:B2-C3:3", Amount.read("100")) == """
    Charges
    LFD  Left front door
      dent, new: 3 x 60.00 = 180.00
      dent, was scratch: 1 x 35.00 = 35.00
      limited to 150.00
    RB  Rear bumper
      scuff, new: 1 x 10.00 = 10.00
    Total: 160.00
    Limited to the excess: 100.00
    To pay: 100.00

    """
}

test "a raised panel ends with its min, or with what was left of its max if that's less" {
  (checkout, cost) = each(("", "90.00"), ("LFD:A1-B1:3", "55.00"))
  expect invoice(checkout, "LFD:D3:1") == """
    Charges
    LFD  Left front door
      scuff, new: 1 x 12.50 = 12.50
      raised to {cost}
    Total: {cost}
    To pay: {cost}

    """
}

test "large numbers have no separators" {
  expect invoice("", "HD:A1-BH40:1")
    == "Charges\nHD  Hood\n  scuff, new: 2400 x 10.00 = 24000.00\nTotal: 24000.00\nTo pay: 24000.00\n"
}

test "a bill for nothing keeps its heading and its closing lines" {
  expect invoice("HD:A1:2", "HD:A1:1", Amount.zero()) == "Charges\nTotal: 0.00\nTo pay: 0.00\n"
}

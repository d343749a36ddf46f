import ./helpers { marks, scheme_of }

const company = scheme_of("""
  panel HD 6x4 Hood
  severity S scuff
  severity C scratch
  severity D dent
  """)

fn report(checkout: Str, returned: Str) -> Text {
  write(marks(checkout, company), marks(returned, company), company)
}

test "a mark's cells are grouped by what they were at checkout" {
  expect report("HD:A1:C HD:B1:S HD:C1-C2:D HD:D2:S", "HD:C1:S\nhd:a1-d2:d HD:F4:S") == """
    HD:A1-D2:D  Hood, dent (return sheet, line 2)
      new:   D1, A2-B2
      worse: B1, D2 (was scuff)
      worse: A1 (was scratch)

    HD:F4:S  Hood, scuff (return sheet, line 2)
      new:   F4

    New or worse: 2 of 3 return marks.

    """
}

test "a car with only old damage gets one line" {
  expect report("HD:A1:D", "HD:A1:S") == "No new damage.\n"
}

test "an empty sheet is pointed out" {
  expect report("HD:A1:D", "") == "No new damage.\nThe return sheet has no marks.\n"
  expect report("# to do", "HD:A1:S") == """
    HD:A1:S  Hood, scuff (return sheet, line 1)
      new:   A1

    New or worse: 1 of 1 return mark.
    The checkout sheet has no marks.

    """
}

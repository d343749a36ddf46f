// Bills that were worked out by hand, each with its report.
import server/scenarios { CommandResult, run_command, write_file }
import ../main { with_tool }

const small_company = """
  panel HD 6x4 Hood
  panel LFD 4x3 Left front door
  panel RB 6x2 Rear bumper
  severity 1 scuff
  severity 2 scratch
  severity 3 dent
  """

const small_prices =
  "# a cell's price: scuff, scratch, dent\nlfd 12.50 25 60 max 400\n* 10 20 45.05\n"

pub fn run_priced(
  before: Str,
  after: Str,
  list: Str = small_prices,
  options: Str = "",
) -> CommandResult {
  write_file("spec", small_company)
  write_file("prices", list)
  write_file("out", before)
  write_file("back", after)
  run_command("--prices prices {options} out back spec")
}

test "new and worse cells are priced, in the specification's order" with scenarios {
  expected = """
    RB:A1-D1:1  Rear bumper, scuff (return sheet, line 1)
      new:   D1

    LFD:B2-C3:3  Left front door, dent (return sheet, line 2)
      new:   C2, B3-C3
      worse: B2 (was scratch)

    New or worse: 2 of 2 return marks.

    Charges
    LFD  Left front door
      dent, new: 3 x 60.00 = 180.00
      dent, was scratch: 1 x 35.00 = 35.00
    RB  Rear bumper
      scuff, new: 1 x 10.00 = 10.00
    Total: 225.00
    To pay: 225.00

    """
  with_tool(() => {
    outcome = run_priced("LFD:B2:2 RB:A1-C1:1\n", "RB:A1-D1:1\nLFD:B2-C3:3\n")
    expect outcome == CommandResult { stdout: expected }
  })
}

test "a cell that several marks list is charged once" with scenarios {
  expected = """
    HD:A1-D1:2  Hood, scratch (return sheet, line 1)
      new:   C1-D1
      worse: A1 (was scuff)

    HD:B1-C1:3  Hood, dent (return sheet, line 2)
      new:   C1
      worse: B1 (was scratch)

    HD:B1-C1:3  Hood, dent (return sheet, line 3)
      new:   C1
      worse: B1 (was scratch)

    New or worse: 3 of 3 return marks.

    Charges
    HD  Hood
      scratch, new: 1 x 20.00 = 20.00
      scratch, was scuff: 1 x 10.00 = 10.00
      dent, new: 1 x 45.05 = 45.05
      dent, was scratch: 1 x 25.05 = 25.05
    Total: 100.10
    To pay: 100.10

    """
  with_tool(() => {
    outcome = run_priced(
      "HD:A1:1 HD:B1:2\n",
      "HD:A1-D1:2\nHD:B1-C1:3\nHD:B1-C1:3\n",
      options: "--excess 100.10",
    )
    expect outcome == CommandResult { stdout: expected }
  })
}

test "a panel's max and the excess both limit the bill" with scenarios {
  expected = """
    LFD:A2-D2:3  Left front door, dent (return sheet, line 1)
      new:   A2-D2

    HD:A1:3  Hood, dent (return sheet, line 1)
      new:   A1

    New or worse: 2 of 2 return marks.

    Charges
    HD  Hood
      dent, new: 1 x 45.05 = 45.05
    LFD  Left front door
      dent, new: 4 x 60.00 = 240.00
      limited to 160.00
    Total: 205.05
    Limited to the excess: 200.00
    To pay: 200.00

    """
  with_tool(() => {
    outcome =
      run_priced("LFD:A1-D1:3 LFD:A1-B1:1\n", "LFD:A2-D2:3 HD:A1:3\n", options: "--excess 200")
    expect outcome == CommandResult { stdout: expected }
  })
}

test "a panel that costs nothing is still on the bill" with scenarios {
  expected = """
    LFD:A1-D3:3  Left front door, dent (return sheet, line 1)
      new:   A3-D3

    RB:A1:2  Rear bumper, scratch (return sheet, line 1)
      worse: A1 (was scuff)

    HD:A1-B1:2  Hood, scratch (return sheet, line 1)
      new:   A1-B1

    New or worse: 3 of 3 return marks.

    Charges
    HD  Hood
      scratch, new: 2 x 20.00 = 40.00
    LFD  Left front door
      dent, new: 4 x 60.00 = 240.00
      limited to 0.00
    RB  Rear bumper
      scratch, was scuff: 1 x 0.00 = 0.00
    Total: 40.00
    To pay: 40.00

    """
  with_tool(() => {
    outcome = run_priced(
      "LFD:A1-D2:3 RB:A1:1\n",
      "LFD:A1-D3:3 RB:A1:2 HD:A1-B1:2\n",
      list: "LFD 12.50 25 60 max 400\n* 20 20 45 MAX 40\n",
    )
    expect outcome == CommandResult { stdout: expected }
  })
}

test "a car with no new damage gets a bill for nothing" with scenarios {
  expected = """
    No new damage.

    Charges
    Total: 0.00
    To pay: 0.00

    """
  with_tool(() => {
    outcome = run_priced("HD:A1-B2:2 HD:C1-C2:3\n", "HD:B1-C2:2\n", options: "--excess 500")
    expect outcome == CommandResult { stdout: expected }
  })
}

test "sheets with no marks are pointed out ahead of a bill for nothing" with scenarios {
  expected = """
    No new damage.
    The checkout sheet has no marks.
    The return sheet has no marks.

    Charges
    Total: 0.00
    To pay: 0.00

    """
  with_tool(() => {
    expect run_priced("", "# to do\n", list: "* 10 20 45.05\n")
      == CommandResult { stdout: expected }
  })
}

test "two files with the same text are an unchanged car" with scenarios {
  with_tool(() => {
    expect run_priced("LFD:B2-C3:3\n", "LFD:B2-C3:3\n")
      == CommandResult { stdout: "No new damage.\n\nCharges\nTotal: 0.00\nTo pay: 0.00\n" }
  })
}

test "a panel below its min is raised to it" with scenarios {
  expected = """
    RB:A1-D1:1  Rear bumper, scuff (return sheet, line 2)
      new:   D1

    New or worse: 1 of 2 return marks.

    Charges
    RB  Rear bumper
      scuff, new: 1 x 10.00 = 10.00
      raised to 75.00
    Total: 75.00
    To pay: 75.00

    """
  with_tool(() => {
    outcome = run_priced(
      "HD:A1:2 RB:A1-C1:1\n",
      "HD:A1:2\nRB:A1-D1:1\n",
      list: "LFD 12.50 25 60 min 90 max 400\n* 10 20 45.05 min 75\n",
    )
    expect outcome == CommandResult { stdout: expected }
  })
}

test "a min counts once for a panel's new and worse cells" with scenarios {
  expected = """
    LFD:B2:3  Left front door, dent (return sheet, line 1)
      worse: B2 (was scratch)

    LFD:D3:1  Left front door, scuff (return sheet, line 2)
      new:   D3

    HD:A1-B1:3  Hood, dent (return sheet, line 3)
      new:   A1-B1

    New or worse: 3 of 3 return marks.

    Charges
    HD  Hood
      dent, new: 2 x 45.05 = 90.10
    LFD  Left front door
      scuff, new: 1 x 12.50 = 12.50
      dent, was scratch: 1 x 35.00 = 35.00
      raised to 90.00
    Total: 180.10
    To pay: 180.10

    """
  with_tool(() => {
    outcome = run_priced(
      "LFD:B2:2\n",
      "LFD:B2:3\nLFD:D3:1\nHD:A1-B1:3\n",
      list: "LFD 12.50 25 60 min 90 max 400\n* 10 20 45.05 min 75\n",
      options: "--excess 500",
    )
    expect outcome == CommandResult { stdout: expected }
  })
}

test "a panel isn't raised at its min, at 0.00, or by the min of a line that isn't its own"
    with scenarios {
  expected = """
    HD:A1-B1:2  Hood, scratch (return sheet, line 1)
      new:   A1-B1

    LFD:A1:1  Left front door, scuff (return sheet, line 2)
      new:   A1

    RB:A1:2  Rear bumper, scratch (return sheet, line 3)
      worse: A1 (was scuff)

    New or worse: 3 of 3 return marks.

    Charges
    HD  Hood
      scratch, new: 2 x 20.00 = 40.00
    LFD  Left front door
      scuff, new: 1 x 12.50 = 12.50
    RB  Rear bumper
      scratch, was scuff: 1 x 0.00 = 0.00
    Total: 52.50
    To pay: 52.50

    """
  with_tool(() => {
    outcome = run_priced(
      "RB:A1:1\n",
      "HD:A1-B1:2\nLFD:A1:1\nRB:A1:2\n",
      list: "LFD 12.50 25 60\n* 20 20 45 MIN 40.00\n",
    )
    expect outcome == CommandResult { stdout: expected }
  })
}

test "one panel is limited while another is raised" with scenarios {
  expected = """
    LFD:A1-D2:3  Left front door, dent (return sheet, line 1)
      new:   A1-D2

    RB:A1:1  Rear bumper, scuff (return sheet, line 2)
      new:   A1

    New or worse: 2 of 2 return marks.

    Charges
    LFD  Left front door
      dent, new: 8 x 60.00 = 480.00
      limited to 400.00
    RB  Rear bumper
      scuff, new: 1 x 10.00 = 10.00
      raised to 120.50
    Total: 520.50
    To pay: 520.50

    """
  with_tool(() => {
    outcome = run_priced(
      "HD:A1:1\n",
      "LFD:A1-D2:3\nRB:A1:1\n",
      list: "LFD 12.50 25 60 min 90 max 400\nRB 10 20 45 min 120.50 max 120.50\nHD 10 20 45\n",
    )
    expect outcome == CommandResult { stdout: expected }
  })
}

test "two panels may share a name" with scenarios {
  expected = """
    LFD:D3:1  Front door, scuff (return sheet, line 1)
      new:   D3

    RFD:A1:1  Front door, scuff (return sheet, line 2)
      new:   A1

    New or worse: 2 of 2 return marks.

    Charges
    LFD  Front door
      scuff, new: 1 x 12.50 = 12.50
      raised to 40.00
    RFD  Front door
      scuff, new: 1 x 12.50 = 12.50
      raised to 90.00
    Total: 130.00
    To pay: 130.00

    """
  with_tool(() => {
    write_file(
      "spec",
      """
        panel LFD 4x3 Front door
        panel RFD 4x3 Front door
        severity 1 scuff
        severity 2 scratch
        severity 3 dent
        """,
    )
    write_file("prices", "* 12.50 25 60 min 90 max 400\n")
    write_file("out", "LFD:A1-C2:3\n")
    write_file("back", "LFD:D3:1\nRFD:A1:1\n")
    expect run_command("--prices prices out back spec") == CommandResult { stdout: expected }
  })
}

// Reports that were worked out by hand.
import server/scenarios { CommandResult, run_command, write_file }
import ../main { with_tool }

pub const wide_company = """
  panel HD 6x4 Hood
  panel LFD 4x3 Left front door
  panel RF 30x12 Roof
  severity 1 scuff
  severity 2 scratch
  severity 3 dent
  """

pub fn run_unpriced(before: Str, after: Str) -> CommandResult {
  write_file("spec", wide_company)
  write_file("out", before)
  write_file("back", after)
  run_command("out back spec")
}

test "new cells come first, and then worse ones from the lightest at checkout" with scenarios {
  expected = """
    HD:A1-D3:3  Hood, dent (return sheet, line 1)
      new:   C2-D2, A3-C3
      worse: C1-D1 (was scuff)
      worse: A1-B2 (was scratch)

    New or worse: 1 of 1 return mark.

    """
  with_tool(() => {
    outcome = run_unpriced("HD:A1-B2:2 HD:B1-D1:1 HD:D3:3\n", "HD:A1-D3:3\n")
    expect outcome == CommandResult { stdout: expected }
  })
}

test "sheets from Windows may have small letters, leading zeros, columns past Z and codes in notes"
    with scenarios {
  expected = """
    RF:Z9-AB11:2  Roof, scratch (return sheet, line 2)
      new:   AB9-AB10, Z11-AB11

    New or worse: 1 of 1 return mark.

    """
  with_tool(() => {
    outcome = run_unpriced(
      "\u{feff}# Car 9\r\nrf:z9-aa10:2 # RF:AB9:3\r\n",
      "\u{feff}\r\nrf:z09-ab11:2\r\n",
    )
    expect outcome == CommandResult { stdout: expected }
  })
}

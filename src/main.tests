// These tests run the real main on a simulated machine.
import server/scenarios { CommandResult, main_host, run_command, start_command, write_file }

const company: [u8] = embed "../examples/company.txt"
const checkout: [u8] = embed "../examples/checkout.txt"
const returned: [u8] = embed "../examples/return.txt"
const example_prices: [u8] = embed "../examples/prices.txt"

// Runs a test's commands on a machine that starts with the example files.
pub fn with_tool(scene: fn()) {
  scenarios.run(main, autostart: false, () => {
    write_file("spec", company)
    write_file("out", checkout)
    write_file("back", returned)
    write_file("prices", example_prices)
    scene()
  })
}

pub fn stopped(exit_code: u8, message: Str) -> CommandResult {
  CommandResult { exit_code, stderr: "newdamage: {message}\n" }
}

test "the README's example" with scenarios {
  expected = """
    LFD:B2-C3:3  Left front door, dent (return sheet, line 3)
      new:   C2, B3-C3
      worse: B2 (was scratch)

    RB:A1-D1:1  Rear bumper, scuff (return sheet, line 4)
      new:   D1

    New or worse: 2 of 3 return marks.

    """
  with_tool(() => {
    expect run_command("out back spec") == CommandResult { stdout: expected }
    write_file("back", checkout)
    expect run_command("out back spec") == CommandResult { stdout: "No new damage.\n" }
  })
}

test "the README's bill" with scenarios {
  expected = """
    Charges
    LFD  Left front door
      dent, new: 3 x 60.00 = 180.00
      dent, was scratch: 1 x 35.00 = 35.00
    RB  Rear bumper
      scuff, new: 1 x 10.00 = 10.00
      raised to 75.00
    Total: 290.00
    Limited to the excess: 200.00
    To pay: 200.00

    """
  with_tool(() => {
    unpriced = run_command("out back spec").stdout
    expect run_command("--prices prices --excess 200 out back spec")
      == CommandResult { stdout: "{unpriced}\n{expected}" }
  })
}

test "a bad code in either sheet stops the comparison, and nothing is printed" with scenarios {
  arguments = each("bad back spec", "out bad spec")
  with_tool(() => {
    write_file("bad", "RF:A1:4\nRF:A2:4  LFD:B2-E3:3\n")
    expect run_command(arguments)
      == stopped(1, "bad: line 2, column 17: E3 is off the grid of LFD, which runs from A1 to D3")
    write_file("bad", "RF:A1:4\nRF:A2")
    expect run_command(arguments)
      == stopped(1, "bad: line 2, column 6: expected ':' and a severity, but the code ends")
  })
}

test "a bad cell on line 1 is reported ahead of a bad character on line 3" with scenarios {
  character: List<u8> = each([1], [0xe9])
  with_tool(() => {
    write_file("out", concat(["LFD:E3:3\nRF:A1:4\n", character]))
    expect run_command("out back spec")
      == stopped(1, "out: line 1, column 5: E3 is off the grid of LFD, which runs from A1 to D3")
  })
}

test "a stray character is blamed, and not the half of a part that comes before it" with scenarios {
  (code, column, message) = each(
    ("L\u{200b}FD:A1:DENT", 2, "expected ':' after the panel, but found U+200B"),
    ("LFD:A0\u{200b}1:DENT", 7, "expected ':' and a severity, but found U+200B"),
    ("LFD:A10-B1O:DENT", 11, "expected ':' and a severity, but found 'O'"),
    ("LFD:A1:DE\u{ad}NT", 10, "expected a space after the severity, but found U+00AD"),
  )
  with_tool(() => {
    write_file("spec", "panel LFD 4x12 Left front door\nseverity DENT dent\n")
    write_file("out", code)
    expect run_command("out back spec") == stopped(1, "out: line 1, column {column}: {message}")
  })
}

test "the files are checked in the order specification, checkout, return" with scenarios {
  with_tool(() => {
    write_file("bad1", "\n\n?")
    write_file("bad2", "\n?")
    write_file("bad3", "?")
    expect run_command("bad2 bad3 bad1").stderr.starts_with("newdamage: bad1: line 3,")
    expect run_command("bad2 bad3 spec").stderr.starts_with("newdamage: bad2: line 2,")
    expect run_command("bad2 missing spec").stderr.starts_with("newdamage: bad2: line 2,")
  })
}

test "two panels may share a name" with scenarios {
  expected = """
    LFD:D3:1  Front door, scuff (return sheet, line 1)
      new:   D3

    RFD:A1:1  Front door, scuff (return sheet, line 2)
      new:   A1

    New or worse: 2 of 2 return marks.

    Charges
    LFD  Front door
      scuff, new: 1 x 12.50 = 12.50
      raised to 40.00
    RFD  Front door
      scuff, new: 1 x 12.50 = 12.50
      raised to 90.00
    Total: 130.00
    To pay: 130.00

    """
  with_tool(() => {
    write_file(
      "spec",
      """
        panel LFD 4x3 Front door
        panel RFD 4x3 Front door
        severity 1 scuff
        severity 2 scratch
        severity 3 dent
        """,
    )
    write_file("prices", "* 12.50 25 60 min 90 max 400\n")
    write_file("out", "LFD:A1-C2:3\n")
    write_file("back", "LFD:D3:1\nRFD:A1:1\n")
    expect run_command("--prices prices out back spec") == CommandResult { stdout: expected }
  })
}

test "a sheet given as the specification is refused" with scenarios {
  with_tool(() => {
    expect run_command("spec out back")
      == stopped(1, "back: line 2, column 1: expected 'panel' or 'severity'")
  })
}

test "a missing file is never taken for an empty one" with scenarios {
  arguments = each("x back spec", "out x spec", "out back x")
  with_tool(() => {
    expect run_command(arguments) == stopped(2, "x: no such file or folder")
  })
}

test "a sheet that can't be looked at is still reported in its turn" with scenarios {
  with_tool(() => {
    write_file("bad", "?")
    main_host().edit_disk(disk => { disk.denied = ["back"] })
    expect run_command("out back bad").stderr.starts_with("newdamage: bad: line 1,")
    expect run_command("bad back spec").stderr.starts_with("newdamage: bad: line 1,")
    expect run_command("out back spec") == stopped(2, "back: access is denied")
    expect run_command("x x spec") == stopped(2, "x: no such file or folder")
  })
}

test "a reader that goes away ends the tool with 141" with scenarios {
  with_tool(() => {
    process = start_command("out back spec")
    process.close_output()
    expect process.wait_for_exit(1m) == 141
  })
}

const small_company = """
  panel HD 6x4 Hood
  panel LFD 4x3 Left front door
  panel RB 6x2 Rear bumper
  severity 1 scuff
  severity 2 scratch
  severity 3 dent
  """

const small_prices =
  "# a cell's price: scuff, scratch, dent\nlfd 12.50 25 60 max 400\n* 10 20 45.05\n"

fn run_priced(
  before: Str,
  after: Str,
  list: Str = small_prices,
  options: Str = "",
) -> CommandResult {
  write_file("spec", small_company)
  write_file("prices", list)
  write_file("out", before)
  write_file("back", after)
  run_command("--prices prices {options} out back spec")
}

test "new and worse cells are priced, in the specification's order" with scenarios {
  expected = """
    RB:A1-D1:1  Rear bumper, scuff (return sheet, line 1)
      new:   D1

    LFD:B2-C3:3  Left front door, dent (return sheet, line 2)
      new:   C2, B3-C3
      worse: B2 (was scratch)

    New or worse: 2 of 2 return marks.

    Charges
    LFD  Left front door
      dent, new: 3 x 60.00 = 180.00
      dent, was scratch: 1 x 35.00 = 35.00
    RB  Rear bumper
      scuff, new: 1 x 10.00 = 10.00
    Total: 225.00
    To pay: 225.00

    """
  with_tool(() => {
    outcome = run_priced("LFD:B2:2 RB:A1-C1:1\n", "RB:A1-D1:1\nLFD:B2-C3:3\n")
    expect outcome == CommandResult { stdout: expected }
  })
}

test "a cell that several marks list is charged once" with scenarios {
  expected = """
    HD:A1-D1:2  Hood, scratch (return sheet, line 1)
      new:   C1-D1
      worse: A1 (was scuff)

    HD:B1-C1:3  Hood, dent (return sheet, line 2)
      new:   C1
      worse: B1 (was scratch)

    HD:B1-C1:3  Hood, dent (return sheet, line 3)
      new:   C1
      worse: B1 (was scratch)

    New or worse: 3 of 3 return marks.

    Charges
    HD  Hood
      scratch, new: 1 x 20.00 = 20.00
      scratch, was scuff: 1 x 10.00 = 10.00
      dent, new: 1 x 45.05 = 45.05
      dent, was scratch: 1 x 25.05 = 25.05
    Total: 100.10
    To pay: 100.10

    """
  with_tool(() => {
    outcome = run_priced(
      "HD:A1:1 HD:B1:2\n",
      "HD:A1-D1:2\nHD:B1-C1:3\nHD:B1-C1:3\n",
      options: "--excess 100.10",
    )
    expect outcome == CommandResult { stdout: expected }
  })
}

test "a panel's max and the excess both limit the bill" with scenarios {
  expected = """
    LFD:A2-D2:3  Left front door, dent (return sheet, line 1)
      new:   A2-D2

    HD:A1:3  Hood, dent (return sheet, line 1)
      new:   A1

    New or worse: 2 of 2 return marks.

    Charges
    HD  Hood
      dent, new: 1 x 45.05 = 45.05
    LFD  Left front door
      dent, new: 4 x 60.00 = 240.00
      limited to 160.00
    Total: 205.05
    Limited to the excess: 200.00
    To pay: 200.00

    """
  with_tool(() => {
    outcome =
      run_priced("LFD:A1-D1:3 LFD:A1-B1:1\n", "LFD:A2-D2:3 HD:A1:3\n", options: "--excess 200")
    expect outcome == CommandResult { stdout: expected }
  })
}

test "a panel that costs nothing is still on the bill" with scenarios {
  expected = """
    LFD:A1-D3:3  Left front door, dent (return sheet, line 1)
      new:   A3-D3

    RB:A1:2  Rear bumper, scratch (return sheet, line 1)
      worse: A1 (was scuff)

    HD:A1-B1:2  Hood, scratch (return sheet, line 1)
      new:   A1-B1

    New or worse: 3 of 3 return marks.

    Charges
    HD  Hood
      scratch, new: 2 x 20.00 = 40.00
    LFD  Left front door
      dent, new: 4 x 60.00 = 240.00
      limited to 0.00
    RB  Rear bumper
      scratch, was scuff: 1 x 0.00 = 0.00
    Total: 40.00
    To pay: 40.00

    """
  with_tool(() => {
    outcome = run_priced(
      "LFD:A1-D2:3 RB:A1:1\n",
      "LFD:A1-D3:3 RB:A1:2 HD:A1-B1:2\n",
      list: "LFD 12.50 25 60 max 400\n* 20 20 45 MAX 40\n",
    )
    expect outcome == CommandResult { stdout: expected }
  })
}

test "a car with no new damage gets a bill for nothing" with scenarios {
  expected = """
    No new damage.

    Charges
    Total: 0.00
    To pay: 0.00

    """
  with_tool(() => {
    outcome = run_priced("HD:A1-B2:2 HD:C1-C2:3\n", "HD:B1-C2:2\n", options: "--excess 500")
    expect outcome == CommandResult { stdout: expected }
  })
}

test "two files with the same text are an unchanged car" with scenarios {
  with_tool(() => {
    expect run_priced("LFD:B2-C3:3\n", "LFD:B2-C3:3\n")
      == CommandResult { stdout: "No new damage.\n\nCharges\nTotal: 0.00\nTo pay: 0.00\n" }
  })
}

test "a panel below its min is raised to it" with scenarios {
  expected = """
    RB:A1-D1:1  Rear bumper, scuff (return sheet, line 2)
      new:   D1

    New or worse: 1 of 2 return marks.

    Charges
    RB  Rear bumper
      scuff, new: 1 x 10.00 = 10.00
      raised to 75.00
    Total: 75.00
    To pay: 75.00

    """
  with_tool(() => {
    outcome = run_priced(
      "HD:A1:2 RB:A1-C1:1\n",
      "HD:A1:2\nRB:A1-D1:1\n",
      list: "LFD 12.50 25 60 min 90 max 400\n* 10 20 45.05 min 75\n",
    )
    expect outcome == CommandResult { stdout: expected }
  })
}

test "a min counts once for a panel's new and worse cells" with scenarios {
  expected = """
    LFD:B2:3  Left front door, dent (return sheet, line 1)
      worse: B2 (was scratch)

    LFD:D3:1  Left front door, scuff (return sheet, line 2)
      new:   D3

    HD:A1-B1:3  Hood, dent (return sheet, line 3)
      new:   A1-B1

    New or worse: 3 of 3 return marks.

    Charges
    HD  Hood
      dent, new: 2 x 45.05 = 90.10
    LFD  Left front door
      scuff, new: 1 x 12.50 = 12.50
      dent, was scratch: 1 x 35.00 = 35.00
      raised to 90.00
    Total: 180.10
    To pay: 180.10

    """
  with_tool(() => {
    outcome = run_priced(
      "LFD:B2:2\n",
      "LFD:B2:3\nLFD:D3:1\nHD:A1-B1:3\n",
      list: "LFD 12.50 25 60 min 90 max 400\n* 10 20 45.05 min 75\n",
      options: "--excess 500",
    )
    expect outcome == CommandResult { stdout: expected }
  })
}

test "a panel isn't raised at its min, at 0.00, or by the min of a line that isn't its own"
    with scenarios {
  expected = """
    HD:A1-B1:2  Hood, scratch (return sheet, line 1)
      new:   A1-B1

    LFD:A1:1  Left front door, scuff (return sheet, line 2)
      new:   A1

    RB:A1:2  Rear bumper, scratch (return sheet, line 3)
      worse: A1 (was scuff)

    New or worse: 3 of 3 return marks.

    Charges
    HD  Hood
      scratch, new: 2 x 20.00 = 40.00
    LFD  Left front door
      scuff, new: 1 x 12.50 = 12.50
    RB  Rear bumper
      scratch, was scuff: 1 x 0.00 = 0.00
    Total: 52.50
    To pay: 52.50

    """
  with_tool(() => {
    outcome = run_priced(
      "RB:A1:1\n",
      "HD:A1-B1:2\nLFD:A1:1\nRB:A1:2\n",
      list: "LFD 12.50 25 60\n* 20 20 45 MIN 40.00\n",
    )
    expect outcome == CommandResult { stdout: expected }
  })
}

test "one panel is limited while another is raised" with scenarios {
  expected = """
    LFD:A1-D2:3  Left front door, dent (return sheet, line 1)
      new:   A1-D2

    RB:A1:1  Rear bumper, scuff (return sheet, line 2)
      new:   A1

    New or worse: 2 of 2 return marks.

    Charges
    LFD  Left front door
      dent, new: 8 x 60.00 = 480.00
      limited to 400.00
    RB  Rear bumper
      scuff, new: 1 x 10.00 = 10.00
      raised to 120.50
    Total: 520.50
    To pay: 520.50

    """
  with_tool(() => {
    outcome = run_priced(
      "HD:A1:1\n",
      "LFD:A1-D2:3\nRB:A1:1\n",
      list: "LFD 12.50 25 60 min 90 max 400\nRB 10 20 45 min 120.50 max 120.50\nHD 10 20 45\n",
    )
    expect outcome == CommandResult { stdout: expected }
  })
}

test "a mistake in the price list stops the run, and nothing is printed" with scenarios {
  (list, message) = each(
    (
      "* 10 20 45\nLFD 12.50 60 25\n",
      "line 2, column 14: 25.00 is lower than the price before it, 60.00",
    ),
    ("* 10 20.5 45\n", "line 1, column 6: expected the price for scratch, as in 12 or 12.50"),
    (
      "HD 10 20 45\nRB 10 20 45\n",
      "line 1, column 1: panel LFD has no prices, and there's no line for '*'",
    ),
    (
      "* 10 20 45\nLFD 12.50 25 60 min 90 max 89.99\n",
      "line 2, column 28: 89.99 is lower than this line's min, 90.00",
    ),
    ("* 10 20 45 min 75 min 80\n", "line 1, column 19: expected 'max' or the end of the line"),
    (
      "* 10 20 45 min max 400\n",
      "line 1, column 16: expected the least charge for the panel, as in 12 or 12.50",
    ),
  )
  with_tool(() => {
    expect run_priced("", "HD:A1:1\n", list) == stopped(1, "prices: {message}")
  })
}

test "the price list is checked after the specification, and before the sheets" with scenarios {
  with_tool(() => {
    write_file("bad1", "\n\n?")
    write_file("bad2", "\n?")
    write_file("bad3", "?")
    write_file("bad4", "?")
    expect run_command("--prices bad2 bad3 bad4 bad1").stderr
      .starts_with("newdamage: bad1: line 3,")
    expect run_command("--prices bad2 bad3 bad4 spec").stderr
      .starts_with("newdamage: bad2: line 2,")
    expect run_command("--prices x bad3 bad4 spec") == stopped(2, "x: no such file or folder")
    outcome = run_command("--prices prices out bad3 spec")
    expect outcome.stderr.starts_with("newdamage: bad3: line 1,") and outcome.stdout == ""
  })
}

// Changes one byte of one file, or cuts the file off there.
test "a damaged file gives a report or a located mistake, and never both" (
  which: u8,
  position: u16,
  new_byte: u8?,
) with scenarios {
  (name, original) = [("out", checkout), ("back", returned), ("spec", company)][which % 3]
  var damaged = copy original
  index = Int(position) % damaged.size
  if new_byte is some(byte) { damaged[index] = byte } else { damaged.truncate(index) }
  with_tool(() => {
    write_file(name, damaged)
    outcome = run_command("out back spec")
    if outcome.exit_code == 0 {
      expect outcome.stderr == "" and outcome.stdout != ""
    } else {
      expect outcome.exit_code == 1 and outcome.stdout == ""
      expect outcome.stderr.contains(": line ") and outcome.stderr.contains(", column ")
    }
  })
}

test "a damaged price list gives a bill or a located mistake, and never both" (
  position: u16,
  new_byte: u8?,
) with scenarios {
  var damaged = copy example_prices
  index = Int(position) % damaged.size
  if new_byte is some(byte) { damaged[index] = byte } else { damaged.truncate(index) }
  with_tool(() => {
    write_file("prices", damaged)
    outcome = run_command("--prices prices out back spec")
    if outcome.exit_code == 0 {
      expect outcome.stderr == "" and outcome.stdout.contains("\nTo pay: ")
    } else {
      expect outcome.exit_code == 1 and outcome.stdout == ""
      expect outcome.stderr.starts_with("newdamage: prices: line ")
    }
  })
}

// Runs the real main on a simulated machine. This file has README.md's examples, and the helpers
// for end_to_end/, which has a file of such tests for each subject.
import server/scenarios { CommandResult, run_command, start_command, write_file }

pub const company: [u8] = embed "../examples/company.txt"
pub const checkout: [u8] = embed "../examples/checkout.txt"
pub const returned: [u8] = embed "../examples/return.txt"
pub const example_prices: [u8] = embed "../examples/prices.txt"

// Runs a test's commands on a machine that starts with the example files.
pub fn with_tool(scene: fn()) {
  scenarios.run(main, autostart: false, () => {
    write_file("spec", company)
    write_file("out", checkout)
    write_file("back", returned)
    write_file("prices", example_prices)
    scene()
  })
}

pub fn stopped(exit_code: u8, message: Str) -> CommandResult {
  CommandResult { exit_code, stderr: "newdamage: {message}\n" }
}

test "the README's example" with scenarios {
  expected = """
    LFD:B2-C3:3  Left front door, dent (return sheet, line 3)
      new:   C2, B3-C3
      worse: B2 (was scratch)

    RB:A1-D1:1  Rear bumper, scuff (return sheet, line 4)
      new:   D1

    New or worse: 2 of 3 return marks.

    """
  with_tool(() => {
    expect run_command("out back spec") == CommandResult { stdout: expected }
    write_file("back", checkout)
    expect run_command("out back spec") == CommandResult { stdout: "No new damage.\n" }
  })
}

test "the README's bill" with scenarios {
  expected = """
    Charges
    LFD  Left front door
      dent, new: 3 x 60.00 = 180.00
      dent, was scratch: 1 x 35.00 = 35.00
    RB  Rear bumper
      scuff, new: 1 x 10.00 = 10.00
      raised to 75.00
    Total: 290.00
    Limited to the excess: 200.00
    To pay: 200.00

    """
  with_tool(() => {
    unpriced = run_command("out back spec").stdout
    expect run_command("--prices prices --excess 200 out back spec")
      == CommandResult { stdout: "{unpriced}\n{expected}" }
  })
}

test "a reader that goes away ends the tool with 141" with scenarios {
  with_tool(() => {
    process = start_command("out back spec")
    process.close_output()
    expect process.wait_for_exit(1m) == 141
  })
}

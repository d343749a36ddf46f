// These tests run the real main on a simulated machine.
import server/scenarios { CommandResult, run_command, start_command, write_file }

const company: [u8] = embed "../examples/company.txt"
const checkout: [u8] = embed "../examples/checkout.txt"
const returned: [u8] = embed "../examples/return.txt"

// Runs a test's commands on a machine that starts with the example files.
fn with_tool(scene: fn()) {
  scenarios.run(main, autostart: false, () => {
    write_file("spec", company)
    write_file("out", checkout)
    write_file("back", returned)
    scene()
  })
}

fn stopped(exit_code: u8, message: Str) -> CommandResult {
  CommandResult { exit_code, stderr: "newdamage: {message}\n" }
}

test "the README's example" with scenarios {
  expected = """
    LFD:B2-C3:3  Left front door, dent (return sheet, line 3)
      new:   C2, B3-C3
      worse: B2 (was scratch)

    RB:A1-D1:1  Rear bumper, scuff (return sheet, line 4)
      new:   D1

    New or worse: 2 of 3 return marks.

    """
  with_tool(() => {
    expect run_command("out back spec") == CommandResult { stdout: expected }
    expect run_command("out out spec") == CommandResult { stdout: "No new damage.\n" }
  })
}

test "a bad code in either sheet stops the comparison, and nothing is printed" with scenarios {
  arguments = each("bad back spec", "out bad spec")
  with_tool(() => {
    write_file("bad", "RF:A1:4\nRF:A2:4  LFD:B2-E3:3\n")
    expect run_command(arguments)
      == stopped(1, "bad: line 2, column 17: E3 is off the grid of LFD, which runs from A1 to D3")
    write_file("bad", "RF:A1:4\nRF:A2")
    expect run_command(arguments)
      == stopped(1, "bad: line 2, column 6: expected ':' and a severity, but the code ends")
  })
}

test "a sheet given as the specification is refused" with scenarios {
  with_tool(() => {
    expect run_command("spec out back")
      == stopped(1, "back: line 2, column 1: expected 'panel' or 'severity'")
  })
}

test "a missing file is never taken for an empty one" with scenarios {
  arguments = each("x back spec", "out x spec", "out back x")
  with_tool(() => {
    expect run_command(arguments) == stopped(2, "x: no such file or folder")
  })
}

test "the command line needs three files" with scenarios {
  with_tool(() => {
    expect run_command("out back").exit_code == 2
    expect run_command("out back spec more").exit_code == 2
    expect run_command("--help").stdout.contains("CHECKOUT RETURN SPEC")
  })
}

test "a reader that goes away ends the tool with 141" with scenarios {
  with_tool(() => {
    process = start_command("out back spec")
    process.close_output()
    expect process.wait_for_exit(1m) == 141
  })
}

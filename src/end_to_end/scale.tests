// How the specification's severities are ranked, and which scales are refused.
import server/scenarios { CommandResult, run_command, write_file }
import ../main { stopped, with_tool }

test "a severity's rank is its place in the specification, and not its number" with scenarios {
  with_tool(() => {
    write_file("spec", "severity 2 scuff\npanel hd 6x4 Hood\nseverity 1 dent\n")
    write_file("out", "HD:A1:1 HD:B2:2")
    write_file("back", "HD:A1:2 hd:b02:1")
    expect run_command("out back spec").stdout == """
      HD:B2:1  Hood, dent (return sheet, line 1)
        worse: B2 (was scuff)

      New or worse: 1 of 2 return marks.

      """
  })
}

test "a scale may count down, and have other codes among its numbers" with scenarios {
  with_tool(() => {
    write_file(
      "spec",
      """
        panel HD 6x4 Hood
        severity 100 scuff
        severity 10 scratch
        severity X dent
        severity 9 crack
        """,
    )
    write_file("out", "HD:A1:10 HD:B1:9\n")
    write_file("back", "HD:A1-B1:X\n")
    expect run_command("out back spec") == CommandResult {
      stdout: """
        HD:A1-B1:X  Hood, dent (return sheet, line 1)
          worse: A1 (was scratch)

        New or worse: 1 of 1 return mark.

        """,
    }
  })
}

test "a scale whose numbers don't run one way gives no report or bill" with scenarios {
  with_tool(() => {
    write_file(
      "spec",
      """
        panel LFD 4x3 Left front door
        severity 1 scuff
        severity 3 dent
        severity 4 crack or hole
        severity 2 scratch
        """,
    )
    write_file("prices", "LFD 12.50 25 60 110 min 90 max 400\n")
    write_file("out", "LFD:B2:3\n")
    write_file("back", "LFD:B2:2\n")
    expect run_command("--prices prices out back spec") == stopped(
      1,
      "spec: line 5, column 10: severity 2 comes after 4, but the numbers have to keep rising",
    )

    write_file(
      "spec",
      """
        panel HD 6x4 Hood
        severity 9 scuff
        severity 10 scratch
        severity D dent
        severity  010 crack
        """,
    )
    write_file("out", "")
    write_file("back", "HD:A1:9\n")
    expect run_command("out back spec")
      == stopped(1, "spec: line 5, column 11: severity 010 is the same number as 10")
  })
}

test "a scale that has a name twice gives no report or bill" with scenarios {
  with_tool(() => {
    write_file("spec", "panel HD 6x4 Hood\nseverity 1 grade #1\nseverity 2 grade #2\n")
    write_file("prices", "* 10 20\n")
    write_file("out", "HD:A1:1\n")
    write_file("back", "HD:A1:2\n")
    expect run_command("--prices prices out back spec")
      == stopped(1, "spec: line 3, column 12: severity 1 is already named 'grade'")
  })
}

test "a repeated name is reported ahead of a control character in its note" with scenarios {
  with_tool(() => {
    write_file("spec", "panel HD 6x4 Hood\nseverity 1 dent\nseverity 2 dent # \u{1}\n")
    write_file("out", "")
    write_file("back", "HD:A1:1\n")
    expect run_command("out back spec")
      == stopped(1, "spec: line 3, column 12: severity 1 is already named 'dent'")
  })
}

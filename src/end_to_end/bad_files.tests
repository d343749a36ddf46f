// Files that have a mistake, can't be read or are damaged, and which of several is reported.
import server/scenarios { main_host, run_command, write_file }
import ../main { checkout, company, example_prices, returned, stopped, with_tool }
import ./bills { run_priced }
import ./reports { run_unpriced, wide_company }

test "a bad code in either sheet stops the comparison, and nothing is printed" with scenarios {
  arguments = each("bad back spec", "out bad spec")
  with_tool(() => {
    write_file("bad", "RF:A1:4\nRF:A2:4  LFD:B2-E3:3\n")
    expect run_command(arguments)
      == stopped(1, "bad: line 2, column 17: E3 is off the grid of LFD, which runs from A1 to D3")
    write_file("bad", "RF:A1:4\nRF:A2")
    expect run_command(arguments)
      == stopped(1, "bad: line 2, column 6: expected ':' and a severity, but the code ends")
  })
}

test "a bad code on the return sheet gives no bill either" with scenarios {
  with_tool(() => {
    write_file("back", "HD:A1:3\nRF:A10-B1O:2\n")
    write_file("spec", wide_company)
    write_file("out", "HD:A1:1\n")
    write_file("prices", "* 10 20 45.05\n")
    expect run_command("--prices prices out back spec")
      == stopped(1, "back: line 2, column 10: expected ':' and a severity, but found 'O'")
  })
}

test "a bad cell on line 1 is reported ahead of a bad character on line 3" with scenarios {
  character: List<u8> = each([1], [0xe9])
  with_tool(() => {
    write_file("out", concat(["LFD:E3:3\nRF:A1:4\n", character]))
    expect run_command("out back spec")
      == stopped(1, "out: line 1, column 5: E3 is off the grid of LFD, which runs from A1 to D3")
  })
}

test "a stray character is blamed, and not the half of a part that comes before it" with scenarios {
  (code, column, message) = each(
    ("L\u{200b}FD:A1:DENT", 2, "expected ':' after the panel, but found U+200B"),
    ("LFD:A0\u{200b}1:DENT", 7, "expected ':' and a severity, but found U+200B"),
    ("LFD:A10-B1O:DENT", 11, "expected ':' and a severity, but found 'O'"),
    ("LFD:A1:DE\u{ad}NT", 10, "expected a space after the severity, but found U+00AD"),
  )
  with_tool(() => {
    write_file("spec", "panel LFD 4x12 Left front door\nseverity DENT dent\n")
    write_file("out", code)
    expect run_command("out back spec") == stopped(1, "out: line 1, column {column}: {message}")
  })
}

test "a sheet given as the specification is refused" with scenarios {
  with_tool(() => {
    expect run_command("spec out back")
      == stopped(1, "back: line 2, column 1: expected 'panel' or 'severity'")
  })
}

test "a mistake in the price list stops the run, and nothing is printed" with scenarios {
  (list, message) = each(
    (
      "* 10 20 45\nLFD 12.50 60 25\n",
      "line 2, column 14: 25.00 is lower than the price before it, 60.00",
    ),
    ("* 10 20.5 45\n", "line 1, column 6: expected the price for scratch, as in 12 or 12.50"),
    (
      "HD 10 20 45\nRB 10 20 45\n",
      "line 1, column 1: panel LFD has no prices, and there's no line for '*'",
    ),
    (
      "* 10 20 45\nLFD 12.50 25 60 min 90 max 89.99\n",
      "line 2, column 28: 89.99 is lower than this line's min, 90.00",
    ),
    ("* 10 20 45 min 75 min 80\n", "line 1, column 19: expected 'max' or the end of the line"),
    (
      "* 10 20 45 min max 400\n",
      "line 1, column 16: expected the least charge for the panel, as in 12 or 12.50",
    ),
  )
  with_tool(() => {
    expect run_priced("", "HD:A1:1\n", list) == stopped(1, "prices: {message}")
  })
}

test "a missing file is never taken for an empty one" with scenarios {
  arguments = each("x back spec", "out x spec", "out back x")
  with_tool(() => {
    expect run_command(arguments) == stopped(2, "x: no such file or folder")
  })
}

test "the files are checked in the order specification, price list, checkout, return"
    with scenarios {
  (arguments, exit_code, start) = each(
    ("bad2 bad3 bad1", 1, "bad1: line 3,"),
    ("bad2 bad3 spec", 1, "bad2: line 2,"),
    ("bad2 missing spec", 1, "bad2: line 2,"),
    ("--prices bad2 bad3 bad4 bad1", 1, "bad1: line 3,"),
    ("--prices bad2 bad3 bad4 spec", 1, "bad2: line 2,"),
    ("--prices missing bad3 bad4 spec", 2, "missing: no such file or folder\n"),
    ("--prices prices out bad3 spec", 1, "bad3: line 1,"),
  )
  with_tool(() => {
    write_file("bad1", "\n\n?")
    write_file("bad2", "\n?")
    write_file("bad3", "?")
    write_file("bad4", "?")
    outcome = run_command(arguments)
    expect outcome.exit_code == exit_code and outcome.stdout == ""
    expect outcome.stderr.starts_with("newdamage: {start}") and outcome.stderr.count("\n") == 1
  })
}

test "of two bad sheets, checkout is reported, even if the other's mistake is on an earlier line"
    with scenarios {
  with_tool(() => {
    expect run_unpriced("HD:A1:1\nHD:A2:1  LFD:B2-E3:3\n", "HD:A1\n")
      == stopped(1, "out: line 2, column 17: E3 is off the grid of LFD, which runs from A1 to D3")
  })
}

test "a sheet that can't be looked at is still reported in its turn" with scenarios {
  with_tool(() => {
    write_file("bad", "?")
    main_host().edit_disk(disk => { disk.denied = ["back"] })
    expect run_command("out back bad").stderr.starts_with("newdamage: bad: line 1,")
    expect run_command("bad back spec").stderr.starts_with("newdamage: bad: line 1,")
    expect run_command("out back spec") == stopped(2, "back: access is denied")
    expect run_command("x x spec") == stopped(2, "x: no such file or folder")
  })
}

// Changes one byte of one file, or cuts the file off there. The mistake that a damaged
// specification causes may be in a sheet, so any file may be blamed for it.
test "a damaged file gives an answer or a located mistake, and never both" (
  position: u16,
  new_byte: u8?,
) with scenarios {
  (name, original, options, answer, blamed) = each(
    ("out", checkout, "", "\n", "out: line "),
    ("back", returned, "", "\n", "back: line "),
    ("spec", company, "", "\n", ""),
    ("prices", example_prices, "--prices prices", "\nTo pay: ", "prices: line "),
  )
  var damaged = copy original
  index = Int(position) % damaged.size
  if new_byte is some(byte) { damaged[index] = byte } else { damaged.truncate(index) }
  with_tool(() => {
    write_file(name, damaged)
    outcome = run_command("{options} out back spec")
    if outcome.exit_code == 0 {
      expect outcome.stderr == "" and outcome.stdout.contains(answer)
    } else {
      expect outcome.exit_code == 1 and outcome.stdout == ""
      expect outcome.stderr.starts_with("newdamage: {blamed}")
      expect outcome.stderr.contains(": line ") and outcome.stderr.contains(", column ")
    }
  })
}

// Which command lines are refused, and what the help says.
import server/scenarios { main_host, run_command, write_file }
import ../main { stopped, with_tool }

test "the command line needs three files" with scenarios {
  with_tool(() => {
    expect run_command("out back").exit_code == 2
    expect run_command("out back spec more").exit_code == 2
    expect run_command("--help").stdout.contains("CHECKOUT RETURN SPEC")
  })
}

test "the codes in the help are valid for the example company" with scenarios {
  with_tool(() => {
    help = run_command("--help").stdout
    codes = help.words().filter(word => word.count(":") == 2 and not word.starts_with("PANEL:"))
    expect codes.size == 2
    write_file("back", codes.map(code => code.trim_chars(".")).join(" "))
    expect run_command("out back spec").exit_code == 0
  })
}

test "an excess has to be an amount, and needs a price list" with scenarios {
  (options, message) = each(
    ("--excess 100", "--excess needs --prices"),
    ("--prices prices --excess 1.5", "must be an amount"),
    ("--prices prices --excess -5", "must be an amount"),
    ("--prices prices --excess=", "must be an amount"),
    ("--prices back --excess 1,000", "must be an amount"),
  )
  with_tool(() => {
    outcome = run_command("{options} out back spec")
    expect outcome.exit_code == 2 and outcome.stdout == "" and outcome.stderr.contains(message)
  })
}

test "an option that's given twice is a wrong command line" with scenarios {
  (arguments, option) = each(
    ("--prices prices --excess 100 --excess 200 out back spec", "--excess"),
    ("--prices prices --excess 200 --excess 200 out back spec", "--excess"),
    ("--prices prices --excess bad --excess 200 out back spec", "--excess"),
    ("--prices prices --excess 200 --excess bad out back spec", "--excess"),
    ("--excess=100 --prices prices out back spec --excess 200", "--excess"),
    ("--prices x --prices prices out back spec", "--prices"),
    ("--prices prices --prices prices out back spec", "--prices"),
    ("--prices prices out back spec --prices=prices", "--prices"),
  )
  with_tool(() => {
    outcome = run_command(arguments)
    expect outcome.exit_code == 2 and outcome.stdout == ""
    expect outcome.stderr.contains("{option} was given twice")
  })
}

test "one file as both sheets is a wrong command line, by any path" with scenarios {
  options = each("", "--prices prices")
  (first, second) = each(("back", "back"), ("./back", "back"), ("back", "/here/back"))
  with_tool(() => {
    expect run_command("{options} {first} {second} spec")
      == stopped(2, "the two sheets, {first} and {second}, are the same file")
  })
}

test "one file as both sheets is refused before any file is read" with scenarios {
  with_tool(() => {
    write_file("bad", "?")
    expect run_command("--prices x bad bad x")
      == stopped(2, "the two sheets, bad and bad, are the same file")
  })
}

test "one file as both sheets gives no report, whichever call to the disk fails" with scenarios {
  call = each(0..20)
  with_tool(() => {
    main_host().edit_disk(disk => { disk.failing_calls = [call] })
    outcome = run_command("./back back spec")
    expect outcome.exit_code == 2 and outcome.stdout == ""
  })
}

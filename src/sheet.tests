import ./helpers { scheme_of }

const company = scheme_of("""
  panel HD 6x4 Hood
  panel LFD 4x3 Left front door
  panel WIDE 9223372036854775807x9223372036854775807 The largest grid
  severity S scratch
  severity D dent
  severity HOLE hole
  """)

fn read(sheet: [u8]) -> List<Mark> { parse(source.lines(sheet), company) }

fn refusal(sheet: Str) -> Text {
  _ = read(sheet) catch mistake { return mistake.describe() }
  "accepted"
}

test "a code names a panel, cells and a severity" {
  expect read("HD:F4:S\n\nlfd:b1-d2:d  # by the handle") == [
    Mark { panel: 0, area: Area { left: 6, top: 4, right: 6, bottom: 4 }, severity: 0, line: 1 },
    Mark { panel: 1, area: Area { left: 2, top: 1, right: 4, bottom: 2 }, severity: 1, line: 3 },
  ]
  expect read("# no damage\n").is_empty()
}

test "a malformed code is refused at the character that's wrong" {
  (code, column, message) = each(
    (":A1:S", 1, "expected a code, as in PANEL:CELLS:SEVERITY, but found ':'"),
    ("HOOD:A1:S", 1, "there's no panel HOOD in the specification"),
    ("HD A1 S", 3, "expected ':' after the panel, but the code ends"),
    ("HD::S", 4, "expected a cell, as in B2, but found ':'"),
    ("HD:1A:S", 4, "expected a cell, as in B2, but found '1'"),
    ("HD:A:S", 5, "expected a row number, but found ':'"),
    ("HD:A1-:S", 7, "expected a cell, as in B2, but found ':'"),
    ("HD:A1-3:S", 7, "expected a cell, as in B2, but found '3'"),
    ("HD:A1", 6, "expected ':' and a severity, but the code ends"),
    ("HD:A1,B2:S", 6, "expected ':' and a severity, but found ','"),
    ("HD:A1–B2:S", 6, "expected ':' and a severity, but found U+2013"),
    ("HD:A1-B2-C3:S", 9, "expected ':' and a severity, but found '-'"),
    ("HD:A1:", 7, "expected a severity, but the code ends"),
    ("HD:A1:X", 7, "there's no severity X on the scale, which has S, D, HOLE"),
    ("HD:A1:S#2", 8, "expected a space after the severity, but found '#'"),
    ("HD:A1:S\u{a0}HD:A2:S", 8, "expected a space after the severity, but found U+00A0"),
    ("HD:B2-A3:S", 4, "the range B2-A3 has to run from its top left to its bottom right"),
    ("HD:B2-C1:S", 4, "the range B2-C1 has to run from its top left to its bottom right"),
  )
  expect refusal("HD:A1:S\nHD:A1:S {code} HD:A1:S") == "line 2, column {8 + column}: {message}"
}

test "a cell off its own panel's grid is refused" {
  cell = each("E1", "A4", "A0", "AA1", "A99999999999999999999", "ZZZZZZZZZZZZZZZZZZZZ1")
  message = "{cell} is off the grid of LFD, which runs from A1 to D3"
  expect refusal("LFD:{cell}:S") == "line 1, column 5: {message}"
  expect refusal("LFD:{cell}-D3:S") == "line 1, column 5: {message}"
  expect refusal("LFD:A1-{cell}:S") == "line 1, column 8: {message}"
}

test "a mark's code reads back as the same mark" (area: Area, is_dent: Bool) {
  mark = Mark { panel: 2, area, severity: if is_dent { 1 } else { 0 }, line: 1 }
  expect read(mark.code(company)) == [mark]
}

test "a code with a character added is refused, or read as just what it says" {
  var code = "LFD:B2-C3:D"
  code.insert(each(1..=11), "{Char(u8(each(33..127)))}")
  marks = read(code) catch _ { return }
  expect marks.map(mark => mark.code(company)) == [code.replace("0", "")]
}

// Each of these has one mistake, so many characters in.
const bad_codes: List<(Text, Int, Text)> = [
  ("HD:G1:S", 3, "G1 is off the grid of HD, which runs from A1 to F4"),
  ("HD:A1", 5, "expected ':' and a severity, but the code ends"),
  ("H\u{1}D:A1:S", 1, "the control character U+0001 isn't allowed"),
  ("HD:A1:S\u{85}", 7, "the control character U+0085 isn't allowed"),
  ("\u{7f}", 0, "the control character U+007F isn't allowed"),
]

test "of two mistakes on a sheet, the first is reported" {
  (first, offset, message) = each(bad_codes)
  (second, _, _) = each(bad_codes)
  between = each(" ", " # ", "\n", "\nHD:A1:S\n")
  expect refusal("HD:A1:S {first}{between}{second}") == "line 1, column {9 + offset}: {message}"
}

test "a flaw in a note is reported ahead of a later line's mistake" {
  expect refusal("HD:A1:S # \u{1}\nHD:G1:S")
    == "line 1, column 11: the control character U+0001 isn't allowed"
}

test "a code that can't be read is refused for that, and isn't judged in part" {
  expect refusal("HD:G1:S\u{1}") == "line 1, column 8: the control character U+0001 isn't allowed"
}

// The claims only place a mistake in its word, so this test and the next say where in it.
test "a stray character in a code is refused at its own column" {
  code = "LFD:B2-C3:D"
  at = each(0..=code.size)
  stray = each("!", "é", "\u{200b}", "\u{1f697}", "\u{1}")
  message = refusal("\u{feff}\tHD:A1:S\t{code[..at]}{stray}{code[at..]} é\r\n")
  expect message.starts_with("line 1, column {10 + at}: ")
}

// Every part of these codes can be split, and half of it would often be a mistake of its own.
test "a valid code with a stray character anywhere in it is refused for that character" (
  area: Area,
  stray: Char,
  has_leading_zeros: Bool,
) {
  if stray is 'A'..='Z' | 'a'..='z' | '0'..='9' | '_' | '-' | ':' | ' ' | '\t' | '\n' { return }
  zeros = if has_leading_zeros { "00" } else { "" }
  (left, right) = (Cell { column: area.left, row: 1 }, Cell { column: area.right, row: 1 })
  first = "{left.code().trim_suffix("1")}{zeros}{area.top}"
  last = "{right.code().trim_suffix("1")}{zeros}{area.bottom}"
  code = "WIDE:{first}-{last}:HOLE"
  expect refusal(code) == "accepted"
  for at in 1..=code.size {
    message = refusal("{code[..at]}{stray}{code[at..]} HD:A1:S")
    expect message.starts_with("line 1, column {at + 1}: ")
    expect message.contains(source.describe(stray))
  }
}

pub fn refusal(file: Str) -> Text {
  _ = parse(source.lines(file)) catch mistake { return mistake.describe() }
  "accepted"
}

const small = """
  # Panels
  panel lfd 4x3 Left  front door  # the driver's
  severity 2 scratch
  PANEL HD 6X4 Hood
  severity 1 deep dent
  """

test "a specification file defines panels and severities" {
  expect parse(source.lines(small)) == Scheme {
    panels: [
      Panel { code: "LFD", last_cell: Cell { column: 4, row: 3 }, name: "Left front door" },
      Panel { code: "HD", last_cell: Cell { column: 6, row: 4 }, name: "Hood" },
    ],
    severities: [
      Severity { code: "2", name: "scratch" },
      Severity { code: "1", name: "deep dent" },
    ],
  }
}

test "a code is found whole, in either case" {
  scheme = parse(source.lines(small))
  expect scheme.find_panel("hd") == 1
  expect scheme.find_panel("H") is none
  expect scheme.find_severity("1") == 1
  expect scheme.find_severity("3") is none
}

test "a code can't be defined twice" {
  expect refusal("panel HD 1x1 a\npanel hd 2x2 b") == "line 2, column 7: panel hd is defined twice"
  expect refusal("severity s a\nseverity S b") == "line 2, column 10: severity S is defined twice"
  expect refusal("panel S 1x1 a\nseverity S b") == "accepted"
}

test "a grid size is two numbers from 1 up" {
  size = each("0x3", "3x0", "3", "x3", "3x", "3x3x3", "-3x3", "+3x3", "3x99999999999999999999")
  expect refusal("panel HD {size} Hood")
    == "line 1, column 10: expected a grid size as columns x rows, each from 1 up, as in 6x4"
}

test "a malformed line is refused" {
  expect refusal("\n  pannel HD 6x4 Hood") == "line 2, column 3: expected 'panel' or 'severity'"
  expect refusal("panel HD 6x4")
    == "line 1, column 1: expected a code, a grid size and a name, as in 'panel HD 6x4 Hood'"
  expect refusal("severity D")
    == "line 1, column 1: expected a code and a name, as in 'severity D dent'"
  expect refusal("panel H:D 6x4 Hood")
    == "line 1, column 8: a code can only have the letters A to Z, digits, '-' and '_'"
}

test "a scheme needs a panel and a severity" {
  expect refusal("severity D dent") == "line 1, column 1: no panel is defined"
  expect refusal("panel HD 6x4 Hood") == "line 1, column 1: no severity is defined"
}

test "of two mistakes in a specification, the first is reported" {
  (first, start) = each(
    ("pannel HD 6x4 Hood", "line 1, column 1: expected 'panel'"),
    ("panel H:D 6x4 Hood", "line 1, column 8: a code can only"),
    ("panel H:D 0x4 Hood", "line 1, column 8: a code can only"),
    ("panel HD 0x4 Hood", "line 1, column 10: expected a grid size"),
    ("severity ! dent", "line 1, column 10: a code can only"),
    ("panel HD 6x4 # Hood", "line 1, column 1: expected a code"),
    ("panel HD 6x4 H\u{2}ood", "line 1, column 15: the control character U+0002"),
  )
  second = each("\u{1}", " \u{1}", "\n\n\u{1}", "\nseverity D", "\npanel RF 0x0 Roof")
  expect refusal(first + second).starts_with(start)
}

test "a line that a flaw cuts short isn't blamed for the words that it lost" {
  line = each("panel HD 6x4 Hood", "severity D dent")
  at = each(0..=line.size)
  expect refusal("{line[..at]}\u{1}{line[at..]}")
    == "line 1, column {at + 1}: the control character U+0001 isn't allowed"
  expect refusal("panel H:D \u{1}6x4 Hood").starts_with("line 1, column 8: a code can only")
}

// Text that's drawn from these pieces is often nearly a definition.
table Piece | text: Str {
  panel     | "panel "
  severity  | "severity "
  code      | "HD "
  size      | "6x4 "
  accented  | "é"
  note      | "#"
  control   | "\u{1}"
  space     | " "
  line_end  | "\n"
}

test "whatever is added below a line's mistake, the same one is reported" (
  above: List<Piece>,
  below: List<Piece>,
) {
  start = "panel RF 1x1 Roof\nseverity S scuff\n" + above.map(piece => piece.text).join("")
  message = refusal(start)
  if message == "accepted" { return }
  expect refusal(start + "\n" + below.map(piece => piece.text).join("")) == message
}

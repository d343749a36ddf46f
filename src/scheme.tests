fn refusal(file: Str) -> Text {
  _ = parse(file) catch mistake { return mistake.describe() }
  "accepted"
}

const small = """
  # Panels
  panel lfd 4x3 Left  front door  # the driver's
  severity 2 scratch
  PANEL HD 6X4 Hood
  severity 1 deep dent
  """

test "a specification file defines panels and severities" {
  expect parse(small) == Scheme {
    panels: [
      Panel { code: "LFD", last_cell: Cell { column: 4, row: 3 }, name: "Left front door" },
      Panel { code: "HD", last_cell: Cell { column: 6, row: 4 }, name: "Hood" },
    ],
    severities: [
      Severity { code: "2", name: "scratch" },
      Severity { code: "1", name: "deep dent" },
    ],
  }
}

test "a code is found whole, in either case" {
  scheme = parse(small)
  expect scheme.find_panel("hd") == 1
  expect scheme.find_panel("H") is none
  expect scheme.find_severity("1") == 1
  expect scheme.find_severity("3") is none
}

test "a code can't be defined twice" {
  expect refusal("panel HD 1x1 a\npanel hd 2x2 b") == "line 2, column 7: panel hd is defined twice"
  expect refusal("severity s a\nseverity S b") == "line 2, column 10: severity S is defined twice"
  expect refusal("panel S 1x1 a\nseverity S b") == "accepted"
}

// A specification whose first lines are severities with these codes.
fn scale(codes: Str) -> Text {
  codes.words().map(code => "severity {code} grade {code}\n").join("") + "panel HD 6x4 Hood"
}

test "a scale's numbers may rise or fall, by their values, and its other codes are skipped" {
  codes = each(
    "7",
    "0 1 2",
    "2 1 0",
    "9 10 011 100",
    "100 011 10 9",
    "1 Z 2 A 3",
    "5 -1 1A 1_0 6 7",
    "18446744073709551615 18446744073709551616 18446744073709551617",
  )
  expect refusal(scale(codes)) == "accepted"
}

test "the first number that doesn't go the way of the first two is refused" {
  (codes, line, message) = each(
    ("1 3 2 0", 3, "2 comes after 3, but the numbers have to keep rising"),
    ("2 1 3 4", 3, "3 comes after 1, but the numbers have to keep falling"),
    ("A 1 B 3 C 2", 6, "2 comes after 3, but the numbers have to keep rising"),
    ("1 2 01", 3, "01 comes after 2, but the numbers have to keep rising"),
    (
      "1 18446744073709551616 2",
      3,
      "2 comes after 18446744073709551616, but the numbers have to keep rising",
    ),
    ("10 010", 2, "010 is the same number as 10"),
    ("2 1 0 00", 4, "00 is the same number as 0"),
    ("1 2 1", 3, "1 is defined twice"),
  )
  expect refusal(scale(codes)) == "line {line}, column 10: severity {message}"
}

test "a number's place on the scale is checked however long it is" {
  zeros = "0".repeat(6000)
  expect refusal(scale("1 2{zeros} 3{zeros}")) == "accepted"
  expect refusal(scale("1 3{zeros} 2{zeros}")).starts_with("line 3, column 10: severity 200")
}

test "a number that's out of order is reported ahead of a flaw later on its line" {
  rest = each("\u{1}", "de\u{1}nt", "dent # \u{1}")
  expect refusal("severity 1 a\nseverity 01 {rest}").starts_with("line 2, column 10: severity 01")
}

test "a severity can't have the name of any before it, as the bill would print it" {
  name = each("deep dent", "deep \t dent  ", "deep dent #2")
  expect refusal("severity a deep  dent\nseverity B hole\nseverity C \t{name}")
    == "line 3, column 13: severity A is already named 'deep dent'"
}

test "names that print differently are different, and a panel's doesn't count" {
  name = each("Deep dent", "deep", "deepdent", "deep dent 2", "deep dent#2", "Hood")
  expect refusal("panel HD 6x4 Hood\nseverity A deep dent\nseverity B {name}") == "accepted"
}

test "a repeated name is judged in its turn, and only if it's whole" {
  (rest, start) = each(
    ("1 dent", "column 10: severity 1 is defined twice"),
    ("01 dent", "column 10: severity 01 is the same number"),
    ("2 dent # \u{1}", "column 12: severity 1 is already named"),
    ("2 dent \u{1}", "column 17: the control character"),
    ("2 dent d\u{1}eep", "column 18: the control character"),
  )
  expect refusal("severity 1 dent\nseverity {rest}").starts_with("line 2, {start}")
}

test "a grid size is two numbers from 1 up" {
  size = each("0x3", "3x0", "3", "x3", "3x", "3x3x3", "-3x3", "+3x3", "3x99999999999999999999")
  expect refusal("panel HD {size} Hood")
    == "line 1, column 10: expected a grid size as columns x rows, each from 1 up, as in 6x4"
}

test "a malformed line is refused" {
  expect refusal("\n  pannel HD 6x4 Hood") == "line 2, column 3: expected 'panel' or 'severity'"
  expect refusal("panel HD 6x4")
    == "line 1, column 1: expected a code, a grid size and a name, as in 'panel HD 6x4 Hood'"
  expect refusal("severity D")
    == "line 1, column 1: expected a code and a name, as in 'severity D dent'"
  expect refusal("panel H:D 6x4 Hood")
    == "line 1, column 8: a code can only have the letters A to Z, digits, '-' and '_'"
}

test "a scheme needs a panel and a severity" {
  expect refusal("severity D dent") == "line 1, column 1: no panel is defined"
  expect refusal("panel HD 6x4 Hood") == "line 1, column 1: no severity is defined"
}

test "of two mistakes in a specification, the first is reported" {
  (first, start) = each(
    ("pannel HD 6x4 Hood", "line 1, column 1: expected 'panel'"),
    ("panel H:D 6x4 Hood", "line 1, column 8: a code can only"),
    ("panel H:D 0x4 Hood", "line 1, column 8: a code can only"),
    ("panel HD 0x4 Hood", "line 1, column 10: expected a grid size"),
    ("severity ! dent", "line 1, column 10: a code can only"),
    ("panel HD 6x4 # Hood", "line 1, column 1: expected a code"),
    ("panel HD 6x4 H\u{2}ood", "line 1, column 15: the control character U+0002"),
  )
  second = each("\u{1}", " \u{1}", "\n\n\u{1}", "\nseverity D", "\npanel RF 0x0 Roof")
  expect refusal(first + second).starts_with(start)
}

test "a line that a flaw cuts short isn't blamed for the words that it lost" {
  line = each("panel HD 6x4 Hood", "severity D dent")
  at = each(0..=line.size)
  expect refusal("{line[..at]}\u{1}{line[at..]}")
    == "line 1, column {at + 1}: the control character U+0001 isn't allowed"
  expect refusal("panel H:D \u{1}6x4 Hood").starts_with("line 1, column 8: a code can only")
}

// Text that's drawn from these pieces is often nearly a definition.
table Piece | text: Str {
  panel     | "panel "
  severity  | "severity "
  code      | "HD "
  size      | "6x4 "
  accented  | "é"
  note      | "#"
  control   | "\u{1}"
  space     | " "
  line_end  | "\n"
}

test "whatever is added below a line's mistake, the same one is reported" (
  above: List<Piece>,
  below: List<Piece>,
) {
  start = "panel RF 1x1 Roof\nseverity S scuff\n" + above.map(piece => piece.text).join("")
  message = refusal(start)
  if message == "accepted" { return }
  expect refusal(start + "\n" + below.map(piece => piece.text).join("")) == message
}

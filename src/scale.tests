import ./scheme { refusal }

// A specification whose first lines are severities with these codes.
fn scale(codes: Str) -> Text {
  codes.words().map(code => "severity {code} grade {code}\n").join("") + "panel HD 6x4 Hood"
}

test "a scale's numbers may rise or fall, by their values, and its other codes are skipped" {
  codes = each(
    "7",
    "0 1 2",
    "2 1 0",
    "9 10 011 100",
    "100 011 10 9",
    "1 Z 2 A 3",
    "5 -1 1A 1_0 6 7",
    "18446744073709551615 18446744073709551616 18446744073709551617",
  )
  expect refusal(scale(codes)) == "accepted"
}

test "the first number that doesn't go the way of the first two is refused" {
  (codes, line, message) = each(
    ("1 3 2 0", 3, "2 comes after 3, but the numbers have to keep rising"),
    ("2 1 3 4", 3, "3 comes after 1, but the numbers have to keep falling"),
    ("A 1 B 3 C 2", 6, "2 comes after 3, but the numbers have to keep rising"),
    ("1 2 01", 3, "01 comes after 2, but the numbers have to keep rising"),
    (
      "1 18446744073709551616 2",
      3,
      "2 comes after 18446744073709551616, but the numbers have to keep rising",
    ),
    ("10 010", 2, "010 is the same number as 10"),
    ("2 1 0 00", 4, "00 is the same number as 0"),
    ("1 2 1", 3, "1 is defined twice"),
  )
  expect refusal(scale(codes)) == "line {line}, column 10: severity {message}"
}

test "a number's place on the scale is checked however long it is" {
  zeros = "0".repeat(6000)
  expect refusal(scale("1 2{zeros} 3{zeros}")) == "accepted"
  expect refusal(scale("1 3{zeros} 2{zeros}")).starts_with("line 3, column 10: severity 200")
}

test "a number that's out of order is reported ahead of a flaw later on its line" {
  rest = each("\u{1}", "de\u{1}nt", "dent # \u{1}")
  expect refusal("severity 1 a\nseverity 01 {rest}").starts_with("line 2, column 10: severity 01")
}

test "a severity can't have the name of any before it, as the bill would print it" {
  name = each("deep dent", "deep \t dent  ", "deep dent #2")
  expect refusal("severity a deep  dent\nseverity B hole\nseverity C \t{name}")
    == "line 3, column 13: severity A is already named 'deep dent'"
}

test "names that print differently are different, and a panel's doesn't count" {
  name = each("Deep dent", "deep", "deepdent", "deep dent 2", "deep dent#2", "Hood")
  expect refusal("panel HD 6x4 Hood\nseverity A deep dent\nseverity B {name}") == "accepted"
}

test "a repeated name is judged in its turn, and only if it's whole" {
  (rest, start) = each(
    ("1 dent", "column 10: severity 1 is defined twice"),
    ("01 dent", "column 10: severity 01 is the same number"),
    ("2 dent # \u{1}", "column 12: severity 1 is already named"),
    ("2 dent \u{1}", "column 17: the control character"),
    ("2 dent d\u{1}eep", "column 18: the control character"),
  )
  expect refusal("severity 1 dent\nseverity {rest}").starts_with("line 2, {start}")
}

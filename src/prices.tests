import ./helpers { scheme_of }

const company = scheme_of("""
  panel HD 6x4 Hood
  panel LFD 4x3 Left front door
  panel MAX 6x2 Rear bumper
  severity 1 scuff
  severity 2 dent
  """)

// Returns each panel's rates, or else the mistake.
fn read(file: Str) -> Text {
  all = parse(source.lines(file), company) catch mistake { return mistake.describe() }
  all.map(show).join(", ")
}

fn show(rates: Rates) -> Text {
  var text = rates.per_cell.map(price => price.text()).join(" ")
  if rates.min is some(least) { text += " min {least}" }
  if rates.max is some(most) { text += " max {most}" }
  text
}

test "a panel has its own line, or else the one for *, wherever that is" {
  file = each(
    "lfd 12.50 25 Max 400\n* 1 2",
    "\u{feff}# prices\r\n*\t1 2 # max 3\r\n\nLFD 12.50 25 max 400",
  )
  expect read(file) == "1.00 2.00, 12.50 25.00 max 400.00, 1.00 2.00"
}

test "prices may be equal or zero, a max may be lower, and * may serve no panel" {
  expect read("max 5 5 max 1\nHD 0 0\nLFD 0 1 max 0\n* 7 8")
    == "0.00 0.00, 0.00 1.00 max 0.00, 5.00 5.00 max 1.00"
}

test "a min may stand alone, equal its max, or be lower than the prices" {
  expect read("HD 1 2 MIN 75\nLFD 1 2 Min 90.50 max 90.50\nMAX 5 6 min 0 max 1")
    == "1.00 2.00 min 75.00, 1.00 2.00 min 90.50 max 90.50, 5.00 6.00 min 0.00 max 1.00"
}

test "a panel with its own line takes no min or max from *" {
  expect read("* 1 2 min 5 max 9\nHD 1 2 max 4\nLFD 1 2 min 10")
    == "1.00 2.00 max 4.00, 1.00 2.00 min 10.00, 1.00 2.00 min 5.00 max 9.00"
}

test "a mistake is given where its word begins" {
  (line, column, message) = each(
    (" RF 1 2", 2, "there's no panel RF in the specification"),
    ("HD: 1 2", 1, "there's no panel HD: in the specification"),
    ("lfd 1 2", 1, "lfd already has a line"),
    ("* 1 2", 1, "* already has a line"),
    ("HD 1 2.5", 6, "expected the price for dent, as in 12 or 12.50"),
    ("HD 1 max 9", 6, "expected the price for dent, as in 12 or 12.50"),
    ("HD 1 2 max 9,00", 12, "expected the cost of replacing the panel, as in 12 or 12.50"),
    ("HD 10 9.99", 7, "9.99 is lower than the price before it, 10.00"),
    (
      "HD 1 2 3",
      8,
      "expected 'min', 'max' or the end of the line, since each severity has its price",
    ),
    ("HD 1 2 max 9 max 9", 14, "expected the end of the line"),
    ("HD", 1, "the line ends without the price for scuff"),
    ("HD 10.00 # 20", 4, "the line ends without the price for dent"),
    ("HD 1 2 max", 8, "the line ends without the cost of replacing the panel"),
    ("HD 1 min 9", 6, "expected the price for dent, as in 12 or 12.50"),
    ("HD 1 2 min", 8, "the line ends without the least charge for the panel"),
    ("HD 1 2 min 7.5", 12, "expected the least charge for the panel, as in 12 or 12.50"),
    ("HD 1 2 min max 9", 12, "expected the least charge for the panel, as in 12 or 12.50"),
    ("HD 1 2 min 5 min 6", 14, "expected 'max' or the end of the line"),
    ("HD 1 2 min 5 6", 14, "expected 'max' or the end of the line"),
    ("HD 1 2 max 9 min 5", 14, "expected the end of the line"),
    ("HD 1 2 min 5 max 9 min 5", 20, "expected the end of the line"),
    ("HD 1 2 min 5 max", 14, "the line ends without the cost of replacing the panel"),
    ("HD 1 2 min 5 max 4.99", 18, "4.99 is lower than this line's min, 5.00"),
  )
  expect read("* 1 2\nLFD 1 2\n{line}\n?") == "line 3, column {column}: {message}"
}

test "of two mistakes, the first is reported" {
  (file, column) = each(
    ("RF x", 1),
    ("HD x", 4),
    ("HD x 1 2 3", 4),
    ("HD 2 1 3", 6),
    ("HD 2 1 \u{1}", 6),
    ("HD 1 # \u{1}", 4),
    ("HD 1 2 max x y", 12),
    ("HD 1 2 min x max y", 12),
    ("HD 1 2 min 5 max 4 x", 18),
    ("HD 1 2 min 5 max 4 \u{1}", 18),
  )
  expect read(file).starts_with("line 1, column {column}: ")
}

test "a line that a flaw cuts short isn't blamed for the words that it lost" {
  line = each("* 1.50 20 max 300 # note", "* 1.50 20 min 75 max 300 # note")
  at = each(0..=line.size)
  expect read("{line[..at]}\u{1}{line[at..]}")
    == "line 1, column {at + 1}: the control character U+0001 isn't allowed"
}

test "the first panel that's left without prices is named" {
  (file, code) = each(("", "HD"), ("HD 1 2", "LFD"), ("LFD 1 2\nHD 1 2", "MAX"))
  expect read(file) == "line 1, column 1: panel {code} has no prices, and there's no line for '*'"
}

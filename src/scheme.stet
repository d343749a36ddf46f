// The company's scheme of panels and severities, as its specification file defines it:
//
//     panel LFD 4x3 Left front door
//     severity S scratch
import ./grid { Cell, Coordinate }
import ./scale { Severity, have_own_names, number_named, numbers_of, run_one_way, same_number }
import ./source { Line, Mistake, Place, Word }

// The grid runs from A1 to the last cell.
pub data Panel { code: Text, last_cell: Cell, name: Text }

// Codes are kept in capitals. The severities run from the lightest to the worst.
pub type Scheme { pub readonly panels: List<Panel>, pub readonly severities: List<Severity> }
  claim are_distinct_codes(@panels.map(panel => panel.code))
  claim are_distinct_codes(@severities.map(severity => severity.code))
  claim run_one_way(numbers_of(@severities))
  claim have_own_names(@severities)

pub spec fn is_code(text: [u8]) -> Bool {
  text.size > 0 and every byte in text { byte is 'A'..='Z' | 'a'..='z' | '0'..='9' | '_' | '-' }
}

// No code can be taken for another one.
spec fn are_distinct_codes(codes: [Text]) -> Bool {
  every at, code in codes {
    is_code(code) and every earlier in 0..at { not codes[earlier].equals_no_case_ascii(code) }
  }
}

// What the code of a panel or a severity is made of.
pub const code_characters = ascii_set_where(c => c is 'A'..='Z' | 'a'..='z' | '0'..='9' | '_' | '-')

pub fn Scheme.find_panel(self, code: Str) -> Size? {
  @panels.find_where(panel => panel.code.equals_no_case_ascii(code))
}

pub fn Scheme.find_severity(self, code: Str) -> Size? {
  @severities.find_where(severity => severity.code.equals_no_case_ascii(code))
}

spec fn begins_with(line: Line, keyword: [u8]) -> Bool {
  line.words.size > 0 and line.words[0].text.lower_ascii() == keyword
}

// Both kinds of definition have their code after the keyword, and end with a name.
spec fn gives_code(line: Line, code: [u8]) -> Bool {
  line.words.size > 1 and line.words[1].text.equals_no_case_ascii(code)
}

spec fn number_given(line: Line) -> Int? {
  if line.words.size > 1 { number_named(line.words[1].text) } else { none }
}

spec fn gives_name(line: Line, from: Size, name: [u8]) -> Bool {
  line.words.size > from and name == line.words[from..].map(word => word.text).join(" ")
}

// The grid's last cell, if the text is a size such as 6x4.
spec fn grid_size(text: [u8]) -> Cell? {
  (columns, rows) = text.lower_ascii().cut('x')
  column = try columns.parse_digits(10)
  row = try (try rows).parse_digits(10)
  if column >= 1 and row >= 1 { Cell { column, row } } else { none }
}

spec fn defines_panel(line: Line, panel: Panel) -> Bool {
  gives_code(line, panel.code)
    and gives_name(line, 3, panel.name)
    and grid_size(line.words[2].text) == panel.last_cell
}

spec fn defines_severity(line: Line, severity: Severity) -> Bool {
  gives_code(line, severity.code) and gives_name(line, 2, severity.name)
}

// The first panel is the first one that the lines define, and so on, and likewise the severities.
spec fn Scheme.is_defined_by(self, lines: [Line]) -> Bool {
  panel_lines = lines.filter(line => begins_with(line, "panel"))
  severity_lines = lines.filter(line => begins_with(line, "severity"))
  @panels.size == panel_lines.size
    and @severities.size == severity_lines.size
    and (every at, panel in @panels { defines_panel(panel_lines[at], panel) })
    and every rank, severity in @severities { defines_severity(severity_lines[rank], severity) }
}

spec fn has_new_code(line: Line, keyword: [u8], above: [Line]) -> Bool {
  line.words.size > 1
    and is_code(line.words[1].text)
    and every other in above.filter(each => begins_with(each, keyword)) {
      not gives_code(other, line.words[1].text)
    }
}

spec fn is_valid_panel(line: Line, above: [Line]) -> Bool {
  line.words.size > 3
    and has_new_code(line, "panel", above)
    and grid_size(line.words[2].text) is not none
}

spec fn is_valid_severity(line: Line, above: [Line]) -> Bool {
  earlier = above.filter(each => begins_with(each, "severity"))
  line.words.size > 2
    and has_new_code(line, "severity", above)
    and run_one_way(earlier.map(number_given) + [number_given(line)])
    and every other in earlier {
      not gives_name(other, 2, line.words[2..].map(word => word.text).join(" "))
    }
}

spec fn is_valid_line(line: Line, above: [Line]) -> Bool {
  line.flaw is none
    and (line.words.is_empty()
      or (begins_with(line, "panel") and is_valid_panel(line, above))
      or (begins_with(line, "severity") and is_valid_severity(line, above)))
}

spec fn are_valid_before(lines: [Line], end: Int) -> Bool {
  require 0 <= end <= lines.size

  every at in 0..end { is_valid_line(lines[at], lines[..at]) }
}

pub fn parse(lines: [Line]) -> Scheme {
  // A severity's rank is its place in the file, and a panel has the grid that's written for it.
  claim if succeeds { result.is_defined_by(lines) }

  // A file is accepted exactly when each line is valid, and it has a panel and a severity.
  claim succeeds
    == (are_valid_before(lines, lines.size)
      and lines.any(line => begins_with(line, "panel"))
      and lines.any(line => begins_with(line, "severity")))

  // The mistake that's reported is on the first line that has one.
  claim if fails mistake {
    every at, line in lines {
      if are_valid_before(lines, at) and not is_valid_line(line, lines[..at]) { line.has(mistake) }
    }
  }

  var scheme = Scheme { panels: [], severities: [] }
  for at, line in lines {
    invariant scheme.is_defined_by(lines[..at]) and are_valid_before(lines, at)

    scheme.add_line(line, proof_only(lines[..at]))
  }

  place = Place { line: 1, column: 1 }
  if scheme.panels.is_empty() { fail Mistake { place, message: "no panel is defined" } }
  if scheme.severities.is_empty() { fail Mistake { place, message: "no severity is defined" } }
  scheme
}

fn Scheme.add_line(edit self, line: Line, above: ProofOnly<[Line]>) {
  proved require @is_defined_by(above)
  claim succeeds == is_valid_line(line, above)
  claim if succeeds { @is_defined_by(above + [line]) }
  claim if fails mistake { line.has(mistake) }

  keyword = line.words.first() else return line.refuse_flaw()
  match keyword.text.lower_ascii() {
    "panel" => @panels.push(@parse_panel(line))
    "severity" => @severities.push(@parse_severity(line, above))
    else => fail keyword.mistake("expected 'panel' or 'severity'")
  }
}

fn Scheme.parse_panel(self, line: Line) -> Panel {
  claim if succeeds { defines_panel(line, result) and is_code(result.code) }
  claim if fails mistake { line.has(mistake) }

  if line.words.size < 4 and not line.is_cut_short {
    fail line.words[0].mistake("expected a code, a grid size and a name, as in 'panel HD 6x4 Hood'")
  }

  word = line.word(1)
  if @find_panel(word.text) is not none { fail word.mistake("panel {word.text} is defined twice") }
  code = parse_code(word)
  last_cell = parse_size(line.word(2))
  name = parse_name(line, 3)
  line.refuse_flaw()
  Panel { code, last_cell, name }
}

// Judges the line from left to right, so that its first mistake is the one that's reported.
fn Scheme.parse_severity(self, line: Line, above: ProofOnly<[Line]>) -> Severity {
  proved require @is_defined_by(above)
  claim succeeds == (line.flaw is none and is_valid_severity(line, above))
  claim if succeeds { run_one_way(numbers_of(@severities + [result])) }
  claim if succeeds { have_own_names(@severities + [result]) }
  claim if succeeds { defines_severity(line, result) and is_code(result.code) }
  claim if fails mistake { line.has(mistake) }

  proof numbers_are_as_written(self, above)

  if line.words.size < 3 and not line.is_cut_short {
    fail line.words[0].mistake("expected a code and a name, as in 'severity D dent'")
  }

  word = line.word(1)
  if @find_severity(word.text) is not none {
    fail word.mistake("severity {word.text} is defined twice")
  }

  code = parse_code(word)
  scale.refuse_out_of_order(@severities, word)
  name = parse_name(line, 2)
  scale.refuse_repeated_name(@severities, name, line.words[2])
  line.refuse_flaw()
  Severity { code, name }
}

fn parse_code(word: Word) -> Text {
  claim succeeds == every byte in word.text.bytes { code_characters.has(byte) }
  claim if succeeds { result.equals_no_case_ascii(word.text) }
  claim if succeeds {
    is_code(result) and number_named(result) == number_named(word.text)
  }

  end = word.text.skip(0, code_characters)
  if end < word.text.size {
    fail word.mistake("a code can only have the letters A to Z, digits, '-' and '_'", at: end)
  }

  word.text.upper_ascii()
}

// Reads a size such as 6x4, and returns the last cell of that grid.
fn parse_size(word: Word) -> Cell {
  claim succeeds == (grid_size(word.text) is not none)
  claim if succeeds { grid_size(word.text) == result }

  size = word.text.lower_ascii()
  if size.cut('x') is (columns, some(rows))
      and parse_count(columns) is some(column)
      and parse_count(rows) is some(row) {
    return Cell { column, row }
  }

  fail word.mistake("expected a grid size as columns x rows, each from 1 up, as in 6x4")
}

fn parse_count(digits: Str) -> Coordinate? { Coordinate.of(try digits.parse_digits(10)) }

// Reads the rest of the line as a name. One that a flaw cuts short can't be judged, so that fails
// with the flaw. A flaw in the note comes after the name, and is left to the caller.
fn parse_name(line: Line, from: Size) -> Text {
  if line.is_cut_short { line.refuse_flaw() }
  line.words[from..].map(word => word.text).join(" ")
}

proof fn numbers_are_as_written(scheme: Scheme, lines: [Line]) {
  require scheme.is_defined_by(lines)

  spec written = lines.filter(line => begins_with(line, "severity"))
  claim written.map(number_given) == numbers_of(scheme.severities)

  prove every at, line in written {
    number_given(line) == number_named(scheme.severities[at].code)
  } by {
    same_number(line.words[1].text, scheme.severities[at].code)
  }
}

// The company's scheme of panels and severities, as its specification file defines it:
//
//     panel LFD 4x3 Left front door
//     severity S scratch
import ./grid { Cell, Coordinate }
import ./source { Line, Mistake, Place, Word }

// The grid runs from A1 to the last cell.
pub data Panel { code: Text, last_cell: Cell, name: Text }

pub data Severity { code: Text, name: Text }

// Codes are kept in capitals. The severities run from the lightest to the worst.
pub data Scheme { panels: List<Panel>, severities: List<Severity> }

// What the code of a panel or a severity is made of.
pub const code_characters = ascii_set_where(c => c is 'A'..='Z' | 'a'..='z' | '0'..='9' | '_' | '-')

pub fn Scheme.find_panel(self, code: Str) -> Size? {
  @panels.find_where(panel => panel.code.equals_no_case_ascii(code))
}

pub fn Scheme.find_severity(self, code: Str) -> Size? {
  @severities.find_where(severity => severity.code.equals_no_case_ascii(code))
}

pub fn parse(file: [u8]) -> Scheme {
  var scheme = Scheme { panels: [], severities: [] }
  for line in source.lines(file) { scheme.add_line(line) }

  place = Place { line: 1, column: 1 }
  if scheme.panels.is_empty() { fail Mistake { place, message: "no panel is defined" } }
  if scheme.severities.is_empty() { fail Mistake { place, message: "no severity is defined" } }
  scheme
}

fn Scheme.add_line(edit self, line: Line) {
  if line.words.first() is some(keyword) {
    match keyword.text.lower_ascii() {
      "panel" => @panels.push(@parse_panel(line))
      "severity" => @severities.push(@parse_severity(line))
      else => fail keyword.mistake("expected 'panel' or 'severity'")
    }
  }

  line.refuse_flaw()
}

fn Scheme.parse_panel(self, line: Line) -> Panel {
  if line.words.size < 4 and not line.is_cut_short {
    fail line.words[0].mistake("expected a code, a grid size and a name, as in 'panel HD 6x4 Hood'")
  }

  word = line.word(1)
  if @find_panel(word.text) is not none { fail word.mistake("panel {word.text} is defined twice") }
  code = parse_code(word)
  last_cell = parse_size(line.word(2))
  Panel { code, last_cell, name: name(line.words[3..]) }
}

fn Scheme.parse_severity(self, line: Line) -> Severity {
  if line.words.size < 3 and not line.is_cut_short {
    fail line.words[0].mistake("expected a code and a name, as in 'severity D dent'")
  }

  word = line.word(1)
  if @find_severity(word.text) is not none {
    fail word.mistake("severity {word.text} is defined twice")
  }

  Severity { code: parse_code(word), name: name(line.words[2..]) }
}

fn parse_code(word: Word) -> Text {
  end = word.text.skip(0, code_characters)
  if end < word.text.size {
    fail word.mistake("a code can only have the letters A to Z, digits, '-' and '_'", at: end)
  }

  word.text.upper_ascii()
}

// Reads a size such as 6x4, and returns the last cell of that grid.
fn parse_size(word: Word) -> Cell {
  size = word.text.lower_ascii()
  if size.cut('x') is (columns, some(rows))
      and parse_count(columns) is some(column)
      and parse_count(rows) is some(row) {
    return Cell { column, row }
  }

  fail word.mistake("expected a grid size as columns x rows, each from 1 up, as in 6x4")
}

fn parse_count(digits: Str) -> Coordinate? { Coordinate.of(try digits.parse_digits(10)) }

fn name(words: [Word]) -> Text { words.map(word => word.text).join(" ") }

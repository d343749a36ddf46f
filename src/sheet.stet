// Reads a checkout or a return sheet. Every word on it has to be a damage code:
//
//     code = panel ":" cell [ "-" cell ] ":" severity
//     cell = letters digits
import scan { Scanner }
import ./grid { Area, Cell, Coordinate }
import ./scheme { Panel, Scheme, code_characters }
import ./source { Line, Mistake, Word }

// The panel and the severity are positions in the scheme's lists, so a greater severity is worse.
pub data Mark { panel: Size, area: Area, severity: Size, line: Int }

// The scheme has the mark's panel and severity, and the mark lies on that panel's grid.
pub spec fn Mark.fits(self, scheme: Scheme) -> Bool {
  @panel < scheme.panels.size
    and @severity < scheme.severities.size
    and @area.right <= scheme.panels[@panel].last_cell.column
    and @area.bottom <= scheme.panels[@panel].last_cell.row
}

pub fn parse(lines: [Line], scheme: Scheme) -> List<Mark> {
  // No word is skipped, and no mark is off its grid.
  claim if succeeds { result.size == lines.sum(line => line.words.size) }
  claim if succeeds {
    every mark in result { mark.fits(scheme) }
  }

  var marks = List<Mark>()
  for line in lines {
    marks.append(line.words.map(word => parse_mark(word, scheme)))
    line.refuse_flaw()
  }

  marks
}

const letters = ascii_set_where(c => c is 'A'..='Z' | 'a'..='z')
const digits = ascii_set("0123456789")

fn parse_mark(word: Word, scheme: Scheme) -> Mark {
  claim if succeeds { result.fits(scheme) }

  var scanner = scan.new(word.text)
  panel = read_panel(edit scanner, word, scheme)
  if not scanner.eat(":") { fail unexpected(scanner, word, "':' after the panel") }
  area = read_area(edit scanner, word, scheme.panels[panel])
  if not scanner.eat(":") { fail unexpected(scanner, word, "':' and a severity") }
  severity = read_severity(edit scanner, word, scheme)
  if not scanner.is_at_end() { fail unexpected(scanner, word, "a space after the severity") }
  Mark { panel, area, severity, line: word.place.line }
}

fn read_panel(edit scanner: Scanner, word: Word, scheme: Scheme) -> Size {
  code = scanner.eat_while(code_characters)
  if code.is_empty() {
    fail unexpected(scanner, word, "a code, as in PANEL:CELLS:SEVERITY")
  }

  scheme.find_panel(code) else fail word.mistake("there's no panel {code} in the specification")
}

fn read_severity(edit scanner: Scanner, word: Word, scheme: Scheme) -> Size {
  at = scanner.offset()
  code = scanner.eat_while(code_characters)
  if code.is_empty() { fail unexpected(scanner, word, "a severity") }
  scheme.find_severity(code) else {
    scale = scheme.severities.map(severity => severity.code).join(", ")
    fail word.mistake("there's no severity {code} on the scale, which has {scale}", at)
  }
}

// A range with its corners in another order is refused and not mended, since it may be a typo.
fn read_area(edit scanner: Scanner, word: Word, panel: Panel) -> Area {
  at = scanner.offset()
  first = read_cell(edit scanner, word, panel)
  last = if scanner.eat("-") { read_cell(edit scanner, word, panel) } else { first }
  if first.column > last.column or first.row > last.row {
    range = scanner.text_since(at)
    fail word.mistake("the range {range} has to run from its top left to its bottom right", at)
  }

  Area { left: first.column, top: first.row, right: last.column, bottom: last.row }
}

fn read_cell(edit scanner: Scanner, word: Word, panel: Panel) -> Cell {
  at = scanner.offset()
  column_letters = scanner.eat_while(letters)
  if column_letters.is_empty() { fail unexpected(scanner, word, "a cell, as in B2") }
  row_digits = scanner.eat_while(digits)
  if row_digits.is_empty() { fail unexpected(scanner, word, "a row number") }

  // A number that's too large to read is too large for any grid.
  if column_number(column_letters) is some(column)
      and row_digits.parse_digits(10) is some(row)
      and 1 <= column <= panel.last_cell.column
      and 1 <= row <= panel.last_cell.row {
    return Cell { column, row }
  }

  cell = scanner.text_since(at)
  last = panel.last_cell.code()
  fail word.mistake("{cell} is off the grid of {panel.code}, which runs from A1 to {last}", at)
}

// Returns 1 for A, 26 for Z and 27 for AA, or none if the number would overflow.
fn column_number(column_letters: Str) -> Int? {
  var number = 0
  for letter in column_letters.bytes {
    number = try (try number.checked_mul(26)).checked_add(Int(letter.lower_ascii()) - 'a' + 1)
  }

  number
}

fn unexpected(scanner: Scanner, word: Word, expected: Str) -> Mistake {
  found = if scanner.peek() is some(next) {
    "found {source.describe(next)}"
  } else {
    "the code ends"
  }

  word.mistake("expected {expected}, but {found}", scanner.offset())
}

// Writes the mark as a code, which reads back as the same mark.
pub fn Mark.code(self, scheme: Scheme) -> Text {
  "{scheme.panels[@panel].code}:{@area.code()}:{scheme.severities[@severity].code}"
}

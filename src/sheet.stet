// Reads a checkout or a return sheet. Every word on it has to be a damage code:
//
//     code = panel ":" cell [ "-" cell ] ":" severity
//     cell = letters digits
import scan { Scanner }
import ./grid { Area, Cell, area_named, area_text, cell_named, column_named, is_letter }
import ./scheme { Panel, Scheme, code_characters }
import ./source { Line, Mistake, Word }

// The panel and the severity are positions in the scheme's lists, so a greater severity is worse.
pub data Mark { panel: Size, area: Area, severity: Size, line: Int }

// The scheme has the mark's panel and severity, and the mark lies on that panel's grid.
pub spec fn Mark.fits(self, scheme: Scheme) -> Bool {
  @panel < scheme.panels.size
    and @severity < scheme.severities.size
    and @area.right <= scheme.panels[@panel].last_cell.column
    and @area.bottom <= scheme.panels[@panel].last_cell.row
}

// The mark that a word means, if it's a code with a known panel and severity, on that panel's grid.
pub spec fn mark_named(word: Word, scheme: Scheme) -> Mark? {
  (panel_code, after_panel) = word.text.bytes.cut(':')
  (cells, after_cells) = (try after_panel).cut(':')
  severity_code = try after_cells
  mark = Mark {
    panel: try scheme.panels.find_where(panel => panel.code.equals_no_case_ascii(panel_code)),
    area: try area_named(cells),
    severity: try scheme.severities.find_where(one => one.code.equals_no_case_ascii(severity_code)),
    line: word.place.line,
  }

  if mark.fits(scheme) { mark } else { none }
}

spec fn are_damage_codes(words: [Word], scheme: Scheme) -> Bool {
  every word in words { mark_named(word, scheme) is not none }
}

spec fn are_valid(lines: [Line], scheme: Scheme) -> Bool {
  every line in lines { line.flaw is none and are_damage_codes(line.words, scheme) }
}

// The mistake is in the line's first word that isn't a code, or else it's the line's flaw.
spec fn is_first_on(line: Line, mistake: Mistake, scheme: Scheme) -> Bool {
  match line.words.find_where(word => mark_named(word, scheme) is none) {
    some(at) => line.words[at].has(mistake)
    none => line.flaw == mistake
  }
}

spec fn are_marks_of(marks: [Mark], words: [Word], scheme: Scheme) -> Bool {
  marks.size == words.size and every at, mark in marks { mark_named(words[at], scheme) == mark }
}

pub fn parse(lines: [Line], scheme: Scheme) -> List<Mark> {
  // The marks are what the words say, in the order that they were written. So no word is skipped,
  // and no mark is off its grid.
  claim if succeeds {
    are_marks_of(result, lines.flat_map(line => line.words), scheme)
  }

  // A sheet is accepted exactly when it has no flaw and all of its words are codes.
  claim succeeds == are_valid(lines, scheme)

  // The mistake that's reported is the first.
  claim if fails mistake {
    any at, line in lines {
      are_valid(lines[..at], scheme) and is_first_on(line, mistake, scheme)
    }
  }

  var marks = List<Mark>()
  for at, line in lines {
    // Each word of the lines above has become one mark.
    invariant are_marks_of(marks, lines[..at].flat_map(above => above.words), scheme)

    marks.append(parse_line(line, scheme))
  }

  marks
}

fn parse_line(line: Line, scheme: Scheme) -> List<Mark> {
  claim succeeds == (line.flaw is none and are_damage_codes(line.words, scheme))
  claim if succeeds { are_marks_of(result, line.words, scheme) }
  claim if fails mistake { is_first_on(line, mistake, scheme) }

  var marks = List<Mark>()
  for word in line.words { marks.push(parse_mark(word, scheme)) }
  line.refuse_flaw()
  marks
}

const letters = ascii_set_where(c => c is 'A'..='Z' | 'a'..='z')
const digits = ascii_set("0123456789")
const panel_ends = ascii_set(":")
const cell_ends = ascii_set(":-")
const severity_ends = ascii_set("")

fn parse_mark(word: Word, scheme: Scheme) -> Mark {
  claim if succeeds { mark_named(word, scheme) == result }
  claim if fails mistake { mark_named(word, scheme) is none and word.has(mistake) }

  var scanner = scan.new(word.text)
  panel = read_panel(edit scanner, word, scheme)
  if not scanner.eat(":") { fail unexpected(scanner, word, "':' after the panel") }
  area = read_area(edit scanner, word, scheme.panels[panel])
  if not scanner.eat(":") { fail unexpected(scanner, word, "':' and a severity") }
  severity = read_severity(edit scanner, word, scheme)
  Mark { panel, area, severity, line: word.place.line }
}

// The scanner has moved past the start of what was left, and this is the part that it passed.
spec fn eaten(before: Scanner, after: Scanner) -> [u8] {
  before.rest.bytes[..max(before.rest.size - after.rest.size, 0)]
}

spec fn has_moved_on(before: Scanner, after: Scanner) -> Bool {
  after.rest.size <= before.rest.size
    and after.rest == before.rest.bytes[before.rest.size - after.rest.size..]
}

fn read_panel(edit scanner: Scanner, word: Word, scheme: Scheme) -> Size {
  claim if succeeds {
    has_moved_on(old scanner, scanner)
      and not eaten(old scanner, scanner).has(':')
      and scheme.panels.find_where(
        panel => panel.code.equals_no_case_ascii(eaten(old scanner, scanner))
      ) == result
  }

  claim if scheme.panels.any(
    panel => panel.code.equals_no_case_ascii((old scanner).rest.bytes.cut(':').0)
  ) {
    succeeds and eaten(old scanner, scanner) == (old scanner).rest.bytes.cut(':').0
  }

  claim if fails mistake { word.has(mistake) }

  code = scanner.eat_while(code_characters)
  if code.is_empty() {
    fail unexpected(scanner, word, "a code, as in PANEL:CELLS:SEVERITY")
  }

  refuse_stray(scanner, word, panel_ends, "':' after the panel")
  scheme.find_panel(code) else fail word.mistake("there's no panel {code} in the specification")
}

fn read_severity(edit scanner: Scanner, word: Word, scheme: Scheme) -> Size {
  claim if succeeds {
    scheme.severities.find_where(one => one.code.equals_no_case_ascii((old scanner).rest)) == result
  }

  claim if scheme.severities.any(one => one.code.equals_no_case_ascii((old scanner).rest)) {
    succeeds
  }

  claim if fails mistake { word.has(mistake) }

  at = scanner.offset()
  code = scanner.eat_while(code_characters)
  if code.is_empty() { fail unexpected(scanner, word, "a severity") }
  refuse_stray(scanner, word, severity_ends, "a space after the severity")
  scheme.find_severity(code) else {
    scale = scheme.severities.map(severity => severity.code).join(", ")
    fail word.mistake("there's no severity {code} on the scale, which has {scale}", at)
  }
}

spec fn is_on_grid(column: Int, row: Int, panel: Panel) -> Bool {
  column <= panel.last_cell.column and row <= panel.last_cell.row
}

// A range with its corners in another order is refused and not mended, since it may be a typo.
fn read_area(edit scanner: Scanner, word: Word, panel: Panel) -> Area {
  claim if succeeds {
    has_moved_on(old scanner, scanner)
      and not eaten(old scanner, scanner).has(':')
      and area_named(eaten(old scanner, scanner)) == result
      and is_on_grid(result.right, result.bottom, panel)
  }

  spec cells = (old scanner).rest.bytes.cut(':').0
  claim if area_named(cells) is some(area) and is_on_grid(area.right, area.bottom, panel) {
    succeeds and eaten(old scanner, scanner) == cells
  }

  claim if fails mistake { word.has(mistake) }

  at = scanner.offset()
  first = read_cell(edit scanner, word, panel)
  spec before_dash = eaten(old scanner, scanner)
  last = if scanner.eat("-") {
    spec at_last = scanner
    prove (old scanner).rest == before_dash + ['-'] + scanner.rest.bytes
    prove cells == before_dash + ['-'] + scanner.rest.bytes.cut(':').0
    proof cut_join(before_dash, '-', scanner.rest.bytes.cut(':').0)
    corner = read_cell(edit scanner, word, panel)
    prove eaten(old scanner, scanner) == before_dash + ['-'] + eaten(at_last, scanner)
    proof cut_join(before_dash, '-', eaten(at_last, scanner))
    corner
  } else {
    first
  }

  if first.column > last.column or first.row > last.row {
    range = scanner.text_since(at)
    fail word.mistake("the range {range} has to run from its top left to its bottom right", at)
  }

  Area { left: first.column, top: first.row, right: last.column, bottom: last.row }
}

fn read_cell(edit scanner: Scanner, word: Word, panel: Panel) -> Cell {
  claim if succeeds {
    has_moved_on(old scanner, scanner)
      and cell_named(eaten(old scanner, scanner)) == result
      and is_on_grid(result.column, result.row, panel)
  }

  spec text = (old scanner).rest.bytes.cut(':').0.cut('-').0
  claim if cell_named(text) is some(cell) and is_on_grid(cell.column, cell.row, panel) {
    succeeds and eaten(old scanner, scanner) == text
  }

  claim if fails mistake { word.has(mistake) }

  at = scanner.offset()
  column_letters = scanner.eat_while(letters)
  if column_letters.is_empty() { fail unexpected(scanner, word, "a cell, as in B2") }
  row_digits = scanner.eat_while(digits)
  if row_digits.is_empty() { fail unexpected(scanner, word, "a row number") }
  refuse_stray(scanner, word, cell_ends, "':' and a severity")

  // A number that's too large to read is too large for any grid.
  if column_number(column_letters) is some(column)
      and row_digits.parse_digits(10) is some(row)
      and 1 <= column <= panel.last_cell.column
      and 1 <= row <= panel.last_cell.row {
    return Cell { column, row }
  }

  cell = scanner.text_since(at)
  last = panel.last_cell.code()
  fail word.mistake("{cell} is off the grid of {panel.code}, which runs from A1 to {last}", at)
}

// Returns 1 for A, 26 for Z and 27 for AA, or none if the number would overflow.
fn column_number(column_letters: Str) -> Int? {
  proved require every letter in column_letters.bytes { is_letter(letter) }
  claim if result is some(column) { column == column_named(column_letters) }
  claim if result is none { column_named(column_letters) > Int.max_value() }

  var number = 0
  for at, letter in column_letters.bytes {
    invariant number == column_named(column_letters.bytes[..at])

    number = try (try number.checked_mul(26)).checked_add(Int(letter.lower_ascii()) - 'a' + 1)
  }

  number
}

// Fails unless the part that was just read ends at a separator or at the word's end. Otherwise it
// may be only half of what was written, and judging it would blame a mistake that nobody made.
fn refuse_stray(scanner: Scanner, word: Word, separators: AsciiSet, expected: Str) {
  if scanner.peek_byte() is some(next) and not separators.has(next) {
    fail unexpected(scanner, word, expected)
  }
}

fn unexpected(scanner: Scanner, word: Word, expected: Str) -> Mistake {
  found = if scanner.peek() is some(next) {
    "found {source.describe(next)}"
  } else {
    "the code ends"
  }

  word.mistake("expected {expected}, but {found}", scanner.offset())
}

pub spec fn mark_text(mark: Mark, scheme: Scheme) -> [u8] {
  panel = scheme.panels.get(mark.panel) else return []
  severity = scheme.severities.get(mark.severity) else return []
  panel.code.bytes + ":" + area_text(mark.area) + ":" + severity.code.bytes
}

pub proof fn code_reads_back(mark: Mark, word: Word, scheme: Scheme) {
  require mark.fits(scheme), word.text == mark_text(mark, scheme), word.place.line == mark.line

  claim mark_named(word, scheme) == mark

  spec severity = scheme.severities[mark.severity].code.bytes
  cut_join(scheme.panels[mark.panel].code, ':', area_text(mark.area) + ":" + severity)
  cut_join(area_text(mark.area), ':', severity)
}

// Writes the mark as a code, which reads back as the same mark.
pub fn Mark.code(self, scheme: Scheme) -> Text {
  claim result == mark_text(self, scheme)

  "{scheme.panels[@panel].code}:{@area.code()}:{scheme.severities[@severity].code}"
}

// Splits a specification, a price list or a sheet into lines of words, each of which knows where it
// stands.

// A position in a file. Both count from 1, and the column counts characters.
pub data Place { line: Int, column: Int }

pub data Word { text: Text, place: Place } where text.size > 0

// Something wrong in a file, which stops the comparison.
pub data Mistake { place: Place, message: Text }

// A line's words, without its note. A flaw is the first control character or byte that isn't UTF-8.
// If that's outside the note, the line is cut short: it has just the words before the flawed one.
pub data Line { words: List<Word>, flaw: Mistake?, is_cut_short: Bool }
  where flaw is not none or not is_cut_short

// The mistake is placed at one of the word's characters, or just after the last.
pub spec fn Word.has(self, mistake: Mistake) -> Bool {
  mistake.place.line == @place.line
    and @place.column <= mistake.place.column <= @place.column + @text.char_count()
}

pub spec fn Line.has(self, mistake: Mistake) -> Bool {
  @flaw == mistake or any word in @words { word.has(mistake) }
}

// Returns a mistake at a byte offset in the word.
pub fn Word.mistake(self, message: Str, at: Size = 0) -> Mistake {
  claim @has(result)

  column = @place.column + @text[..at].char_count()
  Mistake { place: Place { ..@place, column }, message }
}

// Names a character for a message, by its number if it might be invisible or pass for another.
pub fn describe(character: Char) -> Text {
  if character is '!'..='~' { "'{character}'" } else { "U+{Int(character).hex(4).upper_ascii()}" }
}

const byte_order_mark = "\u{feff}"
const blanks = ascii_set(" \t")

// The file's lines, without a byte-order mark or their line ends.
spec fn line_bytes(file: [u8]) -> [[u8]] {
  body = if file.starts_with([0xef, 0xbb, 0xbf]) { file[3..] } else { file }
  body.parts('\n').map(line => if line.last() == '\r' { line[..line.size - 1] } else { line })
}

// What a file may not hold: the control characters but tab, the line and paragraph separators, the
// marks that change the direction of text, and the private characters that stand for bad bytes.
spec fn is_forbidden(point: Int) -> Bool {
  point is 0..=8 | 10..=0x1f | 0x7f..=0x9f | 0x2028 | 0x2029
    or point is 0x61c | 0x200e | 0x200f | 0x202a..=0x202e | 0x2066..=0x2069
    or point is 0x10_fe80..=0x10_feff
}

// Where the first flaw is, from `at` on, or the line's size if there's none.
spec fn flaw_start(line: [u8], at: Int) -> Int {
  require 0 <= at <= line.size
  decreases line.size - at
  claim at <= result <= line.size

  if at == line.size or not utf8_whole(line, at) or is_forbidden(utf8_point(line, at)) { return at }
  flaw_start(line, at + utf8_width(line[at]))
}

spec fn is_blank(byte: u8) -> Bool { byte == ' ' or byte == '\t' }

spec fn starts_word(line: [u8], at: Int) -> Bool {
  0 <= at < line.size and not is_blank(line[at]) and (at == 0 or is_blank(line[at - 1]))
}

spec fn note_start(line: [u8]) -> Int {
  claim 0 <= result <= line.size

  range_list(0, line.size).find_where(at => starts_word(line, at) and line[at] == '#')
    else line.size
}

// The part of a line that's split into words: all before its note, or before a word with a flaw.
spec fn wording(line: [u8]) -> [u8] {
  if note_start(line) <= flaw_start(line, 0) { return line[..note_start(line)] }
  blank = line[..flaw_start(line, 0)].find_last_where(is_blank) else return []
  line[..blank + 1]
}

spec fn is_at(place: Place, line: [u8], number: Int, at: Int) -> Bool {
  0 <= at <= line.size and place.line == number and place.column == line[..at].char_count() + 1
}

// The word is all from `start` to the next blank, and knows its line and column.
spec fn is_word_at(word: Word, text: [u8], number: Int, start: Int) -> Bool {
  end = start + word.text.size
  is_at(word.place, text, number, start)
    and end <= text.size
    and word.text == text[start..end]
    and (every at in start..end { not is_blank(text[at]) })
    and (end == text.size or is_blank(text[end]))
}

spec fn word_starts(text: [u8], before: Int) -> [Int] {
  range_list(0, before).filter(at => starts_word(text, at))
}

spec fn are_words_of(words: [Word], text: [u8], number: Int) -> Bool {
  starts = word_starts(text, text.size)
  words.size == starts.size
    and every index, word in words { is_word_at(word, text, number, starts[index]) }
}

spec fn is_reading_of(line: Line, bytes: [u8], number: Int) -> Bool {
  are_words_of(line.words, wording(bytes), number)
    and line.is_cut_short == (flaw_start(bytes, 0) < note_start(bytes))
    and (line.flaw is none) == (flaw_start(bytes, 0) == bytes.size)
    and if line.flaw is some(flaw) { is_at(flaw.place, bytes, number, flaw_start(bytes, 0)) }
}

spec fn without_blanks(text: [u8]) -> [u8] { text.filter(byte => not is_blank(byte)) }

// Put together, the words are the whole line but for its blanks and its note.
spec fn loses_nothing(line: Line, bytes: [u8]) -> Bool {
  line.words.flat_map(word => word.text.bytes) == without_blanks(bytes[..note_start(bytes)])
}

// Returns the lines of a file. It refuses nothing itself, since a reader may find a mistake in the
// words that come before a flaw.
pub fn lines(file: [u8]) -> List<Line> {
  // Each line has the words and the flaw that were written there, at their true places.
  claim result.size == line_bytes(file).size
  claim every index, line in result { is_reading_of(line, line_bytes(file)[index], index + 1) }

  // No character goes missing, unless its line has a flaw.
  claim every index, line in result {
    if line.flaw is none { loses_nothing(line, line_bytes(file)[index]) }
  }

  // No file makes it crash or hang.
  claim never panics
  claim terminates

  var all = List<Line>()
  for bytes in (file.strip_prefix(byte_order_mark) else file).split('\n') {
    all.push(read_line(bytes.strip_suffix("\r") else bytes, all.size + 1))
  }

  all
}

fn read_line(bytes: [u8], number: Int) -> Line {
  claim is_reading_of(result, bytes, number)
  claim if result.flaw is none { loses_nothing(result, bytes) }

  text = bytes[..readable_size(bytes)].utf8() else panic("readable characters are UTF-8")
  note = find_note(bytes)
  is_cut_short = text.size < note
  end = if is_cut_short { last_word_start(text) } else { note }
  flaw = if text.size < bytes.size {
    place = Place { line: number, column: text.char_count() + 1 }
    Mistake { place, message: describe_flaw(bytes, text.size) }
  } else {
    none
  }

  Line { words: words_in(text[..end], number), flaw, is_cut_short }
}

// Returns how many bytes come before the line's first flaw.
//
// Control characters are refused even in a note. An editor may show one as a line break, and then
// the note would swallow codes that seem to be on the next line.
fn readable_size(line: [u8]) -> Size {
  claim result == flaw_start(line, 0) and is_utf8(line[..result])

  var at = 0
  while line.decode_char(at) is some((character, size)) {
    invariant at <= line.size and flaw_start(line, at) == flaw_start(line, 0)
    invariant is_utf8(line[..at])

    if character != '\t' and character.is_unsafe_to_print() { break }
    at += size
  }

  at
}

fn describe_flaw(line: [u8], at: Size) -> Text {
  (character, _) = line.decode_char(at) else return "the file isn't UTF-8 text"
  "the control character {describe(character)} isn't allowed"
}

// Returns where the line's note starts, or its size if it has none. A note runs from a word that
// begins with # to the end of its line.
fn find_note(line: [u8]) -> Size {
  claim result == note_start(line)

  for at, byte in line {
    if byte == '#' and (at == 0 or blanks.has(line[at - 1])) { return at }
  }

  line.size
}

fn last_word_start(text: [u8]) -> Size {
  if text.find_last_where(byte => blanks.has(byte)) is some(blank) { blank + 1 } else { 0 }
}

fn words_in(text: Str, line: Int) -> List<Word> {
  claim are_words_of(result, text, line)
  claim result.flat_map(word => word.text.bytes) == without_blanks(text)

  var all = List<Word>(), start = text.skip(0, blanks)
  var column = text[..start].char_count() + 1
  proof skip_blanks(text, 0, start)
  while start < text.size {
    invariant start == text.size or starts_word(text, start)
    invariant column == text.bytes[..start].char_count() + 1
    invariant all.size == word_starts(text, start).size
    invariant every index, word in all {
      is_word_at(word, text, line, word_starts(text, start)[index])
    }

    invariant all.flat_map(word => word.text.bytes) == without_blanks(text.bytes[..start])

    end = start + text.bytes[start..].find_in_or_end(blanks)
    all.push(Word { text: text[start..end], place: Place { line, column } })
    next = text.skip(end, blanks)
    proof skip_word(text, start, end)
    proof skip_blanks(text, end, next)
    proof char_counts_add(text, start, next)
    column += text[start..next].char_count()
    start = next
  }

  all
}

// Fails with the line's flaw, if it has one. A reader calls this once it has judged the words.
pub fn Line.refuse_flaw(self) {
  if @flaw is some(flaw) { fail flaw }
}

// Returns one of the line's words, or fails with the flaw that cut the line short of it.
pub fn Line.word(self, index: Size) -> read Word {
  require index < @words.size or @is_cut_short

  if index >= @words.size { @refuse_flaw() }
  @words[index]
}

pub fn Mistake.describe(self) -> Text { "line {@place.line}, column {@place.column}: {@message}" }

proof fn char_counts_add(text: [u8], from: Int, to: Int) {
  require 0 <= from <= to <= text.size
  decreases to - from
  claim text[..to].char_count() == text[..from].char_count() + text[from..to].char_count()

  if from < to { char_counts_add(text, from, to - 1) }
}

proof fn skip_blanks(text: [u8], from: Int, to: Int) {
  require 0 <= from <= to <= text.size, every at in from..to { is_blank(text[at]) }
  decreases to - from
  claim word_starts(text, to) == word_starts(text, from)
  claim without_blanks(text[..to]) == without_blanks(text[..from])

  if from < to { skip_blanks(text, from, to - 1) }
}

proof fn skip_word(text: [u8], from: Int, to: Int) {
  require 0 <= from < to <= text.size, starts_word(text, from)
  require every at in from..to { not is_blank(text[at]) }
  decreases to - from
  claim word_starts(text, to) == word_starts(text, from) + [from]
  claim without_blanks(text[..to]) == without_blanks(text[..from]) + text[from..to]

  if from < to - 1 { skip_word(text, from, to - 1) }
}

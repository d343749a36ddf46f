// Splits a sheet or a specification file into words, each of which knows where it stands.

// A position in a file. Both count from 1, and the column counts characters.
pub data Place { line: Int, column: Int }

pub data Word { text: Text, place: Place }

// Something wrong in a file, which stops the comparison.
pub data Mistake { place: Place, message: Text }

// A line's words, without its note. A flaw is the first control character or byte that isn't UTF-8.
// If that's outside the note, the line is cut short: it has just the words before the flawed one.
pub data Line { words: List<Word>, flaw: Mistake?, is_cut_short: Bool }
  where flaw is not none or not is_cut_short

// Returns a mistake at a byte offset in the word.
pub fn Word.mistake(self, message: Str, at: Size = 0) -> Mistake {
  column = @place.column + @text[..at].char_count()
  Mistake { place: Place { ..@place, column }, message }
}

// Names a character for a message, by its number if it might be invisible or pass for another.
pub fn describe(character: Char) -> Text {
  if character is '!'..='~' { "'{character}'" } else { "U+{Int(character).hex(4).upper_ascii()}" }
}

const byte_order_mark = "\u{feff}"
const blanks = ascii_set(" \t")

// Returns the lines of a file. It refuses nothing itself, since a reader may find a mistake in the
// words that come before a flaw.
pub fn lines(file: [u8]) -> List<Line> {
  var all = List<Line>()
  for bytes in (file.strip_prefix(byte_order_mark) else file).split('\n') {
    all.push(read_line(bytes.strip_suffix("\r") else bytes, all.size + 1))
  }

  all
}

fn read_line(bytes: [u8], number: Int) -> Line {
  text = bytes[..readable_size(bytes)].utf8() else panic("readable characters are UTF-8")
  note = find_note(bytes)
  is_cut_short = text.size < note
  end = if is_cut_short { last_word_start(text) } else { note }
  flaw = if text.size < bytes.size {
    place = Place { line: number, column: text.char_count() + 1 }
    Mistake { place, message: describe_flaw(bytes, text.size) }
  } else {
    none
  }

  Line { words: words_in(text[..end], number), flaw, is_cut_short }
}

// Returns how many bytes come before the line's first flaw.
//
// Control characters are refused even in a note. An editor may show one as a line break, and then
// the note would swallow codes that seem to be on the next line.
fn readable_size(line: [u8]) -> Size {
  var at = 0
  while line.decode_char(at) is some((character, size)) {
    if character != '\t' and character.is_unsafe_to_print() { break }
    at += size
  }

  at
}

fn describe_flaw(line: [u8], at: Size) -> Text {
  (character, _) = line.decode_char(at) else return "the file isn't UTF-8 text"
  "the control character {describe(character)} isn't allowed"
}

// Returns where the line's note starts, or its size if it has none. A note runs from a word that
// begins with # to the end of its line.
fn find_note(line: [u8]) -> Size {
  for at, byte in line {
    if byte == '#' and (at == 0 or blanks.has(line[at - 1])) { return at }
  }

  line.size
}

fn last_word_start(text: [u8]) -> Size {
  if text.find_last_where(byte => blanks.has(byte)) is some(blank) { blank + 1 } else { 0 }
}

fn words_in(text: Str, line: Int) -> List<Word> {
  var all = List<Word>(), start = text.skip(0, blanks), column = start + 1
  while start < text.size {
    end = start + text.bytes[start..].find_in_or_end(blanks)
    all.push(Word { text: text[start..end], place: Place { line, column } })
    next = text.skip(end, blanks)
    column += text[start..next].char_count()
    start = next
  }

  all
}

// Fails with the line's flaw, if it has one. A reader calls this once it has judged the words.
pub fn Line.refuse_flaw(self) {
  if @flaw is some(flaw) { fail flaw }
}

// Returns one of the line's words, or fails with the flaw that cut the line short of it.
pub fn Line.word(self, index: Size) -> read Word {
  require index < @words.size or @is_cut_short

  if index >= @words.size { @refuse_flaw() }
  @words[index]
}

pub fn Mistake.describe(self) -> Text { "line {@place.line}, column {@place.column}: {@message}" }

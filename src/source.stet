// Splits a sheet or a specification file into words, each of which knows where it stands.

// A position in a file. Both count from 1, and the column counts characters.
pub data Place { line: Int, column: Int }

pub data Word { text: Text, place: Place }

// Something wrong in a file, which stops the comparison.
pub data Mistake { place: Place, message: Text }

// Returns a mistake at a byte offset in the word.
pub fn Word.mistake(self, message: Str, at: Size = 0) -> Mistake {
  column = @place.column + @text[..at].char_count()
  Mistake { place: Place { ..@place, column }, message }
}

// Names a character for a message, by its number if it might be invisible or pass for another.
pub fn describe(character: Char) -> Text {
  if character is '!'..='~' { "'{character}'" } else { "U+{Int(character).hex(4).upper_ascii()}" }
}

const byte_order_mark = "\u{feff}"

// Returns the words of a file, without its notes. A note runs from a word that begins with # to the
// end of its line.
pub fn words(file: [u8]) -> List<Word> {
  var all = List<Word>(), line_number = 0
  for line in (file.strip_prefix(byte_order_mark) else file).split('\n') {
    line_number += 1
    all.append(
      words_on_line(characters(line.strip_suffix("\r") else line, line_number), line_number)
    )
  }

  all
}

// Control characters are refused even in a note. An editor may show one as a line break, and then
// the note would swallow codes that seem to be on the next line.
fn characters(line: [u8], line_number: Int) -> List<Char> {
  var all = List<Char>(), at = 0
  while at < line.size {
    place = Place { line: line_number, column: all.size + 1 }
    (character, size) = line.decode_char(at)
      else fail Mistake { place, message: "the file isn't UTF-8 text" }
    if character != '\t' and character.is_unsafe_to_print() {
      fail Mistake { place, message: "the control character {describe(character)} isn't allowed" }
    }

    all.push(character)
    at += size
  }

  all
}

fn words_on_line(line: [Char], line_number: Int) -> List<Word> {
  var all = List<Word>(), is_in_word = false
  for index, character in line {
    if character is ' ' | '\t' {
      is_in_word = false
    } else if is_in_word {
      all[all.size - 1].text.push_char(character)
    } else if character == '#' {
      break
    } else {
      all.push(Word { text: "{character}", place: Place { line: line_number, column: index + 1 } })
      is_in_word = true
    }
  }

  all
}

pub fn Mistake.describe(self) -> Text { "line {@place.line}, column {@place.column}: {@message}" }

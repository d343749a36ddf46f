// Returns each word with its line and column, or else the mistake.
fn split(file: [u8]) -> Text {
  if lines(file).filter_map(line => line.flaw).first() is some(flaw) { return flaw.describe() }
  found = lines(file).flat_map(line => line.words)
  found.map(word => "{word.text}@{word.place.line}:{word.place.column}").join(" ")
}

test "words are separated by spaces, tabs and lines" {
  expect split("") == ""
  expect split("ab  c\n\n\td e") == "ab@1:1 c@1:5 d@3:2 e@3:4"
  expect split("é x") == "é@1:1 x@1:3"
}

test "a file from Windows reads the same" { expect split("\u{feff}a\r\nb\r\n") == "a@1:1 b@2:1" }

test "a CR at the very end of a file ends its last line" {
  expect split("a\r\nb\r") == "a@1:1 b@2:1"
}

test "a note starts only where a word could" {
  expect split("# a\nb #c d\ne") == "b@2:1 e@3:1"
  expect split("a#b c") == "a#b@1:1 c@1:5"
}

test "a note can't hide what looks like the next line" {
  expect split("# a\rb") == "line 1, column 4: the control character U+000D isn't allowed"
  expect split("# a\u{2028}b") == "line 1, column 4: the control character U+2028 isn't allowed"
  expect split("# a\u{85}b") == "line 1, column 4: the control character U+0085 isn't allowed"
}

test "a file in another encoding is refused" {
  expect split(concat(["a\n# é", [0xe9]])) == "line 2, column 4: the file isn't UTF-8 text"
  expect split([0xff, 0xfe, 'a', 0]) == "line 1, column 1: the file isn't UTF-8 text"
}

test "a flaw outside the note cuts its line short, before the word that has it" {
  (file, words, is_cut_short) = each(
    ("a b\u{1}c d", "a", true),
    ("a b \u{1} d", "a b", true),
    ("\u{1}a", "", true),
    ("a \u{1}# b", "a", true),
    ("a b #\u{1}", "a b", false),
  )
  line = lines(file)[0]
  expect line.words.map(word => word.text).join(" ") == words
  expect line.flaw is not none and line.is_cut_short == is_cut_short
}

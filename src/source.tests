// Returns each word with its line and column, or else the mistake.
fn split(file: [u8]) -> Text {
  found = words(file) catch mistake { return mistake.describe() }
  found.map(word => "{word.text}@{word.place.line}:{word.place.column}").join(" ")
}

test "words are separated by spaces, tabs and lines" {
  expect split("") == ""
  expect split("ab  c\n\n\td e") == "ab@1:1 c@1:5 d@3:2 e@3:4"
  expect split("é x") == "é@1:1 x@1:3"
}

test "a file from Windows reads the same" { expect split("\u{feff}a\r\nb\r\n") == "a@1:1 b@2:1" }

test "a note starts only where a word could" {
  expect split("# a\nb #c d\ne") == "b@2:1 e@3:1"
  expect split("a#b c") == "a#b@1:1 c@1:5"
}

test "a note can't hide what looks like the next line" {
  expect split("# a\rb") == "line 1, column 4: the control character U+000D isn't allowed"
  expect split("# a\u{2028}b") == "line 1, column 4: the control character U+2028 isn't allowed"
  expect split("# a\u{85}b") == "line 1, column 4: the control character U+0085 isn't allowed"
}

test "a file in another encoding is refused" {
  expect split(concat(["a\n# é", [0xe9]])) == "line 2, column 4: the file isn't UTF-8 text"
  expect split([0xff, 0xfe, 'a', 0]) == "line 1, column 1: the file isn't UTF-8 text"
}

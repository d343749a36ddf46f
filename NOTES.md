# Notes

## Open questions
- **Is an empty checkout sheet a clean car?** It's taken as one, so every return mark counts as new.
  A sheet that was never filled in looks the same, so the report says when a sheet had no marks. A
  sheet that was cut off after a whole code gets no warning, and the old damage that it lost counts
  as new. The alternative is to require a closing word on every sheet.
- **Should overlapping return marks be merged?** They aren't. Each is judged against the checkout
  sheet alone, so a cell that's in two return marks can be listed under both, and a code that's
  written twice is reported and counted twice.
- **Should a code inside a note stop the comparison?** It doesn't, so that a clerk can strike one
  out. But a checkout line such as `HD:A1:1 # by the badge LFD:B2:3` loses its second code without
  warning, and that dent counts as new. Likewise `panel D1 4x3 Door #1` is named just "Door". The
  alternative is to refuse a note that holds a valid code.
- **Should a sheet say which car and which trip it's from?** It doesn't, so a mix-up goes unnoticed.
  With the sheets swapped, damage that was only noted at checkout counts as new. With one file given
  as both, the answer is "No new damage." The alternative is a heading on every sheet.
- **Will a panel ever have thousands of marks?** It's assumed not. With large overlapping marks on
  one 1000x1000 panel, 100 on each sheet take 0.02 s, 1,000 take 35 s and 2,000 take 4 minutes. On a
  26x26 panel, 1,000 take 0.3 s. If sheets like that are real, the comparison needs a faster method.

## Rules that always hold
1. Nobody is billed for old damage. A cell is never listed if a checkout mark on the same panel
   covered it at an equal or greater severity, whichever mark that was.
2. No new damage is missed. A return mark is left out only if all of its cells were covered, and
   every cell that wasn't is listed.
3. The report tells the truth about each cell: "new" if checkout had nothing there, and otherwise
   "worse", with the worst severity that checkout had there.
4. No code is skipped or guessed at. A malformed code or an off-grid cell, in either sheet, stops
   the comparison with its line and column.
5. A comparison that stops prints no report, not even a part of one.

## Other rules
- A severity's rank comes only from its place in the specification file, even if its code is a
  number.
- Columns in messages count characters from 1. A tab is one character, and a byte-order mark is
  none.
- Only the first mistake is reported. The files are checked in the order specification, checkout,
  return, and each from its top, a word at a time. A word with a control character, or a byte that
  isn't UTF-8, can't be read, so it's refused at that character whatever else is wrong with it.
- A panel, a cell or a severity on a sheet is judged only if it's whole. If it runs into a character
  that can't follow it, that character is blamed, as the letter O is in `HD:A10-B1O:2`.
- These count as control characters too: Unicode's line and paragraph separators, its marks that
  change the direction of text, and the private characters U+10FE80 to U+10FEFF.
- A CR at the very end of a file ends its last line, as a CR LF would.
- In a name, each run of spaces and tabs becomes one space. Two panels, or two severities, may have
  the same name.
- A row number may have leading zeros, so B02 is B2. The report writes codes in capitals, without
  them.

# Notes

## Open questions
- **Is an empty checkout sheet a clean car?** It's taken as one, so every return mark counts as new.
  A sheet that was never filled in looks the same, so the report says when a sheet had no marks.
- **Should overlapping return marks be merged?** They aren't. Each is judged against the checkout
  sheet alone, so a cell that's in two return marks can be listed under both.

## Rules that always hold
1. Nobody is billed for old damage. A cell is never listed if a checkout mark on the same panel
   covered it at an equal or greater severity, whichever mark that was.
2. No new damage is missed. A return mark is left out only if all of its cells were covered, and
   every cell that wasn't is listed.
3. The report tells the truth about each cell: "new" if checkout had nothing there, and otherwise
   "worse", with the worst severity that checkout had there.
4. No code is skipped or guessed at. A malformed code or an off-grid cell, in either sheet, stops
   the comparison with its line and column.
5. A comparison that stops prints no report, not even a part of one.

## Other rules
- A severity's rank comes only from its place in the specification file, even if its code is a
  number.
- Columns in messages count characters from 1. A tab is one character, and a byte-order mark is none.
- Only the first mistake is reported. The files are checked in the order specification, checkout,
  return, and each from its top, a word at a time. A word with a control character, or a byte that
  isn't UTF-8, can't be read, so it's refused at that character whatever else is wrong with it.
- A panel, a cell or a severity on a sheet is judged only if it's whole. If it runs into a character
  that can't follow it, that character is blamed, as the letter O is in `HD:A10-B1O:2`.
- These count as control characters too: Unicode's line and paragraph separators, its marks that
  change the direction of text, and the private characters U+10FE80 to U+10FEFF.
- A row number may have leading zeros, so B02 is B2. The report writes codes in capitals, without
  them.

# Notes

## Rules that always hold
1. Nobody is billed for old damage. A cell that a checkout mark on the same panel covered at an
   equal or greater severity, whichever mark that was, is never listed and adds nothing to the bill.
2. No new damage is missed. A return mark is left out only if all of its cells were covered, and
   every cell that wasn't is listed.
3. The report tells the truth about each cell: "new" if checkout had nothing there, and otherwise
   "worse", with the worst severity that checkout had there.
4. No code is skipped or guessed at. A malformed code or an off-grid cell, in either sheet, stops
   the comparison with its line and column. A comparison that stops prints no report and no bill,
   not even a part of one.
5. No report or bill comes from a scale whose numbers don't run one way or that has a name twice,
   from one file as both sheets, or from an option given twice.
6. No cell is charged twice. The bill depends only on each cell's worst severity on each sheet,
   however the marks are ordered, split or repeated.
7. The bill adds up to the cent, and never passes the excess or what's left of a panel's `max`. So a
   `min` raises a panel only as far as what's left, and `raised to` gives that amount.
8. Only a panel with a `min` is ever raised. A `min` never lowers a bill, and counts once for a
   panel, however many marks or lines it has.

## Other rules
Reading the files:

- Unicode's line and paragraph separators, its marks that change the direction of text, and the
  private characters U+10FE80 to U+10FEFF all count as control characters.
- A CR at the very end of a file ends its last line, as a CR LF would.
- In a name, each run of spaces and tabs becomes one space. Capitals matter in names, so `Dent` and
  `dent` are two.
- A severity's code is a number however many digits it has.
- A row number or an amount may have leading zeros, so B02 is B2.
- An amount may be zero. A `min` or a `max` isn't a cell's price, and may be lower than those. A `*`
  line may serve no panel.

Mistakes:

- Only the first mistake is reported. A wrong command line is refused before any file is read. Then
  the files are checked in the order specification, price list, checkout, return, and each from its
  top, a word at a time.
- One pipe or device, even /dev/null, can't be both sheets. A missing file that's named twice is
  reported as missing. If the disk can't say whether the sheets are one file, the run stops as for a
  file that can't be read, but only if no file has a mistake.
- Columns in messages count characters from 1. A tab is one character, and a byte-order mark is
  none.
- A word with a control character, or a byte that isn't UTF-8, can't be read, so it's refused at
  that character whatever else is wrong with it.
- A panel, a cell or a severity on a sheet is judged only if it's whole. If it runs into a character
  that can't follow it, that character is blamed, as the letter O is in `HD:A10-B1O:2`.
- In a price list, a `min` or a `max` that comes before the last price is a bad amount, so it's the
  word that's blamed.
- A panel without prices is reported at line 1, column 1, and only if no line of the price list has
  a mistake. Of several, the first in the specification is named.

The report and the bill:

- An empty checkout sheet is a clean car, so every return mark counts as new.
- The report judges each return mark by itself. A cell that's in two of them can be listed under
  both, and a code that's written twice is reported and counted twice.
- The report writes codes in capitals, and row numbers without leading zeros.
- On the bill, a number of cells has no separators.

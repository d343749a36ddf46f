# newdamage

Compares the damage codes on a rental car's checkout and return sheets, and prints only the damage
that is new or worse.

    stet release -o out/newdamage
    out/newdamage examples/checkout.txt examples/return.txt examples/company.txt

The files are the checkout sheet, the return sheet and the company's specification, in that order.
That example prints:

    LFD:B2-C3:3  Left front door, dent (return sheet, line 3)
      new:   C2, B3-C3
      worse: B2 (was scratch)

    RB:A1-D1:1  Rear bumper, scuff (return sheet, line 4)
      new:   D1

    New or worse: 2 of 3 return marks.

## The files
All three are UTF-8 text, with LF or CR LF line ends and no control characters but tabs. Capitals
don't matter in codes. Blank lines are ignored. A `#` at the start of a line, or after a space or a
tab, begins a note, and the rest of that line isn't read.

### The specification
Each line defines a panel or a severity, and there has to be at least one of each.

    panel LFD 4x3 Left front door
    severity 1 scuff
    severity 2 scratch

- A panel has a code, a grid size and a name. The size is columns x rows, so `4x3` runs from A1 at
  the top left to D3 at the bottom right. After Z, the columns go on AA, AB and so on.
- A severity has a code and a name. **List them from the lightest to the worst.**
- A code is made of the letters A to Z, digits, `-` and `_`. No two panels can share one, and nor
  can two severities.

### A sheet
A sheet is any number of damage codes, separated by spaces, tabs or line breaks.

    code  = panel ":" cells ":" severity
    cells = cell | cell "-" cell
    cell  = column letters, then a row number

| Code | Means |
|-|-|
| `LFD:B2:1` | a scuff on the left front door, in cell B2 |
| `LFD:B2-C3:2` | a scratch on the rectangle of B2, C2, B3 and C3 |

A range runs from its top left cell to its bottom right one, and a code has no spaces in it. For
damage that isn't a rectangle, write several codes.

**Swapped or cut-off sheets go unnoticed,** since a sheet has no heading and no closing word. With
the sheets swapped, new damage is missed, and damage that was only noted at checkout counts as new.
If the checkout sheet is cut off after a whole code, the old damage that it lost counts as new. If
the return sheet is, the damage that it lost is missed. Check the files before you bill anyone.

## The report
A return mark is left out only if every one of its cells was covered at checkout, on the same panel,
at an equal or greater severity. Several checkout marks can give that cover together. The other
marks are printed in the order of the return sheet, each with the cells that count:

- `new:` cells had no damage at checkout.
- `worse:` cells had lighter damage, and `was` names the worst that they had.

The report ends with a count, or with `No new damage.`, and says so if a sheet had no marks at all.

A malformed code or an off-grid cell stops the comparison. Then there's no report, just a message on
standard error:

    newdamage: return.txt: line 2, column 17: E3 is off the grid of LFD, which runs from A1 to D3

| Exit code | Means |
|-|-|
| 0 | The sheets were compared, whether or not there's new damage. |
| 1 | A file has a mistake in it. |
| 2 | The command line is wrong, or a file can't be read. |
| 3 | The report couldn't be written. |
| 141 | The report was piped to a program that stopped reading. |

## What's proved and what's tested
The proofs follow a run from the bytes of the three files to the printed report, for files and grids
of any size. Proved:

- **Words.** On a line with no forbidden character (a control character or bad UTF-8), everything
  but the spaces, tabs and note ends up in a word. Each word is whole, and has its true line and
  column. A line's first forbidden character is found at its true column, even in a note. No file
  makes this step crash or hang.
- **The specification.** It's accepted exactly when every line is valid, and it has a panel and a
  severity. Each panel has the code, grid and name that were written, and each severity its code and
  name, with its place in the file as its rank. No two panels share a code, nor two severities.
- **Sheets.** A sheet is accepted exactly when it has no forbidden character, and every word is a
  code with a known panel and severity that lies on that panel's grid. Each word becomes one mark,
  in order, with the panel, cells and severity that were written.
- **Mistakes.** A sheet is refused in its first bad word or at its first forbidden character,
  whichever comes first. A specification with a bad line is refused on the first such line.
- **The comparison.** It finds a return mark exactly when it has a cell that checkout didn't cover
  at an equal or greater severity, and keeps the return sheet's order. It lists each such cell once
  for that mark, and no other cell, with the worst severity that it had at checkout, or none if it
  was clean. A car that comes back with only the marks that it left with has no new damage.
- **The report.** It has an entry for each finding, in order, and then the true counts. An entry has
  each of the finding's cells once, as `new`, or as `worse` with the name of what it was. Each code
  and range in it reads back as the same cells.
- **The run.** Each file is used in its own role, and no report is printed until both sheets have
  been accepted. With a valid command line, the exit code is 0 exactly when the comparison ran to
  its end, and then standard output got the whole report and nothing else. It stops early only if a
  file can't be read or has a mistake, or the report can't be written.

Where the proofs stop:

- Past the splitting into words, they're about runs that don't crash or hang. Indexes and arithmetic
  there are checked at run time, and tests try damaged files, thousands of one-cell marks and a few
  marks on the largest grid.
- Nothing is proved about time or memory. Thousands of overlapping marks on one fine grid take
  minutes.
- They trust Stet's library to read the command line and the files, and to print.

Only tested:

- That the operands are taken in the order checkout, return, specification, and that the files are
  checked in the order specification, checkout, return.
- Which character of a bad word is blamed, and which word of a bad line in the specification.
- The wording of a mistake, and its way to standard error with the file's name, line and column.
- Which exit code a failure gets.
- The report's layout: codes in capitals, how cells are joined into ranges, and the order of an
  entry's lines and ranges. The tests compare whole reports with a cell-by-cell model on generated
  sheets.

# newdamage

Compares the damage codes on a rental car's checkout and return sheets, and prints only the damage
that is new or worse.

    stet release -o out/newdamage
    out/newdamage examples/checkout.txt examples/return.txt examples/company.txt

The files are the checkout sheet, the return sheet and the company's specification, in that order.
That example prints:

    LFD:B2-C3:3  Left front door, dent (return sheet, line 3)
      new:   C2, B3-C3
      worse: B2 (was scratch)

    RB:A1-D1:1  Rear bumper, scuff (return sheet, line 4)
      new:   D1

    New or worse: 2 of 3 return marks.

## The files
All three are UTF-8 text, with LF or CR LF line ends and no control characters but tabs. Capitals
don't matter in codes. Blank lines are ignored. A `#` at the start of a line, or after a space or a
tab, begins a note, and the rest of that line isn't read.

### The specification
Each line defines a panel or a severity, and there has to be at least one of each.

    panel LFD 4x3 Left front door
    severity 1 scuff
    severity 2 scratch

- A panel has a code, a grid size and a name. The size is columns x rows, so `4x3` runs from A1 at
  the top left to D3 at the bottom right. After Z, the columns go on AA, AB and so on.
- A severity has a code and a name. **List them from the lightest to the worst.**
- A code is made of the letters A to Z, digits, `-` and `_`. No two panels can share one, and nor
  can two severities.

### A sheet
A sheet is any number of damage codes, separated by spaces, tabs or line breaks.

    code  = panel ":" cells ":" severity
    cells = cell | cell "-" cell
    cell  = column letters, then a row number

| Code | Means |
|-|-|
| `LFD:B2:1` | a scuff on the left front door, in cell B2 |
| `LFD:B2-C3:2` | a scratch on the rectangle of B2, C2, B3 and C3 |

A range runs from its top left cell to its bottom right one, and a code has no spaces in it. For
damage that isn't a rectangle, write several codes.

## The report
A return mark is left out only if every one of its cells was covered at checkout, on the same panel,
at an equal or greater severity. Several checkout marks can give that cover together. The other
marks are printed in the order of the return sheet, each with the cells that count:

- `new:` cells had no damage at checkout.
- `worse:` cells had lighter damage, and `was` names the worst that they had.

The report ends with a count, or with `No new damage.`, and says so if a sheet had no marks at all.

A malformed code or an off-grid cell stops the comparison. Then there's no report, just a message on
standard error:

    newdamage: return.txt: line 2, column 17: E3 is off the grid of LFD, which runs from A1 to D3

| Exit code | Means |
|-|-|
| 0 | The sheets were compared, whether or not there's new damage. |
| 1 | A file has a mistake in it. |
| 2 | The command line is wrong, or a file can't be read. |
| 3 | The report couldn't be written. |

## What's proved and what's tested
Proved, for any marks on grids of any size:

- The comparison finds a return mark exactly when it has a cell that checkout didn't cover at an
  equal or greater severity. It lists each such cell once for that mark, and no other cell.
- Each listed cell comes with the worst severity that it had at checkout, or none if it was clean.
- A car that comes back with only the marks that it left with has no new damage.
- Every word found on a sheet becomes a mark, or else the sheet is refused. Every mark has a known
  panel and severity, and lies on its panel's grid.
- No report is printed until both sheets have been accepted.

Only tested: finding the words and notes in a file, reading the specification, that a valid code is
accepted and read as what it says, the line and column of a mistake, that each sheet reaches the
comparison in its own role, and turning the comparison's result into the report's text. The tests
compare whole reports with a cell-by-cell model on generated sheets, and try damaged files,
thousands of marks and the largest grid.

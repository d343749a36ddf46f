# newdamage

When a rental car comes back, a clerk runs `newdamage` to find the damage that is new or worse since
it went out, so that the customer isn't billed for an old dent. Given a price list, it prints the
customer's bill too.

Staff write a car's damage on one sheet at checkout, and on another at return. Each piece of damage
on a sheet is a *mark*, and is written as a short code with three parts: a body panel, some cells on
that panel's grid, and a severity. The company's *specification* file defines the panels, their
grids and the severities. For the company in examples/, `LFD:B2-C3:3` is a dent (severity 3) on the
left front door (`LFD`), in the four cells from B2 to C3.

## A first run
This is a checkout sheet, examples/checkout.txt. A `#` begins a note.

    # Car 214, going out
    HD:A1-B2:2  HD:C1-C2:3
    LFD:B2:2    # under the handle
    RB:A1-C1:1

This is the same car's return sheet, examples/return.txt:

    # Car 214, coming back
    HD:B1-C2:2  # two checkout marks cover this together
    LFD:B2-C3:3
    RB:A1-D1:1

From the top of this project, build the program. Then give it the checkout sheet, the return sheet
and the specification, in that order:

    stet release -o out/newdamage
    out/newdamage examples/checkout.txt examples/return.txt examples/company.txt

It prints this report:

    LFD:B2-C3:3  Left front door, dent (return sheet, line 3)
      new:   C2, B3-C3
      worse: B2 (was scratch)

    RB:A1-D1:1  Rear bumper, scuff (return sheet, line 4)
      new:   D1

    New or worse: 2 of 3 return marks.

The door's scratch has become a larger dent, and the bumper's scuff has spread by one cell. The mark
on the hood (`HD`) is left out, because all of its cells were at least that bad at checkout.

To add [the bill](#the-bill), name a price list, and any excess, which is the most that this
customer pays:

    out/newdamage --prices examples/prices.txt --excess 200 \
      examples/checkout.txt examples/return.txt examples/company.txt

Before you bill anyone, read about the [slips that go unnoticed](#slips-that-go-unnoticed).

## The files
They're all UTF-8 text, with LF or CR LF line ends and no control characters but tabs. Capitals
don't matter in codes. Blank lines are ignored. A `#` at the start of a line, or after a space or a
tab, begins a note, and the rest of that line isn't read.

### The specification
Each line defines a panel or a severity, and there has to be at least one of each.

    panel LFD 4x3 Left front door
    severity 1 scuff
    severity 2 scratch

- A panel has a code, a grid size and a name. The size is columns x rows, so `4x3` runs from A1 at
  the top left to D3 at the bottom right. After Z, the columns go on AA, AB and so on.
- A severity has a code and a name. **List them from the lightest to the worst.**
- The severities whose codes are all digits have to rise or fall all the way, by value, and the
  first two settle which. Other codes are skipped, so `100`, `10`, `X`, `9` is a valid scale. The
  first code that goes the other way, or equals the one before it as `010` does `10`, is a mistake.
- **A scale that's wholly upside down goes unnoticed,** since it can't be told from one that counts
  down. A severity's rank comes from its place in the file, and never from its number.
- A code is made of the letters A to Z, digits, `-` and `_`. No two panels can share one, and nor
  can two severities.
- No two severities can have exactly the same name, as the bill would print it. A note isn't part of
  a name, so `grade #1` and `grade #2` are both `grade`. Two panels can share a name.

### A sheet
A sheet has a code for each of its marks, separated by spaces, tabs or line breaks. The two sheets
have to be two files, though they may have the same text.

    code  = panel ":" cells ":" severity
    cells = cell | cell "-" cell
    cell  = column letters, then a row number

| Code | Means |
|-|-|
| `LFD:B2:1` | a scuff on the left front door, in cell B2 |
| `LFD:B2-C3:2` | a scratch on the rectangle of B2, C2, B3 and C3 |

A range runs from its top left cell to its bottom right one, and a code has no spaces in it. For
damage that isn't a rectangle, write several codes.

### The price list
A line has a panel's code, and then one cell's price for each severity, lightest first. After those
it may have `min` and the least charge for the panel, and then `max` and the cost of replacing it.
Either can be left out.

    # a cell's price: scuff, scratch, dent
    LFD 12.50 25 60 min 90 max 400
    *   10 20 45.05 min 75

- `*` serves each panel that has no line of its own. Every panel needs prices, damaged or not. A
  panel with a line of its own takes nothing from `*`, not even a `min` or a `max`.
- A panel, or `*`, can have only one line, and no price can be lower than the one before it.
- A `max` can equal its line's `min`, but can't be lower.
- An amount is digits, optionally followed by a point and exactly two digits. So is an excess.
- Capitals don't matter.

A mistake is given where its word begins, and a line that ends too soon at its last word.

### Slips that go unnoticed
**Check the files before you bill anyone.** They have no heading and no closing word, and their
notes aren't read, so each of these can give a wrong report or bill, with exit code 0:

- **Swapped sheets.** New damage is missed, and damage that was only noted at checkout counts as
  new.
- **Another car's sheet.** It's accepted, and compared as if it were this car's.
- **A code in a note.** It's struck out, so `HD:A1:1 # by the badge LFD:B2:3` is only one mark. On
  the checkout sheet, the old dent then counts as new.
- **A sheet that's cut off after a whole code.** If it's the checkout sheet, the old damage that it
  lost counts as new. If it's the return sheet, the damage that it lost is missed.
- **A sheet that's cut off inside a code,** if what's left is still a code. On a scale from 1 to 10,
  a checkout `HD:A1:10` becomes `HD:A1:1`, and the old damage is reported as worse.
- **A price list that's cut off,** which can still be valid. `* 10 20 45 80 min 75 max 400`, cut
  after `75`, bills 540.00 and not 400.00 for an empty checkout and return `LFD:A1-D3:3`.

## The report
A return mark is left out only if every one of its cells was covered at checkout, on the same panel,
at an equal or greater severity. Several checkout marks can give that cover together. The other
marks are printed in the order of the return sheet, each with the cells that count:

- `new:` cells had no damage at checkout.
- `worse:` cells had lighter damage, and `was` names the worst that they had.

The report ends with a count, or with `No new damage.`, and says so if a sheet had no marks at all.

## The bill
With `--prices`, the bill follows the report and a blank line. For the example above, it's:

    Charges
    LFD  Left front door
      dent, new: 3 x 60.00 = 180.00
      dent, was scratch: 1 x 35.00 = 35.00
    RB  Rear bumper
      scuff, new: 1 x 10.00 = 10.00
      raised to 75.00
    Total: 290.00
    Limited to the excess: 200.00
    To pay: 200.00

- A cell that the report lists is charged once, at the worst severity that any return mark gives it.
  A new cell costs that severity's price. A worse cell costs that price less the price of the worst
  that it had at checkout.
- A panel with a `max` is charged at most what was left of it at checkout. That's `max` less the
  price of all its checkout damage, and never below zero. Each damaged cell counts once, at its
  worst, whether or not the return sheet repeats it. If that lowers the panel's sum, its lines end
  with one such as `limited to 150.00`.
- If a panel's charges, for new and worse cells together, add up to less than its `min`, it costs
  its `min`, and its lines end with one such as `raised to 75.00`. A panel whose charges add up to
  0.00 isn't sent for repair, so it isn't raised.
- **A `min` never takes a panel past what was left of its `max`.** With `min 90 max 400` and 360.00
  of checkout damage, a scuff for 12.50 is only `raised to 40.00`. If the charges already reach
  what was left, the panel isn't raised.
- The total counts each panel at its raised or limited amount. The excess is shown only if it lowers
  the total.

Panels with a listed cell come in the specification's order, even if they cost nothing. A panel's
lines run from the lightest severity now. Within one, `new` comes first, and then `was`, from the
lightest. Amounts are exact at any size.

## Mistakes and exit codes
A malformed code, an off-grid cell or any other mistake in a file stops the comparison. Then there's
no report and no bill, just a message on standard error:

    newdamage: return.txt: line 2, column 17: E3 is off the grid of LFD, which runs from A1 to D3

| Exit code | Means |
|-|-|
| 0 | The sheets were compared, whether or not there's new damage. |
| 1 | A file has a mistake in it. |
| 2 | The command line is wrong, or a file can't be read. |
| 3 | The report or the bill couldn't be written. |
| 141 | The report was piped to a program that stopped reading. |

The command line is wrong if, for example, it has:

- a bad `--excess`, or one without `--prices`
- `--prices` or `--excess` twice, even with the same value
- one file as both sheets, even by two paths or through a link

## What's proved and what's tested
These things are proved, for files, grids and amounts of any size, if the run doesn't crash or hang:

- **The files are read as written.** Each is accepted exactly when it keeps the rules above. Every
  panel, severity, mark and price is then the one that was written, and no code is skipped.
- **A file is refused at its first mistake.** A sheet is refused in its first bad word, or at any
  control character or bad UTF-8 before it, and the other files on their first bad line.
- **The report misses no new damage and lists no old damage.** Each mark with new or worse cells is
  printed in its turn, with just those cells, once each, and what they were. The counts are true.
- **The bill follows the rules above, to the cent, and is printed in full.** It charges once for
  each listed cell and for no other, however the marks are ordered, split or repeated. It never
  passes the excess or what's left of a `max`. A `min` never lowers it, and counts once for a panel.
- **Nothing is printed until the sheets are known to be two files and every file is accepted.** Once
  the command line is accepted, the exit code is 0 exactly when the whole answer was printed. A run
  stops early only if the sheets are or may be one file, a file can't be read or has a mistake, or
  the output can't be written.

The proofs trust Stet's library to read the command line and the files, to tell whether two paths
lead to one file (which is asked once, before any is read), to handle large numbers and to print.
They say nothing about time or memory, and hundreds of overlapping marks on one fine grid are slow.
On a 1000x1000 grid, 900 a sheet have taken from 37 seconds to over a minute.

These things are only tested:

- The program doesn't crash or hang on damaged files, thousands of marks or the largest grid. That's
  proved only of splitting a file into words.
- A good command line is accepted, with its files in the right roles, and a bad one is refused.
- The sheets' paths are checked first, and then the specification, price list, checkout and return.
- A failure gets the right exit code and message, on standard error. The message names the right
  file, the right word and character within the bad line, and the right panel if one has no prices.
- The report has its codes in capitals, its cells joined into ranges, and an entry's lines and
  ranges in order. Whole reports and bills match a cell-by-cell model's, on generated inputs.

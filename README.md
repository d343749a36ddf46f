# newdamage

Compares the damage codes on a rental car's checkout and return sheets, and prints only the damage
that is new or worse. Given a price list, it prints the customer's bill too.

    stet release -o out/newdamage
    out/newdamage examples/checkout.txt examples/return.txt examples/company.txt

The files are the checkout sheet, the return sheet and the company's specification, in that order.
The sheets have to be two files, though they may have the same text. That example prints:

    LFD:B2-C3:3  Left front door, dent (return sheet, line 3)
      new:   C2, B3-C3
      worse: B2 (was scratch)

    RB:A1-D1:1  Rear bumper, scuff (return sheet, line 4)
      new:   D1

    New or worse: 2 of 3 return marks.

To add [the bill](#the-bill), name a price list, and any excess, which is the most that this
customer pays:

    out/newdamage --prices examples/prices.txt --excess 200 \
      examples/checkout.txt examples/return.txt examples/company.txt

## The files
They're all UTF-8 text, with LF or CR LF line ends and no control characters but tabs. Capitals
don't matter in codes. Blank lines are ignored. A `#` at the start of a line, or after a space or a
tab, begins a note, and the rest of that line isn't read.

### The specification
Each line defines a panel or a severity, and there has to be at least one of each.

    panel LFD 4x3 Left front door
    severity 1 scuff
    severity 2 scratch

- A panel has a code, a grid size and a name. The size is columns x rows, so `4x3` runs from A1 at
  the top left to D3 at the bottom right. After Z, the columns go on AA, AB and so on.
- A severity has a code and a name. **List them from the lightest to the worst.**
- The severities whose codes are all digits have to rise or fall all the way, by value, and the
  first two settle which. Other codes are skipped, so `100`, `10`, `X`, `9` is a valid scale. The
  first code that goes the other way, or equals the one before it as `010` does `10`, is a mistake.
- **A scale that's wholly upside down goes unnoticed,** since it can't be told from one that counts
  down. A severity's rank comes from its place in the file, and never from its number.
- A code is made of the letters A to Z, digits, `-` and `_`. No two panels can share one, and nor
  can two severities.
- No two severities can have exactly the same name, as the bill would print it. A note isn't part of
  a name, so `grade #1` and `grade #2` are both `grade`. Two panels can share a name.

### A sheet
A sheet is any number of damage codes, separated by spaces, tabs or line breaks.

    code  = panel ":" cells ":" severity
    cells = cell | cell "-" cell
    cell  = column letters, then a row number

| Code | Means |
|-|-|
| `LFD:B2:1` | a scuff on the left front door, in cell B2 |
| `LFD:B2-C3:2` | a scratch on the rectangle of B2, C2, B3 and C3 |

A range runs from its top left cell to its bottom right one, and a code has no spaces in it. For
damage that isn't a rectangle, write several codes.

### The price list
A line has a panel's code, and then one cell's price for each severity, lightest first. After those
it may have `min` and the least charge for the panel, and then `max` and the cost of replacing it.
Either can be left out.

    # a cell's price: scuff, scratch, dent
    LFD 12.50 25 60 min 90 max 400
    *   10 20 45.05 min 75

- `*` serves each panel that has no line of its own. Every panel needs prices, damaged or not. A
  panel with a line of its own takes nothing from `*`, not even a `min` or a `max`.
- A panel, or `*`, can have only one line, and no price can be lower than the one before it.
- A `max` can equal its line's `min`, but can't be lower.
- An amount is digits, optionally followed by a point and exactly two digits. So is an excess.
- Capitals don't matter.

A mistake is given where its word begins, and a line that ends too soon at its last word.

### Slips that go unnoticed
**Check the files before you bill anyone.** They have no heading and no closing word, so each of
these can give a wrong report or bill, with exit code 0:

- **Swapped sheets.** New damage is missed, and damage that was only noted at checkout counts as
  new.
- **Another car's sheet.** It's accepted, and compared as if it were this car's.
- **A sheet that's cut off after a whole code.** If it's the checkout sheet, the old damage that it
  lost counts as new. If it's the return sheet, the damage that it lost is missed.
- **A sheet that's cut off inside a code,** if what's left is still a code. On a scale from 1 to 10,
  a checkout `HD:A1:10` becomes `HD:A1:1`, and the old damage is reported as worse.
- **A price list that's cut off,** which can still be valid. `* 10 20 45 80 min 75 max 400`, cut
  after `75`, bills 540.00 and not 400.00 for an empty checkout and return `LFD:A1-D3:3`.

## The report
A return mark is left out only if every one of its cells was covered at checkout, on the same panel,
at an equal or greater severity. Several checkout marks can give that cover together. The other
marks are printed in the order of the return sheet, each with the cells that count:

- `new:` cells had no damage at checkout.
- `worse:` cells had lighter damage, and `was` names the worst that they had.

The report ends with a count, or with `No new damage.`, and says so if a sheet had no marks at all.

## The bill
With `--prices`, the bill follows the report and a blank line. For the example above, it's:

    Charges
    LFD  Left front door
      dent, new: 3 x 60.00 = 180.00
      dent, was scratch: 1 x 35.00 = 35.00
    RB  Rear bumper
      scuff, new: 1 x 10.00 = 10.00
      raised to 75.00
    Total: 290.00
    Limited to the excess: 200.00
    To pay: 200.00

- A cell that the report lists is charged once, at the worst severity that any return mark gives it.
  A new cell costs that severity's price. A worse cell costs that price less the price of the worst
  that it had at checkout.
- A panel with a `max` is charged at most what was left of it at checkout. That's `max` less the
  price of all its checkout damage, and never below zero. Each damaged cell counts once, at its
  worst, whether or not the return sheet repeats it. If that lowers the panel's sum, its lines end
  with one such as `limited to 150.00`.
- If a panel's charges, for new and worse cells together, add up to less than its `min`, it costs
  its `min`, and its lines end with one such as `raised to 75.00`. A panel whose charges add up to
  0.00 isn't sent for repair, so it isn't raised.
- **A `min` never takes a panel past what was left of its `max`.** With `min 90 max 400` and 360.00
  of checkout damage, a scuff for 12.50 is only `raised to 40.00`. If the charges already reach
  what was left, the panel isn't raised.
- The total counts each panel at its raised or limited amount. The excess is shown only if it lowers
  the total.

Panels with a listed cell come in the specification's order, even if they cost nothing. A panel's
lines run from the lightest severity now. Within one, `new` comes first, and then `was`, from the
lightest. Amounts are exact at any size.

## Mistakes and exit codes
A malformed code, an off-grid cell or any other mistake in a file stops the comparison. Then there's
no report and no bill, just a message on standard error:

    newdamage: return.txt: line 2, column 17: E3 is off the grid of LFD, which runs from A1 to D3

| Exit code | Means |
|-|-|
| 0 | The sheets were compared, whether or not there's new damage. |
| 1 | A file has a mistake in it. |
| 2 | The command line is wrong, or a file can't be read. |
| 3 | The report or the bill couldn't be written. |
| 141 | The report was piped to a program that stopped reading. |

The command line is wrong if, for example, it has:

- a bad `--excess`, or one without `--prices`
- `--prices` or `--excess` twice, even with the same value
- one file as both sheets, even by two paths or through a link

## What's proved and what's tested
The proofs follow a run from the bytes of the files to the printed report and bill, for files, grids
and amounts of any size. Apart from the first item, they assume that the run doesn't crash or hang.
Proved:

- **Words.** On a line with no forbidden character (a control character or bad UTF-8), everything
  but the spaces, tabs and note ends up in a word. Each word is whole, and has its true line and
  column. A line's first forbidden character is found at its true column, even in a note. No file
  makes this step crash or hang.
- **The specification.** It's accepted exactly when every line is valid, and it has a panel and a
  severity. Each panel has the code, grid and name that were written, and each severity its code and
  name, with its place in the file as its rank. No two panels share a code, nor two severities.
- **The scale.** In a specification that's accepted, the codes that are all digits rise or fall all
  the way, and no two severities have the same name.
- **Sheets.** A sheet is accepted exactly when it has no forbidden character, and every word is a
  code with a known panel and severity that lies on that panel's grid. Each word becomes one mark,
  in order, with the panel, cells and severity that were written.
- **The price list.** It's accepted exactly when every line is valid, and every panel has a line of
  its own or there's one for `*`. Each panel gets the prices, the `min` and the `max` on that line,
  to the cent.
- **Mistakes.** A sheet is refused in its first bad word or at its first forbidden character,
  whichever comes first. A specification or a price list with a bad line is refused on the first
  such line.
- **The comparison.** A return mark is reported exactly when it has a cell that checkout didn't
  cover at an equal or greater severity. Each such cell is listed once for that mark, and no other
  cell is. A car that comes back with only the marks that it left with has no new damage.
- **The report.** It has an entry for each of those marks, in the return sheet's order, and then the
  true counts. A listed cell is `new` if it was clean at checkout, and otherwise `worse`, with the
  worst severity that it had. Each code and range that's printed names the right cells.
- **The charges.** Each cell that the report lists is counted in exactly one line of the bill, at
  the price that the rules above give it, and no other cell is in any. A car with only old damage is
  charged nothing. Sheets that give each cell the same worst severities get the same bill, however
  their marks are ordered, split or repeated.
- **The sums.** A line is its count times its price, and a panel costs the sum of its lines. A sum
  that's above 0.00 but below the panel's `min` is raised to it. Then the cost is limited to what
  was left of the panel's `max`, even if that's below the `min`. The total is the sum of the panels,
  and the customer pays that, or the excess if it's less.
- **The least charge.** Giving panels a `min` never lowers the total, or what the customer pays. A
  panel costs more than its lines only if it has a `min`, and then no more than that `min`.
- **The bill's text.** It has every panel, line and total, in the order given above, and each raise
  or limit that changes a sum. Each amount is printed exactly, to the cent.
- **The run.** Once the command line has been accepted, each file keeps the role that it was given
  there. No report or bill is printed until the sheets have been found to be two files, and every
  file has been accepted. The exit code is 0 exactly when the run finished. Then standard output got
  the whole report, the whole bill if there's a price list, and nothing else. A run stops early only
  if the sheets are one file or that can't be told, a file can't be read or has a mistake, or the
  output can't be written.

Where the proofs stop:

- Nothing is proved about time or memory. Hundreds of overlapping marks on one fine grid are
  already slow. On a 1000x1000 grid, 900 a sheet have taken from 37 seconds to over a minute.
- They trust Stet's library to read the command line and the files, to tell whether two paths lead
  to one file, and to print, and they rely on its claims about large numbers. The sheets' paths are
  compared once, before the files are read.

Only tested:

- That a run doesn't crash or hang after the files are split into words. The tests try damaged
  files, thousands of one-cell marks and a few marks on the largest grid.
- The command line: that a good one is accepted, with its files taken as checkout, return and
  specification in that order, and that a bad `--excess`, one without `--prices`, or an option
  that's given twice, is refused.
- That one file as both sheets is refused first, and that the files are then checked in the order
  specification, price list, checkout, return.
- Which character of a bad word is blamed, and which word of a bad line in the specification or the
  price list. Which panel is named as having no prices.
- The wording of a mistake, and its way to standard error with the file's name, line and column.
- Which exit code a failure gets.
- The report's layout: codes in capitals, how cells are joined into ranges, and the order of an
  entry's lines and ranges. The tests compare whole reports and bills with a cell-by-cell model on
  generated sheets and prices.

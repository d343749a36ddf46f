# Reviews

## 2027-01-06, after `min` was added
**No bug was found.** These were tried on the built program:

- The 15 given cases, and 4,000 random runs against a separate cell-by-cell model of the report's
  cells and the whole bill. They had tied and zero prices, repeated marks, `min` with `max` and the
  excess, CR LF, and panels with codes such as `MIN`, `A1` and `-`. All matched.
- 8,000 runs with a damaged file. Each gave a report or a located mistake, and none crashed.
- A `min` that's missing its amount, repeated, misplaced, equal to the charges or a cent above them.
  Bad and borderline values of `--excess`.
- Links, pipes, a folder, UTF-16, CR line ends, the report read back as a sheet, a price list
  replaced during a run, and a full or closed output.
- Size. 5,000 panels take 0.4 s, and a `min` of 200,000 digits 0.05 s. On the largest grid, 100
  overlapping marks a sheet take 0.06 s, and 500 take 13 s, which no real car has.

### For the owner to decide
These use the files in examples/, except where other text is given.

1. **Should a `min` pass what's left of a `max`?** This is the open question in NOTES.md. With
   checkout `LFD:A1-C2:3` and return `LFD:D3:1`, the door is `raised to 40.00`, though its `min` is
   90.00 and the ticket says that it costs its `min`. The company bears the other 50.00, and the
   bill doesn't say why. It does keep the earlier rule that no bill passes what's left of a `max`.
2. **Should README.md warn of a cut-off price list, as it does of sheets?** One that loses only a
   `min`, a `max` or an amount's last digits can still be valid. For an empty checkout and return
   `LFD:A1-D3:3`, `* 10 20 45 80 min 75 max 400` bills 400.00, and cut after `75` it bills 540.00.
   The example list, cut at `min 7`, bills 10.00 and not 75.00 for `RB:A1:1`. There's no warning.
3. **Should a repeated option be refused?** The last one wins, with no warning, so
   `--excess 100 --excess 200` has the customer pay 200.00.

The owner has already accepted the gaps below. They still give a wrong bill with exit code 0:

- The example's bill is 290.00. With the sheets swapped it's 90.10, all for old damage. With the
  checkout sheet cut after line 2 it's 315.00, and with the return sheet cut there it's 0.00.
- A code in a note is struck out, and a `min` now makes that dearer. Checkout
  `HD:A1:1 # by the badge LFD:B2:3` and return `LFD:B2:3` bill 90.00 for the old dent, not 60.00.

## 2027-01-06, again, where the review above didn't look
**No bug was found.** These were tried on the built program, and the first two on a release too:

- The report's exact text, which is only partly proved. 5,000 random runs matched a separate model,
  in the joining and order of ranges, the capitals, the line numbers and the endings. They had cells
  around columns Z, ZZ and ZZZ, rows near 2^32 and 2^63, scales out of numeric order, and names with
  accents, `#` or `%s`.
- Every Unicode character in a note. Only those that README.md and NOTES.md rule out are refused.
- About 70 odd files, with no-break spaces, long dashes, full-width digits, a byte-order mark in the
  middle, `1 200` or `1,200` as a price, and the like. Each refusal had the right line and column.
- About 30 command lines, with empty values, `-`, `--`, and misspelled or misplaced options. File
  names that are very long, or have line breaks, escapes or bytes that aren't UTF-8.
- A read that fails or is interrupted, a sheet that stalls for 75 s, a slow reader of the report,
  and an output file that reaches its size limit. Each gave the whole answer or an error.
- Size. A million lines of notes take 0.1 s, 1,000 severities 0.03 s, and a mark in each cell of a
  100x100 grid, on both sheets, 1.1 s. With 900 overlapping marks a sheet, a 100x100 grid takes 3 s
  and a 1000x1000 one 67 s. A 1000000x1000000 one was stopped at 100 s. So the minutes that
  README.md gives for thousands of marks begin below a thousand, which is still no real car.

### For the owner to decide
The three questions above are still open. These use the files in examples/ too, and each run exits
with 0.

4. **Should a scale whose numbers are out of order get a warning?** Rank comes from a severity's
   place in the file, as README.md says. Move `severity 2 scratch` to the end of the specification,
   where a new line would be added, and checkout `LFD:B2:3` with return `LFD:B2:2` bills 90.00 for
   `scratch, was dent`, and not 0.00. The price list is still accepted, since it goes by place too.
   With the whole scale reversed, a scuff that became a dent is `No new damage.`
5. **Should one file be refused as both sheets?** `return.txt return.txt`, an easy slip, prints
   `No new damage.` and bills 0.00, not 290.00. README.md warns only of swapped or cut-off sheets.
   Nor does it warn of another car's sheet: checkout `HD:A1:1` under `# Car 215` bills 395.00.
6. **Should README.md say that a sheet cut off inside a code can pass?** It speaks of a cut after a
   whole code. On a scale from 1 to 10, a checkout `HD:A1:10` that loses its last character is
   `HD:A1:1`, and the unchanged damage is reported as worse.
7. **Should a name be able to have a word such as `#2`?** It begins a note, as README.md says, so
   `severity 1 grade #1` and `severity 2 grade #2` are both named `grade`, with no warning. The sums
   are right, but the customer's bill reads `grade, was grade: 1 x 10.00 = 10.00`.

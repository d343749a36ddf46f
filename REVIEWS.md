# Reviews

## 2027-01-06, after `min` was added
**No bug was found.** These were tried on the built program:

- The 15 given cases, and 4,000 random runs against a separate cell-by-cell model of the report's
  cells and the whole bill. They had tied and zero prices, repeated marks, `min` with `max` and the
  excess, CR LF, and panels with codes such as `MIN`, `A1` and `-`. All matched.
- 8,000 runs with a damaged file. Each gave a report or a located mistake, and none crashed.
- A `min` that's missing its amount, repeated, misplaced, equal to the charges or a cent above them.
  Bad and borderline values of `--excess`.
- Links, pipes, a folder, UTF-16, CR line ends, the report read back as a sheet, a price list
  replaced during a run, and a full or closed output.
- Size. 5,000 panels take 0.4 s, and a `min` of 200,000 digits 0.05 s. On the largest grid, 100
  overlapping marks a sheet take 0.06 s, and 500 take 13 s, which no real car has.

### For the owner to decide
These use the files in examples/, except where other text is given.

1. **Should a `min` pass what's left of a `max`?** This is the open question in NOTES.md. With
   checkout `LFD:A1-C2:3` and return `LFD:D3:1`, the door is `raised to 40.00`, though its `min` is
   90.00 and the ticket says that it costs its `min`. The company bears the other 50.00, and the
   bill doesn't say why. It does keep the earlier rule that no bill passes what's left of a `max`.
2. **Should README.md warn of a cut-off price list, as it does of sheets?** One that loses only a
   `min`, a `max` or an amount's last digits can still be valid. For an empty checkout and return
   `LFD:A1-D3:3`, `* 10 20 45 80 min 75 max 400` bills 400.00, and cut after `75` it bills 540.00.
   The example list, cut at `min 7`, bills 10.00 and not 75.00 for `RB:A1:1`. There's no warning.
3. **Should a repeated option be refused?** The last one wins, with no warning, so
   `--excess 100 --excess 200` has the customer pay 200.00.

The owner has already accepted the gaps below. They still give a wrong bill with exit code 0:

- The example's bill is 290.00. With the sheets swapped it's 90.10, all for old damage. With the
  checkout sheet cut after line 2 it's 315.00, and with the return sheet cut there it's 0.00.
- A code in a note is struck out, and a `min` now makes that dearer. Checkout
  `HD:A1:1 # by the badge LFD:B2:3` and return `LFD:B2:3` bill 90.00 for the old dent, not 60.00.

#!/bin/sh
# Runs $PROGRAM on far more than a real car has: thousands of marks, and a huge grid.
set -eu

cat > spec <<'END'
panel HD 1x3000 Hood
panel BIG 9223372036854775807x9223372036854775807 Largest
severity S scratch
END

# Checkout has every other row, and return has them all.
awk 'BEGIN { for (row = 1; row <= 3000; row += 2) print "HD:A" row ":S" }' > checkout
awk 'BEGIN { for (row = 1; row <= 3000; row++) print "HD:A" row ":S" }' > return
awk 'BEGIN {
  for (row = 2; row <= 3000; row += 2) {
    printf "HD:A%d:S  Hood, scratch (return sheet, line %d)\n  new:   A%d\n\n", row, row, row
  }
  print "New or worse: 1,500 of 3,000 return marks."
}' > expected
"$PROGRAM" checkout return spec > out
diff expected out

# The largest grid is covered but for its last cell.
column=CRPXNLSKVLJFHG
row=9223372036854775807
echo "BIG:A1-CRPXNLSKVLJFHF$row:S BIG:A1-${column}9223372036854775806:S" > checkout
echo "BIG:A1-$column$row:S" > return
cat > expected <<END
BIG:A1-$column$row:S  Largest, scratch (return sheet, line 1)
  new:   $column$row

New or worse: 1 of 1 return mark.
END
"$PROGRAM" checkout return spec > out
diff expected out

#!/bin/sh
# Runs $PROGRAM on far more than a real car has: thousands of marks, and a huge grid.
set -eu

cat > spec <<'END'
panel HD 1x3000 Hood
panel BIG 9223372036854775807x9223372036854775807 Largest
severity S scratch
END

# Checkout has every other row, and return has them all.
awk 'BEGIN { for (row = 1; row <= 3000; row += 2) print "HD:A" row ":S" }' > checkout
awk 'BEGIN { for (row = 1; row <= 3000; row++) print "HD:A" row ":S" }' > return
awk 'BEGIN {
  for (row = 2; row <= 3000; row += 2) {
    printf "HD:A%d:S  Hood, scratch (return sheet, line %d)\n  new:   A%d\n\n", row, row, row
  }
  print "New or worse: 1,500 of 3,000 return marks."
}' > expected
"$PROGRAM" checkout return spec > out
diff expected out

# The largest grid is covered but for its last cell.
column=CRPXNLSKVLJFHG
row=9223372036854775807
echo "BIG:A1-CRPXNLSKVLJFHF$row:S BIG:A1-${column}9223372036854775806:S" > checkout
echo "BIG:A1-$column$row:S" > return
cat > expected <<END
BIG:A1-$column$row:S  Largest, scratch (return sheet, line 1)
  new:   $column$row

New or worse: 1 of 1 return mark.
END
"$PROGRAM" checkout return spec > out
diff expected out

# The bill counts more cells than 64 bits can, at a price that's too large for them too.
echo 'BIG 100000000000000000000.01' > prices
echo '* 0.10' >> prices
echo 'BIG:B2:S' > checkout
awk 'BEGIN { for (row = 1; row <= 3000; row++) print "HD:A" row ":S" }' >> return
cat > expected <<'END'
Charges
HD  Hood
  scratch, new: 3000 x 0.10 = 300.00
BIG  Largest
  scratch, new: 85070591730234615847396907784232501248 x 100000000000000000000.01 = 8507059173023461584740541484340552470958473969077842325012.48
Total: 8507059173023461584740541484340552470958473969077842325312.48
Limited to the excess: 99999999999999999999999.99
To pay: 99999999999999999999999.99
END
"$PROGRAM" --prices prices --excess 99999999999999999999999.99 checkout return spec > out
tail -n 8 out | diff expected -

# A min is exact at that size too, and so is what the one old cell leaves of an equal max.
huge=9000000000000000000000000000000000000000000000000000000000
echo "BIG 100000000000000000000.01 min $huge max $huge" > prices
echo '* 0.10 min 100000000000000000000.02' >> prices
cat > expected <<'END'
Charges
HD  Hood
  scratch, new: 3000 x 0.10 = 300.00
  raised to 100000000000000000000.02
BIG  Largest
  scratch, new: 85070591730234615847396907784232501248 x 100000000000000000000.01 = 8507059173023461584740541484340552470958473969077842325012.48
  raised to 8999999999999999999999999999999999999899999999999999999999.99
Total: 9000000000000000000000000000000000000000000000000000000000.01
To pay: 9000000000000000000000000000000000000000000000000000000000.01
END
"$PROGRAM" --prices prices checkout return spec > out
tail -n 9 out | diff expected -

#!/bin/sh
# Tests the output and exit codes of the built program, $PROGRAM. It runs in an empty folder.
set -eu

# Runs a command, saves what it prints in the files out and err, and checks its exit code.
expect_exit() {
  expected_code=$1
  shift
  code=0
  "$@" > out 2> err || code=$?
  if [ "$code" != "$expected_code" ]; then
    echo "$*: expected exit code $expected_code, but got $code: $(cat err)"
    exit 1
  fi
}

expect_text() {
  grep -qF -- "$2" "$1" || { echo "expected '$2' in $1, but got: $(cat "$1")"; exit 1; }
}

printf 'panel HD 6x4 Hood\nseverity S scratch\nseverity D dent\n' > spec
printf 'HD:A1:D HD:B1:S\n' > checkout
printf 'HD:A1-B1:S\nHD:A1-C1:D\n' > return
cat > expected <<'END'
HD:A1-C1:D  Hood, dent (return sheet, line 2)
  new:   C1
  worse: B1 (was scratch)

New or worse: 1 of 2 return marks.
END
expect_exit 0 "$PROGRAM" checkout return spec
diff expected out

printf 'HD:A1:D HD:G1:S\n' > off-grid
expect_exit 1 "$PROGRAM" off-grid return spec
expect_text err 'off-grid: line 1, column 12: G1 is off the grid of HD'
diff /dev/null out

expect_exit 2 "$PROGRAM" missing return spec
expect_text err 'no such file or folder'

# One file can't be both sheets, through either kind of link or as standard input.
ln -s return soft
ln return hard
for other in soft hard /dev/stdin; do
  expect_exit 2 "$PROGRAM" "$other" return spec < return
  expect_text err 'same file'
  diff /dev/null out
done

# Two pipes are two files.
cat checkout | { cat return | expect_exit 0 "$PROGRAM" /dev/fd/3 /dev/stdin spec; } 3<&0
diff expected out

# A link that leads to itself can't be compared with the other sheet, but waits for its turn.
ln -s loop loop
expect_exit 1 "$PROGRAM" off-grid loop spec
expect_exit 2 "$PROGRAM" checkout loop spec
expect_text err 'loop: '

if [ -w /dev/full ]; then
  expect_exit 3 sh -c '"$PROGRAM" checkout return spec > /dev/full'
  expect_text err 'the report is incomplete'
fi

expect_exit 0 "$PROGRAM" --help
expect_text out usage

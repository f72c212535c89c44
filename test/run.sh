#!/bin/sh
# Tests the output and exit codes of the built program, $PROGRAM. It runs in an empty folder.
set -eu

# Runs a command, saves what it prints in the files out and err, and checks its exit code.
expect_exit() {
  expected_code=$1
  shift
  code=0
  "$@" > out 2> err || code=$?
  if [ "$code" != "$expected_code" ]; then
    echo "$*: expected exit code $expected_code, but got $code: $(cat err)"
    exit 1
  fi
}

expect_text() {
  grep -qF -- "$2" "$1" || { echo "expected '$2' in $1, but got: $(cat "$1")"; exit 1; }
}

examples=$(dirname "$0")/../examples

expect_exit 0 "$PROGRAM" check "$examples/hindquarter.cuts"

expect_exit 0 "$PROGRAM" plan "$examples/hindquarter.cuts" "$examples/prices.csv"
diff "$examples/plan.txt" out

grep -v knuckle "$examples/prices.csv" > partial.csv
expect_exit 3 "$PROGRAM" plan "$examples/hindquarter.cuts" partial.csv
expect_text err 'hindquarter.cuts:31: no price for "knuckle"'

# A plan that's lost mustn't pass for one that only lacks a price.
to_full_disk() { "$@" > /dev/full; }
expect_exit 101 to_full_disk "$PROGRAM" plan "$examples/hindquarter.cuts" partial.csv
expect_text err 'no price for "knuckle"'
expect_text err "cutplan: the output couldn't be written"
expect_exit 101 to_full_disk "$PROGRAM" plan "$examples/hindquarter.cuts" "$examples/prices.csv"
expect_exit 101 to_full_disk "$PROGRAM" check "$examples/hindquarter.cuts"

expect_exit 0 "$PROGRAM" run "$examples/hindquarter.cuts" "$examples/prices.csv" \
  "$examples/thursday.sheet"
expect_text out 'LOT 1: 101 of 120'
expect_text out '19 of 19 used'

# Nor may a run that's lost pass for one that ran out of methods, or that only lacks a price.
printf 'lot round: 2\nlimit round: seamed: 1\nlimit round: all to trim: 0\n' > sheet
expect_exit 4 "$PROGRAM" run "$examples/hindquarter.cuts" "$examples/prices.csv" sheet
expect_exit 101 to_full_disk "$PROGRAM" run "$examples/hindquarter.cuts" "$examples/prices.csv" sheet
expect_exit 3 "$PROGRAM" run "$examples/hindquarter.cuts" partial.csv sheet
expect_exit 101 to_full_disk "$PROGRAM" run "$examples/hindquarter.cuts" partial.csv sheet
expect_text err 'no price for "knuckle"'

sed 's/knuckle: 16%/knuckle: 15%/' "$examples/hindquarter.cuts" > short.cuts
expect_exit 1 "$PROGRAM" check short.cuts
expect_text err 'short.cuts:28: the shares of method "seamed" total 99%, which is 1% short'

expect_exit 2 "$PROGRAM" check missing
expect_text err 'no such file or folder'

expect_exit 0 "$PROGRAM" --help
expect_text out usage

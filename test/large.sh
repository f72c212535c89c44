#!/bin/sh
# Runs the built program, $PROGRAM, on specifications far larger and deeper than a plant's.
set -eu

expect_total() {
  "$PROGRAM" check "$1" > /dev/null
  "$PROGRAM" plan "$1" prices.csv > out
  total=$(tail -n 1 out | tr -s ' ')
  [ "$total" = "$2" ] || { echo "$1: expected '$2', but got '$total'"; exit 1; }
}

awk 'BEGIN {
  print "product,price\ntrim A,2"
  for (i = 0; i < 50000; i++) print "product " i ",10"
}' > prices.csv

# Each of 50,000 cuts is worth 8 x 10 + 2 x 2 - 4 by its better method.
awk 'BEGIN {
  for (i = 0; i < 50000; i++) {
    print "cut " i ": 10 kg\n method mince: labor 1\n  trim A: 100%"
    print " method bone: labor 4\n  product " i ": 80%\n  trim A: 20%"
  }
}' > many.cuts
expect_total many.cuts 'TOTAL 500,000.000 4,000,000.00'

# The same prices serve with their names respelled.
sed 's/^product /PRO DUCT/; s/^trim /TRİM /' prices.csv > respelled.csv
"$PROGRAM" plan many.cuts respelled.csv | cmp - out

# With no prices, each of the 50,000 products and the one grade is reported once.
echo product,price > blank.csv
code=0
"$PROGRAM" plan many.cuts blank.csv > out 2> err || code=$?
outcome="$code $(grep -c 'no price for' err) $(grep -c 'NOT PLANNED' out)"
[ "$outcome" = '3 50001 50000' ] || { echo "with no prices, got '$outcome'"; exit 1; }

# Each of 50,000 prices for waste is reported, and there's no plan.
sed 's/^product /waste /' prices.csv > waste.csv
code=0
"$PROGRAM" plan many.cuts waste.csv > out 2> err || code=$?
outcome="$code $(grep -c 'is waste' err) $(wc -c < out)"
[ "$outcome" = '1 50000 0' ] || { echo "with prices for waste, got '$outcome'"; exit 1; }

# A reader that stops early ends the run quietly, as it does other commands.
{ "$PROGRAM" plan many.cuts prices.csv 2> err || echo $? > code; } | head -n 1 > out
[ "$(cat code err)" = 141 ] || { echo "with a closed pipe, got '$(cat code err)'"; exit 1; }

# One cut has 50,000 methods, and the last takes the least labor.
awk 'BEGIN {
  print "cut: 10 kg"
  for (i = 49999; i >= 0; i--) print " method m" i ": labor " i "\n  product " i ": 100%"
}' > wide.cuts
expect_total wide.cuts 'TOTAL 10.000 100.00'

# Mincing is an alternative at each of 1,000 levels, but the product at the bottom is worth more.
awk 'BEGIN {
  print "cut: 10 kg"
  for (i = 0; i < 1000; i++) {
    print pad " method mince: labor 0\n" pad "  trim A: 100%"
    print pad " method pare: labor 0.01\n" pad "  product " i ": 100%"
    pad = pad "  "
  }
}' > deep.cuts
expect_total deep.cuts 'TOTAL 10.000 90.00'

# Runs a sheet, and checks its count of batches, its total and its last line.
expect_run() {
  timeout 30 "$PROGRAM" run "$1" prices.csv sheet > out
  outcome="$(grep -c '^LOT' out) $(grep '^TOTAL' out | tr -s ' ')$(tail -n 1 out | tr -s ' ')"
  [ "$outcome" = "$2" ] || { echo "$1: expected '$2', but got '$outcome'"; exit 1; }
}

# In 1,000 lots of a million, 500,000 carcasses take each of the first 199 methods, for a labor of 0
# to 198. That splits 100 lots, and the other 900,500,000 carcasses pay 199.
{ echo 'cut: 10 kg'; tail -n 400 wide.cuts; } > narrow.cuts
awk 'BEGIN {
  for (i = 0; i < 1000; i++) print "lot cut: 1000000"
  for (i = 0; i < 199; i++) print "limit cut: m" i ": 500000"
}' > sheet
expect_run narrow.cuts \
  '1100 TOTAL 10,000,000,000.000 -89,050,000,000.00 cut: m198 500,000 of 500,000 used'

# Each of the 50,000 cuts has a lot of a million. One carcass is worth 80, and the others 19.
awk 'BEGIN {
  for (i = 0; i < 50000; i++) print "lot cut " i ": 1000000\nlimit cut " i ": bone: 1"
}' > sheet
expect_run many.cuts \
  '100000 TOTAL 500,000,000,000.000 950,003,050,000.00 cut 49999: bone 1 of 1 used'

{ "$PROGRAM" run many.cuts prices.csv sheet 2> err || echo $? > run_code; } | head -n 1 > out
[ "$(cat run_code err)" = 141 ] || { echo "with a closed pipe, got '$(cat run_code err)'"; exit 1; }

# Once the method at the bottom of 1,000 levels closes, it's best to mince at the top.
printf 'lot cut: 3\nlimit product 998: pare: 1\n' > sheet
expect_run deep.cuts '2 TOTAL 30.000 130.00 product 998: pare 1 of 1 used'

# One method has 50,000 shares of a gram. In tenths, 500 of them make up the 50 kg, and so do 500 of
# the products in the summary.
awk 'BEGIN {
  print "cut: 50 kg\n method dice: labor 0"
  for (i = 0; i < 50000; i++) print "  product " i ": 0.002%"
}' > fine.cuts
timeout 30 "$PROGRAM" plan fine.cuts prices.csv --tenths > out
outcome="$(grep -c ' 0\.1 ' out) $(grep -c ' 0\.0 ' out) $(tail -n 1 out | tr -s ' ')"
[ "$outcome" = '1000 99000 TOTAL 50.0 500.00' ] || { echo "in tenths, got '$outcome'"; exit 1; }

# The tenths are handed down through all 1,000 levels, for a million carcasses.
echo 'lot cut: 1000000 x 10.049 kg' > sheet
timeout 30 "$PROGRAM" run deep.cuts prices.csv sheet --tenths > out
outcome="$(grep -c ' 10\.0 ' out) $(tail -n 1 out | tr -s ' ')"
[ "$outcome" = '1001 TOTAL 10,049,000.0 90,490,000.00' ] \
  || { echo "a deep run in tenths got '$outcome'"; exit 1; }

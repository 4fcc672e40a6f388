#!/bin/sh
# Runs each command on a long funnel whose answers are known: the gambler's ruin. A lead at stage k
# of 199 is as likely to move back as on, so k/200 of them are won, after k * (200 - k) visits.
set -eu

awk 'BEGIN {
  print "outcome Won"
  print "outcome Lost"
  for (k = 1; k < 200; k++) {
    printf "S%d -> %s: %d\n", k, (k == 199 ? "Won" : "S" (k + 1)), 1000 + k
    printf "S%d -> %s: %d\n", k, (k == 1 ? "Lost" : "S" (k - 1)), 1000 + k
    printf "cost S%d: 0.5\n", k
  }
}' > ruin

expect_line() {
  tr -s ' ' < out | grep -qF -- "$1" || { echo "expected '$1', but got:"; head out; exit 1; }
}

"$PROGRAM" solve ruin --exact > out
expect_line 'S1 1/200 199/200 0 199 199/2 19900'
expect_line 'S100 1/2 1/2 0 10000 5000 10000'

# If the first step has the rate r, then r / (199 - 198 r) of the leads are won.
"$PROGRAM" steps ruin --exact --by 25% > out
expect_line 'S1 -> S2 1/2 3/4 3/202'
expect_line 'S1 -> Lost 1/2 1/4 3/202'
test "$(grep -c -- '->' out)" = 398

"$PROGRAM" target ruin --exact --step 'S1 -> S2' --share 50% > out
expect_line 'has to rise from 1/2 to 199/200'

# With a lead in every stage, half of the 199 are won, and they make 1,333,300 visits in all.
echo 'value Won: 10000' >> ruin
awk 'BEGIN { for (k = 1; k < 200; k++) printf "leads S%d: 1\n", k }' >> ruin
"$PROGRAM" forecast ruin --exact > out
expect_line 'S100 1 1/2 1/2 0 5000 5000 0'
expect_line 'Total 199 199/2 199/2 0 995000 666650 328350'

# If the last step is always taken, k/199 are won from stage k, after k * (199 - k) + k/199 visits.
"$PROGRAM" steps ruin --profit --exact --by 50% > out
expect_line 'Today, your leads bring a profit of 328350.'
expect_line 'S199 -> Won 1/2 1 1000000 656750 343250 +14900'
test "$(grep -c -- '->' out)" = 398

# As CSV, a table has its header and rows, and nothing else.
"$PROGRAM" solve ruin --csv > out
expect_line 'S100,50.00%,50.00%,0.00%,10000.00,5000.00,10000.00'
test "$(wc -l < out)" -eq 200

"$PROGRAM" forecast ruin --csv > out
expect_line 'Total,199,99.50,99.50,0.00,995000.00,666650.00,328350.00'
test "$(wc -l < out)" -eq 201

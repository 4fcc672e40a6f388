#!/bin/sh
# Every command takes about as long, and gives the same rows, whatever the order of a file's lines.
set -eu

# Prints a funnel where Lead feeds $1 campaigns, and each sends some leads back to it.
returning() {
  awk -v count="$1" 'BEGIN {
    print "outcome Won\noutcome Lost\nLead -> Won: 8000\nLead -> Lost: 30000"
    for (i = 1; i <= count; i++)
      printf "Lead -> C%d: %d\nC%d -> Lead: %d\nC%d -> Lost: %d\n", i, 300+2*i, i, 100+i, i, 200+i
    print "cost Lead: 5\nvalue Won: 1500\nleads Lead: 1000"
  }'
}

# Prints a funnel where $1 campaigns feed the example, and get no leads back.
feeding() {
  awk -v count="$1" 'BEGIN {
    for (i = 1; i <= count; i++) printf "C%d -> Lead: %d\nC%d -> Lost: %d\n", i, 100+i, i, 2000+i
  }'
  cat <<'END'
outcome Won
outcome Lost
Lead -> Demo: 400
Lead -> Nurture: 300
Lead -> Lost: 300
Nurture -> Lead: 150
Nurture -> Lost: 250
Demo -> Proposal: 200
Demo -> Nurture: 100
Demo -> Lost: 150
Proposal -> Won: 80
Proposal -> Demo: 50
Proposal -> Legal: 10
Proposal -> Lost: 60
cost Lead: 5
cost Nurture: 1.50
cost Demo: 80
cost Proposal: 200
value Won: 1500
leads Lead: 1000
leads Demo: 40
leads Proposal: 25
END
}

# Each of these takes under a second.
returning 400 > funnel
timeout 15 "$PROGRAM" forecast funnel > out || { echo "forecast failed, or took 15 s"; exit 1; }
cmp - out <<'END'
What becomes of the leads that you have now:

From   Leads    Won    Lost  (stuck)   Revenue     Cost    Profit
Lead    1000  40.36  959.64     0.00  60544.90  8032.29  52512.61
Total   1000  40.36  959.64     0.00  60544.90  8032.29  52512.61
END

feeding 1000 > funnel
timeout 15 "$PROGRAM" target funnel --step 'Demo -> Proposal' --share 0.5% --from C1 > out \
  || { echo "target failed, or took 15 s"; exit 1; }
cmp - out <<END
Warning: Legal has no recorded exits, so its leads count as stuck.
Warning: no move leads to $(seq -f 'C%g,' -s ' ' 2 1000) so check the spelling unless leads start there.

Today, 0.45% of leads from C1 end in Won, at a cost of 1020.00 each.
The target of 0.5% is reachable.
Demo -> Proposal has to rise from 44.44% to 48.70% (+4.26 pt).
Then 0.50% of leads from C1 end in Won, at a cost of 973.69 each.
END

# Prints the funnel with its lines in the order $1. The outcomes stay first, as they set the columns.
reordered() {
  grep '^outcome' funnel
  grep -v '^outcome' funnel > lines
  case $1 in
    campaigns-first) grep '^C.*Lost' lines; grep -v '^C.*Lost' lines ;;
    campaigns-last) grep -v 'C[0-9]' lines; grep 'C[0-9]' lines ;;
    shuffled-*)
      awk -v seed="${1#*-}" 'BEGIN { srand(seed) } { printf "%f\t%s\n", rand(), $0 }' lines \
        | sort | cut -f 2 ;;
  esac
}

# Runs a command in each order. The slowest may take three times as long as the quickest, and 3 s
# more for a busy machine.
expect_same_in_any_order() {
  rm -f expected times
  for order in campaigns-first campaigns-last shuffled-1 shuffled-2; do
    reordered $order > in
    began=$(date +%s)
    "$PROGRAM" "$@" in > out
    echo "$(($(date +%s) - began)) s, $order" >> times

    grep -v '^Warning' out | sort > rows
    [ -f expected ] || cp rows expected
    cmp -s expected rows || { echo "$*: the rows differ, $order"; exit 1; }
  done

  sort -n times | awk 'NR == 1 { least = $1 } END { exit ($1 > 3 * least + 3) }' \
    || { echo "$*: the time depends on the order:"; cat times; exit 1; }
}

# steps solves the funnel a few times for each move, so it gets fewer campaigns.
for shape in 'returning 100' 'feeding 250'; do
  $shape > funnel
  expect_same_in_any_order steps --from C1
  expect_same_in_any_order steps --profit
done

for shape in 'returning 300' 'feeding 800'; do
  $shape > funnel
  expect_same_in_any_order solve --from C1
  expect_same_in_any_order forecast
  expect_same_in_any_order target --from C1 --step 'C1 -> Lead' --share 5%
done

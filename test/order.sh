#!/bin/sh
# The order of a file's lines mustn't turn seconds into minutes.
set -eu

# Lead feeds each campaign, which sends some leads back to it.
awk 'BEGIN {
  print "outcome Won\noutcome Lost\nLead -> Won: 8000\nLead -> Lost: 30000"
  for (i = 1; i <= 400; i++)
    printf "Lead -> C%d: %d\nC%d -> Lead: %d\nC%d -> Lost: %d\n", i, 300+2*i, i, 100+i, i, 200+i
  print "cost Lead: 5\nvalue Won: 1500\nleads Lead: 1000"
}' > returning

# The campaigns feed the example, and get no leads back.
awk 'BEGIN {
  for (i = 1; i <= 1000; i++) printf "C%d -> Lead: %d\nC%d -> Lost: %d\n", i, 100+i, i, 2000+i
}' > feeding
cat >> feeding <<'END'
outcome Won
outcome Lost
Lead -> Demo: 400
Lead -> Nurture: 300
Lead -> Lost: 300
Nurture -> Lead: 150
Nurture -> Lost: 250
Demo -> Proposal: 200
Demo -> Nurture: 100
Demo -> Lost: 150
Proposal -> Won: 80
Proposal -> Demo: 50
Proposal -> Legal: 10
Proposal -> Lost: 60
cost Lead: 5
cost Nurture: 1.50
cost Demo: 80
cost Proposal: 200
value Won: 1500
leads Lead: 1000
leads Demo: 40
leads Proposal: 25
END

# Each of these takes under a second.
timeout 15 "$PROGRAM" forecast returning > out || { echo "forecast failed, or took 15 s"; exit 1; }
cmp - out <<'END'
What becomes of the leads that you have now:

From   Leads    Won    Lost  (stuck)   Revenue     Cost    Profit
Lead    1000  40.36  959.64     0.00  60544.90  8032.29  52512.61
Total   1000  40.36  959.64     0.00  60544.90  8032.29  52512.61
END

timeout 15 "$PROGRAM" target feeding --step 'Demo -> Proposal' --share 0.5% --from C1 > out \
  || { echo "target failed, or took 15 s"; exit 1; }
cmp - out <<END
Warning: Legal has no recorded exits, so its leads count as stuck.
Warning: no move leads to $(seq -f 'C%g,' -s ' ' 2 1000) so check the spelling unless leads start there.

Today, 0.45% of leads from C1 end in Won, at a cost of 1020.00 each.
The target of 0.5% is reachable.
Demo -> Proposal has to rise from 44.44% to 48.70% (+4.26 pt).
Then 0.50% of leads from C1 end in Won, at a cost of 973.69 each.
END

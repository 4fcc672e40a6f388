# A software company's funnel, for one quarter.
outcome Won
outcome Lost

# FROM -> TO: how many times a lead made that move
Lead     -> Demo:     400
Lead     -> Nurture:  300
Lead     -> Lost:     300
Nurture  -> Lead:     150
Nurture  -> Lost:     250
Demo     -> Proposal: 200
Demo     -> Nurture:  100
Demo     -> Lost:     150
Proposal -> Won:      80
Proposal -> Demo:     50
Proposal -> Legal:    10
Proposal -> Lost:     60

# What one visit to a stage costs
cost Lead:     5
cost Nurture:  1.50
cost Demo:     80
cost Proposal: 200

# What one lead brings by ending in an outcome
value Won: 1500

# How many leads are in each stage now
leads Lead:     1000
leads Demo:     40
leads Proposal: 25

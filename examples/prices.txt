# A cell's price for a scuff, a scratch, a dent, and a crack or hole.
# After max comes the cost of replacing the panel.
WS   15     40  90     150  max 450
LFD  12.50  25  60     110  max 400
RFD  12.50  25  60     110  max 400
*    10     20  45.05  80   # each of the other panels

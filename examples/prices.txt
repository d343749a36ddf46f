# A cell's price for a scuff, a scratch, a dent, and a crack or hole.
# After min comes the least charge for the panel, and after max the cost of replacing it.
WS   15     40  90     150          max 450
LFD  12.50  25  60     110  min 90  max 400
RFD  12.50  25  60     110  min 90  max 400
*    10     20  45.05  80   min 75  # each of the other panels

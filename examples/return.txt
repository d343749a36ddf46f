# Car 214, coming back
HD:B1-C2:2  # two checkout marks cover this together
LFD:B2-C3:3
RB:A1-D1:1

# Car 214, going out
HD:A1-B2:2  HD:C1-C2:3
LFD:B2:2    # under the handle
RB:A1-C1:1

# Panels: a code, the grid's columns x rows, and a name.
panel FB   6x2  Front bumper
panel HD   6x4  Hood
panel WS   6x3  Windshield
panel RF   4x6  Roof
panel LFD  4x3  Left front door
panel LRD  4x3  Left rear door
panel RFD  4x3  Right front door
panel RRD  4x3  Right rear door
panel TR   6x3  Trunk
panel RB   6x2  Rear bumper

# Severities, from the lightest to the worst: a code and a name.
severity 1  scuff
severity 2  scratch
severity 3  dent
severity 4  crack or hole

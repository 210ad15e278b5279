Sheet 1000 x 900, blade 3. Sizes are in mm, across x down.

No cuts are needed.

Part  Size        Left  Top  Grain
Lid   1000 x 900     0    0  not marked, turned to match its box

Nothing is left over.

Area         sq mm
parts      900,000
leftovers        0
sawdust          0
sheet      900,000

== Sheet 1 ==

Sheet 2440 x 1220, grain left to right, blade 3. Sizes are in mm, across x down.

Cut  Take   Saw       Fence  From  At the fence            Beyond the blade
  1  sheet  rip         446  top   1a (2440 x 446)         1b (2440 x 771)
  2  1a     crosscut    716  left  Left door (716 x 446)   2b (1721 x 446)
  3  2b     crosscut    716  left  Right door (716 x 446)  3b (1002 x 446)
  4  3b     rip         300  top   4a (1002 x 300)         4b (1002 x 143)
  5  4a     crosscut    864  left  Shelf (864 x 300)       5b (135 x 300), leftover
  6  1b     crosscut    864  left  6a (864 x 771)          6b (1573 x 771), leftover
  7  6a     rip         300  top   Shelf (864 x 300)       7b (864 x 468), leftover
  8  4b     rip         100  top   8a (1002 x 100)         8b (1002 x 40), leftover
  9  8a     crosscut    864  left  Rail (864 x 100)        9b (135 x 100), leftover

Part        Size       Left  Top  Grain
Left door   716 x 446     0    0  along 716
Right door  716 x 446   719    0  along 716
Shelf       864 x 300  1438    0  along 864
Shelf       864 x 300     0  449  along 864
Rail        864 x 100  1438  303  not marked

Leftover  Size        Left  Top
6b        1573 x 771   867  449
7b        864 x 468      0  752
5b        135 x 300   2305    0
8b        1002 x 40   1438  406
9b        135 x 100   2305  303

Area           sq mm
parts      1,243,472
leftovers  1,711,215
sawdust       22,113
sheet      2,976,800

== Whole job ==

Sheets: 1. Offcuts: 0.

Area           sq mm
parts      1,243,472
leftovers  1,711,215
sawdust       22,113
wood       2,976,800

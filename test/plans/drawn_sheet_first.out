== Sheet 1 ==

Sheet 2440 x 1220, grain left to right, blade 3. Sizes are in mm, across x down.

Cut  Take   Saw       Fence  From  At the fence            Beyond the blade
  1  sheet  rip         446  top   1a (2440 x 446)         1b (2440 x 771)
  2  1a     crosscut    716  left  Left door (716 x 446)   2b (1721 x 446)
  3  2b     crosscut    716  left  Right door (716 x 446)  3b (1002 x 446)
  4  1b     crosscut   1300  left  4a (1300 x 771)         4b (1137 x 771), leftover
  5  4a     rip         500  top   Top (1300 x 500)        5b (1300 x 268), leftover
  6  3b     crosscut    600  left  6a (600 x 446)          6b (399 x 446), leftover
  7  6a     rip         400  top   Back (600 x 400)        7b (600 x 43), leftover

Part        Size        Left  Top  Grain
Left door   716 x 446      0    0  along 716
Right door  716 x 446    719    0  along 716
Top         1300 x 500     0  449  along 1300
Back        600 x 400   1438    0  not marked

Leftover  Size        Left  Top
4b        1137 x 771  1303  449
5b        1300 x 268     0  952
6b        399 x 446   2041    0
7b        600 x 43    1438  403

Area           sq mm
parts      1,528,672
leftovers  1,428,781
sawdust       19,347
sheet      2,976,800

== Whole job ==

Sheets: 1. Offcuts: 0.

Area           sq mm
parts      1,528,672
leftovers  1,428,781
sawdust       19,347
wood       2,976,800

Sheet 2440 x 1220, grain left to right, blade 3. Sizes are in mm, across x down.

Cut  Take   Saw       Fence  From  At the fence            Beyond the blade
  1  sheet  rip         446  top   1a (2440 x 446)         1b (2440 x 771), leftover
  2  1a     crosscut    716  left  Left door (716 x 446)   2b (1721 x 446)
  3  2b     crosscut    716  left  Right door (716 x 446)  3b (1002 x 446), leftover

Part        Size       Left  Top  Grain
Left door   716 x 446     0    0  along 716
Right door  716 x 446   719    0  along 716

Leftover  Size        Left  Top
1b        2440 x 771     0  449
3b        1002 x 446  1438    0

Area           sq mm
parts        638,672
leftovers  2,328,132
sawdust        9,996
sheet      2,976,800

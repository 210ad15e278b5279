== Offcut on line 3 ==

Sheet 1500 x 500, grain left to right, blade 3. Sizes are in mm, across x down.

Cut  Take   Saw       Fence  From  At the fence            Beyond the blade
  1  sheet  rip         446  top   1a (1500 x 446)         1b (1500 x 51), leftover
  2  1a     crosscut    716  left  Left door (716 x 446)   2b (781 x 446)
  3  2b     crosscut    716  left  Right door (716 x 446)  3b (62 x 446), leftover

Part        Size       Left  Top  Grain
Left door   716 x 446     0    0  along 716
Right door  716 x 446   719    0  along 716

Leftover  Size       Left  Top
1b        1500 x 51     0  449
3b        62 x 446   1438    0

Area         sq mm
parts      638,672
leftovers  104,152
sawdust      7,176
sheet      750,000

== Whole job ==

Sheets: 0. Offcuts: 1.

Area         sq mm
parts      638,672
leftovers  104,152
sawdust      7,176
wood       750,000

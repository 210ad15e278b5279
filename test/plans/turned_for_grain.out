== Offcut on line 4, turned ==

Sheet 1500 x 1500, grain left to right, blade 3. Sizes are in mm, across x down.

Cut  Take   Saw       Fence  From  At the fence            Beyond the blade
  1  sheet  rip         400  top   1a (1500 x 400)         1b (1500 x 1097), leftover
  2  1a     crosscut    700  left  Left door (700 x 400)   2b (797 x 400)
  3  2b     crosscut    700  left  Right door (700 x 400)  3b (94 x 400), leftover

Part        Size       Left  Top  Grain
Left door   700 x 400     0    0  along 700
Right door  700 x 400   703    0  along 700

Leftover  Size         Left  Top
1b        1500 x 1097     0  403
3b        94 x 400     1406    0

Area           sq mm
parts        560,000
leftovers  1,683,100
sawdust        6,900
sheet      2,250,000

== Whole job ==

Sheets: 0. Offcuts: 1.

Area           sq mm
parts        560,000
leftovers  1,683,100
sawdust        6,900
wood       2,250,000

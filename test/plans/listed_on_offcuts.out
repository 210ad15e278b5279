== Offcut on line 3 ==

Sheet 800 x 700, blade 3. Sizes are in mm, across x down.

Cut  Take   Saw       Fence  From  At the fence      Beyond the blade
  1  sheet  rip          90  top   1a (800 x 90)     1b (800 x 607), leftover
  2  1a     crosscut    780  left  Cleat (780 x 90)  2b (17 x 90), leftover

Part   Size      Left  Top  Grain
Cleat  780 x 90     0    0  not marked, turned to fit

Leftover  Size       Left  Top
1b        800 x 607     0   93
2b        17 x 90     783    0

Area         sq mm
parts       70,200
leftovers  487,130
sawdust      2,670
sheet      560,000

== Offcut on line 5 ==

Sheet 650 x 800, grain top to bottom, blade 3. Sizes are in mm, across x down.

Cut  Take   Saw       Fence  From  At the fence       Beyond the blade
  1  sheet  rip         300  left  1a (300 x 800)     1b (347 x 800)
  2  1b     rip         300  left  2a (300 x 800)     2b (44 x 800), leftover
  3  1a     crosscut    798  top   Shelf (300 x 798)  nothing: 2 mm shaved off
  4  2a     crosscut    798  top   Shelf (300 x 798)  nothing: 2 mm shaved off

Part   Size       Left  Top  Grain
Shelf  300 x 798     0    0  along 798
Shelf  300 x 798   303    0  along 798

Leftover  Size      Left  Top
2b        44 x 800   606    0

Area         sq mm
parts      478,800
leftovers   35,200
sawdust      6,000
sheet      520,000

== Whole job ==

Sheets: 0. Offcuts: 2.

Area           sq mm
parts        549,000
leftovers    522,330
sawdust        8,670
wood       1,080,000

== Offcut on line 3 ==

Sheet 1250 x 1400, blade 3. Sizes are in mm, across x down.

Cut  Take   Saw       Fence  From  At the fence      Beyond the blade
  1  sheet  crosscut    400  top   1a (1250 x 400)   1b (1250 x 997), leftover
  2  1a     rip         700  left  Back (700 x 400)  2b (547 x 400)
  3  2b     crosscut    350  top   3a (547 x 350)    3b (547 x 47), leftover
  4  3a     rip         500  left  Base (500 x 350)  4b (44 x 350), leftover

Part  Size       Left  Top  Grain
Back  700 x 400     0    0  not marked
Base  500 x 350   703    0  not marked

Leftover  Size        Left  Top
1b        1250 x 997     0  403
3b        547 x 47     703  353
4b        44 x 350    1206    0

Area           sq mm
parts        455,000
leftovers  1,287,359
sawdust        7,641
sheet      1,750,000

== Whole job ==

Sheets: 0. Offcuts: 1.

Area           sq mm
parts        455,000
leftovers  1,287,359
sawdust        7,641
wood       1,750,000

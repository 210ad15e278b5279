== Offcut on line 3, turned ==

Sheet 1300 x 450, blade 3. Sizes are in mm, across x down.

Cut  Take   Saw       Fence  From  At the fence      Beyond the blade
  1  sheet  rip         400  top   1a (1300 x 400)   1b (1300 x 47), leftover
  2  1a     crosscut    700  left  Back (700 x 400)  2b (597 x 400)
  3  2b     crosscut    500  left  3a (500 x 400)    3b (94 x 400), leftover
  4  3a     rip         350  top   Base (500 x 350)  4b (500 x 47), leftover

Part  Size       Left  Top  Grain
Back  700 x 400     0    0  not marked
Base  500 x 350   703    0  not marked

Leftover  Size       Left  Top
1b        1300 x 47     0  403
3b        94 x 400   1206    0
4b        500 x 47    703  353

Area         sq mm
parts      455,000
leftovers  122,200
sawdust      7,800
sheet      585,000

== Whole job ==

Sheets: 0. Offcuts: 1.

Area         sq mm
parts      455,000
leftovers  122,200
sawdust      7,800
wood       585,000

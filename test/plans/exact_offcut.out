== Offcut on line 4 ==

Sheet 1203 x 400, blade 3. Sizes are in mm, across x down.

Cut  Take   Saw       Fence  From  At the fence      Beyond the blade
  1  sheet  crosscut    700  left  Back (700 x 400)  1b (500 x 400)
  2  1b     rip         350  top   Base (500 x 350)  2b (500 x 47), leftover

Part  Size       Left  Top  Grain
Back  700 x 400     0    0  not marked
Base  500 x 350   703    0  not marked

Leftover  Size      Left  Top
2b        500 x 47   703  353

Area         sq mm
parts      455,000
leftovers   23,500
sawdust      2,700
sheet      481,200

== Whole job ==

Sheets: 0. Offcuts: 1.

Area         sq mm
parts      455,000
leftovers   23,500
sawdust      2,700
wood       481,200

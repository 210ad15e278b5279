Sheet 2440 x 1220, grain left to right, blade 3. Sizes are in mm, across x down.

Cut  Take   Saw       Fence  From  At the fence      Beyond the blade
  1  sheet  rip         400  top   1a (2440 x 400)   1b (2440 x 817), leftover
  2  1a     crosscut    700  left  Back (700 x 400)  2b (1737 x 400)
  3  2b     crosscut    500  left  3a (500 x 400)    3b (1234 x 400), leftover
  4  3a     rip         350  top   Base (500 x 350)  4b (500 x 47), leftover

Part  Size       Left  Top  Grain
Back  700 x 400     0    0  not marked
Base  500 x 350   703    0  not marked

Leftover  Size        Left  Top
1b        2440 x 817     0  403
3b        1234 x 400  1206    0
4b        500 x 47     703  353

Area           sq mm
parts        455,000
leftovers  2,510,580
sawdust       11,220
sheet      2,976,800

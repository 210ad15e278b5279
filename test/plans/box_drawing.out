Sheet 1200 x 600, grain left to right, blade 4. Sizes are in mm, across x down.

Cut  Take   Saw       Fence  From  At the fence         Beyond the blade
  1  sheet  rip         300  top   1a (1200 x 300)      1b (1200 x 296), leftover
  2  1a     crosscut    700  left  Part 2a (700 x 300)  2b (496 x 300)
  3  2b     crosscut    400  left  Part 2 (400 x 300)   3b (92 x 300), leftover

Part     Size       Left  Top  Grain
Part 2a  700 x 300     0    0  not marked, turned to match its box
Part 2   400 x 300   704    0  along 400

Leftover  Size        Left  Top
1b        1200 x 296     0  304
3b        92 x 300    1108    0

Area         sq mm
parts      330,000
leftovers  382,800
sawdust      7,200
sheet      720,000

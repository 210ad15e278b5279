Sheet 1220 x 2440, grain left to right, blade 3. Sizes are in mm, across x down.

Cut  Take   Saw       Fence  From  At the fence      Beyond the blade
  1  sheet  rip         560  top   1a (1220 x 560)   1b (1220 x 1877), leftover
  2  1a     crosscut    720  left  Side (720 x 560)  2b (497 x 560), leftover

Part  Size       Left  Top  Grain
Side  720 x 560     0    0  along 720

Leftover  Size         Left  Top
1b        1220 x 1877     0  563
2b        497 x 560     723    0

Area           sq mm
parts        403,200
leftovers  2,568,260
sawdust        5,340
sheet      2,976,800

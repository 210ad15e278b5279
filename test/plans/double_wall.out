Sheet 2440 x 1220, grain left to right, blade 3. Sizes are in mm, across x down.

Cut  Take   Saw       Fence  From  At the fence         Beyond the blade
  1  sheet  rip         560  top   1a (2440 x 560)      1b (2440 x 657), leftover
  2  1a     crosscut    720  left  2 Sides (720 x 560)  2b (1717 x 560)
  3  2b     crosscut    700  left  offcut (700 x 560)   3b (1014 x 560), leftover

Part     Size       Left  Top  Grain
2 Sides  720 x 560     0    0  along 720
offcut   700 x 560   723    0  not marked

Leftover  Size        Left  Top
1b        2440 x 657     0  563
3b        1014 x 560  1426    0

Area           sq mm
parts        795,200
leftovers  2,170,920
sawdust       10,680
sheet      2,976,800

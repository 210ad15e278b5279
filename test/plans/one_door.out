Sheet 2440 x 1220, grain left to right, blade 3. Sizes are in mm, across x down.

Cut  Take   Saw       Fence  From  At the fence      Beyond the blade
  1  sheet  rip         300  top   1a (2440 x 300)   1b (2440 x 917), leftover
  2  1a     crosscut    900  left  Door (900 x 300)  2b (1537 x 300), leftover

Part  Size       Left  Top  Grain
Door  900 x 300     0    0  along 900

Leftover  Size        Left  Top
1b        2440 x 917     0  303
2b        1537 x 300   903    0

Area           sq mm
parts        270,000
leftovers  2,698,580
sawdust        8,220
sheet      2,976,800

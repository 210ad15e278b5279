Sheet 2440 x 1220, grain left to right, blade 3. Sizes are in mm, across x down.

Cut  Take   Saw       Fence  From  At the fence      Beyond the blade
  1  sheet  rip        1153  top   1a (2440 x 1153)  1b (2440 x 64), leftover
  2  1a     crosscut   2409  left  2a (2409 x 1153)  2b (28 x 1153), leftover
  3  2a     rip         900  top   3a (2409 x 900)   3b (2409 x 250)
  4  3b     crosscut   2400  left  Top (2400 x 250)  4b (6 x 250), leftover
  5  3a     crosscut    600  left  Door (600 x 900)  5b (1806 x 900)
  6  5b     crosscut    600  left  Door (600 x 900)  6b (1203 x 900)
  7  6b     crosscut    600  left  Door (600 x 900)  Door (600 x 900)

Part  Size        Left  Top  Grain
Door  600 x 900      0    0  not marked
Door  600 x 900    603    0  not marked
Door  600 x 900   1206    0  not marked
Door  600 x 900   1809    0  not marked
Top   2400 x 250     0  903  not marked

Leftover  Size       Left   Top
1b        2440 x 64     0  1156
2b        28 x 1153  2412     0
4b        6 x 250    2403   903

Area           sq mm
parts      2,760,000
leftovers    189,944
sawdust       26,856
sheet      2,976,800

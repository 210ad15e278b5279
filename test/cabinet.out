Sheet 2440 x 1220, grain left to right, blade 3. Sizes are in mm, across x down.

Cut  Take   Saw       Fence  From  At the fence              Beyond the blade
  1  sheet  rip        1103  top   1a (2440 x 1103)          1b (2440 x 114), leftover
  2  1a     crosscut   2246  left  2a (2246 x 1103)          2b (191 x 1103), leftover
  3  2a     rip         560  top   3a (2246 x 560)           3b (2246 x 540)
  4  3b     crosscut    764  left  Shelf (764 x 540)         4b (1479 x 540)
  5  4b     crosscut    760  left  5a (760 x 540)            5b (716 x 540)
  6  5b     crosscut    600  left  Back (600 x 540)          6b (113 x 540), leftover
  7  3a     crosscut    720  left  Left side (720 x 560)     7b (1523 x 560)
  8  7b     crosscut    720  left  Right side (720 x 560)    Top (800 x 560)
  9  5a     rip         180  top   Drawer front (760 x 180)  9b (760 x 357)
 10  9b     rip         100  top   Rail (760 x 100)          10b (760 x 254), leftover

Part          Size       Left  Top  Grain
Left side     720 x 560     0    0  along 720
Right side    720 x 560   723    0  along 720
Top           800 x 560  1446    0  along 800
Shelf         764 x 540     0  563  along 764
Drawer front  760 x 180   767  563  along 760
Back          600 x 540  1530  563  not marked
Rail          760 x 100   767  746  not marked

Leftover  Size        Left   Top
1b        2440 x 114     0  1106
2b        191 x 1103  2249     0
10b       760 x 254    767   849
6b        113 x 540   2133   563

Area           sq mm
parts      2,203,760
leftovers    742,893
sawdust       30,147
sheet      2,976,800

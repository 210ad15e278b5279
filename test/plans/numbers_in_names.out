== Sheet 1 ==

Sheet 2440 x 1220, grain left to right, blade 3. Sizes are in mm, across x down.

Cut  Take   Saw       Fence  From  At the fence                  Beyond the blade
  1  sheet  crosscut    720  left  1a (720 x 1220)               1b (1717 x 1220)
  2  1a     rip         560  top   Back 6mm - (720 x 560)        2b (720 x 657)
  3  2b     rip         400  top   3a (720 x 400)                3b (720 x 254)
  4  3a     crosscut    700  left  Door 2 no handle (700 x 400)  4b (17 x 400), leftover
  5  1b     rip         300  top   5a (1717 x 300)               5b (1717 x 917), leftover
  6  5a     crosscut    600  left  3 Shelf (600 x 300)           6b (1114 x 300)
  7  6b     crosscut    600  left  3 Shelf (600 x 300)           7b (511 x 300), leftover
  8  3b     rip         140  top   8a (720 x 140)                8b (720 x 111), leftover
  9  8a     crosscut    564  left  60 cm drawer (564 x 140)      9b (153 x 140), leftover

Part              Size       Left  Top  Grain
Back 6mm -        720 x 560     0    0  not marked
Door 2 no handle  700 x 400     0  563  along 700
3 Shelf           600 x 300   723    0  not marked
3 Shelf           600 x 300  1326    0  not marked
60 cm drawer      564 x 140     0  966  along 564

Leftover  Size        Left   Top
5b        1717 x 917   723   303
7b        511 x 300   1929     0
8b        720 x 111      0  1109
9b        153 x 140    567   966
4b        17 x 400     703   563

Area           sq mm
parts      1,122,160
leftovers  1,835,929
sawdust       18,711
sheet      2,976,800

== Whole job ==

Sheets: 1. Offcuts: 0.

Area           sq mm
parts      1,122,160
leftovers  1,835,929
sawdust       18,711
wood       2,976,800

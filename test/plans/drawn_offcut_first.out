== Offcut on line 4 ==

Sheet 1210 x 720, blade 3. Sizes are in mm, across x down.

Cut  Take   Saw       Fence  From  At the fence       Beyond the blade
  1  sheet  rip         400  top   1a (1210 x 400)    1b (1210 x 317)
  2  1a     crosscut    700  left  Back (700 x 400)   2b (507 x 400)
  3  2b     rip         350  top   3a (507 x 350)     3b (507 x 47), leftover
  4  3a     crosscut    500  left  Base (500 x 350)   4b (4 x 350), leftover
  5  1b     crosscut    600  left  5a (600 x 317)     5b (607 x 317)
  6  5a     rip         300  top   Shelf (600 x 300)  6b (600 x 14), leftover
  7  5b     rip         300  top   7a (607 x 300)     7b (607 x 14), leftover
  8  7a     crosscut    600  left  Shelf (600 x 300)  8b (4 x 300), leftover

Part   Size       Left  Top  Grain
Back   700 x 400     0    0  not marked
Base   500 x 350   703    0  not marked
Shelf  600 x 300     0  403  not marked
Shelf  600 x 300   603  403  not marked

Leftover  Size      Left  Top
3b        507 x 47   703  353
7b        607 x 14   603  706
6b        600 x 14     0  706
4b        4 x 350   1206    0
8b        4 x 300   1206  403

Area         sq mm
parts      815,000
leftovers   43,327
sawdust     12,873
sheet      871,200

== Offcut on line 3 ==

Sheet 620 x 320, blade 3. Sizes are in mm, across x down.

Cut  Take   Saw       Fence  From  At the fence       Beyond the blade
  1  sheet  rip         300  top   1a (620 x 300)     1b (620 x 17), leftover
  2  1a     crosscut    600  left  Shelf (600 x 300)  2b (17 x 300), leftover

Part   Size       Left  Top  Grain
Shelf  600 x 300     0    0  not marked

Leftover  Size      Left  Top
1b        620 x 17     0  303
2b        17 x 300   603    0

Area         sq mm
parts      180,000
leftovers   15,640
sawdust      2,760
sheet      198,400

== Sheet 1 ==

Sheet 2440 x 1220, grain left to right, blade 3. Sizes are in mm, across x down.

Cut  Take   Saw       Fence  From  At the fence       Beyond the blade
  1  sheet  crosscut    600  left  1a (600 x 1220)    1b (1837 x 1220), leftover
  2  1a     rip         300  top   Shelf (600 x 300)  2b (600 x 917), leftover

Part   Size       Left  Top  Grain
Shelf  600 x 300     0    0  not marked

Leftover  Size         Left  Top
1b        1837 x 1220   603    0
2b        600 x 917       0  303

Area           sq mm
parts        180,000
leftovers  2,791,340
sawdust        5,460
sheet      2,976,800

== Whole job ==

Sheets: 1. Offcuts: 2.

Area           sq mm
parts      1,175,000
leftovers  2,850,307
sawdust       21,093
wood       4,046,400

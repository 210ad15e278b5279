== Sheet 1 ==

Sheet 2440 x 1220, grain left to right, blade 3. Sizes are in mm, across x down.

Cut  Take   Saw       Fence  From  At the fence        Beyond the blade
  1  sheet  crosscut   1200  left  1a (1200 x 1220)    1b (1237 x 1220)
  2  1a     rip         608  top   Panel (1200 x 608)  2b (1200 x 609)
  3  2b     rip         608  top   Panel (1200 x 608)  nothing: 1 mm shaved off
  4  1b     rip         608  top   4a (1237 x 608)     4b (1237 x 609)
  5  4a     crosscut   1200  left  Panel (1200 x 608)  5b (34 x 608), leftover
  6  4b     crosscut   1200  left  6a (1200 x 609)     6b (34 x 609), leftover
  7  6a     rip         608  top   Panel (1200 x 608)  nothing: 1 mm shaved off

Part   Size        Left  Top  Grain
Panel  1200 x 608     0    0  along 1200
Panel  1200 x 608     0  611  along 1200
Panel  1200 x 608  1203    0  along 1200
Panel  1200 x 608  1203  611  along 1200

Leftover  Size      Left  Top
6b        34 x 609  2406  611
5b        34 x 608  2406    0

Area           sq mm
parts      2,918,400
leftovers     41,378
sawdust       17,022
sheet      2,976,800

== Sheet 2 ==

Sheet 2440 x 1220, grain left to right, blade 3. Sizes are in mm, across x down.

Cut  Take   Saw       Fence  From  At the fence        Beyond the blade
  1  sheet  crosscut   1200  left  1a (1200 x 1220)    1b (1237 x 1220), leftover
  2  1a     rip         608  top   Panel (1200 x 608)  2b (1200 x 609), leftover

Part   Size        Left  Top  Grain
Panel  1200 x 608     0    0  along 1200

Leftover  Size         Left  Top
1b        1237 x 1220  1203    0
2b        1200 x 609      0  611

Area           sq mm
parts        729,600
leftovers  2,239,940
sawdust        7,260
sheet      2,976,800

== Whole job ==

Sheets: 2. Offcuts: 0.

Area           sq mm
parts      3,648,000
leftovers  2,281,318
sawdust       24,282
wood       5,953,600

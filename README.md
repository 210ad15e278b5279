# sawcuts

sawcuts is a command for furniture makers who cut plywood on a panel saw, where every cut has to go all
the way across the piece. You sketch in a text file roughly how your parts lie on a sheet. It prints
the cuts in order, with each fence setting and the pieces that are left over, allowing for the blade's
width and the grain. If it finds no way to cut the sketch, it shows you the parts at fault.

## A first plan

The file examples/cabinet.txt is this sketch. It gives the sheet's size and the blade's width, and has
a box for each part. All lengths are whole millimeters, and `<->` shows which way the grain runs.

    sheet 2440 x 1220 <->
    blade 3

    +----------------+----------------+------------------+-----+
    | Left side      | Right side     | Top              |     |
    | 720 x 560      | 720 x 560      | 800 x 560        |     |
    | <->            | <->            | <->              |     |
    +----------------+-+--------------+--+------------+--+     |
    | Shelf            | Drawer front    | Back       |        |
    | 764 x 540        | 760 x 180 <->   | 600 x 540  |        |
    | <->              +-----------------+            |        |
    |                  | Rail 760 x 100  |            |        |
    +------------------+-----------------+------------+--------+

With Stet installed, run these commands in this folder to build the program and plan the cabinet:

    stet build -o tmp/sawcuts
    tmp/sawcuts examples/cabinet.txt

The second command prints this plan:

    Sheet 2440 x 1220, grain left to right, blade 3. Sizes are in mm, across x down.

    Cut  Take   Saw       Fence  From  At the fence              Beyond the blade
      1  sheet  rip        1103  top   1a (2440 x 1103)          1b (2440 x 114), leftover
      2  1a     crosscut   2246  left  2a (2246 x 1103)          2b (191 x 1103), leftover
      3  2a     rip         560  top   3a (2246 x 560)           3b (2246 x 540)
      4  3b     crosscut    764  left  Shelf (764 x 540)         4b (1479 x 540)
      5  4b     crosscut    760  left  5a (760 x 540)            5b (716 x 540)
      6  5b     crosscut    600  left  Back (600 x 540)          6b (113 x 540), leftover
      7  3a     crosscut    720  left  Left side (720 x 560)     7b (1523 x 560)
      8  7b     crosscut    720  left  Right side (720 x 560)    Top (800 x 560)
      9  5a     rip         180  top   Drawer front (760 x 180)  9b (760 x 357)
     10  9b     rip         100  top   Rail (760 x 100)          10b (760 x 254), leftover

    Part          Size       Left  Top  Grain
    Left side     720 x 560     0    0  along 720
    Right side    720 x 560   723    0  along 720
    Top           800 x 560  1446    0  along 800
    Shelf         764 x 540     0  563  along 764
    Drawer front  760 x 180   767  563  along 760
    Back          600 x 540  1530  563  not marked
    Rail          760 x 100   767  746  not marked

    Leftover  Size        Left   Top
    1b        2440 x 114     0  1106
    2b        191 x 1103  2249     0
    10b       760 x 254    767   849
    6b        113 x 540   2133   563

    Area           sq mm
    parts      2,203,760
    leftovers    742,893
    sawdust       30,147
    sheet      2,976,800

For each cut, take the piece that's named under Take, put the edge that's named under From against the
fence, and set the fence that far from the near side of the blade. Cut 1 makes the pieces 1a and 1b,
cut 2 makes 2a and 2b, and so on. Keep track of each piece's top left corner. Left and Top say where
that corner was on the sheet.

**Before you saw, check the plan's list of parts against what you meant.** Some labels can be misread,
as [Limits](#limits) explains.

With no file, the command reads standard input. It exits with 0 for a plan, 1 if the sketch can't be
sawn, 2 if it can't be read, and 3 if output was lost.

## When a sketch can't be sawn

Four of the parts in examples/pinwheel.txt lock one another in, so
`tmp/sawcuts examples/pinwheel.txt` prints this in place of a plan:

    These parts interlock, so no straight cut can separate them. Move one of them.
      North (700 x 400)
      East (400 x 700)
      West (400 x 700)
      South (700 x 400)

    +----------------+-----------+--------------------------+
    | North 700x400 #| East #####| Tabletop                 |
    |################| 400x700 ##| 1200 x 1100              |
    +----------+-----+###########|                          |
    | West ####|     |###########|                          |
    | 400x700 #+-----+-----------+                          |
    |##########| South 700x400 ##|                          |
    |##########|#################|                          |
    +----------+-----------------+--------------------------+

Parts that are drawn against the grain, and a row that's too long for the sheet, are shown in the
same way. A box that has no room for hatching is outlined with `#`.

## Writing a sketch

- `sheet` gives the sheet's size and grain, and `blade` the width of a cut. A line that begins with `#`
  is a comment.
- Each box is one part. Draw it with `+ - |` or with box-drawing characters, roughly to scale. Boxes
  may share lines or stand apart. Empty space is waste. Draw the sheet's outline too, so that the
  boxes' shapes can be checked against their labels.
- A label has a size, across x down, and may have a name and a grain mark, on any lines of its box.
- `<->` marks grain that runs from left to right, and `^v` from top to bottom. A marked part is never
  turned. An unmarked one may be, if its box is drawn the other way round from its size.

## Listed parts and offcuts

Parts whose place doesn't matter can be listed instead of drawn, and you can list offcuts that you'd
like to use up. A sketch may have any number of these two lines:

    need 4 Shelf 764 x 300 <->
    have 900 x 600 ^v

- `need` has a count from 1 to 999, and then a label as in a box, which must have a name. `<->` puts
  the grain along the first number, and `^v` along the second. With a `need` line, no part has to be
  drawn.
- A lone `x` or `×` straight after the count is dropped, so `need 2 x Shelf` is `need 2 Shelf`. A
  capital, as in `X brace`, is part of the name. `need 2 x 3 Shelf` lists two parts named `3 Shelf`.
- A comment needs a line of its own. So a `need` line is refused if it has a `#` after its size,
  unless a digit follows at once, as in `Door #2`.
- `have` is one offcut, written as the sheet is.

### Where the drawn parts go

The drawn parts are planned or refused on the sheet first, just as they are with neither line. Their
block is the smallest rectangle around them all in that plan. If an offcut holds the whole block,
even exactly, the first such offcut in the file takes the sheet's place. The parts keep their sizes
and positions, and are taken apart along the same lines.

- The offcut lies as written if that holds the block, and otherwise gets a quarter turn. Its title is
  then `== Offcut on line 3, turned ==`, and its plan gives its size and grain as it lies.
- If any drawn part is marked, an offcut only holds the block with its grain along the marks. So one
  may be turned for its grain alone, and one with no grain mark is passed over.

### Where the listed parts go

The listed parts are placed next, one copy at a time, largest area first, with ties in file order.

1. A copy goes on the first board with room for it: the one with the drawn parts, then the other
   offcuts in file order, then as many new sheets as it takes.
2. It takes the leftover of least area that holds it. Ties go to the topmost, then the leftmost.
3. It's cut from that leftover's top left corner, in the order that leaves the larger piece.

A marked part is laid with its mark along the board's grain, and never comes from an offcut with no
grain mark. An unmarked one is turned only if it doesn't fit the chosen leftover as written. If any
copy fits nowhere, the command names each such line's part, prints no plan, and exits with 1.

Each board that's used gets its own plan, under a title such as `== Sheet 1 ==` or
`== Offcut on line 3 ==`. The listed parts' cuts follow the drawn parts', and keep the last fence
setting whenever a piece at hand allows it. Last comes `== Whole job ==`, which counts the boards
and sums their areas. With no `need` line, there are only titles and totals if the drawn parts are on
an offcut.

## Checks on the grain

A size that's written the wrong way round can put the grain along the wrong side, so sizes are
checked against the drawing. Shapes are measured from line to line, and on screen a row is as tall as
two columns. A shape only counts as wide or tall if its sides differ by more than 5 to 4.

**The sheet.** `sheet 1220 x 2440 <->` has its grain along 1220. A sheet like that, with its grain
along its shorter side, is refused with exit code 2 if a drawn or listed part is marked and the whole
drawing is longer along the sheet's arrow than across it. Write the size as across x down, or if it's
right, draw the sheet's outline to that shape. The numbers are never swapped for you.

The sheet is taken as written if no part is marked, if nothing is drawn, if it or the drawing is
nearly square, or if its grain is along its longer side as written, whatever the drawing's shape.

**A marked part** is refused, with exit code 1, if its label is wide and its box is tall on screen.
People draw tall parts in squat boxes to save lines, so a tall label in a wide box is only refused if
the box is also wide as a share of the drawing, which stands for the sheet. Otherwise it's cut as
labeled, as is a part whose label or box is nearly square.

**Bars.** Three or more `|` side by side, outside a comment, are refused with exit code 2. Two are the
walls of two boxes.

## Limits

**Some labels are misread with no warning.** Names aren't quoted, so a bare number, or any word that
isn't known, is part of the name.

- `2 Sides` is one part, and `Side 1 200 x 560` is 200 wide.
- `Shelf (in.) 30 x 12` and `30 x 12 <-> in.` are cut in millimeters.
- `800 minus 36 x 560` is cut 36 wide, `400 + 400 - 500 x 560` is cut 500 wide, and `720 by 560 x 18`
  is cut 560 x 18.
- Thickness is only part of a name, so `18 mm Side` and `6 mm Back` share a sheet.
  `need 6 mm back 700 x 500` cuts six.
- A box with a size is a part, even if it's named `offcut`.

**Some harmless labels are refused.** `Side 720 x 560 in oak` is taken to have another unit, and
`Cabinet 900 - 720 x 560` and `Drawer 60 cm - 560 x 400` are taken for sums.

**Some drawings are misread.** In a box of box-drawing characters, a `+` on a label's first or last
line is taken for a wall. A box that's drawn with `#` is all comment, so its part isn't cut.

**Not every mistake in the grain is caught.**

- `V` and `vertical` are names and not grain marks. They leave the part unmarked, so it may be turned.
- Lines that pass for walls do the same. In a box of one line, those are `| | |`, the box-drawing
  `│││`, bars with a zero-width character between them, and a `---` that touches a wall.
- With no outline, the drawing is just your boxes, so a tall stack of them under
  `sheet 1220 x 2440 <->` gets no warning.
- An offcut's size and grain are never checked.

**A plan needn't use the fewest sheets.**

- The order of an unmarked size can cost a sheet. On sheets of 2440 x 1220, three listed parts of
  `1220 x 800` take two, and three of `800 x 1220` take one.
- An offcut is never held back for a listed part that only it could hold. If the drawn parts or other
  listed ones take that offcut first and leave no room, the job is refused.

**A part from beyond the blade is only as exact as the blade's width.** The cabinet's Top is one. If
your blade's width isn't a whole number, round it up, so that such a part comes out large and can be
trimmed.

**A large, tight sketch is slow.** Thousands of parts take under a second if simple strips fit. A
tight sheet needs a full search, which takes about 0.1 s for a grid of 100 parts, 5 s for 400, and
over a minute for 900. Boxes that are scattered so that none are in line are slower: 2 s for 40, and
45 s for 60. A list of 200,000 parts takes about 0.5 s, and a million take 9 s and 900 MB. 100,000
on one sheet take 3 s.

## What's proved, and what's only tested

The compiler proves that the program keeps these promises for any sketch, as it was read. No cut passes
through a part, no part is turned against its marked grain, and every cut uses up the blade's width.
The areas of the parts, the leftovers and the sawdust add up to the sheet exactly. The lists below
give all that's proved.

**Reading the sketch is only tested.** That includes finding and measuring its boxes, and reading each
size, count and grain mark. The proofs start from what was read, so check the plan's list of parts
against what you meant. They cover the runs that finish, and don't rule out a crash.

Below, a board is a sheet or an offcut, and "wide" and "tall" mean by more than 5 to 4.

**Every board's plan**
- Each cut goes from edge to edge of the board, or of a whole piece that an earlier cut left.
- No cut passes through a part. No two pieces overlap, and all of them are on the board.
- Each drawn part is cut out exactly once, whichever way the search finds the plan.
- Each part has the size on its label, and the board's grain runs the way that the part is marked.
- No marked part whose box is tall on screen is cut wide.
- The two pieces from a cut are exactly the blade's width apart. A cut leaves just one piece only if
  there's no more than the blade's width of wood beyond the fence setting.
- The areas of the parts, the leftovers and the sawdust add up to the board exactly, and no wood is
  counted under the wrong heading.

**Drawn parts on an offcut**
- They're on the first offcut that holds their block with every mark along its grain, or on the sheet
  if there's none. The offcut is turned only if it has to be, and its grain turns with it.
- Each has the same size, Left and Top as it would have on the sheet. It's only tested that the cuts
  between them follow the same lines.
- No offcut is used twice. Offcuts are told apart by their line numbers.

**Listed parts**
- You get exactly as many of each as you asked for.
- Placing them doesn't move the drawn parts, whose cuts come first, unchanged.
- The boards are the one with the drawn parts, if any, then each other offcut at most once, then new
  sheets, all with their own size and grain and your blade. Sheets are numbered from 1.
- No listed part could have come, with its grain right, from a leftover of an earlier board, or from
  an earlier offcut that's left unused.

The drawn parts are arranged before an offcut is chosen or a listed part is placed. It's only tested
that `need` and `have` lines make no difference to that first step.

**The printed plan**
- The command prints the plan's heading and tables and nothing else, or else exits with 3.
- With a list, or drawn parts on an offcut, each board that has a part is printed under its title, in
  order. The whole job's areas come last, and are the sums of the boards'.
- There's a row for each cut, in order. It takes the sheet or a piece that an earlier row named, and
  never a finished part. Its edge and fence setting put the blade where the plan has it. It says
  truly whether it's a rip, what size each piece is, and whether the far one is a leftover.
- Each part and each leftover is listed once, with its size and position, and a part with its grain.
  Each area is under its own heading.

That proof stops at the tables' cells. A library lines them up, which is only tested, as is the
order of the parts and the leftovers, the sentence that stands in for an empty table, and the whole
job's title and count of boards.

**Every refusal**
- A sketch gets no plan if it has `|||` outside a comment, or fails the check on the sheet under
  "Checks on the grain". Offcuts get no such check. The exit code for these two is only tested.
- Any other sketch that can be read gets a plan, or a refusal and exit code 1, unless output is lost.
- If any drawn parts are marked across the sheet's grain, the sketch is refused for exactly those.
- A marked part is always refused if its label is wide and its box is tall on screen, or if its label
  is tall and its box is wide both on screen and as a share of the drawing. Those are exactly the
  parts whose grain is said to be in doubt.
- A group that interlocks has four or more of your parts, and no straight line through the sketch
  separates their boxes. If they only interlock "at their true sizes", the same holds of a drawing of
  them at those sizes, in which they fit on the sheet and don't overlap.
- The parts in a row that's too long are drawn one after another, though perhaps only corner to
  corner. With the cuts between them, they add up to the length that's given, which is more than the
  sheet has. They're also too long in that direction with each size as its label is written.
- A part that's said to have no room is a listed one that a new sheet can't hold with its grain
  right. It's only tested that just the lines that ran out are named, once each and in order.
- The boxes that are highlighted are those of the drawn parts that the refusal is about. Each gets at
  least one `#`, and nothing outside them changes.

**It isn't proved that refused parts would fit no other way, or that they're the ones to change.** An
unmarked part that's clearly drawn the other way round from its label is counted as turned, though
it's listed as labeled. If that would blame a row that fits as labeled, the refusal takes every size
as written instead. It's only tested that no other refusal does.

These proofs cover a refusal's reason, its parts and where the `#` marks go. Writing that out, with
the wording and the list of names, is only tested.

**Checked on every run:** a refusal "at their true sizes" has at least one group to show.

**Also only tested:** keeping the sketch's arrangement, and finding a plan whenever some order of cuts
along its lines fits. Two tests draw random sketches, on sheets of many sizes with either grain or
none. They follow the printed cuts on a pretend saw, and check every cell of the printed tables
against the wood that it leaves, first on the sheet and then on an offcut. Another draws good layouts
with every edge up to two columns or a row off, and checks that they're only refused if their boxes
interlock.

For listed parts, the order of placing, the choice of leftover, when an unmarked part is turned and
the order of cuts are only tested, on random jobs against a slow model of the rules above.

## Changing the program

src/main.stet runs four steps. sketch.stet reads the job, planner.stet plans the drawn parts,
stock.stet places the listed ones, and report.stet writes the plan. A module's tests are beside it.
Those in src/command/ run the whole command, and compare its plans with the files in test/plans/.
NOTES.md has the rules that must always hold, and the finer ones that this page leaves out.

A change has to pass `stet prove --thorough` and `stet test --thorough --scripts`.

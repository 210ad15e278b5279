# Reviews

## 2027-01-09, at 94e5873

Three bugs were found, and the program wasn't changed. Each input below follows these two lines,
unless it has its own `sheet` line:

    sheet 2440 x 1220 <->
    blade 3

### Bugs, worst first

**1. A length that's written as a sum of three terms is cut at its last term.**

    need 2 Shelf 800 - 18 - 18 x 560

- Right: exit code 2, as for `800 - 36 x 560`. This is a cabinet's width less its two sides, so the
  maker means 764. NOTES.md says that a sum is refused, and only excepts a dash after a smaller number.
- Seen: exit code 0, and a plan for two parts of 18 x 560 that are named `Shelf 800 - 18 -`. In a box
  of one line, the part is also turned, to 560 x 18. `700 + 20 - 36 x 560` and `764.5 - 36 x 560` are
  both cut 36 wide.

**2. A refusal blames parts that fit, and leaves out the one that doesn't.**

    +--------------+--------------+--------------+--------------+
    |Door 600 x 900|Door 600 x 900|Door 600 x 900|Door 600 x 900|
    +--------------+--------------+--------------+--------------+
    |Top 2500 x 300                                             |
    +-----------------------------------------------------------+
    |                                                           |
    |                                                           |
    |                                                           |
    +-----------------------------------------------------------+

- Right: Top is named and highlighted, since it needs 2500 mm of 2440. Rule 8 in NOTES.md says that
  the highlighted parts are those at fault. The doors aren't: with `Top 2400 x 300` and no other
  change there's a plan, with all four in a row.
- Seen: exit code 1, and "With 3 cuts of 3 mm, these parts need 3609 mm across, but the sheet has
  2440", over four lines of `Door (600 x 900)`. The doors are highlighted, and Top isn't. No change
  to the doors can mend the sketch. Without the empty strip at the bottom, Top is rightly blamed.
- NOTES.md does say that a refusal is for the first try, which explains the 3609. It doesn't say that
  the wrong parts can be blamed, and here that line and rule 8 can't both hold.

**3. A size that's marked `in.`, with its full stop, is cut in millimeters.**

    need 2 Shelf (in.) 30 x 12
    need 2 Shelf 30 x 12 <-> in.

- Right: exit code 2 for either line, as for `(in)`, `<-> in` and `30 x 12 in.`. NOTES.md says that
  `in` and the like are units if they're alone in brackets, or all that follows the size but for the
  grain mark.
- Seen: exit code 0, and a plan for parts of 30 x 12 mm. The first label does the same in a box.

### Known gaps that could hurt, for the owner to decide

README.md or NOTES.md names each of these, so none is counted as a bug. Each was tried.

- **A sheet that's written short side first can spoil the grain of a whole list.**
  `sheet 1220 x 2440 <->` with just `need 2 Side 720 x 560 <->` gets a plan with the grain along 1220,
  and no warning. So does a tall stack of boxes with no outline.
- **Grain that's marked some other way is ignored, and the part is turned.** In a box of one line,
  `Side 300 x 700` followed by `│││`, `| | |` or `V` is cut 700 x 300. The bars don't even show in
  its name. `need 1 Side 300 x 2000 horizontal` is cut with the grain along 2000.
- **A tall, marked label in a wide box can pass.** `Side 560 x 720 <->`, in a box of 20 columns by
  5 rows within an outline of 80 by 8, is cut with the grain along 560.
- **A bare number or an unknown word joins the name, even if it's part of the size.**
  `Side 1 200 x 560` is 200 wide, `Shelf 800 minus 36 x 560` is 36 wide, `Side 720 by 560 x 18` is
  560 x 18, and `2 Sides` is one part. NOTES.md says, with no exception, that a sum or a third
  dimension is refused.
- **Waste with a size is cut as a part.** So `waste 1100 x 300` is kept from the listed parts.
- **An offcut isn't held back.** With `have 3000 x 400` and `need 1 Rail 2900 x 380`, a drawn
  `Door 500 x 400` takes the offcut and the job is refused. The ticket settles it that way.
- **An offcut with no grain mark is passed over** for a marked, drawn part, and a new sheet is opened.
  That departs from the ticket, and is the open question in NOTES.md.
- **Scattered boxes are slow.** Sixty with none in line took 54 s. Nothing is printed meanwhile.

NOTES.md also says that a pinwheel is refused "however slightly it's drawn as one". One whose parts
are all 500 x 500 is cut as a grid, which a test intends, so that line says too much.

### What was tried, with nothing else found

- About 10,000 random sketches of sawable layouts, drawn far from scale, some with their sizes
  disturbed. Those with a plan were run again with random offcuts, at and around an exact fit, and
  listed parts. A separate checker followed the printed cuts, and checked sizes, grain, counts, areas,
  the choice and turn of the offcut, and that the parts lie and are separated as on the sheet. No
  undisturbed layout was said not to fit, and nothing panicked.
- About 130 labels with units, sums, counts, lines, arrows and names that resemble them.
- The cabinet example cut short at every character, a sketch given twice, a box inside another, the
  program's output as its input, a link, a folder, an empty file, a BOM, CRLF and wide characters.
- The largest lengths, 20,000 boxes in a row or a column (0.2 s), 20,000 `need` lines (2 s), 200,000
  copies (1 s), tight rows of up to 192 parts (under 0.1 s) and a tight grid of 400 (6 s).

## 2027-01-09, a second review, at bf79492

This looked where the review above didn't, at the same code. Four more bugs were found, and the
program wasn't changed. Each input follows the same two lines as above.

### Bugs, worst first

**1. A size of three dimensions, whose first isn't in mm, is cut as its width by its thickness.**

    need 1 Top 2.4m x 600mm x 18mm

- Right: exit code 2, as for `2400 x 600 x 18` and `2.4m x 600mm`. Timber merchants write sizes this
  way. NOTES.md says that a third dimension is refused, and so is another unit, and this has both.
  Unlike `720 by 560 x 18` above, it has no unknown word.
- Seen: exit code 0, and a plan for a strip of 600 x 18 that's named `Top 2.4m x`. A box does the
  same, and so do `240cm x 600 x 18`, `8ft x 600 x 18`, `48" x 600 x 18` and `720mm * 560mm x 18mm`.
  `Side 720 <-> x 560 x 18` is cut 560 x 18, with the grain along 560.

**2. A count that's written `2 No` is missed if a grain mark or a bracket follows it.**

    +-------------------------+
    | Side 2 No 720 x 560 <-> |
    +-------------------------+

- Right: exit code 2, and "a box is one part, so draw a box for each copy". That's the answer without
  the `<->`, or with the count at the end, and NOTES.md says that a label with a quantity is refused.
  A grain mark doesn't change how many are wanted.
- Seen: exit code 0, and a plan for one part, named `Side 2 No`. So the maker is a side short.
  `Side (2 No) 720 x 560` is one part too, though `(2 No.)` and `(2)` are refused. So is
  `Side {2} 720 x 560`.

**3. A `+` in a label is taken for a wall if the box is drawn with box-drawing characters.**

    ┌───────────┐
    │ Top + lip │
    │ 720 x 560 │
    └───────────┘

- Right: a plan for `Top + lip`, as there is when the box is drawn with `+ - |`, or has a blank line
  above the name. README.md allows either kind of box, and a label on any of its lines.
- Seen: exit code 2, and "its box isn't a rectangle, so look for a gap, a crooked line or a stray |".
  It has none of those. In a box of one line, `Top + lip 720 x 560` gets `"Top": there's no size`.
  There it can also get a plan: `Door 500 x 400 + 20 x 2` is cut as two parts, where a box of
  `+ - |` refuses it for its two sizes.

**4. A part slides past its neighbor though the sketch's own lines fit.**

    +----------------+---------------------------------+
    | Side           |                                 |
    | 1100 x 800 <-> |                                 |
    +----------------+----------------+----------------+
    |                | Shelf          | Door           |
    |                | 1250 x 400 <-> | 1100 x 500 <-> |
    +----------------+----------------+----------------+

- Right: Door stays to the right of Shelf. Crosscut along the line between them, and then rip Side
  from Shelf. That takes 2353 x 1203, which fits. NOTES.md says that the sketch's own lines are
  followed if they fit, and that parts slide past each other only otherwise.
- Seen: Door is at Left 1103 and Top 0, partly above Shelf, which is at Left 0 and Top 803. About
  1,200 of the random sketches below were moved like this.
- The plan can be sawn, and spoils nothing unless the parts were placed for the wood's figure or its
  flaws. So the owner may prefer to change that line of NOTES.md.

### More known gaps that could hurt, for the owner to decide

README.md or NOTES.md names each of these, or allows it, so none is counted as a bug. Each was tried.

- **Parts of different thicknesses come from one sheet, with no warning.** A measure is allowed in a
  name, so `need 2 18 mm Side 720 x 560` and `need 1 6 mm Back 700 x 500` share Sheet 1.
- **If the count is forgotten, a thickness stands in for it.** `need 6 mm back 700 x 500` cuts six
  parts named `back`, and the `mm` is dropped.
- **The order of an unmarked size can cost a sheet.** `need 3 Panel 1220 x 800` takes two sheets, and
  `need 3 Panel 800 x 1220` takes one.
- **A row that only meets corner to corner can hide a small mend.** With `A 1240 x 900` at the top
  right and `B 1200 x 600` at the bottom left, the parts are said to need 1503 mm down, of 1220.
  Taking 3 mm off A's width gives a plan, but the refusal doesn't mention the width.
- **A comment can swallow a part.** A box that's drawn with `#` is all comment, though refusals
  outline boxes that way. So is a `need` line that only a lone CR or U+2028 parts from a comment.
- **A remark after `#` on a `need` line is part of the label.** `need 2 Door 400 x 700 # kitchen -> left`
  is marked, and is cut with the grain along 400.

A comment line between two rows of a box is safely refused, but the message is confusing: the label
"isn't inside a closed box (a comment begins with #)".

### What was tried, with nothing else found

- About 19,000 random sketches of up to 24 boxes, with holes and pinwheels, on sheets at and just
  under an exact fit. A separate search tried every order of cuts along their lines. None that fits
  was refused, none that a straight cut can take apart was said to interlock in the sketch, no part
  was lost, and nothing panicked.
- About 2,900 of those again, in box-drawing characters and indented, with the same answers.
- About 12,000 slips of one character or one line in the cabinet example, with a `need` and a `have`
  line. A part came or went only where its own line was removed, doubled or made a comment.
- About 80 more labels and `need` lines, and the 23 given cases, for their output and exit code.
- A full disk, closed input and output, a pipe named as the file, odd file names, UTF-16, an empty
  environment and wrong arguments.
- Up to 120 tight boxes, as grids, as brickwork and standing apart in ragged rows, 200 nested strips,
  and 5,000 offcuts with 8,000 listed parts. Each took about 0.1 s or less.

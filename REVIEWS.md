# Reviews

## 2027-01-09, at 94e5873

Three bugs were found, and the program wasn't changed. Each input below follows these two lines,
unless it has its own `sheet` line:

    sheet 2440 x 1220 <->
    blade 3

### Bugs, worst first

**1. A length that's written as a sum of three terms is cut at its last term.**

    need 2 Shelf 800 - 18 - 18 x 560

- Right: exit code 2, as for `800 - 36 x 560`. This is a cabinet's width less its two sides, so the
  maker means 764. NOTES.md says that a sum is refused, and only excepts a dash after a smaller number.
- Seen: exit code 0, and a plan for two parts of 18 x 560 that are named `Shelf 800 - 18 -`. In a box
  of one line, the part is also turned, to 560 x 18. `700 + 20 - 36 x 560` and `764.5 - 36 x 560` are
  both cut 36 wide.

**2. A refusal blames parts that fit, and leaves out the one that doesn't.**

    +--------------+--------------+--------------+--------------+
    |Door 600 x 900|Door 600 x 900|Door 600 x 900|Door 600 x 900|
    +--------------+--------------+--------------+--------------+
    |Top 2500 x 300                                             |
    +-----------------------------------------------------------+
    |                                                           |
    |                                                           |
    |                                                           |
    +-----------------------------------------------------------+

- Right: Top is named and highlighted, since it needs 2500 mm of 2440. Rule 8 in NOTES.md says that
  the highlighted parts are those at fault. The doors aren't: with `Top 2400 x 300` and no other
  change there's a plan, with all four in a row.
- Seen: exit code 1, and "With 3 cuts of 3 mm, these parts need 3609 mm across, but the sheet has
  2440", over four lines of `Door (600 x 900)`. The doors are highlighted, and Top isn't. No change
  to the doors can mend the sketch. Without the empty strip at the bottom, Top is rightly blamed.
- NOTES.md does say that a refusal is for the first try, which explains the 3609. It doesn't say that
  the wrong parts can be blamed, and here that line and rule 8 can't both hold.

**3. A size that's marked `in.`, with its full stop, is cut in millimeters.**

    need 2 Shelf (in.) 30 x 12
    need 2 Shelf 30 x 12 <-> in.

- Right: exit code 2 for either line, as for `(in)`, `<-> in` and `30 x 12 in.`. NOTES.md says that
  `in` and the like are units if they're alone in brackets, or all that follows the size but for the
  grain mark.
- Seen: exit code 0, and a plan for parts of 30 x 12 mm. The first label does the same in a box.

### Known gaps that could hurt, for the owner to decide

README.md or NOTES.md names each of these, so none is counted as a bug. Each was tried.

- **A sheet that's written short side first can spoil the grain of a whole list.**
  `sheet 1220 x 2440 <->` with just `need 2 Side 720 x 560 <->` gets a plan with the grain along 1220,
  and no warning. So does a tall stack of boxes with no outline.
- **Grain that's marked some other way is ignored, and the part is turned.** In a box of one line,
  `Side 300 x 700` followed by `│││`, `| | |` or `V` is cut 700 x 300. The bars don't even show in
  its name. `need 1 Side 300 x 2000 horizontal` is cut with the grain along 2000.
- **A tall, marked label in a wide box can pass.** `Side 560 x 720 <->`, in a box of 20 columns by
  5 rows within an outline of 80 by 8, is cut with the grain along 560.
- **A bare number or an unknown word joins the name, even if it's part of the size.**
  `Side 1 200 x 560` is 200 wide, `Shelf 800 minus 36 x 560` is 36 wide, `Side 720 by 560 x 18` is
  560 x 18, and `2 Sides` is one part. NOTES.md says, with no exception, that a sum or a third
  dimension is refused.
- **Waste with a size is cut as a part.** So `waste 1100 x 300` is kept from the listed parts.
- **An offcut isn't held back.** With `have 3000 x 400` and `need 1 Rail 2900 x 380`, a drawn
  `Door 500 x 400` takes the offcut and the job is refused. The ticket settles it that way.
- **An offcut with no grain mark is passed over** for a marked, drawn part, and a new sheet is opened.
  That departs from the ticket, and is the open question in NOTES.md.
- **Scattered boxes are slow.** Sixty with none in line took 54 s. Nothing is printed meanwhile.

NOTES.md also says that a pinwheel is refused "however slightly it's drawn as one". One whose parts
are all 500 x 500 is cut as a grid, which a test intends, so that line says too much.

### What was tried, with nothing else found

- About 10,000 random sketches of sawable layouts, drawn far from scale, some with their sizes
  disturbed. Those with a plan were run again with random offcuts, at and around an exact fit, and
  listed parts. A separate checker followed the printed cuts, and checked sizes, grain, counts, areas,
  the choice and turn of the offcut, and that the parts lie and are separated as on the sheet. No
  undisturbed layout was said not to fit, and nothing panicked.
- About 130 labels with units, sums, counts, lines, arrows and names that resemble them.
- The cabinet example cut short at every character, a sketch given twice, a box inside another, the
  program's output as its input, a link, a folder, an empty file, a BOM, CRLF and wide characters.
- The largest lengths, 20,000 boxes in a row or a column (0.2 s), 20,000 `need` lines (2 s), 200,000
  copies (1 s), tight rows of up to 192 parts (under 0.1 s) and a tight grid of 400 (6 s).

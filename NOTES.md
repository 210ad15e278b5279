# Notes

## Rules that must always hold
A board is a sheet or an offcut, and these rules hold on every one.

1. Every cut goes straight from edge to edge of one piece that I have at that moment.
2. No cut passes through a part that I want.
3. No part is turned against its marked grain.
4. Every cut uses up the blade's width.
5. The areas of the parts, the leftovers and the sawdust add up to the board exactly.
6. If I follow the printed cuts, I get the parts and the leftovers that are listed.
7. I get each drawn part once, and exactly as many of each listed part as I asked for, all at the
   sizes on their labels.
8. Each drawn part has the same size, Left and Top on an offcut as it would have on the sheet. Listing
   parts never changes where the drawn parts lie, or the cuts that free them.
9. No listed part could have come, with its grain right, from a leftover of an earlier board, or from
   an earlier offcut that's left unused. An offcut with the drawn parts is the earliest board.
10. No offcut is used twice.
11. The reason for a refusal is true, and the parts that are highlighted are those at fault. Parts are
    only said to interlock if no straight cut separates them, and only said to be too long for the
    sheet if they're too long at the sizes on their labels.
12. I never get a plan if the grain is in doubt in any of these ways:
    - A part is marked, whether it's drawn or listed, and the sheet's grain is along its shorter side
      as it's written but along the longer side of the drawing on screen, each by more than 5 to 4.
    - A marked part's label is wide and its box is tall on screen, each by more than 5 to 4.
    - Three or more `|` are side by side outside a comment.
13. A grain mark never changes whether a label has a count.

## Other rules

### Reading a sketch
- Any writing that isn't a setting, a `need` or `have` line, a comment or a label in a closed
  rectangle is an error. Waste may be marked `waste`, `scrap`, `spare`, `offcut` or `leftover`.
- Tabs are refused outside comments, since their width is unknown. Wide characters take two columns.
- A length is from 1 to 1,000,000,000 mm, which keeps a board's areas within 64 bits.
- `kerf` means `blade`. `->`, `↔`, `↕` and the like are grain marks too, as is a lone `^` or `v`.
- If a part has a grain mark, the sheet needs one, even if the part is listed and a marked offcut would
  hold it. There's no default for that, or for the blade.
- `need` and `have` lines may stand anywhere. They take up no row of the drawing, so they can't change
  its shape. A listed label with a piece of a box's wall in it, such as `|`, is refused.
- An empty outline is a drawing, and the sheet is checked against it. A lone straight line isn't one.
- A drawn part with no name is called `Part N`, by its place in reading order. Names may repeat.

### Labels that are refused
README.md lists the known exceptions, under "Limits".

- A label with a quantity is refused: a number beside `x`, `*` or `@`, alone in brackets, before a
  word such as `off`, `no.` or `pieces`, or after `cut`, `make` or `need`, and any use of `qty`,
  `pcs` or `pair`. The number may be a word, up to `twelve`, and a dash in between makes no
  difference. Braces count as brackets.
- `2 No` is a quantity unless a word or a number follows it before the size does, as in
  `Door 2 no handle`.
- A label with a third dimension, a fraction or another unit is refused. A measure in the name, as in
  `60 cm drawer`, is allowed, but not straight after the size, or straight before it unless it's in
  mm. `in`, `m` and the like count as units if they're alone in brackets, straight after the size, or
  all that follows it but for the grain mark.
- A measure that's joined to the front of the size by `x` or `*` is a third dimension, in any unit,
  and even with a grain mark in between. After a word, as in `Side X`, the sign is part of the name.
- A sum is refused, such as `700 + 20` or `800 - 36`. So is a number that's plainly in two pieces:
  `1 050`, or any with a thin or no-break space in it. A dash before the size is part of the name only
  if no term before it is larger than the length after it, as in `Shelf 2 - 720 x 560`.
- The terms are the numbers that signs join to that dash, and not others in the name. Each counts in
  its own unit, so `80 cm - 36` is a sum. `1,200` and `1.200` are thousands, unless they have a unit
  other than mm.
- An unknown arrow is refused. Any symbol outside ASCII counts as an arrow, apart from currency signs
  and `° № ± ⌀ ™ ® © ´`.
- A label with no arrow is refused if it has the word "grain", or a line of signs such as `~~~` or
  `- - -`. A line is one sign twice or any three in a row, apart from `# * + ! ? . , ; ' "` and
  brackets.

### Arranging the drawn parts
- Gaps in the sketch close up: parts go to the top left, and nothing is trimmed from those two edges.
- Drawn parts slide but aren't rearranged, so parts that would fit if they were drawn another way can
  be refused.
- The sketch's own lines are tried first, with rips before crosscuts where they cross. A part may slide
  past its neighbor, along a line that's only straight at their true sizes, even though the sketch's
  own lines fit.
- Boxes that are drawn as a pinwheel are cut if a line between them is straight at their true sizes.
  Otherwise they're refused, however slightly they interlock, even if the sheet has room.
- If nothing else fits, a line may be drawn a little off: it may cross two columns or one row at the
  edge of a box, up to a quarter of the box. This never frees boxes that interlock.
- At first, an unmarked part is turned only if its label is wide and its box tall, or the reverse, each
  by more than 5 to 4. The box has to be so both on screen and as a share of the sheet.
- If that doesn't fit, every size is tried as it's written, and then with every unmarked part lying
  the way that its box does, however slightly. The list of parts says which were turned. Boxes that
  interlock on the first try get no others, which could hide a pinwheel by turning its parts.

### Cutting
- The blade may hang over an edge, as it does to get 598 mm from 600 with a 3 mm blade. Only the wood
  that was there counts as sawdust.
- A rip runs along the grain, or along the longer side of a sheet with no grain mark.
- Waste around the drawn parts is trimmed in the order that leaves the larger piece, and their cuts
  with the same fence setting are made together where they can be. The plan needn't have the fewest
  cuts or the best leftovers.
- A fence setting is its number, from either edge. The drawn parts' last one carries over to the listed
  parts' cuts, and none carries over to another board.
- A part whose name could be a piece's, such as `2a` or `sheet`, is called `Part 2a` in the plan.
- With no drawn part, the offcuts come before any sheet, even if an empty outline is drawn.
- Listed parts on a turned offcut go by its size and grain as it lies.

### Which refusal is given
- A sheet whose drawing contradicts its size is reported after any other mistake that stops the sketch
  from being read, and before any reason that it can't be sawn.
- If no try fits, the refusal is for the first. But if that names a row that isn't too long as its
  labels are written, the refusal is for the try with every size as written.
- A row is measured only in the direction that its refusal names. So `300 x 2500` in a wide box fits
  across as it's labeled, and is said to need 2500 mm down.
- If the drawn parts are refused, only that is reported, and not listed parts that have no room.
- When a copy fits nowhere, the copies before it keep their wood while the other lines are tried.

# Notes

## Open questions
- **What is a sketch?** The spec names no format. Here it's a text file with boxes drawn in
  characters, as README.md shows. Photos and drawing programs' files aren't read.
- **May the blade hang over an edge?** The spec says that every cut uses up the blade's width. To
  get 598 mm from a piece of 600 mm with a 3 mm blade, there are only 2 mm to use up. Saws do that
  every day, so the cut is allowed, and only the wood that was there counts as sawdust.
- **Should a part that's drawn across the grain be turned for the user?** That would change the
  arrangement, so the sketch is refused and the part is highlighted.

## Rules that must always hold
1. Every cut goes straight from edge to edge of one piece that I have at that moment.
2. No cut passes through a part that I want.
3. No part is turned against its marked grain.
4. Every cut uses up the blade's width.
5. The areas of the parts, the leftovers and the sawdust add up to the sheet exactly.
6. I get every part that I drew, once, at the size on its label.
7. I'm only told that parts interlock if no straight cut separates them.

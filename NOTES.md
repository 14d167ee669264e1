# Notes

## Open questions
- **What is a junction?** SPEC.md doesn't say. Here it's a place where three or more corridors that
  carry routes meet. A bend isn't one, and nor is a station where a route merely ends.
- **Exactly equal widths, or exactly concentric bends?** On a pixel grid a diagonal can't have both,
  since its pitch would have to be √2 times a whole number. Equal widths win: a diagonal's widths and
  gaps are whole pixels along a row. So right-angle bends are exactly concentric, while in a bend of
  45 or 135 degrees the centers drift by up to half a pixel from one ribbon to the next.

## Rules that must always hold
1. Ribbons in a straight corridor have exactly equal widths and gaps, and none hides another.
2. Routes change order only at junctions.
3. A station's symbol marks every route that stops there, and none that merely passes through.
4. I can follow a route from end to end: its ribbon has no breaks, and at a junction it touches
   another only where the two have to cross.
5. Ribbons that go around a bend side by side are concentric.
6. The same map always gives the same picture, and a map with a mistake gives the line's number and
   no picture.

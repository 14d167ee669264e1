# Notes

## Open questions
None.

## Rules that must always hold
1. Ribbons in a straight corridor have exactly equal widths and gaps, and none hides another.
2. Routes change order only at junctions.
3. A station's symbol marks every route that stops there, and none that merely passes through.
4. I can follow a route from end to end: its ribbon has no breaks, and at a junction it touches
   another only where the two have to cross.
5. Ribbons that go around a bend side by side are concentric.
6. The same map, or the same comparison, always gives the same pictures, and a map with a mistake gives
   the line's number and no picture.
7. Every station's name is drawn whole, with its words in order, and touches nothing.
8. The order of the widths never changes which pictures fit and are saved.
9. At one width, each position of the grid falls on the same pixel in all of a comparison's pictures,
   whatever the order of the proposals.
10. Every change in a route's ground or stops is reported, and a map that's only written differently
    has none.
11. Dashes lie on just the ground that lost all its routes.
12. In every picture, an order line's routes lie in its order, in each corridor that it covers.
13. A map without order lines pays nothing for them: it keeps its pixels and its speed.
14. Every branch gets its straightest turn.
15. Where two ribbons cross, one of them is whole, and the other goes beneath it.
16. Some of every neck can be seen, and it covers no route that passes through.
17. Every name is at least twice as far from any other station's marks as from the nearest of its own,
    measured from its letters.

## Other rules
- A junction is a place where three or more corridors that carry routes meet. A bend isn't one, and nor
  is a station where a route merely ends.
- Two routes only have to keep their sides for as long as they run together. If one ends, or leaves a gap,
  order lines may put them the other way round where they meet again, even with no junction in between.
- On diagonals, equal widths win over exact concentricity, since a pixel grid can't have both. So
  right-angle bends are exactly concentric, while in a bend of 45 or 135 degrees the centers drift by up
  to half a pixel from one ribbon to the next, which adds up across a bundle.
- A branch whose line stops just at its fork gets the straightest turn, whichever other lines end there,
  and in a tie the corridor that a route line uses first. A line that ends along another, which goes on
  through that place, just follows it.
- A route that stops at a station on any visit is marked on all of them.
- The time to order the routes may grow with the cube of how many share one junction.
- The count of crossings covers junctions. It leaves out bridges, which no order could avoid. Crossing a
  route at its fork counts once for each branch, and the order of the route lines can change the count.
- At a junction, a ribbon may run along beneath the one that it crosses for some way.
- A route has one ribbon in a corridor, even if it comes back the same way or has branches there.
- A route's lines are joined at any place that both reach, even where their ribbons only cross, or
  turn away without touching. A map's warnings of routes in pieces come after the one about the font, even
  if it's too large to draw.
- A corridor that no route uses isn't drawn, and nor is a station where none stops. A station with no
  name is labeled with its id.
- A gap is about a third of a ribbon's width. Along a straight line of corridors, a bundle may be up
  to three lanes off center, so that its ribbons can go straight on.
- One scale serves the whole map, so its most crowded spot or its most awkward name decides the size.
- A name keeps about three pixels farther from other stations than rule 17 asks, so that blurred edges
  can't break it. A long name that runs along a street may have to end before the next station, even if
  the map is then too large.
- A wrapped name's lines are evenly spaced. They're flush with the edge that faces the station, or are
  centered if the name is straight above or below it. It keeps at least a capital's height away from
  other names and stations, even if the map has to grow for that.
- A name's words are split at plain spaces and tabs, like the rest of the file, so a no-break space keeps
  two together. Every space that's written counts toward whether a name is over 16 characters.
- A station's marks stand just outside any curves or crossings at its place. If they're on several
  corridors, necks join them, and a neck goes beneath a ribbon that passes through, and shows in the
  gaps. If the shortest neck would follow one ribbon all the way, it joins other ends of the marks, or
  else runs beside that ribbon. Marks in one row across a street need no neck.
- A ribbon that ends where it doesn't stop has a round end, a little short of the place, if its route
  has no other corridor there.
- Each straight run of withdrawn ground begins and ends with a dash, however the base divides it, so the
  length of the dashes varies a little. They're half a ribbon wide, rounded up to whole pixels. They go
  beneath everything else, with a white edge beside each ribbon, and don't show in a bend's gaps either.
- A comparison's frame holds its dashes too. If a name has no room, the shared scale grows by about a
  twelfth at a time, until every map's names fit at once.
- If a comparison's base fails, the highest exit code among the maps wins, and warnings are left out.
- The font has ASCII and most accented Latin letters. Any other character is drawn as a box, or left
  off if it's an accent, with a warning. Accents above one letter are stacked. A cedilla or a comma
  under a small g is drawn above it, as a turned comma.
- A coordinate has to fit in 32 bits. A picture with a side of over 1,000,000 pixels is refused, since
  most programs couldn't open it.
- A picture that can't be saved doesn't stop a map's other widths. A map's errors are printed after its
  pictures' lines and its changes, in the order of the widths, and a folder that can't be made is
  reported once for it. A proposal's changes are printed even if none of its pictures is saved.
- A picture replaces any file of its name. Two maps whose pictures would share a name are refused
  before anything is drawn. Otherwise a map that fails doesn't stop the rest, any old picture of it
  stays, and the highest exit code wins.
- Several maps are drawn at once, so their pictures may appear in any order. A map's lines are printed
  together, once it and all the maps named before it are done. A comparison reads all its maps, and
  finds the frame for every width, before it saves or prints anything.
- Ctrl-C or a closed pipe stops the whole run, within 5 s, and keeps the pictures that are finished. A
  crash or a second Ctrl-C can leave a hidden file, which goes when that picture is next saved.

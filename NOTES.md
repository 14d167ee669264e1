# Notes

## Open questions
None.

## Rules that must always hold
1. Ribbons in a straight corridor have exactly equal widths and gaps, and none hides another.
2. Routes change order only at junctions.
3. A station's symbol marks every route that stops there, and none that merely passes through.
4. A route can be followed from end to end. Its ribbon has no breaks, and at a junction it touches
   another only where the two have to cross. There, one of them is whole, and the other goes beneath it.
5. Ribbons that go around a bend side by side are concentric, as far as rule 1 allows on a grid of pixels.
   A right-angle bend is exact. In one of 45 or 135 degrees, the centers drift by up to half a pixel from
   one ribbon to the next, which adds up across a bundle.
6. Every branch that has to be joined to its route gets its straightest turn, whichever other lines end
   at that fork. A tie goes to the corridor that a route line uses first. A line that ends along another,
   which goes on through that place, just follows it.
7. Necks join a station's marks if they aren't in one row. Some of every neck can be seen, and it covers
   no route that passes through: it goes beneath such a ribbon, and shows in the gaps. If the shortest
   neck would follow one ribbon all the way, it joins other ends of the marks, or else runs beside it.
8. Every station's name is drawn whole, with its words in order, and touches nothing.
9. A name can't be taken for another station's. Its letters are at least twice as far from any other
   station's marks as from the nearest of its own, with about three pixels to spare for blurred edges. A
   wrapped name also keeps at least a capital's height away from other names and stations. The map grows
   if it has to.
10. In every picture, an order line's routes lie in its order, in each corridor that it covers.
11. The same map, or the same comparison, always gives the same pictures, and a map with a mistake gives
    the line's number and no picture.
12. The order of the widths never changes which pictures fit and are saved.
13. At one width, each position of the grid falls on the same pixel in all of a comparison's pictures,
    whatever the order of the proposals.
14. Every change in a route's ground or stops is reported, and a map that's only written differently
    has none.
15. Dashes lie on just the ground that lost all its routes.

## Other rules

### Routes and stations
- Two routes only have to keep their sides for as long as they run together. If one ends, or leaves a gap,
  order lines may put them the other way round where they meet again, even with no junction in between.
- The count of crossings covers junctions. It leaves out bridges, which no order could avoid.
- A route has one ribbon in a corridor, even if it comes back the same way or has branches there.
- A corridor that no route uses isn't drawn, and nor is a station where none stops.
- A gap is about a third of a ribbon's width. Along a straight line of corridors, a bundle may be up
  to three lanes off center, so that its ribbons can go straight on.
- A route that stops at a station on any visit is marked on all of them.
- A station's marks stand just outside any curves or crossings at its place.
- A ribbon that ends where it doesn't stop has a round end, a little short of the place, if its route
  has no other corridor there.
- A coordinate has to fit in 32 bits.

### Text
- A station with no name is labeled with its id.
- A wrapped name's lines are evenly spaced. They're flush with the edge that faces the station, or are
  centered if the name is straight above or below it.
- A name's words are split at plain spaces and tabs, like the rest of the file, so a no-break space keeps
  two together. Every space that's written counts toward whether a name is over 16 characters.
- The font has ASCII and most accented Latin letters. Any other character is drawn as a box, or left
  off if it's an accent, with a warning. Accents above one letter are stacked. A cedilla or a comma
  under a small g is drawn above it, as a turned comma.

### Comparisons
- Each straight run of withdrawn ground begins and ends with a dash, however the base divides it, so the
  length of the dashes varies a little. They're half a ribbon wide, rounded up to whole pixels. They go
  beneath everything else, with a white edge beside each ribbon, and don't show in a bend's gaps either.
- A comparison's frame holds its dashes too. If a name has no room, the shared scale grows by about a
  twelfth at a time, until every map's names fit at once.
- If a comparison's base fails, warnings are left out.
- A comparison reads all its maps, and finds the frame for every width, before it saves or prints anything.

### Files and messages
- A picture replaces any file of its name. Two maps whose pictures would share a name are refused
  before anything is drawn.
- Several maps are drawn at once, so their pictures may appear in any order. A map's lines are printed
  together, once it and all the maps named before it are done.
- A map's warnings of routes in pieces come after the one about the font, even if it's too large to draw.
- A map's errors are printed after its pictures' lines and its changes, in the order of the widths, and a
  folder that can't be made is reported once for it. A proposal's changes are printed even if none of its
  pictures is saved.
- Ctrl-C or a closed pipe stops the whole run, within 5 s, and keeps the pictures that are finished. A
  crash or a second Ctrl-C can leave a hidden file, which goes when that picture is next saved.

# Reviews

## 2027-01-08, at f3615af

### What I tried
All with the built program:
- 26,000 random maps with order lines, rings and gaps. For the 23,000 that were accepted, I read the lanes
  back from the pixels. Every line was obeyed, and no routes swapped away from a junction. Adding lines
  for an order that it had chosen was never refused and never cost a crossing, even on 60-route cities.
- 42,000 random comparisons, out to the limits of the coordinates, against my own list of changes. In
  some more, I reversed the proposals and added a title, and compared the pixels.
- A map cut off at every byte, 6,000 with a word replaced, CR LF, odd spaces, accents and odd file names.
- Pipes, links, a picture given as a map, a full standard output, and six runs saving one picture at once.
- 1,000 routes with 199 order lines, on a street and on a ring, a route in 10,000 pieces, a name of 20,000
  words, and a comparison at width 1,000. Each took about a second or less.

Nothing panicked. I found one bug.

### Bug: a second branch at a fork takes the first one's turn, and can cut the route in two

    station w 0 1
    station e 2 1
    station n 1 0
    station f 2 2
    point p 1 1
    corridor w e
    corridor n p f
    route 1 #e4002b w p
    route 1 #e4002b e p n
    route 1 #e4002b f p

Run `tmp/main fork.map --spacing 14`, and look at fork-8.png.

**The right answer** is one connected ribbon, in which `w p` goes straight on to e. README.md says that a
line that just ends on its own route "is joined to it by the straightest turn". NOTES.md says so too, and
its rule 4 says that a route's ribbon has no breaks.

**The program** draws two curves that don't touch, w to f and e to n, with no warning, and exits with 0.
There's no way from w to e. That way is drawn without the last line, and also in the mirror image of the
whole map, with each x replaced by 2 - x. With n at `1 2` and `e p n` as the first route line, the two
curves cross, but w still doesn't go straight on to e.

### For the owner to decide
I saw each of these. The documents allow them, but they could mislead or hinder a planner.
1. **Should a route that's drawn in two parts get a warning?** At a crossroads whose middle is the point
   p, `route 1 #e4002b w p n` and `route 1 #e4002b e p s` are two curves that don't touch. They count as
   joined, since both reach p.
2. **Should crossing a route at its fork count once?** Route 1 comes from the west, and forks to the east
   and southeast. Route 2 turns there from northwest to southwest. The picture has one crossing, over
   the trunk, but it prints `2 crossings`, one for each branch.
3. **Should removing one route make a mistake of order lines for others?** Add `order westgate market M1 12`
   and `order market opera 12 M1` to the example, and it's drawn. A proposal that only drops Ring is
   refused, since Market is no longer a junction, and its changes aren't printed. The message names
   neither Market nor the earlier line. This belongs to the open question in NOTES.md.
4. **Are the counts of crossings good enough to rank proposals by?** Just shuffling the route lines changed
   the count on 42 of 4,700 maps of six routes or fewer, as from 1 to 2. Also, where a route leaves a gap
   in a street, a map had 1 crossing alone, and 0 once an order line was added.
5. **Should `--compare today/city.map plan/city.map` work?** It's refused, since the pictures would share a
   name.
6. **Should a proposal that fails lose its old picture?** It stays beside the new ones, in the old frame.
7. **Should wholly hidden dashes get a warning?** A proposal that took a street from two routes to six, and
   withdrew the street beside it, showed no dash at all. That the scale doesn't grow is already settled.
8. **Is 8 s too long to refuse a huge map?** Two grids of 19,600 stations, 2,000,000 steps apart, take that
   long. At 10,000 steps apart they're drawn in 0.6 s.

## 2027-01-08, at f6bf675

### What I tried
The review above went through order lines, comparisons and files. So I looked at how junctions, symbols
and names are drawn, all with the built program:
- Each of the 35,931 ways for two, three or four routes to go through one point, and 8,000 random
  stations of up to eight routes. I searched the pixels for breaks, for ribbons that touch, and for
  ribbons that are hidden.
- 5,000 stations on long streets with side streets. Every route that stops was marked. Redrawn with the
  marks in one row, none touched a route that passes through.
- 3,000 random cities of up to 60 routes, at widths from 2 to 60. One core and four gave the same files.
- Every letter of the font, drawn at 262 widths and looked at in three. By eye, I also checked four
  corridors that bridge at one spot, loops, names on parallel streets, and a comparison's dashes.
- Odd options and names of folders, 500 routes on a small grid, 300 loops, 600 routes at one station,
  160,000 bridges, and 150 routes along 2,000 stations. Each took under a second.

Nothing panicked. I found two more bugs. The one above is still there, since no code has changed.

### Bug: a station's neck can be wholly hidden, so that it looks like two stations

    station hub 0 0 Central
    station w -1 0 West
    station e 1 0 East
    station n 0 -1 North
    station s 0 1 South
    corridor w e
    corridor n s
    route 1 #e4002b w hub e
    route 2 #0072ce w hub
    route 3 #00965e hub e
    route X #f2a900 n s

Run `tmp/main neck.map -w 16 --spacing 14`, and look at neck-16.png.

**The right answer** has a neck that can be seen between Central's two marks. NOTES.md says that if a
station's marks are on several corridors, "necks join them, and a neck goes beneath a ribbon that passes
through, and shows in the gaps". README.md lists that as tested.

**The program** draws a mark on each side of X, and no neck shows. The name is beside the east mark. So
route 2 seems to end at a nameless station, one stop short of Central, and never to meet route 3. It's the
same at widths 8, 32 and 100. The neck is missing for 16 of the 24 orders of the four route lines.

### Bug: at a crossing, the ribbon on top can be cut through by the one beneath it

    point p 0 0
    station w -1 0
    station e 1 0
    station n 0 -1
    station s 0 1
    station nw -1 -1
    station sw -1 1
    corridor w e
    corridor n s
    corridor nw p sw
    route 1 #e4002b w e
    route 2 #0072ce n s
    route 3 #f2a900 nw p sw

Run `tmp/main cut.map -w 8 -w 32`, and look at where red meets yellow.

**The right answer** has one of those two ribbons whole, and the other beneath it. SPEC.md asks for clean
crossings, and rule 4 in NOTES.md says that a ribbon has no breaks.

**The program** breaks both. Red goes over yellow, but a white slit with a sliver of yellow also goes right
across red. In cut-32.png, row 316 is white from x = 334 to 341, with red on both sides. Red is cut at
every width from 4 to 64. Of the 4,060 ways for three routes to go through a point, 32 had such a slit at
width 16, and so did 550 of the 31,465 ways for four. With the four routes `e p se`, `e p s`, `se p n` and
`nw p ne`, the third seems to end against the fourth, and takes a bite out of it.

### For the owner to decide
I saw each of these. The documents allow them, but they could mislead a reader of the map.
1. **May a ribbon run along beneath another at a junction?** Route 1 is `n p se`, route 2 is `ne p s`, and
   six more are `ne p se`. There's one crossing, but route 2 turns into route 1's lane, and is out of sight
   for 12 ribbon widths. Without the six, it's 2.
2. **Should a name of one line keep away from other stations, as a wrapped one does?** On four parallel
   streets, a name filled the space between two stations, 4 pixels from its own and 7 from the other. It
   could be read as either's.
3. **Should marks in one row be joined?** Where passing routes lie between two that stop, each gets its own
   dot, with no neck, and just one has the name. Westgate is like that in the example.
4. **Is f0 the right limit for pale colors?** `#ffffe0` and `#efefef` are accepted with no warning, and are
   hard to see on the white paper. README.md's "No route is too pale to see" means only that limit.

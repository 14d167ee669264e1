# Reviews

## 2027-01-08, at f3615af

### What I tried
All with the built program:
- 26,000 random maps with order lines, rings and gaps. For the 23,000 that were accepted, I read the lanes
  back from the pixels. Every line was obeyed, and no routes swapped away from a junction. Adding lines
  for an order that it had chosen was never refused and never cost a crossing, even on 60-route cities.
- 42,000 random comparisons, out to the limits of the coordinates, against my own list of changes. In
  some more, I reversed the proposals and added a title, and compared the pixels.
- A map cut off at every byte, 6,000 with a word replaced, CR LF, odd spaces, accents and odd file names.
- Pipes, links, a picture given as a map, a full standard output, and six runs saving one picture at once.
- 1,000 routes with 199 order lines, on a street and on a ring, a route in 10,000 pieces, a name of 20,000
  words, and a comparison at width 1,000. Each took about a second or less.

Nothing panicked. I found one bug.

### Bug: a second branch at a fork takes the first one's turn, and can cut the route in two

    station w 0 1
    station e 2 1
    station n 1 0
    station f 2 2
    point p 1 1
    corridor w e
    corridor n p f
    route 1 #e4002b w p
    route 1 #e4002b e p n
    route 1 #e4002b f p

Run `tmp/main fork.map --spacing 14`, and look at fork-8.png.

**The right answer** is one connected ribbon, in which `w p` goes straight on to e. README.md says that a
line that just ends on its own route "is joined to it by the straightest turn". NOTES.md says so too, and
its rule 4 says that a route's ribbon has no breaks.

**The program** draws two curves that don't touch, w to f and e to n, with no warning, and exits with 0.
There's no way from w to e. That way is drawn without the last line, and also in the mirror image of the
whole map, with each x replaced by 2 - x. With n at `1 2` and `e p n` as the first route line, the two
curves cross, but w still doesn't go straight on to e.

### For the owner to decide
I saw each of these. The documents allow them, but they could mislead or hinder a planner.
1. **Should a route that's drawn in two parts get a warning?** At a crossroads whose middle is the point
   p, `route 1 #e4002b w p n` and `route 1 #e4002b e p s` are two curves that don't touch. They count as
   joined, since both reach p.
2. **Should crossing a route at its fork count once?** Route 1 comes from the west, and forks to the east
   and southeast. Route 2 turns there from northwest to southwest. The picture has one crossing, over
   the trunk, but it prints `2 crossings`, one for each branch.
3. **Should removing one route make a mistake of order lines for others?** Add `order westgate market M1 12`
   and `order market opera 12 M1` to the example, and it's drawn. A proposal that only drops Ring is
   refused, since Market is no longer a junction, and its changes aren't printed. The message names
   neither Market nor the earlier line. This belongs to the open question in NOTES.md.
4. **Are the counts of crossings good enough to rank proposals by?** Just shuffling the route lines changed
   the count on 42 of 4,700 maps of six routes or fewer, as from 1 to 2. Also, where a route leaves a gap
   in a street, a map had 1 crossing alone, and 0 once an order line was added.
5. **Should `--compare today/city.map plan/city.map` work?** It's refused, since the pictures would share a
   name.
6. **Should a proposal that fails lose its old picture?** It stays beside the new ones, in the old frame.
7. **Should wholly hidden dashes get a warning?** A proposal that took a street from two routes to six, and
   withdrew the street beside it, showed no dash at all. That the scale doesn't grow is already settled.
8. **Is 8 s too long to refuse a huge map?** Two grids of 19,600 stations, 2,000,000 steps apart, take that
   long. At 10,000 steps apart they're drawn in 0.6 s.

# ribbons

`ribbons` is a command that draws bus and metro maps, for planners who want to compare many proposals.
Where six routes share an avenue, drawing each along the street would leave only the last one visible. So
it draws them side by side, as evenly spaced colored ribbons. You describe the stations, streets and routes
in a text file. It orders the routes to reduce crossings, chooses a scale at which everything fits, and
saves a PNG file at each size that you ask for.

## Running it

From this folder, build the command and draw the example city at three sizes:

    stet build -o tmp/ribbons
    tmp/ribbons examples/riverton.map -w 4 -w 8 -w 16 -o tmp/maps

It saves the pictures in tmp/maps, and prints a line for each. You can name several maps at once.

    riverton-4.png: 728 x 517, 22 crossings
    riverton-8.png: 1534 x 1075, 22 crossings
    riverton-16.png: 2892 x 2038, 22 crossings

To compare proposals with today's network, add `--compare` and name today's map first:

    tmp/ribbons --compare examples/harbor.map examples/beach.map -o tmp/maps

The pictures then line up, a dashed line shows where service is withdrawn, and the changes are printed:

    harbor-8.png: 451 x 232, 0 crossings
    beach-8.png: 451 x 232, 0 crossings
    examples/beach.map: route 1 rerouted
    examples/beach.map: route 1 gains stops: beach
    examples/beach.map: route 1 loses stops: pier
    examples/beach.map: route X removed
    examples/beach.map: stations opened: beach
    examples/beach.map: stations closed: pier

| Option | What it does |
|-|-|
| `-w PIXELS` | Sets a ribbon's width, from 2 to 1,000, and everything else follows. The default is 8. Repeat it for several sizes. |
| `-o FOLDER` | Says where the pictures go. The default is the current folder. |
| `--spacing N` | Makes a step of the grid at least N ribbons wide. |
| `--no-text` | Leaves out the names, the title and the key. |
| `--compare` | Takes the first map as the base, and the rest as proposals. It needs at least two. |

It exits with 1 if a map has a mistake or is too large, 2 for a wrong option or a map that can't be
read, 3 if a picture can't be saved, and 101 if its printed lines can't be written. A map or a width that
fails gets its own message and doesn't stop the others, and the highest code wins.

## What's in a picture

- A **place** is a station, or a point where streets bend or meet.
- A **corridor** is a straight piece of street or track from one place to the next.
- A **junction** is a place where three or more corridors that carry routes meet. A bend isn't one, and nor
  is a station where a route merely ends.
- A **ribbon** is a route's colored line, and its **lane** is its position across a corridor.
- A station's **symbol** has a white **mark** across the ribbons that stop there. It can take several
  marks, and a narrow line that joins two of them is a **neck**.

## Writing a map

This is examples/harbor.map:

    # Comments have a line to themselves.
    title Harbor Lines
    station mill   0 0 Old Mill
    station market 2 0 Market
    point   corner 4 0
    station pier   6 2 The Pier
    corridor mill corner pier
    route 1 #e4002b mill market corner pier
    route X #0072ce mill (market) corner pier

- `station ID X Y [NAME]` and `point ID X Y` are places on a schematic grid of whole numbers, where x
  grows to the east and y to the south. A name of more than 16 characters, not counting accents, wraps:
  each line takes as many whole words as fit in 16, and a longer word has a line to itself.
- `corridor PLACE PLACE...` joins each place to the next by a horizontal, vertical or diagonal line,
  along with any places that lie on that line. Corridors that cross where there's no place don't
  meet, and one is drawn as a bridge.
- `route NAME #RRGGBB PLACE PLACE...` follows corridors in a straight line from each place to the
  next. It stops at the stations that it lists, and passes through any that are left out or are in
  parentheses. To make a loop, end where it began. To add a branch, write another line with the same
  name and color, starting at least one place before the fork. A line that just starts or ends on its
  own route is joined to it by the straightest turn, except at a fork where the route stops. There it
  ends in a mark. A color whose red, green and blue are all f0 or more is a mistake, since it's too pale
  to see.
- `order PLACE PLACE ROUTE ROUTE...` sets the order of some ribbons on a street. See below.

Two of a route's lines are joined if they reach a common place, listed or not, or are both joined to a
third. A bridge joins nothing. A route that falls into several pieces is still drawn, with a warning on
standard error, such as `ribbons: city.map: warning: route 7 is in 2 pieces`.

## Setting the order on a street

    order mill corner X 1

This covers each corridor on the straight line between the two places, through any places on the way.
There, the listed routes lie in that order from left to right, looking from the first place toward the
second. So looking east, the first is the northernmost. Routes that it leaves out may go beside or between
them. A map may have many such lines, anywhere in the file. They're obeyed even if that costs crossings.
The rest of the order is still chosen to reduce those, and the printed count is the true one.

Order lines are checked after all the others, in the file's order. It's a mistake if:
- It lists fewer than two routes, or one route twice.
- A place or route is unknown.
- The places are the same, or no straight run of corridors joins them.
- A listed route doesn't use every corridor that the line covers.
- It covers a corridor that an earlier order line covers, in either direction.

Routes still change order only at junctions. So `order corner pier 1 X` can't follow the line above, since
`corner` is only a bend. Such a clash is checked last, and is a mistake in the first line that can't be
obeyed along with those before it. The message also names the earliest order line by which that one has
become impossible:

    ribbons: harbor.map:11: with line 10, this makes routes change order where there's no junction

## Comparing proposals

With `--compare`, the first map is the base, and each of the others is a proposal.

**One frame.** At each width, all the pictures have one size and scale, so you can flip between them or
overlay them. The scale is the largest that any map takes alone, and grows only if some name then has no
room. Titles start at one spot above all the maps, and keys at one spot below them all. Routes are ordered
as they'd be alone, with each map's own order lines.

**Withdrawn service.** A route's ground is the stretches of grid that it covers, in either direction,
however its lines and places divide them. Ground that some route covers in the base, and none in a
proposal, is a gray dashed line in that proposal, beneath the ribbons and clear of the names. Its key then
ends with `Withdrawn`. `--no-text` keeps the map's dashes. The scale doesn't grow for dashes, so on a tight
map, ribbons and symbols can hide them. `--spacing` brings them out.

**What changed.** A proposal's changes follow its pictures' lines, or else `no changes` does. A route can be
`removed`, `rerouted` or `added`, and can gain and lose stops. After the routes come the stations that are
`opened`, `closed` and `moved`.

Routes are matched by name, and the base's come first. One is rerouted if its ground differs. Stations are
matched by id, and are open if some route stops there. Ids come as the proposal declares them, or as the
base does for lost stops and closed stations. Colors, titles, stations' names and order lines aren't compared.

**Failures.** If the base can't be read or has a mistake, nothing is drawn or compared, though the
proposals' own mistakes are still reported. A proposal that can't be read or has a mistake is left out,
and so is one that's too large alone, from just that width. If the base or the shared frame is too large,
no map is drawn at that width, and each gets the message. The changes are still printed.

## Limits

- If a route has two ways through one point, they're drawn as written. There's no warning, even if they
  don't touch.
- Crossing a route at its fork counts once for each branch, and reordering the route lines can change the
  count.
- At a wide junction, a ribbon can run beneath the one that it crosses for a dozen ribbon widths.
- A station's marks have no neck between them if they're in one row across a corridor, and they share one
  name.
- One scale serves the whole map, so one crowded spot or one awkward name can enlarge all of it, even until
  it's refused. That happens when a side of the picture would be over 1,000,000 pixels.
- A map that fails leaves its old picture in place.
- Colors such as #ffffe0 are accepted, though they're hard to see.

## Speed

On four cores with AVX-512, 50 proposals of about 560 stations and 60 routes, each at widths 4, 8 and
16, take about 1 s and 31 MB. That's 150 pictures, 15 gigapixels and 470 MB of files, so a slow disk adds
to it. With only AVX2 it takes about a quarter longer. To time it:

    bench/city.py tmp/city
    time tmp/ribbons tmp/city/*.map -w 4 -w 8 -w 16 -o tmp/maps

With `--compare`, those take about 1.7 times the processor time, and 72 MB, since all the maps are held at
once. Dashes cost more to paint than straight ribbons, so with `--spacing 100` it's about twice the time.

The example takes under 5 ms. A city of 10,000 stations and 500 routes, at 2,500 megapixels, takes 0.7 s
and 72 MB. The time to order the routes grows with the cube of how many share one junction.

## What's proved

These hold at every width, for every map that's accepted. They're about the layout that a picture is drawn
from, and not about its pixels. Two jobs that they rely on are only tested:
- Reading the map: that a correct one is accepted, that its positions and colors are the ones written,
  and which corridors each route follows.
- Making the picture: that each shape is painted, where the layout has it and in the right layer, and
  that the PNG file has those pixels. Only the steps of painting that are named below are proved.

**Routes change order only at junctions.**
- Any two routes stay on the same sides of each other at a place with two corridors, even around a ring.
  A corridor has the same routes in the same lanes at both of its ends.
- The curves that join those lanes at a place are only tested.
- Where an order line lies on a ring with no junction, or on a street between junctions where some route
  has a gap, keeping sides is checked on every run instead.

**A symbol marks every route that stops, and none that passes through.**
- A route stops at a place just when the file declares it a station, and one of the route's lines lists
  it without parentheses. No station or route in the file is lost.
- A place has a symbol just when some route stops there. A route that stops has a mark on each of its
  ribbons that goes through the place or ends there. No mark spans the lane of a route that doesn't stop.
- Which of a route's ribbons are joined at a place is only tested. So are a mark's exact position and
  size, and the necks, which are the lines that join a station's marks.

**No route is white or nearly so.** Each route's red, green or blue is below f0.

**Ribbons in a straight corridor have equal widths and gaps.**
- A corridor's lanes all have one width and one gap, and never overlap. Between its ends, each ribbon's
  shape fills just its lane, in its route's color. Where those ends are is only tested.
- A pixel's color comes from 4 by 4 samples. Given such a shape, the painter finds all the samples in its
  lane, and none in a gap. Averaging them into pixels, and reusing a corridor's rows, are only tested.

**A position of the grid falls on the same pixel in all of a comparison's pictures.**
- A picture that's drawn in a frame has the frame's size, and its layout has each place on the pixel that
  the frame gives for that position.
- That a width's pictures all get one frame, and that it doesn't depend on the order of the proposals,
  are only tested.

**Every change in a route's ground or stops is found, and no other.**
- A route of the base is found to be removed just when the proposal has none of its name. Otherwise it's
  found to be rerouted just when some piece of the grid is under its corridors in one map and not the
  other. The stops that it gains or loses are just the ids where it stops in only one.
- Finding added routes, finding stations that opened, closed or moved, and printing the changes are only
  tested.

**Dashes lie on just the ground that lost all its routes.**
- The ground that a comparison keeps for a map's dashes is just what's under one of the base's corridors,
  and none of that map's. When a line is cut into dashes, none goes beyond its ends.
- That those corridors are just the ones in use is only tested, and so is scaling the ground to pixels.

**Some of the shortcuts that make painting fast are exact.**
- A circle with a radius of under 128 pixels gets exactly the right samples. For a radius of 262,144
  pixels and up, its width on each line is exact. The sizes in between, and placing any circle, are only
  tested.
- The samples that a shape covers in a pixel are counted exactly.
- When a row of up to 1,000,000 pixels is compressed, the length of a run's code never overflows.

## What's checked on every run

If one of these failed, the command would stop with an error, and not save that picture.

- The search for an order isn't proved. Its answer is checked, so that each of a corridor's routes gets
  just one lane, and no other route gets any.
- The lanes are checked to have each order line's routes in its order, in each corridor that it was found
  to cover. It's proved that every picture's layout has lanes that passed. Reading the line, which finds
  its corridors and which way it looks, is only tested.
- A new corridor never takes the place of another at either of its ends.
- Overflows and indexes are checked, where the compiler can't rule them out.

## What's only tested

- In the pixels of a straight corridor, in each direction, the ribbons are exact copies at equal
  distances. That's tried at four small widths, and at 1,000.
- On random networks: a ribbon has no breaks, at widths up to 9. At any width, none stops short of the
  rest of its route; ribbons at a place touch only if their order makes them cross; a symbol lies on each
  route that stops and touches no other; and every station's name is drawn and touches nothing. The
  crossings and symbols are also tried where 100 routes meet.
- Where two routes cross at a junction, one is wholly on top. That's tried for every way that three routes
  can go through a point, and on random networks at any width.
- Names wrap as a plain version does, and keep their words in order. Their lines touch nothing, not even
  each other, and line up toward their station. Other names and stations are kept away from them.
- A name's letters are at least twice as far from any other station's marks as from its own, at any width,
  and in a comparison at widths up to 5.
- Each line that just starts or ends on its own route gets its own straightest turn, whichever others end
  there.
- The pieces of a route are as many as joining its lines, two at a time, would leave.
- A neck that goes beneath the ribbons shows between them and covers none, at widths up to 16. At any
  width, some of every neck is seen, unless its marks are in one row.
- Ribbons that turn side by side are concentric, for each pair of directions and every width.
- The number of crossings is true, and on over 100 small networks it's the least possible, as it is at
  one junction of 1,000 routes. On a large network it may not be.
- On random networks, the lanes obey order lines as a plain version reads them, and the count of crossings
  is true. On over 800 small ones it's the least that obeys them, though even on a small one it may not be.
  The order is also read back from the pixels, with up to 400 routes.
- On 600 small rings and streets, order lines are refused as a clash just when no lanes could obey them,
  and the message names the right earlier line.
- The order of the routes, the scale and the names' positions are those that plain versions choose. A
  whole search is compared with up to 120 routes, and one step of it with 2,200. Names are compared up
  to the greatest width, on maps and with names that nearly fill the largest picture.
- The painter gives the same pixels as plain ones that try every sample, on random shapes and whole
  maps, and its files can be read by a plain reader and by zlib.
- The floats that hold whole numbers give exact answers at their limits: for a sample on the very edge
  of a line or a circle of any size, for a name's box that just touches something, and for the checksum
  of the widest and heaviest row.
- Pictures that are 1,000,000 pixels wide, or as tall, are read back whole. Of those that are nearly
  that large both ways, only small parts are compared.
- A grid of 40,000 stations, with one more that makes it too large, is refused in less than twice the
  processor time that the grid takes to draw, whichever way that station lies.
- On random plans, the printed changes are those that a plain version finds in the maps' text, and a map
  that's only written differently has none.
- A comparison's scale is the one that a plain version chooses, its frame is the smallest, and its titles
  and keys start at the same spots. Shuffling 50 proposals changes no file, and comparing them takes less
  than 2.25 times the processor time of drawing them alone.
- At widths up to 5, each step of withdrawn ground has a dash if there's room, and no other pixel
  changes. No dash shows on a ribbon or a symbol, or in a gap. At any width, no name touches one.
- Maps that are drawn at the same time are reported in order, and without `--compare` a map's files are
  the same as when it's drawn alone.
- In any order, each width saves and prints what it would alone, even if others are too large or can't
  be saved.
- A crash or a failing disk leaves nothing half-written under a picture's name. Ctrl-C, SIGTERM, SIGHUP
  and a closed pipe leave no unfinished file at all.

# ribbons

`ribbons` is a command that draws bus and metro maps, for planners who want to compare many proposals.
Where six routes share an avenue, drawing each along the street would leave only the last one visible. So
it draws them side by side, as evenly spaced colored ribbons. You describe the stations, streets and routes
in a text file. It orders the routes to reduce crossings, chooses a scale at which everything fits, and
saves a PNG file at each size that you ask for.

## Running it

From this folder, build the command and draw the example city at three sizes:

    stet build -o tmp/ribbons
    tmp/ribbons examples/riverton.map -w 4 -w 8 -w 16 -o tmp/maps

It saves the pictures in tmp/maps, and prints a line for each. You can name several maps at once.

    riverton-4.png: 728 x 517, 22 crossings
    riverton-8.png: 1534 x 1075, 22 crossings
    riverton-16.png: 2892 x 2038, 22 crossings

To compare proposals with today's network, add `--compare` and name today's map first:

    tmp/ribbons --compare examples/harbor.map examples/beach.map -o tmp/maps

The pictures then line up, a dashed line shows where service is withdrawn, and the changes are printed:

    harbor-8.png: 451 x 232, 0 crossings
    beach-8.png: 451 x 232, 0 crossings
    examples/beach.map: route 1 rerouted
    examples/beach.map: route 1 gains stops: beach
    examples/beach.map: route 1 loses stops: pier
    examples/beach.map: route X removed
    examples/beach.map: stations opened: beach
    examples/beach.map: stations closed: pier

| Option | What it does |
|-|-|
| `-w PIXELS` | Sets a ribbon's width, from 2 to 1,000, and everything else follows. The default is 8. Repeat it for several sizes. |
| `-o FOLDER` | Says where the pictures go. The default is the current folder. |
| `--spacing N` | Makes a step of the grid at least N ribbons wide. |
| `--no-text` | Leaves out the names, the title and the key. |
| `--compare` | Takes the first map as the base, and the rest as proposals. It needs at least two. |

It exits with 1 if a map has a mistake or is too large, 2 for a wrong option or a map that can't be
read, 3 if a picture can't be saved, and 101 if its printed lines can't be written. A map or a width that
fails gets its own message and doesn't stop the others, and the highest code wins.

## What's in a picture

- A **place** is a station, or a point where streets bend or meet.
- A **corridor** is a straight piece of street or track from one place to the next.
- A **junction** is a place where three or more corridors that carry routes meet. A bend isn't one, and nor
  is a station where a route merely ends.
- A **ribbon** is a route's colored line, and its **lane** is its position across a corridor.
- A station's **symbol** has a white **mark** across the ribbons that stop there. It can take several
  marks, and a narrow line that joins two of them is a **neck**.

## Writing a map

This is examples/harbor.map:

    # Comments have a line to themselves.
    title Harbor Lines
    station mill   0 0 Old Mill
    station market 2 0 Market
    point   corner 4 0
    station pier   6 2 The Pier
    corridor mill corner pier
    route 1 #e4002b mill market corner pier
    route X #0072ce mill (market) corner pier

- `station ID X Y [NAME]` and `point ID X Y` are places on a schematic grid of whole numbers, where x
  grows to the east and y to the south. A name of more than 16 characters, not counting accents, wraps:
  each line takes as many whole words as fit in 16, and a longer word has a line to itself.
- `corridor PLACE PLACE...` joins each place to the next by a horizontal, vertical or diagonal line,
  along with any places that lie on that line. Corridors that cross where there's no place don't
  meet, and one is drawn as a bridge.
- `route NAME #RRGGBB PLACE PLACE...` follows corridors in a straight line from each place to the
  next. It stops at the stations that it lists, and passes through any that are left out or are in
  parentheses. To make a loop, end where it began. To add a branch, write another line with the same
  name and color, starting at least one place before the fork. A line that just starts or ends on its
  own route is joined to it by the straightest turn, except at a fork where the route stops. There it
  ends in a mark. A color whose red, green and blue are all f0 or more is a mistake, since it's too pale
  to see.
- `order PLACE PLACE ROUTE ROUTE...` sets the order of some ribbons on a street. See below.

Two of a route's lines are joined if they reach a common place, listed or not, or are both joined to a
third. A bridge joins nothing. A route that falls into several pieces is still drawn, with a warning on
standard error, such as `ribbons: city.map: warning: route 7 is in 2 pieces`.

## Setting the order on a street

    order mill corner X 1

This covers each corridor on the straight line between the two places, through any places on the way.
There, the listed routes lie in that order from left to right, looking from the first place toward the
second. So looking east, the first is the northernmost. Routes that it leaves out may go beside or between
them. A map may have many such lines, anywhere in the file. They're obeyed even if that costs crossings.
The rest of the order is still chosen to reduce those, and the printed count is the true one.

Order lines are checked after all the others, in the file's order. It's a mistake if:
- It lists fewer than two routes, or one route twice.
- A place or route is unknown.
- The places are the same, or no straight run of corridors joins them.
- A listed route doesn't use every corridor that the line covers.
- It covers a corridor that an earlier order line covers, in either direction.

Routes still change order only at junctions. So `order corner pier 1 X` can't follow the line above, since
`corner` is only a bend. Such a clash is checked last, and is a mistake in the first line that can't be
obeyed along with those before it. The message also names the earliest order line by which that one has
become impossible:

    ribbons: harbor.map:11: with line 10, this makes routes change order where there's no junction

## Comparing proposals

With `--compare`, the first map is the base, and each of the others is a proposal.

**One frame.** At each width, all the pictures have one size and scale, so you can flip between them or
overlay them. The scale is the largest that any map takes alone, and grows only if some name then has no
room. Titles start at one spot above all the maps, and keys at one spot below them all. Routes are ordered
as they'd be alone, with each map's own order lines.

**Withdrawn service.** A route's ground is the stretches of grid that it covers, in either direction,
however its lines and places divide them. Ground that some route covers in the base, and none in a
proposal, is a gray dashed line in that proposal, beneath the ribbons and clear of the names. Its key then
ends with `Withdrawn`. `--no-text` keeps the map's dashes. The scale doesn't grow for dashes, so on a tight
map, ribbons and symbols can hide them. `--spacing` brings them out.

**What changed.** A proposal's changes follow its pictures' lines, or else `no changes` does. A route can be
`removed`, `rerouted` or `added`, and can gain and lose stops. After the routes come the stations that are
`opened`, `closed` and `moved`.

Routes are matched by name, and the base's come first. One is rerouted if its ground differs. Stations are
matched by id, and are open if some route stops there. Ids come as the proposal declares them, or as the
base does for lost stops and closed stations. Colors, titles, stations' names and order lines aren't compared.

**Failures.** If the base can't be read or has a mistake, nothing is drawn or compared, though the
proposals' own mistakes are still reported. A proposal that can't be read or has a mistake is left out,
and so is one that's too large alone, from just that width. If the base or the shared frame is too large,
no map is drawn at that width, and each gets the message. The changes are still printed.

## Limits

- If a route has two ways through one point, they're drawn as written. There's no warning, even if they
  don't touch.
- Crossing a route at its fork counts once for each branch, and reordering the route lines can change the
  count.
- At a wide junction, a ribbon can run beneath the one that it crosses for a dozen ribbon widths.
- A station's marks have no neck between them if they're in one row across a corridor, and they share one
  name.
- One scale serves the whole map, so one crowded spot or one awkward name can enlarge all of it, even until
  it's refused. That happens when a side of the picture would be over 1,000,000 pixels.
- A map that fails leaves its old picture in place.
- Colors such as #ffffe0 are accepted, though they're hard to see.

## Speed

On four cores with AVX-512, 50 proposals of about 560 stations and 60 routes, each at widths 4, 8 and
16, take about 1 s and 31 MB. That's 150 pictures, 15 gigapixels and 470 MB of files, so a slow disk adds
to it. With only AVX2 it takes about a quarter longer. To time it:

    bench/city.py tmp/city
    time tmp/ribbons tmp/city/*.map -w 4 -w 8 -w 16 -o tmp/maps

With `--compare`, those take about 1.7 times the processor time, and 72 MB, since all the maps are held at
once. Dashes cost more to paint than straight ribbons, so with `--spacing 100` it's about twice the time.

The example takes under 5 ms. A city of 10,000 stations and 500 routes, at 2,500 megapixels, takes 0.7 s
and 72 MB. The time to order the routes grows with the cube of how many share one junction.

## What's proved

The compiler proves these rules for every map that's accepted, at every width. They're about the layout
that a picture is painted from, and not about its pixels. Two jobs that they rely on are only tested. One
is reading a map's positions, colors and paths. The other is painting the layout and writing the PNG file,
though a few steps of that arithmetic are proved.

- **Routes change order only at junctions.** Two routes keep their sides along a corridor, and through any
  place that has just two corridors. The curves that join their lanes there are only tested. For two kinds
  of order line, the rule is checked on every run instead, as the next section says.
- **A symbol marks every route that stops, and none that passes through.** The stops are just those that
  the file lists. Each ribbon that stops has a mark, and no mark spans the lane of one that doesn't. A
  mark's exact position and size, the necks, and which of a route's ribbons are joined are only tested.
- **Ribbons in a straight corridor have equal widths and gaps.** Each fills just its own lane, in its
  route's color. Where it starts and ends is only tested.
- **No route is white, or nearly so.** Its red, green or blue is below f0. It may still be hard to see.
- **A comparison's pictures line up.** Each has the size of the frame that it's drawn in, and has each
  place where that frame says. That all the maps get the same frame, whatever their order, is only tested.
- **Every change to a route of the base is found, and no other.** That covers its removal, its ground and
  its stops. Finding added routes and changed stations, and printing the changes, are only tested.
- **Dashes lie on just the ground that has a corridor in the base and none in the proposal.** That these
  are the corridors that routes use is only tested, and so is scaling the ground to pixels.

## What's checked on every run

If one of these checks failed, the command would stop with an error, and not save that picture.

- The search for an order isn't proved, so its answer is checked. Each of a corridor's routes must have
  just one lane, and the lanes must obey the order lines. Finding which corridors an order line covers,
  and which way it looks, is only tested.
- If an order line lies on a ring with no junction, or on a street between junctions where some route has a
  gap, all the map's routes are checked to keep their sides.
- A new corridor must not take the place of another at either of its ends.
- Overflows and indexes are checked wherever the compiler can't rule them out.

## What's only tested

Everything else is tested, mostly on random maps, and often against a slow, plain version of the same code.
These are the main things:

- A ribbon has no breaks, and a branch takes its straightest turn. Bends are concentric. Two ribbons touch
  only where they cross, and there one is wholly on top.
- A name touches nothing, and is at least twice as far from any other station as from its own.
- Some of every neck can be seen, and it covers no route that passes through.
- The printed count of crossings is true. It's the least possible on hundreds of small maps, but on
  another map it may not be.
- Order lines are refused as a clash only if no order could obey them all.
- A comparison's frame is the smallest that holds its maps, and dashes cover nothing else.
- Each map and each width gives what it would alone, unless the maps are being compared.
- A crash, a failing disk or Ctrl-C leaves nothing half-written under a picture's name.

Whole pictures are mostly compared at small widths. Of the very largest, only small parts are.

To run all the proofs and tests, use `stet prove --thorough` and `stet test --thorough --scripts`.

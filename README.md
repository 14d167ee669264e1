# ribbons

Draws bus and metro routes as evenly spaced colored ribbons along the corridors that they share, with
concentric bends, clean crossings and station symbols. It orders the routes to reduce crossings,
chooses a scale at which everything fits, and saves a PNG file for each size.

    stet build -o tmp/ribbons
    tmp/ribbons examples/riverton.map -w 4 -w 8 -w 16 -o tmp/maps

That prints a line for each picture, such as `riverton-8.png: 1534 x 1075, 22 crossings`. To compare
proposals, name several maps at once.

| Option | What it does |
|-|-|
| `-w PIXELS` | Sets a ribbon's width, from 2 to 1,000, and everything else follows. The default is 8. Repeat it for several sizes. |
| `-o FOLDER` | Says where the pictures go. The default is the current folder. |
| `--spacing N` | Makes a step of the grid at least N ribbons wide. A large enough one gives proposals the same scale. |
| `--no-text` | Leaves out the names, the title and the key. |

It exits with 1 if a map has a mistake or is too large, 2 for a wrong option or a map that can't be
read, and 3 if a picture can't be saved.

## A map

    # Comments have a line to themselves.
    title Harbor Lines
    station mill   0 0 Old Mill
    station market 2 0 Market
    point   corner 4 0
    station pier   6 2 The Pier
    corridor mill corner pier
    route 1 #e4002b mill market corner pier
    route X #0072ce mill (market) corner pier

- `station ID X Y [NAME]` and `point ID X Y` are places on a schematic grid of whole numbers, where x
  grows to the east and y to the south. A point is a bend or a junction with no station.
- `corridor PLACE PLACE...` joins each place to the next by a horizontal, vertical or diagonal line,
  along with any places that lie on that line. Corridors that cross where there's no place don't
  meet, and one is drawn as a bridge.
- `route NAME #RRGGBB PLACE PLACE...` follows corridors in a straight line from each place to the
  next. It stops at the stations that it lists, and passes through any that are left out or are in
  parentheses. To make a loop, end where it began. To add a branch, write another line with the same
  name and color, starting at least one place before the fork.

## Speed

On four cores with AVX-512, 50 proposals of about 560 stations and 60 routes, each at widths 4, 8 and
16, take about 1 s and 31 MB. That's 150 pictures, 13 gigapixels and 470 MB of files, so a slow disk adds
to it. With only AVX2 it takes about a quarter longer. To time it:

    bench/city.py tmp/city
    time tmp/ribbons tmp/city/*.map -w 4 -w 8 -w 16 -o tmp/maps

The example takes under 5 ms. A city of 10,000 stations and 500 routes, at 2,500 megapixels, takes 0.7 s
and 72 MB. The time to order the routes grows with the cube of how many share one junction.

## What's proved

- The lanes that are worked out for a corridor all have one width and one gap, never overlap, and are
  the same when seen from either end. Painting them is only tested.
- Any two corridors that take their lanes from one order have the routes that they share in the same
  order. That every corridor between two junctions takes them from one order, the right way round, is
  only tested.
- Across one corridor, the runs of lanes that get a station's mark include every lane that stops, and
  none that passes through. Choosing the corridors and drawing the marks are only tested.

## What's only tested

- In the pixels of a straight corridor, in each direction, the ribbons are exact copies at equal
  distances.
- On random networks: order changes only at junctions; a ribbon has no breaks; at a place, ribbons
  touch only if their order makes them cross; a symbol lies on each route that stops and touches no
  other; and every station's name is drawn and touches nothing.
- Ribbons that turn side by side are concentric, for each pair of directions.
- The number of crossings is true, and on over 100 small networks it's the least possible. On a large
  one it may not be.
- The order of the routes, the scale and the names' positions are those that plain versions choose.
- The painter gives the same pixels as plain ones that try every sample, on random shapes and whole
  maps, and its files can be read by a plain reader and by zlib.
- Maps that are drawn at the same time are reported in order, and a map's files are the same as when
  it's drawn alone.
- A crash or a failing disk leaves no half-written picture.

Overflows and indexes are checked at run time, where the compiler can't rule them out.

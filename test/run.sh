#!/bin/sh
# Draws the examples with the built program, $PROGRAM, in an empty folder.
set -eu

cp "$(dirname "$0")/../examples/riverton.map" .
"$PROGRAM" riverton.map -w 4 -w 8 -w 16 -o pictures > out
test "$(grep -c '^riverton-[0-9]*.png: .*, 22 crossings$' out)" = 3

# The same map always gives the same picture.
"$PROGRAM" riverton.map > out
cmp riverton-8.png pictures/riverton-8.png

# One long name doesn't enlarge it.
sed 's/Westgate$/University Hospital and Medical Center/' riverton.map > renamed.map
test "$("$PROGRAM" renamed.map)" = "renamed-8.png: 1534 x 1075, 22 crossings"

# README.md shows just what its two examples print.
top="$(dirname "$0")/.."
mkdir examples
cp "$top"/examples/*.map examples
"$PROGRAM" examples/riverton.map -w 4 -w 8 -w 16 -o tmp/maps > out
"$PROGRAM" --compare examples/harbor.map examples/beach.map -o tmp/maps >> out
grep -E '^    ([a-z]+-[0-9]+[.]png|examples/[a-z]+[.]map): ' "$top/README.md" | cut -c5- | diff - out

"$PROGRAM" --help | grep -q usage

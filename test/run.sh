#!/bin/sh
# Draws the example with the built program, $PROGRAM, in an empty folder.
set -eu

cp "$(dirname "$0")/../examples/riverton.map" .
"$PROGRAM" riverton.map -w 4 -w 8 -w 16 -o pictures > out
test "$(grep -c '^riverton-[0-9]*.png: .*, 22 crossings$' out)" = 3

# The same map always gives the same picture.
"$PROGRAM" riverton.map > out
cmp riverton-8.png pictures/riverton-8.png

# One long name doesn't enlarge it.
sed 's/Westgate$/University Hospital and Medical Center/' riverton.map > renamed.map
test "$("$PROGRAM" renamed.map)" = "renamed-8.png: 1534 x 1075, 22 crossings"

"$PROGRAM" --help | grep -q usage

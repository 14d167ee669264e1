#!/bin/sh
# Runs the built program, $PROGRAM, in an empty folder.
set -eu

printf 'station a 0 0\nstation b 1 1\ncorridor a b\nroute 1 #ff0000 a b\n' > line.map
"$PROGRAM" line.map -w 4 -w 9 -o pictures > out
grep -q '^line-4.png: .*, 0 crossings$' out
test -s pictures/line-4.png
test -s pictures/line-9.png
"$PROGRAM" --help | grep -q usage

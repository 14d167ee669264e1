#!/usr/bin/env python3
"""Draws ten proposals and the example in one run, and checks that their pixels haven't changed."""
import filecmp
import glob
import os
import subprocess
import sys
import zlib

from png_file import pixel_rows, read_png

# The CRC-32 of each picture's pixels.
EXPECTED = {
    "riverton-4.png": 0x2F77EC06,
    "riverton-8.png": 0x022B7B3D,
    "riverton-16.png": 0x2BBFBF6D,
    "proposal01-4.png": 0xCADCCA88,
    "proposal05-8.png": 0xCB520E99,
    "proposal10-16.png": 0x652E05F0,
}

top = os.path.join(os.path.dirname(os.path.abspath(__file__)), "..")
subprocess.run([sys.executable, f"{top}/bench/city.py", "maps", "10"], check=True)
maps = sorted(glob.glob("maps/*.map")) + [f"{top}/examples/riverton.map"]
widths = ["-w", "4", "-w", "8", "-w", "16"]
command = [os.environ["PROGRAM"], *maps, *widths, "-o", "all"]
printed = subprocess.run(command, check=True, capture_output=True, text=True).stdout

stems = [os.path.basename(path).removesuffix(".map") for path in maps]
names = [f"{stem}-{width}.png" for stem in stems for width in widths[1::2]]
assert [line.split(":")[0] for line in printed.splitlines()] == names, printed

for name, expected in EXPECTED.items():
    width, _, filtered = read_png(f"all/{name}")
    found = 0
    for row in pixel_rows(width, filtered):
        found = zlib.crc32(row, found)
    assert found == expected, name

# A map that has all the cores to itself gives the same files.
subprocess.run([os.environ["PROGRAM"], maps[0], *widths, "-o", "alone"], check=True)
for name in names[:3]:
    assert filecmp.cmp(f"all/{name}", f"alone/{name}", shallow=False), name

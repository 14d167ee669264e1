#!/usr/bin/env python3
"""Compares fifty proposals with the built program, and checks their frames and the time it takes."""
import filecmp
import glob
import os
import random
import subprocess
import sys

from png_file import pixel_rows, read_png
from timer import run_timed

top = os.path.join(os.path.dirname(os.path.abspath(__file__)), "..")
subprocess.run([sys.executable, f"{top}/bench/city.py", "maps", "51"], check=True)
base, *proposals = sorted(glob.glob("maps/*.map"))


def run(*arguments):
    result, seconds = run_timed("-w", "4", "-w", "8", *arguments)
    result.check_returncode()
    return result.stdout.splitlines(), seconds


def pictures(lines):
    """Each picture's size and crossings, by its name."""
    found = (line.split(": ") for line in lines if ".png: " in line)
    return {name: rest.split(", ") for name, rest in found}


def has_dashes(path):
    width, _, filtered = read_png(path)
    return any(b"\x99" * 15 in row for row in pixel_rows(width, filtered))


alone = [run(base, *proposals, "-o", "alone") for _ in range(3)]
compared = [run("--compare", base, *proposals, "-o", "compared") for _ in range(3)]
ratio = min(seconds for _, seconds in compared) / min(seconds for _, seconds in alone)
assert ratio < 2.25, ratio

# The pictures have their usual names and crossings, and one size for each width.
usual, framed = pictures(alone[0][0]), pictures(compared[0][0])
assert list(framed) == list(usual) and all(framed[name][1] == usual[name][1] for name in usual)
assert len({(name[-5], size) for name, (size, _) in framed.items()}) == 2, framed
assert not has_dashes("compared/proposal01-4.png") and has_dashes("compared/proposal51-4.png")

# The order of the proposals changes only the order of the lines.
random.Random(1).shuffle(proposals)
shuffled, _ = run("--compare", base, *proposals, "-o", "shuffled")
assert sorted(shuffled) == sorted(compared[0][0])
for name in framed:
    assert filecmp.cmp(f"compared/{name}", f"shuffled/{name}", shallow=False), name

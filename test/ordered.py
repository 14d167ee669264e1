#!/usr/bin/env python3
"""Orders hundreds of routes on an avenue with the built program, and reads the order back."""
import itertools
import os
import random
import subprocess

from png_file import pixel_rows, read_png

ROUTES, BLOCKS = 400, 4


def run(text):
    with open("avenue.map", "w") as file:
        file.write(text)
    command = [os.environ["PROGRAM"], "avenue.map", "-w", "2", "--no-text"]
    return subprocess.run(command, capture_output=True, text=True)


def routes_in(row):
    """Route i has the color i, which has no red."""
    pixels = (int.from_bytes(row[at : at + 3], "big") for at in range(0, len(row), 3))
    return [color for color, _ in itertools.groupby(pixels) if color < ROUTES]


# The avenue runs south, and forks at both ends. Each block orders a different half of the routes.
rng = random.Random(1)
text = "".join(f"point p{i} 0 {i}\n" for i in range(BLOCKS + 1))
text += f"point nw -1 -1\npoint ne 1 -1\npoint sw -1 {BLOCKS + 1}\npoint se 1 {BLOCKS + 1}\n"
text += f"corridor nw p0 p{BLOCKS} sw\ncorridor ne p0\ncorridor se p{BLOCKS}\n"
for route in range(ROUTES):
    text += f"route {route} #{route:06x} n{rng.choice('we')} p0 p{BLOCKS} s{rng.choice('we')}\n"

from_the_west = rng.sample(range(ROUTES), ROUTES)
halves = [[route for route in from_the_west if rng.random() < 0.5] for _ in range(BLOCKS - 1)]
for i, half in enumerate(halves):
    text += f"order p{i + 1} p{i} {' '.join(map(str, half))}\n"

# There's no junction on the way, so the last block can't reverse the first.
refused = run(text + f"order p{BLOCKS - 1} p{BLOCKS} {halves[0][0]} {halves[0][-1]}\n")
assert refused.returncode == 1, refused
assert f"avenue.map:{len(text.splitlines()) + 1}:" in refused.stderr, refused
assert not os.path.exists("avenue-2.png")

run(text).check_returncode()
width, height, filtered = read_png("avenue-2.png")
found = routes_in(next(itertools.islice(pixel_rows(width, filtered), height // 2, None)))
assert sorted(found) == list(range(ROUTES)), found
for half in halves:
    assert [route for route in found if route in half] == half

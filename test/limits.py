#!/usr/bin/env python3
"""Draws the widest ribbons, the longest pictures and a huge junction with the built program."""
import itertools
import os
import random
import subprocess

from png_file import pixel_rows, read_png

MAX_SIDE = 1_000_000
DIRECTIONS = [(1, 0), (1, 1), (0, 1), (-1, 1), (-1, 0), (-1, -1), (0, -1), (1, -1)]
PAPER = b"\xff\xff\xff"


def run(text, width, *options):
    with open("limit.map", "w") as file:
        file.write(text)
    command = [os.environ["PROGRAM"], "limit.map", "-w", str(width), *options]
    return subprocess.run(command, capture_output=True, text=True)


def draw(text, width, *options):
    """Returns the picture's width, its height and its rows. zlib checks the file's checksum."""
    run(text, width, *options).check_returncode()
    across, down, filtered = read_png(f"limit-{width}.png")
    assert len(filtered) == down * (1 + 3 * across)
    return across, down, pixel_rows(across, filtered)


def avenue(dx, dy, colors):
    """A corridor at the very edge of the grid."""
    x, y = 2**31 - 2, -(2**31)
    text = f"point a {x} {y}\npoint b {x + dx} {y + dy}\ncorridor a b\n"
    return text + "".join(f"route {color} #{color} a b\n" for color in colors)


def runs(pixels):
    split = (pixels[at : at + 3] for at in range(0, len(pixels), 3))
    return [(color, len(list(run))) for color, run in itertools.groupby(split)]


def check_widest_ribbons():
    colors = ["000010", "000020", "000030"]
    for dx, dy in [(1, 0), (0, 1), (1, 1), (-1, 1)]:
        across, down, rows = draw(avenue(dx, dy, colors), 1000, "--no-text", "--spacing", "6")
        if dy == 0:
            cut = b"".join(row[across // 2 * 3 :][:3] for row in rows)
        else:
            cut = next(itertools.islice(rows, down // 2, None))

        # On a diagonal, one pixel at each edge of a ribbon is partly paper.
        found = runs(cut)[1:-1]
        width, gap = (1413, 470) if dx and dy else (1000, 333)
        solid = sorted(run for run in found if run[0][0] == 0)
        assert solid == [(bytes.fromhex(color), width) for color in colors], found
        assert [size for color, size in found if color == PAPER] == [gap, gap], found


def check_longest_pictures():
    """Making a corridor longer only moves its ends apart, and the rest is one cut, repeated."""
    for dx, dy in [(1, 0), (0, 1)]:
        text = avenue(dx, dy, ["e4002b", "0072ce"]).replace("point", "station")
        *size, short = draw(text, 2, "--spacing", "200")
        spacing, odd = divmod(MAX_SIDE - (size[dy] - 400), 2)
        *size, long = draw(text, 2, "--spacing", str(spacing))
        assert size[dy] == MAX_SIDE - odd, size

        extra = 2 * spacing - 400
        if dy == 0:
            expected = (row[:900] + row[900:903] * extra + row[900:] for row in short)
        else:
            rows = list(short)
            expected = rows[:200] + [rows[200]] * extra + rows[200:]
        assert all(one == other for one, other in itertools.zip_longest(long, expected))

        refused = run(text, 2, "--spacing", str(spacing + 1))
        assert refused.returncode == 1 and "1,000,000 pixels" in refused.stderr, refused


def check_huge_junction():
    """Two routes have to cross if their four arms alternate, and the others needn't."""
    rng = random.Random(1)
    text = "station hub 0 0\n"
    for arm, (x, y) in enumerate(DIRECTIONS):
        text += f"station a{arm} {x} {y}\ncorridor hub a{arm}\n"

    ways = [sorted(rng.sample(range(8), 2)) for _ in range(1000)]
    for route, (start, end) in enumerate(ways):
        text += f"route {route} #{route:06x} a{start} {rng.choice(['hub', '(hub)'])} a{end}\n"

    needed = sum(a < c < b < d for a, b in ways for c, d in ways)
    printed = run(text, 2).stdout
    assert printed.endswith(f", {needed:,} crossings\n"), (printed, needed)
    read_png("limit-2.png")


check_widest_ribbons()
check_longest_pictures()
check_huge_junction()

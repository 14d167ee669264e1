#!/usr/bin/env python3
"""Checks that a mistyped coordinate is refused in about the time that the map takes to draw."""
from timer import run_timed

SIDE = 200
LAST = SIDE - 1


def grid():
    text = "".join(f"station s{x}_{y} {x} {y}\n" for y in range(SIDE) for x in range(SIDE))
    for i in range(SIDE):
        row, column = [f"s{j}_{i}" for j in range(SIDE)], [f"s{i}_{j}" for j in range(SIDE)]
        for name, stops in [(f"r{i}", row), (f"c{i}", column)]:
            text += f"corridor {stops[0]} {stops[-1]}\nroute {name} #e4002b {' '.join(stops)}\n"
    return text


def run(text):
    with open("grid.map", "w") as file:
        file.write(text)
    return run_timed("grid.map", "-w", "2")


def check_refusal(start, x, y):
    far = f"station far {x} {y}\ncorridor {start} far\nroute far #000000 {start} far\n"
    refused, seconds = run(GRID + far)
    assert refused.returncode == 1 and "1,000,000 pixels" in refused.stderr, refused
    assert seconds < 2 * drawing_seconds, (x, y, seconds, drawing_seconds)


GRID = grid()
drawn, drawing_seconds = run(GRID)
drawn.check_returncode()
check_refusal(f"s{LAST}_0", 2_000_000_000, 0)

# In any direction, and also where the map is only too large once it has room for its names.
for dx, dy in [(1, 0), (1, 1), (0, 1), (-1, 1), (-1, 0), (-1, -1), (0, -1), (1, -1)]:
    x, y = LAST * (dx > 0), LAST * (dy > 0)
    for steps in [30_000, 100_000, 2_000_000_000]:
        check_refusal(f"s{x}_{y}", x + steps * dx, y + steps * dy)

#!/usr/bin/env python3
"""Draws a large city with the built program, and reads the picture back with Python's zlib."""
import os
import random
import subprocess

from png_file import pixel_rows, read_png

SIDE, ROUTES, STOPS = 50, 150, 50
DIRECTIONS = [(1, 0), (1, 1), (0, 1), (-1, 1), (-1, 0), (-1, -1), (0, -1), (1, -1)]


def color(route):
    return bytes([route + 50, 250 - route, 7])


def write_city(file):
    rng = random.Random(1)
    for i in range(SIDE * SIDE):
        print(f"station p{i} {i % SIDE} {i // SIDE} Stop {i}", file=file)

    path = [0, 1]
    for route in range(ROUTES):
        # Most routes start by sharing the end of the one before.
        path = path[-15:] if route % 5 else [rng.randrange(SIDE * SIDE)]
        direction = rng.randrange(8)
        while len(path) < STOPS:
            if rng.random() < 0.15:
                direction = (direction + rng.randint(-2, 2)) % 8
            dx, dy = DIRECTIONS[direction]
            x, y = path[-1] % SIDE + dx, path[-1] // SIDE + dy
            if 0 <= x < SIDE and 0 <= y < SIDE:
                path.append(y * SIDE + x)

        stops = [f"p{i}" if rng.random() < 0.8 else f"(p{i})" for i in path]
        print("corridor", *(f"p{i}" for i in path), file=file)
        print("route", route, f"#{color(route).hex()}", *stops, file=file)


with open("city.map", "w") as file:
    write_city(file)

command = [os.environ["PROGRAM"], "city.map", "-w", "3", "--no-text"]
printed = subprocess.run(command, check=True, capture_output=True, text=True).stdout
width, height, filtered = read_png("city-3.png")

assert printed.startswith(f"city-3.png: {width} x {height}, "), printed
assert len(filtered) == height * (1 + 3 * width)
rows = b"".join(pixel_rows(width, filtered))
for route in range(ROUTES):
    assert color(route) * 2 in rows, f"route {route} can't be seen"

# With its names, at a larger size, it's a few hundred megapixels.
subprocess.run([os.environ["PROGRAM"], "city.map"], check=True)

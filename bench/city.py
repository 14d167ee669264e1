#!/usr/bin/env python3
"""Writes proposals for one city, to time the program on: city.py FOLDER [COUNT] [SEED]

Each has about 600 stations on a 30 by 30 grid, and 60 routes that come in from the suburbs, share
six avenues and go out again. Four routes change from one proposal to the next.
"""
import colorsys
import os
import random
import sys

SIDE, ROUTES, AVENUES = 30, 60, [9, 15, 21]
FIRST = """Alder Ash Bay Beacon Birch Bridge Canal Castle Cedar Chapel Cherry Church Clay College
Elm Ferry Forest Fox Garden Glen Harbor Hazel High Holly Iron King Lake Linden Maple Market Meadow
Mill North Oak Orchard Pine Queen River Rose South Spring Stone Union Vine West Willow""".split()
SECOND = """Avenue Bank Circle Corner Court Cross End Field Gate Green Grove Heights Hill Lane Park
Place Road Row Square Street View Way""".split()


def suburb(rng, start, along, length):
    """Leaves an avenue at `start`, by diagonal and straight corridors."""
    side = rng.choice([-1, 1])
    across = (along[1] * side, along[0] * side)
    ways = [(along[0] + across[0], along[1] + across[1]), across, along]
    path, way = [start], rng.choice(ways[:2])
    while len(path) <= length:
        x, y = path[-1][0] + way[0], path[-1][1] + way[1]
        if not (0 <= x < SIDE and 0 <= y < SIDE):
            break
        path.append((x, y))
        if rng.random() < 0.25:
            way = rng.choice(ways[:2]) if way != ways[0] else rng.choice(ways)
    return path[1:]


def route_path(rng, route):
    line, is_across = AVENUES[route % 3], route % 6 < 3
    along = (1, 0) if is_across else (0, 1)
    while True:
        shared = range(rng.randint(4, 11), rng.randint(19, 26))
        avenue = [(at, line) if is_across else (line, at) for at in shared]
        coming = suburb(rng, avenue[0], (-along[0], -along[1]), rng.randint(4, 11))
        path = coming[::-1] + avenue + suburb(rng, avenue[-1], along, rng.randint(4, 11))
        if 15 <= len(path) <= 35:
            return path


def proposal(number, paths, names):
    lines = [f"title Bus Network, Proposal {number}"]
    for x, y in sorted({at for path in paths for at in path}):
        lines.append(f"station s{x}_{y} {x} {y} {names[y * SIDE + x]}")

    for route, path in enumerate(paths):
        ids = [f"s{x}_{y}" for x, y in path]
        lines.append("corridor " + " ".join(ids))
        is_express = route % 5 == 4
        if is_express:
            ids = [id if i % 4 == 0 or id == ids[-1] else f"({id})" for i, id in enumerate(ids)]
        shade = colorsys.hsv_to_rgb(route * 0.618 % 1, 0.85, 0.9 - route % 4 * 0.1)
        color = bytes(int(255 * part) for part in shade).hex()
        lines.append(f"route {'X' * is_express}{route + 1} #{color} " + " ".join(ids))

    return "\n".join(lines) + "\n"


def write_proposals(folder, count=50, seed=1):
    rng = random.Random(seed)
    names = rng.sample([f"{first} {second}" for first in FIRST for second in SECOND], SIDE * SIDE)
    paths = [route_path(rng, route) for route in range(ROUTES)]
    os.makedirs(folder, exist_ok=True)
    for number in range(1, count + 1):
        with open(f"{folder}/proposal{number:02}.map", "w") as file:
            file.write(proposal(number, paths, names))
        for route in rng.sample(range(ROUTES), 4):
            paths[route] = route_path(rng, route)


if __name__ == "__main__":
    write_proposals(sys.argv[1], *map(int, sys.argv[2:]))

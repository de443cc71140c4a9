#!/usr/bin/env python3
"""Places many tiny strips by ties in no order. For more of them, pass STRIPS."""
import random
import sys
import time
from pathlib import Path

from make_scan import Scanner, Strip, edit_manifest
from results import assemble, read_csv

count = int(sys.argv[1]) if sys.argv[1:] else 5000
chance = random.Random(1)
strips = [Strip(2 * i, chance.randrange(3), 6, nominal_x=5 * i) for i in range(count)]
Scanner(positions=6, bands=1).scan(Path("scan"), strips, lambda x, y, band: 0)


def pixel(index, x, y):
    return {"strip": index, "x": x - strips[index].x, "y": y - strips[index].y}


# Each strip is tied to the next two, so half of the ties only confirm the others.
pairs = [chance.sample([i, i + step], 2) for step in [1, 2] for i in range(count - step)]
chance.shuffle(pairs)
points = [(2 * max(pair) + chance.randrange(2), chance.randint(2, 5)) for pair in pairs]
ties = [{"a": pixel(a, *point), "b": pixel(b, *point)} for (a, b), point in zip(pairs, points)]
edit_manifest("scan", ties=ties)

start = time.monotonic()
assemble("scan", "out")
print(f"{count} strips and {len(ties)} ties: {time.monotonic() - start:.2f} s")

rows = read_csv("out/strips.csv")
assert {row["join"] for row in rows[1:]} == {"tied"}
assert len({(int(row["x"]) - s.x, int(row["y"]) - s.y) for row, s in zip(rows, strips)}) == 1
assert [(int(row["x"]), int(row["y"])) for row in read_csv("out/ties.csv")] == points

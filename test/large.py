#!/usr/bin/env python3
"""Assembles and times a scan of 200 bands. For a larger one, pass STRIPS POSITIONS LINES INTERLEAVE."""
import random
import sys
import time
from array import array
from itertools import groupby
from pathlib import Path

from make_scan import Scanner, Strip
from results import Picture, assemble, read_csv

*sizes, interleave = sys.argv[1:] or [3, 320, 600, "bil"]
count, positions, lines = map(int, sizes)
scanner = Scanner(positions, bands=200)
chance = random.Random(1)
step = positions * 9 // 10
strips = [
    Strip(i * step + chance.randint(-4, 4), chance.randint(-4, 4), lines, nominal_x=i * step)
    for i in range(count)
]

# The painting is random, and each band is a different window on the same samples.
MARGIN, BAND_STEP = 16, 1009
canvas_width = count * positions + 2 * MARGIN
canvas_size = canvas_width * (lines + 2 * MARGIN) + BAND_STEP * scanner.bands
canvas = array("H", chance.randbytes(2 * canvas_size))


def painted(x, y, band, pixels):
    start = (y + MARGIN) * canvas_width + x + MARGIN + BAND_STEP * band
    return canvas[start : start + pixels]


# Positions that have the same shifts can be scanned together, which makes this quick enough.
stretches = [
    list(group)
    for _, group in groupby(range(positions), lambda p: (scanner.smile[p], scanner.tilt[p]))
]
position_stride, band_stride = (1, positions) if interleave == "bil" else (scanner.bands, 1)


def scan_line(strip, row):
    line = array("H", bytes(2 * positions * scanner.bands))
    for raw_band in range(scanner.bands):
        for stretch in stretches:
            if seen := scanner.sees(strip, row, stretch[0], raw_band):
                start = stretch[0] * position_stride + raw_band * band_stride
                end = start + len(stretch) * position_stride
                line[start:end:position_stride] = painted(*seen, len(stretch))
    return line


def timed(*arguments):
    start = time.monotonic()
    assemble("scan", *arguments)
    print(f"{' '.join(arguments)}: {time.monotonic() - start:.2f} s")


scanner.describe(Path("scan"), strips, interleave, "down")
for index, strip in enumerate(strips):
    with open(f"scan/strip{index}.raw", "wb") as file:
        for row in range(lines)[:: -1 if index % 2 else 1]:
            file.write(scan_line(strip, row))

timed("one", "-w", "700")
timed("all", "--all", "--memory", "4")  # This takes several batches of bands.
assert Path("one/700nm.png").read_bytes() == Path("all/700nm.png").read_bytes()
assert len(list(Path("all").glob("*.png"))) == scanner.bands

placed = [(int(row["x"]), int(row["y"])) for row in read_csv("all/strips.csv")]
left, top = placed[0][0] - strips[0].x, placed[0][1] - strips[0].y
assert placed == [(left + strip.x, top + strip.y) for strip in strips]

for band in [0, 100, 197]:
    picture = Picture(f"all/{scanner.wavelengths[band]}nm.png")
    inside = range(MARGIN, picture.width - MARGIN)  # end_to_end.py checks ragged edges.
    for y in range(MARGIN, picture.height - MARGIN):
        row = array("H", (picture.value(x, y) for x in inside))
        assert row == painted(MARGIN - left, y - top, band, len(inside)), (band, y)

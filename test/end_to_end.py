#!/usr/bin/env python3
"""Checks every pixel of the demo scan's results against the painting and the raw files."""
import json
import os
import shutil
import struct
from itertools import product
from pathlib import Path

from make_scan import DEMO_SCANNER as scanner, DEMO_STRIPS as strips, MAX_NOISE, edit_manifest, landscape
from results import Picture, assemble, read_csv

SPOTS = [(0, 0), (3, 20), (75, 60), (140, 153), (250, 10)]
EVERYTHING = ["--all", *(f"--spot={x},{y}" for x, y in SPOTS)]

scanner.scan(Path("demo"), strips, landscape)
summary = assemble("demo", "all", *EVERYTHING)
assert summary.splitlines() == [
    "277 x 161 pixels",
    "strips 0 and 1: aligned, 2,-3 from nominal",
    "strips 1 and 2: aligned, -1,5 from nominal",
    "strips 2 and 3: FLAGGED and left at nominal, since their overlap has no detail that matches",
], summary

placed = [(int(row["x"]), int(row["y"])) for row in read_csv("all/strips.csv")]
left, top = placed[0]
assert placed == [(left + strip.x, top + strip.y) for strip in strips]
raw = [Path(f"demo/strip{index}.raw").read_bytes() for index in range(len(strips))]


def raw_value(strip, line, position, band):
    at = (line * scanner.bands + band) * scanner.positions + position
    return struct.unpack_from("<H", raw[strip], 2 * at)[0]


def read_sources(path):
    sources = {}
    for run in read_csv(path):
        x, y, pixels, strip, line, step, position, band = map(int, run.values())
        for i in range(pixels):
            assert (x, y + i) not in sources
            sources[x, y + i] = (strip, line + i * step, position, band)
    return sources


scanned = {
    scanner.sees(strip, *sample)
    for strip in strips
    for sample in product(range(strip.lines), range(scanner.positions), range(scanner.bands))
}
for band, wavelength in enumerate(scanner.wavelengths):
    picture = Picture(f"all/{wavelength}nm.png")
    sources = read_sources(f"all/{wavelength}nm-sources.csv")
    assert (picture.width, picture.height) == (277, 161)
    for x, y in product(range(picture.width), range(picture.height)):
        value, place = picture.value(x, y), (x - left, y - top, band)
        assert (value is not None) == (place in scanned) == ((x, y) in sources), place
        if value is not None:
            assert value == raw_value(*sources[x, y]), place
            assert 0 <= value - landscape(*place) < MAX_NOISE, place

    for x, y in SPOTS:
        row = list(read_csv(f"all/spectrum-{x}-{y}.csv")[band].values())
        if (x, y) in sources:
            expected = [wavelength, "measured", picture.value(x, y), *sources[x, y]]
        else:
            expected = [wavelength, "missing", "", "", "", "", ""]
        assert row == list(map(str, expected)), row

# Neither the choice of wavelengths nor the interleave changes a picture.
scanner.scan(Path("demo-bip"), strips, landscape, interleave="bip")
for scan in ["demo", "demo-bip"]:
    assert assemble(scan, f"{scan}-one", "-w", "900") == summary
    for name in ["900nm.png", "900nm-sources.csv", "strips.csv"]:
        assert Path(f"{scan}-one", name).read_bytes() == Path("all", name).read_bytes()

scanner.scan(Path("demo-up"), strips, landscape, first_sweep="up")
assert assemble("demo-up", "up") == summary

# A strip's own pictures are those of a scan that has no other strip, but for its number.
for scan, first_sweep in [("demo", 0), ("demo-bip", 0), ("demo-up", 1)]:
    assert assemble(scan, f"{scan}-strips", "--all", "--strip=1", "--strip=2", "--strip=3") == summary
    whole = json.loads(Path(scan, "scan.json").read_text())
    for index in [1, 2, 3]:
        lone = shutil.copytree(scan, Path(f"{scan}-only-{index}"))
        sweep = ["down", "up"][(first_sweep + index) % 2]
        edit_manifest(lone, first_sweep=sweep, strips=[whole["strips"][index]])
        assemble(lone, f"{lone}-out", "--all")
        for wavelength in scanner.wavelengths:
            own, plain = f"{scan}-strips/{wavelength}nm-strip-{index}", f"{lone}-out/{wavelength}nm"
            assert Path(f"{own}.png").read_bytes() == Path(f"{plain}.png").read_bytes(), own
            renamed = [{**run, "strip": str(index)} for run in read_csv(f"{plain}-sources.csv")]
            assert read_csv(f"{own}-sources.csv") == renamed, own

# The second overlap is 5 pixels out, so scan.json's search radius decides whether it's aligned.
for radius, join in [(5, ["aligned", "-1", "5", ""]), (4, ["flagged", "0", "0", "out_of_reach"])]:
    edit_manifest("demo-up", search_radius=radius)
    assemble("demo-up", f"within-{radius}")
    assert list(read_csv(f"within-{radius}/strips.csv")[2].values())[-4:] == join

# However many cores share the work, every file comes out the same.
for scan, cores in product(["demo", "demo-bip"], ["1", "3", "8"]):
    os.environ["STET_CORES"] = cores
    assert assemble(scan, f"{scan}-{cores}", *EVERYTHING) == summary
    for path in Path("all").iterdir():
        assert Path(f"{scan}-{cores}", path.name).read_bytes() == path.read_bytes(), path

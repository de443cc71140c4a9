#!/usr/bin/env python3
"""Mends a flagged overlap of the demo scan with a tie, as README.md shows."""
import shutil
from pathlib import Path

from make_scan import DEMO_SCANNER as scanner, DEMO_STRIPS as strips, edit_manifest, landscape
from results import Picture, assemble, contents, read_csv

scanner.scan(Path("demo"), strips, landscape)
assemble("demo", "sound", "--all")
assemble("demo", "results", "--wavelength", "550", "--wavelength", "850", "--spot", "75,60")

edit_manifest("demo", search_radius=4)
summary = assemble("demo", "results", "--replace", "--all", "--strip", "1", "--strip", "2")
assert summary.splitlines()[2] == (
    "strips 1 and 2: FLAGGED and left at nominal, since their best match is beyond the search radius"
), summary


def is_bottom_right_corner(path, x, y):
    """Whether it's that of the house, which is dark in the infrared."""
    picture = Picture(path)
    is_dark = [picture.value(x + i, y + j) < 23000 for i, j in [(0, 0), (1, 0), (0, 1)]]
    return is_dark == [True, False, False]


assert is_bottom_right_corner("results/850nm-strip-1.png", 76, 141)
assert is_bottom_right_corner("results/850nm-strip-2.png", 13, 136)
shutil.copytree("results", "flagged")

tie = {"a": {"strip": 1, "x": 76, "y": 141}, "b": {"strip": 2, "x": 13, "y": 136}}
edit_manifest("demo", ties=[tie])
summary = assemble("demo", "results", "--replace", "--all", "--strip", "1", "--strip", "2")
assert summary.splitlines() == [
    "277 x 161 pixels",
    "strips 0 and 1: aligned, 2,-3 from nominal",
    "strips 1 and 2: tied, -1,5 from nominal",
    "strips 2 and 3: FLAGGED and left at nominal, since their overlap has no detail that matches",
], summary
assert read_csv("results/ties.csv") == [{"tie": "0", "x": "142", "y": "141"}]
assert is_bottom_right_corner("results/850nm.png", 142, 141)

# The whole pictures are as if the search had aligned it, and the strips' own haven't changed.
for pattern in ["*nm.png", "*nm-sources.csv"]:
    assert contents("results", pattern) == contents("sound", pattern) != contents("flagged", pattern)
assert contents("results", "*-strip-*") == contents("flagged", "*-strip-*")
assert len(contents("results", "*-strip-*")) == 4 * scanner.bands

# Nothing is left of the earlier tries, such as the first one's spectrum.
assert assemble("demo", "new", "--all", "--strip", "1", "--strip", "2") == summary
assert contents("results") == contents("new")
assert not list(Path().glob(".*"))

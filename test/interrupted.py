#!/usr/bin/env python3
"""Stops a run while it's writing pictures, as Ctrl-C does."""
import os
import signal
import subprocess
import time
from pathlib import Path

from make_scan import Scanner, Strip

scanner = Scanner(positions=1024, bands=200)
strip = Strip(0, 0, 10_000, nominal_x=0)


def blank_scan(interleave):
    """Its strip takes no room on the disk, but seconds to draw."""
    scanner.describe(Path(interleave), [strip], interleave, "down")
    with open(f"{interleave}/strip0.raw", "wb") as file:
        file.truncate(2 * scanner.positions * scanner.bands * strip.lines)


def check_stop(scan, stop):
    before = set(Path().iterdir())
    with subprocess.Popen(
        [os.environ["PROGRAM"], scan, "out", "--all"],
        preexec_fn=lambda: signal.signal(stop, signal.SIG_DFL),  # In case this script ignores it.
    ) as run:
        while not any(Path().glob(".*/*/*.png")):
            assert run.poll() is None
            time.sleep(0.001)
        run.send_signal(stop)
    assert run.returncode == -stop, run.returncode
    assert set(Path().iterdir()) == before, set(Path().iterdir()) - before


for scan in ["bil", "bip"]:
    blank_scan(scan)
    check_stop(scan, signal.SIGINT)

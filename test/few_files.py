#!/usr/bin/env python3
"""Writes 150 pictures under low limits on open files."""
import os
import resource
import subprocess
from pathlib import Path

from make_scan import Scanner, Strip, speckle
from results import contents

scanner = Scanner(positions=12, bands=150)
strips = [Strip(0, 0, 10, nominal_x=0), Strip(9, 0, 10, nominal_x=9)]


def run(scan, out, limit):
    return subprocess.run(
        [os.environ["PROGRAM"], scan, out, "--all", *(f"--spot={x},5" for x in range(20))],
        env={**os.environ, "STET_CORES": "4"},
        preexec_fn=lambda: resource.setrlimit(resource.RLIMIT_NOFILE, (limit, limit)),
        capture_output=True,
        text=True,
    )


for scan in ["bil", "bip"]:
    scanner.scan(Path(scan), strips, lambda x, y, band: int(60000 * speckle(x + band, y)), scan)
    assert run(scan, f"{scan}-plenty", 512).returncode == 0
    expected = contents(f"{scan}-plenty")
    assert len(expected) == 1 + 20 + 2 * scanner.bands

    # There are more pictures than files, so they're written in batches, down to one at a time.
    for limit in [128, 74, 48]:
        outcome = run(scan, f"{scan}-{limit}", limit)
        assert outcome.returncode == 0, outcome
        assert contents(f"{scan}-{limit}") == expected, limit

    # Here the cores' timing decides whether the files run out, and whether in a read or a write.
    for limit in range(8, 32, 2):
        out = f"{scan}-{limit}"
        outcome = run(scan, out, limit)
        if outcome.returncode != 0:
            is_write = f"assemble: can't create {out}: " in outcome.stderr
            assert outcome.returncode == (3 if is_write else 1), outcome
            assert outcome.stderr.endswith(": too many files are open\n"), outcome
            assert not Path(out).exists()
            assert run(scan, out, 512).returncode == 0
        assert contents(out) == expected, limit
        assert not list(Path().glob(".*"))  # Nothing unfinished is left beside the results.

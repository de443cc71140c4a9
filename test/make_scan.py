"""Makes up a painting and scans it. `python3 test/make_scan.py FOLDER` writes the demo scan."""
import json
import math
import struct
import sys
from dataclasses import dataclass
from pathlib import Path


@dataclass
class Strip:
    x: int  # (x, y) is where the strip really lies.
    y: int
    lines: int
    nominal_x: int
    nominal_y: int = 0


class Scanner:
    def __init__(self, positions, bands):
        self.positions, self.bands = positions, bands
        self.wavelengths = [400 + band * (600 // bands) for band in range(bands)]
        self.keystone = [round(4 * band / bands) - 2 for band in range(bands)]
        self.smile = [round(2 * (2 * p / positions - 1) ** 2) for p in range(positions)]
        self.tilt = [round(6 * p / positions) - 3 for p in range(positions)]

    def describe(self, folder, strips, interleave, first_sweep):
        folder.mkdir()
        rows = ["kind,index,wavelength,position_shift,band_shift,row_shift"]
        rows += [f"band,{b},{self.wavelengths[b]},{self.keystone[b]},," for b in range(self.bands)]
        rows += [f"position,{p},,,{self.smile[p]},{self.tilt[p]}" for p in range(self.positions)]
        (folder / "calibration.csv").write_text("\n".join(rows) + "\n")
        manifest = {
            "positions": self.positions,
            "bands": self.bands,
            "interleave": interleave,
            "first_sweep": first_sweep,
            "strips": [
                {"file": f"strip{i}.raw", "lines": s.lines, "x": s.nominal_x, "y": s.nominal_y}
                for i, s in enumerate(strips)
            ],
        }
        (folder / "scan.json").write_text(json.dumps(manifest, indent=2) + "\n")

    def sees(self, strip, row, position, raw_band):
        """Returns the x, y and band that a sample measures, or None if it's outside the spectrum."""
        band = raw_band - self.smile[position]
        if not 0 <= band < self.bands:
            return None
        return strip.x + position - self.keystone[band], strip.y + row - self.tilt[position], band

    def scan(self, folder, strips, painting, interleave="bil", first_sweep="down"):
        self.describe(folder, strips, interleave, first_sweep)
        elements = [(p, b) for b in range(self.bands) for p in range(self.positions)]
        if interleave == "bip":
            elements.sort()
        for index, strip in enumerate(strips):
            is_down = (index % 2 == 0) == (first_sweep == "down")
            values = []
            for row in range(strip.lines)[:: 1 if is_down else -1]:
                for position, raw_band in elements:
                    seen = self.sees(strip, row, position, raw_band)
                    noise = speckle(position + 1000 * raw_band, row + 1000 * index) * MAX_NOISE
                    values.append((painting(*seen) if seen else 0) + int(noise))
            (folder / f"strip{index}.raw").write_bytes(struct.pack(f"<{len(values)}H", *values))


def edit_manifest(folder, **fields):
    """Sets some fields of a scan's scan.json."""
    path = Path(folder, "scan.json")
    path.write_text(json.dumps({**json.loads(path.read_text()), **fields}))


MAX_NOISE = 400


def speckle(a, b):
    """An arbitrary number from 0 to 1 that depends only on a and b."""
    return math.sin(a * 12.9898 + b * 78.233) * 43758.5453 % 1


def landscape(x, y, band):
    """Hills and a sun, with an underdrawn house that shows in the infrared, and a bare margin."""
    infrared = band / DEMO_SCANNER.bands
    if x >= 185:
        return 50000
    if y > 85 + 14 * math.sin(x / 23) + 5 * math.sin(x / 7):
        light = 0.2 + 0.4 * infrared + 0.06 * math.sin(x / 2 + 3 * math.sin(y / 5))
    elif math.hypot(x - 58, y - 40) < 22:
        light = 0.9
    else:
        light = 0.65 - 0.2 * infrared + 0.04 * math.sin(y / 2 + 2 * math.sin(x / 9))
    is_wall = max(abs(x - 120), abs(y - 115)) in (19, 20)
    is_roof = y < 95 and y - 74 - abs(x - 120) in (0, 1)
    if is_wall or is_roof:
        light *= 1 - infrared**3
    return int(60000 * (light + 0.05 * speckle(x, y)))


DEMO_SCANNER = Scanner(positions=80, bands=12)
DEMO_STRIPS = [
    Strip(0, 0, 150, nominal_x=0),
    Strip(66, -3, 150, nominal_x=64),
    Strip(129, 2, 150, nominal_x=128),
    Strip(193, 32, 120, nominal_x=192, nominal_y=30),
]

if __name__ == "__main__":
    DEMO_SCANNER.scan(Path(sys.argv[1]), DEMO_STRIPS, landscape)

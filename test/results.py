"""Runs the built program and reads what it writes, sharing no code with it."""
import csv
import os
import struct
import subprocess
import zlib
from itertools import accumulate
from pathlib import Path


def assemble(*arguments):
    command = [os.environ["PROGRAM"], *arguments]
    return subprocess.run(command, check=True, stdout=subprocess.PIPE, text=True).stdout


def read_csv(path):
    return list(csv.DictReader(Path(path).read_text().splitlines()))


def contents(folder, pattern="*"):
    return {path.name: path.read_bytes() for path in Path(folder).glob(pattern)}


class Picture:
    def __init__(self, path):
        data = Path(path).read_bytes()
        assert data[:8] == b"\x89PNG\r\n\x1a\n"
        at, chunks = 8, []
        while at < len(data):
            end = at + 8 + int.from_bytes(data[at : at + 4], "big")
            assert zlib.crc32(data[at + 4 : end]) == int.from_bytes(data[end : end + 4], "big")
            chunks.append((data[at + 4 : at + 8], data[at + 8 : end]))
            at = end + 4
        assert chunks[0][0] == b"IHDR" and chunks[-1] == (b"IEND", b"")
        self.width, self.height, *form = struct.unpack(">IIBBBBB", chunks[0][1])
        assert form == [16, 4, 0, 0, 0]
        stream = b"".join(body for kind, body in chunks if kind == b"IDAT")
        self.rows = bytearray(zlib.decompress(stream))
        self.stride = 1 + 4 * self.width
        assert len(self.rows) == self.height * self.stride
        for start in range(0, len(self.rows), self.stride):
            assert self.rows[start] == 1  # Each byte is a difference from the pixel on its left.
            for byte in range(start + 1, start + 5):
                lane = slice(byte, start + self.stride, 4)
                self.rows[lane] = [total & 255 for total in accumulate(self.rows[lane])]

    def value(self, x, y):
        """Returns None for a missing pixel."""
        gray, alpha = struct.unpack_from(">HH", self.rows, y * self.stride + 1 + 4 * x)
        assert alpha == 0xFFFF or (gray, alpha) == (0, 0)
        return gray if alpha else None

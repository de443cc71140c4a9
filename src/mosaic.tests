import random
import ./calibration { Band, Position }
import ./fixtures

// Two strips of five positions, with no skew. The second starts two rows lower.
fn pair(second_x: Int) -> Mosaic {
  var rng = random.new(0)
  Mosaic {
    calibration: fixtures.instrument(edit rng, 5, 2, 0),
    strips: [
      Strip { x: 0, y: 0, lines: 10, sweep: :down },
      Strip { x: second_x, y: 2, lines: 10, sweep: :up },
    ],
  }
}

// Shows which strip supplies each pixel of a row, with a dot where none does.
fn Mosaic.suppliers(self, y: Int) -> Text {
  List
    .filled_by(@bounds().right, x => @source(x, y, 0).map(sample => "{sample.strip}") else ".")
    .join("")
}

test "the seam runs down the middle of an overlap, and a tie goes to the earlier strip" {
  expect pair(3).suppliers(5) == "00001111"
  expect pair(2).suppliers(5) == "0000111"
  expect pair(0).suppliers(5) == "00000"
}

test "a strip supplies what its neighbor didn't reach, and a gap stays missing" {
  expect pair(3).suppliers(0) == "00000..."
  expect pair(3).suppliers(11) == "...11111"
  expect pair(7).suppliers(5) == "00000..11111"
}

test "an upward sweep records its bottom row first" {
  expect pair(3).source(7, 11, 1) == Source { strip: 1, line: 0, position: 4, band: 1 }
  expect pair(3).source(0, 9, 1) == Source { strip: 0, line: 9, position: 0, band: 1 }
}

test "each shift is undone, and the tilt leans the same way in both sweeps" {
  var mosaic = pair(5)
  mosaic.calibration.bands[0] = Band { nanometers: 400.0, position_shift: 1 }
  mosaic.calibration.positions[3] = Position { band_shift: 1, row_shift: 2 }
  expect mosaic.source(2, 4, 0) == Source { strip: 0, line: 6, position: 3, band: 1 }
  expect mosaic.source(7, 4, 0) == Source { strip: 1, line: 5, position: 3, band: 1 }
  expect mosaic.source(3, 4, 1) is none  // There the last band fell off the sensor.
  expect mosaic.bounds() == Bounds { left: -1, top: -2, right: 10, bottom: 12 }
}

test "the pictures start at the origin" (seed: u32) {
  var rng = random.new(seed)
  bounds = fixtures.jumbled_mosaic(edit rng).bounds()
  expect (bounds.left, bounds.top) == (0, 0)
}

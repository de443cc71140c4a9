import random
import system { FakeDisk }
import unix { FakeProcess }
import ./fixtures { jitter, painted_scan, speckle }

with Fs, Disk, FileInfo, FileControl = FakeDisk.new(), Process = FakeProcess.new()

expect compared_bands(1) == [0]
expect compared_bands(3) == [0, 1, 2]
expect compared_bands(320) == [20, 60, 100, 140, 180, 220, 260, 300]

// A scan of two strips. The second really lies `error` away from its nominal place.
data Pair { nominal: Mosaic, radius: Int, error: Offset }

// About half of these are at an end of the search, where the strips may share the least.
fn error_within(edit rng: random.Rng, radius: Int) -> Int {
  jitter(edit rng, 2 * radius).clamp(-radius, radius)
}

// The second strip is on any side of the first, and their overlap is about as narrow as the search
// allows. The search radius covers the error.
fn Pair.narrow(edit rng: random.Rng) -> Pair {
  (positions, lines, radius) = (36 + rng.below(8), 36 + rng.below(8), rng.below(9))
  (overlap, sign, along) = (radius + rng.below(16), 2 * rng.below(2) - 1, jitter(edit rng, 3))
  (x, y) = if rng.below(2) == 0 {
    (sign * (positions - overlap), along)
  } else {
    (along, sign * (lines - overlap))
  }

  skew = rng.below(2)
  Pair {
    nominal: Mosaic {
      calibration: fixtures.instrument(edit rng, positions, bands: 3, skew: skew),
      strips: [Strip { x: 0, y: 0, lines, sweep: :down }, Strip { x, y, lines, sweep: :up }],
    },
    radius,
    error: Offset { x: error_within(edit rng, radius), y: error_within(edit rng, radius) },
  }
}

// Scans a painting, which gives the value at each x, y and band, and lays the scan out.
fn Pair.join(self, painting: fn(Int, Int, Int) -> u16) -> Join {
  files = painted_scan(@nominal, @radius, (strip, x, y, band) => {
    painting(x + strip * @error.x, y + strip * @error.y, band)
  })

  for path, contents in files { Fs.files[path] = contents }
  Layout.of(Scan.open("scan")).overlaps[0].found
}

// Whether the strips share 256 pixels, on average over the bands, when the second is moved.
fn Pair.shares_enough(self, across: Int, down: Int) -> Bool {
  (calibration, first, second) = (@nominal.calibration, @nominal.strips[0], @nominal.strips[1])
  moved = Strip { ..second, x: second.x + across, y: second.y + down }
  var shared = 0
  for band, shifts in calibration.bands {
    for position in 0..calibration.positions.size {
      x = first.x + position - shifts.position_shift
      one = first.track(calibration, x, band) else continue
      other = moved.track(calibration, x, band) else continue
      shared += max(min(one.bottom, other.bottom) - max(one.top, other.top), 0)
    }
  }

  shared >= 256 * calibration.bands.size
}

fn Pair.shares_enough_around(self, middle: Offset, distance: Int) -> Bool {
  steps = List.filled_by(2 * distance + 1, i => i - distance)
  steps.all(x => steps.all(y => @shares_enough(middle.x + x, middle.y + y)))
}

test "no weave puts a strip in a wrong place, if the search radius covers the error" (seed: u32) {
  var rng = random.new(seed)
  pair = Pair.narrow(edit rng)
  period = 2 + pair.radius + rng.below(pair.radius + 1)
  (across, down) = each((period, 1000), (1000, period), (period, period))
  found = pair.join((x, y, band) => speckle(x.floor_mod(across), y.floor_mod(down), band))
  expect found is :flagged(_) or found == :aligned(pair.error)
}

test "detail is aligned just if the strips share enough throughout the search" (seed: u32) {
  var rng = random.new(seed)
  pair = Pair.narrow(edit rng)
  found = pair.join(speckle)
  if not pair.shares_enough_around(pair.error, 2) {
    expect found is :flagged(:too_small | :no_match)
  } else if pair.shares_enough_around(Offset {}, pair.radius) {
    expect found == :aligned(pair.error)
  } else {
    expect found == :flagged(:narrow)
  }
}

test "detail in any one compared band aligns an overlap" {
  bands = each(2, 3, 8, 20)
  compared = compared_bands(bands)
  detailed = compared[each(0..compared.size)]
  pair = Pair {
    nominal: fixtures.straight_mosaic(16, bands, lines: 40, corners: [(0, 0), (4, 0)]),
    radius: 2,
    error: Offset { x: 1, y: -2 },
  }

  found = pair.join((x, y, band) => if band == detailed { speckle(x, y, 0) } else { 9000 })
  expect found == :aligned(pair.error)
}

import math { tau }
import random
import system { FakeDisk }
import unix { FakeProcess }
import ./alignment { Flag }
import ./fixtures { gap, jitter, painted_scan, speckle }

with Fs, Disk, FileInfo, FileControl = FakeDisk.new(), Process = FakeProcess.new()

expect compared_bands(1) == [0]
expect compared_bands(3) == [0, 1, 2]
expect compared_bands(320) == [20, 60, 100, 140, 180, 220, 260, 300]

// A scan of two strips. The second really lies `error` away from its nominal place.
data Pair { nominal: Mosaic, radius: Int, error: Offset }

// About half of these are at an end of the search, where the strips may share the least.
fn error_within(edit rng: random.Rng, radius: Int) -> Int {
  jitter(edit rng, 2 * radius).clamp(-radius, radius)
}

// The second strip is on any side of the first, and their overlap is about as narrow as the search
// allows. The search radius covers the error.
fn Pair.narrow(edit rng: random.Rng) -> Pair {
  (positions, lines, radius) = (36 + rng.below(8), 36 + rng.below(8), rng.below(9))
  (overlap, sign, along) = (radius + rng.below(16), 2 * rng.below(2) - 1, jitter(edit rng, 3))
  (x, y) = if rng.below(2) == 0 {
    (sign * (positions - overlap), along)
  } else {
    (along, sign * (lines - overlap))
  }

  skew = rng.below(2)
  Pair {
    nominal: Mosaic {
      calibration: fixtures.instrument(edit rng, positions, bands: 3, skew: skew),
      strips: [Strip { x: 0, y: 0, lines, sweep: :down }, Strip { x, y, lines, sweep: :up }],
    },
    radius,
    error: Offset { x: error_within(edit rng, radius), y: error_within(edit rng, radius) },
  }
}

// Scans a painting, which gives the value at each x, y and band, and lays the scan out.
fn Pair.join(self, painting: fn(Int, Int, Int) -> u16) -> Join {
  join_of(painted_scan(@nominal, @radius, (strip, x, y, band) => {
    painting(x + strip * @error.x, y + strip * @error.y, band)
  }))
}

fn join_of(files: Map<Text, List<u8>>) -> Join {
  for path, contents in files { Fs.files[path] = contents }
  Layout.of(Scan.open("scan")).overlaps[0].found
}

// Whether the strips share 256 pixels, on average over the bands, when the second is moved.
fn Pair.shares_enough(self, across: Int, down: Int) -> Bool {
  (calibration, first, second) = (@nominal.calibration, @nominal.strips[0], @nominal.strips[1])
  moved = Strip { ..second, x: second.x + across, y: second.y + down }
  var shared = 0
  for band, shifts in calibration.bands {
    for position in 0..calibration.positions.size {
      x = first.x + position - shifts.position_shift
      one = first.track(calibration, x, band) else continue
      other = moved.track(calibration, x, band) else continue
      shared += max(min(one.bottom, other.bottom) - max(one.top, other.top), 0)
    }
  }

  shared >= 256 * calibration.bands.size
}

fn Pair.shares_enough_around(self, middle: Offset, distance: Int) -> Bool {
  steps = List.filled_by(2 * distance + 1, i => i - distance)
  steps.all(x => steps.all(y => @shares_enough(middle.x + x, middle.y + y)))
}

test "no weave puts a strip in a wrong place, if the search radius covers the error" (seed: u32) {
  var rng = random.new(seed)
  pair = Pair.narrow(edit rng)
  period = 2 + pair.radius + rng.below(pair.radius + 1)
  (across, down) = each((period, 1000), (1000, period), (period, period))
  found = pair.join((x, y, band) => speckle(x.floor_mod(across), y.floor_mod(down), band))
  expect found is :flagged(_) or found == :aligned(pair.error)
}

test "detail is aligned just if the strips share enough throughout the search" (seed: u32) {
  var rng = random.new(seed)
  pair = Pair.narrow(edit rng)
  found = pair.join(speckle)
  if not pair.shares_enough_around(pair.error, 2) {
    expect found is :flagged(:too_small | :no_match)
  } else if pair.shares_enough_around(Offset {}, pair.radius) {
    expect found == :aligned(pair.error)
  } else {
    expect found == :flagged(:narrow)
  }
}

test "detail in any one compared band aligns an overlap" {
  bands = each(2, 3, 8, 20)
  compared = compared_bands(bands)
  detailed = compared[each(0..compared.size)]
  pair = Pair {
    nominal: fixtures.straight_mosaic(16, bands, lines: 40, corners: [(0, 0), (4, 0)]),
    radius: 2,
    error: Offset { x: 1, y: -2 },
  }

  found = pair.join((x, y, band) => if band == detailed { speckle(x, y, 0) } else { 9000 })
  expect found == :aligned(pair.error)
}

// Scans two strips that overlap by 26, with some noise. The error needn't be whole pixels.
fn join_at(error: (F64, F64), noise: Int, painting: fn(F64, F64) -> F64) -> Join {
  nominal = fixtures.straight_mosaic(positions: 36, bands: 1, lines: 64, corners: [(0, 0), (10, 0)])
  join_of(painted_scan(nominal, none, (strip, x, y, _) => {
    light = painting(F64(x) + F64(strip) * error.0, F64(y) + F64(strip) * error.1)
    u16(light.to_int_clamped(0, 60_000) + Int(speckle(x + 1000 * strip, y, 1)) * noise / 65_536)
  }))
}

// What a pixel sees of paint whose every square has a value of its own.
fn squares(x: F64, y: F64, value: fn(Int, Int) -> u16) -> F64 {
  (left, top) = (x.floor().to_int_clamped(), y.floor().to_int_clamped())
  (right, down) = (x - x.floor(), y - y.floor())
  upper = (1.0 - right) * F64(value(left, top)) + right * F64(value(left + 1, top))
  lower = (1.0 - right) * F64(value(left, top + 1)) + right * F64(value(left + 1, top + 1))
  ((1.0 - down) * upper + down * lower) / 2.0
}

type Weave = holes | waves | printed

// A printed motif has 8 by 8 squares.
fn Weave.at(self, x: F64, y: F64, across: F64, down: F64) -> F64 {
  match self {
    :holes => 30_000.0 - 10_000.0 * gap(x, across) * gap(y, down)
    :waves => 30_000.0 + 2000.0 * (1.0 + (tau * x / across).sin()) * (1.0 + (tau * y / down).sin())
    :printed => squares(
      8.0 * x / across,
      8.0 * y / down,
      (i, j) => speckle(i.floor_mod(8), j.floor_mod(8), 0),
    )
  }
}

// Returns a period of 9 to 16 pixels, and an error within the search that's one period away from a
// whole pixel. So the wrong place fits exactly, and the true one may be anywhere between two
// pixels.
fn a_thread_out(edit rng: random.Rng) -> (F64, F64) {
  (near, far) = (F64(5 + rng.below(4)), 4.0 + F64(rng.below(17)) / 4.0)
  (near + far, if rng.below(2) == 0 { far } else { -far })
}

test "a weave that fits twice within the search is flagged, wherever between pixels it fits" (
  seed: u32,
  weave: Weave,
) {
  var rng = random.new(seed)
  ((across, x), (down, y)) = (a_thread_out(edit rng), a_thread_out(edit rng))
  for error in [(x, 0.0), (0.0, y), (x, y)] {
    expect join_at(error, 100 * rng.below(2), (u, v) => weave.at(u, v, across, down))
      == :flagged(:ambiguous)
  }
}

test "detail that doesn't repeat is aligned at a nearest pixel, whatever the fraction" (seed: u32) {
  var rng = random.new(seed)
  whole = F64(jitter(edit rng, 7))
  for between in [F64(jitter(edit rng, 7)) + 0.5, 14.0 * rng.float() - 7.0] {
    for error in [(between, whole), (whole, between)] {
      found = join_at(error, 2000, (x, y) => squares(x, y, (i, j) => speckle(i, j, Int(seed))))
      expect found is :aligned(offset)
        and (F64(offset.x) - error.0).abs() <= 0.6
        and (F64(offset.y) - error.1).abs() <= 0.6
    }
  }
}

test "a weave is flagged if the strips really share only the bare canvas between its holes" {
  nominal = fixtures.straight_mosaic(positions: 40, bands: 1, lines: 80, corners: [(0, 0), (28, 0)])
  (error, noise) = (each(6.0, 6.5), each(0, 100))
  files = painted_scan(nominal, none, (strip, x, y, _) => {
    light = Weave.holes.at(F64(x) + 4.0 + F64(strip) * error, F64(y), error + 6.0, 13.0)
    u16(light.to_int_clamped(0, 60_000) + Int(speckle(x + 1000 * strip, y, 1)) * noise / 65_536)
  })

  expect join_of(files) == :flagged(:ambiguous)
}

test "an overlap is too narrow if some offset in the search shares only stuck positions" {
  nominal =
    fixtures.straight_mosaic(positions: 40, bands: 1, lines: 200, corners: [(0, 0), (30, 0)])
  stuck = each(1, 2)
  files = painted_scan(nominal, none, (strip, x, y, _) => {
    if x - 30 * strip < stuck { 7 } else { speckle(x, y, 0) }
  })

  expect join_of(files) == if stuck == 2 { :flagged(:narrow) } else { :aligned(Offset {}) }
}

test "one shared column is too little, and its lines don't show a match beyond the search either" {
  (x, flag) = each((39, Flag.too_small), (29, Flag.ambiguous))
  nominal = fixtures.straight_mosaic(positions: 40, bands: 1, lines: 300, corners: [(0, 0), (x, 0)])
  files = painted_scan(nominal, none, (_, across, down, _) => {
    speckle(if flag is :too_small { across } else { 0 }, down, 0)
  })

  expect join_of(files) == :flagged(flag)
}

// Only one of the three offsets that fit has bare paint beside the patch to match.
test "a patch isn't aligned if stuck positions hide both of its edges" {
  var nominal =
    fixtures.straight_mosaic(positions: 44, bands: 1, lines: 64, corners: [(0, 0), (24, 0)])
  for index, edit position in nominal.calibration.positions {
    position.row_shift = [7, 17, 26, 35].count(step => step <= index) - 2
  }

  files = painted_scan(nominal, none, (strip, x, y, _) => {
    if x - 24 * strip is 13 | 18 | 26 | 27 | 34 | 35 { return 8224 }
    if 28 <= x - 4 * strip < 36 and 20 <= y + strip < 34 { 28_000 } else { 10_000 }
  })

  expect join_of(files) == :flagged(:ambiguous)
}

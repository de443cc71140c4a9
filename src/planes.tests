import random
import ./fixtures { speckle }
import ./manifest { Interleave, Sweep }

// Compares every sample of the extracted planes with the one that was recorded, and returns the
// number of bytes that were read. `margin` positions are left out on either side.
fn check_planes(seed: Int, format: LineFormat, strip: Strip, bands: [Int], margin: Int = 0) -> Int {
  positions = Span { from: margin, to: format.positions - margin }
  var rng = random.new(u64(seed)), bytes_read = 0
  calibration = fixtures.instrument(edit rng, format.positions, format.bands, skew: 1)
  raw = fixtures.raw_strip(format, strip.lines, speckle)
  planes = extract(format, calibration, strip, bands, positions, (at, edit buffer) => {
    buffer.copy_from(raw[at..at + buffer.size])
    bytes_read += buffer.size
  })

  for plane, band in bands {
    for position in positions.from..positions.to {
      raw_band = band + calibration.positions[position].band_shift
      if not (0 <= raw_band < format.bands) { continue }
      var expected = List.filled_by(strip.lines, line => speckle(line, position, raw_band))
      if strip.sweep is :up { expected.reverse() }
      expect planes[plane].column(position) == expected
    }
  }

  bytes_read
}

test "planes hold the recorded samples" (seed: u32, interleave: Interleave, sweep: Sweep) {
  var rng = random.new(seed)
  format = LineFormat { positions: 1 + rng.below(20), bands: 1 + rng.below(12), interleave }
  strip = Strip { x: 0, y: 0, lines: 1 + rng.below(80), sweep }
  bands = List.filled_by(format.bands, band => band).filter(_ => rng.below(2) == 0)
  _ = check_planes(seed, format, strip, bands)
}

test "a strip may end anywhere in a block" {
  format = LineFormat { positions: 9, bands: 3, interleave: each(Interleave.all) }
  strip = Strip { x: 0, y: 0, lines: each(1, 63, 64, 65, 128, 129), sweep: each(Sweep.all) }
  _ = check_planes(1, format, strip, [2, 0, 1])
}

test "bands that lie far from the chosen ones aren't read" {
  format = LineFormat { positions: 100, bands: 60, interleave: :bil }
  strip = Strip { x: 0, y: 0, lines: 3, sweep: :up }

  // With the smile, each chosen band is spread over three raw ones.
  expect check_planes(1, format, strip, [2, 30, 58]) <= 3 * 9 * 100 * sample_bytes
}

test "only the chosen positions are read" {
  format = LineFormat { positions: 90, bands: 19, interleave: each(Interleave.all) }
  strip = Strip { x: 0, y: 0, lines: 2, sweep: :down }
  margin = each(1, 10, 45)
  bytes_read = check_planes(1, format, strip, List.filled_by(19, band => band), margin)
  if format.interleave is :bip {
    expect bytes_read == 2 * (90 - 2 * margin) * 19 * sample_bytes
  }
}

test "a line of many bands is read in several blocks" {
  format = LineFormat { positions: 19, bands: 6400, interleave: :bip }
  strip = Strip { x: 0, y: 0, lines: 1, sweep: :down }
  _ = check_planes(1, format, strip, [0, 1, 2, 3, 4, 5, 6, 7, 800, 6399], margin: 1)
}

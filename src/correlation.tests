import random
import ./calibration { Position }
import ./fixtures { jitter, scanned_planes, speckle }
import ./scoring { unrelated }

fn plain_covariance(first: [u16], second: [u16]) -> F64 {
  var product = 0
  for i, value in first { product += Int(value) * second[i] }
  means = i128(first.sum(value => Int(value))) * second.sum(value => Int(value))
  F64(i128(product) * first.size - means) / F64(first.size)
}

// Scores one offset from scratch, in every band, by its samples as they were measured. It shares no
// arithmetic with `scores`.
fn plain_score(
  calibration: Calibration,
  first: Side,
  second: Side,
  offset: Offset,
) -> (Offset, Int)? {
  moved = Strip { ..second.strip, x: second.strip.x + offset.x, y: second.strip.y + offset.y }
  var samples = 0, covariance = 0.0, first_variance = 0.0, second_variance = 0.0
  for band, shifts in calibration.bands {
    for position in 0..calibration.positions.size {
      x = first.strip.x + position - shifts.position_shift
      fixed = first.strip.track(calibration, x, band) else continue
      moving = moved.track(calibration, x, band) else continue
      (top, bottom) = (max(fixed.top, moving.top), min(fixed.bottom, moving.bottom))
      if top >= bottom { continue }
      one = first.planes[band].column(fixed.position)[top - fixed.top..bottom - fixed.top]
      other = second.planes[band].column(moving.position)[top - moving.top..bottom - moving.top]
      samples += one.size
      covariance += plain_covariance(one, other)
      first_variance += plain_covariance(one, one)
      second_variance += plain_covariance(other, other)
    }
  }

  if samples < 256 * calibration.bands.size { return none }
  is_blank = first_variance == 0.0 or second_variance == 0.0
  correlation = if is_blank { 0.0 } else { covariance / (first_variance * second_variance).sqrt() }
  millionths = (1_000_000.0 * (1.0 - correlation)).round()
  (offset, millionths.to_int() else panic("it's a number"))
}

// Checks which offsets get a score, and that each is made from a tally that agrees with the plain
// version. Returns how many there are.
fn check_scores(calibration: Calibration, first: Side, second: Side, reach: Int) -> Int {
  bands = List.filled_by(calibration.bands.size, band => band)
  moves = List.filled_by(2 * reach + 1, i => i - reach)
  offsets = moves.flat_map(x => moves.map(y => Offset { x, y }))
  expected = offsets.filter_map(offset => plain_score(calibration, first, second, offset))
  found = scores(calibration, bands, first, second, reach)
  expect found.size == expected.size

  comparison = Comparison.of(calibration, bands, first, second)
  tallies = comparison.tallies(comparison.shading(), moves, moves)
  for index, (offset, mismatch) in expected {
    tally = tallies[offset.x + reach][offset.y + reach]
    expect tally.measured_mismatch() == mismatch and found[index] == tally.score(offset)
  }

  found.size
}

test "the scores match ones that are worked out an offset at a time" (seed: u32) {
  var rng = random.new(seed)
  calibration = fixtures.instrument(edit rng, 14, 3, skew: 1)
  strips = [
    Strip { x: 0, y: 0, lines: 40 + rng.below(30), sweep: :down },
    Strip { x: jitter(edit rng, 4), y: jitter(edit rng, 9), lines: 40 + rng.below(30), sweep: :up },
  ]
  planes = strips.map(strip => scanned_planes(calibration, strip, speckle))
  first = Side { strip: strips[0], planes: planes[0] }
  second = Side { strip: strips[1], planes: planes[1] }
  _ = check_scores(calibration, first, second, reach: 1)
}

test "only the true offset matches, whatever the skew, exposure and stripes" (seed: u32) {
  var rng = random.new(seed)
  calibration = fixtures.instrument(edit rng, 16, 4, skew: 1)
  error = Offset { x: jitter(edit rng, 1), y: jitter(edit rng, 1) }
  first = Strip { x: 0, y: 0, lines: 50, sweep: :down }
  second = Strip { x: 6, y: 2, lines: 45, sweep: :up }
  first_planes = scanned_planes(calibration, first, (x, y, band) => speckle(x, y, band) / 4)
  second_planes = scanned_planes(calibration, second, (x, y, band) => {
    speckle(x + error.x, y + error.y, band) / 4 * 2 + speckle(x, 0, 9) / 4
  })

  found = scores(
    calibration,
    [1, 2],
    Side { strip: first, planes: first_planes[1..3] },
    Side { strip: second, planes: second_planes[1..3] },
    reach: 1,
  )

  expect found.size == 9
  for score in found {
    expect if score.offset == error {
      score.unexplained_share == 0
    } else {
      score.unexplained_share > unrelated / 2
    }

    expect (score.offset == error) == (score.mismatch <= unrelated / 2)
  }
}

test "a search goes no farther than the strips can overlap" {
  expect moves_within(1 << 31, 0, 3, 2, 3) == [-4, -3, -2, -1, 0]
  expect moves_within(2, 0, 3, 5, 3).is_empty()
}

// Scores two strips of one column, each of which repeats four values, where they coincide.
fn mismatch_of(one: [u16], other: [u16]) -> Int {
  var rng = random.new(0)
  calibration = fixtures.instrument(edit rng, 1, 1, skew: 0)
  strip = Strip { x: 0, y: 0, lines: 256, sweep: :down }
  first = scanned_planes(calibration, strip, (_, y, _) => one[y % 4])
  second = scanned_planes(calibration, strip, (_, y, _) => other[y % 4])
  found = scores(calibration, [0], Side { strip, planes: first }, Side { strip, planes: second }, 0)
  found[0].mismatch
}

// These correlations were worked out by hand: 1, 0.8, 1 / sqrt(3), 0, none at all, and -1.
test mismatch_of {
  [1, 2, 3, 4], [15, 25, 35, 45]                 => 0
  [1, 2, 3, 4], [1, 3, 2, 4]                     => 200_000
  [0, 0, 9, 9], [0, 0, 0, 7]                     => 422_650
  [0, 0, 9, 9], [0, 9, 0, 9]                     => 1_000_000
  [1, 2, 3, 4], [5, 5, 5, 5]                     => 1_000_000
  [0, 65_535, 0, 65_535], [65_535, 0, 65_535, 0] => 2_000_000
}

test "the scores of a wide search match plain ones, out to where the strips barely meet" {
  var rng = random.new(1)
  var calibration = fixtures.instrument(edit rng, 12, 2, skew: 0)
  calibration.positions[5].row_shift = 2
  strips = [
    Strip { x: 0, y: 0, lines: 50, sweep: :down },
    Strip { x: 3, y: 5, lines: 45, sweep: :up },
  ]
  planes = strips.map(strip => scanned_planes(calibration, strip, speckle))
  first = Side { strip: strips[0], planes: planes[0] }
  second = Side { strip: strips[1], planes: planes[1] }
  expect 60 < check_scores(calibration, first, second, reach: 4) < 81
}

test "stuck and dim positions cost the true offset nothing but the allowance for leaks" {
  var rng = random.new(1)
  calibration = fixtures.instrument(edit rng, 16, 1, skew: 0)
  strips = [0, 4].map(x => Strip { x, y: 0, lines: 40, sweep: :down })
  planes = strips.map(strip => scanned_planes(calibration, strip, (x, y, _) => match x - strip.x {
    5 => 60_000
    9 => speckle(x, y, 0) / 4
    else => speckle(x, y, 0) / 4 * 2
  }))

  first = Side { strip: strips[0], planes: planes[0] }
  second = Side { strip: strips[1], planes: planes[1] }
  found = scores(calibration, [0], first, second, reach: 0)[0]

  // The lines of 10 columns hold about a ninth as much as their detail, and 0.1% of that is noise.
  expect 90 < found.mismatch < 140

  comparison = Comparison.of(calibration, [0], first, second)
  expect comparison.tallies(:multiplied, [0], [0])[0][0].measured_mismatch() > 10_000
}

// Returns what's left of some columns once each is taken about its mean, and each line about the
// multiple of `levels` that fits it best. The second result is the sum of the squares taken out.
fn plain_detail(columns: [List<F64>], levels: [F64]) -> (List<F64>, F64) {
  centered = columns.map(column => column.map(value => value - column.sum() / F64(column.size)))
  var detail = List<F64>(), lines = 0.0
  for row in 0..columns[0].size {
    along = List.filled_by(levels.size, k => levels[k] * centered[k][row]).sum()
    for k, level in levels {
      fitted = level * along / levels.sum(other => other * other)
      detail.push(centered[k][row] - fitted)
      lines += fitted * fitted
    }
  }

  (detail, lines)
}

// Works out the detail's mismatch sample by sample, for one band that has no stuck position.
fn plain_mismatch(calibration: Calibration, first: Side, second: Side, offset: Offset) -> F64 {
  shared = List.filled_by(calibration.positions.size, position => position).filter_map(position => {
    x = first.strip.x + position - calibration.bands[0].position_shift
    fixed = try first.strip.track(calibration, x, 0)
    moving = try second.strip.track(calibration, x - offset.x, 0)
    (
      moving.top - fixed.top,
      first.planes[0].column(fixed.position),
      second.planes[0].column(moving.position),
    )
  })

  var ones = List<F64>(), others = List<F64>(), lines = 0.0
  for top, pairs in shared.group_by(pair => pair.0) {
    if pairs.size == 1 { continue }
    var own = List<List<F64>>(), other = List<List<F64>>(), levels = List<F64>()
    for (_, fixed, moving) in pairs {
      (a, b) = (plain_mean(rows_met(fixed, moving, top)), plain_mean(rows_met(moving, fixed, -top)))
      level = (2.0 / (1.0 / (a * a) + 1.0 / (b * b))).sqrt()
      own.push(rows_met(fixed, moving, top + offset.y).map(value => value * level / a))
      other.push(rows_met(moving, fixed, -top - offset.y).map(value => value * level / b))
      levels.push(level)
    }

    (one, two) = (plain_detail(own, levels), plain_detail(other, levels))
    ones.extend(one.0)
    others.extend(two.0)
    lines += (one.1 + two.1) / 2.0
  }

  noise = lines / 1000.0 + F64(ones.size) / 6.0
  spread = ((ones.sum(v => v * v) + noise) * (others.sum(v => v * v) + noise)).sqrt()
  1_000_000.0 * (1.0 - List.filled_by(ones.size, i => ones[i] * others[i]).sum() / spread)
}

// The rows of `column` that `other` covers, if it starts at row `top`.
fn rows_met(column: [u16], other: [u16], top: Int) -> List<F64> {
  column[max(top, 0)..min(top + other.size, column.size)].map(value => F64(value))
}

fn plain_mean(values: [F64]) -> F64 { values.sum() / F64(values.size) }

test "the detail's mismatch is what a plain version makes it, to a few millionths" (seed: u32) {
  var rng = random.new(seed)
  calibration = fixtures.instrument(edit rng, 16, 1, skew: 0)
  tilted = Calibration {
    ..calibration,
    positions: calibration.positions.map(shifts => Position {
      ..shifts,
      row_shift: jitter(edit rng, 1),
    }),
  }

  strips = [
    Strip { x: 0, y: 0, lines: 50 + rng.below(20), sweep: :down },
    Strip { x: jitter(edit rng, 4), y: jitter(edit rng, 9), lines: 50 + rng.below(20), sweep: :up },
  ]
  planes = strips.map(strip => scanned_planes(tilted, strip, (x, y, _) => {
    speckle(x, y, 0) / 4 + speckle(x - strip.x, 0, 1) / 4 + speckle(0, y - strip.y, 2) / 16
  }))

  first = Side { strip: strips[0], planes: planes[0] }
  second = Side { strip: strips[1], planes: planes[1] }
  found = scores(tilted, [0], first, second, reach: 1)
  expect found.size == 9
  for score in found {
    expect F64(score.mismatch).is_near(plain_mismatch(tilted, first, second, score.offset), 10.0)
  }
}

import random
import ./alignment { Flag }
import ./fixtures { jitter, speckle }
import ./paintings { Weave, speckled, squares }
import ./trials { Flaw, Trial }

expect compared_bands(1) == [0]
expect compared_bands(3) == [0, 1, 2]
expect compared_bands(320) == [20, 60, 100, 140, 180, 220, 260, 300]

// About half of these are at an end of the search, where the strips may share the least.
fn error_within(edit rng: random.Rng, radius: Int) -> Int {
  jitter(edit rng, 2 * radius).clamp(-radius, radius)
}

// The second strip is on any side of the first, and their overlap is about as narrow as the search
// allows. The search radius covers the error.
fn narrow_trial(edit rng: random.Rng) -> Trial {
  (positions, lines, radius) = (36 + rng.below(8), 36 + rng.below(8), rng.below(9))
  (overlap, sign, along) = (radius + rng.below(16), 2 * rng.below(2) - 1, jitter(edit rng, 3))
  corner = if rng.below(2) == 0 {
    (sign * (positions - overlap), along)
  } else {
    (along, sign * (lines - overlap))
  }

  Trial {
    seed: u32(rng.below(1 << 32)),
    positions,
    lines,
    bands: 3,
    skew: rng.below(2),
    radius,
    corner,
    error: Offset { x: error_within(edit rng, radius), y: error_within(edit rng, radius) },
  }
}

// Whether the strips share 256 pixels, on average over the bands, when the second is moved.
fn shares_enough(nominal: Mosaic, across: Int, down: Int) -> Bool {
  (calibration, first, second) = (nominal.calibration, nominal.strips[0], nominal.strips[1])
  moved = Strip { ..second, x: second.x + across, y: second.y + down }
  var shared = 0
  for band, shifts in calibration.bands {
    for position in 0..calibration.positions.size {
      x = first.x + position - shifts.position_shift
      one = first.track(calibration, x, band) else continue
      other = moved.track(calibration, x, band) else continue
      shared += max(min(one.bottom, other.bottom) - max(one.top, other.top), 0)
    }
  }

  shared >= 256 * calibration.bands.size
}

fn shares_enough_around(nominal: Mosaic, middle: Offset, distance: Int) -> Bool {
  steps = List.filled_by(2 * distance + 1, i => i - distance)
  steps.all(x => steps.all(y => shares_enough(nominal, middle.x + x, middle.y + y)))
}

test "no weave puts a strip in a wrong place, if the search radius covers the error" (seed: u32) {
  var rng = random.new(seed)
  trial = narrow_trial(edit rng)
  period = 2 + trial.radius + rng.below(trial.radius + 1)
  (across, down) = each((period, 1000), (1000, period), (period, period))
  found =
    trial.lay_out((x, y, band) => speckled(x.floor_mod(F64(across)), y.floor_mod(F64(down)), band))
  expect found is :flagged(_) or found == :aligned(trial.error)
}

test "detail is aligned just if the strips share enough throughout the search" (seed: u32) {
  var rng = random.new(seed)
  trial = narrow_trial(edit rng)
  found = trial.lay_out(speckled)
  if not shares_enough_around(trial.nominal(), trial.error, 2) {
    expect found is :flagged(:too_small | :no_match)
  } else if shares_enough_around(trial.nominal(), Offset {}, trial.radius) {
    expect found == :aligned(trial.error)
  } else {
    expect found == :flagged(:narrow)
  }
}

test "detail in any one compared band aligns an overlap" {
  bands = each(2, 3, 8, 20)
  compared = compared_bands(bands)
  detailed = compared[each(0..compared.size)]
  trial = Trial { positions: 16, lines: 40, bands, skew: 0, corner: (4, 0) }
  found = trial.lay_out((x, y, band) => if band == detailed { speckled(x, y, 0) } else { 9000.0 })
  expect found == :aligned(trial.error)
}

const overlap_of_26 = Trial.straight(positions: 36, lines: 64, corner: (10, 0))

// Returns a period of 9 to 16 pixels, and an error within the search that's one period away from a
// whole pixel. So the wrong place fits exactly, and the true one may be anywhere between two
// pixels.
fn a_thread_out(edit rng: random.Rng) -> (F64, F64) {
  (near, far) = (F64(5 + rng.below(4)), 4.0 + F64(rng.below(17)) / 4.0)
  (near + far, if rng.below(2) == 0 { far } else { -far })
}

test "a weave that fits twice within the search is flagged, wherever between pixels it fits" (
  seed: u32,
  weave: Weave,
) {
  var rng = random.new(seed)
  ((across, x), (down, y)) = (a_thread_out(edit rng), a_thread_out(edit rng))
  for subpixel in [(x, 0.0), (0.0, y), (x, y)] {
    trial = Trial { ..overlap_of_26, subpixel, noise: 100 * rng.below(2) }
    expect trial.lay_out((u, v, _) => weave.at(u, v, across, down)) == :flagged(:ambiguous)
  }
}

test "detail that doesn't repeat is aligned at a nearest pixel, whatever the fraction" (seed: u32) {
  var rng = random.new(seed)
  whole = F64(jitter(edit rng, 7))
  for between in [F64(jitter(edit rng, 7)) + 0.5, 14.0 * rng.float() - 7.0] {
    for error in [(between, whole), (whole, between)] {
      trial = Trial { ..overlap_of_26, subpixel: error, noise: 2000 }
      found = trial.lay_out((x, y, _) => squares(x, y, (i, j) => speckle(i, j, Int(seed))))
      expect found is :aligned(offset)
        and (F64(offset.x) - error.0).abs() <= 0.6
        and (F64(offset.y) - error.1).abs() <= 0.6
    }
  }
}

test "a weave is flagged if the strips really share only the bare canvas between its holes" {
  (error, noise) = (each(6.0, 6.5), each(0, 100))
  trial = Trial {
    ..Trial.straight(positions: 40, lines: 80, corner: (28, 0)),
    subpixel: (error, 0.0),
    noise,
  }

  found = trial.lay_out((x, y, _) => Weave.holes.at(x + 4.0, y, error + 6.0, 13.0))
  expect found == :flagged(:ambiguous)
}

test "an overlap is too narrow if some offset in the search shares only stuck positions" {
  flaws = List.filled_by(each(1, 2), position => Flaw { position, response: :stuck(7) })
  trial = Trial { ..Trial.straight(positions: 40, lines: 200, corner: (30, 0)), flaws }
  expect trial.lay_out(speckled)
    == if flaws.size == 2 { :flagged(:narrow) } else { :aligned(Offset {}) }
}

test "one shared column is too little, and its lines don't show a match beyond the search either" {
  (left, flag) = each((39, Flag.too_small), (29, Flag.ambiguous))
  trial = Trial.straight(positions: 40, lines: 300, corner: (left, 0))
  found = trial.lay_out((x, y, _) => speckled(if flag is :too_small { x } else { 0.0 }, y, 0))
  expect found == :flagged(flag)
}

// Only one of the three offsets that fit has bare paint beside the patch to match.
test "a patch isn't aligned if stuck positions hide both of its edges" {
  trial = Trial {
    ..Trial.straight(positions: 44, lines: 64, corner: (24, 0)),
    row_shifts: List.filled_by(44, position => [7, 17, 26, 35].count(step => step <= position) - 2),
    error: Offset { x: -4, y: 1 },
    flaws: [13, 18, 26, 27, 34, 35].map(position => Flaw { position, response: :stuck(8224) }),
  }

  found = trial.lay_out((x, y, _) => {
    if 28.0 <= x < 36.0 and 20.0 <= y < 34.0 { 28_000.0 } else { 10_000.0 }
  })

  expect found == :flagged(:ambiguous)
}

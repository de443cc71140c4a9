import random
import ./fixtures { jitter, scanned_planes, speckle }
import ./mosaic { Mosaic }
import ./paintings { Weave, brushwork, grain, speckled }
import ./planes { Plane }
import ./trials { Flaw, Trial }

test "an overlap with detail is aligned exactly, through noise" (seed: u32, is_smooth: Bool) {
  var rng = random.new(seed)
  trial = Trial {
    seed,
    error: Offset { x: jitter(edit rng, 2), y: jitter(edit rng, 2) },
    noise: 4000,
  }

  expect trial.search((x, y) => if is_smooth { brushwork(x, y) } else { grain(x, y) })
    == :aligned(trial.error)
}

test "strips that are half a pixel out go to one of the two nearest pixels" {
  expect Trial { subpixel: (0.5, 0.0) }.search(brushwork) is :aligned(Offset { x: 1 | 2, y: -2 })
}

test "cracks that are only a pixel wide are aligned" {
  found = Trial { noise: 500 }.search((x, y) => {
    if y == x + 5.0 or y == 45.0 - x or y == 40.0 { 9000.0 } else { 30_000.0 }
  })

  expect found == :aligned(Trial {}.error)
}

test "a blank overlap is flagged" (seed: u32, is_noisy: Bool) {
  trial = Trial { seed, noise: if is_noisy { 500 } else { 0 } }
  expect trial.search((_, _) => 9000.0) == :flagged(:no_match)
}

test "stripes along the sweep aren't detail" {
  expect Trial { noise: each(0, 500) }.search((x, _) => grain(x, 0.0)) == :flagged(:no_match)
}

test "stripes across the sweep, a gradient and a regular weave fit many positions" {
  trial = Trial { noise: each(0, 500) }
  expect trial.search((_, y) => grain(0.0, y)) == :flagged(:ambiguous)
  expect trial.search((x, y) => 9000.0 + 70.3 * x + 210.7 * y) == :flagged(:ambiguous)
  expect trial.search((x, y) => grain((x + 30.0) % 3.0, (y + 30.0) % 4.0)) == :flagged(:ambiguous)
}

test "the rounding of a gentle slope isn't detail" {
  dim = [3, 11].map(position => Flaw { position, response: :percent(50) })
  trial = Trial { skew: each(0, 1), flaws: each([], dim) }
  (across, down) = each((79.03, 0.02), (0.37, 0.0), (0.113, 0.071))
  expect trial.search((x, y) => 20_000.0 + across * x + down * y) is :flagged(_)
}

test "strips could slide along one straight edge" {
  slope = each(0.0, 0.15, 0.4, 1.0, -1.7)
  trial = Trial { noise: 50, subpixel: (0.4, 0.0) }
  found = trial.search((x, y) => 20_000.0 + 9000.0 * (y - 24.0 - slope * (x - 13.0)).tanh())
  expect found == :flagged(:ambiguous)
}

test "a strip that's farther out than the search radius isn't moved" {
  expect Trial { error: Offset { y: each(3, -4) } }.search(grain) == :flagged(:out_of_reach)
  expect Trial { error: Offset { y: 6 } }.search(grain) == :flagged(:no_match)
  expect Trial { error: Offset { y: 6 } }.search(brushwork) is :flagged(_)
}

test "a gap or a sliver of an overlap is flagged" {
  expect Trial { corner: (20 - each(-9, 0, 7), 0), error: Offset {} }.search(grain)
    == :flagged(:too_small)
}

test "one shared column is too little, and its lines don't show a match beyond the search either" {
  (left, flag) = each((39, Flag.too_small), (29, Flag.ambiguous))
  trial = Trial.straight(positions: 40, lines: 300, corner: (left, 0))
  found = trial.lay_out((x, y, _) => speckled(if flag is :too_small { x } else { 0.0 }, y, 0))
  expect found == :flagged(flag)
}

// About half of these are at an end of the search, where the strips may share the least.
fn error_within(edit rng: random.Rng, radius: Int) -> Int {
  jitter(edit rng, 2 * radius).clamp(-radius, radius)
}

// The second strip is on any side of the first, and their overlap is about as narrow as the search
// allows. The search radius covers the error.
fn narrow_trial(edit rng: random.Rng) -> Trial {
  (positions, lines, radius) = (36 + rng.below(8), 36 + rng.below(8), rng.below(9))
  (overlap, sign, along) = (radius + rng.below(16), 2 * rng.below(2) - 1, jitter(edit rng, 3))
  corner = if rng.below(2) == 0 {
    (sign * (positions - overlap), along)
  } else {
    (along, sign * (lines - overlap))
  }

  Trial {
    seed: u32(rng.below(1 << 32)),
    positions,
    lines,
    bands: 3,
    skew: rng.below(2),
    radius,
    corner,
    error: Offset { x: error_within(edit rng, radius), y: error_within(edit rng, radius) },
  }
}

// Whether the strips share 256 pixels, on average over the bands, when the second is moved.
fn shares_enough(nominal: Mosaic, across: Int, down: Int) -> Bool {
  (calibration, first, second) = (nominal.calibration, nominal.strips[0], nominal.strips[1])
  moved = Strip { ..second, x: second.x + across, y: second.y + down }
  var shared = 0
  for band, shifts in calibration.bands {
    for position in 0..calibration.positions.size {
      x = first.x + position - shifts.position_shift
      one = first.track(calibration, x, band) else continue
      other = moved.track(calibration, x, band) else continue
      shared += max(min(one.bottom, other.bottom) - max(one.top, other.top), 0)
    }
  }

  shared >= 256 * calibration.bands.size
}

fn shares_enough_around(nominal: Mosaic, middle: Offset, distance: Int) -> Bool {
  steps = List.filled_by(2 * distance + 1, i => i - distance)
  steps.all(x => steps.all(y => shares_enough(nominal, middle.x + x, middle.y + y)))
}

test "detail is aligned just if the strips share enough throughout the search" (seed: u32) {
  var rng = random.new(seed)
  trial = narrow_trial(edit rng)
  found = trial.lay_out(speckled)
  if not shares_enough_around(trial.nominal(), trial.error, 2) {
    expect found is :flagged(:too_small | :no_match)
  } else if shares_enough_around(trial.nominal(), Offset {}, trial.radius) {
    expect found == :aligned(trial.error)
  } else {
    expect found == :flagged(:narrow)
  }
}

test "no weave puts a strip in a wrong place, if the search radius covers the error" (seed: u32) {
  var rng = random.new(seed)
  trial = narrow_trial(edit rng)
  period = 2 + trial.radius + rng.below(trial.radius + 1)
  (across, down) = each((period, 1000), (1000, period), (period, period))
  found =
    trial.lay_out((x, y, band) => speckled(x.floor_mod(F64(across)), y.floor_mod(F64(down)), band))
  expect found is :flagged(_) or found == :aligned(trial.error)
}

test "a weave is flagged if the strips really share only the bare canvas between its holes" {
  (error, noise) = (each(6.0, 6.5), each(0, 100))
  trial = Trial {
    ..Trial.straight(positions: 40, lines: 80, corner: (28, 0)),
    subpixel: (error, 0.0),
    noise,
  }

  found = trial.lay_out((x, y, _) => Weave.holes.at(x + 4.0, y, error + 6.0, 13.0))
  expect found == :flagged(:ambiguous)
}

test "the compared positions are all that the scores depend on" {
  var rng = random.new(1)
  calibration = fixtures.instrument(edit rng, 16, 3, skew: 1)
  first = Strip { x: 0, y: 0, lines: 70, sweep: :down }
  second = Strip { x: each(-30, -11, 0, 9, 17), y: 1, lines: 70, sweep: :up }
  whole = [first, second].map(strip => scanned_planes(calibration, strip, speckle)[1])
  cut = [(0, first, second), (1, second, first)].map(((side, strip, other)) => {
    positions = compared_positions(calibration, strip, other, radius: 0)
    Plane {
      first_position: positions.from,
      columns: whole[side].columns[positions.from..positions.to],
    }
  })

  found = [whole, cut].map(
    planes => correlation.scores(
      calibration,
      [1],
      Side { strip: first, planes: planes[..1] },
      Side { strip: second, planes: planes[1..] },
      rival_distance,
    )
  )
  expect found[0] == found[1]
}

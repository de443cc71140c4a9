import random
import ./fixtures { jitter, scanned_planes }
import ./geometry { Offset }
import ./paintings { Ground, brushwork, grain }
import ./trials { Glitch, Trial }

test "a spike stands out anywhere in a column, but a slope or an edge doesn't" {
  expect in_column([5, 5, 5, 5, 9, 5, 5, 0, 5, 5, 5, 5]) == [0, 0, 0, 0, 4, 0, 0, -5, 0, 0, 0, 0]
  expect in_column([9, 5, 5, 5, 5, 5, 5, 1]) == [4, 0, 0, 0, 0, 0, 0, -4]
  expect in_column([5, 5, 5, 9, 9, 5, 5, 5]) == [0, 0, 0, 4, 4, 0, 0, 0]
  expect in_column([1, 1, 1, 1, 2, 3, 4, 9, 9, 9, 9]).all(spike => spike == 0)
  expect in_column([7]) == [0]
}

// Both strips see bars of 90 and 110, but for `value` at one place. Once the second has moved, they
// share columns 3 and 4 of rows 8..24, so the bars give each a variance of 3,200 there.
fn gain_with(x: Int, y: Int, value: u16) -> Int {
  var rng = random.new(0)
  calibration = fixtures.instrument(edit rng, 5, 1, skew: 0)
  first = Strip { x: 0, y: 0, lines: 24, sweep: :down }
  second = Strip { x: 3, y: 8, lines: 24, sweep: :up }
  planes = [first, second].map(strip => scanned_planes(calibration, strip, (across, down, _) => {
    if (across, down) == (x, y) { value } else if down % 8 < 4 { 90 } else { 110 }
  }))

  gain(
    calibration,
    [0],
    Side { strip: first, planes: planes[0] },
    Side { strip: Strip { ..second, x: 2, y: 11 }, planes: planes[1] },
    Score {
      offset: Offset { x: 1, y: -3 },
      mismatch: 0,
      detail_shares: (unrelated, unrelated),  // The bars stand for detail.
      unexplained_share: 0,
      unexplained_variance: 0,
      basis: :detail,
    },
  )
}

// These were worked out by hand. A spike of 20 gives 400 / 3,975 inside the overlap, 400 / 3,200 on
// its rim, and nothing farther out.
test gain_with {
  3, 13, 110    => 0
  3, 13, 130    => 100_629
  2, 13, 130    => 125_000
  5, 13, 130    => 125_000
  4, 7, 130     => 125_000
  4, 24, 70     => 125_000
  1, 13, 130    => 0
  6, 13, 130    => 0
  4, 6, 130     => 0
  4, 25, 70     => 0
  2, 13, 65_535 => 2_000_000
}

test "one spike in each strip isn't detail" {
  glitches: List<Glitch> = [
    Glitch { strip: 0, row: 20, positions: Span { from: 10, to: 11 } },
    Glitch { strip: 1, row: 18, positions: Span { from: 6, to: 7 } },
  ]
  expect Trial { noise: 500, skew: 0, glitches }.search((_, _) => 9000.0) == :flagged(:spikes)
}

test "a faulty line in each strip may cost an alignment, but never makes or changes one" (
  seed: u32,
  ground: Ground,
  value: u16,
) {
  check_faulty_line(seed, ground, value)
}

fn check_faulty_line(seed: u32, ground: Ground, value: u16) {
  var rng = random.new(seed)
  sound = Trial { seed, noise: rng.below(500), skew: rng.below(2) }
  (row, position, width) = (rng.below(48), 2 + rng.below(7), 1 + rng.below(4))
  glitches = List.filled_by(2, strip => {
    from = position + if strip == 0 { sound.corner.0 } else { jitter(edit rng, 2) }
    positions = Span { from, to: from + width }
    Glitch { strip, row: (row + jitter(edit rng, 1)).clamp(0, 47), positions, value }
  })

  found = Trial { ..sound, glitches }.search((x, y) => ground.at(x, y))
  expect found is :flagged(_) or found == sound.search((x, y) => ground.at(x, y))
}

// With the tilt, one offset left the glitch in a column that met no other's lines.
test "a faulty line that passes for its own brightness doesn't make or change an alignment" {
  (seed, ground, value) = each((1054, Ground.faint_brushwork, 26_226), (1160, Ground.blank, 59_704))
  check_faulty_line(u32(seed), ground, u16(value))
}

test "a strip never moves so as to leave a fault just outside the overlap" {
  (row, from, to) = each((20, 7, 8), (45, 12, 13), (45, 0, 20))
  value = u16(31_000 + each(1..12) * 500)
  trial = Trial {
    skew: 0,
    glitches: [Glitch { strip: 0, row, positions: Span { from, to }, value }],
  }

  found = trial.search((x, y) => Ground.faint_brushwork.at(x, y))
  expect found is :flagged(_) or found == :aligned(trial.error)
}

test "faults along any side of an overlap may cost an alignment, but never change one" (seed: u32) {
  var rng = random.new(seed)
  sound = Trial { seed, noise: rng.below(100), skew: 0 }
  (strip, is_column, count) = (rng.below(2), rng.below(2) == 0, 1 + rng.below(12))

  // The strips share positions 7..20 and rows 0..46 of the first, and 0..13 and 2..48 of the
  // second.
  (row, position) = if strip == 0 { (45, 7) } else { (2, 12) }
  glitches = List.filled_by(count, _ => {
    from = if is_column { position } else { rng.below(20) }
    Glitch {
      strip,
      row: if is_column { rng.below(48) } else { row },
      positions: Span { from, to: from + 1 },
      value: u16(31_000 + jitter(edit rng, 16_000 / count.isqrt())),
    }
  })

  found = Trial { ..sound, glitches }.search((x, y) => Ground.faint_brushwork.at(x, y))
  expect found is :flagged(_) or found == :aligned(sound.error)
}

test "two faults that are close together don't hide each other" {
  glitches = [27, each(28, 29)].map(row => {
    Glitch { strip: 0, row, positions: Span { from: 7, to: 8 }, value: 21_600 }
  })

  expect Trial { skew: 0, glitches }.search((x, y) => Ground.faint_brushwork.at(x, y))
    == :flagged(:spikes)
}

test "faults are found in whichever compared band they are" {
  bands = each(2, 3, 8)
  (trial, plane) = (Trial { skew: 0, bands }, each(0..bands))
  meeting: List<Glitch> = [
    Glitch { strip: 0, row: 20, positions: Span { from: 10, to: 11 } },
    Glitch { strip: 1, row: 18, positions: Span { from: 6, to: 7 } },
  ]
  expect Trial { ..trial, noise: 500, glitches: meeting }.search((_, _) => 9000.0, plane)
    == :flagged(:spikes)

  for (strip, position) in [(0, 7), (1, 12)] {
    on_rim = [27, 28].map(row => {
      Glitch { strip, row, positions: Span { from: position, to: position + 1 }, value: 21_600 }
    })

    expect Trial { ..trial, glitches: on_rim }.search(
      (x, y) => Ground.faint_brushwork.at(x, y),
      plane,
    ) == :flagged(:spikes)
  }
}

test "strong detail is aligned in spite of spikes that don't meet" {
  glitches: List<Glitch> = [
    Glitch { strip: 0, row: 10, positions: Span { from: 12, to: 13 } },
    Glitch { strip: 1, row: 30, positions: Span { from: 6, to: 7 } },
  ]
  trial = Trial { noise: 500, skew: 0, glitches }
  expect trial.search(grain) == :aligned(trial.error)
  expect trial.search(brushwork) == :aligned(trial.error)
}

import random
import ./fixtures { jitter, scanned_planes, speckle }
import ./paintings { Ground, Sliding, brushwork, grain }
import ./planes { Plane }
import ./trials { Flaw, Flicker, Glitch, Response, Trial, drawn_flaws }

test "an overlap with detail is aligned exactly, through noise" (seed: u32, is_smooth: Bool) {
  var rng = random.new(seed)
  trial = Trial {
    seed,
    error: Offset { x: jitter(edit rng, 2), y: jitter(edit rng, 2) },
    noise: 4000,
  }

  expect trial.search((x, y) => if is_smooth { brushwork(x, y) } else { grain(x, y) })
    == :aligned(trial.error)
}

test "strips that are half a pixel out go to one of the two nearest pixels" {
  expect Trial { subpixel: (0.5, 0.0) }.search(brushwork) is :aligned(Offset { x: 1 | 2, y: -2 })
}

test "a blank overlap is flagged" (seed: u32, is_noisy: Bool) {
  trial = Trial { seed, noise: if is_noisy { 500 } else { 0 } }
  expect trial.search((_, _) => 9000.0) == :flagged(:no_match)
}

test "one spike in each strip isn't detail" {
  glitches: List<Glitch> = [
    Glitch { strip: 0, row: 20, positions: Span { from: 10, to: 11 } },
    Glitch { strip: 1, row: 18, positions: Span { from: 6, to: 7 } },
  ]
  expect Trial { noise: 500, skew: 0, glitches }.search((_, _) => 9000.0) == :flagged(:spikes)
}

test "a faulty line in each strip may cost an alignment, but never makes or changes one" (
  seed: u32,
  ground: Ground,
  value: u16,
) {
  check_faulty_line(seed, ground, value)
}

fn check_faulty_line(seed: u32, ground: Ground, value: u16) {
  var rng = random.new(seed)
  sound = Trial { seed, noise: rng.below(500), skew: rng.below(2) }
  (row, position, width) = (rng.below(48), 2 + rng.below(7), 1 + rng.below(4))
  glitches = List.filled_by(2, strip => {
    from = position + if strip == 0 { sound.corner.0 } else { jitter(edit rng, 2) }
    positions = Span { from, to: from + width }
    Glitch { strip, row: (row + jitter(edit rng, 1)).clamp(0, 47), positions, value }
  })

  found = Trial { ..sound, glitches }.search((x, y) => ground.at(x, y))
  expect found is :flagged(_) or found == sound.search((x, y) => ground.at(x, y))
}

// With the tilt, one offset left the glitch in a column that met no other's lines.
test "a faulty line that passes for its own brightness doesn't make or change an alignment" {
  (seed, ground, value) = each((1054, Ground.faint_brushwork, 26_226), (1160, Ground.blank, 59_704))
  check_faulty_line(u32(seed), ground, u16(value))
}

test "a strip never moves so as to leave a fault just outside the overlap" {
  (row, from, to) = each((20, 7, 8), (45, 12, 13), (45, 0, 20))
  value = u16(31_000 + each(1..12) * 500)
  trial = Trial {
    skew: 0,
    glitches: [Glitch { strip: 0, row, positions: Span { from, to }, value }],
  }

  found = trial.search((x, y) => Ground.faint_brushwork.at(x, y))
  expect found is :flagged(_) or found == :aligned(trial.error)
}

test "faults along any side of an overlap may cost an alignment, but never change one" (seed: u32) {
  var rng = random.new(seed)
  sound = Trial { seed, noise: rng.below(100), skew: 0 }
  (strip, is_column, count) = (rng.below(2), rng.below(2) == 0, 1 + rng.below(12))

  // The strips share positions 7..20 and rows 0..46 of the first, and 0..13 and 2..48 of the
  // second.
  (row, position) = if strip == 0 { (45, 7) } else { (2, 12) }
  glitches = List.filled_by(count, _ => {
    from = if is_column { position } else { rng.below(20) }
    Glitch {
      strip,
      row: if is_column { rng.below(48) } else { row },
      positions: Span { from, to: from + 1 },
      value: u16(31_000 + jitter(edit rng, 16_000 / count.isqrt())),
    }
  })

  found = Trial { ..sound, glitches }.search((x, y) => Ground.faint_brushwork.at(x, y))
  expect found is :flagged(_) or found == :aligned(sound.error)
}

test "two faults that are close together don't hide each other" {
  glitches = [27, each(28, 29)].map(row => {
    Glitch { strip: 0, row, positions: Span { from: 7, to: 8 }, value: 21_600 }
  })

  expect Trial { skew: 0, glitches }.search((x, y) => Ground.faint_brushwork.at(x, y))
    == :flagged(:spikes)
}

test "faults are found in whichever compared band they are" {
  bands = each(2, 3, 8)
  (trial, plane) = (Trial { skew: 0, bands }, each(0..bands))
  meeting: List<Glitch> = [
    Glitch { strip: 0, row: 20, positions: Span { from: 10, to: 11 } },
    Glitch { strip: 1, row: 18, positions: Span { from: 6, to: 7 } },
  ]
  expect Trial { ..trial, noise: 500, glitches: meeting }.search((_, _) => 9000.0, plane)
    == :flagged(:spikes)

  for (strip, position) in [(0, 7), (1, 12)] {
    on_rim = [27, 28].map(row => {
      Glitch { strip, row, positions: Span { from: position, to: position + 1 }, value: 21_600 }
    })

    expect Trial { ..trial, glitches: on_rim }.search(
      (x, y) => Ground.faint_brushwork.at(x, y),
      plane,
    ) == :flagged(:spikes)
  }
}

test "strong detail is aligned in spite of spikes that don't meet" {
  glitches: List<Glitch> = [
    Glitch { strip: 0, row: 10, positions: Span { from: 12, to: 13 } },
    Glitch { strip: 1, row: 30, positions: Span { from: 6, to: 7 } },
  ]
  trial = Trial { noise: 500, skew: 0, glitches }
  expect trial.search(grain) == :aligned(trial.error)
  expect trial.search(brushwork) == :aligned(trial.error)
}

test "cracks that are only a pixel wide are aligned" {
  found = Trial { noise: 500 }.search((x, y) => {
    if y == x + 5.0 or y == 45.0 - x or y == 40.0 { 9000.0 } else { 30_000.0 }
  })

  expect found == :aligned(Trial {}.error)
}

test "stripes along the sweep aren't detail" {
  expect Trial { noise: each(0, 500) }.search((x, _) => grain(x, 0.0)) == :flagged(:no_match)
}

test "stripes across the sweep, a gradient and a regular weave fit many positions" {
  trial = Trial { noise: each(0, 500) }
  expect trial.search((_, y) => grain(0.0, y)) == :flagged(:ambiguous)
  expect trial.search((x, y) => 9000.0 + 70.3 * x + 210.7 * y) == :flagged(:ambiguous)
  expect trial.search((x, y) => grain((x + 30.0) % 3.0, (y + 30.0) % 4.0)) == :flagged(:ambiguous)
}

test "strips could slide along one straight edge" {
  slope = each(0.0, 0.15, 0.4, 1.0, -1.7)
  trial = Trial { noise: 50, subpixel: (0.4, 0.0) }
  found = trial.search((x, y) => 20_000.0 + 9000.0 * (y - 24.0 - slope * (x - 13.0)).tanh())
  expect found == :flagged(:ambiguous)
}

test "a strip that's farther out than the search radius isn't moved" {
  expect Trial { error: Offset { y: each(3, -4) } }.search(grain) == :flagged(:out_of_reach)
  expect Trial { error: Offset { y: 6 } }.search(grain) == :flagged(:no_match)
  expect Trial { error: Offset { y: 6 } }.search(brushwork) is :flagged(_)
}

test "a gap or a sliver of an overlap is flagged" {
  expect Trial { corner: (20 - each(-9, 0, 7), 0), error: Offset {} }.search(grain)
    == :flagged(:too_small)
}

test "the compared positions are all that the scores depend on" {
  var rng = random.new(1)
  calibration = fixtures.instrument(edit rng, 16, 3, skew: 1)
  first = Strip { x: 0, y: 0, lines: 70, sweep: :down }
  second = Strip { x: each(-30, -11, 0, 9, 17), y: 1, lines: 70, sweep: :up }
  whole = [first, second].map(strip => scanned_planes(calibration, strip, speckle)[1])
  cut = [(0, first, second), (1, second, first)].map(((side, strip, other)) => {
    positions = compared_positions(calibration, strip, other, radius: 0)
    Plane {
      first_position: positions.from,
      columns: whole[side].columns[positions.from..positions.to],
    }
  })

  found = [whole, cut].map(
    planes => correlation.scores(
      calibration,
      [1],
      Side { strip: first, planes: planes[..1] },
      Side { strip: second, planes: planes[1..] },
      rival_distance,
    )
  )
  expect found[0] == found[1]
}

test "faulty positions never fix a strip that could slide" (seed: u32, painting: Sliding) {
  var rng = random.new(seed)
  trial = Trial { ..Trial.drawn(edit rng), flaws: drawn_flaws(edit rng) }
  expect trial.search((x, y) => painting.at(x, y)) is :flagged(_)
}

test "positions that read too much by a fixed amount never fix a strip that could slide" (
  seed: u32,
  painting: Sliding,
) {
  var rng = random.new(seed)
  response = Response.raised(rng.below(20_000))
  raised = drawn_flaws(edit rng).map(flaw => Flaw { ..flaw, response })
  trial = Trial { ..Trial.drawn(edit rng), flaws: raised }
  expect trial.search((x, y) => painting.at(x, y)) is :flagged(_)
}

test "the sound positions' detail is aligned, in whichever band the faulty ones are" (
  seed: u32,
  has_edge: Bool,
) {
  var rng = random.new(seed)
  bands = 1 + rng.below(3)
  trial = Trial { ..Trial.drawn(edit rng), flaws: drawn_flaws(edit rng), bands, lines: 96 }

  found = trial.search((x, y) => {
    brushwork(x, y) / 8.0 + if has_edge and y < 24.0 { 10_000.0 } else { 0.0 }
  }, plane: rng.below(bands))

  // With a jagged tilt a level edge isn't whole lines, and can outweigh the rest as any edge can.
  expect found == :aligned(trial.error)
    or (has_edge and trial.skew > 0 and found == :flagged(:ambiguous))
}

// The paint is bare but for a patch that ends at x = 13 and has no other side in the overlap.
fn corner(x: F64, y: F64) -> F64 {
  if x < 13.0 and 15.0 <= y < 30.0 { 28_000.0 } else { 10_000.0 }
}

test "bare paint isn't taken for stuck positions" {
  trial = Trial { skew: 0, flaws: each([], [Flaw { position: 17, response: :percent(50) }]) }
  expect trial.search(corner) == :aligned(trial.error)
}

test "a strip isn't moved on a guess at an edge that a stuck position hides" {
  // With no noise, one that's stuck at just the bare paint's value is the same as more bare paint.
  (noise, value) = (each(0, 200), u16(each(0, 10_000, 10_001, 28_000)))
  if (noise, value) == (0, 10_000) { return }
  trial = Trial { skew: 0, noise, flaws: [Flaw { position: each(0..20), response: :stuck(value) }] }
  found = trial.search(corner)
  expect found is :flagged(_) or found == :aligned(trial.error)
}

test "flicker never fixes a strip that could slide" (seed: u32, painting: Sliding, adds: Bool) {
  var rng = random.new(seed)
  trial = Trial { ..Trial.drawn(edit rng), flicker: Flicker { ..Flicker.drawn(edit rng), adds } }
  expect trial.search((x, y) => painting.at(x, y)) is :flagged(_)
}

test "flicker together with faulty positions never fixes a strip that could slide" (
  seed: u32,
  painting: Sliding,
) {
  var rng = random.new(seed)
  trial = Trial {
    ..Trial.drawn(edit rng),
    flicker: Flicker.drawn(edit rng),
    flaws: drawn_flaws(edit rng),
  }

  expect trial.search((x, y) => painting.at(x, y)) is :flagged(_)
}

test "detail that's fainter than the flicker is aligned" (seed: u32, is_smooth: Bool) {
  var rng = random.new(seed)
  trial = Trial {
    ..Trial.drawn(edit rng),
    flicker: Flicker.drawn(edit rng),
    flaws: drawn_flaws(edit rng),
    lines: 96,
  }

  found = trial.search((x, y) => {
    if is_smooth { Ground.faint_brushwork.at(x, y) } else { Ground.faint_grain.at(x, y) }
  })

  // What's left of flicker that's well over 3% can look like spikes.
  expect found == :aligned(trial.error)
    or (trial.flicker.depth > 0.03 and found == :flagged(:spikes))
}

test "an overlap that only has brighter and darker lines to go by is ambiguous" {
  flicker = Flicker { depth: 0.03, rhythm: :repeated(each(1, 99)) }
  trial = Trial { noise: each(0, 100), skew: 0, flicker }
  expect trial.search((_, _) => 20_000.0) == :flagged(:ambiguous)
  expect trial.search((x, y) => Sliding.upright_stripes.at(x, y)) == :flagged(:ambiguous)

  // Under steady light, level stripes over upright ones would give the very same files.
  steady = Trial { ..trial, flicker: Flicker {} }
  expect steady.search((x, y) => (9000.0 + grain(x, 0.0) / 2.0) * (0.9 + grain(0.0, y) / 2e5))
    == :flagged(:ambiguous)
}

test "the rounding of a gentle slope isn't detail" {
  dim = [3, 11].map(position => Flaw { position, response: :percent(50) })
  trial = Trial { skew: each(0, 1), flaws: each([], dim) }
  (across, down) = each((79.03, 0.02), (0.37, 0.0), (0.113, 0.071))
  expect trial.search((x, y) => 20_000.0 + across * x + down * y) is :flagged(_)
}

test "raised positions don't fix a strip along an edge in the corner of the search" {
  raised = [11, 16].map(position => Flaw { position, response: :raised(8317) })
  trial = Trial { error: Offset { x: -2 }, skew: 0, flaws: raised }
  expect trial.search((x, y) => Sliding.slanted_edge.at(x, y)) == :flagged(:ambiguous)
}

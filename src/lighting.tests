import random
import ./paintings { Ground, Sliding, grain }
import ./trials { Flicker, Trial, drawn_flaws }

test "a profile spans a sample's range, and keeps the sums' differences" {
  var sums = List.filled(4, F32(0.0))
  add_column(edit sums, [10, 20, 30, 10], 2.0)
  add_column(edit sums, [100, 100, 180, 100], 0.5)
  profile = Profile.of(sums)
  expect profile.values == [0, 16_384, 65_535, 0]
  expect (profile.unit * 65_535.0).is_near(80.0, 0.001)
}

test "lines that are all as bright have a flat profile" {
  expect Profile.of([7.5, 7.5]) == Profile { values: [0, 0], unit: 0.0 }
}

test "flicker never fixes a strip that could slide" (seed: u32, painting: Sliding, adds: Bool) {
  var rng = random.new(seed)
  trial = Trial { ..Trial.drawn(edit rng), flicker: Flicker { ..Flicker.drawn(edit rng), adds } }
  expect trial.search((x, y) => painting.at(x, y)) is :flagged(_)
}

test "flicker together with faulty positions never fixes a strip that could slide" (
  seed: u32,
  painting: Sliding,
) {
  var rng = random.new(seed)
  trial = Trial {
    ..Trial.drawn(edit rng),
    flicker: Flicker.drawn(edit rng),
    flaws: drawn_flaws(edit rng),
  }

  expect trial.search((x, y) => painting.at(x, y)) is :flagged(_)
}

test "detail that's fainter than the flicker is aligned" (seed: u32, is_smooth: Bool) {
  var rng = random.new(seed)
  trial = Trial {
    ..Trial.drawn(edit rng),
    flicker: Flicker.drawn(edit rng),
    flaws: drawn_flaws(edit rng),
    lines: 96,
  }

  found = trial.search((x, y) => {
    if is_smooth { Ground.faint_brushwork.at(x, y) } else { Ground.faint_grain.at(x, y) }
  })

  // What's left of flicker that's well over 3% can look like spikes.
  expect found == :aligned(trial.error)
    or (trial.flicker.depth > 0.03 and found == :flagged(:spikes))
}

test "an overlap that only has brighter and darker lines to go by is ambiguous" {
  flicker = Flicker { depth: 0.03, rhythm: :repeated(each(1, 99)) }
  trial = Trial { noise: each(0, 100), skew: 0, flicker }
  expect trial.search((_, _) => 20_000.0) == :flagged(:ambiguous)
  expect trial.search((x, y) => Sliding.upright_stripes.at(x, y)) == :flagged(:ambiguous)

  // Under steady light, level stripes over upright ones would give the very same files.
  steady = Trial { ..trial, flicker: Flicker {} }
  expect steady.search((x, y) => (9000.0 + grain(x, 0.0) / 2.0) * (0.9 + grain(0.0, y) / 2e5))
    == :flagged(:ambiguous)
}

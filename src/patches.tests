import random
import ./fixtures
import ./mosaic { Mosaic, Strip }

test "each row's patches give its pixels their sources, from left to right" (seed: u32) {
  var rng = random.new(seed)
  scene = fixtures.jumbled_mosaic(edit rng)
  band = rng.below(scene.calibration.bands.size)
  patches = of_runs(runs.in_picture(scene, band), scene, proof_only(band))
  bounds = scene.bounds()
  for y in 0..bounds.bottom {
    var drawn = List<(Int, Int, Int, Int)>(), expected = List<(Int, Int, Int, Int)>()
    for patch in patches.filter(patch => patch.top <= y < patch.bottom) {
      line = scene.strips[patch.strip].flip(patch.row + y - patch.top)
      for k in 0..patch.width {
        drawn.push((patch.left + k, patch.strip, line, patch.position + k))
      }
    }

    for x in 0..bounds.right {
      source = scene.source(x, y, band) else continue
      expected.push((x, source.strip, source.line, source.position))
    }

    expect drawn == expected
  }
}

test "a strip with no skew is one patch" {
  var rng = random.new(0)
  scene = Mosaic {
    calibration: fixtures.instrument(edit rng, 5, 1, skew: 0),
    strips: [Strip { x: 0, y: 0, lines: 9, sweep: :up }],
  }

  expect of_runs(runs.in_picture(scene, 0), scene, proof_only(0))
    == [Patch { left: 0, width: 5, top: 0, bottom: 9, strip: 0, row: 0, position: 0 }]
}

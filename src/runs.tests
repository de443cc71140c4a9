import random
import ./fixtures

test "the runs give each pixel the source that its spectrum has, once" (seed: u32) {
  var rng = random.new(seed), drawn = Map<(Int, Int), Source>()
  scene = fixtures.jumbled_mosaic(edit rng)
  band = rng.below(scene.calibration.bands.size)
  for run in in_picture(scene, band) {
    for y in run.top..run.bottom {
      expect not drawn.has((run.x, y))
      drawn[(run.x, y)] = Source {
        ..run.first,
        line: run.first.line + (y - run.top) * run.line_step,
      }
    }
  }

  bounds = scene.bounds()
  for x in -1..=bounds.right {
    for y in -1..=bounds.bottom { expect drawn.get((x, y)) == scene.source(x, y, band) }
  }
}

test "the table has a row for each run" {
  first = Source { strip: 1, line: 9, position: 4, band: 7 }
  expect sources_table([Run { x: 3, top: 2, bottom: 12, first, line_step: -1 }])
    == "x,y,pixels,strip,line,line_step,position,band\n3,2,10,1,9,-1,4,7\n"
}

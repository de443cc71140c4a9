// Draws one wavelength's picture, a slab of rows at a time.
import ./planes { Plane }
import ./png { Slab, slab_rows }
import ./runs { Run }
import ./vectors { tile }

// Returns a run's values from top to bottom. `planes` has one for each strip.
fn values_of(run: Run, planes: [Plane]) -> [u16] {
  column = planes[run.first.strip].column(run.first.position)
  start = if run.line_step > 0 { run.first.line } else { column.size - 1 - run.first.line }
  column[start..start + run.bottom - run.top]
}

pub fn draw_slab(runs: [Run], planes: [Plane], width: Int, top: Int) -> Slab {
  stride = width.round_up(tile)
  var columns = List.filled(stride, [png.missing; slab_rows])
  for run in runs {
    (from, to) = (max(run.top, top), min(run.bottom, top + slab_rows))
    if from >= to { continue }
    values = values_of(run, planes)[from - run.top..to - run.top]
    vectors.paste(values, edit columns[run.x][from - top..to - top])
  }

  var pixels = List.filled(slab_rows * stride, png.missing)
  for x in 0..stride by tile {
    vectors.transpose_pixels(columns[x..x + tile], edit pixels[x..], stride)
  }

  Slab { pixels, stride }
}

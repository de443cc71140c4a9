// Draws one wavelength's picture, a slab of rows at a time.
import ./planes { Plane }
import ./png { Slab, slab_rows }
import ./runs { Run }
import ./vectors { tile }

// Each column's part of a slab is far from the last one's in memory, so it's fetched this many runs
// ahead of its use.
const prefetch_distance = 12

// Returns the values that a run has in the slab that starts at row `top`, from top to bottom.
fn values_in_slab(run: Run, planes: [Plane], top: Int) -> [u16] {
  column = planes[run.first.strip].column(run.first.position)
  (from, to) = (max(run.top, top), min(run.bottom, top + slab_rows))
  if from >= to { return column[..0] }
  start = if run.line_step > 0 { run.first.line } else { column.size - 1 - run.first.line }
  column[start + from - run.top..start + to - run.top]
}

// `planes` has one for each strip.
pub fn draw_slab(runs: [Run], planes: [Plane], width: Int, top: Int) -> Slab {
  stride = width.round_up(tile)
  var columns = List.filled(stride, [png.missing; slab_rows])
  for index, run in runs {
    if runs.get(index + prefetch_distance) is some(later) {
      ahead = values_in_slab(later, planes, top)
      if not ahead.is_empty() {
        ahead.prefetch(0)
        ahead.prefetch(ahead.size - 1)
      }
    }

    values = values_in_slab(run, planes, top)
    if values.is_empty() { continue }
    row = max(run.top - top, 0)
    vectors.paste(values, edit columns[run.x][row..row + values.size])
  }

  var pixels = List.filled(slab_rows * stride, png.missing)
  for x in 0..stride by tile {
    vectors.transpose_pixels(columns[x..x + tile], edit pixels[x..], stride)
  }

  Slab { pixels, stride }
}

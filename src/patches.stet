// Joins a picture's runs into rectangles, so that it can be drawn a row at a time.
import ./mosaic { Strip }
import ./runs { Run }

// Runs that lie side by side, both in the picture and in their strip. The top left pixel is at
// `position` of `row`, and a strip's rows count from its top whichever way it was swept.
pub data Patch { left: Int, width: Int, top: Int, bottom: Int, strip: Int, row: Int, position: Int }

fn Patch.of(run: Run, strips: [Strip]) -> Patch {
  first = run.first
  Patch {
    left: run.x,
    width: 1,
    top: run.top,
    bottom: run.bottom,
    strip: first.strip,
    row: strips[first.strip].flip(first.line),
    position: first.position,
  }
}

// The column that would continue this patch to the right.
fn Patch.next_column(self) -> Patch {
  Patch { ..self, left: @left + @width, width: 1, position: @position + @width }
}

// `shown` is in order of x, and then of top. The patches are in order of their left edges.
pub fn of_runs(shown: [Run], strips: [Strip]) -> List<Patch> {
  var patches = List<Patch>()

  // The indexes of the patches that reach the previous column and this one, from the top down.
  var previous = List<Int>(), current = List<Int>()
  for column in shown.chunks_by(run => run.x) {
    for run in column {
      patch = Patch.of(run, strips)
      beside = previous.get(previous.partition_point(index => patches[index].top < run.top))
      if beside is some(index) and patches[index].next_column() == patch {
        patches[index].width += 1
        current.push(index)
      } else {
        current.push(patches.size)
        patches.push(patch)
      }
    }

    swap(edit previous, edit current)
    current.clear()
  }

  patches
}

// Joins a picture's runs into rectangles, so that it can be drawn a row at a time.
import ./mosaic { Mosaic, Source }
import ./runs { Run }

// Runs that lie side by side, both in the picture and in their strip. The top left pixel is at
// `position` of `row`, and a strip's rows count from its top whichever way it was swept.
pub data Patch { left: Int, width: Int, top: Int, bottom: Int, strip: Int, row: Int, position: Int }

pub spec fn Patch.covers(self, x: Int, y: Int) -> Bool {
  @left <= x < @left + @width and @top <= y < @bottom
}

// Whether the patch takes pixel (x, y) from this sample's strip, line and position.
pub spec fn Patch.names(self, mosaic: Mosaic, sample: Source, x: Int, y: Int) -> Bool {
  strip = mosaic.find(@strip) else return false
  row = if strip.sweep is :down { sample.line } else { strip.lines - 1 - sample.line }
  sample.strip == @strip and sample.position == @position + x - @left and row == @row + y - @top
}

// Whether each of its pixels was measured, and comes from the sample that belongs there.
pub spec fn Patch.is_faithful(self, mosaic: Mosaic, band: Int) -> Bool {
  @width > 0 and @top < @bottom and every x: Int, y: Int {
    if @covers(x, y) {
      any sample: Source {
        mosaic.shows(sample, x, y, band) and @names(mosaic, sample, x, y)
      }
    }
  }
}

pub spec fn Patch.spans(self, run: Run) -> Bool {
  @left <= run.x < @left + @width and (@top, @bottom) == (run.top, run.bottom)
}

fn Patch.of(run: Run, mosaic: Mosaic) -> Patch {
  first = run.first
  Patch {
    left: run.x,
    width: 1,
    top: run.top,
    bottom: run.bottom,
    strip: first.strip,
    row: mosaic.strip(first.strip).flip(first.line),
    position: first.position,
  }
}

// The column that would continue this patch to the right.
fn Patch.next_column(self) -> Patch {
  Patch { ..self, left: @left + @width, width: 1, position: @position + @width }
}

// `shown` is in order of x, and then of top. The patches are in order of their left edges.
pub fn of_runs(shown: [Run], mosaic: Mosaic, band: ProofOnly<Int>) -> List<Patch> {
  proved require every run in shown { run.is_faithful(mosaic, band) }
  claim every patch in result { patch.is_faithful(mosaic, band) }
  claim every run in shown {
    any patch in result { patch.spans(run) }
  }

  var patches = List<Patch>()

  // The indexes of the patches that reach the previous column and this one, from the top down.
  var previous = List<Int>(), current = List<Int>()
  for at, run in shown {
    if at > 0 and shown[at - 1].x != run.x {
      swap(edit previous, edit current)
      current.clear()
    }

    patch = Patch.of(run, mosaic)
    proof column_is_faithful(mosaic, band, run, patch)
    beside = previous.get(previous.partition_point(index => patches[index].top < run.top))
    if beside is some(index) and patches[index].next_column() == patch {
      patches[index].width += 1
      current.push(index)
    } else {
      current.push(patches.size)
      patches.push(patch)
    }
  }

  patches
}

proof fn column_is_faithful(mosaic: Mosaic, band: Int, run: Run, patch: Patch) {
  require run.is_faithful(mosaic, band), patch.width == 1, patch.spans(run)
  require patch.names(mosaic, run.first, run.x, run.top)
  claim patch.is_faithful(mosaic, band)

  prove every x: Int, y: Int {
    if patch.covers(x, y) {
      any sample: Source {
        mosaic.shows(sample, x, y, band) and patch.names(mosaic, sample, x, y)
      }
    }
  } by {
    sample = Source { ..run.first, line: run.first.line + (y - run.top) * run.line_step }
    prove run.names(sample, y)
    prove mosaic.shows(sample, x, y, band)
    prove patch.names(mosaic, sample, x, y)
  }
}

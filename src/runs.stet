// Describes a whole picture as vertical runs of pixels. The same runs are drawn and are written out
// as the picture's table of sources.
import ./mosaic { Mosaic, Source }

// Rows top..bottom of column x, which one sensor element measured on consecutive lines. `first` is
// the top pixel's source, and `line_step` is 1 or -1.
pub data Run { x: Int, top: Int, bottom: Int, first: Source, line_step: Int }

// Whether the run names this sample for row y, as a reader of the table of sources works it out.
pub spec fn Run.names(self, sample: Source, y: Int) -> Bool {
  @top <= y < @bottom
    and sample.line == @first.line + (y - @top) * @line_step
    and (sample.strip, sample.position, sample.band) == (@first.strip, @first.position, @first.band)
}

// Whether each pixel of the run is the sample that belongs at that very place.
pub spec fn Run.is_faithful(self, mosaic: Mosaic, band: Int) -> Bool {
  strip = mosaic.find(@first.strip) else return false
  @top < @bottom
    and @line_step == (if strip.sweep is :down { 1 } else { -1 })
    and mosaic.shows(@first, @x, @top, band)
    and 0 <= @first.line + (@bottom - 1 - @top) * @line_step < strip.lines
    and every sample: Source, y: Int {
      if @top <= y < @bottom { @names(sample, y) == mosaic.shows(sample, @x, y, band) }
    }
}

// Whether the runs go by x and then downward, so that no two share a pixel.
pub spec fn are_in_order(runs: [Run]) -> Bool {
  every j in 0..runs.size {
    every i in 0..j {
      runs[i].x < runs[j].x or (runs[i].x == runs[j].x and runs[i].bottom <= runs[j].top)
    }
  }
}

// Whether each strip measured either all of the rows top..bottom of a column, or none.
spec fn has_no_edge(mosaic: Mosaic, x: Int, top: Int, bottom: Int, band: Int) -> Bool {
  every strip in mosaic.strips {
    if mosaic.calibration.bands.get(band) is some(true_band)
        and mosaic.calibration.positions.get(x - strip.x + true_band.position_shift) is some(shifts)
        and 0 <= band + shifts.band_shift < mosaic.calibration.bands.size {
      start = strip.y - shifts.row_shift
      not (top < start < bottom) and not (top < start + strip.lines < bottom)
    }
  }
}

proof fn holds_between_edges(mosaic: Mosaic, band: Int, run: Run) {
  require run.top < run.bottom, has_no_edge(mosaic, run.x, run.top, run.bottom, band)
  require mosaic.shows(run.first, run.x, run.top, band)
  require run.line_step == if mosaic.strip(run.first.strip).sweep is :down { 1 } else { -1 }
  claim run.is_faithful(mosaic, band)

  prove every sample: Source, y: Int {
    if run.top <= y < run.bottom and mosaic.measured(sample, run.x, y, band) {
      run.names(sample, y) or mosaic.outranks(run.first.strip, sample.strip, run.x)
    }
  } by {
    step = if mosaic.strip(sample.strip).sweep is :down { 1 } else { -1 }
    prove mosaic.measured(
      Source { ..sample, line: sample.line - (y - run.top) * step },
      run.x,
      run.top,
      band,
    )
  }

  prove every sample: Source, y: Int {
    if run.top <= y < run.bottom and mosaic.shows(sample, run.x, y, band) { run.names(sample, y) }
  } by {
    prove run.names(Source { ..run.first, line: run.first.line + (y - run.top) * run.line_step }, y)
  }
}

// Returns the first row below y at which some strip starts or ends in this column, or else
// `height`.
fn next_edge(mosaic: Mosaic, x: Int, y: Int, band: Int, height: Int) -> Int {
  require y < height
  claim y < result <= height
  claim has_no_edge(mosaic, x, y, result, band)

  var edge = height
  for strip in mosaic.strips {
    track = strip.track(mosaic.calibration, x, band) else continue
    if y < track.top { edge = min(edge, track.top) }
    if y < track.bottom { edge = min(edge, track.bottom) }
  }

  edge
}

pub fn in_column(mosaic: Mosaic, x: Int, band: Int, height: Int) -> List<Run> {
  claim every run in result { run.x == x and run.is_faithful(mosaic, band) }
  claim are_in_order(result)
  claim every sample: Source, y: Int {
    if 0 <= y < height and mosaic.measured(sample, x, y, band) {
      any run in result { run.top <= y < run.bottom }
    }
  }

  var runs = List<Run>(), top = 0
  while top < height {
    bottom = next_edge(mosaic, x, top, band, height)
    if mosaic.source(x, top, band) is some(first) {
      line_step = if mosaic.strip(first.strip).sweep is :down { 1 } else { -1 }
      run = Run { x, top, bottom, first, line_step }
      proof holds_between_edges(mosaic, band, run)
      runs.push(run)
    } else {
      prove every sample: Source, y: Int {
        if top <= y < bottom { not mosaic.measured(sample, x, y, band) }
      }
    }

    top = bottom
  }

  runs
}

pub fn in_picture(mosaic: Mosaic, band: Int) -> List<Run> {
  claim every run in result { run.is_faithful(mosaic, band) }
  claim are_in_order(result)
  claim every sample: Source, x: Int, y: Int {
    if x >= 0 and y >= 0 and mosaic.measured(sample, x, y, band) {
      any run in result { run.x == x and run.top <= y < run.bottom }
    }
  }

  bounds = mosaic.bounds()
  var runs = List<Run>()
  for column in 0..bounds.right {
    invariant every sample: Source, x: Int, y: Int {
      if 0 <= x < column and y >= 0 and mosaic.measured(sample, x, y, band) {
        any run in runs { run.x == x and run.top <= y < run.bottom }
      }
    }

    runs.append(in_column(mosaic, column, band, bounds.bottom))
  }

  runs
}

// A picture takes each pixel from the same sample as the spectrum at that spot does.
pub proof fn pictures_agree_with_spectra(mosaic: Mosaic, band: Int, run: Run, y: Int) {
  require run.is_faithful(mosaic, band), run.top <= y < run.bottom
  claim if mosaic.source(run.x, y, band) returns in_spectrum {
    every sample: Source { run.names(sample, y) == (in_spectrum == sample) }
  }
}

pub fn sources_table(runs: [Run]) -> Text {
  var rows = "x,y,pixels,strip,line,line_step,position,band\n"
  for run in runs {
    rows.add("{run.x},{run.top},{run.bottom - run.top},{run.first.strip},{run.first.line},")
    rows.add("{run.line_step},{run.first.position},{run.first.band}\n")
  }

  rows
}

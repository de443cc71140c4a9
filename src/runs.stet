// Describes a whole picture as vertical runs of pixels. The same runs are drawn and are written out
// as the picture's table of sources.
import ./mosaic { Mosaic, Source }

// Rows top..bottom of column x, which one sensor element measured on consecutive lines. `first` is
// the top pixel's source, and `line_step` is 1 or -1.
pub data Run { x: Int, top: Int, bottom: Int, first: Source, line_step: Int }

// Whether each pixel of the run is a sample that measured that very place.
pub spec fn Run.is_faithful(self, mosaic: Mosaic, band: Int) -> Bool {
  every y in @top..@bottom {
    every sample: Source {
      if sample.line == @first.line + (y - @top) * @line_step
          and (sample.strip, sample.position, sample.band)
            == (@first.strip, @first.position, @first.band) {
        mosaic.measured(sample, @x, y, band)
      }
    }
  }
}

// Returns the first row below y at which some strip starts or ends in this column, or else
// `height`.
fn next_edge(mosaic: Mosaic, x: Int, y: Int, band: Int, height: Int) -> Int {
  require y < height
  claim y < result <= height
  claim every strip in mosaic.strips {
    if strip.track(mosaic.calibration, x, band) is some(track) {
      not (y < track.top < result) and not (y < track.bottom < result)
    }
  }

  var edge = height
  for strip in mosaic.strips {
    track = strip.track(mosaic.calibration, x, band) else continue
    if y < track.top { edge = min(edge, track.top) }
    if y < track.bottom { edge = min(edge, track.bottom) }
  }

  edge
}

pub fn in_column(mosaic: Mosaic, x: Int, band: Int, height: Int) -> List<Run> {
  claim every run in result { run.x == x and run.is_faithful(mosaic, band) }
  claim every sample: Source, y: Int {
    if 0 <= y < height and mosaic.measured(sample, x, y, band) {
      any run in result { run.top <= y < run.bottom }
    }
  }

  var runs = List<Run>(), top = 0
  while top < height {
    bottom = next_edge(mosaic, x, top, band, height)
    if mosaic.source(x, top, band) is some(first) {
      line_step = if mosaic.strips[first.strip].sweep is :down { 1 } else { -1 }
      runs.push(Run { x, top, bottom, first, line_step })
    } else {
      prove every sample: Source, y: Int {
        if top <= y < bottom { not mosaic.measured(sample, x, y, band) }
      }
    }

    top = bottom
  }

  runs
}

pub fn in_picture(mosaic: Mosaic, band: Int) -> List<Run> {
  bounds = mosaic.bounds()
  var runs = List<Run>()
  for x in 0..bounds.right { runs.append(in_column(mosaic, x, band, bounds.bottom)) }
  runs
}

pub fn sources_table(runs: [Run]) -> Text {
  var rows = "x,y,pixels,strip,line,line_step,position,band\n"
  for run in runs {
    rows.add("{run.x},{run.top},{run.bottom - run.top},{run.first.strip},{run.first.line},")
    rows.add("{run.line_step},{run.first.position},{run.first.band}\n")
  }

  rows
}

// Where the strips lie, and so which raw sample is shown at each place and wavelength.
// x counts pixels to the right, and y counts them down.
import ./calibration { Calibration }
import ./manifest { Count, Manifest, Sweep }

// (x, y) is where the strip's top left sample would lie if the instrument had no skew.
pub data Strip { x: Int, y: Int, lines: Count, sweep: Sweep }

// Turns a line's number into that of its row, counted from the strip's top, or the other way round.
pub fn Strip.flip(self, index: Int) -> Int {
  if @sweep is :down { index } else { @lines - 1 - index }
}

// A sample's address in the raw files.
pub data Source { strip: Int, line: Int, position: Int, band: Int }

// Some consecutive strips of a scan, which are usually all of them. A strip always goes by its
// number in the scan, and `first_number` is that of `strips[0]`.
pub data Mosaic { calibration: Calibration, strips: List<Strip>, first_number: Size = 0 }

pub fn Mosaic.strip(self, number: Int) -> Strip { @strips[number - @first_number] }

pub spec fn Mosaic.find(self, number: Int) -> Strip? { @strips.get(number - @first_number) }

// Whether its strips have the lengths and the alternating sweeps that scan.json gives.
pub spec fn Mosaic.has_strips_of(self, manifest: Manifest) -> Bool {
  @first_number + @strips.size <= manifest.strips.size and every i, strip in @strips {
    number = @first_number + i
    strip.lines == manifest.strips[number].lines
      and (strip.sweep == manifest.first_sweep) == (number % 2 == 0)
  }
}

// The column of the painting that one sensor element saw during one strip: rows top..bottom.
pub data Track { position: Int, band: Int, top: Int, bottom: Int }

// Whether the sample exists, and measured this place at this band's wavelength. This is the meaning
// of the calibration table. It goes from a sample to its place, while the code goes the other way.
pub spec fn Mosaic.measured(self, sample: Source, x: Int, y: Int, band: Int) -> Bool {
  strip = @find(sample.strip) else return false
  position = @calibration.positions.get(sample.position) else return false
  true_band = @calibration.bands.get(band) else return false
  row = if strip.sweep is :down { sample.line } else { strip.lines - 1 - sample.line }
  0 <= sample.line < strip.lines
    and 0 <= sample.band < @calibration.bands.size
    and band == sample.band - position.band_shift
    and x == strip.x + sample.position - true_band.position_shift
    and y == strip.y + row - position.row_shift
}

// Whether `strip` has the better right to column x: its middle is nearer, or it's earlier and the
// two are equally near. Every strip is as wide as the calibration table.
pub spec fn Mosaic.outranks(self, strip: Int, other: Int, x: Int) -> Bool {
  (some(one), some(two)) = (@find(strip), @find(other)) else return false
  last = @calibration.positions.size - 1
  near = ((x - one.x) - (one.x + last - x)).abs()
  far = ((x - two.x) - (two.x + last - x)).abs()
  near < far or (near == far and strip < other)
}

// Whether this is the sample that belongs at a place and wavelength, in pictures and spectra alike.
pub spec fn Mosaic.shows(self, sample: Source, x: Int, y: Int, band: Int) -> Bool {
  @measured(sample, x, y, band) and every other: Source {
    if @measured(other, x, y, band) { other == sample or @outranks(sample.strip, other.strip, x) }
  }
}

// Returns none if the column, or this wavelength of it, fell off the sensor.
pub fn Strip.track(self, calibration: Calibration, x: Int, band: Int) -> Track? {
  position = x - @x + calibration.bands[band].position_shift
  shifts = try calibration.positions.get(position)
  raw_band = try calibration.raw_band(position, band)
  top = @y - shifts.row_shift
  Track { position, band: raw_band, top, bottom: top + @lines }
}

// This runs for every strip and column, so it takes an index, which is quicker than a number.
fn Mosaic.source_in(self, index: Int, x: Int, y: Int, band: Int) -> Source? {
  claim if result is some(sample) {
    sample.strip == @first_number + index and @measured(sample, x, y, band)
  }

  claim every sample: Source {
    if sample.strip == @first_number + index and @measured(sample, x, y, band) { result == sample }
  }

  track = try @strips[index].track(@calibration, x, band)
  if not (track.top <= y < track.bottom) { return none }
  line = match @strips[index].sweep {
    :down => y - track.top
    :up => track.bottom - 1 - y
  }

  Source { strip: @first_number + index, line, position: track.position, band: track.band }
}

// How far a column is from the middle of a strip, in half pixels.
fn Mosaic.off_center(self, strip: Int, x: Int) -> Int {
  (2 * (x - @strip(strip).x) - (@calibration.positions.size - 1)).abs()
}

// Returns the sample to show, or none if the place is missing at this wavelength. Where strips
// overlap, the one whose middle is nearest wins, and the earlier one wins a tie.
pub fn Mosaic.source(self, x: Int, y: Int, band: Int) -> Source? {
  claim if result is some(sample) { @measured(sample, x, y, band) }
  claim if result is none {
    every sample: Source { not @measured(sample, x, y, band) }
  }

  claim if result is some(sample) { @shows(sample, x, y, band) }
  claim every sample: Source {
    if @shows(sample, x, y, band) { result == sample }
  }

  var best: Source? = none
  for index in 0..@strips.size {
    found = @source_in(index, x, y, band) else continue
    if best is some(rival) and @off_center(rival.strip, x) <= @off_center(found.strip, x) {
      continue
    }

    best = found
  }

  best
}

// No measurement is ever repeated, as it would be to fill a gap or to extend a spectrum.
pub proof fn no_sample_is_shown_twice(
  mosaic: Mosaic,
  one: (Int, Int, Int),
  other: (Int, Int, Int),
) {
  claim if mosaic.source(one.0, one.1, one.2) is some(sample)
      and mosaic.source(other.0, other.1, other.2) == sample {
    one == other
  }
}

// The columns left..right of the rows top..bottom.
pub data Bounds { left: Int, top: Int, right: Int, bottom: Int }

fn extremes(numbers: [Int]) -> (Int, Int) {
  (some(least), some(most)) =
    (numbers.min(), numbers.max()) else panic("a scan has a strip, a band and a position")
  (least, most)
}

// Returns a rectangle that holds every band of every strip, so that all pictures can share it.
pub fn Mosaic.bounds(self) -> Bounds {
  claim every sample: Source, x: Int, y: Int, band: Int {
    if @measured(sample, x, y, band) {
      result.left <= x < result.right and result.top <= y < result.bottom
    }
  }

  (least_across, most_across) = extremes(@calibration.bands.map(band => Int(band.position_shift)))
  (least_down, most_down) =
    extremes(@calibration.positions.map(position => Int(position.row_shift)))
  (leftmost, rightmost) = extremes(@strips.map(strip => strip.x))
  (top, _) = extremes(@strips.map(strip => strip.y))
  (_, bottom) = extremes(@strips.map(strip => strip.y + strip.lines))
  Bounds {
    left: leftmost - most_across,
    top: top - most_down,
    right: rightmost + @calibration.positions.size - least_across,
    bottom: bottom - least_down,
  }
}

pub spec fn Mosaic.starts_in_picture(self) -> Bool {
  every sample: Source, x: Int, y: Int, band: Int {
    if @measured(sample, x, y, band) { x >= 0 and y >= 0 }
  }
}

// Moves all the strips together, so that (0, 0) is the top left pixel of the pictures.
pub fn Mosaic.move_to_origin(edit self) {
  claim identical(@calibration, old @calibration) and @strips.size == old @strips.size
  claim @first_number == old @first_number
  claim every i, strip in @strips {
    was = (old @strips)[i]
    strip.lines == was.lines
      and strip.sweep == was.sweep
      and strip.x - was.x == @strips[0].x - (old @strips)[0].x
      and strip.y - was.y == @strips[0].y - (old @strips)[0].y
  }

  // Nothing is left above the pictures or beside them.
  claim @starts_in_picture()
  claim if (old self).bounds() returns was {
    @strips[0].x == (old @strips)[0].x - was.left and @strips[0].y == (old @strips)[0].y - was.top
  }

  bounds = @bounds()
  for edit strip in @strips {
    strip.x -= bounds.left
    strip.y -= bounds.top
  }
}

// Returns the mosaic of a strip's own pictures.
pub fn Mosaic.alone(self, strip: Size) -> Mosaic {
  claim identical(result.calibration, @calibration) and result.strips.size == 1
  claim result.first_number == strip
  claim result.strips[0].lines == @strip(strip).lines
    and result.strips[0].sweep == @strip(strip).sweep
  claim result.starts_in_picture()

  // Its place depends on the skew alone, and not on the layout.
  claim result.strips[0].x == @calibration.bands.map(band => Int(band.position_shift)).max()
  claim result.strips[0].y == @calibration.positions.map(position => Int(position.row_shift)).max()

  var own = Mosaic { calibration: @calibration, strips: [@strip(strip)], first_number: strip }
  own.move_to_origin()
  own
}

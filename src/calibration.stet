// The instrument's calibration table, which has a row for each band and for each position.
//
// Every shift says how far the instrument displaces what it sees: recorded = true + shift.
import csv
import ./refusal { Refusal }

pub type Shift = Int where -(1 << 31) < it < 1 << 31

pub data Band {
  nanometers: F64,
  position_shift: Shift = 0,  // Keystone: this band's image falls this far to the right.
}

pub data Position {
  band_shift: Shift = 0,  // Smile: here a wavelength falls this many bands higher.
  row_shift: Shift = 0,   // Tilt: what's seen here appears this many rows too low.
}

pub data Calibration { bands: List<Band>, positions: List<Position> }

// Returns the raw band in which a position recorded a band's wavelength, or none if that
// wavelength fell off the sensor there.
pub fn Calibration.raw_band(self, position: Int, band: Int) -> Int? {
  recorded = band + @positions[position].band_shift
  if 0 <= recorded < @bands.size { recorded } else { none }
}

type Kind = band | position

data Row {
  kind: Kind,
  index: Int,
  wavelength: F64?,
  position_shift: Shift?,
  band_shift: Shift?,
  row_shift: Shift?,
}

Row is csv.Csv

fn Row.refusal(self, problem: Str) -> Refusal {
  Refusal { message: "calibration.csv: {@kind.name} {@index} {problem}" }
}

fn Row.band(self) -> Band {
  (some(nanometers), some(position_shift), none, none) = (
    @wavelength,
    @position_shift,
    @band_shift,
    @row_shift,
  ) else fail @refusal("needs a wavelength and a position_shift, and no other shift")
  if not (0.0 < nanometers < F64.infinity()) { fail @refusal("needs a wavelength above 0") }
  Band { nanometers, position_shift }
}

fn Row.position(self) -> Position {
  (none, none, some(band_shift), some(row_shift)) = (
    @wavelength,
    @position_shift,
    @band_shift,
    @row_shift,
  ) else fail @refusal("needs a band_shift and a row_shift, and nothing else")
  Position { band_shift, row_shift }
}

// Returns the rows of one kind by index, and fails unless each of 0..count has exactly one.
fn numbered_rows(rows: [Row], kind: Kind, count: Int) -> List<Row> {
  var by_index = Map<Int, Row>()
  for row in rows {
    if row.kind != kind { continue }
    if not (0 <= row.index < count) { fail row.refusal("isn't one of 0 to {count - 1}") }
    if by_index.has(row.index) { fail row.refusal("has two rows") }
    by_index[row.index] = row
  }

  var ordered = List<Row>()
  for index in 0..count {
    row = by_index.get(index)
      else fail Refusal { message: "calibration.csv: {kind.name} {index} has no row" }
    ordered.push(row)
  }

  ordered
}

pub fn parse(text: Str, band_count: Int, position_count: Int) -> Calibration {
  rows = csv.decode<Row>(text, ',', csv.RecordOptions { trim_cells: true }) catch e {
    fail Refusal { message: "calibration.csv: {e}" }
  }

  var bands = List<Band>(), wavelengths = Set<u64>()
  for row in numbered_rows(rows, :band, band_count) {
    band = row.band()
    if wavelengths.has(band.nanometers.bits()) { fail row.refusal("repeats a wavelength") }
    wavelengths.add(band.nanometers.bits())
    bands.push(band)
  }

  positions = numbered_rows(rows, :position, position_count).map(row => row.position())
  Calibration { bands, positions }
}

// Whole numbers subtract exactly, so wavelengths that tie as they're written still do.
fn attometers(nanometers: F64) -> F64 { (nanometers * 1e9).round() }

// Returns the band that's nearest to a wavelength, or the shorter of two that are equally near.
// Past either end of the spectrum, a band reaches half as far as its neighbor is from it.
pub fn Calibration.nearest_band(self, nanometers: F64) -> Int {
  require not @bands.is_empty()

  rising = @bands.map(band => band.nanometers).sorted_by(wavelength => wavelength)
  last = rising.size - 1
  (wanted, whole) = (attometers(nanometers), rising.map(attometers))
  lowest = whole[0] - (whole[min(1, last)] - whole[0]) / 2.0
  highest = whole[last] + (whole[last] - whole[max(last - 1, 0)]) / 2.0
  if not (lowest <= wanted <= highest) {
    fail Refusal {
      message: "{nanometers} nm is outside the scan's {rising[0]} to {rising[last]} nm",
    }
  }

  @bands.find_min_by(band => ((attometers(band.nanometers) - wanted).abs(), band.nanometers))
    else panic("there is a band")
}

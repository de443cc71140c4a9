// Made-up instruments and scans, which the tests of several modules share.
import random
import ./calibration { Band, Calibration, Position }
import ./geometry { Span }
import ./manifest { Interleave, LineFormat, Pixel, Tie }
import ./mosaic { Mosaic, Strip }
import ./planes { Plane }

// Returns a number from -limit to limit.
pub fn jitter(edit rng: random.Rng, limit: Int) -> Int { rng.below(2 * limit + 1) - limit }

// An instrument with bands at 400, 410 and so on, whose shifts are at most `skew` either way.
pub fn instrument(edit rng: random.Rng, positions: Int, bands: Int, skew: Int) -> Calibration {
  Calibration {
    bands: List.filled_by(bands, band => {
      Band { nanometers: F64(400 + 10 * band), position_shift: jitter(edit rng, skew) }
    }),
    positions: List.filled_by(positions, _ => {
      Position { band_shift: jitter(edit rng, skew), row_shift: jitter(edit rng, skew) }
    }),
  }
}

// A few small strips in no order, which may overlap, coincide or leave gaps.
pub fn jumbled_mosaic(edit rng: random.Rng) -> Mosaic {
  (positions, bands, skew, count) =
    (1 + rng.below(9), 1 + rng.below(4), rng.below(3), 1 + rng.below(4))
  calibration = instrument(edit rng, positions, bands, skew)
  strips = List.filled_by(count, strip => Strip {
    x: jitter(edit rng, 7),
    y: jitter(edit rng, 12),
    lines: 1 + rng.below(24),
    sweep: if strip % 2 == 0 { :down } else { :up },
  })

  var mosaic = Mosaic { calibration, strips }
  mosaic.move_to_origin()
  mosaic
}

// Writes a strip's file, given the value at each line, position and raw band.
pub fn raw_strip(format: LineFormat, lines: Int, value: fn(Int, Int, Int) -> u16) -> List<u8> {
  var bytes = List<u8>()
  for line in 0..lines {
    match format.interleave {
      :bil => for band in 0..format.bands {
        for position in 0..format.positions { bytes.put_le16(value(line, position, band)) }
      }
      :bip => for position in 0..format.positions {
        for band in 0..format.bands { bytes.put_le16(value(line, position, band)) }
      }
    }
  }

  bytes
}

// An arbitrary value that depends only on the three numbers.
pub fn speckle(a: Int, b: Int, c: Int) -> u16 {
  mixed = u64.wrap((a * 100_003 + b) * 100_003 + c) *% 0x9e37_79b9_7f4a_7c15
  u16(((mixed ^ (mixed >> 31)) *% 0xbf58_476d_1ce4_e5b9) >> 48)
}

pub fn line_format(calibration: Calibration, interleave: Interleave) -> LineFormat {
  LineFormat { positions: calibration.positions.size, bands: calibration.bands.size, interleave }
}

// Scans a strip of a painting, which gives the value at each x, y and band, into a `bil` file.
fn scanned_strip(
  calibration: Calibration,
  strip: Strip,
  painting: fn(Int, Int, Int) -> u16,
) -> List<u8> {
  raw_strip(line_format(calibration, :bil), strip.lines, (line, position, raw_band) => {
    shifts = calibration.positions[position]
    band = raw_band - shifts.band_shift
    true_band = calibration.bands.get(band) else return speckle(line, position, strip.x)
    row = if strip.sweep is :down { line } else { strip.lines - 1 - line }
    painting(strip.x + position - true_band.position_shift, strip.y + row - shifts.row_shift, band)
  })
}

// Scans a strip of a painting, and returns a plane for each band.
pub fn scanned_planes(
  calibration: Calibration,
  strip: Strip,
  painting: fn(Int, Int, Int) -> u16,
) -> List<Plane> {
  format = line_format(calibration, :bil)
  raw = scanned_strip(calibration, strip, painting)
  planes.extract(
    format,
    calibration,
    strip,
    List.filled_by(format.bands, band => band),
    Span { from: 0, to: format.positions },
    (at, edit buffer) => { buffer.copy_from(raw[at..at + buffer.size]) },
  )
}

// Returns the files of the folder scan/, by their paths. `raw` gives each strip's file.
pub fn scan_files(
  nominal: Mosaic,
  interleave: Interleave,
  radius: Int?,
  raw: fn(Int) -> List<u8>,
) -> Map<Text, List<u8>> {
  var shifts = "kind,index,wavelength,position_shift,band_shift,row_shift\n"
  for index, band in nominal.calibration.bands {
    shifts.add("band,{index},{band.nanometers},{band.position_shift},,\n")
  }

  for index, position in nominal.calibration.positions {
    shifts.add("position,{index},,,{position.band_shift},{position.row_shift}\n")
  }

  var files = Map<Text, List<u8>>(), entries = List<Text>()
  for index, strip in nominal.strips {
    place = "\"lines\": {strip.lines}, \"x\": {strip.x}, \"y\": {strip.y}"
    entries.push("\{\"file\": \"{index}.raw\", {place}}")
    files["scan/{index}.raw"] = raw(index)
  }

  format = line_format(nominal.calibration, interleave)
  files["scan/calibration.csv"] = shifts.into_bytes()
  files["scan/scan.json"] = concat([
    "\{\"positions\": {format.positions}, \"bands\": {format.bands}, \"first_sweep\": \"down\",",
    radius.map(pixels => "\"search_radius\": {pixels},") else "",
    "\"interleave\": \"{interleave.name}\", \"strips\": [{entries.join(",")}]}",
  ])
  files
}

// Returns the files of a scan. `seen` gives a strip's value at each nominal x and y, and each band.
pub fn painted_scan(
  nominal: Mosaic,
  radius: Int?,
  seen: fn(Int, Int, Int, Int) -> u16,
) -> Map<Text, List<u8>> {
  scan_files(nominal, :bil, radius, strip => {
    scanned_strip(
      nominal.calibration,
      nominal.strips[strip],
      (x, y, band) => seen(strip, x, y, band),
    )
  })
}

// Ties a pixel of one strip to a pixel of another. Each is a strip, x and y.
pub fn tie(a: (Int, Int, Int), b: (Int, Int, Int)) -> Tie {
  Tie { a: Pixel { strip: a.0, x: a.1, y: a.2 }, b: Pixel { strip: b.0, x: b.1, y: b.2 } }
}

// Adds ties to the scan.json among a scan's files.
pub fn with_ties(take files: Map<Text, List<u8>>, ties: [Tie]) -> Map<Text, List<u8>> {
  listed = ties.map(tie => "\{\"a\": {pixel_json(tie.a)}, \"b\": {pixel_json(tie.b)}}")
  described = files.get("scan/scan.json") else panic("a scan has a scan.json")
  files["scan/scan.json"] = concat(["\{\"ties\": [{listed.join(",")}],", described[1..]])
  files
}

fn pixel_json(pixel: Pixel) -> Text {
  "\{\"strip\": {pixel.strip}, \"x\": {pixel.x}, \"y\": {pixel.y}}"
}

// Strips of one length at these corners, for an instrument that has no skew.
pub fn straight_mosaic(positions: Int, bands: Int, lines: Int, corners: [(Int, Int)]) -> Mosaic {
  var rng = random.new(0)
  Mosaic {
    calibration: instrument(edit rng, positions, bands, skew: 0),
    strips: List.filled_by(corners.size, strip => {
      (x, y) = corners[strip]
      Strip { x, y, lines, sweep: if strip % 2 == 0 { :down } else { :up } }
    }),
  }
}

// scan.json, which says how the strips' files are laid out and where each strip was meant to lie.
import json { Json }
import ./refusal { Refusal }

// These limits are those of a PNG picture's sides.
pub type Count = Int where 1 <= it < 1 << 31
pub type Distance = Int where 0 <= it < 1 << 31
type Coordinate = Int where -(1 << 31) < it < 1 << 31

pub const sample_bytes = 2

// The order of the samples in one line: band after band, or position after position.
pub type Interleave = bil | bip

// Which way the camera moved over the painting while it recorded a strip.
pub type Sweep = down | up

pub data StripEntry { file: Text, lines: Count, x: Coordinate, y: Coordinate = 0 }

// A pixel of one strip's own picture. Its ranges are checked along with a tie's other faults, so
// that the first faulty tie is the one that's named.
pub data Pixel { strip: Int, x: Int, y: Int }

pub data Tie { a: Pixel, b: Pixel }

pub data Manifest {
  positions: Count,
  bands: Count,
  interleave: Interleave,
  first_sweep: Sweep,
  search_radius: Distance = 8,
  strips: List<StripEntry>,
  ties: List<Tie> = [],
}

Manifest is Json

pub fn parse(text: [u8]) -> Manifest {
  manifest = json.decode_strict<Manifest>(text) catch e {
    fail Refusal { message: "scan.json: {e}" }
  }

  if manifest.strips.is_empty() { fail Refusal { message: "scan.json: there are no strips" } }
  var files = Set<Text>()
  for strip in manifest.strips {
    if files.has(strip.file) {
      fail Refusal { message: "scan.json: {strip.file} is listed twice" }
    }

    files.add(strip.file)
  }

  manifest
}

pub fn Manifest.sweep(self, strip: Size) -> Sweep {
  if (strip % 2 == 0) == (@first_sweep is :down) { :down } else { :up }
}

pub fn Manifest.line_format(self) -> LineFormat {
  LineFormat { positions: @positions, bands: @bands, interleave: @interleave }
}

// How one line is stored. A strip's file holds its lines in the order they were recorded.
pub data LineFormat { positions: Count, bands: Count, interleave: Interleave }

// The offset of a sample's first byte in its strip's file, which is where a user will look for it.
pub spec fn LineFormat.address(self, line: Int, position: Int, band: Int) -> Int {
  match @interleave {
    :bil => 2 * ((line * @bands + band) * @positions + position)
    :bip => 2 * ((line * @positions + position) * @bands + band)
  }
}

// Returns the number of samples that come before this one in its line.
pub fn LineFormat.element(self, position: Int, band: Int) -> Int {
  match @interleave {
    :bil => band * @positions + position
    :bip => position * @bands + band
  }
}

pub fn LineFormat.byte_offset(self, line: Int, element: Int) -> Int {
  (line * @positions * @bands + element) * sample_bytes
}

// A spectrum reads each sample at this offset.
pub proof fn offsets_are_addresses(format: LineFormat, line: Int, position: Int, band: Int) {
  claim format.byte_offset(line, format.element(position, band))
    == format.address(line, position, band)
}

pub fn LineFormat.file_size(self, lines: Count) -> i128 {
  i128(lines) * @positions * @bands * sample_bytes
}

// Reads the chosen bands out of one line of a raw strip, and undoes its smile.
//
// A strip can be many gigabytes, so only the parts of a line that hold those bands are read.
import ./calibration { Calibration }
import ./manifest { LineFormat, sample_bytes }
import ./vectors { tile }

// Reading past this many unwanted bytes costs about as much as starting another read.
pub const max_skipped_bytes = 4096

// A `bip` line is read and transposed about this much at a time, so that it stays in the cache.
const block_bytes = 100 << 10

// The numbers from..to.
pub data Span { from: Int, to: Int }

pub fn Span.size(self) -> Int { @to - @from }

// Returns the smallest span that holds both.
pub fn Span.joined(self, other: Span) -> Span {
  if @size() == 0 { return other }
  if other.size() == 0 { return self }
  Span { from: min(@from, other.from), to: max(@to, other.to) }
}

// Returns at most `count` parts, none of them empty, whose sizes differ by at most 1.
pub fn Span.divided(self, count: Int) -> List<Span> {
  parts = min(count, @size())
  List.filled_by(parts, i => Span {
    from: @from + i * @size() / parts,
    to: @from + (i + 1) * @size() / parts,
  })
}

// Consecutive bytes that are read or copied together.
data Move { from: Int, to: Int, size: Int }

// How to read some bands at some positions. A line comes out as a row of little-endian samples for
// each band. Where a wavelength fell off the sensor, the sample is meaningless.
pub type Plan { format: LineFormat, bands: List<Int>, positions: Span, method: Method }

// A `bil` line is read into scratch space in pieces, and copied from there in stretches. A `bip`
// line is read there `block` positions at a time, and `starts` has each one's offset of band 0.
type Method =
  | shifted(reads: List<Move>, copies: List<Move>)
  | transposed(block: Int, starts: List<Int>)

pub fn Plan.of(
  format: LineFormat,
  calibration: Calibration,
  bands: [Int],
  positions: Span,
) -> Plan {
  method: Method = match format.interleave {
    :bil => plan_shifts(format, calibration, bands, positions)
    :bip => plan_transposes(format, calibration, positions)
  }

  Plan { format, bands, positions, method }
}

// Cuts `positions` wherever the smile changes.
fn stretches(calibration: Calibration, positions: Span) -> List<Span> {
  var found = List<Span>(), from = positions.from
  for to in positions.from + 1..=positions.to {
    if to == positions.to
        or calibration.positions[to].band_shift != calibration.positions[from].band_shift {
      found.push(Span { from, to })
      from = to
    }
  }

  found
}

fn plan_shifts(
  format: LineFormat,
  calibration: Calibration,
  bands: [Int],
  positions: Span,
) -> Method {
  var copies = List<Move>()
  for stretch in stretches(calibration, positions) {
    for index, band in bands {
      raw_band = calibration.raw_band(stretch.from, band) else continue
      copies.push(Move {
        from: format.element(stretch.from, raw_band) * sample_bytes,
        to: (index * positions.size() + stretch.from - positions.from) * sample_bytes,
        size: stretch.size() * sample_bytes,
      })
    }
  }

  // So far they start at offsets in the line. Each is given its place in a read instead.
  copies.sort_by_int(wanted => wanted.from)
  var reads = List<Move>(), end = 0, filled = 0
  for edit wanted in copies {
    if reads.is_empty() or wanted.from - end > max_skipped_bytes {
      reads.push(Move { from: wanted.from, to: filled, size: 0 })
    }

    edit piece = reads[reads.size - 1]
    end = wanted.from + wanted.size
    piece.size = end - piece.from
    filled = piece.to + piece.size
    wanted.from = filled - wanted.size
  }

  :shifted(reads, copies)
}

// The smile is undone by where each position's spectrum is taken to start. A wavelength that fell
// off the sensor picks up a neighbor's sample or the scratch space's margin. A shift of a whole
// spectrum loses every wavelength, so that's all the margin there needs to be.
fn plan_transposes(format: LineFormat, calibration: Calibration, positions: Span) -> Method {
  block = block_bytes.ceil_div(format.bands * sample_bytes).round_up(tile)
  starts = List.filled_by(positions.size(), i => {
    smile = Int(calibration.positions[positions.from + i].band_shift)
    ((i % block + 1) * format.bands + smile.clamp(-format.bands, format.bands)) * sample_bytes
  })

  :transposed(block, starts)
}

// The size of the rows that one line gives.
pub fn Plan.line_bytes(self) -> Int { @bands.size * @positions.size() * sample_bytes }

// Returns the space that `read` works in.
pub fn Plan.new_scratch(self) -> List<u8> {
  size = match @method {
    :shifted(reads, _) => reads.sum(piece => piece.size)
    :transposed(block, _) => (min(block, @positions.size()) + 2) * @format.bands * sample_bytes
  }

  List.filled(size, u8(0))
}

// Reads one line into `rows`, or at least its `needed` positions. `fill` fills a buffer from an
// offset in the strip's file.
pub fn Plan.read<E>(
  self,
  line: Int,
  needed: Span,
  edit scratch: [u8],
  edit rows: [u8],
  fill: fn(Int, edit [u8]) fails E,
) {
  match @method {
    :shifted(reads, copies) => {
      start = @format.byte_offset(line, 0)
      for piece in reads {
        fill(start + piece.from, edit scratch[piece.to..piece.to + piece.size])
      }

      for stretch in copies {
        vectors.paste(scratch[stretch.from..stretch.from + stretch.size], edit rows, stretch.to)
      }
    }
    :transposed(block, starts) => {
      spectrum = @format.bands * sample_bytes
      (from, to) = (needed.from - @positions.from, needed.to - @positions.from)
      for first in from.round_down(block)..to by block {
        part = Span { from: max(first, from), to: min(first + block, to) }
        at = (part.from - first + 1) * spectrum
        fill(
          @format.byte_offset(line, @format.element(@positions.from + part.from, 0)),
          edit scratch[at..at + part.size() * spectrum],
        )
        transpose(
          scratch,
          starts[part.from..part.to],
          @bands,
          edit rows[part.from * sample_bytes..],
          starts.size * sample_bytes,
        )
      }
    }
  }
}

fn starts_with_tile(bands: [Int]) -> Bool {
  if bands.size < tile { return false }
  for k in 1..tile {
    if bands[k] != bands[0] + k { return false }
  }

  true
}

// Fills a row for each of `bands` with a sample from each spectrum. Rows lie `stride` bytes apart.
fn transpose(spectra: [u8], starts: [Int], bands: [Int], edit rows: [u8], stride: Int) {
  var index = 0
  while index < bands.size {
    from = spectra[bands[index] * sample_bytes..]
    if starts.size >= tile and starts_with_tile(bands[index..]) {
      vectors.transpose_spectra(from, starts, edit rows[index * stride..], stride)
      index += tile
    } else {
      vectors.gather(from, starts, edit rows[index * stride..])
      index += 1
    }
  }
}

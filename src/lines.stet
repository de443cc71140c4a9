// Reads the chosen bands out of one line of a raw strip.
//
// A strip can be many gigabytes, so only the parts of a line that hold those bands are read.
import ./calibration { Calibration }
import ./manifest { LineFormat, sample_bytes }
import ./vectors { tile }

// Reading past this many unwanted samples costs about as much as starting another read.
const max_skipped_samples = 2048

// A `bip` line is transposed this many positions at a time, so that they stay in the nearest cache.
const block_positions = 64

// The numbers from..to.
pub data Span { from: Int, to: Int }

pub fn Span.size(self) -> Int { @to - @from }

// Returns at most `count` parts, none of them empty, whose sizes differ by at most 1.
pub fn Span.divided(self, count: Int) -> List<Span> {
  parts = min(count, @size())
  List.filled_by(parts, i => Span {
    from: @from + i * @size() / parts,
    to: @from + (i + 1) * @size() / parts,
  })
}

// Consecutive samples of a line, which take one read. `element` is the first one's index in a line
// of the file, and `slot` is its index among the samples that are kept.
data Piece { element: Int, slot: Int, size: Int }

// How to read some bands at some positions. In what it keeps of a line, a band's samples lie side
// by side, at least for as long as the smile stays the same.
pub type Plan { format: LineFormat, bands: List<Int>, positions: Span, method: Method }

type Method =
  | in_pieces(List<Piece>)         // A `bil` line has that order already.
  | transposed(starts: List<Int>)  // Each position's byte offset of band 0, in the scratch space.

pub fn Plan.of(
  format: LineFormat,
  calibration: Calibration,
  bands: [Int],
  positions: Span,
) -> Plan {
  method: Method = match format.interleave {
    :bil => :in_pieces(pieces_to_read(format, calibration, bands, positions))
    :bip => :transposed(spectrum_starts(format, calibration, positions))
  }

  Plan { format, bands, positions, method }
}

// Cuts `positions` wherever the smile changes.
fn stretches(calibration: Calibration, positions: Span) -> List<Span> {
  var found = List<Span>(), from = positions.from
  for to in positions.from + 1..=positions.to {
    if to == positions.to
        or calibration.positions[to].band_shift != calibration.positions[from].band_shift {
      found.push(Span { from, to })
      from = to
    }
  }

  found
}

fn pieces_to_read(
  format: LineFormat,
  calibration: Calibration,
  bands: [Int],
  positions: Span,
) -> List<Piece> {
  var wanted = List<Span>()
  for stretch in stretches(calibration, positions) {
    for band in bands {
      raw_band = calibration.raw_band(stretch.from, band) else continue
      from = format.element(stretch.from, raw_band)
      wanted.push(Span { from, to: from + stretch.size() })
    }
  }

  wanted.sort_by_int(elements => elements.from)
  var pieces = List<Piece>(), slots = 0, end = 0
  for elements in wanted {
    if pieces.is_empty() or elements.from - end > max_skipped_samples {
      pieces.push(Piece { element: elements.from, slot: slots, size: 0 })
    }

    edit piece = pieces[pieces.size - 1]
    end = elements.to
    piece.size = end - piece.element
    slots = piece.slot + piece.size
  }

  pieces
}

// The smile is undone by where each position's spectrum is taken to start. A wavelength that fell
// off the sensor picks up a neighbor's sample or the scratch space's margin, and has no `slot`. A
// shift of a whole spectrum loses every wavelength, so that's all the margin there needs to be.
fn spectrum_starts(format: LineFormat, calibration: Calibration, positions: Span) -> List<Int> {
  List.filled_by(positions.size(), i => {
    smile = Int(calibration.positions[positions.from + i].band_shift)
    ((i + 1) * format.bands + smile.clamp(-format.bands, format.bands)) * sample_bytes
  })
}

// The size of what `read` keeps of a line.
pub fn Plan.kept_bytes(self) -> Int {
  sample_bytes * match @method {
    :in_pieces(pieces) => pieces.last().map(piece => piece.slot + piece.size) else 0
    :transposed(_) => @bands.size * @positions.size()
  }
}

// Returns the space that `read` works in.
pub fn Plan.new_scratch(self) -> List<u8> {
  match @method {
    :in_pieces(_) => []
    :transposed(_) => List.filled((@positions.size() + 2) * @format.bands * sample_bytes, u8(0))
  }
}

// Returns the index among the kept samples of the plan's band number `index`, at a position that
// recorded it in `raw_band`.
pub fn Plan.slot(self, index: Int, position: Int, raw_band: Int) -> Int {
  require @positions.from <= position < @positions.to

  match @method {
    :in_pieces(pieces) => {
      element = @format.element(position, raw_band)
      holder = pieces[pieces.partition_point(piece => piece.element <= element) - 1]
      holder.slot + element - holder.element
    }
    :transposed(_) => index * @positions.size() + position - @positions.from
  }
}

// Reads one line into `kept`. `fill` fills a buffer from an offset in the strip's file.
pub fn Plan.read<E>(
  self,
  line: Int,
  edit scratch: [u8],
  edit kept: [u8],
  fill: fn(Int, edit [u8]) fails E,
) {
  match @method {
    :in_pieces(pieces) => for piece in pieces {
      at = piece.slot * sample_bytes
      fill(@format.byte_offset(line, piece.element), edit kept[at..at + piece.size * sample_bytes])
    }
    :transposed(starts) => {
      margin = @format.bands * sample_bytes
      end = scratch.size - margin
      fill(
        @format.byte_offset(line, @format.element(@positions.from, 0)),
        edit scratch[margin..end],
      )
      transpose(scratch, starts, @bands, edit kept)
    }
  }
}

fn starts_with_tile(bands: [Int]) -> Bool {
  if bands.size < tile { return false }
  for k in 1..tile {
    if bands[k] != bands[0] + k { return false }
  }

  true
}

// Gives `rows` a row for each of `bands`, with a sample from each spectrum.
fn transpose(spectra: [u8], starts: [Int], bands: [Int], edit rows: [u8]) {
  stride = starts.size * sample_bytes
  for first in 0..starts.size by block_positions {
    block = starts[first..min(first + block_positions, starts.size)]
    var index = 0
    while index < bands.size {
      from = spectra[bands[index] * sample_bytes..]
      at = index * stride + first * sample_bytes
      if block.size >= tile and starts_with_tile(bands[index..]) {
        vectors.transpose_spectra(from, block, edit rows[at..], stride)
        index += tile
      } else {
        vectors.gather(from, block, edit rows[at..])
        index += 1
      }
    }
  }
}

// Reads the chosen bands out of one line of a raw strip, and undoes its smile.
//
// A strip can be many gigabytes, so only the parts of a line that hold those bands are read.
part proofs/lines

import ./calibration { Calibration, Position }
import ./geometry { Span }
import ./manifest { LineFormat, sample_bytes }
import ./vectors { tile }

// Reading past this many unwanted bytes costs about as much as starting another read.
pub const max_skipped_bytes = 4096

// A `bip` line is read and transposed about this much at a time, so that it stays in the cache.
const block_bytes = 100 << 10

// Some bands at some positions. A line comes out as a row of little-endian samples for each band.
// Where a wavelength fell off the sensor, the sample is meaningless.
pub data Request { format: LineFormat, calibration: Calibration, bands: List<Int>, positions: Span }
  where 0 <= positions.from <= positions.to <= format.positions
    and calibration.positions.size == format.positions
    and calibration.bands.size == format.bands
    and every band in bands { 0 <= band < format.bands }

// Whether `rows` has each band at the `needed` positions, just as a strip's file has it in a line.
pub spec fn Request.is_met(self, rows: [u8], file: [u8], line: Int, needed: Span) -> Bool {
  every index, band in @bands {
    every position in needed.from..needed.to {
      shifts = @calibration.positions.get(position) else Position {}
      raw_band = band + shifts.band_shift
      if 0 <= raw_band < @format.bands {
        rows.le16(2 * (index * (@positions.to - @positions.from) + position - @positions.from))
            is some(value)
          and file.le16(@format.address(line, position, raw_band)) == value
      }
    }
  }
}

// Consecutive bytes that are read or copied together.
data Move { from: Int, to: Int, size: Int }

// A move from the line to the rows, by way of the offset `staged` in the scratch space.
data Stretch { move: Move, staged: Int = 0 }

// How to meet a request.
pub type Plan { pub readonly request: Request, method: Method }
  claim @method.serves(@request)

// A `bil` line is read into scratch space in pieces, and copied from there in stretches. A `bip`
// line is read there `block` positions at a time, and `starts` has each one's offset of band 0.
type Method =
  | shifted(reads: List<Move>, copies: List<Stretch>)
  | transposed(block: Int, starts: List<Int>)

pub fn Plan.of(take request: Request) -> Plan {
  claim identical(result.request, request)

  method: Method = match request.format.interleave {
    :bil => plan_shifts(request)
    :bip => plan_transposes(request)
  }

  Plan { request, method }
}

// Cuts `positions` wherever the smile changes.
fn stretches(calibration: Calibration, positions: Span) -> List<Span> {
  claim every span in result { is_even(calibration, positions, span) }
  claim every position in positions.from..positions.to {
    any span in result { span.from <= position < span.to }
  }

  var found = List<Span>(), from = positions.from
  for last in positions.from..positions.to {
    invariant from == last
      or (last < positions.to and is_even(calibration, positions, Span { from, to: last + 1 }))
    invariant every position in positions.from..from {
      any span in found { span.from <= position < span.to }
    }

    to = last + 1
    smile = calibration.positions[from].band_shift
    if to == positions.to or calibration.positions[to].band_shift != smile {
      found.push(Span { from, to })
      from = to
    }
  }

  found
}

// Returns what to copy from a `bil` line to the rows.
fn wanted_moves(request: Request) -> List<Move> {
  proved require request.format.interleave is :bil
  claim every move in result { move.is_right(request) }
  claim every index in 0..request.bands.size {
    request.is_covered(result, index, 0, request.stride())
  }

  (format, positions) = (request.format, request.positions)
  var moves = List<Move>()
  spans = stretches(request.calibration, positions)
  for done, stretch in spans {
    invariant every i in 0..request.bands.size {
      every k in 0..done { request.has_span(moves, i, spans[k]) }
    }

    for index, band in request.bands {
      invariant every move in moves { move.is_right(request) }
      invariant every i in 0..request.bands.size {
        every k in 0..done { request.has_span(moves, i, spans[k]) }
      }

      invariant every i in 0..index { request.has_span(moves, i, stretch) }

      raw_band = request.calibration.raw_band(stretch.from, band) else continue
      move = Move {
        from: format.element(stretch.from, raw_band) * sample_bytes,
        to: (index * positions.size() + stretch.from - positions.from) * sample_bytes,
        size: stretch.size() * sample_bytes,
      }

      proof stretch_is_right(request, stretch, index, raw_band, move)
      moves.push(move)
    }
  }

  prove every index in 0..request.bands.size {
    request.is_covered(moves, index, 0, request.stride())
  } by {
    spans_cover(request, moves, spans, index)
  }

  moves
}

fn plan_shifts(request: Request) -> Method {
  proved require request.format.interleave is :bil
  claim result.serves(request)

  var moves = wanted_moves(request)
  moves.sort_by_int(move => move.from)
  prove every index in 0..request.bands.size {
    request.is_covered(moves, index, 0, request.stride())
  }

  var reads = List<Move>(), copies = List<Stretch>(), end = 0, filled = 0
  for done, move in moves {
    invariant copies.size == done and every k in 0..done { copies[k].move == moves[k] }
    invariant are_apart(reads) and every piece in reads { piece.to + piece.size <= filled }
    invariant every stretch in copies {
      any piece in reads { stretch.is_in(piece) }
    }

    invariant if reads.last() is some(piece) {
      done > 0
        and piece.from <= moves[done - 1].from
        and end == piece.from + piece.size
        and filled == piece.to + piece.size
        and piece.size >= 0
    }

    if reads.is_empty() or move.from - end > max_skipped_bytes {
      reads.push(Move { from: move.from, to: filled, size: 0 })
    }

    edit piece = reads[reads.size - 1]
    piece.size = max(piece.size, move.from + move.size - piece.from)
    (end, filled) = (piece.from + piece.size, piece.to + piece.size)
    copies.push(Stretch { move, staged: piece.to + move.from - piece.from })
  }

  prove copies.map(stretch => stretch.move) == moves
  :shifted(reads, copies)
}

// The smile is undone by where each position's spectrum is taken to start. A wavelength that fell
// off the sensor picks up a neighbor's sample or the scratch space's margin. A shift of a whole
// spectrum loses every wavelength, so that's all the margin there needs to be.
fn plan_transposes(request: Request) -> Method {
  proved require request.format.interleave is :bip
  claim result.serves(request)

  (bands, positions) = (request.format.bands, request.positions)
  block = block_bytes.ceil_div(bands * sample_bytes).round_up(tile)
  starts = List.filled_by(positions.size(), i => {
    smile = Int(request.calibration.positions[positions.from + i].band_shift)
    ((i % block + 1) * bands + smile.clamp(-bands, bands)) * sample_bytes
  })

  :transposed(block, starts)
}

// The size of the rows that one line gives.
pub fn Plan.line_bytes(self) -> Int {
  @request.bands.size * @request.positions.size() * sample_bytes
}

// Returns the space that `read` works in.
pub fn Plan.new_scratch(self) -> List<u8> {
  size = match @method {
    :shifted(reads, _) => reads.sum(piece => piece.size)
    :transposed(block, _) =>
      (min(block, @request.positions.size()) + 2) * @request.format.bands * sample_bytes
  }

  List.filled(size, u8(0))
}

// Every read goes through here, so that claims can speak of it.
inline fn fetch<E>(at: Int, edit buffer: [u8], fill: fn(Int, edit [u8]) fails E) {
  fill(at, edit buffer)
}

// Whether each read so far gave what `file` has there.
pub spec fn was_read_from(file: [u8]) -> Bool {
  every fetch(at, buffer, _) returned _ { appears_at(file, buffer, at) }
}

// Reads one line into `rows`, or at least its `needed` positions. `fill` fills a buffer from an
// offset in the strip's file. It doesn't matter what `scratch` and `rows` held before.
pub fn Plan.read<E>(
  self,
  line: Int,
  needed: Span,
  edit scratch: [u8],
  edit rows: [u8],
  fill: fn(Int, edit [u8]) fails E,
) {
  require @request.positions.from <= needed.from <= needed.to <= @request.positions.to
  claim every file: List<u8> {
    if succeeds and was_read_from(file) { @request.is_met(rows, file, line, needed) }
  }

  (format, positions) = (@request.format, @request.positions)
  (from, to) = (needed.from - positions.from, needed.to - positions.from)
  start = format.byte_offset(line, 0)
  match @method {
    :shifted(reads, copies) => {
      for done, piece in reads {
        invariant every file: List<u8> {
          if was_read_from(file) {
            every k in 0..done { reads[k].was_made(file, start, scratch) }
          }
        }

        fetch(start + piece.from, edit scratch[piece.to..piece.to + piece.size], fill)
      }

      copy_stretches(
        scratch,
        copies,
        edit rows,
        proof_only(@request),
        proof_only(reads),
        proof_only(start),
      )
    }
    :transposed(block, starts) => {
      spectrum = format.bands * sample_bytes
      var first = from.round_down(block)
      while first < to {
        invariant first % block == 0 and 0 <= first and from < first + block
        invariant every file: List<u8> {
          if was_read_from(file) { @request.has_part(rows, file, start, from, min(first, to)) }
        }

        part = Span { from: max(first, from), to: min(first + block, to) }
        at = (part.from - first + 1) * spectrum
        spec was = rows
        fetch(
          start + format.element(positions.from + part.from, 0) * sample_bytes,
          edit scratch[at..at + part.size() * spectrum],
          fill,
        )
        transpose(
          scratch,
          starts[part.from..part.to],
          @request.bands,
          edit rows[part.from * sample_bytes..],
          starts.size * sample_bytes,
        )
        prove every file: List<u8> {
          if was_read_from(file) { @request.has_part(rows, file, start, from, part.to) }
        } by {
          block_is_right(@request, block, starts, first, part, scratch, rows, file, start)
          earlier_blocks_stay(@request, from, part, was, rows, file, start)
        }

        first += block
      }
    }
  }

  prove every file: List<u8> {
    if was_read_from(file) { @request.is_met(rows, file, line, needed) }
  } by {
    bytes_make_samples(@request, rows, file, line, needed)
  }
}

fn copy_stretches(
  scratch: [u8],
  copies: [Stretch],
  edit rows: [u8],
  request: ProofOnly<Request>,
  reads: ProofOnly<List<Move>>,
  start: ProofOnly<Int>,
) {
  proved require are_shifts_for(request, reads, copies)
  claim every file: List<u8> {
    if every piece in reads { piece.was_made(file, start, scratch) } {
      request.has_part(rows, file, start, 0, request.positions.to - request.positions.from)
    }
  }

  for stretch in copies {
    vectors.paste(
      scratch[stretch.staged..stretch.staged + stretch.move.size],
      edit rows,
      stretch.move.to,
    )
  }

  prove every file: List<u8> {
    if every piece in reads { piece.was_made(file, start, scratch) } {
      request.has_part(rows, file, start, 0, request.positions.to - request.positions.from)
    }
  } by {
    shifts_are_right(request, reads, copies, scratch, rows, file, start)
  }
}

fn starts_with_tile(bands: [Int]) -> Bool {
  claim if result {
    bands.size >= tile and every k in 0..tile { bands[k] == bands[0] + k }
  }

  if bands.size < tile { return false }
  for k in 1..tile {
    if bands[k] != bands[0] + k { return false }
  }

  true
}

// Fills a row for each of `bands` with a sample from each spectrum. Rows lie `stride` bytes apart.
fn transpose(spectra: [u8], starts: [Int], bands: [Int], edit rows: [u8], stride: Int) {
  require 2 * starts.size <= stride
  claim has_rows(rows, stride, spectra, starts, bands, bands.size)
  claim keeps_other_columns(rows, old rows, stride, 2 * starts.size)

  var index = 0
  while index < bands.size {
    spec was = rows
    from = spectra[bands[index] * sample_bytes..]
    if starts.size >= tile and starts_with_tile(bands[index..]) {
      vectors.transpose_spectra(from, starts, edit rows[index * stride..], stride)
      proof more_rows(rows, was, stride, spectra, starts, bands, index, tile)
      index += tile
    } else {
      vectors.gather(from, starts, edit rows[index * stride..])
      index += 1
    }
  }
}

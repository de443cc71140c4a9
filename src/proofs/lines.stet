// Why a plan puts each byte of a line in its place. A byte of the rows is named by the index of its
// band, and by its offset `c` in that band's row.
part of lines

spec fn Request.stride(self) -> Int { 2 * (@positions.to - @positions.from) }

// The offset in the line of a byte of the rows, or none if the byte is meaningless.
spec fn Request.origin(self, index: Int, c: Int) -> Int? {
  position = @positions.from + c / 2
  raw_band = (try @bands.get(index)) + (try @calibration.positions.get(position)).band_shift
  if 0 <= raw_band < @format.bands { @format.address(0, position, raw_band) + c % 2 } else { none }
}

// Whether the samples from..to of each row are those of the line at offset `start` of the file.
spec fn Request.has_part(self, rows: [u8], file: [u8], start: Int, from: Int, to: Int) -> Bool {
  every index in 0..@bands.size {
    every c in 2 * from..2 * to {
      if @origin(index, c) is some(at) {
        rows.get(index * @stride() + c) is some(byte) and file.get(start + at) == byte
      }
    }
  }
}

proof fn bytes_make_samples(request: Request, rows: [u8], file: [u8], line: Int, needed: Span) {
  spec first = request.positions.from

  require first <= needed.from, needed.to <= request.positions.to
  require request.has_part(
    rows,
    file,
    2 * line * request.format.positions * request.format.bands,
    needed.from - first,
    needed.to - first,
  )

  claim request.is_met(rows, file, line, needed)

  prove every index, band in request.bands {
    every position in needed.from..needed.to {
      if request.calibration.raw_band(position, band) is some(raw_band) {
        rows.le16(2 * (index * (request.positions.to - first) + position - first)) is some(value)
          and file.le16(request.format.address(line, position, raw_band)) == value
      }
    }
  } by {
    raw_band = band + request.calibration.positions[position].band_shift
    c = 2 * (position - first)
    at = request.format.address(0, position, raw_band)
    prove request.origin(index, c) == at and request.origin(index, c + 1) == at + 1
  }
}

spec fn Method.serves(self, request: Request) -> Bool {
  match self {
    :shifted(reads, copies) => are_shifts_for(request, reads, copies)
    :transposed(block, starts) => are_starts_for(request, block, starts)
  }
}

// The rest is about `bil` lines, until `are_starts_for`.

// Whether `span` is a part of `positions` that has a single smile.
spec fn is_even(calibration: Calibration, positions: Span, span: Span) -> Bool {
  positions.from <= span.from < span.to <= positions.to
    and 0 <= span.from
    and span.to <= calibration.positions.size
    and every position in span.from..span.to {
      calibration.positions[position].band_shift == calibration.positions[span.from].band_shift
    }
}

spec fn Move.covers(self, at: Int) -> Bool { @to <= at < @to + @size }

// Whether each byte that it puts in the rows comes from the right place in the line.
spec fn Move.is_right(self, request: Request) -> Bool {
  @size >= 0 and every index in 0..request.bands.size {
    every c in 0..request.stride() {
      at = index * request.stride() + c
      if @covers(at) { request.origin(index, c) == @from + at - @to }
    }
  }
}

spec fn Request.is_covered(self, moves: [Move], index: Int, from: Int, to: Int) -> Bool {
  every c in from..to {
    if @origin(index, c) is not none {
      any move in moves { move.covers(index * @stride() + c) }
    }
  }
}

// Whether a band has a move for a span with a single smile, unless it's off the sensor there.
spec fn Request.has_span(self, moves: [Move], index: Int, span: Span) -> Bool {
  c = 2 * (span.from - @positions.from)
  @origin(index, c) is none or any move in moves {
    move.to == index * @stride() + c and move.size == 2 * (span.to - span.from)
  }
}

proof fn stretch_is_right(request: Request, span: Span, index: Int, raw_band: Int, move: Move) {
  require request.format.interleave is :bil, is_even(request.calibration, request.positions, span)
  require 0 <= index < request.bands.size, 0 <= raw_band < request.format.bands
  require raw_band == request.bands[index] + request.calibration.positions[span.from].band_shift
  require move.from == 2 * (raw_band * request.format.positions + span.from)
  require move.to == index * request.stride() + 2 * (span.from - request.positions.from)
  require move.size == 2 * (span.to - span.from)
  claim move.is_right(request)
}

proof fn spans_cover(request: Request, moves: [Move], spans: [Span], index: Int) {
  require every span in spans {
    is_even(request.calibration, request.positions, span) and request.has_span(moves, index, span)
  }

  require every position in request.positions.from..request.positions.to {
    any span in spans { span.from <= position < span.to }
  }

  claim request.is_covered(moves, index, 0, request.stride())

  prove every c in 0..request.stride() {
    if request.origin(index, c) is not none {
      any move in moves { move.covers(index * request.stride() + c) }
    }
  } by {
    position = request.positions.from + c / 2
    prove any span in spans { span.from <= position < span.to }
    if spans.first_where(span => span.from <= position < span.to) is some(span) {
      prove request.origin(index, 2 * (span.from - request.positions.from)) is not none
    }
  }
}

// Whether no read overwrites an earlier one.
spec fn are_apart(reads: [Move]) -> Bool {
  every j in 0..reads.size {
    every i in 0..j { reads[i].to + reads[i].size <= reads[j].to }
  }
}

spec fn Stretch.is_in(self, piece: Move) -> Bool {
  piece.from <= @move.from
    and @move.from + @move.size <= piece.from + piece.size
    and @staged == piece.to + @move.from - piece.from
}

spec fn are_shifts_for(request: Request, reads: [Move], copies: [Stretch]) -> Bool {
  are_apart(reads)
    and (every stretch in copies { stretch.move.is_right(request) })
    and (every stretch in copies {
      any piece in reads { stretch.is_in(piece) }
    })
    and every index in 0..request.bands.size {
      request.is_covered(copies.map(stretch => stretch.move), index, 0, request.stride())
    }
}

spec fn Move.was_made(self, file: [u8], start: Int, scratch: [u8]) -> Bool {
  every at in @to..@to + @size {
    scratch.get(at) is some(byte) and file.get(start + @from + at - @to) == byte
  }
}

proof fn shifts_are_right(
  request: Request,
  reads: [Move],
  copies: [Stretch],
  scratch: [u8],
  rows: [u8],
  file: [u8],
  start: Int,
) {
  require are_shifts_for(request, reads, copies)
  require every piece in reads { piece.was_made(file, start, scratch) }
  require every k in 0..copies.size { 0 <= copies[k].move.to <= rows.size - copies[k].move.size }
  require every at in 0..rows.size {
    if any k in 0..copies.size { copies[k].move.covers(at) } {
      any k in 0..copies.size {
        copies[k].move.covers(at)
          and scratch.get(copies[k].staged + at - copies[k].move.to) == rows[at]
      }
    }
  }

  claim request.has_part(rows, file, start, 0, request.positions.to - request.positions.from)

  prove every index in 0..request.bands.size {
    every c in 0..request.stride() {
      if request.origin(index, c) is some(origin) {
        rows.get(index * request.stride() + c) is some(byte) and file.get(start + origin) == byte
      }
    }
  }
}

spec fn are_starts_for(request: Request, block: Int, starts: [Int]) -> Bool {
  bands = request.format.bands
  request.format.interleave is :bip
    and block > 0
    and starts.size == request.positions.to - request.positions.from
    and every i, start in starts {
      smile = request.calibration.positions[request.positions.from + i].band_shift
      if -bands < smile < bands { start == 2 * ((i % block + 1) * bands + smile) }
    }
}

// Whether each of the first `count` rows has its band's sample from every spectrum.
spec fn has_rows(
  rows: [u8],
  stride: Int,
  spectra: [u8],
  starts: [Int],
  bands: [Int],
  count: Int,
) -> Bool {
  count <= bands.size and every index in 0..count {
    every c in 0..2 * starts.size {
      rows.get(index * stride + c) is some(byte)
        and spectra.get(starts[c / 2] + 2 * bands[index] + c % 2) == byte
    }
  }
}

spec fn keeps_other_columns(rows: [u8], was: [u8], stride: Int, width: Int) -> Bool {
  rows.size == was.size and every index in 0..1 << 62 {
    every c in width..stride { rows.get(index * stride + c) == was.get(index * stride + c) }
  }
}

proof fn transposed_byte(
  rows: [u8],
  stride: Int,
  count: Int,
  spectra: [u8],
  starts: [Int],
  r: Int,
  c: Int,
) {
  require vectors.is_transposed(rows, stride, count, spectra, starts),
    0 <= r < count,
    0 <= c < 2 * starts.size
  claim rows.get(r * stride + c) is some(byte)
    and spectra.get(starts[c / 2] + 2 * r + c % 2) == byte
}

proof fn kept_byte(rows: [u8], was: [u8], stride: Int, width: Int, index: Int, c: Int) {
  require keeps_other_columns(rows, was, stride, width), 0 <= index < 1 << 62, width <= c < stride
  claim rows.get(index * stride + c) == was.get(index * stride + c)
}

proof fn more_rows(
  rows: [u8],
  was: [u8],
  stride: Int,
  spectra: [u8],
  starts: [Int],
  bands: [Int],
  done: Int,
  count: Int,
) {
  require 0 <= done, 0 < count, done + count <= bands.size, 2 * starts.size <= stride
  require 0 <= done * stride <= rows.size,
    rows.size == was.size,
    0 <= 2 * bands[done] <= spectra.size
  require every k in 0..count { bands[done + k] == bands[done] + k }
  require has_rows(was, stride, spectra, starts, bands, done),
    rows[..done * stride] == was[..done * stride]
  require vectors.is_transposed(
    rows[done * stride..],
    stride,
    count,
    spectra[2 * bands[done]..],
    starts,
  )
  require vectors.differ_only_in(
    rows[done * stride..],
    was[done * stride..],
    stride,
    count,
    2 * starts.size,
  )
  claim has_rows(rows, stride, spectra, starts, bands, done + count)
  claim keeps_other_columns(rows, was, stride, 2 * starts.size)

  rest = rows[done * stride..]
  prove every index in 0..done + count {
    every c in 0..2 * starts.size {
      rows.get(index * stride + c) is some(byte)
        and spectra.get(starts[c / 2] + 2 * bands[index] + c % 2) == byte
    }
  } by {
    if index >= done {
      r = index - done
      transposed_byte(rest, stride, count, spectra[2 * bands[done]..], starts, r, c)
    }
  }
}

proof fn block_is_right(
  request: Request,
  block: Int,
  starts: [Int],
  first: Int,
  part: Span,
  scratch: [u8],
  rows: [u8],
  file: [u8],
  start: Int,
) {
  spec spectrum = 2 * request.format.bands
  spec at = (part.from - first + 1) * spectrum
  spec size = (part.to - part.from) * spectrum

  require are_starts_for(request, block, starts), first % block == 0
  require 0 <= first <= part.from <= part.to <= min(first + block, starts.size),
    2 * part.from <= rows.size
  require 0 <= at <= at + size <= scratch.size
  require appears_at(
    file,
    scratch[at..at + size],
    start + (request.positions.from + part.from) * spectrum,
  )
  require has_rows(
    rows[2 * part.from..],
    request.stride(),
    scratch,
    starts[part.from..part.to],
    request.bands,
    request.bands.size,
  )

  claim request.has_part(rows, file, start, part.from, part.to)

  prove every index in 0..request.bands.size {
    every c in 2 * part.from..2 * part.to {
      if request.origin(index, c) is some(origin) {
        rows.get(index * request.stride() + c) is some(byte) and file.get(start + origin) == byte
      }
    }
  } by {
    (i, local, origin) = (c / 2, c - 2 * part.from, request.origin(index, c) else 0)
    prove i % block == i - first
  }
}

proof fn earlier_blocks_stay(
  request: Request,
  from: Int,
  part: Span,
  was: [u8],
  rows: [u8],
  file: [u8],
  start: Int,
) {
  require 0 <= from, 0 <= part.from <= part.to, 2 * part.to <= request.stride()
  require 2 * part.from <= rows.size,
    rows.size == was.size,
    rows[..2 * part.from] == was[..2 * part.from]
  require keeps_other_columns(
    rows[2 * part.from..],
    was[2 * part.from..],
    request.stride(),
    2 * (part.to - part.from),
  )
  require request.has_part(was, file, start, from, part.from)
  claim request.has_part(rows, file, start, from, part.from)

  stride = request.stride()
  prove every index in 0..request.bands.size {
    every c in 0..2 * part.from { rows.get(index * stride + c) == was.get(index * stride + c) }
  } by {
    if index > 0 {
      kept_byte(
        rows[2 * part.from..],
        was[2 * part.from..],
        stride,
        2 * (part.to - part.from),
        index - 1,
        stride + c - 2 * part.from,
      )
    }
  }
}

// Multiplies one column by another at many offsets, exactly. Aligning spends most of its time here.
//
// Processors multiply pairs of signed 16-bit numbers and add them into 32-bit lanes in one step. So
// one column is centered on 0, and the other is split into bytes, which leaves room for the sums.

const lanes = 16
const step = 2 * lanes

// This many offsets share each load of the split column.
const shifts_at_once = 7

// A lane gets 256 products of at most 255 * 32,768, and their sum is below 2^31.
const max_piece = 256 * lanes

const center = 32_768

// Returns the sum of the values.
simd fn split(values: [u16], edit high: [i16], edit low: [i16]) -> Int {
  require values.size <= max_piece, values.size <= high.size, values.size <= low.size

  var sum: u32 = 0  // It's below 2^28.
  for i, value in values {
    high[i] = i16(value >> 8)
    low[i] = i16(value & 0xff)
    sum = sum +% u32(value)
  }

  sum
}

simd fn copy_centered(values: [u16], edit centered: [i16]) {
  require values.size <= centered.size

  for i, value in values { centered[i] = i16.wrap(value ^ center) }
}

inline fn add_pairs(edit sums: [i32; lanes], first: [i16; step], second: [i16; step]) {
  for k in 0..lanes {
    sums[k] = sums[k]
      +% (i32(first[2 * k]) * i32(second[2 * k]) +% i32(first[2 * k + 1]) * i32(second[2 * k + 1]))
  }
}

// Multiplies a split piece by `window`, by `window[1..]` and so on.
simd fn multiply(high: [i16], low: [i16], window: [i16]) -> [Int; shifts_at_once] {
  require high.size <= max_piece, low.size == high.size, window.size >= high.size + shifts_at_once

  var high_sums = [[i32(0); lanes]; shifts_at_once], low_sums = [[i32(0); lanes]; shifts_at_once]
  var at: Size = 0
  while at + step <= high.size {
    var highs = [i16(0); step], lows = [i16(0); step]
    for k in 0..step { highs[k] = high[at + k] }
    for k in 0..step { lows[k] = low[at + k] }
    for shift in 0..shifts_at_once {
      var others = [i16(0); step]
      for k in 0..step { others[k] = window[at + shift + k] }
      add_pairs(edit high_sums[shift], highs, others)
      add_pairs(edit low_sums[shift], lows, others)
    }

    at += step
  }

  var totals = [0; shifts_at_once]
  for shift in 0..shifts_at_once {
    var total = 0
    for k in 0..lanes {
      total += 256 * Int(high_sums[shift][k]) + Int(low_sums[shift][k])
    }

    totals[shift] = total
  }

  totals
}

// The rows of a column from `start` on, as bytes, with zeros up to a whole step.
data Piece { start: Int, high: List<i16>, low: List<i16>, sum: Int }

// A column that's ready to be multiplied by many others.
pub type Split { pieces: List<Piece> }

pub fn Split.of(column: [u16]) -> Split {
  var pieces = List<Piece>()
  for start in 0..column.size by max_piece {
    values = column[start..min(start + max_piece, column.size)]
    size = values.size.round_up(step)
    var high = List.filled(size, i16(0)), low = List.filled(size, i16(0))
    sum = split(values, edit high, edit low)
    pieces.push(Piece { start, high, low, sum })
  }

  Split { pieces }
}

// For each of `count` shifts from `first_shift` up, returns the sum over i of this column's row i
// times row i + shift of `moving`, wherever both exist.
pub fn Split.times(self, moving: [u16], first_shift: Int, count: Size) -> List<Int> {
  var sums = List.filled(count.round_up(shifts_at_once), 0)
  for piece in @pieces {
    // What the piece slides over. Beyond the ends of `moving`, it has a centered 0.
    var window = List.filled(piece.high.size + sums.size, i16(-center))
    top = piece.start + first_shift
    (from, to) = (max(top, 0), min(top + window.size, moving.size))
    if from >= to { continue }
    copy_centered(moving[from..to], edit window[from - top..])

    for shift in 0..sums.size by shifts_at_once {
      for k, total in multiply(piece.high, piece.low, window[shift..]) {
        sums[shift + k] += total + center * piece.sum
      }
    }
  }

  sums.truncate(count)
  sums
}

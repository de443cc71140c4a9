// Multiplies one column by another at many offsets, exactly. Aligning spends most of its time here.
//
// Processors multiply pairs of signed 16-bit numbers and add them into 32-bit lanes in one step. So
// one column is centered on 0, and the other is split into bytes, which leaves room for the sums.

part proofs/products

const lanes = 16
const step = 2 * lanes

// This many offsets share each load of the split column.
const shifts_at_once = 7

// A lane gets 256 products of at most 255 * 32,768, and their sum is below 2^31.
const max_piece = 256 * lanes

const center = 32_768

// Returns the sum of the values.
simd fn split(values: [u16], edit high: [i16], edit low: [i16]) -> Int {
  require values.size <= max_piece, values.size <= high.size, values.size <= low.size
  claim result == value_total(values, values.size)
  claim high.size == old high.size and low.size == old low.size
  claim every i in 0..high.size {
    high[i] == if i < values.size { Int(values[i]) / 256 } else { Int((old high)[i]) }
  }

  claim every i in 0..low.size {
    low[i] == if i < values.size { Int(values[i]) % 256 } else { Int((old low)[i]) }
  }

  var sum: u32 = 0
  for i, value in values {
    high[i] = i16(value >> 8)
    low[i] = i16(value & 0xff)
    sum = sum +% u32(value)
  }

  sum
}

simd fn copy_centered(values: [u16], edit centered: [i16]) {
  require values.size <= centered.size
  claim centered.size == old centered.size
  claim every i in 0..centered.size {
    centered[i] == if i < values.size { Int(values[i]) - center } else { (old centered)[i] }
  }

  for i, value in values { centered[i] = i16.wrap(value ^ center) }
}

inline fn add_pairs(edit sums: [i32; lanes], first: [i16; step], second: [i16; step]) {
  proved require are_bytes(first), lanes_within(sums, 127)
  claim every k in 0..lanes {
    sums[k]
      == (old sums)[k]
        + Int(first[2 * k]) * second[2 * k]
        + Int(first[2 * k + 1]) * second[2 * k + 1]
  }

  claim every k in 0..lanes { (Int(sums[k]) - (old sums)[k]).abs() <= max_pair }

  for k in 0..lanes {
    sums[k] = sums[k]
      +% (i32(first[2 * k]) * i32(second[2 * k]) +% i32(first[2 * k + 1]) * i32(second[2 * k + 1]))
  }
}

// Multiplies a split piece by `window`, by `window[1..]` and so on.
simd fn multiply(high: [i16], low: [i16], window: [i16]) -> [Int; shifts_at_once] {
  require high.size <= max_piece, low.size == high.size, window.size >= high.size + shifts_at_once
  proved require are_bytes(high), are_bytes(low), high.size % step == 0
  claim every shift in 0..shifts_at_once {
    result[shift] == 256 * dot(high, window, shift, high.size) + dot(low, window, shift, high.size)
  }

  var high_sums = [[i32(0); lanes]; shifts_at_once], low_sums = [[i32(0); lanes]; shifts_at_once]
  var at: Size = 0
  while at + step <= high.size {
    invariant at % step == 0 and at <= high.size

    // The lanes hold the products so far between them, and none is near its limit.
    invariant every s in 0..shifts_at_once {
      adds_up(high_sums[s], high, window, s, at) and adds_up(low_sums[s], low, window, s, at)
    }

    var highs = [i16(0); step], lows = [i16(0); step]
    for k in 0..step { highs[k] = high[at + k] }
    for k in 0..step { lows[k] = low[at + k] }
    for shift in 0..shifts_at_once {
      invariant every s in 0..shifts_at_once {
        adds_up(high_sums[s], high, window, s, if s < shift { at + step } else { at })
      }

      // The low bytes' sums keep pace with the high ones'.
      invariant every s in 0..shifts_at_once {
        adds_up(low_sums[s], low, window, s, if s < shift { at + step } else { at })
      }

      var others = [i16(0); step]
      for k in 0..step { others[k] = window[at + shift + k] }
      spec (high_was, low_was) = (high_sums[shift], low_sums[shift])
      add_pairs(edit high_sums[shift], highs, others)
      add_pairs(edit low_sums[shift], lows, others)
      proof one_step(high_was, high_sums[shift], highs, others, high, window, shift, at)
      proof one_step(low_was, low_sums[shift], lows, others, low, window, shift, at)
    }

    at += step
  }

  var totals = [0; shifts_at_once]
  for shift in 0..shifts_at_once {
    // Each finished total has put its high and low bytes back together.
    invariant every s in 0..shift {
      totals[s] == 256 * dot(high, window, s, at) + dot(low, window, s, at)
    }

    var total = 0
    for k in 0..lanes {
      invariant total == 256 * lane_total(high_sums[shift], k) + lane_total(low_sums[shift], k)

      total += 256 * Int(high_sums[shift][k]) + Int(low_sums[shift][k])
    }

    totals[shift] = total
  }

  totals
}

// The rows of a column from `start` on, as bytes, with zeros up to a whole step.
data Piece { start: Int, high: List<i16>, low: List<i16>, sum: Int }

// A column that's ready to be multiplied by many others.
pub type Split { pieces: List<Piece>, pub readonly column: ProofOnly<List<u16>> }
  claim @pieces.size == (@column.size + max_piece - 1) / max_piece
  claim every index, piece in @pieces { piece.start == index * max_piece and piece.is_of(@column) }

// The sum over the first `rows` of `fixed` of row i times row i + shift of `moving`, wherever both
// exist.
pub spec fn product(fixed: [u16], moving: [u16], shift: Int, rows: Int) -> Int {
  if rows <= 0 { return 0 }
  product(fixed, moving, shift, rows - 1)
    + Int(fixed.get(rows - 1) else 0) * Int(moving.get(rows - 1 + shift) else 0)
}

pub fn Split.of(column: [u16]) -> Split {
  claim result.column == column

  var pieces = List<Piece>()
  for start in 0..column.size by max_piece {
    values = column[start..min(start + max_piece, column.size)]
    size = values.size.round_up(step)
    var high = List.filled(size, i16(0)), low = List.filled(size, i16(0))
    sum = split(values, edit high, edit low)
    pieces.push(Piece { start, high, low, sum })
  }

  Split { pieces, column: proof_only(column) }
}

// Returns this column's product with `moving` at each of `count` shifts, from `first_shift` up.
pub fn Split.times(self, moving: [u16], first_shift: Int, count: Size) -> List<Int> {
  claim result.size == count
  claim every k, sum in result {
    sum == product(@column, moving, first_shift + k, @column.size)
  }

  var sums = List.filled(count.round_up(shifts_at_once), 0)
  for index, piece in @pieces {
    invariant every j, sum in sums {
      sum == product(@column, moving, first_shift + j, index * max_piece)
    }

    // What the piece slides over. Beyond the ends of `moving`, it has a centered 0.
    var window = List.filled(piece.high.size + sums.size, i16(-center))
    top = piece.start + first_shift
    (from, to) = (max(top, 0), min(top + window.size, moving.size))
    if from >= to { continue }

    copy_centered(moving[from..to], edit window[from - top..])

    for shift in 0..sums.size by shifts_at_once {
      invariant every j, sum in sums {
        sum == product(
          @column,
          moving,
          first_shift + j,
          piece.start + if j < shift { max_piece } else { 0 },
        )
      }

      for k, total in multiply(piece.high, piece.low, window[shift..]) {
        invariant every j, sum in sums {
          sum == product(
            @column,
            moving,
            first_shift + j,
            piece.start + if j < shift + k { max_piece } else { 0 },
          )
        }

        proof whole_piece(piece, @column, moving, window[shift..], first_shift + shift, k)
        sums[shift + k] += total + center * piece.sum
      }
    }
  }

  sums.truncate(count)
  sums
}

// Why no lane wraps, and why the lanes add up to the exact products.
part of products

// The most that one step can add to a lane, or take from it.
const max_pair = 2 * 255 * center

spec fn are_bytes(values: [i16]) -> Bool {
  every value in values { 0 <= value <= 255 }
}

spec fn lanes_within(sums: [i32], steps: Int) -> Bool {
  every sum in sums { -steps * max_pair <= sum <= steps * max_pair }
}

spec fn value_total(values: [u16], count: Int) -> Int {
  if count <= 0 {
    0
  } else {
    value_total(values, count - 1) + Int(values.get(count - 1) else 0)
  }
}

spec fn lane_total(sums: [i32], count: Int) -> Int {
  if count <= 0 {
    0
  } else {
    lane_total(sums, count - 1) + Int(sums.get(count - 1) else 0)
  }
}

spec fn dot(bytes: [i16], window: [i16], shift: Int, count: Int) -> Int {
  if count <= 0 { return 0 }
  dot(bytes, window, shift, count - 1)
    + Int(bytes.get(count - 1) else 0) * Int(window.get(count - 1 + shift) else 0)
}

// Whether the lanes hold the products of the first `count` rows between them.
spec fn adds_up(sums: [i32], bytes: [i16], window: [i16], shift: Int, count: Int) -> Bool {
  lanes_within(sums, count / step) and lane_total(sums, lanes) == dot(bytes, window, shift, count)
}

proof fn one_step(
  was: [i32],
  sums: [i32],
  first: [i16],
  second: [i16],
  bytes: [i16],
  window: [i16],
  shift: Int,
  at: Int,
) {
  require was.size == lanes, sums.size == lanes, first.size == step, second.size == step
  require at >= 0, shift >= 0, at + step <= bytes.size, at + shift + step <= window.size
  require every k in 0..step {
    first[k] == bytes[at + k] and second[k] == window[at + shift + k]
  }

  require every k in 0..lanes {
    sums[k]
      == was[k] + Int(first[2 * k]) * second[2 * k] + Int(first[2 * k + 1]) * second[2 * k + 1]
  }

  require every k in 0..lanes { (Int(sums[k]) - was[k]).abs() <= max_pair }
  require adds_up(was, bytes, window, shift, at)
  claim adds_up(sums, bytes, window, shift, at + step)

  prove every k in 0..=lanes {
    lane_total(sums, k) - lane_total(was, k)
      == dot(bytes, window, shift, at + 2 * k) - dot(bytes, window, shift, at)
  } by {
    unfold dot(bytes, window, shift, at + 2 * k) 2
  }
}

spec fn Piece.is_of(self, column: [u16]) -> Bool {
  rows = min(column.size - @start, max_piece)
  0 <= @start < column.size
    and rows <= @high.size <= max_piece
    and @high.size % step == 0
    and @low.size == @high.size
    and are_bytes(@high)
    and are_bytes(@low)
    and @sum == value_total(column[@start..@start + rows], rows)
    and every i in 0..@high.size {
      256 * Int(@high[i]) + @low[i] == Int(column.get(@start + i) else 0)
    }
}

// Whether `window` has the rows of `moving` from `top` on, centered, with zeros past its ends.
spec fn is_window(window: [i16], moving: [u16], top: Int) -> Bool {
  every i, value in window { value == Int(moving.get(top + i) else 0) - center }
}

proof fn adds_nothing(fixed: [u16], moving: [u16], shift: Int, from: Int, to: Int) {
  require 0 <= from <= to
  require from == to
    or from >= fixed.size
    or to + shift <= 0
    or from + shift >= moving.size
    or moving.size == 0
  claim product(fixed, moving, shift, to) == product(fixed, moving, shift, from)
  decreases to - from

  if from < to { adds_nothing(fixed, moving, shift, from, to - 1) }
}

proof fn whole_piece(
  piece: Piece,
  column: [u16],
  moving: [u16],
  window: [i16],
  shift: Int,
  k: Int,
) {
  require piece.is_of(column), is_window(window, moving, piece.start + shift)
  require 0 <= k, k + piece.high.size <= window.size
  claim product(column, moving, shift + k, piece.start + max_piece)
    == product(column, moving, shift + k, piece.start)
      + center * piece.sum
      + 256 * dot(piece.high, window, k, piece.high.size)
      + dot(piece.low, window, k, piece.high.size)

  values = column[piece.start..min(column.size, piece.start + max_piece)]
  prove every n in 0..=piece.high.size {
    product(column, moving, shift + k, piece.start + n)
      == product(column, moving, shift + k, piece.start)
        + center * value_total(values, n)
        + 256 * dot(piece.high, window, k, n)
        + dot(piece.low, window, k, n)
  }

  prove every n in values.size..=piece.high.size { value_total(values, n) == piece.sum }
  adds_nothing(column, moving, shift + k, piece.start + piece.high.size, piece.start + max_piece)
}

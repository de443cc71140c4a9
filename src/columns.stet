// Exact sums over a column of samples, and over the rows that it shares with another.
//
// Variances and covariances here are sums over the rows, and aren't divided by their number.
import ./geometry { Span }
import ./products { Split }

// A column has fewer than 2^31 samples, so neither sum can wrap.
simd fn sum_and_squares(values: [u16]) -> (Int, Int) {
  require values.size < 1 << 31
  claim result.0 == values.sum() and result.1 == values.sum(value => Int(value) * value)

  var sum: u64 = 0, squares: u64 = 0
  for value in values {
    sum = sum +% u64(value)
    squares = squares +% u64(u32(value) * u32(value))
  }

  (Int(sum), Int(squares))
}

// Sums over the rows from..to of a column.
pub data Part { from: Int, to: Int, sum: Int, squares: Int }

pub fn Part.whole(column: [u16]) -> Part {
  (sum, squares) = sum_and_squares(column)
  Part { from: 0, to: column.size, sum, squares }
}

// A mean of at least 1, which a column's values can be divided by.
fn level_of(sum: Int, count: Int) -> F64 { max(F64(sum) / F64(count), 1.0) }

pub fn Part.level(self) -> F64 { level_of(@sum, @to - @from) }

inline fn Part.include(edit self, value: u16, sign: Int) {
  @sum += sign * Int(value)
  @squares += sign * Int(value) * Int(value)
}

// The ends usually move by a row or so, so it's quicker to follow them than to start over.
inline fn Part.move(edit self, column: [u16], from: Int, to: Int) {
  for row in from..@from { @include(column[row], 1) }
  for row in @to..to { @include(column[row], 1) }
  for row in @from..from { @include(column[row], -1) }
  for row in to..@to { @include(column[row], -1) }
  (@from, @to) = (from, to)
}

// The subtraction is exact, so a column of one value has no variance at all.
inline fn about_means(product: Int, first_sum: Int, second_sum: Int, count: Int) -> F64 {
  exact = i128(product) * count - i128(first_sum) * second_sum
  rounded = if Int.of(exact) is some(narrow) { F64(narrow) } else { F64(exact) }  // For speed.
  rounded / F64(count)
}

// The sum of the squares of the values about their mean.
pub inline fn Part.variance(self) -> F64 { about_means(@squares, @sum, @sum, @to - @from) }

// The rows of a column of `size` that another of `other_size` covers, if it starts at row `top`.
pub inline fn covered_rows(size: Int, top: Int, other_size: Int) -> Span {
  from = max(top, 0)
  Span { from, to: max(min(top + other_size, size), from) }
}

// Describes the rows of a column that another one covers.
data Cover { count: Int = 0, sum: Int = 0, variance: F64 = 0.0 }

// Another column of `lines` rows, which starts at row `top` of this one and then moves by `step`,
// for `stops` places in all.
data Slide { top: Int, lines: Int, step: Int, stops: Size }

// A column, with its cover at each stop of a slide. It meets most of its neighbors in the same way,
// since they have the same tilt, so the last slide's are kept.
pub type Column {
  values: [u16],
  whole: Part,
  part: Part,  // Where the last slide ended.
  slide: Slide? = none,
  covers: List<Cover> = [],
}

pub fn Column.new(values: [u16], whole: Part) -> Column {
  from values

  Column { values, whole, part: whole }
}

pub fn Column.of(values: [u16]) -> Column { Column.new(values, Part.whole(values)) }

fn Column.cover(edit self, slide: Slide) {
  if @slide == slide { return }

  values = @values
  var part = @part
  @covers = List.filled_by(slide.stops, stop => {
    rows = covered_rows(values.size, slide.top + stop * slide.step, slide.lines)
    if rows.size() == 0 { return Cover {} }
    part.move(values, rows.from, rows.to)
    Cover { count: rows.size(), sum: part.sum, variance: part.variance() }
  })

  @slide = slide
  @part = part
}

// The level of the rows that are covered at one stop, or of the whole column if there are none.
fn Column.level(self, stop: Int) -> F64 {
  cover = @covers[stop]
  if cover.count > 0 { level_of(cover.sum, cover.count) } else { @whole.level() }
}

// Two columns that lie over each other, at each stop as the second moves down a row at a time.
pub type Meeting { fixed: read Column, moving: read Column, products: List<Int> }

// Passes two columns' meeting to `use`. At the first stop, `moving` starts at row `top` of `fixed`.
// `split` is that of `fixed`.
pub inline fn meet(
  edit fixed: Column,
  split: Split,
  edit moving: Column,
  top: Int,
  stops: Size,
  use: fn(Meeting),
) {
  fixed.cover(Slide { top, lines: moving.values.size, step: 1, stops })
  moving.cover(Slide { top: -top, lines: fixed.values.size, step: -1, stops })
  use(Meeting { fixed, moving, products: split.times(moving.values, -top - (stops - 1), stops) })
}

pub inline fn Meeting.shared_rows(self, stop: Int) -> Int { @fixed.covers[stop].count }

pub fn Meeting.levels(self, stop: Int) -> (F64, F64) { (@fixed.level(stop), @moving.level(stop)) }

pub inline fn Meeting.moments(self, stop: Int) -> Moments {
  (first, second) = (@fixed.covers[stop], @moving.covers[stop])

  // The lower the second is moved, the earlier its rows that meet the first's.
  product = @products[@products.size - 1 - stop]
  Moments {
    covariance: about_means(product, first.sum, second.sum, first.count),
    first: first.variance,
    second: second.variance,
  }
}

// The covariance of some pairs of columns, and their variance in each strip.
pub data Moments { covariance: F64 = 0.0, first: F64 = 0.0, second: F64 = 0.0 }

// Adds those of more columns, as they'd be if each strip's values were multiplied by its gain.
pub inline fn Moments.add(edit self, more: Moments, gains: (F64, F64) = (1.0, 1.0)) {
  @covariance += more.covariance * gains.0 * gains.1
  @first += more.first * gains.0 * gains.0
  @second += more.second * gains.1 * gains.1
}

// Scores how well two strips' overlap matches, at each offset near the nominal one.
//
// The score is a correlation, so a change of exposure between strips doesn't affect it. Each column
// is compared about its own mean, since a column comes from one sensor element, and the stripes
// that uneven elements leave aren't detail of the painting. For the same reason, two columns are
// brought to one brightness before they're compared, and a stuck one is left out.
import parallel
import ./calibration { Calibration }
import ./mosaic { Strip }
import ./planes { Plane }
import ./products { Split }
import ./sensor

// With fewer pixels than this in common, noise could pass for a match.
const min_shared_pixels = 256

// The mismatch of unrelated pictures. That of identical ones is 0.
pub const unrelated = 1_000_000

// A core takes this many sideways moves together, so that it fetches each column once for them all.
const moves_at_once = 6

// How far the second strip is moved from its nominal place beside the first.
pub data Offset { x: Int = 0, y: Int = 0 }

pub data Score {
  offset: Offset,
  mismatch: Size,
  as_measured: Size,  // The mismatch with no allowance for uneven brightness.
}

// How much the strips differ, by whichever account of their brightness suits them better.
pub fn Score.misfit(self) -> Size { min(@mismatch, @as_measured) }

// A strip at its nominal position, with a plane for each of the bands that are compared.
pub data Side { strip: Strip, planes: [Plane] }

// A column has fewer than 2^31 samples, so neither sum can wrap.
simd fn sum_and_squares(values: [u16]) -> (Int, Int) {
  require values.size < 1 << 31
  claim result.0 == values.sum() and result.1 == values.sum(value => Int(value) * value)

  var sum: u64 = 0, squares: u64 = 0
  for value in values {
    sum = sum +% u64(value)
    squares = squares +% u64(u32(value) * u32(value))
  }

  (Int(sum), Int(squares))
}

// Sums over the rows from..to of a column.
data Part { from: Int, to: Int, sum: Int, squares: Int }

fn Part.whole(column: [u16]) -> Part {
  (sum, squares) = sum_and_squares(column)
  Part { from: 0, to: column.size, sum, squares }
}

inline fn Part.include(edit self, value: u16, sign: Int) {
  @sum += sign * Int(value)
  @squares += sign * Int(value) * Int(value)
}

// The ends usually move by a row or so, so it's quicker to follow them than to start over.
inline fn Part.move(edit self, column: [u16], from: Int, to: Int) {
  for row in from..@from { @include(column[row], 1) }
  for row in @to..to { @include(column[row], 1) }
  for row in @from..from { @include(column[row], -1) }
  for row in to..@to { @include(column[row], -1) }
  (@from, @to) = (from, to)
}

// The subtraction is exact, so a column of one value has no variance at all.
inline fn about_means(product: Int, first_sum: Int, second_sum: Int, count: Int) -> F64 {
  exact = i128(product) * count - i128(first_sum) * second_sum
  rounded = if Int.of(exact) is some(narrow) { F64(narrow) } else { F64(exact) }  // For speed.
  rounded / F64(count)
}

// The sum of the squares of the values about their mean.
pub fn variance(values: [u16]) -> F64 {
  (sum, squares) = sum_and_squares(values)
  about_means(squares, sum, sum, values.size)
}

// Describes the rows of a column that another one covers.
data Cover { count: Int = 0, sum: Int = 0, variance: F64 = 0.0 }

// Another column of `lines` rows, which starts at row `top` of this one and then moves by `step`,
// for `stops` places in all.
data Slide { top: Int, lines: Int, step: Int, stops: Size }

// A column's cover at each stop of a slide. It meets most of its neighbors in the same way, since
// they have the same tilt, so the last slide's are kept.
type Covers { part: Part, slide: Slide? = none, at_stops: List<Cover> = [] }

fn Covers.update(edit self, column: [u16], slide: Slide) {
  if @slide == slide { return }

  var part = @part
  @at_stops = List.filled_by(slide.stops, stop => {
    top = slide.top + stop * slide.step
    (from, to) = (max(top, 0), min(top + slide.lines, column.size))
    if from >= to { return Cover {} }
    part.move(column, from, to)
    Cover {
      count: to - from,
      sum: part.sum,
      variance: about_means(part.squares, part.sum, part.sum, to - from),
    }
  })

  @slide = slide
  @part = part
}

// A side, with the sums over each whole column of each plane, and whether the column is stuck.
data Summed { side: Side, wholes: List<List<Part>>, stuck: List<List<Bool>> }

fn Summed.of(side: Side) -> Summed {
  Summed {
    side,
    wholes: parallel.map(side.planes, plane => plane.columns.map(column => Part.whole(column))),
    stuck: parallel.map(side.planes, plane => sensor.stuck_columns(plane)),
  }
}

// The mean of a column at one stop, or of all of it if it isn't covered there. It's at least 1.
fn Covers.level(self, column: [u16], stop: Int) -> F64 {
  cover = @at_stops[stop]
  (sum, count) = if cover.count > 0 {
    (cover.sum, cover.count)
  } else {
    (Part.whole(column).sum, column.size)
  }

  max(F64(sum) / F64(count), 1.0)
}

// The covariance of some pairs of columns, and their variance in each strip.
data Moments { covariance: F64 = 0.0, first: F64 = 0.0, second: F64 = 0.0 }

// `product` is the sum of the products of the values that lie over each other.
inline fn Moments.of(first: Cover, second: Cover, product: Int) -> Moments {
  Moments {
    covariance: about_means(product, first.sum, second.sum, first.count),
    first: first.variance,
    second: second.variance,
  }
}

// Adds those of more columns, as they'd be if each strip's values were multiplied by its gain.
inline fn Moments.add(edit self, more: Moments, gains: (F64, F64) = (1.0, 1.0)) {
  @covariance += more.covariance * gains.0 * gains.1
  @first += more.first * gains.0 * gains.0
  @second += more.second * gains.1 * gains.1
}

fn Moments.mismatch(self) -> Size {
  spread = (@first * @second).sqrt()
  if spread == 0.0 { return unrelated }
  ((1.0 - @covariance / spread) * F64(unrelated)).round().to_int(0, 2 * unrelated)
    else panic("a correlation is between -1 and 1")
}

// Returns the gains that bring two columns to one level. They mostly dim the brighter one, so that
// the noise of a dark one isn't magnified.
fn evening_gains(first_level: F64, second_level: F64) -> (F64, F64) {
  usual = ((first_level * first_level + second_level * second_level) / 2.0).sqrt()
  (second_level / usual, first_level / usual)
}

// Sums over all the pairs of columns that one offset lays over each other. Stuck ones only count in
// `samples`.
data Tally { samples: Int = 0, measured: Moments = Moments {}, evened: Moments = Moments {} }

fn Tally.score(self, offset: Offset) -> Score {
  Score { offset, mismatch: @evened.mismatch(), as_measured: @measured.mismatch() }
}

// Returns the moves of at most `reach` after which the second of two intervals meets the first.
fn moves_within(
  reach: Int,
  start: Int,
  size: Int,
  second_start: Int,
  second_size: Int,
) -> List<Int> {
  least = max(-reach, start - second_start - second_size + 1)
  most = min(reach, start + size - second_start - 1)
  List.filled_by(max(most - least + 1, 0), i => least + i)
}

// Scores the offsets that move the second strip right by one of `acrosses`, and down by one of
// `downs`, which are consecutive.
fn scores_at(
  calibration: Calibration,
  bands: [Int],
  first: Summed,
  second: Summed,
  acrosses: [Int],
  downs: [Int],
) -> List<Score> {
  stops = downs.size
  nominal_stop = (-downs[0]).clamp(0, stops - 1)
  var tallies = acrosses.map(_ => downs.map(_ => Tally {}))
  for plane, band in bands {
    fixed_plane = first.side.planes[plane]
    moving_plane = second.side.planes[plane]
    var moving_covers = second.wholes[plane].map(part => Covers { part })
    left = first.side.strip.x + fixed_plane.first_position - calibration.bands[band].position_shift
    for column, fixed_column in fixed_plane.columns {
      fixed = first.side.strip.track(calibration, left + column, band) else continue
      split = Split.of(fixed_column)
      var fixed_covers = Covers { part: first.wholes[plane][column] }
      for index, across in acrosses {
        moving = second.side.strip.track(calibration, left + column - across, band) else continue
        moving_column = moving_plane.column(moving.position)
        partner = moving.position - moving_plane.first_position
        edit covers = moving_covers[partner]
        top = moving.top + downs[0] - fixed.top
        fixed_covers.update(fixed_column, Slide { top, lines: moving_column.size, step: 1, stops })
        for stop, edit tally in tallies[index] {
          tally.samples += fixed_covers.at_stops[stop].count
        }

        if first.stuck[plane][column] or second.stuck[plane][partner] { continue }

        covers.update(moving_column, Slide { top: -top, lines: fixed_column.size, step: -1, stops })
        gains = evening_gains(
          fixed_covers.level(fixed_column, nominal_stop),
          covers.level(moving_column, nominal_stop),
        )

        // The lower the second strip is moved, the earlier its rows that meet the first's.
        sums = split.times(moving_column, -top - (stops - 1), stops)
        for stop, edit tally in tallies[index] {
          cover = fixed_covers.at_stops[stop]
          if cover.count == 0 { continue }
          moments = Moments.of(cover, covers.at_stops[stop], sums[stops - 1 - stop])
          tally.measured.add(moments)
          tally.evened.add(moments, gains)
        }
      }
    }
  }

  var found = List<Score>()
  for index, across in acrosses {
    for stop, tally in tallies[index] {
      if tally.samples < min_shared_pixels * bands.size { continue }
      found.push(tally.score(Offset { x: across, y: downs[stop] }))
    }
  }

  found
}

// Scores each offset of up to `reach` pixels either way at which the strips share enough pixels.
pub fn scores(
  calibration: Calibration,
  bands: [Int],
  first: Side,
  second: Side,
  reach: Int,
) -> List<Score> {
  width = calibration.positions.size
  moves = moves_within(reach, first.strip.x, width, second.strip.x, width)
  downs = moves_within(reach, first.strip.y, first.strip.lines, second.strip.y, second.strip.lines)
  if downs.is_empty() { return [] }

  (fixed, moving) = (Summed.of(first), Summed.of(second))
  parallel
    .map(
      moves.chunks(moves_at_once).list(),
      acrosses => scores_at(calibration, bands, fixed, moving, acrosses, downs),
    )
    .flat_map(found => found)
}

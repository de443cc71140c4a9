// Scores how well two strips' overlap matches, at each offset near the nominal one.
//
// The score is a correlation, so a change of exposure between strips doesn't affect it. Each column
// is compared about its own mean, since a column comes from one sensor element, and the stripes
// that uneven elements leave aren't detail of the painting.
import parallel
import ./calibration { Calibration }
import ./mosaic { Strip }
import ./planes { Plane }
import ./products { Split }

// With fewer pixels than this in common, noise could pass for a match.
const min_shared_pixels = 256

// The mismatch of unrelated pictures. That of identical ones is 0.
pub const unrelated = 1_000_000

// A core takes this many sideways moves together, so that it fetches each column once for them all.
const moves_at_once = 6

// How far the second strip is moved from its nominal place beside the first.
pub data Offset { x: Int = 0, y: Int = 0 }

pub data Score { offset: Offset, mismatch: Size }

// A strip at its nominal position, with a plane for each of the bands that are compared.
pub data Side { strip: Strip, planes: [Plane] }

// A column has fewer than 2^31 samples, so neither sum can wrap.
simd fn sum_and_squares(values: [u16]) -> (Int, Int) {
  require values.size < 1 << 31
  claim result.0 == values.sum() and result.1 == values.sum(value => Int(value) * value)

  var sum: u64 = 0, squares: u64 = 0
  for value in values {
    sum = sum +% u64(value)
    squares = squares +% u64(u32(value) * u32(value))
  }

  (Int(sum), Int(squares))
}

// Sums over the rows from..to of a column.
data Part { from: Int, to: Int, sum: Int, squares: Int }

fn Part.whole(column: [u16]) -> Part {
  (sum, squares) = sum_and_squares(column)
  Part { from: 0, to: column.size, sum, squares }
}

inline fn Part.include(edit self, value: u16, sign: Int) {
  @sum += sign * Int(value)
  @squares += sign * Int(value) * Int(value)
}

// The ends usually move by a row or so, so it's quicker to follow them than to start over.
inline fn Part.move(edit self, column: [u16], from: Int, to: Int) {
  for row in from..@from { @include(column[row], 1) }
  for row in @to..to { @include(column[row], 1) }
  for row in @from..from { @include(column[row], -1) }
  for row in to..@to { @include(column[row], -1) }
  (@from, @to) = (from, to)
}

// The subtraction is exact, so a column of one value has no variance at all.
inline fn about_means(product: Int, first_sum: Int, second_sum: Int, count: Int) -> F64 {
  exact = i128(product) * count - i128(first_sum) * second_sum
  rounded = if Int.of(exact) is some(narrow) { F64(narrow) } else { F64(exact) }  // For speed.
  rounded / F64(count)
}

// The sum of the squares of the values about their mean.
pub fn variance(values: [u16]) -> F64 {
  (sum, squares) = sum_and_squares(values)
  about_means(squares, sum, sum, values.size)
}

// Describes the rows of a column that another one covers.
data Cover { count: Int = 0, sum: Int = 0, variance: F64 = 0.0 }

// Another column of `lines` rows, which starts at row `top` of this one and then moves by `step`,
// for `stops` places in all.
data Slide { top: Int, lines: Int, step: Int, stops: Size }

// A column's cover at each stop of a slide. It meets most of its neighbors in the same way, since
// they have the same tilt, so the last slide's are kept.
type Covers { part: Part, slide: Slide? = none, at_stops: List<Cover> = [] }

fn Covers.update(edit self, column: [u16], slide: Slide) {
  if @slide == slide { return }

  var part = @part
  @at_stops = List.filled_by(slide.stops, stop => {
    top = slide.top + stop * slide.step
    (from, to) = (max(top, 0), min(top + slide.lines, column.size))
    if from >= to { return Cover {} }
    part.move(column, from, to)
    Cover {
      count: to - from,
      sum: part.sum,
      variance: about_means(part.squares, part.sum, part.sum, to - from),
    }
  })

  @slide = slide
  @part = part
}

// A side, with the sums over each whole column of each plane.
data Summed { side: Side, wholes: List<List<Part>> }

fn Summed.of(side: Side) -> Summed {
  Summed {
    side,
    wholes: parallel.map(side.planes, plane => plane.columns.map(column => Part.whole(column))),
  }
}

// Sums over all the pairs of columns that one offset lays over each other.
data Tally {
  samples: Int = 0,
  covariance: F64 = 0.0,
  first_variance: F64 = 0.0,
  second_variance: F64 = 0.0,
}

// `product` is the sum of the products of the values that lie over each other.
inline fn Tally.add(edit self, first: Cover, second: Cover, product: Int) {
  if first.count == 0 { return }
  @samples += first.count
  @covariance += about_means(product, first.sum, second.sum, first.count)
  @first_variance += first.variance
  @second_variance += second.variance
}

fn Tally.mismatch(self) -> Size {
  spread = (@first_variance * @second_variance).sqrt()
  if spread == 0.0 { return unrelated }
  ((1.0 - @covariance / spread) * F64(unrelated)).round().to_int(0, 2 * unrelated)
    else panic("a correlation is between -1 and 1")
}

// Returns the moves of at most `reach` after which the second of two intervals meets the first.
fn moves_within(
  reach: Int,
  start: Int,
  size: Int,
  second_start: Int,
  second_size: Int,
) -> List<Int> {
  least = max(-reach, start - second_start - second_size + 1)
  most = min(reach, start + size - second_start - 1)
  List.filled_by(max(most - least + 1, 0), i => least + i)
}

// Scores the offsets that move the second strip right by one of `acrosses`, and down by one of
// `downs`, which are consecutive.
fn scores_at(
  calibration: Calibration,
  bands: [Int],
  first: Summed,
  second: Summed,
  acrosses: [Int],
  downs: [Int],
) -> List<Score> {
  stops = downs.size
  var tallies = acrosses.map(_ => downs.map(_ => Tally {}))
  for plane, band in bands {
    fixed_plane = first.side.planes[plane]
    moving_plane = second.side.planes[plane]
    var moving_covers = second.wholes[plane].map(part => Covers { part })
    left = first.side.strip.x + fixed_plane.first_position - calibration.bands[band].position_shift
    for column, fixed_column in fixed_plane.columns {
      fixed = first.side.strip.track(calibration, left + column, band) else continue
      split = Split.of(fixed_column)
      var fixed_covers = Covers { part: first.wholes[plane][column] }
      for index, across in acrosses {
        moving = second.side.strip.track(calibration, left + column - across, band) else continue
        moving_column = moving_plane.column(moving.position)
        edit covers = moving_covers[moving.position - moving_plane.first_position]
        top = moving.top + downs[0] - fixed.top
        fixed_covers.update(fixed_column, Slide { top, lines: moving_column.size, step: 1, stops })
        covers.update(moving_column, Slide { top: -top, lines: fixed_column.size, step: -1, stops })

        // The lower the second strip is moved, the earlier its rows that meet the first's.
        sums = split.times(moving_column, -top - (stops - 1), stops)
        for stop, edit tally in tallies[index] {
          tally.add(fixed_covers.at_stops[stop], covers.at_stops[stop], sums[stops - 1 - stop])
        }
      }
    }
  }

  var found = List<Score>()
  for index, across in acrosses {
    for stop, tally in tallies[index] {
      if tally.samples < min_shared_pixels * bands.size { continue }
      found.push(Score { offset: Offset { x: across, y: downs[stop] }, mismatch: tally.mismatch() })
    }
  }

  found
}

// Scores each offset of up to `reach` pixels either way at which the strips share enough pixels.
pub fn scores(
  calibration: Calibration,
  bands: [Int],
  first: Side,
  second: Side,
  reach: Int,
) -> List<Score> {
  width = calibration.positions.size
  moves = moves_within(reach, first.strip.x, width, second.strip.x, width)
  downs = moves_within(reach, first.strip.y, first.strip.lines, second.strip.y, second.strip.lines)
  if downs.is_empty() { return [] }

  (fixed, moving) = (Summed.of(first), Summed.of(second))
  parallel
    .map(
      moves.chunks(moves_at_once).list(),
      acrosses => scores_at(calibration, bands, fixed, moving, acrosses, downs),
    )
    .flat_map(found => found)
}

// Scores how well two strips' overlap matches, at each offset near the nominal one.
//
// The score is a correlation, so a change of exposure between strips doesn't affect it. Each column
// is compared about its own mean, since a column comes from one sensor element, and the stripes
// that uneven elements leave aren't detail of the painting.
import parallel
import ./calibration { Calibration }
import ./mosaic { Strip }
import ./planes { Plane }
import ./products

// With fewer pixels than this in common, noise could pass for a match.
const min_shared_pixels = 256

// The mismatch of unrelated pictures. That of identical ones is 0.
pub const unrelated = 1_000_000

// How far the second strip is moved from its nominal place beside the first.
pub data Offset { x: Int = 0, y: Int = 0 }

pub data Score { offset: Offset, mismatch: Size }

// A strip at its nominal position, with a plane for each of the bands that are compared.
pub data Side { strip: Strip, planes: [Plane] }

// A column has fewer than 2^31 samples, so neither sum can wrap.
simd fn sum_and_squares(values: [u16]) -> (Int, Int) {
  var sum: u64 = 0, squares: u64 = 0
  for value in values {
    sum = sum +% u64(value)
    squares = squares +% u64(u32(value) * u32(value))
  }

  (Int(sum), Int(squares))
}

// Sums over the rows from..to of a column.
data Part { from: Int, to: Int, sum: Int, squares: Int }

fn Part.whole(column: [u16]) -> Part {
  (sum, squares) = sum_and_squares(column)
  Part { from: 0, to: column.size, sum, squares }
}

inline fn Part.include(edit self, value: u16, sign: Int) {
  @sum += sign * Int(value)
  @squares += sign * Int(value) * Int(value)
}

// The ends usually move by a row or so, so it's quicker to follow them than to start over.
inline fn Part.move(edit self, column: [u16], from: Int, to: Int) {
  for row in from..@from { @include(column[row], 1) }
  for row in @to..to { @include(column[row], 1) }
  for row in @from..from { @include(column[row], -1) }
  for row in to..@to { @include(column[row], -1) }
  (@from, @to) = (from, to)
}

// A side, with the sums over each whole column of each plane.
data Summed { side: Side, wholes: List<List<Part>> }

fn Summed.of(side: Side) -> Summed {
  Summed {
    side,
    wholes: parallel.map(side.planes, plane => plane.columns.map(column => Part.whole(column))),
  }
}

fn Summed.column(self, plane: Int, position: Int) -> ([u16], Part) {
  index = position - @side.planes[plane].first_position
  (@side.planes[plane].column(position), @wholes[plane][index])
}

// Sums over all the pairs of columns that one offset lays over each other.
data Tally {
  samples: Int = 0,
  covariance: F64 = 0.0,
  first_variance: F64 = 0.0,
  second_variance: F64 = 0.0,
}

// The subtraction is exact, so a column of one value has no variance at all.
inline fn about_means(product: Int, first_sum: Int, second_sum: Int, count: Int) -> F64 {
  exact = i128(product) * count - i128(first_sum) * second_sum
  rounded = if Int.of(exact) is some(narrow) { F64(narrow) } else { F64(exact) }  // For speed.
  rounded / F64(count)
}

// `product` is the sum of the products of the two parts' values.
inline fn Tally.add(edit self, first: Part, second: Part, product: Int) {
  count = first.to - first.from
  @samples += count
  @covariance += about_means(product, first.sum, second.sum, count)
  @first_variance += about_means(first.squares, first.sum, first.sum, count)
  @second_variance += about_means(second.squares, second.sum, second.sum, count)
}

fn Tally.mismatch(self) -> Size {
  spread = (@first_variance * @second_variance).sqrt()
  if spread == 0.0 { return unrelated }
  ((1.0 - @covariance / spread) * F64(unrelated)).round().to_int(0, 2 * unrelated)
    else panic("a correlation is between -1 and 1")
}

// Returns the moves of at most `reach` after which the second of two intervals meets the first.
fn moves_within(
  reach: Int,
  start: Int,
  size: Int,
  second_start: Int,
  second_size: Int,
) -> List<Int> {
  least = max(-reach, start - second_start - second_size + 1)
  most = min(reach, start + size - second_start - 1)
  List.filled_by(max(most - least + 1, 0), i => least + i)
}

// Scores the offsets that move the second strip right by `across`.
fn scores_across(
  calibration: Calibration,
  bands: [Int],
  first: Summed,
  second: Summed,
  across: Int,
  downs: [Int],
) -> List<Score> {
  var tallies = downs.map(_ => Tally {})
  for plane, band in bands {
    left = first.side.strip.x - calibration.bands[band].position_shift
    for x in left..left + calibration.positions.size {
      fixed = first.side.strip.track(calibration, x, band) else continue
      moving = second.side.strip.track(calibration, x - across, band) else continue
      (fixed_column, fixed_whole) = first.column(plane, fixed.position)
      (moving_column, moving_whole) = second.column(plane, moving.position)

      // The lower the second strip is moved, the earlier its rows that meet the first's.
      last = downs.size - 1
      sums = products.at_shifts(
        fixed_column,
        moving_column,
        fixed.top - moving.top - downs[last],
        downs.size,
      )
      var fixed_part = copy fixed_whole, moving_part = copy moving_whole
      for index, down in downs {
        (top, bottom) = (max(fixed.top, moving.top + down), min(fixed.bottom, moving.bottom + down))
        if top >= bottom { continue }
        fixed_part.move(fixed_column, top - fixed.top, bottom - fixed.top)
        moving_part.move(moving_column, top - moving.top - down, bottom - moving.top - down)
        tallies[index].add(fixed_part, moving_part, sums[last - index])
      }
    }
  }

  var found = List<Score>()
  for index, tally in tallies {
    if tally.samples < min_shared_pixels * bands.size { continue }
    found.push(Score { offset: Offset { x: across, y: downs[index] }, mismatch: tally.mismatch() })
  }

  found
}

// Scores each offset of up to `reach` pixels either way at which the strips share enough pixels.
pub fn scores(
  calibration: Calibration,
  bands: [Int],
  first: Side,
  second: Side,
  reach: Int,
) -> List<Score> {
  width = calibration.positions.size
  moves = moves_within(reach, first.strip.x, width, second.strip.x, width)
  downs = moves_within(reach, first.strip.y, first.strip.lines, second.strip.y, second.strip.lines)
  if downs.is_empty() { return [] }

  (fixed, moving) = (Summed.of(first), Summed.of(second))
  parallel
    .map(moves, across => scores_across(calibration, bands, fixed, moving, across, downs))
    .flat_map(found => found)
}

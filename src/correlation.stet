// Scores how well two strips' overlap matches, at each offset near the nominal one.
//
// The score is a correlation, so a change of exposure between strips doesn't affect it. Each column
// is compared about its own mean, since a column comes from one sensor element, and the stripes
// that uneven elements leave aren't detail of the painting.
import parallel
import ./calibration { Calibration }
import ./mosaic { Strip }
import ./planes { Plane }

// With fewer pixels than this in common, noise could pass for a match.
const min_shared_pixels = 256

// The mismatch of unrelated pictures. That of identical ones is 0.
pub const unrelated = 1_000_000

// How far the second strip is moved from its nominal place beside the first.
pub data Offset { x: Int = 0, y: Int = 0 }

pub data Score { offset: Offset, mismatch: Size }

// A strip at its nominal position, with a plane for each of the bands that are compared.
pub data Side { strip: Strip, planes: [Plane] }

// A column has fewer than 2^31 samples, so none of the sums in the next two functions can wrap.
simd fn sum_and_squares(values: [u16]) -> (Int, Int) {
  var sum: u64 = 0, squares: u64 = 0
  for value in values {
    sum = sum +% u64(value)
    squares = squares +% u64(u32(value) * u32(value))
  }

  (Int(sum), Int(squares))
}

simd fn sum_of_products(first: [u16], second: [u16]) -> Int {
  require first.size == second.size

  var sum: u64 = 0
  for i, value in first { sum = sum +% u64(u32(value) * u32(second[i])) }
  Int(sum)
}

data Column { values: [u16], sum: Int, squares: Int }

fn Column.of(values: [u16]) -> Column {
  (sum, squares) = sum_and_squares(values)
  Column { values, sum, squares }
}

// The ends that are cut off are usually short, so it's quicker to subtract them than to start over.
fn Column.part(self, from: Int, to: Int) -> Column {
  (above, below) = (Column.of(@values[..from]), Column.of(@values[to..]))
  Column {
    values: @values[from..to],
    sum: @sum - above.sum - below.sum,
    squares: @squares - above.squares - below.squares,
  }
}

// Sums over all the pairs of columns that one offset lays over each other.
data Tally {
  samples: Int = 0,
  covariance: F64 = 0.0,
  first_variance: F64 = 0.0,
  second_variance: F64 = 0.0,
}

// The subtraction is exact, so a column of one value has no variance at all.
fn about_means(products: Int, first_sum: Int, second_sum: Int, count: Int) -> F64 {
  F64(i128(products) * count - i128(first_sum) * second_sum) / F64(count)
}

fn Tally.add(edit self, first: Column, second: Column) {
  count = first.values.size
  @samples += count
  @covariance += about_means(
    sum_of_products(first.values, second.values),
    first.sum,
    second.sum,
    count,
  )
  @first_variance += about_means(first.squares, first.sum, first.sum, count)
  @second_variance += about_means(second.squares, second.sum, second.sum, count)
}

fn Tally.mismatch(self) -> Size {
  spread = (@first_variance * @second_variance).sqrt()
  if spread == 0.0 { return unrelated }
  ((1.0 - @covariance / spread) * F64(unrelated)).round().to_int(0, 2 * unrelated)
    else panic("a correlation is between -1 and 1")
}

// Returns the moves of at most `reach` after which the second of two intervals meets the first.
fn moves_within(
  reach: Int,
  start: Int,
  size: Int,
  second_start: Int,
  second_size: Int,
) -> List<Int> {
  least = max(-reach, start - second_start - second_size + 1)
  most = min(reach, start + size - second_start - 1)
  List.filled_by(max(most - least + 1, 0), i => least + i)
}

// Scores the offsets that move the second strip right by `across`.
fn scores_across(
  calibration: Calibration,
  bands: [Int],
  first: Side,
  second: Side,
  across: Int,
  reach: Int,
) -> List<Score> {
  downs = moves_within(reach, first.strip.y, first.strip.lines, second.strip.y, second.strip.lines)
  var tallies = downs.map(_ => Tally {})
  for plane, band in bands {
    left = first.strip.x - calibration.bands[band].position_shift
    for x in left..left + calibration.positions.size {
      fixed = first.strip.track(calibration, x, band) else continue
      moving = second.strip.track(calibration, x - across, band) else continue
      fixed_column = Column.of(first.planes[plane].column(fixed.position))
      moving_column = Column.of(second.planes[plane].column(moving.position))
      for index, down in downs {
        (top, bottom) = (max(fixed.top, moving.top + down), min(fixed.bottom, moving.bottom + down))
        if top >= bottom { continue }
        tallies[index].add(
          fixed_column.part(top - fixed.top, bottom - fixed.top),
          moving_column.part(top - moving.top - down, bottom - moving.top - down),
        )
      }
    }
  }

  var found = List<Score>()
  for index, tally in tallies {
    if tally.samples < min_shared_pixels * bands.size { continue }
    found.push(Score { offset: Offset { x: across, y: downs[index] }, mismatch: tally.mismatch() })
  }

  found
}

// Scores each offset of up to `reach` pixels either way at which the strips share enough pixels.
pub fn scores(
  calibration: Calibration,
  bands: [Int],
  first: Side,
  second: Side,
  reach: Int,
) -> List<Score> {
  width = calibration.positions.size
  moves = moves_within(reach, first.strip.x, width, second.strip.x, width)
  parallel
    .map(moves, across => scores_across(calibration, bands, first, second, across, reach))
    .flat_map(found => found)
}

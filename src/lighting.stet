// Allows for uneven brightness: that of a dim position, and that of a lamp that flickers.
import ./planes { Plane }

// How a position or a line that's too bright or too dark differs from the others.
pub type Shading = multiplied | added

// Two sound columns that lie over each other. Their gains bring both to one level.
pub data Pair { positions: (Int, Int), gains: (F64, F64) = (1.0, 1.0), level: F64 = 1.0 }

// The gains mostly dim the brighter column, so that the noise of a dark one isn't magnified. Added
// light needs no gain, since each column is compared about its own mean.
pub fn Pair.evened(positions: (Int, Int), levels: (F64, F64), shading: Shading) -> Pair {
  if shading is :added { return Pair { positions } }
  (first, second) = levels
  usual = ((first * first + second * second) / 2.0).sqrt()
  Pair { positions, gains: (second / usual, first / usual), level: first * second / usual }
}

// Returns how bright each line is in each strip: the sum of the pairs' columns there, each weighted
// by its level. A line that's too bright adds to each column in that proportion.
pub fn profiles(pairs: [Pair], first: Plane, second: Plane) -> (Profile, Profile) {
  norm = pairs.sum(pair => pair.level * pair.level).sqrt()
  var one = List.filled(first.columns[0].size, F32(0.0))
  var other = List.filled(second.columns[0].size, F32(0.0))
  for pair in pairs {
    add_column(edit one, first.column(pair.positions.0), F32(pair.gains.0 * pair.level / norm))
    add_column(edit other, second.column(pair.positions.1), F32(pair.gains.1 * pair.level / norm))
  }

  (Profile.of(one), Profile.of(other))
}

// A weighted sum of columns. Row r's is `unit` times `values[r]`, plus the same amount in each row.
// So it can be multiplied by another, as exactly and as fast as any column.
pub data Profile { values: List<u16>, unit: F64 }

simd fn add_column(edit sums: [F32], column: [u16], weight: F32) {
  require sums.size == column.size

  for row, value in column { sums[row] += weight * F32(value) }
}

// From here up, an F32 goes in steps of 1. So adding this rounds a number into the low bits.
const whole_steps: F32 = 8_388_608.0

// Spreads the sums over the whole range of a sample, so that rounding them loses next to nothing.
// None of them is negative.
simd fn Profile.of(sums: [F32]) -> Profile {
  var least = u32.max_value(), most: u32 = 0

  // Such numbers are in the same order as their bits, which are quicker to compare.
  for sum in sums {
    least = min(least, sum.bits())
    most = max(most, sum.bits())
  }

  var values = List.filled(sums.size, u16(0))
  if least >= most { return Profile { values, unit: 0.0 } }

  darkest = F32.from_bits(least)
  scale = 65_535.0 / (F32.from_bits(most) - darkest)
  for row, sum in sums {
    values[row] = u16.wrap(((sum - darkest) * scale + whole_steps).bits())
  }

  Profile { values, unit: 1.0 / F64(scale) }
}

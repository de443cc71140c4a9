// Works out how bright each whole line of some columns is.

// A weighted sum of columns. Row r's is `unit` times `values[r]`, plus the same amount in each row.
// So it can be multiplied by another, as exactly and as fast as any column.
pub data Profile { values: List<u16>, unit: F64 }

pub simd fn add_column(edit sums: [F32], column: [u16], weight: F32) {
  require sums.size == column.size

  for row, value in column { sums[row] += weight * F32(value) }
}

// From here up, an F32 goes in steps of 1. So adding this rounds a number into the low bits.
const whole_steps: F32 = 8_388_608.0

// Spreads the sums over the whole range of a sample, so that rounding them loses next to nothing.
// None of them is negative.
pub simd fn Profile.of(sums: [F32]) -> Profile {
  var least = u32.max_value(), most: u32 = 0

  // Such numbers are in the same order as their bits, which are quicker to compare.
  for sum in sums {
    least = min(least, sum.bits())
    most = max(most, sum.bits())
  }

  var values = List.filled(sums.size, u16(0))
  if least >= most { return Profile { values, unit: 0.0 } }

  darkest = F32.from_bits(least)
  scale = 65_535.0 / (F32.from_bits(most) - darkest)
  for row, sum in sums {
    values[row] = u16.wrap(((sum - darkest) * scale + whole_steps).bits())
  }

  Profile { values, unit: 1.0 / F64(scale) }
}

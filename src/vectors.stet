// The vector loops that move samples.

// Transposes go by square tiles of this side, each of which is turned in registers.
pub const tile = 8

// How many lines are transposed together. Their samples fill two cache lines of a column.
pub const block_lines = 64

// Gathers the first `tile` samples of each line of a block, whose lines start `stride` bytes apart.
// Each of `columns` gets one sample from every line.
pub simd fn transpose_samples(block: [u8], stride: Size, edit columns: [[u16; block_lines]; tile]) {
  require (block_lines - 1) * stride + 2 * tile <= block.size
  claim every k in 0..tile {
    every line in 0..block_lines { columns[k][line] == block.load_le16(line * stride + 2 * k) }
  }

  for group in 0..block_lines / tile {
    invariant every k in 0..tile {
      every line in 0..group * tile { columns[k][line] == block.load_le16(line * stride + 2 * k) }
    }

    first = group * tile
    var rows = [[u16(0); tile]; tile], turned = [[u16(0); tile]; tile]
    for r in 0..tile {
      for k in 0..tile { rows[r][k] = block.load_le16((first + r) * stride + 2 * k) }
    }

    for r in 0..tile {
      for k in 0..tile { turned[r][k] = rows[k][r] }
    }

    for r in 0..tile {
      for k in 0..tile { columns[r][first + k] = turned[r][k] }
    }
  }
}

// Whether the first `count` rows, which lie `stride` bytes apart, start with consecutive samples
// from each of the byte offsets `starts`.
pub spec fn is_transposed(
  rows: [u8],
  stride: Int,
  count: Int,
  spectra: [u8],
  starts: [Int],
) -> Bool {
  every r in 0..count {
    every c in 0..2 * starts.size {
      rows.get(r * stride + c) is some(byte) and spectra.get(starts[c / 2] + 2 * r + c % 2) == byte
    }
  }
}

// Whether only the first `width` bytes of the first `count` rows have changed.
pub spec fn differ_only_in(rows: [u8], was: [u8], stride: Int, count: Int, width: Int) -> Bool {
  rows.size == was.size and every at in 0..rows.size {
    rows[at] == was[at] or any r in 0..count { r * stride <= at < r * stride + width }
  }
}

// Gathers `tile` samples from each of the byte offsets `starts`. Each of `tile` rows, which lie
// `stride` bytes apart, gets one sample from every offset.
pub simd fn transpose_spectra(spectra: [u8], starts: [Int], edit rows: [u8], stride: Size) {
  require starts.size >= tile, (tile - 1) * stride + 2 * starts.size <= rows.size
  require 2 * starts.size <= stride
  claim is_transposed(rows, stride, tile, spectra, starts)
  claim differ_only_in(rows, old rows, stride, tile, 2 * starts.size)

  for next in 0..starts.size by tile {
    first = min(next, starts.size - tile)  // The last tile may overlap the one before it.
    var loaded = [[u16(0); tile]; tile], turned = [[u16(0); tile]; tile]
    for r in 0..tile {
      samples = spectra[starts[first + r]..][..2 * tile]
      for k in 0..tile { loaded[r][k] = samples.load_le16(2 * k) }
    }

    for r in 0..tile {
      for k in 0..tile { turned[r][k] = loaded[k][r] }
    }

    prove every r in 0..tile {
      every k in 0..tile { turned[r][k] == spectra.load_le16(starts[first + k] + 2 * r) }
    }

    for r in 0..tile {
      invariant is_transposed(rows, stride, r, spectra, starts[..first + tile])
      invariant is_transposed(rows, stride, tile, spectra, starts[..first])

      spec was = rows
      for k in 0..tile {
        invariant every at in 0..rows.size {
          c = at - r * stride
          if 2 * first <= c < 2 * first + 2 * k {
            rows[at] == spectra[starts[c / 2] + 2 * r + c % 2]
          } else {
            rows[at] == was[at]
          }
        }

        rows.store_le16(r * stride + 2 * first + 2 * k, turned[r][k])
      }
    }
  }
}

// Like `transpose_spectra`, for a single row.
pub fn gather(spectra: [u8], starts: [Int], edit row: [u8]) {
  require 2 * starts.size <= row.size
  claim every c in 0..row.size {
    if c < 2 * starts.size {
      spectra.get(starts[c / 2] + c % 2) == row[c]
    } else {
      row[c] == (old row)[c]
    }
  }

  for i, start in starts { row.store_le16(2 * i, spectra.load_le16(start)) }
}

// Shifts samples to the byte offset `at`. A jagged smile or tilt leaves them all single, and then a
// call to the vector copy costs more than it saves.
pub inline fn paste(samples: [u8], edit row: [u8], at: Int) {
  claim 0 <= at <= row.size - samples.size
  claim every i in 0..row.size {
    row[i] == if at <= i < at + samples.size { samples[i - at] } else { (old row)[i] }
  }

  if samples.size == 2 {
    row.store_le16(at, samples.load_le16(0))
  } else {
    row[at..at + samples.size].copy_from(samples)
  }
}

pub simd fn copy_reversed(from: [u16], edit to: [u16]) {
  require from.size == to.size
  claim to == from.reversed()

  for i in 0..to.size { to[i] = from[from.size - 1 - i] }
}

// Subtracts from each byte the one that's a sample before it, modulo 256, as PNG does.
pub simd fn subtract_left(bytes: [u8], edit differences: [u8]) {
  require bytes.size == differences.size + 2
  claim every i, difference in differences { bytes[i] +% difference == bytes[i + 2] }

  for i in 0..differences.size { differences[i] = bytes[i + 2] -% bytes[i] }
}

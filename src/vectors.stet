// The vector loops. Their tests, or those of whole pictures, compare each with a plain version.

// Transposes go by square tiles of this side, each of which is turned in registers.
pub const tile = 8

// How many lines are transposed together. Their samples fill two cache lines of a column.
pub const block_lines = 64

// Gathers the first `tile` samples of each line of a block, whose lines start `stride` bytes apart.
// Each of `columns` gets one sample from every line.
pub simd fn transpose_samples(block: [u8], stride: Size, edit columns: [[u16; block_lines]; tile]) {
  require (block_lines - 1) * stride + 2 * tile <= block.size

  for group in 0..block_lines / tile {
    first = group * tile
    var rows = [[u16(0); tile]; tile], turned = [[u16(0); tile]; tile]
    for r in 0..tile {
      for k in 0..tile { rows[r][k] = block.load_le16((first + r) * stride + 2 * k) }
    }

    for r in 0..tile {
      for k in 0..tile { turned[r][k] = rows[k][r] }
    }

    for r in 0..tile {
      for k in 0..tile { columns[r][first + k] = turned[r][k] }
    }
  }
}

// Gathers `tile` samples from each of the byte offsets `starts`. Each of `tile` rows, which lie
// `stride` bytes apart, gets one sample from every offset.
pub simd fn transpose_spectra(spectra: [u8], starts: [Int], edit rows: [u8], stride: Size) {
  require starts.size >= tile, (tile - 1) * stride + 2 * starts.size <= rows.size

  for next in 0..starts.size by tile {
    first = min(next, starts.size - tile)  // The last tile may overlap the one before it.
    var loaded = [[u16(0); tile]; tile], turned = [[u16(0); tile]; tile]
    for r in 0..tile {
      samples = spectra[starts[first + r]..][..2 * tile]
      for k in 0..tile { loaded[r][k] = samples.load_le16(2 * k) }
    }

    for r in 0..tile {
      for k in 0..tile { turned[r][k] = loaded[k][r] }
    }

    for r in 0..tile {
      for k in 0..tile {
        rows.store_le16(r * stride + 2 * first + 2 * k, turned[r][k])
      }
    }
  }
}

// Like `transpose_spectra`, for a single row.
pub fn gather(spectra: [u8], starts: [Int], edit row: [u8]) {
  require 2 * starts.size <= row.size

  for i, start in starts { row.store_le16(2 * i, spectra.load_le16(start)) }
}

// Shifts samples to the byte offset `at`. A jagged smile or tilt leaves them all single, and then a
// call to the vector copy costs more than it saves.
pub inline fn paste(samples: [u8], edit row: [u8], at: Int) {
  if samples.size == 2 {
    row.store_le16(at, samples.load_le16(0))
  } else {
    row[at..at + samples.size].copy_from(samples)
  }
}

pub simd fn copy_reversed(from: [u16], edit to: [u16]) {
  require from.size == to.size

  for i in 0..to.size { to[i] = from[from.size - 1 - i] }
}

// Subtracts from each byte the one that's a sample before it, modulo 256, as PNG does.
pub simd fn subtract_left(bytes: [u8], edit differences: [u8]) {
  require bytes.size == differences.size + 2

  for i in 0..differences.size { differences[i] = bytes[i + 2] -% bytes[i] }
}

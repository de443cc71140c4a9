import random

test "transposed samples match ones that are read singly" (seed: u32, gap: u8) {
  var rng = random.new(seed), columns = [[u16(0); block_lines]; tile]
  stride = 2 * tile + gap % 32
  block = List.filled_by(block_lines * stride, _ => u8(rng.below(256)))
  transpose_samples(block, stride, edit columns)
  for line in 0..block_lines {
    for k in 0..tile { expect columns[k][line] == block.le16(line * stride + 2 * k) }
  }
}

test "transposed spectra match ones that are gathered a row at a time" (seed: u32) {
  var rng = random.new(seed)
  spectra = List.filled_by(300, _ => u8(rng.below(256)))
  starts = List.filled_by(tile + rng.below(20), _ => rng.below(spectra.size - 2 * tile + 1))
  stride = 2 * starts.size + rng.below(5)
  var rows = List.filled(tile * stride, u8(7)), expected = List.filled(tile * stride, u8(7))
  transpose_spectra(spectra, starts, edit rows, stride)
  for row in 0..tile {
    gather(spectra[2 * row..], starts, edit expected[row * stride..])
  }

  expect rows == expected
}

test "a reversed copy of any length matches the library's" {
  from = List.filled_by(each(0..100), i => u16(65_535 - i))
  var to = List.filled(from.size, u16(0))
  copy_reversed(from, edit to)
  expect to == from.reversed()
}

test "pasted samples keep their values" (samples: List<u16>) {
  var pixels = List.filled(samples.size, png.missing)
  paste(samples, edit pixels)
  expect pixels == samples.map(sample => u32(sample) * 65_536 + 65_535)
}

test "transposed pixels land in their rows, and the rest of the slab is left alone" {
  stride = each(tile, tile + 3)
  var columns = [[png.missing; slab_rows]; tile], slab = List.filled(slab_rows * stride, u32(7))
  for x in 0..tile {
    for y in 0..slab_rows { columns[x][y] = u32(1000 * y + x) }
  }

  transpose_pixels(columns, edit slab, stride)
  for at, pixel in slab {
    (x, y) = (at % stride, at / stride)
    expect pixel == if x < tile { 1000 * y + x } else { 7 }
  }
}

import random

test "transposed samples match ones that are read singly" (seed: u32, gap: u8) {
  var rng = random.new(seed), columns = [[u16(0); block_lines]; tile]
  stride = 2 * tile + gap % 32
  block = List.filled_by(block_lines * stride, _ => u8(rng.below(256)))
  transpose_samples(block, stride, edit columns)
  for line in 0..block_lines {
    for k in 0..tile { expect columns[k][line] == block.le16(line * stride + 2 * k) }
  }
}

test "transposed spectra match ones that are gathered a row at a time" (seed: u32) {
  var rng = random.new(seed)
  spectra = List.filled_by(300, _ => u8(rng.below(256)))
  starts = List.filled_by(tile + rng.below(20), _ => rng.below(spectra.size - 2 * tile + 1))
  stride = 2 * starts.size + rng.below(5)
  var rows = List.filled(tile * stride, u8(7)), expected = List.filled(tile * stride, u8(7))
  transpose_spectra(spectra, starts, edit rows, stride)
  for row in 0..tile {
    gather(spectra[2 * row..], starts, edit expected[row * stride..])
  }

  expect rows == expected
}

test "a reversed copy of any length matches the library's" {
  from = List.filled_by(each(0..100), i => u16(65_535 - i))
  var to = List.filled(from.size, u16(0))
  copy_reversed(from, edit to)
  expect to == from.reversed()
}

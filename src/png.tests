import codec
import random
import ./decoding

// Each pixel is pasted by itself.
fn encoded(rows: [List<u16?>], slab_rows: Count) -> List<u8> {
  var encoder = Encoder.new(Shape { width: rows[0].size, height: rows.size, slab_rows })
  var file = List<u8>()
  for _ in 0..rows.size by slab_rows {
    file.append(
      encoder.next_slab(
        (y, edit row) => for x, pixel in rows[y] {
          if pixel is some(value) { row.paste(x, value.le_bytes()) }
        }
      )
    )
  }

  expect encoder.file_size == file.size
  file
}

// The checksums here were computed with Python's zlib.
test "a measured 0 differs from a missing pixel" {
  rows: List<List<u16?>> = [[0x1234, 0, none]]
  uncompressed: List<Text> = [
    "89504e470d0a1a0a",
    "0000000d4948445200000003000000011004000000e179007c",
    "00000002494441547801ec1a7ed2",
    "0000001249444154000d00f2ff001234ffff0000ffff00000000fefaf41a",
    "0000000949444154010000ffff21030443099a6a7c",
    "0000000049454e44ae426082",
  ]

  reference = codec.from_hex(uncompressed.join("")) else panic("it's hex")
  file = encoded(rows, 1)
  expect decoding.pixels(file) == rows and decoding.pixels(reference) == rows
  expect codec.hex(file).starts_with(uncompressed[..3].join(""))
  expect codec.hex(file).ends_with(uncompressed[5])
}

test "any picture reads back, even where its code was fitted to other values" (seed: u32) {
  var rng = random.new(seed)
  (width, height, slab_rows) = (1 + rng.below(24), 1 + rng.below(20), 1 + rng.below(5))
  rows = List.filled_by(height, _ => {
    (range, gaps) = (1 << rng.below(17), rng.below(5))
    List.filled_by(width, _ => u16.of(if rng.below(4) < gaps { -1 } else { rng.below(range) }))
  })

  expect decoding.pixels(encoded(rows, slab_rows)) == rows
}

test "noise takes about 20 bits a pixel, and a smooth picture far fewer" {
  var rng = random.new(1)
  (range, bits) = each((65_536, 21), (8, 10))
  rows = List.filled_by(4, _ => List.filled_by(2000, _ => u16.of(rng.below(range))))
  expect encoded(rows, 4).size < 1000 * bits
}

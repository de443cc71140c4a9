import codec
import ./decoding { plain_adler }

expect checksum_of("Wikipedia").value() == 0x11e6_0398

test "checksums of pieces add up to that of the whole" (first: List<u8>, second: List<u8>) {
  var checksum = checksum_of(first)
  checksum.append(checksum_of(second))
  expect checksum.value() == plain_adler(first + second)
}

test "the brightest picture doesn't overflow the checksum" {
  bytes = List.filled(70_000, u8(255))
  expect checksum_of(bytes).value() == plain_adler(bytes)
}

// The checksums here were computed with Python's zlib.
test "a measured 0 differs from a missing pixel" {
  var encoder = Encoder.new(Shape.of(3, 1))
  file = encoder.next_slab((_, edit row) => row.paste(0, [0x34, 0x12, 0, 0]))
  chunks: List<Text> = [
    "89504e470d0a1a0a",
    "0000000d4948445200000003000000011004000000e179007c",
    "00000002494441547801ec1a7ed2",
    "0000001249444154000d00f2ff001234ffff0000ffff00000000fefaf41a",
    "0000000949444154010000ffff21030443099a6a7c",
    "0000000049454e44ae426082",
  ]

  expect codec.hex(file) == chunks.join("")
}

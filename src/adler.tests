import ./decoding { plain_adler }

fn checksum_of(bytes: [u8]) -> Checksum {
  var checksum = Checksum { size: bytes.size }
  for at, byte in bytes { checksum.set_byte(at, byte) }
  checksum
}

expect checksum_of("Wikipedia").value() == 0x11e6_0398

test "checksums of pieces add up to that of the whole" (first: List<u8>, second: List<u8>) {
  var checksum = checksum_of(first)
  checksum.append(checksum_of(second))
  expect checksum.value() == plain_adler(first + second)
}

fn check_grays(values: [u16]) {
  var grays = List<u8>(), pixels = List<u8>()
  for value in values {
    grays.put_le16(value)
    pixels.put_be32(u32(value) << 16)
  }

  expect of_grays(grays).value() == plain_adler(pixels)
}

test "the vector checksum matches a plain one" (values: List<u16>) { check_grays(values) }

test "the brightest picture doesn't overflow the checksum" {
  check_grays(List.filled(35_000, u16(65_535)))
}

import ./decoding

test "grays with the longest codes fit, wherever in a byte they start" {
  var counts = [0; huffman.symbols]
  for byte in 1..=15 { counts[byte] = 100_000 }
  code = Code.fit(counts)
  rare = code.bytes.find_where(entry => (entry & 15) == huffman.max_length)
    else panic("some byte has the longest code")

  var block = Block.new(code, [0x78, 0x01]), expected = List.filled(each(0..8), u8(0))
  for byte in expected { block.put_byte(byte) }
  block.put_grays(List.filled(2 * 41, u8(rare)))
  for _ in 0..41 { expected.extend([u8(rare), u8(rare), 0, 0]) }

  var stream = block.finish()
  stream.extend([1, 0, 0, 0xff, 0xff])
  stream.put_be32(decoding.plain_adler(expected))
  expect decoding.inflate(stream) == expected
}

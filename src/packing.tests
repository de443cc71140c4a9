import random
import ./huffman { Code }

fn check_grays(seed: u32, pixels: Int) {
  var rng = random.new(seed), counts = [0; huffman.symbols]
  for byte in 0..rng.below(256) { counts[byte] = 1 << rng.below(16) }
  entries = Code.fit(counts).bytes
  range = 1 << rng.below(9)
  grays = List.filled_by(2 * pixels, _ => u8(rng.below(range)))
  (at, count) = (rng.below(3), rng.below(8))
  start = Cursor { at, count, pending: u64(rng.below(1 << count)) }

  var expected = List.filled(at + room_for(grays) + 1, u8(0)), plain = copy start
  for gray in grays.chunks(2) {
    for byte in [gray[1], gray[0], 0, 0] {
      plain.put(entries[byte] >> 4, entries[byte] & 15, edit expected)
    }
  }

  var out = List.filled(at + room_for(grays), u8(0)), packer = Packer.new()
  expect packer.put_grays(entries, grays, start, edit out) == plain
  expect out[..plain.at] == expected[..plain.at]
}

test "the vector code packs the same bits as a symbol at a time" (seed: u32, pixels: u8) {
  check_grays(seed, pixels)
}

test "the vector code packs the same bits over several pieces" {
  check_grays(each(1, 2, 3), each(512, 1100))
}

test "every byte is looked up in every lane" {
  var entries = [u16(0); 256], found = List.filled(257 * 64, u16(0))
  for byte in 0..256 { entries[byte] = u16.wrap(40_503 * byte) }
  bytes = List.filled_by(found.size, i => u8.wrap(i % 257))
  look_up(entries, bytes, edit found)
  expect found == bytes.map(byte => entries[byte])
}

// Writes one block of a deflate stream (RFC 1951).
import ./huffman { Code, end_of_block, max_length, symbols }

// The most that a pixel takes in `put_grays`.
const max_gray_bits = 2 * max_length + 2

// The first `at` bytes are finished, and the `count` bits of `pending` come next.
data Cursor { at: Size, pending: u64 = 0, count: Int where 0 <= it < 8 = 0 }

// It stores a whole word, which saves a test, so `out` needs 8 bytes of room.
inline fn Cursor.put(edit self, bits: u64, count: Int, edit out: [u8]) {
  require 0 <= count <= 56

  (word, total) = (@pending | (bits <<% @count), @count + count)
  out.store_le64(@at, word)
  self = Cursor { at: @at + (total >> 3), pending: word >> (total & 56), count: total & 7 }
}

pub type Block { code: read Code, out: List<u8>, cursor: Cursor }

// Starts a block after the bytes that `out` has. It isn't the stream's last.
pub fn Block.new(code: Code, take out: List<u8>) -> Block {
  var block = Block { code, cursor: Cursor { at: out.size }, out }
  block.put(0b10_0, 3)  // It has a code of its own,
  block.put(0, 10)      // for 257 symbols and 1 distance.

  // Their lengths are written in a code too, which gives 0 to 15 four bits each, and has no
  // repeats.
  block.put(15, 4)
  block.put(0, 3 * 3)
  for _ in 0..16 { block.put(4, 3) }
  for length in code.lengths { block.put(u8(length).reverse_bits() >> 4, 4) }
  block.put(0b1000, 4)  // The distance is never used, but some readers need it to have a length.
  block
}

inline fn Block.put(edit self, bits: u64, count: Int) {
  @out.grow_to(@cursor.at + 8, 0)
  @cursor.put(bits, count, edit @out)
}

pub fn Block.put_byte(edit self, byte: u8) { @put(@code.bits[byte], @code.lengths[byte]) }

// Returns the bits of a little-endian gray and an alpha of 0, and how many there are.
inline fn gray_bits(code: Code, grays: [u8], at: Int) -> (u64, Int) {
  (low, high) = (grays[at], grays[at + 1])
  first = Int(code.lengths[high])
  (u64(code.bits[high]) | (u64(code.bits[low]) << first), first + code.lengths[low] + 2)
}

simd fn encode_grays(code: Code, grays: [u8], start: Cursor, edit out: [u8]) -> Cursor {
  var cursor = start, at: Size = 0
  while at + 4 <= grays.size {
    (first, first_count) = gray_bits(code, grays, at)
    (second, second_count) = gray_bits(code, grays, at + 2)
    cursor.put(first | (second << first_count), first_count + second_count, edit out)
    at += 4
  }

  if at + 2 <= grays.size {
    (last, count) = gray_bits(code, grays, at)
    cursor.put(last, count, edit out)
  }

  cursor
}

// For each little-endian number in `grays`, puts its high byte, its low byte and two zeros.
pub fn Block.put_grays(edit self, grays: [u8]) {
  @out.grow_to(@cursor.at + (grays.size / 2 * max_gray_bits).ceil_div(8) + 8, 0)
  @cursor = encode_grays(@code, grays, @cursor, edit @out)
}

// Ends the block, and pads it to a whole byte with an empty stored one.
pub fn Block.finish(take self) -> List<u8> {
  @put(@code.bits[end_of_block], @code.lengths[end_of_block])
  @put(0, 3)
  @put(0, (8 - @cursor.count) % 8)
  @put(0xffff_0000, 32)
  @out.truncate(@cursor.at)
  take @out
}

// Writes one block of a deflate stream (RFC 1951).
part proofs/deflate

import ./huffman { Code, Entry }
import ./packing { Cursor, Packer, bits_of, code_of }

// A stream of bits. `out` may have room to spare after them.
type Bits { out: List<u8>, cursor: Cursor }
  claim @cursor.is_clean() and @cursor.at <= @out.size

spec fn Bits.written(self) -> [Bool] { @cursor.written(@out) }

inline fn Bits.make_room(edit self, size: Int) {
  claim @written() == (old self).written() and @cursor == old @cursor

  @out.grow_to(@cursor.at + size, 0)
}

inline fn Bits.put(edit self, bits: u64, count: Int) {
  proved require 0 <= count <= 56, bits >> count == 0
  claim @written() == (old self).written() + bits_of(bits, count)

  @make_room(8)
  @cursor.put(bits, count, edit @out)
}

inline fn Bits.put_symbol(edit self, entry: Entry) {
  proved require huffman.is_entry(entry)
  claim @written() == (old self).written() + code_of(entry)

  @put(entry >> 4, entry & 15)
}

pub spec fn encoded(code: Code, bytes: [u8]) -> [Bool] {
  bytes.flat_map(byte => code_of(code.bytes[byte]))
}

// `bytes` are those that have been put in the block, and `head` is all that comes before their
// codes.
pub type Block {
  pub readonly code: read Code,
  pub readonly head: ProofOnly<List<Bool>>,
  pub readonly bytes: ProofOnly<List<u8>> = proof_only([]),
  bits: Bits,
  packer: Packer = Packer.new(),
}
  claim @bits.written() == @head + encoded(@code, @bytes)

// Starts a block after the bytes that `out` has. It isn't the stream's last.
pub fn Block.new(code: Code, take out: List<u8>) -> Block {
  claim result.bytes == []

  var bits = Bits { cursor: Cursor { at: out.size }, out }
  bits.put(0b10_0, 3)  // It has a code of its own,
  bits.put(0, 10)      // for 257 symbols and 1 distance.

  // Their lengths are written in a code too, which gives 0 to 15 four bits each, and has no
  // repeats.
  bits.put(15, 4)
  bits.put(0, 3 * 3)
  for _ in 0..16 { bits.put(4, 3) }
  for entry in code.bytes { bits.put(entry.reverse_bits() >> 12, 4) }
  bits.put(code.end_of_block.reverse_bits() >> 12, 4)
  bits.put(0b1000, 4)  // The distance is never used, but some readers need it to have a length.
  Block { code, head: proof_only(bits.written()), bits }
}

pub fn Block.put_byte(edit self, byte: u8) {
  claim @bytes == old @bytes + [byte]

  @bits.put_symbol(@code.bytes[byte])
  @bytes = proof_only(@bytes + [byte])
}

// For each little-endian number in `grays`, its high byte, its low byte and two zeros.
pub spec fn spread(grays: [u8]) -> [u8] {
  claim result.size == grays.size / 2 * 4
  claim every i, byte in result {
    byte == if i % 4 < 2 { grays[i / 4 * 2 + 1 - i % 4] } else { 0 }
  }

  range_list(0, grays.size / 2 * 4)
    .map(i => if i % 4 < 2 { grays.get(i / 4 * 2 + 1 - i % 4) else 0 } else { u8(0) })
}

pub fn Block.put_grays(edit self, grays: [u8]) {
  require grays.size % 2 == 0
  claim @bytes == old @bytes + spread(grays)

  @bits.make_room(packing.room_for(grays))
  @bits.cursor = @packer.put_grays(@code.bytes, grays, @bits.cursor, edit @bits.out)
  proof pixels_are_bytes(@code, grays, grays.size / 2)
  @bytes = proof_only(@bytes + spread(grays))
}

// Ends the block, and pads it to a whole byte with an empty stored one.
pub fn Block.finish(take self) -> List<u8> {
  claim (
    (old @head) + encoded(old @code, old @bytes) + code_of(old @code.end_of_block)
  ).is_prefix_of(packing.stream(result, 8 * result.size, 0))

  var bits = take @bits
  bits.put_symbol(@code.end_of_block)
  bits.put(0, 3)
  bits.put(0, (8 - bits.cursor.count) % 8)
  bits.put(0xffff_0000, 32)
  size = bits.cursor.at
  var out = take bits.out
  out.truncate(size)
  out
}

// A reader that knows the code can only get back the bytes that were put, whatever follows them.
pub proof fn coding_is_lossless(code: Code, one: [u8], other: [u8], bits: [Bool]) {
  require (encoded(code, one) + code_of(code.end_of_block)).is_prefix_of(bits)
  require (encoded(code, other) + code_of(code.end_of_block)).is_prefix_of(bits)
  claim one == other
  decreases one.size

  starts_with_symbol(code, one, bits)
  starts_with_symbol(code, other, bits)
  (first, second) = (first_entry(code, one), first_entry(code, other))
  only_one_matches(first, second, bits)
  if one.size > 0 and other.size > 0 {
    coding_is_lossless(code, one[1..], other[1..], bits[code_of(first).size..])
  }
}

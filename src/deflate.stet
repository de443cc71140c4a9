// Writes one block of a deflate stream (RFC 1951).
import ./huffman { Code }
import ./packing { Cursor, Packer }

pub type Block { code: read Code, out: List<u8>, cursor: Cursor, packer: Packer = Packer.new() }

// Starts a block after the bytes that `out` has. It isn't the stream's last.
pub fn Block.new(code: Code, take out: List<u8>) -> Block {
  var block = Block { code, cursor: Cursor { at: out.size }, out }
  block.put(0b10_0, 3)  // It has a code of its own,
  block.put(0, 10)      // for 257 symbols and 1 distance.

  // Their lengths are written in a code too, which gives 0 to 15 four bits each, and has no
  // repeats.
  block.put(15, 4)
  block.put(0, 3 * 3)
  for _ in 0..16 { block.put(4, 3) }
  for entry in code.bytes { block.put(entry.reverse_bits() >> 12, 4) }
  block.put(code.end_of_block.reverse_bits() >> 12, 4)
  block.put(0b1000, 4)  // The distance is never used, but some readers need it to have a length.
  block
}

inline fn Block.put(edit self, bits: u64, count: Int) {
  @out.grow_to(@cursor.at + 8, 0)
  @cursor.put(bits, count, edit @out)
}

inline fn Block.put_symbol(edit self, entry: huffman.Entry) { @put(entry >> 4, entry & 15) }

pub fn Block.put_byte(edit self, byte: u8) { @put_symbol(@code.bytes[byte]) }

// For each little-endian number in `grays`, puts its high byte, its low byte and two zeros.
pub fn Block.put_grays(edit self, grays: [u8]) {
  @out.grow_to(@cursor.at + packing.room_for(grays), 0)
  @cursor = @packer.put_grays(@code.bytes, grays, @cursor, edit @out)
}

// Ends the block, and pads it to a whole byte with an empty stored one.
pub fn Block.finish(take self) -> List<u8> {
  @put_symbol(@code.end_of_block)
  @put(0, 3)
  @put(0, (8 - @cursor.count) % 8)
  @put(0xffff_0000, 32)
  @out.truncate(@cursor.at)
  take @out
}

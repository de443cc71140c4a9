// Why a block's bits are the codes of its bytes, and of no others.
part of deflate

proof fn pixels_are_bytes(code: Code, grays: [u8], pixels: Int) {
  require 0 <= 2 * pixels <= grays.size
  claim packing.pixel_codes(grays.map(byte => code.bytes[byte]), pixels)
    == encoded(code, spread(grays)[..4 * pixels])
  decreases pixels

  if pixels > 0 {
    pixels_are_bytes(code, grays, pixels - 1)
    (low, high) = (grays[2 * pixels - 2], grays[2 * pixels - 1])
    prove code_of(code.bytes[0]) == [false]
    prove spread(grays)[..4 * pixels] == spread(grays)[..4 * pixels - 4] + [high, low, 0, 0]
  }
}

spec fn first_entry(code: Code, bytes: [u8]) -> Entry {
  if bytes.size == 0 { code.end_of_block } else { code.bytes[bytes[0]] }
}

proof fn starts_with_symbol(code: Code, bytes: [u8], bits: [Bool]) {
  spec first = code_of(first_entry(code, bytes))

  require (encoded(code, bytes) + code_of(code.end_of_block)).is_prefix_of(bits)

  claim first.is_prefix_of(bits)
  claim if bytes.size > 0 {
    (encoded(code, bytes[1..]) + code_of(code.end_of_block)).is_prefix_of(bits[first.size..])
  }

  prove if bytes.size > 0 { encoded(code, bytes) == first + encoded(code, bytes[1..]) }
}

proof fn one_more_bit(entry: Entry, count: Int) {
  require 0 <= count < 15
  claim huffman.first_bits(entry, count + 1)
    == huffman.first_bits(entry, count)
      | (if has_bit(entry >> 4, count) { u16(1) <<% count } else { 0 }) by bits
}

proof fn only_one_matches(one: Entry, other: Entry, bits: [Bool]) {
  require code_of(one).is_prefix_of(bits), code_of(other).is_prefix_of(bits)
  claim not huffman.are_distinct(one, other)

  count = Int(min(one & 15, other & 15))
  prove every k in 0..count + 1 { huffman.first_bits(one, k) == huffman.first_bits(other, k) } by {
    if k > 0 {
      prove code_of(one)[k - 1] == bits[k - 1] and code_of(other)[k - 1] == bits[k - 1]
      one_more_bit(one, k - 1)
      one_more_bit(other, k - 1)
    }
  }
}

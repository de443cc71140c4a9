// Why codes that are handed out in order, shortest first, can be told apart.
part of huffman

// Whether an entry comes before all the codes from `next` on, which have `length` bits.
spec fn is_below(entry: Entry, next: u16, length: Int) -> Bool {
  own = Int(entry & 15)
  is_entry(entry)
    and own <= length <= 16
    and (u32((entry >> 4).reverse_bits() >> (16 - own)) + 1) <<% (length - own) <= next
}

proof fn later_codes_are_distinct(earlier: Entry, next: u16, length: Int, entry: Entry) {
  require 1 <= length <= max_length, next >> length == 0, is_below(earlier, next, length)
  require entry == ((next.reverse_bits() >> (16 - length)) <<% 4) | u16(length)
  claim are_distinct(earlier, entry) and are_distinct(entry, earlier)

  // Two codes that start alike have the same first bits, highest first.
  own = Int(earlier & 15)
  prove (entry >> 4).reverse_bits() >> (16 - own) == next >> (length - own) by bits
  prove (entry & 15) == length by bits
  first_bits_differ(earlier, entry, own)
}

proof fn first_bits_differ(one: Entry, other: Entry, own: Int) {
  require 1 <= own <= max_length, own == (one & 15), own <= (other & 15)
  require (one >> 4).reverse_bits() >> (16 - own) != (other >> 4).reverse_bits() >> (16 - own)
  claim are_distinct(one, other) and are_distinct(other, one)

  prove (one >> 4).reverse_bits() >> (16 - own)
    == first_bits(one, own).reverse_bits() >> (16 - own) by bits
  prove (other >> 4).reverse_bits() >> (16 - own)
    == first_bits(other, own).reverse_bits() >> (16 - own) by bits
}

proof fn longer_codes_are_later(entry: Entry, next: u16, length: Int) {
  require 1 <= length <= max_length, next < 1 << 15, is_below(entry, next, length)
  claim is_below(entry, 2 * next, length + 1) by bits
}

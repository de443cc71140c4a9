// Why the words that `pack` stores, each over the end of the last, spell out the codes in order.
part of packing

proof fn bit_of_join(low: u64, count: Int, high: u64, k: Int) {
  require 0 <= count < 64, low >> count == 0, 0 <= k < 64
  claim has_bit(low | (high <<% count), k)
    == if k < count { has_bit(low, k) } else { has_bit(high, k - count) } by bits
}

proof fn bit_of_shifted(word: u64, shift: Int, k: Int) {
  require 0 <= shift < 64, 0 <= k < 64
  claim has_bit(word >> shift, k) == has_bit(word, shift + k) by bits
}

proof fn join_fits(low: u64, count: Int, high: u64, more: Int) {
  require 0 <= count, 0 <= more, count + more < 64, low >> count == 0, high >> more == 0
  claim (low | (high <<% count)) >> (count + more) == 0 by bits
}

proof fn bits_join(low: u64, count: Int, high: u64, more: Int) {
  require 0 <= count, 0 <= more, count + more < 64, low >> count == 0
  claim bits_of(low | (high <<% count), count + more) == bits_of(low, count) + bits_of(high, more)

  prove every k in 0..count + more {
    bits_of(low | (high <<% count), count + more)[k]
      == (bits_of(low, count) + bits_of(high, more))[k]
  } by {
    bit_of_join(low, count, high, k)
  }
}

proof fn bit_of_stored(out: [u8], at: Int, k: Int) {
  require 0 <= at, at + 8 <= out.size, 0 <= k < 64
  claim has_bit(out[at + k / 8], k % 8) == has_bit(out.load_le64(at), k)

  word = out.load_le64(at)
  prove has_bit(byte_of(word, k / 8), k % 8) == has_bit(word, k) by bits
}

proof fn rest_fits(word: u64, total: Int) {
  require 0 <= total < 64, word >> total == 0
  claim (word >> (total / 8 * 8)) >> (total % 8) == 0 by bits
}

proof fn store_appends(was: [u8], out: [u8], size: Int, pending: u64, bits: u64, count: Int) {
  spec word = pending | (bits <<% (size % 8))
  spec rest = word >> ((size % 8 + count) / 8 * 8)

  require 0 <= size, 0 <= count <= 56, pending >> (size % 8) == 0, bits >> count == 0
  require size / 8 + 8 <= out.size, was.size == out.size, out.load_le64(size / 8) == word
  require every i in 0..size / 8 { out[i] == was[i] }

  claim rest >> ((size + count) % 8) == 0
  claim stream(out, size + count, rest) == stream(was, size, pending) + bits_of(bits, count)

  join_fits(pending, size % 8, bits, count)
  rest_fits(word, size % 8 + count)
  prove every i in 0..size + count {
    stream(out, size + count, rest)[i] == (stream(was, size, pending) + bits_of(bits, count))[i]
  } by {
    if i / 8 >= size / 8 {
      k = i - size / 8 * 8
      bit_of_join(pending, size % 8, bits, k)
      bit_of_stored(out, size / 8, k)
      bit_of_shifted(word, (size % 8 + count) / 8 * 8, i % 8)
      prove stream(out, size + count, rest)[i] == has_bit(word, k)
    }
  }
}

proof fn with_two_zeros(entry: Entry) {
  require is_entry(entry)
  claim u64(entry >> 4) >> (Int(entry & 15) + 2) == 0 by bits
  claim bits_of(entry >> 4, Int(entry & 15) + 2) == code_of(entry) + [false, false]
}

proof fn pieces_join(found: [Entry], done: Int, piece: [Entry], pixels: Int) {
  require 0 <= done, 0 <= 2 * pixels <= piece.size, 2 * done + piece.size <= found.size
  require piece == found[2 * done..2 * done + piece.size]
  claim pixel_codes(found, done + pixels) == pixel_codes(found, done) + pixel_codes(piece, pixels)
  decreases pixels

  if pixels > 0 { pieces_join(found, done, piece, pixels - 1) }
}

proof fn halves_are_entries(low: Entry, high: Entry, both: u32) {
  require both == u32(low) | (u32(high) << 16)
  claim both >> 20 == high >> 4 and (both >> 16) & 15 == high & 15 by bits
  claim (both >> 4) & 0xfff == low >> 4 and both & 15 == low & 15 by bits
  claim u32(low >> 4) << Int(high & 15) == u64(low >> 4) <<% Int(high & 15)
}

// A pixel has the codes of its two bytes and two zeros, and a word has two pixels.
spec fn pixel_size(found: [Entry], pixel: Int) -> Int {
  claim 2 <= result <= 32

  Int((found.get(2 * pixel + 1) else 0) & 15) + Int((found.get(2 * pixel) else 0) & 15) + 2
}

spec fn pixel_bits(found: [Entry], pixel: Int) -> u64 {
  (low, high) = (found.get(2 * pixel) else 0, found.get(2 * pixel + 1) else 0)
  u64(high >> 4) | (u64(low >> 4) <<% Int(high & 15))
}

spec fn word_size(found: [Entry], word: Int) -> Int {
  pixel_size(found, 2 * word) + pixel_size(found, 2 * word + 1)
}

spec fn word_bits(found: [Entry], word: Int) -> u64 {
  pixel_bits(found, 2 * word) | (pixel_bits(found, 2 * word + 1) <<% pixel_size(found, 2 * word))
}

proof fn pixel_has_codes(found: [Entry], pixel: Int) {
  require 0 <= pixel, 2 * pixel + 2 <= found.size, every entry in found { is_entry(entry) }
  claim 4 <= pixel_size(found, pixel) <= 26
    and pixel_bits(found, pixel) >> pixel_size(found, pixel) == 0
  claim pixel_codes(found, pixel + 1)
    == pixel_codes(found, pixel) + bits_of(pixel_bits(found, pixel), pixel_size(found, pixel))

  (low, high) = (found[2 * pixel], found[2 * pixel + 1])
  with_two_zeros(low)
  join_fits(high >> 4, high & 15, low >> 4, Int(low & 15) + 2)
  bits_join(high >> 4, high & 15, low >> 4, Int(low & 15) + 2)
}

proof fn word_has_codes(found: [Entry], word: Int) {
  require 0 <= word, 4 * word + 4 <= found.size, every entry in found { is_entry(entry) }
  claim 8 <= word_size(found, word) <= 52 and word_bits(found, word) >> word_size(found, word) == 0
  claim pixel_codes(found, 2 * word + 2)
    == pixel_codes(found, 2 * word) + bits_of(word_bits(found, word), word_size(found, word))

  (first, second) = (2 * word, 2 * word + 1)
  pixel_has_codes(found, first)
  pixel_has_codes(found, second)
  join_fits(
    pixel_bits(found, first),
    pixel_size(found, first),
    pixel_bits(found, second),
    pixel_size(found, second),
  )
  bits_join(
    pixel_bits(found, first),
    pixel_size(found, first),
    pixel_bits(found, second),
    pixel_size(found, second),
  )
}

// The bit of the output at which a word starts.
spec fn word_start(found: [Entry], start: Cursor, word: Int) -> Int {
  claim 8 * start.at <= result <= 8 * start.at + 7 + 64 * max(word, 0)

  if word <= 0 { return 8 * start.at + start.count }
  word_start(found, start, word - 1) + word_size(found, word - 1)
}

// The eight bits before a word.
spec fn tail_before(found: [Entry], start: Cursor, word: Int) -> u64 {
  if word <= 0 { return start.pending <<% (8 - start.count) }
  word_bits(found, word - 1) >> (word_size(found, word - 1) - 8).clamp(0, 63)
}

spec fn pending_before(found: [Entry], start: Cursor, word: Int) -> u64 {
  tail_before(found, start, word) >> (8 - word_start(found, start, word) % 8)
}

spec fn stored_word(found: [Entry], start: Cursor, word: Int) -> u64 {
  ((word_bits(found, word) <<% 8) | tail_before(found, start, word))
    >> (8 - word_start(found, start, word) % 8)
}

// Whether `out` has what it had at the start, and then the codes of `count` words.
spec fn has_words(out: [u8], first: [u8], found: [Entry], start: Cursor, count: Int) -> Bool {
  (size, pending) = (word_start(found, start, count), pending_before(found, start, count))
  size / 8 <= out.size
    and pending >> (size % 8) == 0
    and stream(out, size, pending) == start.written(first) + pixel_codes(found, 2 * count)
}

proof fn starts_with_pending(found: [Entry], start: Cursor) {
  require start.is_clean()
  claim pending_before(found, start, 0) == start.pending
}

proof fn shifts_together(bits: u64, tail: u64, count: Int) {
  require 0 <= count < 8, bits >> 52 == 0
  claim ((bits <<% 8) | tail) >> (8 - count) == (tail >> (8 - count)) | (bits <<% count)
}

proof fn rest_is_tail(pending: u64, count: Int, bits: u64, size: Int) {
  require 0 <= count < 8, pending >> count == 0, 8 <= size <= 52, bits >> size == 0
  claim (pending | (bits <<% count)) >> ((count + size) / 8 * 8)
    == (bits >> (size - 8)) >> (8 - (count + size) % 8) by bits
  claim bits >> 52 == 0 by bits
}

proof fn one_more_word(
  out: [u8],
  was: [u8],
  first: [u8],
  found: [Entry],
  start: Cursor,
  word: Int,
) {
  spec size = word_start(found, start, word)

  require 0 <= word, 4 * word + 4 <= found.size, every entry in found { is_entry(entry) }
  require has_words(was, first, found, start, word), was.size == out.size, size / 8 + 8 <= out.size
  require out.load_le64(size / 8) == stored_word(found, start, word)
  require every i in 0..size / 8 { out[i] == was[i] }

  claim has_words(out, first, found, start, word + 1)

  (pending, bits, count) =
    (pending_before(found, start, word), word_bits(found, word), word_size(found, word))
  word_has_codes(found, word)
  rest_is_tail(pending, size % 8, bits, count)
  shifts_together(bits, tail_before(found, start, word), size % 8)
  store_appends(was, out, size, pending, bits, count)
}

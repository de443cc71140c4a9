// Packs Huffman codes into bytes. Encoding a picture spends most of its time here.
part proofs/packing

import ./huffman { Entry, is_entry, max_length }

// The first `at` bytes are finished, and the `count` bits of `pending` come next.
pub data Cursor { at: Size, pending: u64 = 0, count: Int where 0 <= it < 8 = 0 }

// The lowest `count` bits of a number, lowest first, which is deflate's order.
pub spec fn bits_of(value: u64, count: Int) -> [Bool] {
  range_list(0, max(count, 0)).map(k => has_bit(value, k))
}

pub spec fn code_of(entry: Entry) -> [Bool] { bits_of(entry >> 4, entry & 15) }

// The codes of the first `pixels` pixels. `found` has the entries for each one's low byte and then
// its high one.
pub spec fn pixel_codes(found: [Entry], pixels: Int) -> [Bool] {
  if pixels <= 0 or 2 * pixels > found.size { return [] }
  pixel_codes(found, pixels - 1)
    + code_of(found[2 * pixels - 1])
    + code_of(found[2 * pixels - 2])
    + [false, false]
}

// The first `size` bits of `out`, if those of the last, unfinished byte are in `pending`.
pub spec fn stream(out: [u8], size: Int, pending: u64) -> [Bool] {
  range_list(0, max(size, 0))
    .map(i => has_bit(if i / 8 < size / 8 { u64(out.get(i / 8) else 0) } else { pending }, i % 8))
}

pub spec fn Cursor.written(self, out: [u8]) -> [Bool] { stream(out, 8 * @at + @count, @pending) }

pub spec fn Cursor.is_clean(self) -> Bool { @pending >> @count == 0 }

// It stores a whole word, which saves a test, so `out` needs 8 bytes of room.
pub inline fn Cursor.put(edit self, bits: u64, count: Int, edit out: [u8]) {
  require 0 <= count <= 56
  proved require @is_clean(), bits >> count == 0
  claim @is_clean() and @at <= out.size
  claim @written(out) == (old self).written(old out) + bits_of(bits, count)

  (word, total) = (@pending | (bits <<% @count), @count + count)
  out.store_le64(@at, word)
  proof store_appends(old out, out, 8 * @at + @count, @pending, bits, count)
  self = Cursor { at: @at + (total >> 3), pending: word >> (total & 56), count: total & 7 }
}

// Looks up the bytes of each whole group of 64.
fn plain_look_up(entries: [u16; 256], bytes: [u8], edit found: [u16]) {
  require bytes.size <= found.size
  claim found.size == old found.size
  claim every i in 0..found.size {
    found[i] == if i < bytes.size / 64 * 64 { entries[bytes[i]] } else { (old found)[i] }
  }

  for i in 0..bytes.size / 64 * 64 { found[i] = entries[bytes[i]] }
}

// Returns each key's byte from a table of 256, which is in four quarters.
inline fn shuffled(quarters: [[u8; 64]; 4], keys: [u8; 64]) -> [u8; 64] {
  claim every k in 0..64 { result[k] == quarters[keys[k] / 64][keys[k] % 64] }

  first = from_quarter(quarters[0], keys)
  second = from_quarter(quarters[1], keys)
  third = from_quarter(quarters[2], keys)
  fourth = from_quarter(quarters[3], keys)
  var chosen = [u8(0); 64]
  for k in 0..64 {
    lower = if keys[k] < 64 { first[k] } else { second[k] }
    upper = if keys[k] < 192 { third[k] } else { fourth[k] }
    chosen[k] = if keys[k] < 128 { lower } else { upper }
  }

  chosen
}

inline fn from_quarter(quarter: [u8; 64], keys: [u8; 64]) -> [u8; 64] {
  claim every k in 0..64 { result[k] == quarter[keys[k] % 64] }

  var row = [u8(0); 64], found = [u8(0); 64]
  for k in 0..64 { row[k] = quarter[k] }
  for k in 0..64 { found[k] = row[keys[k] & 63] }
  found
}

// Returns the entries' low bytes and their high ones.
inline fn byte_tables(entries: [u16; 256]) -> ([[u8; 64]; 4], [[u8; 64]; 4]) {
  claim every quarter in 0..4 {
    every k in 0..64 {
      Int(result.0[quarter][k]) + 256 * Int(result.1[quarter][k]) == entries[64 * quarter + k]
    }
  }

  var lows = [[u8(0); 64]; 4], highs = [[u8(0); 64]; 4]
  for quarter in 0..4 {
    for k in 0..64 {
      lows[quarter][k] = u8(entries[64 * quarter + k] & 0xff)
      highs[quarter][k] = u8(entries[64 * quarter + k] >> 8)
    }
  }

  (lows, highs)
}

// AVX-512 can look up 64 bytes in a table of 64 at once. Narrower vectors lose to the plain loop.
simd fn look_up(entries: [u16; 256], bytes: [u8], edit found: [u16]) {
  require bytes.size <= found.size
  claim same as plain_look_up
  claim every i in 0..bytes.size / 64 * 64 { found[i] == entries[bytes[i]] }

  if not has_avx512() { return plain_look_up(entries, bytes, edit found) }

  (low_table, high_table) = byte_tables(entries)
  for group in 0..bytes.size / 64 {
    var keys = [u8(0); 64]
    for k in 0..64 { keys[k] = bytes[64 * group + k] }
    lows = shuffled(low_table, keys)
    highs = shuffled(high_table, keys)
    for k in 0..64 { found[64 * group + k] = u16(lows[k]) + 256 * u16(highs[k]) }
  }
}

// A word has the bits of two pixels, which is from 8 to 52 of them.
const lanes = 8
const piece_words = 256

// Returns each lane's value from `distance` lanes before it. `earlier` comes before the first lane.
inline fn slid<distance>(earlier: [u64; lanes], row: [u64; lanes]) -> [u64; lanes] {
  claim every k in 0..lanes {
    result[k] == if k >= distance { row[k - distance] } else { earlier[k + lanes - distance] }
  }

  var moved = [u64(0); lanes]
  for k in 0..lanes {
    moved[k] = if k >= distance {
      row[(k + lanes - distance) % lanes]
    } else {
      earlier[(k + lanes - distance) % lanes]
    }
  }

  moved
}

// Returns the bits of `lanes` words from the `at`th on, and how many each has.
inline fn joined(found: [u16], at: Size) -> ([u64; lanes], [u64; lanes]) {
  require 4 * at + 4 * lanes <= found.size
  proved require every entry in found { is_entry(entry) }
  claim every k in 0..lanes {
    result.0[k] == word_bits(found, at + k) and result.1[k] == word_size(found, at + k)
  }

  var loaded = [u16(0); 4 * lanes], pixels = [u32(0); 2 * lanes], sizes = [u32(0); 2 * lanes]
  for k in 0..4 * lanes { loaded[k] = found[4 * at + k] }
  for k in 0..2 * lanes {
    invariant every j in 0..k {
      pixels[j] == pixel_bits(found, 2 * at + j) and sizes[j] == pixel_size(found, 2 * at + j)
    }

    both = u32(loaded[2 * k]) | (u32(loaded[2 * k + 1]) << 16)
    first = (both >> 16) & 15
    pixels[k] = (both >> 20) | (((both >> 4) & 0xfff) << Int(first))
    sizes[k] = first + (both & 15) + 2
    proof halves_are_entries(loaded[2 * k], loaded[2 * k + 1], both)
  }

  var bits = [u64(0); lanes], counts = [u64(0); lanes]
  for k in 0..lanes {
    invariant every j in 0..k {
      bits[j] == word_bits(found, at + j) and counts[j] == word_size(found, at + j)
    }

    pair = u64(pixels[2 * k]) | (u64(pixels[2 * k + 1]) << 32)
    pair_sizes = u64(sizes[2 * k]) | (u64(sizes[2 * k + 1]) << 32)
    bits[k] = (pair & 0xffff_ffff) | ((pair >> 32) <<% Int(pair_sizes & 63))
    counts[k] = (pair_sizes & 63) + (pair_sizes >> 32)
  }

  (bits, counts)
}

// Returns `start` plus the counts up to and including each lane's.
inline fn running_sums(start: u64, counts: [u64; lanes]) -> [u64; lanes] {
  proved require start < 1 << 62, every count in counts { count < 64 }
  claim every k in 0..lanes {
    result[k] == counts[k] + if k == 0 { start } else { result[k - 1] }
  }

  zeros = [u64(0); lanes]
  var sums = [u64(0); lanes]
  one = slid<1>(zeros, counts)
  for k in 0..lanes { sums[k] = counts[k] +% one[k] }
  spec twos = sums
  prove every k in 0..lanes { twos[k] == counts[k] + one[k] and twos[k] < 128 }
  two = slid<2>(zeros, sums)
  for k in 0..lanes { sums[k] = sums[k] +% two[k] }
  spec fours = sums
  prove every k in 0..lanes { fours[k] == twos[k] + two[k] and fours[k] < 256 }
  four = slid<4>(zeros, sums)
  for k in 0..lanes { sums[k] = sums[k] +% four[k] +% start }
  prove every k in 0..lanes { sums[k] == fours[k] + four[k] + start }
  sums
}

// `found` has the entries for each pixel's low byte and then its high one.
//
// A running sum of the words' lengths says where each starts. It's shifted to that bit, and given
// the bits that the word before it leaves in that byte. Storing them in order then does the rest.
simd fn pack(
  found: [u16],
  start: Cursor,
  edit words: [u64; piece_words],
  edit places: [u64; piece_words],
  edit out: [u8],
) -> Cursor {
  require found.size <= 4 * piece_words
  proved require start.is_clean(), start.at <= out.size, found.size % (4 * lanes) == 0
  proved require every entry in found { is_entry(entry) }
  claim result.is_clean() and result.at <= out.size
  claim result.written(out) == start.written(old out) + pixel_codes(found, found.size / 2)

  var tails = [start.pending <<% (8 - start.count); lanes]
  var ends = [u64(8 * start.at + start.count); lanes]
  var at: Size = 0
  while 4 * at + 4 * lanes <= found.size {
    invariant at % lanes == 0 and 4 * at <= found.size
    invariant ends[lanes - 1] == word_start(found, start, at)
      and tails[lanes - 1] == tail_before(found, start, at)
    invariant every w in 0..at {
      places[w] == word_start(found, start, w) / 8 and words[w] == stored_word(found, start, w)
    }

    (bits, counts) = joined(found, at)
    ends = running_sums(ends[lanes - 1], counts)
    prove every k in 0..lanes { ends[k] == word_start(found, start, at + k + 1) }

    var last_bits = [u64(0); lanes]
    for k in 0..lanes { last_bits[k] = bits[k] >> Int((counts[k] -% 8) & 63) }
    prove every k in 0..lanes { last_bits[k] == tail_before(found, start, at + k + 1) }
    before = slid<1>(tails, last_bits)
    for k in 0..lanes { tails[k] = last_bits[k] }

    var shifted = [u64(0); lanes], starts = [u64(0); lanes]
    for k in 0..lanes {
      invariant every j in 0..k {
        starts[j] == word_start(found, start, at + j)
          and shifted[j] == stored_word(found, start, at + j)
      }

      starts[k] = ends[k] -% counts[k]
      shifted[k] = (((bits[k] <<% 8) | before[k]) >> Int(8 - (starts[k] & 7)))
    }

    for k in 0..lanes { words[at + k] = shifted[k] }
    for k in 0..lanes { places[at + k] = starts[k] >> 3 }
    at += lanes
  }

  proof starts_with_pending(found, start)
  for i in 0..at by lanes {
    invariant i <= at and out.size == old out.size and has_words(out, old out, found, start, i)

    for k in 0..lanes {
      invariant out.size == old out.size and has_words(out, old out, found, start, i + k)

      spec was = out
      out.store_le64(Int(places[i + k]), words[i + k])
      proof one_more_word(out, was, old out, found, start, i + k)
    }
  }

  prove has_words(out, old out, found, start, at)
  count = Int(ends[lanes - 1] & 7)
  Cursor { at: Int(ends[lanes - 1] >> 3), pending: tails[lanes - 1] >> (8 - count), count }
}

// Scratch space for `put_grays`.
pub type Packer {
  found: [u16; 4 * piece_words] = [0; 4 * piece_words],
  words: [u64; piece_words] = [0; piece_words],
  places: [u64; piece_words] = [0; piece_words],
}

pub fn Packer.new() -> Packer { Packer {} }

// The room that `put_grays` needs after the cursor.
pub fn room_for(grays: [u8]) -> Int { (grays.size / 2 * (2 * max_length + 2)).ceil_div(8) + 8 }

// For each little-endian number in `grays`, puts the codes of its high byte, its low byte and two
// zeros. Returns the cursor after them.
pub fn Packer.put_grays(
  edit self,
  entries: [u16; 256],
  grays: [u8],
  start: Cursor,
  edit out: [u8],
) -> Cursor {
  require start.at + room_for(grays) <= out.size
  proved require start.is_clean(), grays.size % 2 == 0
  proved require every entry in entries { is_entry(entry) }
  claim result.is_clean() and result.at <= out.size
  claim result.written(out)
    == start.written(old out) + pixel_codes(grays.map(byte => entries[byte]), grays.size / 2)

  spec found = grays.map(byte => entries[byte])
  var cursor = start
  whole = grays.size.round_down(64)
  for from in 0..whole by 4 * piece_words {
    invariant cursor.is_clean() and cursor.at <= out.size and from % 64 == 0
    invariant cursor.written(out)
      == start.written(old out) + pixel_codes(found, min(from, whole) / 2)

    piece = grays[from..min(from + 4 * piece_words, whole)]
    look_up(entries, piece, edit @found)
    cursor = pack(@found[..piece.size], cursor, edit @words, edit @places, edit out)
    proof pieces_join(found, from / 2, @found[..piece.size], piece.size / 2)
  }

  for pixel in whole / 2..grays.size / 2 {
    invariant cursor.written(out) == start.written(old out) + pixel_codes(found, pixel)

    (low, high) = (entries[grays[2 * pixel]], entries[grays[2 * pixel + 1]])
    proof with_two_zeros(low)
    cursor.put(high >> 4, high & 15, edit out)
    cursor.put(low >> 4, (low & 15) + 2, edit out)
  }

  cursor
}

// The Huffman codes of deflate (RFC 1951), for bytes that are mostly 0. No matches are used.

part proofs/huffman

// The symbols are the 256 bytes, and then the end of a block.
pub const symbols = 257

pub const max_length = 12

// The low 4 bits are a symbol's length. Its own bits come above those, with the first one lowest.
pub type Entry = u16

pub spec fn is_entry(entry: Entry) -> Bool {
  1 <= (entry & 15) <= max_length and (entry >> 4) >> Int(entry & 15) == 0
}

// Whether they differ in a bit that both have, so that neither is the start of the other.
pub spec fn are_distinct(one: Entry, other: Entry) -> Bool {
  count = Int(min(one & 15, other & 15))
  first_bits(one, count) != first_bits(other, count)
}

pub spec fn first_bits(entry: Entry, count: Int) -> u16 {
  (entry >> 4) & ((u16(1) <<% (count & 15)) -% 1)
}

// The byte 0 is always a single 0 bit.
pub type Code { pub readonly bytes: [Entry; 256], pub readonly end_of_block: Entry }
  claim @bytes[0] == 1
  claim is_entry(@end_of_block)
    and every entry in @bytes { is_entry(entry) and are_distinct(entry, @end_of_block) }
  claim every one in 0..256 {
    every other in 0..256 { one == other or are_distinct(@bytes[one], @bytes[other]) }
  }

// Returns the depth of each leaf in the best tree for these weights, which are in rising order.
fn depths(weights: [Int]) -> List<Int> {
  claim every depth in result { depth >= 0 }

  leaves = weights.size
  var nodes = copy weights, parents = List.filled(2 * leaves - 1, 0)
  var next_leaf = 0, next_branch = leaves
  for parent in leaves..parents.size {
    var weight = 0
    for _ in 0..2 {
      is_leaf =
        next_leaf < leaves and (next_branch == parent or nodes[next_leaf] <= nodes[next_branch])
      lightest = if is_leaf { next_leaf } else { next_branch }
      if is_leaf { next_leaf += 1 } else { next_branch += 1 }
      parents[lightest] = parent
      weight += nodes[lightest]
    }

    nodes.push(weight)
  }

  var found = List.filled(parents.size, 0)
  for node in reverse 0..parents.size - 1 { found[node] = found[parents[node]] + 1 }
  found.truncate(leaves)
  found
}

fn lengths_for(counts: [Int; symbols]) -> [Int; symbols] {
  claim result[0] == 1 and every length in result { 1 <= length <= max_length }

  // The other symbols share the half of the codes that start with a 1.
  others = List.filled_by(symbols - 1, i => i + 1).sorted_by(symbol => counts[symbol])

  // Rare symbols are treated as more and more common, until none has too long a code.
  total = others.sum(symbol => counts[symbol])
  for rarity in reverse 0..max_length {
    found = depths(others.map(symbol => max(counts[symbol], 1 + (total >> rarity))))
    if found.all(depth => depth < max_length) {
      var lengths = [1; symbols]
      for index, symbol in others { lengths[symbol] = found[index] + 1 }
      return lengths
    }
  }

  panic("256 equal weights all have a depth of 8")
}

inline fn entry_for(bits: u16, length: Int) -> Entry {
  require 1 <= length <= max_length

  // The lengths aren't proved to leave room for every symbol.
  require bits >> length == 0
  claim is_below(result, bits + 1, length) by bits
  claim if bits == 0 and length == 1 { result == 1 }

  ((bits.reverse_bits() >> (16 - length)) << 4) | u16(length)
}

// Returns a code that suits these counts. Every symbol gets bits, even if it wasn't counted.
pub fn Code.fit(counts: [Int; symbols]) -> Code {
  lengths = lengths_for(counts)
  var entries = [Entry(0); symbols], next: u16 = 0
  for length in 1..max_length + 1 {
    invariant if length == 1 { next == 0 } else { entries[0] == 1 }
    invariant every s in 0..symbols {
      if lengths[s] < length { is_below(entries[s], next, length) }
    }

    invariant every s in 0..symbols {
      every t in 0..symbols {
        if s != t and lengths[s] < length and lengths[t] < length {
          are_distinct(entries[s], entries[t])
        }
      }
    }

    for symbol in 0..symbols {
      invariant if length == 1 and symbol == 0 { next == 0 } else { entries[0] == 1 }
      invariant every s in 0..symbols {
        if (lengths[s], s) < (length, symbol) { is_below(entries[s], next, length) }
      }

      invariant every s in 0..symbols {
        every t in 0..symbols {
          if s != t and (lengths[s], s) < (length, symbol) and (lengths[t], t) < (length, symbol) {
            are_distinct(entries[s], entries[t])
          }
        }
      }

      if lengths[symbol] != length { continue }
      entry = entry_for(next, length)
      prove every s in 0..symbols {
        if (lengths[s], s) < (length, symbol) {
          are_distinct(entries[s], entry) and are_distinct(entry, entries[s])
        }
      } by {
        later_codes_are_distinct(entries[s], next, length, entry)
      }

      entries[symbol] = entry
      next += 1
    }

    spec last = next
    next *= 2
    prove every s in 0..symbols {
      if lengths[s] <= length { is_below(entries[s], next, length + 1) }
    } by {
      longer_codes_are_later(entries[s], last, length)
    }
  }

  var bytes = [Entry(0); 256]
  for byte in 0..256 { bytes[byte] = entries[byte] }
  Code { bytes, end_of_block: entries[256] }
}

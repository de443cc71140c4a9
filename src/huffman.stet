// The Huffman codes of deflate (RFC 1951), for bytes that are mostly 0. No matches are used.

// The symbols are the 256 bytes, and then the end of a block.
pub const symbols = 257

pub const max_length = 12

// The low 4 bits are a symbol's length. Its own bits come above those, with the first one lowest.
pub type Entry = u16

// The byte 0 is always a single 0 bit.
pub type Code { pub readonly bytes: [Entry; 256], pub readonly end_of_block: Entry }

// Returns the depth of each leaf in the best tree for these weights, which are in rising order.
fn depths(weights: [Int]) -> List<Int> {
  leaves = weights.size
  var nodes = copy weights, parents = List.filled(2 * leaves - 1, 0)
  var next_leaf = 0, next_branch = leaves
  for parent in leaves..parents.size {
    var weight = 0
    for _ in 0..2 {
      is_leaf =
        next_leaf < leaves and (next_branch == parent or nodes[next_leaf] <= nodes[next_branch])
      lightest = if is_leaf { next_leaf } else { next_branch }
      if is_leaf { next_leaf += 1 } else { next_branch += 1 }
      parents[lightest] = parent
      weight += nodes[lightest]
    }

    nodes.push(weight)
  }

  var found = List.filled(parents.size, 0)
  for node in reverse 0..parents.size - 1 { found[node] = found[parents[node]] + 1 }
  found.truncate(leaves)
  found
}

fn lengths_for(counts: [Int; symbols]) -> [Int; symbols] {
  // The other symbols share the half of the codes that start with a 1.
  others = List.filled_by(symbols - 1, i => i + 1).sorted_by(symbol => counts[symbol])

  // Rare symbols are treated as more and more common, until none has too long a code.
  total = others.sum(symbol => counts[symbol])
  for rarity in reverse 0..max_length {
    found = depths(others.map(symbol => max(counts[symbol], 1 + (total >> rarity))))
    if found.all(depth => depth < max_length) {
      var lengths = [1; symbols]
      for index, symbol in others { lengths[symbol] = found[index] + 1 }
      return lengths
    }
  }

  panic("256 equal weights all have a depth of 8")
}

// Returns a code that suits these counts. Every symbol gets bits, even if it wasn't counted.
pub fn Code.fit(counts: [Int; symbols]) -> Code {
  lengths = lengths_for(counts)
  var code = Code { bytes: [0; 256], end_of_block: 0 }, next: u16 = 0
  for length in 1..=max_length {
    for symbol in 0..symbols {
      if lengths[symbol] != length { continue }
      entry = ((next.reverse_bits() >> (16 - length)) << 4) | u16(length)
      if symbol < 256 { code.bytes[symbol] = entry } else { code.end_of_block = entry }
      next += 1
    }

    next *= 2
  }

  code
}

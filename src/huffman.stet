// The Huffman codes of deflate (RFC 1951), for bytes that are mostly 0. No matches are used.

// The symbols are the 256 bytes, and then this.
pub const end_of_block = 256
pub const symbols = 257

// So that two pixels fit in one 64-bit write.
pub const max_length = 13

pub type Length = u8 where 1 <= it <= max_length

// Each symbol's bits, with the first one lowest. The byte 0 is always a single 0 bit.
pub type Code { pub readonly bits: [u16; symbols], pub readonly lengths: [Length; symbols] }

// Returns the depth of each leaf in the best tree for these weights, which are in rising order.
fn depths(weights: [Int]) -> List<Int> {
  leaves = weights.size
  var nodes = copy weights, parents = List.filled(2 * leaves - 1, 0)
  var next_leaf = 0, next_branch = leaves
  for parent in leaves..parents.size {
    var weight = 0
    for _ in 0..2 {
      is_leaf =
        next_leaf < leaves and (next_branch == parent or nodes[next_leaf] <= nodes[next_branch])
      lightest = if is_leaf { next_leaf } else { next_branch }
      if is_leaf { next_leaf += 1 } else { next_branch += 1 }
      parents[lightest] = parent
      weight += nodes[lightest]
    }

    nodes.push(weight)
  }

  var found = List.filled(parents.size, 0)
  for node in reverse 0..parents.size - 1 { found[node] = found[parents[node]] + 1 }
  found.truncate(leaves)
  found
}

fn lengths_for(counts: [Int; symbols]) -> [Length; symbols] {
  // The other symbols share the half of the codes that start with a 1.
  others = List.filled_by(symbols - 1, i => i + 1).sorted_by(symbol => counts[symbol])

  // Rare symbols are treated as more and more common, until none has too long a code.
  var least = 1 + (others.sum(symbol => counts[symbol]) >> (max_length - 1))
  loop {
    found = depths(others.map(symbol => max(counts[symbol], least)))
    if found.all(depth => depth < max_length) {
      var lengths: [Length; symbols] = [1; symbols]
      for index, symbol in others { lengths[symbol] = u8(found[index] + 1) }
      return lengths
    }

    least *= 2
  }
}

// Returns a code that suits these counts. Every symbol gets bits, even if it wasn't counted.
pub fn Code.fit(counts: [Int; symbols]) -> Code {
  lengths = lengths_for(counts)
  var bits = [u16(0); symbols], next: u16 = 0
  for length in 1..=max_length {
    for symbol in 0..symbols {
      if lengths[symbol] != length { continue }
      bits[symbol] = next.reverse_bits() >> (16 - length)
      next += 1
    }

    next *= 2
  }

  Code { bits, lengths }
}

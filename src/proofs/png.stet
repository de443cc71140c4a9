// Why a row's differences and edges are all that a reader needs.
part of png

spec fn is_between(edges: [Int], x: Int) -> Bool {
  any k in 0..edges.size - 1 { k % 2 == 0 and edges[k] <= x < edges[k + 1] }
}

// Whether each missing pixel before `end` has a gray of 0, as the one before the first does.
spec fn is_blank_between(grays: [u8], edges: [Int], end: Int) -> Bool {
  every i in 0..2 * end + 2 { is_between(edges, i / 2 - 1) or grays.get(i) == 0 }
}

spec fn Row.is_finished(self) -> Bool {
  is_blank_between(@grays, @edges, @differences.size / 2)
    and every i, difference in @differences { @grays[i] +% difference == @grays[i + 2] }
}

spec fn Row.is_encoded_up_to(self, bytes: [u8], head: [u8], count: Int) -> Bool {
  head.is_prefix_of(bytes)
    and bytes.size == head.size + 4 * count
    and @has_pixels(bytes, head.size, count)
}

// A pixel is measured if an odd number of edges lie at it or before it.
proof fn edges_alternate(row: Row, passed: Int, x: Int) {
  require 0 <= passed <= row.edges.size
  require passed == 0 or row.edges[passed - 1] <= x,
    passed == row.edges.size or x < row.edges[passed]
  claim is_between(row.edges, x) == (passed % 2 == 1)
}

proof fn stored_bytes(row: Row, x: Int) {
  require row.is_finished(), -1 <= x < row.differences.size / 2
  claim row.stored_byte(x, 0) == row.grays[2 * x + 3]
    and row.stored_byte(x, 1) == row.grays[2 * x + 2]
  claim every k in 2..4 {
    row.stored_byte(x, k) == if is_between(row.edges, x) { 255 } else { 0 }
  }

  prove is_between(row.edges, x)
    or (row.grays.get(2 * x + 2) == 0 and row.grays.get(2 * x + 3) == 0)
}

proof fn stretch_is_encoded(row: Row, bytes: [u8], head: [u8], passed: Int, from: Int, to: Int) {
  require row.is_finished(),
    0 <= passed <= row.edges.size,
    0 <= from <= to <= row.differences.size / 2
  require passed == 0 or row.edges[passed - 1] < from,
    passed == row.edges.size or to <= row.edges[passed]
  require row.is_encoded_up_to(bytes, head, from)
  claim row.is_encoded_up_to(bytes + deflate.spread(row.differences[2 * from..2 * to]), head, to)

  more = deflate.spread(row.differences[2 * from..2 * to])
  prove every i in 4 * from..4 * to {
    (bytes + more).get(head.size + i) is some(byte)
      and byte +% row.stored_byte(i / 4 - 1, i % 4) == row.stored_byte(i / 4, i % 4)
  } by {
    x = i / 4
    edges_alternate(row, passed, x - 1)
    edges_alternate(row, passed, x)
    stored_bytes(row, x - 1)
    stored_bytes(row, x)
    prove more[i - 4 * from] == if i % 4 < 2 { row.differences[2 * x + 1 - i % 4] } else { 0 }
    prove more[i - 4 * from] +% row.stored_byte(x - 1, i % 4) == row.stored_byte(x, i % 4) by {
      cases i % 4
    }
  }
}

proof fn edge_is_encoded(row: Row, bytes: [u8], head: [u8], index: Int, step: u8) {
  require row.is_finished(),
    0 <= index < row.edges.size,
    row.edges[index] < row.differences.size / 2

  spec x = row.edges[index]
  spec pixel = [row.differences[2 * x + 1], row.differences[2 * x], step, step]

  require row.is_encoded_up_to(bytes, head, x), step == if index % 2 == 0 { 255 } else { 1 }

  claim row.is_encoded_up_to(bytes + pixel, head, x + 1)

  edges_alternate(row, index, x - 1)
  edges_alternate(row, index + 1, x)
  stored_bytes(row, x - 1)
  stored_bytes(row, x)
  prove every k in 0..4 {
    pixel[k] +% row.stored_byte(x - 1, k) == row.stored_byte(x, k)
  } by {
    cases k
  }
}

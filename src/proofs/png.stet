// Why a row's differences and edges are all that a reader needs.
part of png

spec fn is_between(edges: [Int], x: Int) -> Bool {
  any k in 0..edges.size - 1 { k % 2 == 0 and edges[k] <= x < edges[k + 1] }
}

// Whether each missing pixel before `end` has a gray of 0, as the one before the first does.
spec fn is_blank_between(grays: [u8], edges: [Int], end: Int) -> Bool {
  every i in 0..2 * end + 2 { is_between(edges, i / 2 - 1) or grays.get(i) == 0 }
}

spec fn Row.is_finished(self) -> Bool {
  is_blank_between(@grays, @edges, @differences.size / 2)
    and every i, difference in @differences { @grays[i] +% difference == @grays[i + 2] }
}

spec fn Row.is_encoded_up_to(self, bytes: [u8], head: [u8], count: Int) -> Bool {
  head.is_prefix_of(bytes)
    and bytes.size == head.size + 4 * count
    and @has_pixels(bytes, head.size, count)
}

proof fn stretch_is_encoded(row: Row, bytes: [u8], head: [u8], passed: Int, from: Int, to: Int) {
  require row.is_finished(),
    0 <= passed <= row.edges.size,
    0 <= from <= to <= row.differences.size / 2
  require passed == 0 or row.edges[passed - 1] < from,
    passed == row.edges.size or to <= row.edges[passed]
  require row.is_encoded_up_to(bytes, head, from)
  claim row.is_encoded_up_to(bytes + deflate.spread(row.differences[2 * from..2 * to]), head, to)
}

proof fn edge_is_encoded(row: Row, bytes: [u8], head: [u8], index: Int, step: u8) {
  require row.is_finished(),
    0 <= index < row.edges.size,
    row.edges[index] < row.differences.size / 2

  spec x = row.edges[index]
  spec pixel = [row.differences[2 * x + 1], row.differences[2 * x], step, step]

  require row.is_encoded_up_to(bytes, head, x), step == if index % 2 == 0 { 255 } else { 1 }

  claim row.is_encoded_up_to(bytes + pixel, head, x + 1)
}

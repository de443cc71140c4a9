fn expect_complete(code: Code) {
  expect code.bytes[0] == 1

  // Whatever bits come next, they start with exactly one symbol's.
  var matches = List.filled(1 << max_length, 0)
  for symbol in 0..symbols {
    entry = Int(code.bytes.get(symbol) else code.end_of_block)
    for next in entry >> 4..matches.size by 1 << (entry & 15) { matches[next] += 1 }
  }

  expect matches.all(count => count == 1)
}

test "any counts give a complete code" (powers: List<(u8, u8)>) {
  var counts = [0; symbols]
  for (byte, power) in powers { counts[byte] = 1 << Int(power % 32) }
  expect_complete(Code.fit(counts))
}

test "no counts at all, and the most uneven ones, give a complete code" {
  var counts = [0; symbols]
  for byte in 0..each(0, 2, 40) { counts[byte] = 1 << byte }
  expect_complete(Code.fit(counts))
}

test "common bytes get the shortest codes" {
  var counts = [0; symbols]
  (counts[255], counts[1]) = (6000, 3000)
  code = Code.fit(counts)
  expect (code.bytes[255] & 15, code.bytes[1] & 15) == (2, 3)
}

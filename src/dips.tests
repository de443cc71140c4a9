// Returns the y and the bottom of each dip among these mismatches, which are one below another.
fn in_column(mismatches: [Size]) -> List<(Int, Int)> {
  scores = List.filled_by(mismatches.size, y => Score {
    offset: Offset { y },
    mismatch: mismatches[y],
    detail_shares: (0, 0),
    unexplained_share: 0,
    unexplained_variance: 0,
    basis: :detail,
  })

  among(scores).map(dip => (dip.offset.y, dip.bottom))
}

// The first three have straight sides that meet at 0, at y = 1, 1.5 and 1.25.
test in_column {
  [100, 0, 100]        => [(1, 0)]
  [150, 50, 50, 150]   => [(1, 0), (2, 0)]
  [125, 25, 75, 175]   => [(1, 0)]
  [90, 70, 90, 60, 80] => [(1, 70), (3, 55)]
  [100, 80, 60]        => [(2, 50)]
}

expect in_column([1_000_000, 700_000, 1_600_000]) == [(1, 700_000)]

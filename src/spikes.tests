import random
import ./fixtures { scanned_planes }
import ./geometry { Offset }

test "a spike stands out anywhere in a column, but a slope or an edge doesn't" {
  expect in_column([5, 5, 5, 5, 9, 5, 5, 0, 5, 5, 5, 5]) == [0, 0, 0, 0, 4, 0, 0, -5, 0, 0, 0, 0]
  expect in_column([9, 5, 5, 5, 5, 5, 5, 1]) == [4, 0, 0, 0, 0, 0, 0, -4]
  expect in_column([5, 5, 5, 9, 9, 5, 5, 5]) == [0, 0, 0, 4, 4, 0, 0, 0]
  expect in_column([1, 1, 1, 1, 2, 3, 4, 9, 9, 9, 9]).all(spike => spike == 0)
  expect in_column([7]) == [0]
}

// Both strips see bars of 90 and 110, but for `value` at one place. Once the second has moved, they
// share columns 3 and 4 of rows 8..24, so the bars give each a variance of 3,200 there.
fn gain_with(x: Int, y: Int, value: u16) -> Int {
  var rng = random.new(0)
  calibration = fixtures.instrument(edit rng, 5, 1, skew: 0)
  first = Strip { x: 0, y: 0, lines: 24, sweep: :down }
  second = Strip { x: 3, y: 8, lines: 24, sweep: :up }
  planes = [first, second].map(strip => scanned_planes(calibration, strip, (across, down, _) => {
    if (across, down) == (x, y) { value } else if down % 8 < 4 { 90 } else { 110 }
  }))

  gain(
    calibration,
    [0],
    Side { strip: first, planes: planes[0] },
    Side { strip: Strip { ..second, x: 2, y: 11 }, planes: planes[1] },
    Score {
      offset: Offset { x: 1, y: -3 },
      mismatch: 0,
      detail_shares: (unrelated, unrelated),  // The bars stand for detail.
      unexplained_share: 0,
      unexplained_variance: 0,
      basis: :detail,
    },
  )
}

// These were worked out by hand. A spike of 20 gives 400 / 3,975 inside the overlap, 400 / 3,200 on
// its rim, and nothing farther out.
test gain_with {
  3, 13, 110    => 0
  3, 13, 130    => 100_629
  2, 13, 130    => 125_000
  5, 13, 130    => 125_000
  4, 7, 130     => 125_000
  4, 24, 70     => 125_000
  1, 13, 130    => 0
  6, 13, 130    => 0
  4, 6, 130     => 0
  4, 25, 70     => 0
  2, 13, 65_535 => 2_000_000
}

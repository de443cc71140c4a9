import random
import ./fixtures { jitter, scanned_planes, speckle }

test "the vector sums match plain ones" (pairs: List<(u16, u16)>) {
  (first, second) = (pairs.map(pair => pair.0), pairs.map(pair => pair.1))
  expect sum_of_products(first, second) == pairs.sum(pair => Int(pair.0) * pair.1)
  expect sum_and_squares(first)
    == (first.sum(value => Int(value)), first.sum(value => Int(value) * value))
}

test "a long column of the brightest value has no detail" {
  values = List.filled(70_000, u16(65_535))
  var tally = Tally {}
  tally.add(Column.of(values).part(3, 70_000), Column.of(values).part(0, 69_997))
  expect tally == Tally { samples: 69_997 }
  expect tally.mismatch() == unrelated
}

test "only the true offset matches, whatever the skew, exposure and stripes" (seed: u32) {
  var rng = random.new(seed)
  calibration = fixtures.instrument(edit rng, 16, 4, skew: 1)
  error = Offset { x: jitter(edit rng, 1), y: jitter(edit rng, 1) }
  first = Strip { x: 0, y: 0, lines: 50, sweep: :down }
  second = Strip { x: 6, y: 2, lines: 45, sweep: :up }
  first_planes = scanned_planes(calibration, first, (x, y, band) => speckle(x, y, band) / 4)
  second_planes = scanned_planes(calibration, second, (x, y, band) => {
    speckle(x + error.x, y + error.y, band) / 4 * 2 + speckle(x, 0, 9) / 4
  })

  found = scores(
    calibration,
    [1, 2],
    Side { strip: first, planes: first_planes[1..3] },
    Side { strip: second, planes: second_planes[1..3] },
    reach: 1,
  )

  expect found.size == 9
  for score in found {
    expect if score.offset == error { score.mismatch == 0 } else { score.mismatch > unrelated / 2 }
  }
}

test "a search goes no farther than the strips can overlap" {
  expect moves_within(1 << 31, 0, 3, 2, 3) == [-4, -3, -2, -1, 0]
  expect moves_within(2, 0, 3, 5, 3).is_empty()
}

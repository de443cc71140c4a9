import random
import ./fixtures { jitter, speckle }
import ./paintings { Weave, squares }
import ./trials { Trial }

// Returns the y and the bottom of each dip among these mismatches, which are one below another.
fn in_column(mismatches: [Size]) -> List<(Int, Int)> {
  scores = List.filled_by(mismatches.size, y => Score {
    offset: Offset { y },
    mismatch: mismatches[y],
    detail_shares: (0, 0),
    unexplained_share: 0,
    unexplained_variance: 0,
    basis: :detail,
  })

  among(scores).map(dip => (dip.offset.y, dip.bottom))
}

// The first three have straight sides that meet at 0, at y = 1, 1.5 and 1.25.
test in_column {
  [100, 0, 100]        => [(1, 0)]
  [150, 50, 50, 150]   => [(1, 0), (2, 0)]
  [125, 25, 75, 175]   => [(1, 0)]
  [90, 70, 90, 60, 80] => [(1, 70), (3, 55)]
  [100, 80, 60]        => [(2, 50)]
}

expect in_column([1_000_000, 700_000, 1_600_000]) == [(1, 700_000)]

const overlap_of_26 = Trial.straight(positions: 36, lines: 64, corner: (10, 0))

// Returns a period of 9 to 16 pixels, and an error within the search that's one period away from a
// whole pixel. So the wrong place fits exactly, and the true one may be anywhere between two
// pixels.
fn a_thread_out(edit rng: random.Rng) -> (F64, F64) {
  (near, far) = (F64(5 + rng.below(4)), 4.0 + F64(rng.below(17)) / 4.0)
  (near + far, if rng.below(2) == 0 { far } else { -far })
}

test "a weave that fits twice within the search is flagged, wherever between pixels it fits" (
  seed: u32,
  weave: Weave,
) {
  var rng = random.new(seed)
  ((across, x), (down, y)) = (a_thread_out(edit rng), a_thread_out(edit rng))
  for subpixel in [(x, 0.0), (0.0, y), (x, y)] {
    trial = Trial { ..overlap_of_26, subpixel, noise: 100 * rng.below(2) }
    expect trial.lay_out((u, v, _) => weave.at(u, v, across, down)) == :flagged(:ambiguous)
  }
}

test "detail that doesn't repeat is aligned at a nearest pixel, whatever the fraction" (seed: u32) {
  var rng = random.new(seed)
  whole = F64(jitter(edit rng, 7))
  for between in [F64(jitter(edit rng, 7)) + 0.5, 14.0 * rng.float() - 7.0] {
    for error in [(between, whole), (whole, between)] {
      trial = Trial { ..overlap_of_26, subpixel: error, noise: 2000 }
      found = trial.lay_out((x, y, _) => squares(x, y, (i, j) => speckle(i, j, Int(seed))))
      expect found is :aligned(offset)
        and (F64(offset.x) - error.0).abs() <= 0.6
        and (F64(offset.y) - error.1).abs() <= 0.6
    }
  }
}

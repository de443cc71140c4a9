import random
import ./geometry { Offset }
import ./paintings { Sliding, brushwork, speckled }
import ./trials { Flaw, Response, Trial, drawn_flaws }

// Each letter is a column of four lines: `d` has detail on paint of 100, `b` is that paint left
// bare, `n` is bare paint with noise, and `s` is stuck at 7. Returns an x for each that's found
// stuck.
fn stuck_among(letters: Str) -> Text {
  columns: List<List<u16>> = letters.bytes.map(letter => match letter {
    'd' => [100, 100, 900, 900]
    'b' => [100, 100, 100, 100]
    'n' => [101, 99, 100, 102]
    else => [7, 7, 7, 7]
  })

  Survey.of(Plane { first_position: 0, columns }).is_stuck
    .map(is_stuck => if is_stuck { "x" } else { "." })
    .join("")
}

test stuck_among {
  ""            => ""
  "ddsdd"       => "..x.."
  "sddbd"       => "x..x."
  "ddndd"       => "..x.."
  "dssssssd"    => ".xxxxxx."
  "dbbbd"       => ".xxx."
  "dbbbb"       => "....."
  "bbsbbd"      => "..x..."
  "ddddddnnsnn" => "........x.."
  "nnnnsnnd"    => "....x..."
  "bbbbbb"      => "xxxxxx"
}

test "faulty positions never fix a strip that could slide" (seed: u32, painting: Sliding) {
  var rng = random.new(seed)
  trial = Trial { ..Trial.drawn(edit rng), flaws: drawn_flaws(edit rng) }
  expect trial.search((x, y) => painting.at(x, y)) is :flagged(_)
}

test "positions that read too much by a fixed amount never fix a strip that could slide" (
  seed: u32,
  painting: Sliding,
) {
  var rng = random.new(seed)
  response = Response.raised(rng.below(20_000))
  raised = drawn_flaws(edit rng).map(flaw => Flaw { ..flaw, response })
  trial = Trial { ..Trial.drawn(edit rng), flaws: raised }
  expect trial.search((x, y) => painting.at(x, y)) is :flagged(_)
}

test "raised positions don't fix a strip along an edge in the corner of the search" {
  raised = [11, 16].map(position => Flaw { position, response: :raised(8317) })
  trial = Trial { error: Offset { x: -2 }, skew: 0, flaws: raised }
  expect trial.search((x, y) => Sliding.slanted_edge.at(x, y)) == :flagged(:ambiguous)
}

test "the sound positions' detail is aligned, in whichever band the faulty ones are" (
  seed: u32,
  has_edge: Bool,
) {
  var rng = random.new(seed)
  bands = 1 + rng.below(3)
  trial = Trial { ..Trial.drawn(edit rng), flaws: drawn_flaws(edit rng), bands, lines: 96 }

  found = trial.search((x, y) => {
    brushwork(x, y) / 8.0 + if has_edge and y < 24.0 { 10_000.0 } else { 0.0 }
  }, plane: rng.below(bands))

  // With a jagged tilt a level edge isn't whole lines, and can outweigh the rest as any edge can.
  expect found == :aligned(trial.error)
    or (has_edge and trial.skew > 0 and found == :flagged(:ambiguous))
}

// The paint is bare but for a patch that ends at x = 13 and has no other side in the overlap.
fn corner(x: F64, y: F64) -> F64 {
  if x < 13.0 and 15.0 <= y < 30.0 { 28_000.0 } else { 10_000.0 }
}

test "bare paint isn't taken for stuck positions" {
  trial = Trial { skew: 0, flaws: each([], [Flaw { position: 17, response: :percent(50) }]) }
  expect trial.search(corner) == :aligned(trial.error)
}

test "a strip isn't moved on a guess at an edge that a stuck position hides" {
  // With no noise, one that's stuck at just the bare paint's value is the same as more bare paint.
  (noise, value) = (each(0, 200), u16(each(0, 10_000, 10_001, 28_000)))
  if (noise, value) == (0, 10_000) { return }
  trial = Trial { skew: 0, noise, flaws: [Flaw { position: each(0..20), response: :stuck(value) }] }
  found = trial.search(corner)
  expect found is :flagged(_) or found == :aligned(trial.error)
}

// Only one of the three offsets that fit has bare paint beside the patch to match.
test "a patch isn't aligned if stuck positions hide both of its edges" {
  trial = Trial {
    ..Trial.straight(positions: 44, lines: 64, corner: (24, 0)),
    row_shifts: List.filled_by(44, position => [7, 17, 26, 35].count(step => step <= position) - 2),
    error: Offset { x: -4, y: 1 },
    flaws: [13, 18, 26, 27, 34, 35].map(position => Flaw { position, response: :stuck(8224) }),
  }

  found = trial.lay_out((x, y, _) => {
    if 28.0 <= x < 36.0 and 20.0 <= y < 34.0 { 28_000.0 } else { 10_000.0 }
  })

  expect found == :flagged(:ambiguous)
}

test "an overlap is too narrow if some offset in the search shares only stuck positions" {
  flaws = List.filled_by(each(1, 2), position => Flaw { position, response: :stuck(7) })
  trial = Trial { ..Trial.straight(positions: 40, lines: 200, corner: (30, 0)), flaws }
  expect trial.lay_out(speckled)
    == if flaws.size == 2 { :flagged(:narrow) } else { :aligned(Offset {}) }
}

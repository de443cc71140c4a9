// Works out how well strips could match between whole pixels.
//
// Fine detail that's half a pixel out scores badly at the offsets on both sides. But those are
// then much better than the next ones, and that gives it away.
import ./geometry { Offset }
import ./scoring { Score, unrelated }

// An offset that's no worse than any adjacent one, and the least mismatch that may lie near it.
pub data Dip { offset: Offset, bottom: Int }

const adjacent = [(0, -1), (0, 1), (-1, 0), (1, 0), (-1, -1), (-1, 1), (1, -1), (1, 1)]

// Returns the mismatch a step away. If that has no score, it may be as good as this one.
fn beside(score: Score, step: (Int, Int), mismatches: Map<Offset, Int>) -> Int {
  mismatches.get(Offset { x: score.offset.x + step.0, y: score.offset.y + step.1 })
    else min(score.mismatch, unrelated)
}

// A dip is deepest if its sides are straight, as they are for detail that's a pixel in size. Along
// each axis, they then meet below the offset by half the difference between its two neighbors.
pub fn among(scores: [Score]) -> List<Dip> {
  // A dip's sides end where the strips are unrelated. What's worse than that is mostly chance.
  mismatches = Map.of(scores, score => (score.offset, min(score.mismatch, unrelated)))
  scores.filter_map(score => {
    if adjacent.any(step => beside(score, step, mismatches) < score.mismatch) { return none }
    across = beside(score, (-1, 0), mismatches) - beside(score, (1, 0), mismatches)
    down = beside(score, (0, -1), mismatches) - beside(score, (0, 1), mismatches)
    Dip { offset: score.offset, bottom: score.mismatch - (across.abs() + down.abs()) / 2 }
  })
}

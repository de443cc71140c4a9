// Decides whether an overlap shows where its strips meet.
//
// Each test such as `has_rival` has a spec function, `has_no_rival`, that the claims use. Those
// spell out their own numbers, so that a slip in a constant here fails the proof.
import ./calibration { Calibration }
import ./correlation { Side }
import ./dips { Dip }
import ./geometry { Offset, Span }
import ./manifest { Distance }
import ./mosaic { Strip }
import ./scoring { Score, unrelated }
import ./spikes

// Why the search couldn't align an overlap.
pub table Flag | reason: Str {
  too_small    | "they overlap too little"
  no_match     | "their overlap has no detail that matches"
  ambiguous    | "their overlap's detail fits more than one position"
  out_of_reach | "their best match is beyond the search radius"
  spikes       | "their match depends on spikes, which may be faults of the sensor"
  narrow       | "their overlap is too narrow for the search radius"
}

pub type Join = aligned(Offset) | flagged(Flag)

// Real strips are seldom a whole number of pixels apart, so adjacent offsets may match equally
// well. Offsets at least this far apart are rivals.
const rival_distance = 2

// A correlation of 0.5.
const max_mismatch = unrelated / 2

data Ratio { over: Int, under: Int }

// One place fits far better than another if that one leaves half as much again unexplained.
const far_better = Ratio { over: 3, under: 2 }

// A mismatch grows with the square of the error. So even half a pixel out, a step to one side
// mismatches at most 9 times as much as a step to the other. This allows a third more.
const most_lopsided = Ratio { over: 12, under: 1 }

// If two steps leave half as much again unexplained, one step leaves about an eighth more. This
// asks for half of that, a sixteenth.
const least_step_cost = Ratio { over: 17, under: 16 }

fn exceeds(amount: Size, other: Size, ratio: Ratio) -> Bool {
  ratio.under * amount > ratio.over * other
}

fn distance(one: Offset, other: Offset) -> Int {
  max((one.x - other.x).abs(), (one.y - other.y).abs())
}

spec fn steps_apart(one: Score, other: Score) -> Int {
  max((one.offset.x - other.offset.x).abs(), (one.offset.y - other.offset.y).abs())
}

// Whether a score is the best, and so far ahead of its rivals that the strips can't slide to one.
spec fn has_no_rival(chosen: Score, scores: [Score], spike_gain: Int) -> Bool {
  every rival in scores {
    lead = rival.mismatch - chosen.mismatch
    lead >= 0
      and if steps_apart(rival, chosen) >= 2 {
        2 * (lead - 1) > chosen.mismatch and lead > 2 * spike_gain and every neighbor in scores {
          if steps_apart(neighbor, chosen) == 1 { 4 * lead > neighbor.mismatch - chosen.mismatch }
        }
      }
  }
}

// Whether the strips can't fit about as well between two distant pixels of the search. A dip's
// bottom is the best that it could be, so the lead over it only has to be half as much.
spec fn has_no_rival_dip(chosen: Score, scores: [Score], dips: [Dip], radius: Int) -> Bool {
  every dip in dips {
    (x, y) = (dip.offset.x, dip.offset.y)
    if max(x.abs(), y.abs()) <= radius
        and max((x - chosen.offset.x).abs(), (y - chosen.offset.y).abs()) >= 2 {
      lead = 2 * (dip.bottom - chosen.mismatch)
      2 * (lead - 1) > chosen.mismatch and every neighbor in scores {
        if steps_apart(neighbor, chosen) == 1 { 4 * lead > neighbor.mismatch - chosen.mismatch }
      }
    }
  }
}

// Whether every distant place leaves far more unexplained, and no adjacent one far less. That's of
// the places in the search, and those around the chosen one.
spec fn has_no_closer_fit(chosen: Score, scores: [Score], radius: Int) -> Bool {
  every other in scores {
    if other.basis is not :nothing
        and (max(other.offset.x.abs(), other.offset.y.abs()) <= radius
          or steps_apart(other, chosen) <= 2) {
      3 * other.unexplained_variance >= 2 * chosen.unexplained_variance
        and if steps_apart(other, chosen) >= 2 {
          2 * other.unexplained_variance > 3 * chosen.unexplained_variance
        }
    }
  }
}

// Whether a step to one side costs something like what a step to the other does, and not nothing.
spec fn has_no_hidden_edge(chosen: Score, scores: [Score]) -> Bool {
  every one in scores, other in scores {
    if steps_apart(one, chosen) == 1
        and steps_apart(other, chosen) == 1
        and one.offset.y == chosen.offset.y
        and other.offset.y == chosen.offset.y {
      other.mismatch <= 12 * one.mismatch
        and if one.offset != other.offset {
          16 * max(one.unexplained_variance, other.unexplained_variance)
            > 17 * chosen.unexplained_variance
        }
    }
  }
}

// Whether an overlap shows that its strips meet at this score's offset.
spec fn is_clear_match(
  chosen: Score,
  scores: [Score],
  dips: [Dip],
  radius: Int,
  spike_gain: Int,
) -> Bool {
  chosen.mismatch <= 500_000
    and has_no_rival(chosen, scores, spike_gain)
    and has_no_rival_dip(chosen, scores, dips, radius)
    and chosen.basis is :detail
    and has_no_closer_fit(chosen, scores, radius)
    and has_no_hidden_edge(chosen, scores)
    and chosen.offset.x.abs() <= radius
    and chosen.offset.y.abs() <= radius
    and scores.count(other => steps_apart(other, chosen) <= 2) >= 25
}

// Whether the strips were compared at every place where they may really lie.
spec fn has_no_unscored_offset(scores: [Score], radius: Int) -> Bool {
  every place: Offset {
    if place.x.abs() <= radius and place.y.abs() <= radius {
      any score in scores { score.offset == place and score.basis is not :nothing }
    }
  }
}

// How much worse than the best match every rival has to be. What's left of the best one's mismatch
// is noise, and the lead has to stand clear of that. It also has to be comparable with the cost of
// one step in the worst direction, or the strips could slide along a single straight edge.
fn required_lead(best: Score, scores: [Score]) -> Int {
  claim result > best.mismatch / 2
  claim every score in scores {
    if steps_apart(score, best) == 1 { result >= (score.mismatch - best.mismatch) / 4 }
  }

  claim result == best.mismatch / 2 + 1 or any score in scores {
    steps_apart(score, best) == 1 and result == (score.mismatch - best.mismatch) / 4
  }

  var lead = best.mismatch / 2 + 1  // Rounding alone can make a difference of 1.
  for score in scores {
    if distance(score.offset, best.offset) == 1 {
      lead = max(lead, (score.mismatch - best.mismatch) / 4)
    }
  }

  lead
}

fn has_rival(lead: Int, best: Score, scores: [Score]) -> Bool {
  scores.any(score => {
    distance(score.offset, best.offset) >= rival_distance and score.mismatch <= best.mismatch + lead
  })
}

fn has_rival_dip(lead: Int, best: Score, dips: [Dip], radius: Int) -> Bool {
  dips.any(dip => {
    distance(dip.offset, Offset {}) <= radius
      and distance(dip.offset, best.offset) >= rival_distance
      and 2 * (dip.bottom - best.mismatch) <= lead
  })
}

// A place can fit and yet have a poor correlation, if it has less detail than the best match or
// its brightness was evened out in the wrong way. What's left unexplained there still shows it.
fn has_closer_fit(best: Score, scores: [Score], radius: Int) -> Bool {
  claim result == not has_no_closer_fit(best, scores, radius)

  scores.any(score => {
    apart = distance(score.offset, best.offset)
    score.basis is not :nothing
      and (distance(score.offset, Offset {}) <= radius or apart <= rival_distance)
      and if apart >= rival_distance {
        not exceeds(score.unexplained_variance, best.unexplained_variance, far_better)
      } else {
        exceeds(best.unexplained_variance, score.unexplained_variance, far_better)
      }
  })
}

// Whether stuck positions hide the edges that should tell the best offset from those beside it.
// Then the steps to its two sides cost very different amounts, or both cost next to nothing.
fn has_hidden_edge(best: Score, scores: [Score]) -> Bool {
  claim result == not has_no_hidden_edge(best, scores)

  sides = scores.filter(
    score => score.offset.y == best.offset.y and distance(score.offset, best.offset) == 1
  )
  sides.any(one => sides.any(other => {
    worse = max(one.unexplained_variance, other.unexplained_variance)
    exceeds(other.mismatch, one.mismatch, most_lopsided)
      or (one.offset != other.offset
        and not exceeds(worse, best.unexplained_variance, least_step_cost))
  }))
}

// Whether the strips may fit somewhere else about as well as at the best offset.
fn has_other_fit(best: Score, scores: [Score], dips: [Dip], radius: Int) -> Bool {
  lead = required_lead(best, scores)
  has_rival(lead, best, scores)
    or has_rival_dip(lead, best, dips, radius)
    or has_closer_fit(best, scores, radius)
    or has_hidden_edge(best, scores)
}

// Whether the best offset has met rivals on every side.
fn is_surrounded(best: Score, scores: [Score]) -> Bool {
  nearby = scores.count(score => distance(score.offset, best.offset) <= rival_distance)
  nearby >= (2 * rival_distance + 1).pow(2)
}

// Where the strips share too few pixels, or only stuck ones, they can't be compared. But they may
// really lie just there.
fn has_unscored_offset(scores: [Score], radius: Distance) -> Bool {
  claim result == not has_no_unscored_offset(scores, radius)

  scored = Set.of(scores.filter(score => score.basis is not :nothing).map(score => score.offset))
  for x in -radius..radius + 1 {
    invariant every place: Offset {
      if -radius <= place.x < x and place.y.abs() <= radius { scored.has(place) }
    }

    for y in -radius..radius + 1 {
      invariant every place: Offset {
        if place.x == x and -radius <= place.y < y { scored.has(place) }
      }

      if not scored.has(Offset { x, y }) { return true }
    }
  }

  false
}

// An overlap with several faults is flagged for the first, since each question only means anything
// if those before it have passed: whether the strips match at all, whether they do in one place,
// whether that's inside the search and the overlap, and whether it's the painting that matches.
// `narrow` comes last, so that it's only said of a match that's otherwise clear.
//
// `spike_gain` is how much of its lead the best score may owe to faults of the sensor.
fn judge(scores: [Score], dips: [Dip], radius: Distance, spike_gain: Size) -> Join {
  // A strip only moves after a full search, and only to a clear match.
  claim if result is :aligned(_) { has_no_unscored_offset(scores, radius) }
  claim if result is :aligned(offset) {
    any chosen in scores {
      chosen.offset == offset and is_clear_match(chosen, scores, dips, radius, spike_gain)
    }
  }

  // After a full search it does move to a clear match, unless another offset ties with it.
  claim every chosen in scores {
    if is_clear_match(chosen, scores, dips, radius, spike_gain)
        and every other in scores { other == chosen or other.mismatch != chosen.mismatch } {
      result
        == if has_no_unscored_offset(scores, radius) {
          :aligned(chosen.offset)
        } else {
          :flagged(:narrow)
        }
    }
  }

  // An overlap is only called narrow if nothing else is wrong with it.
  claim if result is :flagged(:narrow) {
    not has_no_unscored_offset(scores, radius)
      and any chosen in scores { is_clear_match(chosen, scores, dips, radius, spike_gain) }
  }

  best = scores.min_by(score => score.mismatch) else return :flagged(:too_small)

  // If it's mostly whole lines that vary, flicker could make the strips fit anywhere. So that's
  // ambiguous, though no detail matches.
  is_weak = best.mismatch > max_mismatch
  if is_weak and scores.all(score => score.unexplained_share > max_mismatch) {
    return :flagged(:no_match)
  }

  // A lone column's lines can't show where it belongs. But if that column is all that the strips
  // share at an offset inside the search, the plainer reason is that they overlap too little.
  is_in_reach = distance(best.offset, Offset {}) <= radius
  is_sliver = is_in_reach and not is_surrounded(best, scores)
  rests_on_lines = best.basis is not :detail and not is_sliver
  if is_weak or rests_on_lines or has_other_fit(best, scores, dips, radius) {
    return :flagged(:ambiguous)
  }

  if not is_in_reach { return :flagged(:out_of_reach) }
  if is_sliver { return :flagged(:too_small) }

  // Most of the lead has to come from the painting.
  if has_rival(2 * spike_gain, best, scores) { return :flagged(:spikes) }
  if has_unscored_offset(scores, radius) { return :flagged(:narrow) }

  :aligned(best.offset)
}

// Returns the positions of `strip` that `join` may lay over `other`. Its planes need no others.
pub fn compared_positions(
  calibration: Calibration,
  strip: Strip,
  other: Strip,
  radius: Distance,
) -> Span {
  (width, reach) = (calibration.positions.size, radius + rival_distance)
  Span {
    from: (other.x - strip.x - reach).clamp(0, width),
    to: (other.x - strip.x + width + reach).clamp(0, width),
  }
}

pub fn join(
  calibration: Calibration,
  bands: [Int],
  first: Side,
  second: Side,
  radius: Distance,
) -> Join {
  scores = correlation.scores(calibration, bands, first, second, radius + rival_distance)
  best = scores.min_by(score => score.mismatch) else return :flagged(:too_small)
  judge(scores, dips.among(scores), radius, spikes.gain(calibration, bands, first, second, best))
}

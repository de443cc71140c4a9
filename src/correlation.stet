// Lays two strips' columns over each other at each offset near the nominal one, and tallies them
// for a score. Stuck columns are left out, and the others are brought to one brightness.
import parallel
import ./calibration { Calibration }
import ./columns { Covers, Moments, Part, Slide }
import ./geometry { Offset }
import ./lighting { Profile }
import ./mosaic { Strip }
import ./planes { Plane }
import ./products { Split }
import ./scoring { Score, Tally }
import ./sensor { Survey }

// With fewer pixels than this in common, noise could pass for a match.
const min_shared_pixels = 256

// A core takes this many sideways moves together, so that it fetches each column once for them all.
const moves_at_once = 6

// A strip at its nominal position, with a plane for each of the bands that are compared.
pub data Side { strip: Strip, planes: [Plane] }

// A side, with a survey of each plane.
data Summed { side: Side, surveys: List<Survey> }

fn Summed.of(side: Side) -> Summed {
  Summed { side, surveys: parallel.map(side.planes, plane => Survey.of(plane)) }
}

// How a position or a line that's too bright or too dark differs from the others.
type Shading = multiplied | added

// Two sound columns that lie over each other. Their gains bring both to one level.
data Pair { positions: (Int, Int), gains: (F64, F64) = (1.0, 1.0), level: F64 = 1.0 }

// The gains mostly dim the brighter column, so that the noise of a dark one isn't magnified.
fn Pair.evened(positions: (Int, Int), first_level: F64, second_level: F64) -> Pair {
  usual = ((first_level * first_level + second_level * second_level) / 2.0).sqrt()
  Pair {
    positions,
    gains: (second_level / usual, first_level / usual),
    level: first_level * second_level / usual,
  }
}

// The pairs of one band in which the same lines of the two strips meet, and their moments at each
// stop once they're evened. With no tilt, that's all of them.
data PairGroup { pairs: List<Pair> = [], evened: List<Moments> }

// Returns the sum of a group's columns in one strip, each weighted by its level. A line that's too
// bright adds to each column in that proportion.
fn PairGroup.profile(self, plane: Plane, lines: Int, pick: fn(Pair) -> (Int, F64)) -> Profile {
  norm = @pairs.sum(pair => pair.level * pair.level).sqrt()
  var sums = List.filled(lines, F32(0.0))
  for pair in @pairs {
    (position, gain) = pick(pair)
    lighting.add_column(edit sums, plane.column(position), F32(gain * pair.level / norm))
  }

  Profile.of(sums)
}

// Adds a group to the tally of each stop. At the first, the second strip starts at row `top`.
fn PairGroup.add_to(self, edit tallies: [Tally], first: Profile, second: Profile, top: Int) {
  stops = tallies.size
  var fixed = Covers { part: Part.whole(first.values) }
  var moving = Covers { part: Part.whole(second.values) }
  fixed.update(first.values, Slide { top, lines: second.values.size, step: 1, stops })
  moving.update(second.values, Slide { top: -top, lines: first.values.size, step: -1, stops })
  sums = Split.of(first.values).times(second.values, -top - (stops - 1), stops)
  for stop, edit tally in tallies {
    cover = fixed.at_stops[stop]
    if cover.count == 0 { continue }
    tally.evened.add(@evened[stop])
    tally.lines.add(
      Moments.of(cover, moving.at_stops[stop], sums[stops - 1 - stop]),
      (first.unit, second.unit),
    )
    tally.evened_samples += cover.count * @pairs.size
    tally.line_count += cover.count
  }
}

// Returns the moves of at most `reach` after which the second of two intervals meets the first.
fn moves_within(
  reach: Int,
  start: Int,
  size: Int,
  second_start: Int,
  second_size: Int,
) -> List<Int> {
  least = max(-reach, start - second_start - second_size + 1)
  most = min(reach, start + size - second_start - 1)
  List.filled_by(max(most - least + 1, 0), i => least + i)
}

// Two strips, and the bands that they're compared in.
data Comparison { calibration: read Calibration, bands: [Int], first: Summed, second: Summed }

// Returns a tally for each move of the second strip right by one of `acrosses`, and down by one of
// `downs`, which are consecutive.
fn Comparison.tallies(self, shading: Shading, acrosses: [Int], downs: [Int]) -> List<List<Tally>> {
  (first, second) = (@first.side, @second.side)
  var tallies = acrosses.map(_ => downs.map(_ => Tally {}))
  for plane in 0..@bands.size {
    for index, groups in @add_pairs(edit tallies, plane, shading, acrosses, downs) {
      for top, group in groups {
        if group.pairs.size == 1 { continue }
        group.add_to(
          edit tallies[index],
          group.profile(
            first.planes[plane],
            first.strip.lines,
            pair => (pair.positions.0, pair.gains.0),
          ),
          group.profile(
            second.planes[plane],
            second.strip.lines,
            pair => (pair.positions.1, pair.gains.1),
          ),
          top,
        )
      }
    }
  }

  tallies
}

// Tallies one plane's pairs as they were measured. Returns their groups for each of `acrosses`, by
// the row of the first strip at which the second starts, at the first stop.
fn Comparison.add_pairs(
  self,
  edit tallies: [List<Tally>],
  plane: Int,
  shading: Shading,
  acrosses: [Int],
  downs: [Int],
) -> List<Map<Int, PairGroup>> {
  (band, stops) = (@bands[plane], downs.size)
  nominal_stop = (-downs[0]).clamp(0, stops - 1)
  fixed_plane = @first.side.planes[plane]
  moving_plane = @second.side.planes[plane]
  (fixed_survey, moving_survey) = (@first.surveys[plane], @second.surveys[plane])
  var groups = acrosses.map(_ => Map<Int, PairGroup>())
  var moving_covers = moving_survey.wholes.map(part => Covers { part })
  left = @first.side.strip.x + fixed_plane.first_position - @calibration.bands[band].position_shift
  for column, fixed_column in fixed_plane.columns {
    fixed = @first.side.strip.track(@calibration, left + column, band) else continue
    split = Split.of(fixed_column)
    var fixed_covers = Covers { part: fixed_survey.wholes[column] }
    for index, across in acrosses {
      moving = @second.side.strip.track(@calibration, left + column - across, band) else continue
      moving_column = moving_plane.column(moving.position)
      partner = moving.position - moving_plane.first_position
      edit covers = moving_covers[partner]
      top = moving.top + downs[0] - fixed.top
      fixed_covers.update(fixed_column, Slide { top, lines: moving_column.size, step: 1, stops })
      for stop, edit tally in tallies[index] { tally.samples += fixed_covers.at_stops[stop].count }

      if fixed_survey.is_stuck[column] or moving_survey.is_stuck[partner] { continue }

      covers.update(moving_column, Slide { top: -top, lines: fixed_column.size, step: -1, stops })
      positions = (fixed.position, moving.position)
      pair = match shading {
        :added => Pair { positions }
        :multiplied => Pair.evened(
          positions,
          fixed_covers.level(nominal_stop, fixed_survey.wholes[column]),
          covers.level(nominal_stop, moving_survey.wholes[partner]),
        )
      }

      edit group = groups[index].get_or_insert_by(top, () => PairGroup {
        evened: List.filled(stops, Moments {}),
      })

      group.pairs.push(pair)

      // The lower the second strip is moved, the earlier its rows that meet the first's.
      sums = split.times(moving_column, -top - (stops - 1), stops)
      for stop, edit tally in tallies[index] {
        cover = fixed_covers.at_stops[stop]
        if cover.count == 0 { continue }
        moments = Moments.of(cover, covers.at_stops[stop], sums[stops - 1 - stop])
        tally.sound_samples += cover.count
        tally.measured.add(moments)
        group.evened[stop].add(moments, pair.gains)
      }
    }
  }

  groups
}

// A lamp or a dim element multiplies the light. But stray light or a dark current adds to it, and
// would then leave false detail. That's taken to be so if it explains half of what's left.
fn Comparison.shading(self) -> Shading {
  left = parallel.map([Shading.multiplied, Shading.added], shading => {
    detail = @tallies(shading, [0], [0])[0][0].detail()
    detail.first + detail.second
  })

  if left[1] < left[0] / 2.0 { :added } else { :multiplied }
}

// Scores each offset of up to `reach` pixels either way at which the strips share enough pixels.
pub fn scores(
  calibration: Calibration,
  bands: [Int],
  first: Side,
  second: Side,
  reach: Int,
) -> List<Score> {
  width = calibration.positions.size
  moves = moves_within(reach, first.strip.x, width, second.strip.x, width)
  downs = moves_within(reach, first.strip.y, first.strip.lines, second.strip.y, second.strip.lines)
  if downs.is_empty() { return [] }

  comparison = Comparison { calibration, bands, first: Summed.of(first), second: Summed.of(second) }
  shading = comparison.shading()
  parallel
    .map(moves.chunks(moves_at_once).list(), acrosses => {
      var found = List<Score>()
      for index, tallies in comparison.tallies(shading, acrosses, downs) {
        for stop, tally in tallies {
          if tally.samples < min_shared_pixels * bands.size { continue }
          found.push(tally.score(Offset { x: acrosses[index], y: downs[stop] }))
        }
      }

      found
    })
    .flat_map(found => found)
}

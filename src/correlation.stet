// Lays two strips' columns over each other at each offset near the nominal one, and tallies them
// for a score. Stuck columns are left out, and the others are brought to one brightness.
import parallel
import ./calibration { Calibration }
import ./columns { Column, Meeting, Moments }
import ./geometry { Offset }
import ./lighting { Pair, Shading }
import ./mosaic { Strip }
import ./planes { Plane }
import ./products { Split }
import ./scoring { Score, Tally }
import ./sensor { Survey }

// With fewer pixels than this in common, noise could pass for a match.
const min_shared_pixels = 256

// A core takes this many sideways moves together, so that it fetches each column once for them all.
const moves_at_once = 6

// A strip at its nominal position, with a plane for each of the bands that are compared.
pub data Side { strip: Strip, planes: [Plane] }

// Returns the moves of at most `reach` after which the second of two intervals meets the first.
fn moves_within(
  reach: Int,
  start: Int,
  size: Int,
  second_start: Int,
  second_size: Int,
) -> List<Int> {
  least = max(-reach, start - second_start - second_size + 1)
  most = min(reach, start + size - second_start - 1)
  List.filled_by(max(most - least + 1, 0), i => least + i)
}

// The pairs of one band in which the same lines of the two strips meet, and their moments at each
// stop once they're evened. With no tilt, that's all of them.
data PairGroup { pairs: List<Pair> = [], evened: List<Moments> }

// Keeps the tallies of one sideways move, with one for each stop of the second strip's way down.
// `groups` has the current band's pairs, by their top: the row of the first strip at which the
// second starts, at the first stop.
type Counter { across: Int, tallies: List<Tally>, groups: Map<Int, PairGroup> = Map() }

// If either of two columns is stuck, their samples still count as shared, but for nothing else.
fn Counter.add_stuck(edit self, top: Int, first_lines: Int, second_lines: Int) {
  for stop, edit tally in @tallies {
    tally.stuck_samples += columns.covered_rows(first_lines, top + stop, second_lines).size()
  }
}

// Tallies two sound columns as they were measured, and keeps them in their group.
fn Counter.add_pair(edit self, top: Int, pair: Pair, meeting: Meeting) {
  stops = @tallies.size
  edit group =
    @groups.get_or_insert_by(top, () => PairGroup { evened: List.filled(stops, Moments {}) })
  group.pairs.push(pair)
  for stop, edit tally in @tallies {
    rows = meeting.shared_rows(stop)
    if rows == 0 { continue }
    moments = meeting.moments(stop)
    tally.sound_samples += rows
    tally.measured.add(moments)
    group.evened[stop].add(moments, pair.gains)
  }
}

// Tallies each group as evened, along with its lines' brightness, which takes all of its pairs to
// work out. In a lone pair, that would leave no detail.
fn Counter.finish_band(edit self, first: Plane, second: Plane) {
  for top, group in replace(edit @groups, Map()) {
    if group.pairs.size == 1 { continue }
    (one, other) = lighting.profiles(group.pairs, first, second)
    var fixed = Column.of(one.values), moving = Column.of(other.values)
    columns.meet(edit fixed, Split.of(one.values), edit moving, top, @tallies.size, lines => {
      for stop, edit tally in @tallies {
        rows = lines.shared_rows(stop)
        if rows == 0 { continue }
        tally.evened.add(group.evened[stop])
        tally.lines.add(lines.moments(stop), (one.unit, other.unit))
        tally.evened_samples += rows * group.pairs.size
        tally.line_count += rows
      }
    })
  }
}

// Two strips, the bands that they're compared in, and a survey of each of their planes.
data Comparison {
  calibration: read Calibration,
  bands: [Int],
  first: Side,
  second: Side,
  first_surveys: List<Survey>,
  second_surveys: List<Survey>,
}

fn Comparison.of(calibration: Calibration, bands: [Int], first: Side, second: Side) -> Comparison {
  first_surveys = parallel.map(first.planes, plane => Survey.of(plane))
  second_surveys = parallel.map(second.planes, plane => Survey.of(plane))
  Comparison { calibration, bands, first, second, first_surveys, second_surveys }
}

// Returns a tally for each move of the second strip right by one of `acrosses`, and down by one of
// `downs`, which are consecutive.
fn Comparison.tallies(self, shading: Shading, acrosses: [Int], downs: [Int]) -> List<List<Tally>> {
  var counters = acrosses.map(across => Counter { across, tallies: downs.map(_ => Tally {}) })
  for plane in 0..@bands.size {
    @pair_columns(plane, shading, downs, edit counters)
    for edit counter in counters {
      counter.finish_band(@first.planes[plane], @second.planes[plane])
    }
  }

  counters.map(counter => counter.tallies)
}

// Gives each counter every pair of one plane's columns that its move lays over each other.
fn Comparison.pair_columns(
  self,
  plane: Int,
  shading: Shading,
  downs: [Int],
  edit counters: [Counter],
) {
  (band, stops) = (@bands[plane], downs.size)
  nominal_stop = (-downs[0]).clamp(0, stops - 1)
  (fixed_plane, fixed_survey) = (@first.planes[plane], @first_surveys[plane])
  (moving_plane, moving_survey) = (@second.planes[plane], @second_surveys[plane])
  var moving_columns = List.filled_by(moving_plane.columns.size, column => {
    Column.new(moving_plane.columns[column], moving_survey.wholes[column])
  })

  left = @first.strip.x + fixed_plane.first_position - @calibration.bands[band].position_shift
  for column, values in fixed_plane.columns {
    fixed = @first.strip.track(@calibration, left + column, band) else continue
    split = Split.of(values)
    var fixed_column = Column.new(values, fixed_survey.wholes[column])
    for edit counter in counters {
      moving = @second.strip.track(@calibration, left + column - counter.across, band) else continue
      partner = moving.position - moving_plane.first_position
      top = moving.top + downs[0] - fixed.top
      if fixed_survey.is_stuck[column] or moving_survey.is_stuck[partner] {
        counter.add_stuck(top, @first.strip.lines, @second.strip.lines)
        continue
      }

      positions = (fixed.position, moving.position)
      columns.meet(edit fixed_column, split, edit moving_columns[partner], top, stops, meeting => {
        pair = Pair.evened(positions, meeting.levels(nominal_stop), shading)
        counter.add_pair(top, pair, meeting)
      })
    }
  }
}

// A lamp or a dim element multiplies the light. But stray light or a dark current adds to it, and
// would then leave false detail. That's taken to be so if it explains half of what's left.
fn Comparison.shading(self) -> Shading {
  left = parallel.map([Shading.multiplied, Shading.added], shading => {
    detail = @tallies(shading, [0], [0])[0][0].detail()
    detail.first + detail.second
  })

  if left[1] < left[0] / 2.0 { :added } else { :multiplied }
}

// Scores each offset of up to `reach` pixels either way at which the strips share enough pixels.
pub fn scores(
  calibration: Calibration,
  bands: [Int],
  first: Side,
  second: Side,
  reach: Int,
) -> List<Score> {
  width = calibration.positions.size
  moves = moves_within(reach, first.strip.x, width, second.strip.x, width)
  downs = moves_within(reach, first.strip.y, first.strip.lines, second.strip.y, second.strip.lines)
  if downs.is_empty() { return [] }

  comparison = Comparison.of(calibration, bands, first, second)
  shading = comparison.shading()
  parallel
    .map(moves.chunks(moves_at_once).list(), acrosses => {
      var found = List<Score>()
      for index, tallies in comparison.tallies(shading, acrosses, downs) {
        for stop, tally in tallies {
          if tally.sound_samples + tally.stuck_samples < min_shared_pixels * bands.size { continue }
          found.push(tally.score(Offset { x: acrosses[index], y: downs[stop] }))
        }
      }

      found
    })
    .flat_map(found => found)
}

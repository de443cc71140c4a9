// Measures how much of a match could be due to faults of the sensor.
//
// A few wild samples can outweigh all the others in a correlation. An offset then wins by laying
// two of them over each other, or by leaving them just outside the overlap.
import math
import parallel
import ./calibration { Calibration }
import ./columns { Part }
import ./correlation { Side }
import ./geometry { Span }
import ./mosaic { Strip, Track }
import ./planes { Plane }
import ./scoring { Score, unrelated }
import ./sensor { Survey }

// How far a value is above or below both of the `near` ones, or both of the `far` ones.
inline fn height(value: i32, near: (i32, i32), far: (i32, i32)) -> i32 {
  ceiling = min(max(near.0, near.1), max(far.0, far.1))
  floor = max(min(near.0, near.1), min(far.0, far.1))
  max(value - ceiling, 0) - max(floor - value, 0)
}

// The values that are up to `distance` rows either way. At an end, the inner one stands for both.
fn neighbors(column: [u16], row: Int, distance: Int) -> (i32, i32) {
  last = column.size - 1
  (above, below) = (i32(column[max(row - distance, 0)]), i32(column[min(row + distance, last)]))
  (if row == 0 { below } else { above }, if row == last { above } else { below })
}

// Returns each row's spike, which is 0 on a slope or an edge. It looks both one and two rows away,
// so that one fault can't hide another.
simd fn in_column(column: [u16]) -> List<i32> {
  var found = List.filled(column.size, i32(0))
  if column.size > 4 {
    for row in 2..column.size - 2 {
      near = (i32(column[row - 1]), i32(column[row + 1]))
      found[row] = height(column[row], near, (i32(column[row - 2]), i32(column[row + 2])))
    }
  }

  for end in 0..min(2, column.size) {
    for row in [end, column.size - 1 - end] {
      found[row] = height(column[row], neighbors(column, row, 1), neighbors(column, row, 2))
    }
  }

  found
}

inline fn median(a: F32, b: F32, c: F32) -> F32 { max(min(a, b), min(max(a, b), c)) }

simd fn medians(a: [F32], b: [F32], c: [F32]) -> List<F32> {
  require a.size == b.size, a.size == c.size

  List.filled_by(a.size, row => median(a[row], b[row], c[row]))
}

// A strip's plane and its survey. The scores take no notice of a whole line that stands out, so
// `flicker` has each line's own spike, as a share of a column's level.
data Sheet { strip: Strip, plane: read Plane, survey: Survey, flicker: List<F32> }

fn Sheet.of(strip: Strip, plane: Plane) -> Sheet {
  survey = Survey.of(plane)
  sound = List
    .filled_by(plane.columns.size, column => column)
    .filter(column => not survey.is_stuck[column])
  if sound.is_empty() { return Sheet { strip, plane, survey, flicker: [] } }

  // Nine columns across the plane are enough to tell a line's spike from a few samples'.
  tried = List.filled_by(9, k => {
    column = sound[(2 * k + 1) * sound.size / 18]
    level = F32(survey.wholes[column].level())
    in_column(plane.columns[column]).map(spike => F32(spike) / level)
  })

  thirds = [0, 1, 2].map(k => medians(tried[k], tried[k + 3], tried[k + 6]))
  Sheet { strip, plane, survey, flicker: medians(thirds[0], thirds[1], thirds[2]) }
}

// Returns none if the column at x has no measurements, or is stuck.
fn Sheet.track(self, calibration: Calibration, x: Int, band: Int) -> Track? {
  track = try @strip.track(calibration, x, band)
  if @survey.is_stuck.get(track.position - @plane.first_position) == true { none } else { track }
}

// Returns the spikes of a sound position, apart from those of whole lines.
simd fn Sheet.spikes(self, position: Int) -> List<i32> {
  require not @survey.is_stuck[position - @plane.first_position]

  level = F32(@survey.wholes[position - @plane.first_position].level())
  var found = in_column(@plane.column(position))
  flicker = @flicker[..found.size]
  for row, edit spike in found {
    spike = spike -% i32((level * flicker[row]).to_int_clamped(-65_535, 65_535))
  }

  found
}

// Two strips in one band, at the offset that's in question.
data SheetPair { calibration: read Calibration, band: Int, own: read Sheet, other: read Sheet }

// Returns the x and the track of each of its own strip's columns that has one.
fn SheetPair.tracks(self) -> List<(Int, Track)> {
  plane = @own.plane
  left = @own.strip.x + plane.first_position - @calibration.bands[@band].position_shift
  List
    .filled_by(plane.columns.size, column => left + column)
    .filter_map(x => @own.track(@calibration, x, @band).map(track => (x, track)))
}

// Returns the rows of a track that are level with the other strip's column at x.
fn SheetPair.rows_beside(self, track: Track, x: Int, margin: Int = 0) -> Span {
  other = @other.track(@calibration, x, @band) else return Span { from: 0, to: 0 }
  Span {
    from: (other.top - margin - track.top).clamp(0, @own.strip.lines),
    to: (other.bottom + margin - track.top).clamp(0, @own.strip.lines),
  }
}

// Returns, for each row of its own strip, the sum of its spikes' products with the other's.
fn SheetPair.meetings(self) -> List<Int> {
  var sums = List.filled(@own.strip.lines, 0)
  for (x, track) in @tracks() {
    other = @other.track(@calibration, x, @band) else continue
    own_spikes = @own.spikes(track.position)
    other_spikes = @other.spikes(other.position)
    rows = @rows_beside(track, x)
    for row in rows.from..rows.to {
      sums[row] += Int(own_spikes[row]) * other_spikes[row + track.top - other.top]
    }
  }

  sums
}

// The sum of the squares of `count` rows' spikes.
data Squares { count: Int = 0, sum: F64 = 0.0 }

fn Squares.add(edit self, spikes: [i32]) {
  @count += spikes.size
  @sum += F64(spikes.sum(spike => Int(spike) * spike))
}

// The sum of each row's spikes, over a group of columns in which the same lines of the two strips
// meet.
data LineSpikes { rows: Span, columns: Int = 0, sums: List<F32> }

simd fn LineSpikes.add(edit self, spikes: [i32]) {
  @columns += 1
  inside = spikes[@rows.from..@rows.to]
  edit sums = @sums[@rows.from..@rows.to]
  for row, edit sum in sums { sum += F32(inside[row]) }
}

// The painting's grain seldom makes one line lose more than this many times the average.
const grain_range = 12.0

// Returns the most that one line's spikes lose by being taken about each group's mean, beyond what
// grain would. The tilt can leave a column in a group of its own, and then that's all of its spike.
fn most_hidden(groups: Map<Int, LineSpikes>, lines: Int) -> F64 {
  var hidden = List.filled(lines, F32(0.0)), shared_rows = 1
  for _, group in groups {
    (sums, weight) = (group.sums[..hidden.size], 1.0 / F32(group.columns))
    for row, edit lost in hidden { lost += weight * sums[row] * sums[row] }
    shared_rows = max(shared_rows, group.rows.size())
  }

  most = F64(hidden.max_by(lost => lost) else panic("a strip has a line"))
  max(most - grain_range * F64(math.sum(hidden)) / F64(shared_rows), 0.0)
}

// A strip's variance within the overlap, and what would be added by spikes that the score misses:
// those one pixel outside it, or those that pass for a line's brightness. The painting's own grain
// is spiky too, so the rim's leave out as much as is usual within.
data Variance { inside: F64, dodged: F64 }

fn SheetPair.variance(self) -> Variance {
  var sum = 0.0, within = Squares {}, rim = Squares {}, groups = Map<Int, LineSpikes>()
  for (x, track) in @tracks() {
    inside = @rows_beside(track, x)
    var near = inside
    for beside in x - 1..=x + 1 { near = near.joined(@rows_beside(track, beside, margin: 1)) }

    column = @own.plane.column(track.position)
    spikes = @own.spikes(track.position)
    if inside.size() == 0 {
      rim.add(spikes[near.from..near.to])
    } else {
      sum += Part.whole(column[inside.from..inside.to]).variance()
      within.add(spikes[inside.from..inside.to])
      rim.add(spikes[near.from..inside.from])
      rim.add(spikes[inside.to..near.to])
      other = @other.track(@calibration, x, @band) else panic("it has rows beside this column")
      groups
        .get_or_insert_by(other.top - track.top, () => LineSpikes {
          rows: inside,
          sums: List.filled(spikes.size, 0.0),
        })
        .add(spikes)
    }
  }

  usual = if within.count == 0 { 0.0 } else { within.sum / F64(within.count) }
  on_rim = max(rim.sum - usual * F64(rim.count), 0.0)
  Variance { inside: sum, dodged: on_rim + most_hidden(groups, @own.strip.lines) }
}

// Adds up the bands'. Only the detail counts inside, which is `share` millionths of the variance.
fn total(parts: [Variance], share: Size) -> Variance {
  Variance {
    inside: parts.sum(part => part.inside) * F64(share) / F64(unrelated),
    dodged: parts.sum(part => part.dodged),
  }
}

// Returns how much of a score's lead, as a mismatch, it may owe to faults: those in any one line,
// or any number on the overlap's rim.
pub fn gain(
  calibration: Calibration,
  bands: [Int],
  first: Side,
  second: Side,
  score: Score,
) -> Size {
  offset = score.offset
  strip = Strip { ..second.strip, x: second.strip.x + offset.x, y: second.strip.y + offset.y }
  measured = parallel.map(List.filled_by(bands.size, plane => plane), plane => {
    (own, other) =
      (Sheet.of(first.strip, first.planes[plane]), Sheet.of(strip, second.planes[plane]))
    pair = SheetPair { calibration, band: bands[plane], own, other }
    (pair.variance(), SheetPair { ..pair, own: other, other: own }.variance(), pair.meetings())
  })

  one = total(measured.map(band => band.0), score.detail_shares.0)
  two = total(measured.map(band => band.1), score.detail_shares.1)
  if one.inside == 0.0 or two.inside == 0.0 { return 0 }  // A blank has no lead.

  var meetings = List.filled(first.strip.lines, 0)
  for (_, _, sums) in measured {
    for row, sum in sums { meetings[row] += sum }
  }

  by_meeting =
    F64(meetings.max() else panic("a strip has a line")) / (one.inside * two.inside).sqrt()
  by_dodging = one.dodged / one.inside + two.dodged / two.inside

  // No two mismatches differ by more than this.
  (max(by_meeting, by_dodging) * F64(unrelated)).round().to_int_clamped(0, 2 * unrelated)
}

// Measures how much of a match could be due to faults of the sensor.
//
// A few wild samples can outweigh all the others in a correlation. An offset then wins by laying
// two of them over each other, or by leaving them just outside the overlap.
import parallel
import ./calibration { Calibration }
import ./correlation { Offset, Side, unrelated }
import ./lines { Span }
import ./mosaic { Strip, Track }

// How far a value is above or below both of the `near` ones, or both of the `far` ones.
inline fn height(value: i32, near: (i32, i32), far: (i32, i32)) -> i32 {
  ceiling = min(max(near.0, near.1), max(far.0, far.1))
  floor = max(min(near.0, near.1), min(far.0, far.1))
  max(value - ceiling, 0) - max(floor - value, 0)
}

// The values that are up to `distance` rows either way. At an end, the inner one stands for both.
fn neighbors(column: [u16], row: Int, distance: Int) -> (i32, i32) {
  last = column.size - 1
  (above, below) = (i32(column[max(row - distance, 0)]), i32(column[min(row + distance, last)]))
  (if row == 0 { below } else { above }, if row == last { above } else { below })
}

// Returns each row's spike, which is 0 on a slope or an edge. It looks both one and two rows away,
// so that one fault can't hide another.
simd fn in_column(column: [u16]) -> List<i32> {
  var found = List.filled(column.size, i32(0))
  if column.size > 4 {
    for row in 2..column.size - 2 {
      near = (i32(column[row - 1]), i32(column[row + 1]))
      found[row] = height(column[row], near, (i32(column[row - 2]), i32(column[row + 2])))
    }
  }

  for end in 0..min(2, column.size) {
    for row in [end, column.size - 1 - end] {
      found[row] = height(column[row], neighbors(column, row, 1), neighbors(column, row, 2))
    }
  }

  found
}

// Two strips in one band, at the offset that's in question.
data Overlap { calibration: read Calibration, plane: Int, band: Int, own: Side, other: Side }

// Returns the x and the track of each of its own strip's columns that has measurements.
fn Overlap.tracks(self) -> List<(Int, Track)> {
  plane = @own.planes[@plane]
  left = @own.strip.x + plane.first_position - @calibration.bands[@band].position_shift
  List
    .filled_by(plane.columns.size, column => left + column)
    .filter_map(x => @own.strip.track(@calibration, x, @band).map(track => (x, track)))
}

// Returns the rows of a track that are level with the other strip's column at x.
fn Overlap.rows_beside(self, track: Track, x: Int, margin: Int = 0) -> Span {
  other = @other.strip.track(@calibration, x, @band) else return Span { from: 0, to: 0 }
  Span {
    from: (other.top - margin - track.top).clamp(0, @own.strip.lines),
    to: (other.bottom + margin - track.top).clamp(0, @own.strip.lines),
  }
}

// Returns, for each row of its own strip, the sum of its spikes' products with the other's.
fn Overlap.meetings(self) -> List<Int> {
  var sums = List.filled(@own.strip.lines, 0)
  for (x, track) in @tracks() {
    other = @other.strip.track(@calibration, x, @band) else continue
    own_spikes = in_column(@own.planes[@plane].column(track.position))
    other_spikes = in_column(@other.planes[@plane].column(other.position))
    rows = @rows_beside(track, x)
    for row in rows.from..rows.to {
      sums[row] += Int(own_spikes[row]) * other_spikes[row + track.top - other.top]
    }
  }

  sums
}

// The sum of the squares of `count` rows' spikes.
data Squares { count: Int = 0, sum: F64 = 0.0 }

fn Squares.add(edit self, spikes: [i32]) {
  @count += spikes.size
  @sum += F64(spikes.sum(spike => Int(spike) * spike))
}

// A strip's variance within the overlap, and what spikes one pixel outside it would add. The
// painting's own grain is spiky too, so `rim` leaves out as much as is usual within.
data Variance { inside: F64, rim: F64 }

fn Overlap.variance(self) -> Variance {
  var total = 0.0, within = Squares {}, rim = Squares {}
  for (x, track) in @tracks() {
    inside = @rows_beside(track, x)
    var near = inside
    for beside in x - 1..=x + 1 { near = near.joined(@rows_beside(track, beside, margin: 1)) }

    column = @own.planes[@plane].column(track.position)
    spikes = in_column(column)
    if inside.size() == 0 {
      rim.add(spikes[near.from..near.to])
    } else {
      total += correlation.variance(column[inside.from..inside.to])
      within.add(spikes[inside.from..inside.to])
      rim.add(spikes[near.from..inside.from])
      rim.add(spikes[inside.to..near.to])
    }
  }

  usual = if within.count == 0 { 0.0 } else { within.sum / F64(within.count) }
  Variance { inside: total, rim: max(rim.sum - usual * F64(rim.count), 0.0) }
}

fn variance_in(overlaps: [Overlap]) -> Variance {
  parts = parallel.map(overlaps, overlap => overlap.variance())
  Variance { inside: parts.sum(part => part.inside), rim: parts.sum(part => part.rim) }
}

// Returns how much of an offset's lead, as a mismatch, it may owe to faults: those in any one line,
// or any number on the overlap's rim.
pub fn gain(
  calibration: Calibration,
  bands: [Int],
  first: Side,
  second: Side,
  offset: Offset,
) -> Size {
  strip = Strip { ..second.strip, x: second.strip.x + offset.x, y: second.strip.y + offset.y }
  moved = Side { ..second, strip }
  overlaps = List.filled_by(bands.size, plane => {
    Overlap { calibration, plane, band: bands[plane], own: first, other: moved }
  })

  one = variance_in(overlaps)
  other = variance_in(overlaps.map(overlap => Overlap { ..overlap, own: moved, other: first }))
  if one.inside == 0.0 or other.inside == 0.0 { return 0 }  // A blank has no lead.

  var meetings = List.filled(first.strip.lines, 0)
  for sums in parallel.map(overlaps, overlap => overlap.meetings()) {
    for row, sum in sums { meetings[row] += sum }
  }

  by_meeting =
    F64(meetings.max() else panic("a strip has a line")) / (one.inside * other.inside).sqrt()
  by_dodging = one.rim / one.inside + other.rim / other.inside

  // No two mismatches differ by more than this.
  (max(by_meeting, by_dodging) * F64(unrelated)).round().to_int_clamped(0, 2 * unrelated)
}

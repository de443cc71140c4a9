// Finds the positions of a strip that don't respond to the painting.
import ./columns { Part }
import ./planes { Plane }

// A column is flat if it has less than this share of the variance of the plane's median one.
const flat_share = 1.0 / 400.0

// This many flat columns side by side may be bare paint.
const min_bare_columns = 4

// The sums over each whole column of a plane, and whether it's stuck, and so says nothing about
// where it lies.
pub type Survey { pub readonly wholes: List<Part>, pub readonly is_stuck: List<Bool> }

pub fn Survey.of(plane: Plane) -> Survey {
  wholes = plane.columns.map(column => Part.whole(column))
  Survey { wholes, is_stuck: stuck_columns(plane, wholes.map(whole => whole.variance())) }
}

fn stuck_columns(plane: Plane, variances: [F64]) -> List<Bool> {
  require variances.size == plane.columns.size

  usual = variances.sorted_by(variance => variance).get(variances.size / 2) else return []
  var stuck = List<Bool>()
  for run in variances.chunks_by(variance => variance <= flat_share * usual) {
    (from, to) = (stuck.size, stuck.size + run.size)
    if run[0] > flat_share * usual or run.size < min_bare_columns {
      stuck.grow_by(run.size, run[0] <= flat_share * usual)
      continue
    }

    bare = bare_paint(plane, from, to)
    for column in from..to {
      stuck.push(variances[column] == 0.0 and plane.columns[column][0] != bare)
    }
  }

  stuck
}

// Without noise, bare paint is as constant as a stuck position. It's known by a value that several
// of the flat columns from..to have, and that goes on in a column beside them.
fn bare_paint(plane: Plane, from: Int, to: Int) -> u16? {
  var counts = Map<u16, Int>()
  for column in plane.columns[from..to] { counts.increment(column[0]) }
  entries = counts.entry_list()
  commonest = entries.max_by(entry => entry.value) else panic("there are flat columns")
  goes_on = [from - 1, to].any(side => plane.columns.get(side)?.has(commonest.key) == true)
  if commonest.value >= min_bare_columns and goes_on { commonest.key } else { none }
}

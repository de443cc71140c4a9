// Turns the sums over an overlap, at one offset, into a score of how well its strips match there.
//
// The score is a correlation, so a change of exposure between strips doesn't affect it. It's that
// of the detail, which is what's left once each column and each line is taken about its own mean.
// A column comes from one sensor element, and a line from one moment of a lamp that may flicker, so
// neither's brightness is sure to be the painting's.
import ./columns { Moments }
import ./geometry { Offset }

// The mismatch of unrelated pictures. That of identical ones is 0.
pub const unrelated = 1_000_000

// Faults seldom do just what's allowed for, so some of what's taken out of the lines leaks into the
// detail. This share of it is counted as noise, so that a leak can't pass for a match.
const leak = 0.001

// Nor can the pattern that rounding leaves in a smooth slope. This is twice its variance.
const rounding = 1.0 / 6.0

// What there is to compare at an offset. A lone column has no detail apart from its `lines`, so its
// mismatch is that of the samples as measured. That can show that the strips may lie there, but not
// that they do. If every shared column is stuck, there's `nothing`.
pub type Basis = detail | lines | nothing

// All its numbers are in millionths.
pub data Score {
  offset: Offset,
  basis: Basis,

  // One minus the correlation of the strips' detail. The offsets are ranked by this.
  mismatch: Size,

  // How much of each strip's variance is detail.
  detail_shares: (Size, Size),

  // How much of the strips' variance this offset fails to explain, whether they're evened out or
  // taken as measured, whichever suits them better. It's small if they differ only in whole lines.
  unexplained_share: Size,

  // The same amount for each sample, in a sample's unit squared. So it's small wherever the strips
  // fit, even if they have nothing there to match.
  unexplained_variance: Size,
}

// Sums over all the pairs of columns that one offset lays over each other.
pub data Tally {
  stuck_samples: Int = 0,

  // These leave out stuck columns.
  sound_samples: Int = 0,
  measured: Moments = Moments {},

  // The rest also leave out a pair whose lines meet in no other, since it has no detail.
  evened: Moments = Moments {},
  lines: Moments = Moments {},  // The part of `evened` that's in the brightness of whole lines.
  evened_samples: Int = 0,
  line_count: Int = 0,
}

pub fn Tally.score(self, offset: Offset) -> Score {
  if @evened.first == 0.0 or @evened.second == 0.0 { return @score_as_measured(offset) }

  detail = @detail()
  mismatch = @mismatch_of(detail)
  unexplained_share = min(@unexplained_once_evened(detail, mismatch), @measured_mismatch())
  Score {
    offset,
    basis: :detail,
    mismatch: millionths(mismatch),
    detail_shares: @detail_shares(detail),
    unexplained_share,
    unexplained_variance: @variance_in(unexplained_share),
  }
}

// With no detail to go by, all of the variance has to stand for it.
fn Tally.score_as_measured(self, offset: Offset) -> Score {
  mismatch = @measured_mismatch()
  Score {
    offset,
    basis: if @sound_samples == 0 { :nothing } else { :lines },
    mismatch,
    detail_shares: (unrelated, unrelated),
    unexplained_share: mismatch,
    unexplained_variance: @variance_in(mismatch),
  }
}

// The mismatch with no allowance for uneven brightness.
pub fn Tally.measured_mismatch(self) -> Size {
  spread = (@measured.first * @measured.second).sqrt()
  if spread == 0.0 { return unrelated }
  ((1.0 - @measured.covariance / spread) * F64(unrelated)).round().to_int(0, 2 * unrelated)
    else panic("a correlation is between -1 and 1")
}

// Rounding the profiles can take a variance that should be 0 just below it.
pub fn Tally.detail(self) -> Moments {
  Moments {
    covariance: @evened.covariance - @lines.covariance,
    first: max(@evened.first - @lines.first, 0.0),
    second: max(@evened.second - @lines.second, 0.0),
  }
}

fn Tally.mismatch_of(self, detail: Moments) -> F64 {
  noise = leak * (@lines.first + @lines.second) / 2.0 + rounding * F64(@evened_samples)
  spread = ((detail.first + noise) * (detail.second + noise)).sqrt()
  1.0 - (detail.covariance / spread).clamp(-1.0, 1.0)  // The profiles were rounded.
}

// How many samples' worth of variance the detail holds. Each line's mean takes one away, even of
// pure noise. So the detail is scaled up before it's compared with the variance of more samples.
fn Tally.detail_samples(self) -> F64 { F64(@evened_samples - @line_count) }

fn Tally.detail_shares(self, detail: Moments) -> (Size, Size) {
  to_all_samples = F64(@sound_samples) / @detail_samples()
  (
    millionths(to_all_samples * detail.first / @measured.first),
    millionths(to_all_samples * detail.second / @measured.second),
  )
}

// Whole lines count as explained, so only the detail can mismatch. This weighs its mismatch by how
// much of the variance it is, in the strip that has more of it.
fn Tally.unexplained_once_evened(self, detail: Moments, mismatch: F64) -> Size {
  weight = max(detail.first / @evened.first, detail.second / @evened.second)
  millionths(mismatch * weight * F64(@evened_samples) / @detail_samples())
}

// Returns a share of the average sample's variance. The share was rounded, so it may be 1 more.
fn Tally.variance_in(self, share: Size) -> Size {
  if @sound_samples == 0 { return 0 }
  usual = (@measured.first + @measured.second) / F64(2 * @sound_samples)
  (F64(share + 1) * usual).round().to_int(0, Size.largest()) else panic("a sample has 16 bits")
}

fn millionths(fraction: F64) -> Size {
  (fraction * F64(unrelated)).round().to_int(0, Size.largest()) else panic("it's a small fraction")
}

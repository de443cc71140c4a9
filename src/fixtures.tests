// Made-up instruments and scans, which the tests of several modules share.
import random
import ./calibration { Band, Calibration, Position }
import ./mosaic { Mosaic, Strip }

// Returns a number from -limit to limit.
pub fn jitter(edit rng: random.Rng, limit: Int) -> Int { rng.below(2 * limit + 1) - limit }

// An instrument with bands at 400, 410 and so on, whose shifts are at most `skew` either way.
pub fn instrument(edit rng: random.Rng, positions: Int, bands: Int, skew: Int) -> Calibration {
  Calibration {
    bands: List.filled_by(bands, band => {
      Band { nanometers: F64(400 + 10 * band), position_shift: jitter(edit rng, skew) }
    }),
    positions: List.filled_by(positions, _ => {
      Position { band_shift: jitter(edit rng, skew), row_shift: jitter(edit rng, skew) }
    }),
  }
}

// A few small strips in no order, which may overlap, coincide or leave gaps.
pub fn jumbled_mosaic(edit rng: random.Rng) -> Mosaic {
  (positions, bands, skew, count) =
    (1 + rng.below(9), 1 + rng.below(4), rng.below(3), 1 + rng.below(4))
  calibration = instrument(edit rng, positions, bands, skew)
  strips = List.filled_by(count, strip => Strip {
    x: jitter(edit rng, 7),
    y: jitter(edit rng, 12),
    lines: 1 + rng.below(24),
    sweep: if strip % 2 == 0 { :down } else { :up },
  })

  var mosaic = Mosaic { calibration, strips }
  mosaic.move_to_origin()
  mosaic
}

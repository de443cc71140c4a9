// Made-up paintings, which give the light at each x and y.
import math { tau }
import ./fixtures { speckle }

// Every whole pixel of every band has a value of its own.
pub fn speckled(x: F64, y: F64, band: Int) -> F64 {
  F64(speckle(x.to_int_clamped(), y.to_int_clamped(), band))
}

pub fn grain(x: F64, y: F64) -> F64 {
  F64(speckle(x.to_int_clamped(-99, 99), y.to_int_clamped(-99, 99), 0) / 2)
}

pub fn brushwork(x: F64, y: F64) -> F64 {
  20_000.0
    + 8000.0 * (0.6 * x + 2.0 * (0.21 * y).sin()).sin()
    + 8000.0 * (0.5 * y + (0.3 * x).sin()).sin()
}

pub type Ground = blank | gradient | edge | faint_grain | faint_brushwork

pub fn Ground.at(self, x: F64, y: F64) -> F64 {
  30_000.0 + match self {
    :blank => 0.0
    :gradient => 7.3 * x + 21.7 * y
    :edge => 900.0 * (y - 24.0 - 0.4 * (x - 13.0)).tanh()
    :faint_grain => grain(x, y) / 20.0
    :faint_brushwork => brushwork(x, y) / 20.0
  }
}

// Paintings along which a strip could slide.
pub type Sliding =
  | level_edge
  | level_stripes
  | slanted_edge
  | upright_edge
  | upright_stripes
  | gradient

pub fn Sliding.at(self, x: F64, y: F64) -> F64 {
  match self {
    :level_edge => if y < 24.0 { 30_000.0 } else { 10_000.0 }
    :level_stripes => 5000.0 + grain(0.0, y)
    :slanted_edge => 20_000.0 + 9000.0 * ((y - 11.0 - x) / 4.0).tanh()
    :upright_edge => if x < 13.0 { 30_000.0 } else { 10_000.0 }
    :upright_stripes => 5000.0 + grain(x, 0.0)
    :gradient => 9000.0 + 70.3 * x + 210.7 * y
  }
}

// What a pixel sees of paint whose every square has a value of its own.
pub fn squares(x: F64, y: F64, value: fn(Int, Int) -> u16) -> F64 {
  (left, top) = (x.floor().to_int_clamped(), y.floor().to_int_clamped())
  (right, down) = (x - x.floor(), y - y.floor())
  upper = (1.0 - right) * F64(value(left, top)) + right * F64(value(left + 1, top))
  lower = (1.0 - right) * F64(value(left, top + 1)) + right * F64(value(left + 1, top + 1))
  ((1.0 - down) * upper + down * lower) / 2.0
}

pub type Weave = holes | waves | printed

// A printed motif has 8 by 8 squares.
pub fn Weave.at(self, x: F64, y: F64, across: F64, down: F64) -> F64 {
  match self {
    :holes => 30_000.0 - 10_000.0 * gap(x, across) * gap(y, down)
    :waves => 30_000.0 + 2000.0 * (1.0 + (tau * x / across).sin()) * (1.0 + (tau * y / down).sin())
    :printed => squares(
      8.0 * x / across,
      8.0 * y / down,
      (i, j) => speckle(i.floor_mod(8), j.floor_mod(8), 0),
    )
  }
}

// How much of the pixel at t is in a gap a pixel wide, between threads that repeat every `period`.
fn gap(t: F64, period: F64) -> F64 {
  phase = t.floor_mod(period)
  max(0.0, 1.0 - phase) + max(0.0, phase + 1.0 - period)
}

// Scans two strips of a made-up painting, the second of them misplaced, with any faults.
import math { tau }
import random
import system { FakeDisk }
import unix { FakeProcess }
import ./alignment { Join }
import ./correlation { Side }
import ./fixtures { jitter, painted_scan, scanned_planes, speckle }
import ./geometry { Offset, Span }
import ./layout { Layout }
import ./mosaic { Mosaic, Strip }
import ./scan { Scan }

// A fault in one line of a strip, which records `value` at some positions, whatever is there.
pub data Glitch { strip: Int, row: Int, positions: Span, value: u16 = 65_535 }

// What a faulty sensor element makes of the light, in every line of both strips.
pub type Response = stuck(u16) | percent(Int) | raised(Int)
pub data Flaw { position: Int, response: Response }

// Each line is up to `depth` too bright or too dark. If `adds`, it adds the same light everywhere.
pub data Flicker { depth: F64 = 0.0, rhythm: Rhythm = :repeated(0), adds: Bool = false }

pub type Rhythm =
  | repeated(lag: Int)  // At random, but the second strip matches the first `lag` rows lower.
  | wave(period: F64)   // In the order that each strip's lines were recorded.

const default_radius = 8

pub data Trial {
  seed: u32 = 1,
  positions: Int = 20,
  lines: Int = 48,
  bands: Int = 1,
  skew: Int = 1,
  row_shifts: List<Int> = [],  // These take the place of the tilt that's drawn.
  radius: Int = 2,

  // The first strip is at 0,0. The second is nominally at `corner`, but really `error` and
  // `subpixel` away from there.
  corner: (Int, Int) = (6, 0),
  error: Offset = Offset { x: 1, y: -2 },
  subpixel: (F64, F64) = (0.0, 0.0),

  noise: Int = 0,
  glitches: List<Glitch> = [],
  flaws: List<Flaw> = [],
  flicker: Flicker = Flicker {},
}

// A trial with no skew and no error, and the default search radius.
pub fn Trial.straight(positions: Int, lines: Int, corner: (Int, Int)) -> Trial {
  Trial { positions, lines, corner, skew: 0, radius: default_radius, error: Offset {} }
}

// A trial with any error that the search covers, some noise or none, and perhaps skew.
pub fn Trial.drawn(edit rng: random.Rng) -> Trial {
  Trial {
    seed: u32(rng.below(1 << 32)),
    error: Offset { x: jitter(edit rng, 2), y: jitter(edit rng, 2) },
    noise: 200 * rng.below(2),
    skew: rng.below(2),
  }
}

pub fn Trial.nominal(self) -> Mosaic {
  var rng = random.new(@seed)
  var calibration = fixtures.instrument(edit rng, @positions, @bands, @skew)
  for position, shift in @row_shifts { calibration.positions[position].row_shift = shift }
  Mosaic {
    calibration,
    strips: [
      Strip { x: 0, y: 0, lines: @lines, sweep: :down },
      Strip { x: @corner.0, y: @corner.1, lines: @lines, sweep: :up },
    ],
  }
}

// Returns the scan's files. `painting` gives the light at each x, y and band.
pub fn Trial.files(self, painting: fn(F64, F64, Int) -> F64) -> Map<Text, List<u8>> {
  nominal = @nominal()
  radius: Int? = if @radius == default_radius { none } else { @radius }
  painted_scan(nominal, radius, (strip, x, y, band) => {
    @sample(nominal, strip, x, y, band, (across, down) => painting(across, down, band))
  })
}

// Returns the verdict on the overlap when the scan is saved, opened and laid out.
pub fn Trial.lay_out(self, painting: fn(F64, F64, Int) -> F64) -> Join {
  var disk = FakeDisk.new()
  for path, contents in @files(painting) { disk.files[path] = contents }
  with Fs, Disk, FileInfo, FileControl = take disk, Process = FakeProcess.new() {
    Layout.of(Scan.open("scan")).overlaps[0].found
  }
}

// Returns the verdict of the search alone, which is quicker. The painting and the faults are in one
// `plane` of the bands, and the others are blank.
pub fn Trial.search(self, painting: fn(F64, F64) -> F64, plane: Int = 0) -> Join {
  // The smile pushes the outermost bands off the sensor, so there's a spare one at each end.
  nominal = Trial { ..self, bands: @bands + 2 }.nominal()
  planes = [0, 1].map(strip => {
    scanned_planes(nominal.calibration, nominal.strips[strip], (x, y, band) => {
      if band == 1 + plane { @sample(nominal, strip, x, y, band, painting) } else { 0 }
    })
  })

  alignment.join(
    nominal.calibration,
    List.filled_by(@bands, band => 1 + band),
    Side { strip: nominal.strips[0], planes: planes[0][1..1 + @bands] },
    Side { strip: nominal.strips[1], planes: planes[1][1..1 + @bands] },
    @radius,
  )
}

// What a strip records at a nominal x and y.
fn Trial.sample(
  self,
  nominal: Mosaic,
  strip: Int,
  x: Int,
  y: Int,
  band: Int,
  painting: fn(F64, F64) -> F64,
) -> u16 {
  (light, chance) = if strip == 0 {
    (painting(F64(x), F64(y)), speckle(x, y, 1))
  } else {
    (
      painting(F64(x + @error.x) + @subpixel.0, F64(y + @error.y) + @subpixel.1),
      speckle(x + 1000, y, 2 + Int(@seed)),  // A seed alone can just slide the first's noise.
    )
  }

  placed = nominal.strips[strip]
  position = x - placed.x + nominal.calibration.bands[band].position_shift
  row = y - placed.y + nominal.calibration.positions[position].row_shift
  var value = light.to_int_clamped(0, 65_535) + Int(chance) * @noise / 65_536
  value = @flicker.applied(value, match @flicker.rhythm {
    :repeated(lag) => F64(speckle(3, row + strip * lag, @seed)) / 32_768.0 - 1.0
    :wave(period) => (tau * F64(placed.flip(row)) / period).sin()
  })

  for glitch in @glitches {
    is_hit = glitch.positions.from <= position < glitch.positions.to
    if is_hit and (glitch.strip, glitch.row) == (strip, row) { value = glitch.value }
  }

  for flaw in @flaws {
    if flaw.position == position { value = flaw.response.applied(value) }
  }

  u16(value)
}

// `swing` is from -1 to 1.
fn Flicker.applied(self, value: Int, swing: F64) -> Int {
  if @depth == 0.0 { return value }
  lit = F64(value) + @depth * swing * if @adds { 20_000.0 } else { F64(value) }
  lit.round().to_int_clamped(0, 65_535)
}

fn Response.applied(self, value: Int) -> Int {
  match self {
    :stuck(always) => always
    :percent(share) => value * share / 100
    :raised(extra) => value + extra
  }
}

// One faulty element on each side of the sensor, which some offset lays over each other. They may
// be stuck at the very value of the paint.
pub fn drawn_flaws(edit rng: random.Rng) -> List<Flaw> {
  left = rng.below(12)
  [left, left + 6 + jitter(edit rng, 2)].map(position => Flaw {
    position,
    response: match rng.below(4) {
      0 => :stuck(u16(10_000 * rng.below(4)))
      1 => :stuck(u16(rng.below(65_536)))
      2 => :percent(50)
      else => :percent(rng.below(100))
    },
  })
}

// Flicker of 1%, 3% or 10%, which may match within the search or not at all.
pub fn Flicker.drawn(edit rng: random.Rng) -> Flicker {
  depths = [0.01, 0.03, 0.1]
  Flicker {
    depth: depths[rng.below(3)],
    rhythm: :repeated(if rng.below(4) == 0 { 99 } else { jitter(edit rng, 2) }),
  }
}

test "the two strips of a trial never share their noise" {
  expect Trial { seed: 100_002, noise: 500 }.search((_, _) => 9000.0) == :flagged(:no_match)
}

// The ties in scan.json. Each says that two pixels, each in its own strip's picture, show one point
// of the painting.
import ./geometry { Offset, Spot }
import ./links { Links }
import ./manifest { Pixel, Tie }
import ./mosaic { Mosaic, Source, Strip }
import ./refusal { Refusal }

// Whether a placement of the strips lays each tie's two pixels on each other. Every strip's own
// picture has the same margins for the skew, so they cancel.
pub spec fn are_kept(ties: [Tie], placed: [Strip]) -> Bool {
  every tie in ties {
    placed.get(tie.a.strip) is some(a)
      and placed.get(tie.b.strip) is some(b)
      and a.x + tie.a.x == b.x + tie.b.x
      and a.y + tie.a.y == b.y + tie.b.y
  }
}

fn refusal(tie: Int, problem: Str) -> Refusal {
  Refusal { message: "scan.json: tie {tie} {problem}" }
}

fn check_pixel(tie: Int, pixel: Pixel, nominal: Mosaic) {
  (strip, count) = (pixel.strip, nominal.strips.size)
  if not (0 <= strip < count) {
    fail refusal(tie, "names strip {strip}, which isn't one of the scan's 0 to {count - 1}")
  }

  own = nominal.alone(strip).bounds()
  if not (0 <= pixel.x < own.right and 0 <= pixel.y < own.bottom) {
    picture = "strip {strip}'s {own.right} x {own.bottom} picture"
    fail refusal(tie, "names pixel {pixel.x},{pixel.y}, which is outside {picture}")
  }
}

// How far from its nominal place beside strip a the tie puts strip b.
fn offset_of(tie: Tie, nominal: Mosaic) -> Offset {
  (a, b) = (nominal.strips[tie.a.strip], nominal.strips[tie.b.strip])
  Offset { x: (a.x + tie.a.x) - (b.x + tie.b.x), y: (a.y + tie.a.y) - (b.y + tie.b.y) }
}

// Links the strips by every tie, or fails with the first faulty one.
pub fn link(ties: [Tie], nominal: Mosaic) -> Links {
  claim if succeeds { result.moves.size == nominal.strips.size }

  // The links say just what the ties do.
  claim every placed: List<Strip> {
    if succeeds and placed.size == nominal.strips.size {
      result.allows(placed, nominal.strips) == are_kept(ties, placed)
    }
  }

  claim every strip: Int {
    if succeeds and ties.is_empty() { result.is_cut_after(strip) }
  }

  var links = Links.new(nominal.strips.size)
  for index, tie in ties {
    invariant every placed: List<Strip> {
      if placed.size == nominal.strips.size {
        links.allows(placed, nominal.strips) == are_kept(ties[..index], placed)
      }
    }

    check_pixel(index, tie.a, nominal)
    check_pixel(index, tie.b, nominal)
    if tie.a.strip == tie.b.strip { fail refusal(index, "names strip {tie.a.strip} twice") }

    wanted = offset_of(tie, nominal)
    links.link(tie.a.strip, tie.b.strip, wanted)
    linked = links.offset(tie.a.strip, tie.b.strip)
    if linked != wanted {
      (x, y) = (tie.b.x + wanted.x - linked.x, tie.b.y + wanted.y - linked.y)
      pixels = "{tie.a.x},{tie.a.y} of strip {tie.a.strip} at {x},{y} of strip {tie.b.strip}"
      fail refusal(index, "contradicts the ties before it, which put {pixels}")
    }
  }

  links
}

// Returns where a pixel of a strip's own picture is in the whole pictures.
fn landing(pixel: Pixel, mosaic: Mosaic) -> Spot {
  claim every sample: Source, band: Int {
    if sample.strip == pixel.strip and mosaic.alone(pixel.strip) returns own {
      mosaic.measured(sample, result.x, result.y, band)
        == own.measured(sample, pixel.x, pixel.y, band)
    }
  }

  (placed, own) = (mosaic.strip(pixel.strip), mosaic.alone(pixel.strip).strip(pixel.strip))
  Spot { x: pixel.x + placed.x - own.x, y: pixel.y + placed.y - own.y }
}

// Both pixels of a tie land on one pixel of the whole pictures.
pub proof fn pixels_meet(tie: Tie, mosaic: Mosaic) {
  require mosaic.first_number == 0, are_kept([tie], mosaic.strips)
  claim if landing(tie.a, mosaic) returns a and landing(tie.b, mosaic) returns b { a == b }
}

// Returns a CSV table of each tie's pixel in the whole pictures.
pub fn landings_table(ties: [Tie], mosaic: Mosaic) -> Text {
  // So either pixel will do.
  proved require mosaic.first_number == 0, are_kept(ties, mosaic.strips)

  var rows = "tie,x,y\n"
  for index, tie in ties {
    spot = landing(tie.a, mosaic)
    rows.add("{index},{spot.x},{spot.y}\n")
  }

  rows
}

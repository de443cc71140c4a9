// The ties in scan.json. Each says that two pixels, each in its own strip's picture, show one point
// of the painting.
import ./correlation { Offset }
import ./links { Links }
import ./manifest { Pixel, Tie }
import ./mosaic { Mosaic }
import ./refusal { Refusal }
import ./spectrum { Spot }

fn refusal(tie: Int, problem: Str) -> Refusal {
  Refusal { message: "scan.json: tie {tie} {problem}" }
}

fn check_pixel(tie: Int, pixel: Pixel, nominal: Mosaic) {
  (strip, count) = (pixel.strip, nominal.strips.size)
  if not (0 <= strip < count) {
    fail refusal(tie, "names strip {strip}, which isn't one of the scan's 0 to {count - 1}")
  }

  own = nominal.alone(strip).bounds()
  if not (0 <= pixel.x < own.right and 0 <= pixel.y < own.bottom) {
    picture = "strip {strip}'s {own.right} x {own.bottom} picture"
    fail refusal(tie, "names pixel {pixel.x},{pixel.y}, which is outside {picture}")
  }
}

// How far from its nominal place beside strip a the tie puts strip b. Every strip's own picture has
// the same margins for the skew, so they cancel.
fn offset_of(tie: Tie, nominal: Mosaic) -> Offset {
  (a, b) = (nominal.strips[tie.a.strip], nominal.strips[tie.b.strip])
  Offset { x: (a.x + tie.a.x) - (b.x + tie.b.x), y: (a.y + tie.a.y) - (b.y + tie.b.y) }
}

// Links the strips by every tie, or fails with the first faulty one.
pub fn link(ties: [Tie], nominal: Mosaic) -> Links {
  var links = Links.new(nominal.strips.size)
  for index, tie in ties {
    check_pixel(index, tie.a, nominal)
    check_pixel(index, tie.b, nominal)
    if tie.a.strip == tie.b.strip { fail refusal(index, "names strip {tie.a.strip} twice") }

    wanted = offset_of(tie, nominal)
    links.link(tie.a.strip, tie.b.strip, wanted)
    linked = links.offset(tie.a.strip, tie.b.strip)
    if linked != wanted {
      (x, y) = (tie.b.x + wanted.x - linked.x, tie.b.y + wanted.y - linked.y)
      pixels = "{tie.a.x},{tie.a.y} of strip {tie.a.strip} at {x},{y} of strip {tie.b.strip}"
      fail refusal(index, "contradicts the ties before it, which put {pixels}")
    }
  }

  links
}

// Returns where a pixel of a strip's own picture is in the whole pictures.
fn landing(pixel: Pixel, mosaic: Mosaic) -> Spot {
  (placed, own) = (mosaic.strips[pixel.strip], mosaic.alone(pixel.strip).strips[0])
  Spot { x: pixel.x + placed.x - own.x, y: pixel.y + placed.y - own.y }
}

// Returns a CSV table of each tie's pixel in the whole pictures.
pub fn landings_table(ties: [Tie], mosaic: Mosaic) -> Text {
  var rows = "tie,x,y\n"
  for index, tie in ties {
    spot = landing(tie.a, mosaic)
    rows.add("{index},{spot.x},{spot.y}\n")
  }

  rows
}

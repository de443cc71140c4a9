// Lays out a whole scan. The layout depends on the scan alone, and not on the wavelengths or spots
// that were asked for, so the results of different runs line up.
import csv
import ./alignment { Join }
import ./correlation { Side }
import ./geometry { Offset }
import ./manifest { StripEntry }
import ./mosaic { Mosaic, Strip }
import ./placement { Overlap, Placement }
import ./scan { Area, Scan }
import ./ties

const max_compared_bands = 8

// `overlaps[i]` is between strips i and i + 1.
pub data Layout { mosaic: Mosaic, overlaps: List<Overlap> }

// Whether each strip lies beside the one before as scan.json says, moved by just what's reported.
spec fn Layout.follows(self, entries: [StripEntry]) -> Bool {
  strips = @mosaic.strips
  strips.size == entries.size
    and @overlaps.size == entries.size - 1
    and every i, overlap in @overlaps {
      moved = overlap.moved
      strips[i + 1].x - strips[i].x == entries[i + 1].x - entries[i].x + moved.x
        and strips[i + 1].y - strips[i].y == entries[i + 1].y - entries[i].y + moved.y
    }
}

// The bands are spread over the spectrum, since some detail only shows in part of it.
fn compared_bands(bands: Int) -> List<Int> {
  count = min(bands, max_compared_bands)
  List.filled_by(count, i => (2 * i + 1) * bands / (2 * count))
}

pub fn Layout.of(scan: Scan) -> Layout {
  claim if succeeds { result.mosaic.starts_in_picture() }
  claim if succeeds { identical(result.mosaic.calibration, scan.calibration) }
  claim if succeeds {
    result.mosaic.first_number == 0 and result.mosaic.has_strips_of(scan.manifest)
  }

  claim if succeeds { result.follows(scan.manifest.strips) }
  claim if succeeds and scan.manifest.ties.is_empty() {
    every overlap in result.overlaps { overlap.is_as_found() }
  }

  claim if succeeds { ties.are_kept(scan.manifest.ties, result.mosaic.strips) }

  // What's called aligned lies at its match, and what's called tied could lie nowhere else, given
  // the ties and those matches. So neither rests on a nominal position.
  claim if succeeds and scan.nominal_mosaic() returns planned {
    placement.keeps_aligned(result.mosaic.strips, planned.strips, result.overlaps)
      and every other: List<Strip> {
        if other.size == planned.strips.size
            and ties.are_kept(scan.manifest.ties, other)
            and placement.keeps_aligned(other, planned.strips, result.overlaps) {
          placement.keeps_tied(other, planned.strips, result.overlaps)
        }
      }
  }

  nominal = scan.nominal_mosaic()
  links = ties.link(scan.manifest.ties, nominal)
  bands = compared_bands(scan.manifest.bands)
  radius = scan.manifest.search_radius
  var joins = List<Join>()
  for strip in 1..nominal.strips.size {
    (before, after) = (nominal.strips[strip - 1], nominal.strips[strip])
    planes = scan.read_planes(
      [
        Area {
          strip: strip - 1,
          positions: alignment.compared_positions(scan.calibration, before, after, radius),
        },
        Area {
          strip,
          positions: alignment.compared_positions(scan.calibration, after, before, radius),
        },
      ],
      bands,
    )
    first = Side { strip: before, planes: planes[0] }
    second = Side { strip: after, planes: planes[1] }
    joins.push(alignment.join(scan.calibration, bands, first, second, radius))
  }

  Placement { strips, overlaps } = placement.place(nominal.strips, joins, links)
  var mosaic = Mosaic { calibration: scan.calibration, strips }
  mosaic.move_to_origin()
  Layout { mosaic, overlaps }
}

// An overlap's columns of strips.csv: join, moved_x, moved_y and reason.
fn join_cells(overlap: Overlap) -> List<Text> {
  (join, reason) = match overlap.found {
    _ if overlap.is_tied =>
      ("tied", if overlap.overruled_match() is none { "" } else { "disagrees" })
    :aligned(_) => ("aligned", "")
    :flagged(flag) => ("flagged", flag.name)
  }

  [join, "{overlap.moved.x}", "{overlap.moved.y}", reason]
}

// Returns a CSV table of where each strip lies, and how it was joined to the one before it.
pub fn Layout.strips_table(self, scan: Scan) -> Text {
  var sheet = csv.Writer.for_people(',', line_ending: :lf)
  sheet.write_row(["strip", "file", "sweep", "x", "y", "join", "moved_x", "moved_y", "reason"])
  for index, strip in @mosaic.strips {
    place: List<Text> = [
      "{index}",
      scan.manifest.strips[index].file,
      strip.sweep.name,
      "{strip.x}",
      "{strip.y}",
    ]
    join = @overlaps.get(index - 1).map(overlap => join_cells(overlap)) else ["first", "0", "0", ""]
    sheet.write_row(place + join)
  }

  sheet.take_text()
}

// What the summary says of an overlap.
fn outcome(overlap: Overlap) -> Text {
  moved = "{overlap.moved.x},{overlap.moved.y} from nominal"
  match overlap.found {
    _ if overlap.is_tied => match overlap.overruled_match() {
      none => "tied, {moved}"
      some(offset) => "tied, {moved}, but their match is at {offset.x},{offset.y}"
    }
    :aligned(_) => "aligned, {moved}"
    :flagged(flag) if overlap.moved == Offset {} =>
      "FLAGGED and left at nominal, since {flag.reason}"
    :flagged(flag) => "FLAGGED and pulled {moved}, since {flag.reason}"
  }
}

// Returns the pictures' size, and then a line for each overlap.
pub fn Layout.summary(self) -> Text {
  bounds = @mosaic.bounds()
  var lines = "{bounds.right} x {bounds.bottom} pixels"
  for index, overlap in @overlaps {
    lines.add("\nstrips {index} and {index + 1}: {outcome(overlap)}")
  }

  lines
}

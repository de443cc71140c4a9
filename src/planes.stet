// Turns a raw strip, which is stored line by line, into upright columns for the chosen bands.
//
// A strip can be many gigabytes, so it's read a block of lines at a time, and only the parts of
// each line that hold those bands.
import ./calibration { Calibration }
import ./manifest { LineFormat, sample_bytes }
import ./mosaic { Strip }
import ./vectors { block_lines, tile }

// Reading past this many unwanted samples costs about as much as starting another read.
const max_skipped_samples = 2048

// One strip at one wavelength, with its smile and its sweep undone. The remaining shifts move whole
// columns, and `Strip.track` says where to. A column that has no track holds no measurements.
pub type Plane { lines: Size, samples: List<u16> }

// Returns what one position saw, from top to bottom.
pub fn Plane.column(self, position: Int) -> [u16] {
  @samples[position * @lines..(position + 1) * @lines]
}

// A sample that's wanted from every line. `element` is its index in a line of the file, and `slot`
// is its index among the samples that are read from that line.
data Pick { plane: Int, position: Int, element: Int, slot: Int = 0 }

// Consecutive samples of a line, which take one read.
data Span { element: Int, slot: Int, size: Int }

data Plan { picks: List<Pick>, spans: List<Span>, slots: Int }

fn plan_reads(format: LineFormat, calibration: Calibration, bands: [Int]) -> Plan {
  var picks = List<Pick>()
  for plane, band in bands {
    for position in 0..calibration.positions.size {
      raw_band = calibration.raw_band(position, band) else continue
      picks.push(Pick { plane, position, element: format.element(position, raw_band) })
    }
  }

  picks.sort_by_int(pick => pick.element)
  var spans = List<Span>(), slots = 0, end = 0
  for edit pick in picks {
    if spans.is_empty() or pick.element - end > max_skipped_samples {
      spans.push(Span { element: pick.element, slot: slots, size: 0 })
    }

    edit span = spans[spans.size - 1]
    end = pick.element + 1
    span.size = end - span.element
    slots = span.slot + span.size
    pick.slot = slots - 1
  }

  Plan { picks, spans, slots }
}

// Returns a plane for each of `bands`. `fill` fills a buffer from an offset in the strip's file.
pub fn extract<E>(
  format: LineFormat,
  calibration: Calibration,
  strip: Strip,
  bands: [Int],
  fill: fn(Int, edit [u8]) fails E,
) -> List<Plane> {
  plan = plan_reads(format, calibration, bands)
  lines = strip.lines
  stride = (plan.slots + tile) * sample_bytes  // A tile may start at a line's last slot.
  var block = List.filled(block_lines * stride, u8(0))
  var columns = [[u16(0); block_lines]; tile]
  var planes =
    bands.map(_ => Plane { lines, samples: List.filled(format.positions * lines, u16(0)) })

  for first in 0..lines by block_lines {
    count = min(block_lines, lines - first)
    for line in 0..count {
      for span in plan.spans {
        at = line * stride + span.slot * sample_bytes
        fill(
          format.byte_offset(first + line, span.element),
          edit block[at..at + span.size * sample_bytes],
        )
      }
    }

    var tile_start = -tile
    for pick in plan.picks {
      if pick.slot >= tile_start + tile {
        tile_start = pick.slot
        vectors.transpose_samples(block[tile_start * sample_bytes..], stride, edit columns)
      }

      piece = columns[pick.slot - tile_start][..count]
      edit column = planes[pick.plane].samples[pick.position * lines..(pick.position + 1) * lines]
      match strip.sweep {
        :down => column[first..first + count].copy_from(piece)
        :up => vectors.copy_reversed(piece, edit column[lines - first - count..lines - first])
      }
    }
  }

  planes
}

// Turns part of a raw strip, which is stored line by line, into upright columns.
import ./calibration { Calibration }
import ./geometry { Span }
import ./lines { Plan, Request }
import ./manifest { LineFormat, sample_bytes }
import ./mosaic { Strip }
import ./vectors { block_lines, tile }

// Part of one strip at one wavelength, with its smile and its sweep undone. The remaining shifts
// move whole columns, and `Strip.track` says where to. A column that has no track holds no
// measurements.
pub data Plane { first_position: Int, columns: List<List<u16>> }

// Returns what one position saw, from top to bottom.
pub fn Plane.column(self, position: Int) -> [u16] { @columns[position - @first_position] }

// Returns a plane for each of `bands`. `fill` fills a buffer from an offset in the strip's file.
pub fn extract<E>(
  format: LineFormat,
  calibration: Calibration,
  strip: Strip,
  bands: [Int],
  positions: Span,
  fill: fn(Int, edit [u8]) fails E,
) -> List<Plane> {
  plan = Plan.of(Request { format, calibration, bands, positions })
  height = strip.lines
  stride = plan.line_bytes() + tile * sample_bytes  // A tile may start at a line's last sample.
  var block = List.filled(block_lines * stride, u8(0)), scratch = plan.new_scratch()
  var turned = [[u16(0); block_lines]; tile]
  var planes = bands.map(_ => Plane {
    first_position: positions.from,
    columns: List.filled_by(positions.size(), _ => List.filled(height, u16(0))),
  })

  for first in 0..height by block_lines {
    count = min(block_lines, height - first)
    for line in 0..count {
      plan.read(first + line, positions, edit scratch, edit block[line * stride..], fill)
    }

    for slot in 0..bands.size * positions.size() {
      if slot % tile == 0 {
        vectors.transpose_samples(block[slot * sample_bytes..], stride, edit turned)
      }

      piece = turned[slot % tile][..count]
      edit column = planes[slot / positions.size()].columns[slot % positions.size()]
      match strip.sweep {
        :down => column[first..first + count].copy_from(piece)
        :up => vectors.copy_reversed(piece, edit column[height - first - count..height - first])
      }
    }
  }

  planes
}

// Turns part of a raw strip, which is stored line by line, into upright columns.
import ./calibration { Calibration }
import ./lines { Plan, Span }
import ./manifest { LineFormat, sample_bytes }
import ./mosaic { Strip }
import ./vectors { block_lines, tile }

// Part of one strip at one wavelength, with its smile and its sweep undone. The remaining shifts
// move whole columns, and `Strip.track` says where to. A column that has no track holds no
// measurements.
pub data Plane { first_position: Int, columns: List<List<u16>> }

// Returns what one position saw, from top to bottom.
pub fn Plane.column(self, position: Int) -> [u16] { @columns[position - @first_position] }

// A sample that's wanted from every line. `slot` is its index among those kept of that line.
data Pick { plane: Int, column: Int, slot: Int }

// Returns a plane for each of `bands`. `fill` fills a buffer from an offset in the strip's file.
pub fn extract<E>(
  format: LineFormat,
  calibration: Calibration,
  strip: Strip,
  bands: [Int],
  positions: Span,
  fill: fn(Int, edit [u8]) fails E,
) -> List<Plane> {
  plan = Plan.of(format, calibration, bands, positions)
  var picks = List<Pick>()
  for plane, band in bands {
    for position in positions.from..positions.to {
      raw_band = calibration.raw_band(position, band) else continue
      slot = plan.slot(plane, position, raw_band)
      picks.push(Pick { plane, column: position - positions.from, slot })
    }
  }

  height = strip.lines
  stride = plan.kept_bytes() + tile * sample_bytes  // A tile may start at a line's last slot.
  var block = List.filled(block_lines * stride, u8(0)), scratch = plan.new_scratch()
  var turned = [[u16(0); block_lines]; tile]
  var planes = bands.map(_ => Plane {
    first_position: positions.from,
    columns: List.filled_by(positions.size(), _ => List.filled(height, u16(0))),
  })

  for first in 0..height by block_lines {
    count = min(block_lines, height - first)
    for line in 0..count {
      plan.read(first + line, edit scratch, edit block[line * stride..], fill)
    }

    var tile_start = -tile
    for pick in picks {
      if not (tile_start <= pick.slot < tile_start + tile) {
        tile_start = pick.slot
        vectors.transpose_samples(block[tile_start * sample_bytes..], stride, edit turned)
      }

      piece = turned[pick.slot - tile_start][..count]
      edit column = planes[pick.plane].columns[pick.column]
      match strip.sweep {
        :down => column[first..first + count].copy_from(piece)
        :up => vectors.copy_reversed(piece, edit column[height - first - count..height - first])
      }
    }
  }

  planes
}

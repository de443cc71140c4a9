// The spectrum at a marked spot.
import ./geometry { Spot }
import ./mosaic { Mosaic }
import ./scan { Scan }

// Returns a CSV table with a row for every band, which has the value and where it came from.
pub fn table_at(scan: Scan, mosaic: Mosaic, spot: Spot) -> Text {
  sources =
    List.filled_by(mosaic.calibration.bands.size, band => mosaic.source(spot.x, spot.y, band))
  values = scan.read_samples(sources.filter_map(source => source))
  var rows = "wavelength,status,value,strip,line,position,band\n", used = 0
  for index, band in mosaic.calibration.bands {
    if sources[index] is some(source) {
      rows.add("{band.nanometers},measured,{values[used]},")
      used += 1
      rows.add("{source.strip},{source.line},{source.position},{source.band}\n")
    } else {
      rows.add("{band.nanometers},missing,,,,,\n")
    }
  }

  rows
}

// The command line, and the folder of results.
import cli
import error
import file_trees
import io
import system
import ./mosaic { Bounds }
import ./refusal { Refusal }
import ./scan { Scan }
import ./spectrum { Spot }

// Joins a spectral scanner's strips into one picture per wavelength.
data Options {
  scan: cli.File,     // the folder with scan.json, calibration.csv and the strips
  out: cli.File,      // a new folder for the results
  spots: List<Spot>,  // write the spectrum at this pixel of the pictures
}

Options is cli.Cli { scan as "SCAN", out as "OUT", spots as "-s --spot X,Y" }

fn check_spots(spots: [Spot], bounds: Bounds) {
  for spot in spots {
    if not (0 <= spot.x < bounds.right and 0 <= spot.y < bounds.bottom) {
      fail Refusal {
        message: "spot {spot} is outside the {bounds.right} x {bounds.bottom} picture",
      }
    }
  }
}

fn assemble(options: Options, edit results: file_trees.TreeWriter) {
  scan = Scan.open(options.scan.path())
  var mosaic = scan.nominal_mosaic()
  mosaic.move_to_origin()
  check_spots(options.spots, mosaic.bounds())

  for spot in Set.of(options.spots) {
    rows = spectrum.table_at(scan, mosaic, spot)
    results.add_file("spectrum-{spot.x}-{spot.y}.csv", add => add(rows))
  }
}

fn report(exit_code: u8, message: Str) -> u8 {
  io.report(exit_code, "assemble: {system.unquoted_line(message)}")
}

fn main() -> u8 {
  options = cli.read<Options>("assemble") catch e { return cli.report(e) }

  // The folder appears whole or not at all, and never replaces anything.
  tree = system.TreeOptions {
    max_total_bytes: Size.largest(),
    max_entries: Size.largest(),
    mode: 0o666,
  }

  file_trees.save_tree_with(
    options.out.path(),
    tree,
    (edit results) => assemble(options, edit results),
  ) catch e {
    return match e {
      Refusal(refusal) => report(1, refusal.message)
      io.Error(unread) => report(1, unread.unquoted())
      error.Error(unsaved) => report(3, "can't create {options.out}: {unsaved}")
    }
  }

  0
}

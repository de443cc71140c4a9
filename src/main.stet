// The command line, and the folder of results.
import cli
import cores
import error
import file_trees { TreeWriter }
import io
import sockets
import system
import tasks
import ./calibration { Calibration }
import ./geometry { Spot }
import ./layout { Layout }
import ./manifest { Count }
import ./mosaic { Bounds }
import ./picture
import ./png
import ./refusal { Refusal }
import ./replacing
import ./results { Results }
import ./scan { Scan }
import ./spectrum
import ./ties

// Joins a spectral scanner's strips into one picture per wavelength.
data Options {
  scan: cli.File,          // the folder with scan.json, calibration.csv and the strips
  out: cli.File,           // the folder for the results, which has to be new without --replace
  wavelengths: List<F64>,  // write a picture of the band that's nearest to this wavelength
  all: Bool,               // write a picture of every band
  spots: List<Spot>,       // write the spectrum at this pixel of the pictures
  strips: List<Int>,       // also write the chosen wavelengths' pictures of this strip alone
  memory: Count = 1024,    // read as many bands at once as fit in this many MiB
  replace: Bool,           // replace all of OUT, if it's empty or has a strips.csv and no scan
}
  where strips.is_empty() or all or not wavelengths.is_empty(),
    "--strip needs --wavelength or --all"

Options is cli.Cli {
  scan as "SCAN",
  out as "OUT",
  wavelengths as "-w --wavelength NM",
  spots as "-s --spot X,Y",
  strips as "--strip N",
  memory as "--memory MIB"
}

fn chosen_bands(options: Options, calibration: Calibration) -> List<Int> {
  named = Set.of(options.wavelengths.map(nanometers => calibration.nearest_band(nanometers)))
  List
    .filled_by(calibration.bands.size, band => band)
    .filter(band => options.all or named.has(band))
}

fn check_size(bounds: Bounds) {
  if max(bounds.right, bounds.bottom) > png.max_side {
    fail Refusal { message: "a picture of {bounds.right} x {bounds.bottom} is too large for PNG" }
  }
}

fn check_spots(spots: [Spot], bounds: Bounds) {
  for spot in spots {
    if not (0 <= spot.x < bounds.right and 0 <= spot.y < bounds.bottom) {
      fail Refusal {
        message: "spot {spot} is outside the {bounds.right} x {bounds.bottom} picture",
      }
    }
  }
}

fn check_strips(strips: [Int], count: Int) {
  for strip in strips {
    if not (0 <= strip < count) {
      fail Refusal { message: "strip {strip} isn't one of the scan's 0 to {count - 1}" }
    }
  }
}

// Writes the pictures that a scan of this strip alone would give.
fn write_strip(scan: Scan, strip: Size, bands: [Int], memory: Int, folder: Results) {
  own = scan.nominal_mosaic().alone(strip)
  bounds = own.bounds()
  shape = png.Shape.of(bounds.right, bounds.bottom)
  picture.write_all(scan, own, shape, bands, memory, folder, suffix: "-strip-{strip}")
}

// Fills the folder of results and returns it, and sets the summary for the terminal.
fn assemble(options: Options, scan: Scan, edit tree: TreeWriter, edit summary: Text) -> Results {
  // Results are only kept if the strips were found unchanged.
  claim if succeeds { Scan.check_unchanged returned _ }

  bands = chosen_bands(options, scan.calibration)
  check_strips(options.strips, scan.manifest.strips.size)
  layout = Layout.of(scan)
  mosaic = layout.mosaic
  bounds = mosaic.bounds()
  check_size(bounds)
  check_spots(options.spots, bounds)

  folder = Results.begin(edit tree, results.strips_file, layout.strips_table(scan))
  if not scan.manifest.ties.is_empty() {
    folder.add("ties.csv", ties.landings_table(scan.manifest.ties, mosaic))
  }

  _ = cores.map(Set.of(options.spots).keys(), spot => {
    folder.add("spectrum-{spot.x}-{spot.y}.csv", spectrum.table_at(scan, mosaic, spot))
  })

  shape = png.Shape.of(bounds.right, bounds.bottom)
  memory = options.memory << 20
  folder.flush_during(() => {
    picture.write_all(scan, mosaic, shape, bands, memory, folder)
    for strip in Set.of(options.strips) { write_strip(scan, strip, bands, memory, folder) }
  })

  scan.check_unchanged()
  summary = layout.summary()
  folder
}

fn report(exit_code: u8, message: Str) -> u8 {
  io.report(exit_code, "assemble: {system.unquoted_line(message)}")
}

// Saves the results, and returns their summary. The folder appears whole or not at all, and an old
// one is only removed after that.
// allow(unused-provider): replacing only guards the swap, which comes after `assemble`.
fn save(options: Options) -> Text {
  claim before file_trees.save_tree_with(_, allowed, _) {
    options.replace or not (allowed.replace_target or allowed.allow_empty_target)
  }

  claim if succeeds and options.replace { replacing.save returned _ }

  // The strips are only checked for changes after the last read.
  claim before Disk.read_at(_, _, _) { Scan.check_unchanged never called }

  (out, scan_folder) = (options.out.path(), options.scan.path())
  var summary = ""
  if options.replace {
    replacing.save(
      out,
      scan_folder,
      (scan, edit tree) => assemble(options, scan, edit tree, edit summary),
    )
  } else {
    file_trees.save_tree_with(out, results.tree_options(), (edit tree) => {
      _ = assemble(options, Scan.open(scan_folder), edit tree, edit summary)
    })
  }

  summary
}

fn run(options: Options) -> u8 {
  summary = save(options) catch e {
    if tasks.is_canceled() { return 1 }  // The user stopped it, so there's no fault to report.
    return match e {
      Refusal(refusal) => report(1, refusal.message)
      io.Error(unread) => report(1, unread.unquoted())
      error.Error(unsaved) => report(3, "can't create {options.out}: {unsaved}")
    }
  }

  Console.print(summary)
  0
}

// How long a run that's asked to stop may take to remove its unfinished results.
const cleanup_time = 10s

fn main() -> u8 {
  options = cli.read<Options>("assemble") catch e { return cli.report(e) }
  (exit_code, received) =
    sockets.until_signal([:int, :term, :hup], cleanup_time, () => run(options))
  if received is some(signal) { Signals.exit_with_signal(signal) }
  exit_code
}

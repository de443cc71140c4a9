// These tests run the real main on a simulated machine.
import server/scenarios {
  CommandResult, check_all_or_nothing, check_concurrent, read_file, run_command, write_file,
}
import file_details
import io
import math
import sim
import unix { SignalKind }
import ./decoding
import ./fixtures { gap, painted_scan, speckle, straight_mosaic, tie, with_ties }
import ./manifest { LineFormat, Tie }

const small_manifest = `{"positions": 3, "bands": 2, "interleave": "bil", "first_sweep": "down",`
  + `"strips": [{"file": "a.raw", "lines": 3, "x": 0}, {"file": "b.raw", "lines": 3, "x": 2}]}`

const small_calibration = """
  kind,index,wavelength,position_shift,band_shift,row_shift
  band,0,500,0,,
  band,1,600.5,-1,,
  position,0,,,0,0
  position,1,,,0,0
  position,2,,,1,-1
  """

// The digits of each value are its strip plus one, and then its line, position and band.
fn small_strip(strip: Int) -> List<u8> {
  format = LineFormat { positions: 3, bands: 2, interleave: :bil }
  fixtures.raw_strip(
    format,
    3,
    (line, position, band) => u16(1000 * (strip + 1) + 100 * line + 10 * position + band),
  )
}

// A scan whose pictures are 6 x 4.
fn small_scan() -> Map<Text, List<u8>> {
  Map.of_pairs([
    ("scan/scan.json", copy small_manifest.bytes),
    ("scan/calibration.csv", copy small_calibration.bytes),
    ("scan/a.raw", small_strip(0)),
    ("scan/b.raw", small_strip(1)),
  ])
}

// Runs a test's commands on a machine that starts with these files.
fn with_files(files: Map<Text, List<u8>>, scene: fn()) {
  var listed = List<(Str, [u8])>()
  for path, contents in files { listed.push((path, contents)) }
  scenarios.run(main, autostart: false, files: listed, scene)
}

// The file operation before which a command is to be paused.
data Pause { operation: Int = 0, is_last: Bool = false }

// Calls `attempt` with a pause at each file operation in turn, until its command ends before that.
fn at_each_file_operation(attempt: fn(edit Pause)) {
  var pause = Pause {}
  while not pause.is_last {
    pause.operation += 1
    attempt(edit pause)
  }
}

// Runs a command, and calls `meddle` while it's paused. That result is none if it never was.
fn Pause.run<R>(edit self, command: Str, meddle: concurrent fn() -> R) -> (CommandResult, R?) {
  @during(() => run_command(command), meddle)
}

// Signals a command while it's paused, and returns its exit code. It has to end without a message.
fn Pause.stop(edit self, command: Str, signal: SignalKind) -> Int {
  process = scenarios.start_command(command)
  (exit_code, _) = @during(() => process.wait_for_exit(2m), () => process.signal(signal))
  expect process.stderr() == ""
  exit_code else panic("it didn't stop")
}

fn Pause.during<A, B>(
  edit self,
  wait: concurrent fn() -> A,
  meddle: concurrent fn() -> B,
) -> (A, B?) {
  (outcome, meddled) = sim.pause_at_file_operation(@operation, 1m, wait, _ => meddle())
  @is_last = meddled is none
  (outcome, meddled)
}

fn expect_refusal(options: Str, message: Str) {
  expect run_command("scan out {options}")
    == CommandResult { exit_code: 1, stderr: "assemble: {message}\n" }
}

fn on_disk<R>(work: fn() -> R fails io.Error) -> R {
  scenarios.main_host().run_function(() => work() catch e { panic("{e}") })
}

fn names_in(folder: Path) -> List<Text> { on_disk(() => io.list_names(folder)) }

// Returns the rows of one of the small scan's pictures, with dots for a missing pixel.
fn picture_rows(name: Str) -> List<Text> {
  file = scenarios.read_file_bytes(name) else panic("there's no such picture")
  decoding.pixels(file)
    .map(row => row.map(pixel => pixel.map(value => "{value}") else "....").join(" "))
}

test "pictures are straightened and joined" with scenarios {
  with_files(small_scan(), () => {
    expect run_command("scan out --all").exit_code == 0
    expect picture_rows("out/500nm.png") == [
      "1000 1010 2200 2210 .... ....",
      "1100 1110 1021 2110 2221 ....",
      "1200 1210 1121 2010 2121 ....",
      ".... .... 1221 .... 2021 ....",
    ]

    // At the last position, this wavelength fell off the sensor.
    expect picture_rows("out/600.5nm.png") == [
      ".... 1001 1011 2201 2211 ....",
      ".... 1101 1111 2101 2111 ....",
      ".... 1201 1211 2001 2011 ....",
      ".... .... .... .... .... ....",
    ]

    expect read_file("out/600.5nm-sources.csv")
      == "x,y,pixels,strip,line,line_step,position,band\n"
        + "1,0,3,0,0,1,0,1\n2,0,3,0,0,1,1,1\n3,0,3,1,2,-1,0,1\n4,0,3,1,2,-1,1,1\n"
  })
}

test "only the chosen wavelengths are drawn, each once" with scenarios {
  with_files(small_scan(), () => {
    expect_refusal("-w 700", "700 nm is outside the scan's 500 to 600.5 nm")
    expect run_command("scan out -w 590 --wavelength 601").exit_code == 0
    expect read_file("out/600.5nm-sources.csv") is not none
    expect read_file("out/500nm-sources.csv") is none
  })
}

test "a strip's own picture has all that it measured, and nothing of its neighbor's"
    with scenarios {
  with_files(small_scan(), () => {
    expect run_command("scan out -w 500 --strip 1 --strip 1").exit_code == 0
    expect picture_rows("out/500nm-strip-1.png") == [
      "2200 2210 .... ....",
      "2100 2110 2221 ....",
      "2000 2010 2121 ....",
      ".... .... 2021 ....",
    ]

    expect read_file("out/500nm-strip-1-sources.csv")
      == "x,y,pixels,strip,line,line_step,position,band\n"
        + "0,0,3,1,2,-1,0,0\n1,0,3,1,2,-1,1,0\n2,1,3,1,2,-1,2,1\n"
    expect names_in("out") == [
      "500nm-sources.csv",
      "500nm-strip-1-sources.csv",
      "500nm-strip-1.png",
      "500nm.png",
      "strips.csv",
    ]
  })
}

test "asking for strips changes no other result" with scenarios {
  with_files(small_scan(), () => {
    expect run_command("scan with --all -s 3,0 --strip 1 --strip 0")
      == run_command("scan without --all -s 3,0")
    expect names_in("with").size == names_in("without").size + 8
    for name in names_in("without") {
      expect scenarios.read_file_bytes("with/{name}") == scenarios.read_file_bytes("without/{name}")
    }
  })
}

test "a strip to draw has to be in the scan, and needs a wavelength" with scenarios {
  with_files(small_scan(), () => {
    before = names_in(".")
    for strip in [2, 3, -1] {
      expect_refusal(
        "--all --strip 0 --strip {strip}",
        "strip {strip} isn't one of the scan's 0 to 1",
      )
    }

    unchosen = run_command("scan out --spot 2,2 --strip 0")
    expect unchosen.exit_code == 2
      and unchosen.stderr.contains("--strip needs --wavelength or --all")
    expect names_in(".") == before
  })
}

test "strips too far apart for one picture are refused" with scenarios {
  with_files(small_scan(), () => {
    write_file("scan/scan.json", small_manifest.replace(`"x": 2`, `"x": 2147483647`))
    expect_refusal("--all", "a picture of 2147483651 x 4 is too large for PNG")
  })
}

test "a flagged overlap is reported on the terminal and in the results" with scenarios {
  with_files(small_scan(), () => {
    expect run_command("scan out") == CommandResult {
      stdout: "6 x 4 pixels\n"
        + "strips 0 and 1: FLAGGED and left at nominal, since they overlap too little\n",
    }

    expect read_file("out/strips.csv")
      == "strip,file,sweep,x,y,join,moved_x,moved_y,reason\n"
        + "0,a.raw,down,0,0,first,0,0,\n1,b.raw,up,2,0,flagged,0,0,too_small\n"
  })
}

// Assembles a scan, and checks its summary and the rows of strips.csv after the first strip's.
// The CSV writer quotes the whole of a row that has a negative number.
fn expect_joins(files: Map<Text, List<u8>>, summary: [Str], rows: [Str]) {
  with_files(files, () => {
    expect run_command("scan out --all") == CommandResult { stdout: summary.join("\n") + "\n" }
    expect (read_file("out/strips.csv") else "").lines()[2..] == rows
  })
}

const flagged = "FLAGGED and left at nominal, since "
const too_narrow = flagged + "their overlap is too narrow for the search radius"

test "strips that miss each other aren't aligned by a weave, side by side" with scenarios {
  nominal = straight_mosaic(positions: 16, bands: 1, lines: 100, corners: [(0, 0), (10, 0)])
  expect_joins(
    painted_scan(nominal, none, (strip, x, y, _) => speckle((x + 7 * strip) % 12, y, 0)),
    ["26 x 100 pixels", "strips 0 and 1: {too_narrow}"],
    ["1,1.raw,up,10,0,flagged,0,0,narrow"],
  )
}

test "nor are they with one below the other" with scenarios {
  nominal = straight_mosaic(positions: 32, bands: 1, lines: 60, corners: [(0, 0), (0, 54)])
  expect_joins(
    painted_scan(nominal, none, (strip, x, y, _) => speckle(x, (y + 7 * strip) % 12, 0)),
    ["32 x 114 pixels", "strips 0 and 1: {too_narrow}"],
    ["1,1.raw,up,0,54,flagged,0,0,narrow"],
  )
}

// The second strip is really at -1,2 from its nominal place, and its overlap with the third is
// blank.
fn three_narrow_strips(radius: Int?) -> Map<Text, List<u8>> {
  nominal = straight_mosaic(positions: 20, bands: 1, lines: 80, corners: [(0, 0), (12, 0), (24, 0)])
  painted_scan(nominal, radius, (strip, x, y, _) => match strip {
    0 => speckle(x, y, 0)
    1 if x < 22 => speckle(x - 1, y + 2, 0)
    else => 9000
  })
}

const unmatched = flagged + "their overlap has no detail that matches"

test "a narrow overlap that has another fault is flagged for that one" with scenarios {
  expect_joins(
    three_narrow_strips(radius: each(none, 2_147_483_647)),
    ["44 x 80 pixels", "strips 0 and 1: {too_narrow}", "strips 1 and 2: {unmatched}"],
    ["1,1.raw,up,12,0,flagged,0,0,narrow", "2,2.raw,down,24,0,flagged,0,0,no_match"],
  )
}

test "a smaller search radius lets a narrow overlap align" with scenarios {
  expect_joins(
    three_narrow_strips(radius: 3),
    ["43 x 82 pixels", "strips 0 and 1: aligned, -1,2 from nominal", "strips 1 and 2: {unmatched}"],
    [`"1","1.raw","up","11","2","aligned","-1","2",""`, "2,2.raw,down,23,2,flagged,0,0,no_match"],
  )
}

// At the corners of the search, these share 4 columns of `lines` - 8 rows.
fn two_narrow_strips(lines: Int) -> Map<Text, List<u8>> {
  nominal = straight_mosaic(positions: 16, bands: 1, lines: lines, corners: [(0, 0), (4, 0)])
  painted_scan(nominal, none, (strip, x, y, _) => speckle(x + strip, y - 2 * strip, 0))
}

test "256 shared pixels at the corners of the search are enough" with scenarios {
  expect_joins(
    two_narrow_strips(lines: 72),
    ["21 x 74 pixels", "strips 0 and 1: aligned, 1,-2 from nominal"],
    [`"1","1.raw","up","5","0","aligned","1","-2",""`],
  )
}

test "a line fewer is too narrow" with scenarios {
  expect_joins(
    two_narrow_strips(lines: 71),
    ["20 x 71 pixels", "strips 0 and 1: {too_narrow}"],
    ["1,1.raw,up,4,0,flagged,0,0,narrow"],
  )
}

// Two strips that overlap widely, in three bands, with a search radius of 2.
fn three_bands(seen: fn(Int, Int, Int, Int) -> u16) -> Map<Text, List<u8>> {
  nominal = straight_mosaic(positions: 16, bands: 3, lines: 40, corners: [(0, 0), (4, 0)])
  painted_scan(nominal, 2, seen)
}

test "detail that only shows in the last band aligns an overlap" with scenarios {
  expect_joins(
    three_bands((strip, x, y, band) => if band == 2 {
      speckle(x + strip, y - 2 * strip, 0)
    } else {
      9000
    }),
    ["21 x 42 pixels", "strips 0 and 1: aligned, 1,-2 from nominal"],
    [`"1","1.raw","up","5","0","aligned","1","-2",""`],
  )
}

test "spikes in the last band don't move a strip" with scenarios {
  files = three_bands((strip, x, y, band) => {
    is_spike = band == 2 and (x, y) == (10 + strip, 20 + strip)
    if is_spike { 32_382 } else { 12_353 + speckle(x + 1000 * strip, y, band) % 26 }
  })

  expect_joins(
    files,
    [
      "20 x 40 pixels",
      "strips 0 and 1: {flagged}their match depends on spikes, which may be faults of the sensor",
    ],
    ["1,1.raw,up,4,0,flagged,0,0,spikes"],
  )
}

// Three strips that overlap too little to align. With the skew, their own pictures are 7 x 9,
// 7 x 11 and 7 x 9.
fn three_small_strips(ties: [Tie]) -> Map<Text, List<u8>> {
  var nominal = straight_mosaic(positions: 6, bands: 2, lines: 8, corners: [(0, 0), (4, 0), (8, 0)])
  nominal.strips[1].lines = 10
  nominal.calibration.bands[1].position_shift = 1
  nominal.calibration.positions[5].row_shift = -1
  with_ties(painted_scan(nominal, 2, (strip, x, y, band) => speckle(x, y, 2 * strip + band)), ties)
}

// These say the same, either way round.
const two_ties = [tie((0, 5, 1), (1, 2, 6)), tie((1, 3, 8), (0, 6, 3))]

test "a tie moves a flagged strip beyond the search radius, and the next one follows"
    with scenarios {
  expect_joins(
    three_small_strips(two_ties),
    [
      "14 x 14 pixels",
      "strips 0 and 1: tied, -1,-5 from nominal",
      "strips 1 and 2: {flagged}they overlap too little",
    ],
    [`"1","1.raw","up","4","0","tied","-1","-5",""`, "2,2.raw,down,8,0,flagged,0,0,too_small"],
  )
}

test "ties.csv has each tie's pixel in the whole pictures" with scenarios {
  with_files(three_small_strips(two_ties), () => {
    expect run_command("scan out -w 400 --strip 0 --strip 1").exit_code == 0
    expect read_file("out/ties.csv") == "tie,x,y\n0,5,6\n1,6,8\n"
    own = [0, 1].map(strip => picture_rows("out/400nm-strip-{strip}.png"))
    expect own.map(rows => (rows[0].words().count(), rows.size)) == [(7, 9), (7, 11)]
  })
}

test "an empty list of ties is the same as none" with scenarios {
  with_files(three_small_strips([]), () => {
    expect run_command("scan out").exit_code == 0
    expect names_in("out") == ["strips.csv"]
  })
}

// Strips of 16 x 40 with a search radius of 2, which really lie `errors` away from their corners.
fn misplaced_strips(corners: [(Int, Int)], errors: [(Int, Int)]) -> Map<Text, List<u8>> {
  nominal = straight_mosaic(positions: 16, bands: 1, lines: 40, corners: corners)
  painted_scan(nominal, 2, (strip, x, y, _) => speckle(x + errors[strip].0, y + errors[strip].1, 0))
}

test "one tie between two rows moves a whole row" with scenarios {
  rows = misplaced_strips([(0, 0), (4, 0), (0, 40), (4, 40)], [(0, 0), (1, -2), (-1, -5), (0, -4)])
  expect_joins(
    with_ties(rows, [tie((3, 6, 1), (0, 10, 37))]),
    [
      "22 x 78 pixels",
      "strips 0 and 1: aligned, 1,-2 from nominal",
      "strips 1 and 2: tied, -2,-3 from nominal",
      "strips 2 and 3: aligned, 1,1 from nominal",
    ],
    [
      `"1","1.raw","up","6","0","aligned","1","-2",""`,
      `"2","2.raw","down","0","37","tied","-2","-3",""`,
      "3,3.raw,up,5,38,aligned,1,1,",
    ],
  )
}

test "a tie outranks a match, and the report says if they disagree" with scenarios {
  row = misplaced_strips([(0, 0), (4, 0), (8, 0), (12, 0)], [(0, 0), (1, -2), (0, -1), (0, 1)])
  expect_joins(
    with_ties(row, [tie((0, 10, 10), (1, 5, 12)), tie((1, 12, 20), (3, 5, 14))]),
    [
      "28 x 46 pixels",
      "strips 0 and 1: tied, 1,-2 from nominal",
      "strips 1 and 2: aligned, -1,1 from nominal",
      "strips 2 and 3: tied, 0,5 from nominal, but their match is at 0,2",
    ],
    [
      `"1","1.raw","up","5","0","tied","1","-2",""`,
      `"2","2.raw","down","8","1","aligned","-1","1",""`,
      "3,3.raw,up,12,6,tied,0,5,disagrees",
    ],
  )
}

// The middle strip is blank, and the outer two are tied at this pixel of the last.
fn tied_across_a_blank(x: Int, y: Int) -> Map<Text, List<u8>> {
  nominal = straight_mosaic(positions: 16, bands: 1, lines: 40, corners: [(0, 0), (4, 0), (8, 0)])
  files = painted_scan(nominal, 2, (strip, across, down, _) => {
    if strip == 1 { 9000 } else { speckle(across, down, 0) }
  })

  with_ties(files, [tie((0, 12, 20), (2, x, y))])
}

test "an overlap that rests on a nominal position stays flagged, and says if it was pulled"
    with scenarios {
  expect_joins(
    tied_across_a_blank(3, 17),
    [
      "25 x 43 pixels",
      "strips 0 and 1: {unmatched}",
      "strips 1 and 2: FLAGGED and pulled 1,3 from nominal, since their overlap has no detail that matches",
    ],
    ["1,1.raw,up,4,0,flagged,0,0,no_match", "2,2.raw,down,9,3,flagged,1,3,no_match"],
  )
}

test "if it ends up at nominal, it was left there" with scenarios {
  expect_joins(
    tied_across_a_blank(4, 20),
    ["24 x 40 pixels", "strips 0 and 1: {unmatched}", "strips 1 and 2: {unmatched}"],
    ["1,1.raw,up,4,0,flagged,0,0,no_match", "2,2.raw,down,8,0,flagged,0,0,no_match"],
  )
}

fn expect_faulty(ties: [Tie], message: Str) {
  with_files(three_small_strips(ties), () => {
    before = names_in(".")
    expect_refusal("-w 400", "scan.json: {message}")
    expect names_in(".") == before
  })
}

test "a tie that contradicts the earlier ones by a pixel is named before a later fault"
    with scenarios {
  expect_faulty(
    [
      tie((0, 5, 1), (1, 2, 6)),
      tie((1, 5, 4), (2, 1, 4)),
      tie((2, 0, 6), (0, 6, 1)),
      tie((9, 0, 0), (0, 0, 0)),
    ],
    "tie 2 contradicts the ties before it, which put 0,6 of strip 2 at 7,1 of strip 0",
  )
}

test "a tie's pixels have to be inside their strips' pictures, margins included" with scenarios {
  (x, y) = each((6, 9), (7, 8), (-1, 0), (0, -1), (Int.max_value(), Int.min_value()))
  (a, b) = each(((1, 0, 0), (2, x, y)), ((2, x, y), (1, 0, 0)))
  expect_faulty(
    [tie((0, 0, 0), (1, 6, 10)), tie(a, b)],
    "tie 1 names pixel {x},{y}, which is outside strip 2's 7 x 9 picture",
  )
}

test "a tie has to name two of the scan's strips" with scenarios {
  (a, b, problem) = each(
    (0, 3, "3, which isn't one of the scan's 0 to 2"),
    (-1, 0, "-1, which isn't one of the scan's 0 to 2"),
    (1, 1, "1 twice"),
  )
  expect_faulty([tie((a, 1, 1), (b, 1, 1))], "tie 0 names strip {problem}")
}

test "a single strip has nothing to join" with scenarios {
  with_files(small_scan(), () => {
    write_file("scan/scan.json", small_manifest.cut_text(`, {"file": "b.raw"`).0 + `]}`)
    expect run_command("scan out --all") == CommandResult { stdout: "4 x 4 pixels\n" }
  })
}

test "a spectrum gives each value's source, and marks what's missing" with scenarios {
  with_files(small_scan(), () => {
    expect run_command("scan out --spot 3,1 -s 4,1 -s 0,0 -s 3,1").exit_code == 0
    header = "wavelength,status,value,strip,line,position,band\n"
    expect read_file("out/spectrum-3-1.csv")
      == "{header}500,measured,2110,1,1,1,0\n600.5,measured,2101,1,1,0,1\n"
    expect read_file("out/spectrum-4-1.csv")
      == "{header}500,measured,2221,1,2,2,1\n600.5,measured,2111,1,1,1,1\n"
    expect read_file("out/spectrum-0-0.csv")
      == "{header}500,measured,1000,0,0,0,0\n600.5,missing,,,,,\n"
  })
}

test "a spot has to be a pixel of the picture" with scenarios {
  with_files(small_scan(), () => {
    for spot in ["6,0", "0,4", "-1,0", "0,-1"] {
      expect_refusal("-s {spot}", "spot {spot} is outside the 6 x 4 picture")
    }

    expect run_command("scan out -s 1.5,2").exit_code == 2
    expect run_command("scan out -s 5,3").exit_code == 0  // The refusals left no folder behind.
  })
}

test "a strip of the wrong size is refused" with scenarios {
  with_files(small_scan(), () => {
    for size in [0, 24, 35, 48] {
      write_file("scan/b.raw", List.filled(size, u8(0)))
      expect_refusal("", "b.raw has {size} bytes, but scan.json describes 36")
    }
  })
}

test "a strip has to be a file in the scan's folder" with scenarios {
  with_files(small_scan(), () => {
    write_file("scan/scan.json", small_manifest.replace("b.raw", "c.raw"))
    expect_refusal("", "scan/c.raw: no such file or folder")
    write_file("scan/scan.json", small_manifest.replace("b.raw", "../b.raw"))
    expect_refusal("", `scan.json: "../b.raw" isn't a plain path inside the scan's folder`)
  })
}

test "neither the scan nor an earlier result is ever replaced" with scenarios {
  with_files(small_scan(), () => {
    expect run_command("scan out -s 0,0").exit_code == 0
    for taken in ["out", "scan", "scan/a.raw"] {
      expect run_command("scan {taken} -s 1,1") == CommandResult {
        exit_code: 3,
        stderr: "assemble: can't create {taken}: it already exists\n",
      }
    }

    expect read_file("out/spectrum-0-0.csv") is not none
    expect read_file("out/spectrum-1-1.csv") is none
    expect scenarios.read_file_bytes("scan/a.raw") == small_strip(0)
  })
}

test "whatever fails, the results appear whole or not at all" with scenarios {
  with_files(small_scan(), () => check_all_or_nothing("scan out -w 500 -s 0,0 -s 3,1"))
}

test "so they do when several pictures are written side by side" with scenarios {
  set_time_limit(120s)
  with_files(small_scan(), () => check_all_or_nothing("scan out --all"))
}

test "and when a strip's own pictures follow the whole ones" with scenarios {
  set_time_limit(120s)
  with_files(small_scan(), () => check_all_or_nothing("scan out -w 500 --strip 1"))
}

fn results_in(folder: Str) -> List<List<u8>?> {
  ["strips.csv", "spectrum-3-0.csv", "500nm.png", "600.5nm.png"].map(
    name => scenarios.read_file_bytes("{folder}/{name}")
  )
}

test "a strip that shrinks during a run is refused, unless it has been read" with scenarios {
  set_time_limit(120s)
  with_files(small_scan(), () => {
    expect run_command("scan whole --all -s 3,0").exit_code == 0
    size = each(0, 35)
    var messages = Set<Text>()
    at_each_file_operation((edit pause) => {
      out = "out{pause.operation}"
      write_file("scan/b.raw", small_strip(1))
      (outcome, _) = pause.run("scan {out} --all -s 3,0", () => {
        write_file("scan/b.raw", small_strip(1)[..size])
      })

      messages.add(outcome.stderr)
      if outcome.stderr.is_empty() {
        expect outcome.exit_code == 0 and results_in(out) == results_in("whole")
      } else {
        expect outcome.exit_code == 1 and results_in(out).all(file => file is none)
      }
    })

    expect messages.keys() == [
      "assemble: b.raw has {size} bytes, but scan.json describes 36\n",
      "assemble: scan/b.raw: it has changed since it was read\n",
      "",
    ]
  })
}

// Changes a strip before each file operation in turn. The run has to be refused, or else give what
// it does for the scan either before or after the change.
fn check_change(strip: Int, change: fn(Str)) {
  file = if strip == 0 { "scan/a.raw" } else { "scan/b.raw" }
  expect run_command("scan before --all -s 3,0").exit_code == 0
  change(file)
  _ = run_command("scan after --all -s 3,0")
  at_each_file_operation((edit pause) => {
    out = "out{pause.operation}"
    write_file(file, small_strip(strip))
    (outcome, changed) = pause.run("scan {out} --all -s 3,0", () => {
      scenarios.wait(1s)
      change(file)
    })

    found = results_in(out)
    if outcome.exit_code == 0 {
      expect found == results_in("before") or found == results_in("after")
    } else {
      expect changed is not none
        and outcome.exit_code == 1
        and found.all(contents => contents is none)
    }
  })
}

type Change = rewritten | replaced | lengthened | removed

test "the results never mix two versions of a strip" with scenarios {
  set_time_limit(120s)
  (strip, change) = (each(0, 1), each(Change.all))
  with_files(small_scan(), () => check_change(strip, file => match change {
    :rewritten => write_file(file, small_strip(5))
    :replaced => {
      scenarios.remove_file(file)
      write_file(file, small_strip(5))
    }
    :lengthened => write_file(file, small_strip(5) + small_strip(6))
    :removed => scenarios.remove_file(file)
  }))
}

test "a run that's asked to stop, at any point, leaves whole results or nothing" with scenarios {
  set_time_limit(120s)
  with_files(small_scan(), () => {
    expect run_command("scan whole --all -s 3,0").exit_code == 0
    stop = each(SignalKind.int, SignalKind.term, SignalKind.hup)
    at_each_file_operation((edit pause) => {
      out = "out{pause.operation}"
      exit_code = pause.stop("scan {out} --all -s 3,0", stop)
      found = results_in(out)
      expect found == results_in("whole") or (exit_code != 0 and found.all(file => file is none))
      expect not names_in(".").any(name => name.starts_with("."))
    })
  })
}

test "two runs at once don't mix their results" with scenarios {
  with_files(small_scan(), () => check_concurrent("scan out -s 0,0", "scan out -s 3,1", busy: [
    "busy",
  ]))
}

test "a damaged description is used or refused, and never crashes" (
  is_manifest: Bool,
  position: u16,
  new_byte: u8?,
) with scenarios {
  var text = copy (if is_manifest { small_manifest } else { small_calibration }).bytes
  at = Int(position) % text.size
  likely = "0123456789-,.\"\n"
  if new_byte is some(byte) {
    text[at] = likely.get(byte % 32) else byte
  } else {
    text.truncate(at)
  }

  with_files(small_scan(), () => {
    write_file(if is_manifest { "scan/scan.json" } else { "scan/calibration.csv" }, text)
    outcome = run_command("scan out --all")
    has_results = read_file("out/strips.csv") is not none
    expect outcome.exit_code == if has_results { 0 } else { 1 }
    expect outcome.stderr.is_empty() == has_results
  })
}

const two_strips = `{"positions": 4, "bands": 2, "interleave": "bil", "first_sweep": "down",`
  + `"strips": [{"file": "s0.raw", "lines": 5, "x": 0, "y": 0},`
  + `{"file": "s1.raw", "lines": 5, "x": 3, "y": 0}], "search_radius": 2`

const no_skew = """
  kind,index,wavelength,position_shift,band_shift,row_shift
  band,0,500,0,,
  band,1,600,0,,
  position,0,,,0,0
  position,1,,,0,0
  position,2,,,0,0
  position,3,,,0,0
  """

// Two tries at one scan, in scan/ and tied/.
fn two_tries() -> Map<Text, List<u8>> {
  tied = `, "ties": [{"a": {"strip": 0, "x": 3, "y": 2}, "b": {"strip": 1, "x": 1, "y": 0}}]`
  first = "T0I0X0L0Z0W0X0U0Q0A0O0Y0H0U0B0F0D0L0P0H0M0R0D0S0H0A0X0G0N0I0F0Y0M0F0Y0Z0C0E0T0T0"
  second = "O0E0E0A0A0G0Y0G0F0F0J0K0G0R0V0U0G0F0W0G0M0J0A0L0N0F0E0I0C0K0J0T0S0A0T0V0W0K0C0J0"
  var files = Map<Text, List<u8>>()
  for (folder, more) in [("scan", ""), ("tied", tied)] {
    files["{folder}/scan.json"] = concat([two_strips, more, "}"])
    files["{folder}/calibration.csv"] = no_skew.bytes
    files["{folder}/s0.raw"] = first.bytes
    files["{folder}/s1.raw"] = second.bytes
  }

  files
}

const untied_summary = "7 x 5 pixels\nstrips 0 and 1: {flagged}they overlap too little\n"

// Returns the name, kind and bytes of everything below a folder.
fn tree_of(folder: Path) -> List<(Text, system.FileKind, List<u8>)> {
  on_disk(() => io.walk(folder, _ => true).map(entry => {
    path = folder.inside(entry.name) else panic("a walk stays inside its folder")
    (entry.name, entry.stat.kind, if entry.stat.kind is :file { io.read(path) } else { [] })
  }))
}

test "--replace leaves just what a run into a new folder would" with scenarios {
  with_files(two_tries(), () => {
    expect run_command("scan out -w 500 --strip 1 -s 1,1 --replace")
      == CommandResult { stdout: untied_summary }
    expect run_command("scan first -w 500 --strip 1 -s 1,1").stdout == untied_summary
    expect tree_of("out") == tree_of("first")

    expect run_command("tied out -w 600 --replace")
      == CommandResult { stdout: "6 x 7 pixels\nstrips 0 and 1: tied, -1,2 from nominal\n" }
    expect names_in("out") == ["600nm-sources.csv", "600nm.png", "strips.csv", "ties.csv"]
    expect run_command("tied out -w 600")
      == CommandResult { exit_code: 3, stderr: "assemble: can't create out: it already exists\n" }
    expect run_command("tied second -w 600").exit_code == 0
    expect tree_of("out") == tree_of("second")
  })
}

test "nothing that OUT held is kept, and its links aren't followed" with scenarios {
  with_files(two_tries(), () => {
    for name in ["strips.csv", "ties.csv", "500nm.png", "crops/hand.png", ".hidden"] {
      write_file("out/{name}", "old")
    }

    on_disk(() => file_details.make_symlink("../scan", "out/crops/source"))
    (beside, scan) = (names_in("."), tree_of("scan"))
    expect run_command("--replace scan out -s 2,3") == CommandResult { stdout: untied_summary }
    expect names_in("out") == ["spectrum-2-3.csv", "strips.csv"]
    expect names_in(".") == beside and tree_of("scan") == scan
  })
}

test "an empty folder can be replaced, but only with --replace" with scenarios {
  with_files(two_tries(), () => {
    on_disk(() => io.make_folders("out"))
    expect run_command("scan out").exit_code == 3
    expect run_command("scan out/ --replace") == CommandResult { stdout: untied_summary }
    expect names_in("out") == ["strips.csv"]
  })
}

fn expect_kept(scan: Str, out: Str, reason: Str) {
  before = tree_of(".")
  expect run_command("{scan} {out} --all --replace")
    == CommandResult { exit_code: 3, stderr: "assemble: can't create {out}: {reason}\n" }
  expect tree_of(".") == before
}

const not_results = "it isn't empty and has no file named strips.csv, so it can't be replaced"
const holds_manifest = "it holds a scan.json, so it can't be replaced"
const holds_scan = "it holds the scan or a part of it, so it can't be replaced"

test "a folder without a file named strips.csv directly inside isn't replaced" with scenarios {
  with_files(two_tries(), () => {
    write_file("letters/loan.txt", "Dear registrar\n")
    write_file("tries/first/strips.csv", "old")
    write_file("hidden/.notes", "old")
    write_file("nested/strips.csv/strips.csv", "old")
    write_file("alike/Strips.csv", "old")
    on_disk(() => {
      io.make_folders("hollow/empty")
      io.make_folders("linked")
      file_details.make_symlink("../tries/first/strips.csv", "linked/strips.csv")
    })

    for out in ["letters", "tries", "hidden", "nested", "alike", "hollow", "linked"] {
      expect_kept("scan", out, not_results)
    }

    expect_kept("scan", "scan", holds_manifest)
    expect_kept("letters", "scan", holds_manifest)  // The two names are the wrong way round.
  })
}

test "nor is a file or a link, wherever it leads" with scenarios {
  with_files(two_tries(), () => {
    write_file("out", "a file\n")
    write_file("results/strips.csv", "old")
    on_disk(() => {
      file_details.make_symlink("results", "latest")
      file_details.make_symlink("nowhere", "broken")
    })

    expect_kept("scan", "out", "it's a file, and only a folder can be replaced")
    for out in ["latest", "latest/", "broken"] {
      expect_kept("scan", out, "it's a link, and only a folder can be replaced")
    }
  })
}

test "nor is the scan's folder or one above it, even with a strips.csv" with scenarios {
  with_files(two_tries(), () => {
    write_file("scan/strips.csv", "old")
    write_file("out/strips.csv", "old")
    on_disk(() => {
      io.make_folders("out/saved")
      io.rename("tied", "out/saved/tied")
      file_details.make_symlink("out/saved/tied", "shortcut")
      file_details.make_symlink(".", "here")
    })

    for out in ["scan", "./scan/", "out/../scan", "here/scan"] {
      expect_kept("scan", out, holds_manifest)
    }

    for scan in ["out/saved/tied", "shortcut"] { expect_kept(scan, "out", holds_manifest) }
  })
}

test "results inside the scan's folder can be replaced, if the scan doesn't need them"
    with scenarios {
  with_files(two_tries(), () => {
    on_disk(() => {
      io.make_folders("scan/output")
      io.rename("scan/s1.raw", "scan/output/s1.raw")
      file_details.make_symlink("output/s1.raw", "scan/s1.raw")
    })

    scan = tree_of("scan")
    expect run_command("scan scan/out --all --replace").exit_code == 0
    on_disk(() => {
      file_details.make_symlink("../s0.raw", "scan/out/shortcut")
      file_details.make_hard_link("scan/s0.raw", "scan/out/backup")
    })

    expect run_command("scan scan/out --replace") == CommandResult { stdout: untied_summary }
    expect names_in("scan/out") == ["strips.csv"]
    on_disk(() => io.remove_tree("scan/out"))
    expect tree_of("scan") == scan
  })
}

test "a folder that holds a listed strip isn't replaced" with scenarios {
  with_files(two_tries(), () => {
    write_file("scan/scan.json", two_strips.replace("s1.raw", "out/raw/s1.raw") + "}")
    write_file("scan/out/strips.csv", "old")
    write_file("scan/out/raw/strips.csv", "old")
    on_disk(() => io.rename("scan/s1.raw", "scan/out/raw/s1.raw"))
    for out in ["scan/out", "scan/out/raw"] { expect_kept("scan", out, holds_scan) }
  })
}

test "nor is one that a link of the scan leads into, or through" with scenarios {
  name = each("scan.json", "calibration.csv", "s1.raw")
  (moved, link) = each(
    ("out/file", "out/file"),
    ("out/file", "/here/scan/out/file"),
    ("out/file", "./alias//file"),
    ("file", "out/back"),
    ("file", "/here/scan/alias/back"),
    ("file", "alias/../file"),
  )
  with_files(two_tries(), () => {
    write_file("scan/out/strips.csv", "old")
    on_disk(() => {
      io.rename("scan/{name}", Path.inside("scan", moved) else panic("it's a plain path"))
      file_details.make_symlink(system.any_path(link), "scan/{name}")
      file_details.make_symlink("out", "scan/alias")
      file_details.make_symlink("../file", "scan/out/back")
    })

    expect_kept("scan", "scan/out", holds_scan)
    for _ in 0..2 {
      expect run_command("scan scan/other --replace").exit_code == 0
    }
  })
}

test "a run that's refused for its scan or its options keeps the last results" with scenarios {
  with_files(small_scan(), () => {
    expect run_command("scan out --all").exit_code == 0
    before = tree_of(".")
    expect_refusal("--replace -s 6,0", "spot 6,0 is outside the 6 x 4 picture")
    write_file("scan/b.raw", "")
    expect_refusal("--replace", "b.raw has 0 bytes, but scan.json describes 36")
    write_file("scan/b.raw", small_strip(1))
    expect tree_of(".") == before
  })
}

test "--help lists --replace" with scenarios {
  with_files(small_scan(), () => {
    expect run_command("--help").stdout.contains("\n  --replace ")
  })
}

// Runs a test's commands beside the small scan, and the results of an earlier try in out/.
fn with_last_try(scene: fn()) {
  with_files(small_scan(), () => {
    expect run_command("scan out -s 1,1").exit_code == 0
    write_file("out/crops/hand.png", "old")
    scene()
  })
}

test "whatever fails, OUT holds the whole of the old results or of the new" with scenarios {
  set_time_limit(120s)
  with_last_try(() => check_all_or_nothing("scan out -w 500 --replace"))
}

test "two runs that replace one folder don't mix their results" with scenarios {
  set_time_limit(120s)
  (first, second) = ("scan out -s 0,0 --replace", "scan out -s 3,1 --replace")
  if each(true, false) {
    with_last_try(() => check_concurrent(first, second, busy: ["busy"]))
  } else {
    with_files(small_scan(), () => check_concurrent(first, second, busy: ["busy"]))
  }
}

test "a replacement that's asked to stop leaves the old results or the new, and no more"
    with scenarios {
  set_time_limit(120s)
  with_last_try(() => {
    expect run_command("scan whole -w 500").exit_code == 0
    (last, whole, beside) = (tree_of("out"), tree_of("whole"), names_in("."))
    at_each_file_operation((edit pause) => {
      exit_code = pause.stop("scan out -w 500 --replace", :int)
      expect tree_of("out") == whole or (exit_code != 0 and tree_of("out") == last)
      expect names_in(".") == beside
      expect run_command("scan out -s 1,1 --replace").exit_code == 0
      write_file("out/crops/hand.png", "old")
    })
  })
}

test "a document that appears in a new or empty OUT is kept, whenever it comes" with scenarios {
  set_time_limit(120s)
  was_empty = each(true, false)
  with_files(small_scan(), () => {
    at_each_file_operation((edit pause) => {
      out = "out{pause.operation}"
      if was_empty { on_disk(() => io.make_folders("./{out}")) }
      (outcome, saved) =
        pause.run("scan {out} --replace", () => { write_file("{out}/loan.txt", "Dear registrar") })

      expect (read_file("{out}/loan.txt") is not none) == (saved is not none)
      expect outcome.exit_code == if read_file("{out}/strips.csv") is none { 3 } else { 0 }
    })
  })
}

fn is_picture_begun() -> Bool {
  scenarios.main_host().edit_disk(disk => disk.files.any((name, _) => name.ends_with("500nm.png")))
}

test "a folder that stops being one of results before the pictures are drawn is kept"
    with scenarios {
  set_time_limit(120s)
  with_last_try(() => {
    at_each_file_operation((edit pause) => {
      write_file("out/strips.csv", "old")
      (outcome, was_begun) = pause.run("scan out -w 500 --replace", () => {
        scenarios.remove_file("out/strips.csv")
        is_picture_begun()
      })

      expect outcome.exit_code == 3 and names_in("out") == ["crops", "spectrum-1-1.csv"]
      pause.is_last = was_begun == true
    })
  })
}

test "results are replaced on a disk that can't swap two folders, as exFAT can't" with scenarios {
  with_last_try(() => {
    scenarios.main_host().edit_disk(disk => disk.supports_swaps = false)
    beside = names_in(".")
    expect run_command("scan out --replace").exit_code == 0
    expect names_in("out") == ["strips.csv"] and names_in(".") == beside
  })
}

test "a folder that couldn't all be removed is left whole" with scenarios {
  with_files(small_scan(), () => {
    scenarios.main_host().edit_disk(disk => disk.user = 1000)
    write_file("out/strips.csv", "old")
    write_file("out/crops/hand.png", "old")
    on_disk(() => file_details.chmod("out/crops", 0o555))
    expect_kept("scan", "out", "access is denied")
  })
}

test "a folder that holds another scan isn't replaced" with scenarios {
  (out, verso) = each(("out", "out/back/verso"), ("verso", "verso"))
  with_files(two_tries(), () => {
    for name in names_in("tied") {
      write_file("{verso}/{name}", read_file("tied/{name}") else panic("it was listed"))
    }

    write_file("{out}/strips.csv", "old")
    expect_kept("scan", out, holds_manifest)
    expect run_command("{verso} again --all").exit_code == 0
  })
}

type Thing = file | folder | broken_link

test "nor is one that holds anything named scan.json, however deep" with scenarios {
  (thing, depth, has_results) = (each(Thing.all), each(0, 1, 70), each(true, false))
  with_files(two_tries(), () => {
    if has_results { write_file("out/strips.csv", "old") }
    parent = Path.inside(".", "out" + "/.in".repeat(depth)) else panic("it's a plain path")
    on_disk(() => {
      io.make_folders(parent)
      match thing {
        :file => io.save("{parent}/scan.json", "")
        :folder => io.make_folders("{parent}/scan.json")
        :broken_link => file_details.make_symlink("nowhere", "{parent}/scan.json")
      }
    })

    expect_kept("scan", "out", holds_manifest)
  })
}

test "a scan that's been made read-only is named as the reason too" with scenarios {
  with_files(small_scan(), () => {
    scenarios.main_host().edit_disk(disk => disk.user = 1000)
    write_file("out/strips.csv", "old")
    write_file("out/verso/scan.json", "old")
    on_disk(() => {
      file_details.chmod("out/verso", 0o555)
      file_details.chmod("out", each(0o755, 0o555))
    })

    expect_kept("scan", "out", holds_manifest)
    scenarios.main_host().edit_disk(disk => disk.user = 1001)
    expect_kept("scan", "out", holds_manifest)
  })
}

test "names that are only like scan.json don't keep a folder" with scenarios {
  with_last_try(() => {
    for name in ["scan.json.bak", "crops/old-scan.json"] { write_file("out/{name}", "old") }
    expect run_command("scan out --replace").exit_code == 0
  })
}

test "a scan that's saved in OUT is kept, whenever it comes" with scenarios {
  set_time_limit(120s)
  can_swap = each(true, false)
  with_files(small_scan(), () => {
    scenarios.main_host().edit_disk(disk => disk.supports_swaps = can_swap)
    at_each_file_operation((edit pause) => {
      out = "out{pause.operation}"
      write_file("{out}/strips.csv", "old")
      (outcome, saved) = pause.run("scan {out} --replace", () => {
        is_there = read_file("{out}/strips.csv") is not none  // Without swaps, it's briefly gone.
        if is_there { write_file("{out}/back/scan.json", "verso") }
        is_there
      })

      expect (read_file("{out}/back/scan.json") is not none) == (saved == true)
      if read_file("{out}/strips.csv") == "old" {
        expect outcome == CommandResult {
          exit_code: 3,
          stderr: "assemble: can't create {out}: {holds_manifest}\n",
        }

        expect names_in("./{out}") == ["back", "strips.csv"]
      } else {
        expect outcome.exit_code == 0
      }

      expect not names_in(".").any(name => name.starts_with("."))
    })
  })
}

// Returns a folder's mode and group.
fn access_to(folder: Path) -> (Int, Int) {
  details = on_disk(() => file_details.metadata(folder, follow: false)) else panic("it's missing")
  (details.mode, details.group)
}

test "a shared folder is still shared after it's replaced" with scenarios {
  mode = each(0o770, 0o2775)
  with_last_try(() => {
    on_disk(() => file_details.chmod("out", mode))
    expect run_command("scan out --replace").exit_code == 0
    expect access_to("out") == (mode, 0)
  })
}

const other_group =
  "its group isn't the one that a new folder would get, so replacing it would lock that group out"

test "a folder that's refused for its group is said to be" with scenarios {
  with_last_try(() => {
    on_disk(() => {
      file_details.chown("out", none, 100)
      file_details.chmod("out", 0o775)
    })

    for out in ["out", "out/", "/here/out"] { expect_kept("scan", out, other_group) }
  })
}

test "nobody's access to OUT changes, whatever its mode, its group and the umask" (
  bits: u16,
  umask: u8,
  is_empty: Bool,
  has_other_group: Bool,
) with scenarios {
  (mode, group) = (Int(bits & 0o7777) | 0o700, if has_other_group { 100 } else { 0 })
  with_files(small_scan(), () => {
    scenarios.main_host().edit_disk(disk => disk.default_umask = umask & 0o77)
    if not is_empty { write_file("out/strips.csv", "old") }
    on_disk(() => {
      io.make_folders("out")
      file_details.chown("out", none, group)
      file_details.chmod("out", mode)
    })

    if has_other_group and not is_empty and (mode >> 3) & 7 != mode & 7 {
      expect_kept("scan", "out", other_group)
    } else {
      expect run_command("scan out --replace").exit_code == 0
    }

    expect access_to("out") == (mode, group)
  })
}

test "the group isn't blamed if OUT's parent passes it on" with scenarios {
  with_files(small_scan(), () => {
    write_file("lab/out/strips.csv", "old")
    on_disk(() => {
      file_details.chown("lab/out", none, 100)
      file_details.chmod("lab/out", 0o2770)
      file_details.chown("lab", none, 100)
      file_details.chmod("lab", 0o2550)
    })

    expect_kept("scan", "lab/out", "access is denied")
  })
}

test "results are replaced on a disk that has one mode for everything" with scenarios {
  with_files(small_scan(), () => {
    scenarios.main_host().edit_disk(disk => disk.fixed_mode = 0o777)
    for _ in 0..2 { expect run_command("scan out --replace").exit_code == 0 }
  })
}

// Two strips of 40 x 64 that nominally overlap by 20, for the default search radius. `seen` gives a
// value from its position and line, and its place on the painting.
fn two_wide_strips(error: (Int, Int), seen: fn(Int, Int, F64, F64) -> F64) -> Map<Text, List<u8>> {
  nominal = straight_mosaic(positions: 40, bands: 1, lines: 64, corners: [(0, 0), (20, 0)])
  painted_scan(nominal, none, (strip, x, y, _) => {
    (position, line) = (x - nominal.strips[strip].x, nominal.strips[strip].flip(y))
    value = seen(position, line, F64(x + strip * error.0), F64(y + strip * error.1))
    u16(value.round().to_int_clamped(0, 65_535))
  })
}

const ambiguous = flagged + "their overlap's detail fits more than one position"

test "stuck or dim positions don't fix a strip's place along a level edge" with scenarios {
  is_stuck = each(true, false)
  files = two_wide_strips((0, 0), (position, _, _, y) => {
    paint = if y < 32.0 { 28_000.0 } else { 13_950.0 }
    if position is not 8 | 33 { paint } else if is_stuck { 8224.0 } else { paint / 2.0 }
  })

  expect_joins(
    files,
    ["60 x 64 pixels", "strips 0 and 1: {ambiguous}"],
    ["1,1.raw,up,20,0,flagged,0,0,ambiguous"],
  )
}

test "a stuck position doesn't push a strip off its detail, and is drawn as measured"
    with scenarios {
  files = two_wide_strips((1, -2), (position, _, x, y) => {
    if position == 22 { return 8224.0 }
    (if y < 32.0 { 28_000.0 } else { 18_000.0 }) + 3000.0 * (x / 5.0 + 2.0 * (y / 5.0).sin()).sin()
  })

  with_files(files, () => {
    expect run_command("scan out --all")
      == CommandResult { stdout: "61 x 66 pixels\nstrips 0 and 1: aligned, 1,-2 from nominal\n" }
    expect picture_rows("out/400nm.png")[2..].all(row => row.words().get(22) == "8224")
  })
}

// How bright a lamp is in each line, if it flickers by 3% every ten.
fn flicker(line: Int) -> F64 { 1.0 + 0.03 * (math.tau * F64(line) / 10.0).sin() }

test "a flickering lamp doesn't pull the match away from where a tie puts it" with scenarios {
  files = two_wide_strips((1, -2), (_, line, x, y) => {
    flicker(line) * (20_000.0 + 3000.0 * (x / 5.0 + 2.0 * (y / 21.0).sin()).sin())
  })

  expect_joins(
    with_ties(files, [tie((0, 30, 30), (1, 9, 32))]),
    ["61 x 66 pixels", "strips 0 and 1: tied, 1,-2 from nominal"],
    [`"1","1.raw","up","21","0","tied","1","-2",""`],
  )
}

test "detail is aligned under a flickering lamp" with scenarios {
  files = two_wide_strips((-3, 2), (_, line, x, y) => {
    waves = (0.6 * x + 2.0 * (0.21 * y).sin()).sin() + (0.5 * y + (0.3 * x).sin()).sin()
    flicker(line) * (20_000.0 + 3000.0 * waves)
  })

  expect_joins(
    files,
    ["57 x 66 pixels", "strips 0 and 1: aligned, -3,2 from nominal"],
    [`"1","1.raw","up","17","2","aligned","-3","2",""`],
  )
}

test "a weave that fits between two pixels doesn't move a strip by a whole thread" with scenarios {
  nominal = straight_mosaic(positions: 44, bands: 1, lines: 200, corners: [(0, 0), (20, 0)])
  files = painted_scan(nominal, none, (strip, x, y, _) => {
    hole = gap(F64(x), 12.0) * gap(F64(y) + 6.5 * F64(strip), 12.5)
    u16((30_000.0 - 10_000.0 * hole).to_int_clamped(0, 65_535))
  })

  expect_joins(
    files,
    ["64 x 200 pixels", "strips 0 and 1: {ambiguous}"],
    ["1,1.raw,up,20,0,flagged,0,0,ambiguous"],
  )
}

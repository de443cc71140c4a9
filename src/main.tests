// The tests in command/ run the real main through `with_files`.
import math
import unix { SignalKind }
import server/scenarios {
  CommandResult, check_all_or_nothing, check_concurrent, read_file, run_command, write_file,
}
import ./fixtures { gap, painted_scan, speckle, straight_mosaic, tie, with_ties }
import ./manifest { Tie }
import ./command/machine {
  at_each_file_operation, expect_joins, expect_refusal, flagged, holds_manifest, names_in, on_disk,
  picture_rows, tree_of, unmatched,
}
import ./command/small_scans {
  small_calibration, small_manifest, small_scan, small_strip, with_last_try,
}

// Runs a test's commands on a machine that starts with these files.
pub fn with_files(files: Map<Text, List<u8>>, scene: fn()) {
  var listed = List<(Str, [u8])>()
  for path, contents in files { listed.push((path, contents)) }
  scenarios.run(main, autostart: false, files: listed, scene)
}

test "pictures are straightened and joined" with scenarios {
  with_files(small_scan(), () => {
    expect run_command("scan out --all").exit_code == 0
    expect picture_rows("out/500nm.png") == [
      "1000 1010 2200 2210 .... ....",
      "1100 1110 1021 2110 2221 ....",
      "1200 1210 1121 2010 2121 ....",
      ".... .... 1221 .... 2021 ....",
    ]

    // At the last position, this wavelength fell off the sensor.
    expect picture_rows("out/600.5nm.png") == [
      ".... 1001 1011 2201 2211 ....",
      ".... 1101 1111 2101 2111 ....",
      ".... 1201 1211 2001 2011 ....",
      ".... .... .... .... .... ....",
    ]

    expect read_file("out/600.5nm-sources.csv")
      == "x,y,pixels,strip,line,line_step,position,band\n"
        + "1,0,3,0,0,1,0,1\n2,0,3,0,0,1,1,1\n3,0,3,1,2,-1,0,1\n4,0,3,1,2,-1,1,1\n"
  })
}

test "only the chosen wavelengths are drawn, each once" with scenarios {
  with_files(small_scan(), () => {
    expect_refusal("-w 700", "700 nm is outside the scan's 500 to 600.5 nm")
    expect run_command("scan out -w 590 --wavelength 601").exit_code == 0
    expect read_file("out/600.5nm-sources.csv") is not none
    expect read_file("out/500nm-sources.csv") is none
  })
}

test "a strip's own picture has all that it measured, and nothing of its neighbor's"
    with scenarios {
  with_files(small_scan(), () => {
    expect run_command("scan out -w 500 --strip 1 --strip 1").exit_code == 0
    expect picture_rows("out/500nm-strip-1.png") == [
      "2200 2210 .... ....",
      "2100 2110 2221 ....",
      "2000 2010 2121 ....",
      ".... .... 2021 ....",
    ]

    expect read_file("out/500nm-strip-1-sources.csv")
      == "x,y,pixels,strip,line,line_step,position,band\n"
        + "0,0,3,1,2,-1,0,0\n1,0,3,1,2,-1,1,0\n2,1,3,1,2,-1,2,1\n"
    expect names_in("out") == [
      "500nm-sources.csv",
      "500nm-strip-1-sources.csv",
      "500nm-strip-1.png",
      "500nm.png",
      "strips.csv",
    ]
  })
}

test "asking for strips changes no other result" with scenarios {
  with_files(small_scan(), () => {
    expect run_command("scan with --all -s 3,0 --strip 1 --strip 0")
      == run_command("scan without --all -s 3,0")
    expect names_in("with").size == names_in("without").size + 8
    for name in names_in("without") {
      expect scenarios.read_file_bytes("with/{name}") == scenarios.read_file_bytes("without/{name}")
    }
  })
}

test "a strip to draw has to be in the scan, and needs a wavelength" with scenarios {
  with_files(small_scan(), () => {
    before = names_in(".")
    for strip in [2, 3, -1] {
      expect_refusal(
        "--all --strip 0 --strip {strip}",
        "strip {strip} isn't one of the scan's 0 to 1",
      )
    }

    unchosen = run_command("scan out --spot 2,2 --strip 0")
    expect unchosen.exit_code == 2
      and unchosen.stderr.contains("--strip needs --wavelength or --all")
    expect names_in(".") == before
  })
}

test "strips too far apart for one picture are refused" with scenarios {
  with_files(small_scan(), () => {
    write_file("scan/scan.json", small_manifest.replace(`"x": 2`, `"x": 2147483647`))
    expect_refusal("--all", "a picture of 2147483651 x 4 is too large for PNG")
  })
}

test "a flagged overlap is reported on the terminal and in the results" with scenarios {
  with_files(small_scan(), () => {
    expect run_command("scan out") == CommandResult {
      stdout: "6 x 4 pixels\n"
        + "strips 0 and 1: FLAGGED and left at nominal, since they overlap too little\n",
    }

    expect read_file("out/strips.csv")
      == "strip,file,sweep,x,y,join,moved_x,moved_y,reason\n"
        + "0,a.raw,down,0,0,first,0,0,\n1,b.raw,up,2,0,flagged,0,0,too_small\n"
  })
}

const too_narrow = flagged + "their overlap is too narrow for the search radius"

test "strips that miss each other aren't aligned by a weave, side by side" with scenarios {
  nominal = straight_mosaic(positions: 16, bands: 1, lines: 100, corners: [(0, 0), (10, 0)])
  expect_joins(
    painted_scan(nominal, none, (strip, x, y, _) => speckle((x + 7 * strip) % 12, y, 0)),
    ["26 x 100 pixels", "strips 0 and 1: {too_narrow}"],
    ["1,1.raw,up,10,0,flagged,0,0,narrow"],
  )
}

test "nor are they with one below the other" with scenarios {
  nominal = straight_mosaic(positions: 32, bands: 1, lines: 60, corners: [(0, 0), (0, 54)])
  expect_joins(
    painted_scan(nominal, none, (strip, x, y, _) => speckle(x, (y + 7 * strip) % 12, 0)),
    ["32 x 114 pixels", "strips 0 and 1: {too_narrow}"],
    ["1,1.raw,up,0,54,flagged,0,0,narrow"],
  )
}

// The second strip is really at -1,2 from its nominal place, and its overlap with the third is
// blank.
fn three_narrow_strips(radius: Int?) -> Map<Text, List<u8>> {
  nominal = straight_mosaic(positions: 20, bands: 1, lines: 80, corners: [(0, 0), (12, 0), (24, 0)])
  painted_scan(nominal, radius, (strip, x, y, _) => match strip {
    0 => speckle(x, y, 0)
    1 if x < 22 => speckle(x - 1, y + 2, 0)
    else => 9000
  })
}

test "a narrow overlap that has another fault is flagged for that one" with scenarios {
  expect_joins(
    three_narrow_strips(radius: each(none, 2_147_483_647)),
    ["44 x 80 pixels", "strips 0 and 1: {too_narrow}", "strips 1 and 2: {unmatched}"],
    ["1,1.raw,up,12,0,flagged,0,0,narrow", "2,2.raw,down,24,0,flagged,0,0,no_match"],
  )
}

test "a smaller search radius lets a narrow overlap align" with scenarios {
  expect_joins(
    three_narrow_strips(radius: 3),
    ["43 x 82 pixels", "strips 0 and 1: aligned, -1,2 from nominal", "strips 1 and 2: {unmatched}"],
    [`"1","1.raw","up","11","2","aligned","-1","2",""`, "2,2.raw,down,23,2,flagged,0,0,no_match"],
  )
}

// At the corners of the search, these share 4 columns of `lines` - 8 rows.
fn two_narrow_strips(lines: Int) -> Map<Text, List<u8>> {
  nominal = straight_mosaic(positions: 16, bands: 1, lines: lines, corners: [(0, 0), (4, 0)])
  painted_scan(nominal, none, (strip, x, y, _) => speckle(x + strip, y - 2 * strip, 0))
}

test "256 shared pixels at the corners of the search are enough" with scenarios {
  expect_joins(
    two_narrow_strips(lines: 72),
    ["21 x 74 pixels", "strips 0 and 1: aligned, 1,-2 from nominal"],
    [`"1","1.raw","up","5","0","aligned","1","-2",""`],
  )
}

test "a line fewer is too narrow" with scenarios {
  expect_joins(
    two_narrow_strips(lines: 71),
    ["20 x 71 pixels", "strips 0 and 1: {too_narrow}"],
    ["1,1.raw,up,4,0,flagged,0,0,narrow"],
  )
}

// Two strips that overlap widely, in three bands, with a search radius of 2.
fn three_bands(seen: fn(Int, Int, Int, Int) -> u16) -> Map<Text, List<u8>> {
  nominal = straight_mosaic(positions: 16, bands: 3, lines: 40, corners: [(0, 0), (4, 0)])
  painted_scan(nominal, 2, seen)
}

test "detail that only shows in the last band aligns an overlap" with scenarios {
  expect_joins(
    three_bands((strip, x, y, band) => if band == 2 {
      speckle(x + strip, y - 2 * strip, 0)
    } else {
      9000
    }),
    ["21 x 42 pixels", "strips 0 and 1: aligned, 1,-2 from nominal"],
    [`"1","1.raw","up","5","0","aligned","1","-2",""`],
  )
}

test "spikes in the last band don't move a strip" with scenarios {
  files = three_bands((strip, x, y, band) => {
    is_spike = band == 2 and (x, y) == (10 + strip, 20 + strip)
    if is_spike { 32_382 } else { 12_353 + speckle(x + 1000 * strip, y, band) % 26 }
  })

  expect_joins(
    files,
    [
      "20 x 40 pixels",
      "strips 0 and 1: {flagged}their match depends on spikes, which may be faults of the sensor",
    ],
    ["1,1.raw,up,4,0,flagged,0,0,spikes"],
  )
}

// Three strips that overlap too little to align. With the skew, their own pictures are 7 x 9,
// 7 x 11 and 7 x 9.
fn three_small_strips(ties: [Tie]) -> Map<Text, List<u8>> {
  var nominal = straight_mosaic(positions: 6, bands: 2, lines: 8, corners: [(0, 0), (4, 0), (8, 0)])
  nominal.strips[1].lines = 10
  nominal.calibration.bands[1].position_shift = 1
  nominal.calibration.positions[5].row_shift = -1
  with_ties(painted_scan(nominal, 2, (strip, x, y, band) => speckle(x, y, 2 * strip + band)), ties)
}

// These say the same, either way round.
const two_ties = [tie((0, 5, 1), (1, 2, 6)), tie((1, 3, 8), (0, 6, 3))]

test "a tie moves a flagged strip beyond the search radius, and the next one follows"
    with scenarios {
  expect_joins(
    three_small_strips(two_ties),
    [
      "14 x 14 pixels",
      "strips 0 and 1: tied, -1,-5 from nominal",
      "strips 1 and 2: {flagged}they overlap too little",
    ],
    [`"1","1.raw","up","4","0","tied","-1","-5",""`, "2,2.raw,down,8,0,flagged,0,0,too_small"],
  )
}

test "ties.csv has each tie's pixel in the whole pictures" with scenarios {
  with_files(three_small_strips(two_ties), () => {
    expect run_command("scan out -w 400 --strip 0 --strip 1").exit_code == 0
    expect read_file("out/ties.csv") == "tie,x,y\n0,5,6\n1,6,8\n"
    own = [0, 1].map(strip => picture_rows("out/400nm-strip-{strip}.png"))
    expect own.map(rows => (rows[0].words().count(), rows.size)) == [(7, 9), (7, 11)]
  })
}

test "an empty list of ties is the same as none" with scenarios {
  with_files(three_small_strips([]), () => {
    expect run_command("scan out").exit_code == 0
    expect names_in("out") == ["strips.csv"]
  })
}

// Strips of 16 x 40 with a search radius of 2, which really lie `errors` away from their corners.
fn misplaced_strips(corners: [(Int, Int)], errors: [(Int, Int)]) -> Map<Text, List<u8>> {
  nominal = straight_mosaic(positions: 16, bands: 1, lines: 40, corners: corners)
  painted_scan(nominal, 2, (strip, x, y, _) => speckle(x + errors[strip].0, y + errors[strip].1, 0))
}

test "one tie between two rows moves a whole row" with scenarios {
  rows = misplaced_strips([(0, 0), (4, 0), (0, 40), (4, 40)], [(0, 0), (1, -2), (-1, -5), (0, -4)])
  expect_joins(
    with_ties(rows, [tie((3, 6, 1), (0, 10, 37))]),
    [
      "22 x 78 pixels",
      "strips 0 and 1: aligned, 1,-2 from nominal",
      "strips 1 and 2: tied, -2,-3 from nominal",
      "strips 2 and 3: aligned, 1,1 from nominal",
    ],
    [
      `"1","1.raw","up","6","0","aligned","1","-2",""`,
      `"2","2.raw","down","0","37","tied","-2","-3",""`,
      "3,3.raw,up,5,38,aligned,1,1,",
    ],
  )
}

test "a tie outranks a match, and the report says if they disagree" with scenarios {
  row = misplaced_strips([(0, 0), (4, 0), (8, 0), (12, 0)], [(0, 0), (1, -2), (0, -1), (0, 1)])
  expect_joins(
    with_ties(row, [tie((0, 10, 10), (1, 5, 12)), tie((1, 12, 20), (3, 5, 14))]),
    [
      "28 x 46 pixels",
      "strips 0 and 1: tied, 1,-2 from nominal",
      "strips 1 and 2: aligned, -1,1 from nominal",
      "strips 2 and 3: tied, 0,5 from nominal, but their match is at 0,2",
    ],
    [
      `"1","1.raw","up","5","0","tied","1","-2",""`,
      `"2","2.raw","down","8","1","aligned","-1","1",""`,
      "3,3.raw,up,12,6,tied,0,5,disagrees",
    ],
  )
}

// The middle strip is blank, and the outer two are tied at this pixel of the last.
fn tied_across_a_blank(x: Int, y: Int) -> Map<Text, List<u8>> {
  nominal = straight_mosaic(positions: 16, bands: 1, lines: 40, corners: [(0, 0), (4, 0), (8, 0)])
  files = painted_scan(nominal, 2, (strip, across, down, _) => {
    if strip == 1 { 9000 } else { speckle(across, down, 0) }
  })

  with_ties(files, [tie((0, 12, 20), (2, x, y))])
}

test "an overlap that rests on a nominal position stays flagged, and says if it was pulled"
    with scenarios {
  expect_joins(
    tied_across_a_blank(3, 17),
    [
      "25 x 43 pixels",
      "strips 0 and 1: {unmatched}",
      "strips 1 and 2: FLAGGED and pulled 1,3 from nominal, since their overlap has no detail that matches",
    ],
    ["1,1.raw,up,4,0,flagged,0,0,no_match", "2,2.raw,down,9,3,flagged,1,3,no_match"],
  )
}

test "if it ends up at nominal, it was left there" with scenarios {
  expect_joins(
    tied_across_a_blank(4, 20),
    ["24 x 40 pixels", "strips 0 and 1: {unmatched}", "strips 1 and 2: {unmatched}"],
    ["1,1.raw,up,4,0,flagged,0,0,no_match", "2,2.raw,down,8,0,flagged,0,0,no_match"],
  )
}

fn expect_faulty(ties: [Tie], message: Str) {
  with_files(three_small_strips(ties), () => {
    before = names_in(".")
    expect_refusal("-w 400", "scan.json: {message}")
    expect names_in(".") == before
  })
}

test "a tie that contradicts the earlier ones by a pixel is named before a later fault"
    with scenarios {
  expect_faulty(
    [
      tie((0, 5, 1), (1, 2, 6)),
      tie((1, 5, 4), (2, 1, 4)),
      tie((2, 0, 6), (0, 6, 1)),
      tie((9, 0, 0), (0, 0, 0)),
    ],
    "tie 2 contradicts the ties before it, which put 0,6 of strip 2 at 7,1 of strip 0",
  )
}

test "a tie's pixels have to be inside their strips' pictures, margins included" with scenarios {
  (x, y) = each((6, 9), (7, 8), (-1, 0), (0, -1), (Int.max_value(), Int.min_value()))
  (a, b) = each(((1, 0, 0), (2, x, y)), ((2, x, y), (1, 0, 0)))
  expect_faulty(
    [tie((0, 0, 0), (1, 6, 10)), tie(a, b)],
    "tie 1 names pixel {x},{y}, which is outside strip 2's 7 x 9 picture",
  )
}

test "a tie has to name two of the scan's strips" with scenarios {
  (a, b, problem) = each(
    (0, 3, "3, which isn't one of the scan's 0 to 2"),
    (-1, 0, "-1, which isn't one of the scan's 0 to 2"),
    (1, 1, "1 twice"),
  )
  expect_faulty([tie((a, 1, 1), (b, 1, 1))], "tie 0 names strip {problem}")
}

test "a single strip has nothing to join" with scenarios {
  with_files(small_scan(), () => {
    write_file("scan/scan.json", small_manifest.cut_text(`, {"file": "b.raw"`).0 + `]}`)
    expect run_command("scan out --all") == CommandResult { stdout: "4 x 4 pixels\n" }
  })
}

test "a spectrum gives each value's source, and marks what's missing" with scenarios {
  with_files(small_scan(), () => {
    expect run_command("scan out --spot 3,1 -s 4,1 -s 0,0 -s 3,1").exit_code == 0
    header = "wavelength,status,value,strip,line,position,band\n"
    expect read_file("out/spectrum-3-1.csv")
      == "{header}500,measured,2110,1,1,1,0\n600.5,measured,2101,1,1,0,1\n"
    expect read_file("out/spectrum-4-1.csv")
      == "{header}500,measured,2221,1,2,2,1\n600.5,measured,2111,1,1,1,1\n"
    expect read_file("out/spectrum-0-0.csv")
      == "{header}500,measured,1000,0,0,0,0\n600.5,missing,,,,,\n"
  })
}

test "a spot has to be a pixel of the picture" with scenarios {
  with_files(small_scan(), () => {
    for spot in ["6,0", "0,4", "-1,0", "0,-1"] {
      expect_refusal("-s {spot}", "spot {spot} is outside the 6 x 4 picture")
    }

    expect run_command("scan out -s 1.5,2").exit_code == 2
    expect run_command("scan out -s 5,3").exit_code == 0  // The refusals left no folder behind.
  })
}

test "a strip of the wrong size is refused" with scenarios {
  with_files(small_scan(), () => {
    for size in [0, 24, 35, 48] {
      write_file("scan/b.raw", List.filled(size, u8(0)))
      expect_refusal("", "b.raw has {size} bytes, but scan.json describes 36")
    }
  })
}

test "a strip has to be a file in the scan's folder" with scenarios {
  with_files(small_scan(), () => {
    write_file("scan/scan.json", small_manifest.replace("b.raw", "c.raw"))
    expect_refusal("", "scan/c.raw: no such file or folder")
    write_file("scan/scan.json", small_manifest.replace("b.raw", "../b.raw"))
    expect_refusal("", `scan.json: "../b.raw" isn't a plain path inside the scan's folder`)
  })
}

test "whatever fails, the results appear whole or not at all" with scenarios {
  with_files(small_scan(), () => check_all_or_nothing("scan out -w 500 -s 0,0 -s 3,1"))
}

test "so they do when several pictures are written side by side" with scenarios {
  set_time_limit(120s)
  with_files(small_scan(), () => check_all_or_nothing("scan out --all"))
}

test "and when a strip's own pictures follow the whole ones" with scenarios {
  set_time_limit(120s)
  with_files(small_scan(), () => check_all_or_nothing("scan out -w 500 --strip 1"))
}

fn results_in(folder: Str) -> List<List<u8>?> {
  ["strips.csv", "spectrum-3-0.csv", "500nm.png", "600.5nm.png"].map(
    name => scenarios.read_file_bytes("{folder}/{name}")
  )
}

test "a strip that shrinks during a run is refused, unless it has been read" with scenarios {
  set_time_limit(120s)
  with_files(small_scan(), () => {
    expect run_command("scan whole --all -s 3,0").exit_code == 0
    size = each(0, 35)
    var messages = Set<Text>()
    at_each_file_operation((edit pause) => {
      out = "out{pause.operation}"
      write_file("scan/b.raw", small_strip(1))
      (outcome, _) = pause.run("scan {out} --all -s 3,0", () => {
        write_file("scan/b.raw", small_strip(1)[..size])
      })

      messages.add(outcome.stderr)
      if outcome.stderr.is_empty() {
        expect outcome.exit_code == 0 and results_in(out) == results_in("whole")
      } else {
        expect outcome.exit_code == 1 and results_in(out).all(file => file is none)
      }
    })

    expect messages.keys() == [
      "assemble: b.raw has {size} bytes, but scan.json describes 36\n",
      "assemble: scan/b.raw: it has changed since it was read\n",
      "",
    ]
  })
}

// Changes a strip before each file operation in turn. The run has to be refused, or else give what
// it does for the scan either before or after the change.
fn check_change(strip: Int, change: fn(Str)) {
  file = if strip == 0 { "scan/a.raw" } else { "scan/b.raw" }
  expect run_command("scan before --all -s 3,0").exit_code == 0
  change(file)
  _ = run_command("scan after --all -s 3,0")
  at_each_file_operation((edit pause) => {
    out = "out{pause.operation}"
    write_file(file, small_strip(strip))
    (outcome, changed) = pause.run("scan {out} --all -s 3,0", () => {
      scenarios.wait(1s)
      change(file)
    })

    found = results_in(out)
    if outcome.exit_code == 0 {
      expect found == results_in("before") or found == results_in("after")
    } else {
      expect changed is not none
        and outcome.exit_code == 1
        and found.all(contents => contents is none)
    }
  })
}

type Change = rewritten | replaced | lengthened | removed

test "the results never mix two versions of a strip" with scenarios {
  set_time_limit(120s)
  (strip, change) = (each(0, 1), each(Change.all))
  with_files(small_scan(), () => check_change(strip, file => match change {
    :rewritten => write_file(file, small_strip(5))
    :replaced => {
      scenarios.remove_file(file)
      write_file(file, small_strip(5))
    }
    :lengthened => write_file(file, small_strip(5) + small_strip(6))
    :removed => scenarios.remove_file(file)
  }))
}

test "a run that's asked to stop, at any point, leaves whole results or nothing" with scenarios {
  set_time_limit(120s)
  with_files(small_scan(), () => {
    expect run_command("scan whole --all -s 3,0").exit_code == 0
    stop = each(SignalKind.int, SignalKind.term, SignalKind.hup)
    at_each_file_operation((edit pause) => {
      out = "out{pause.operation}"
      exit_code = pause.stop("scan {out} --all -s 3,0", stop)
      found = results_in(out)
      expect found == results_in("whole") or (exit_code != 0 and found.all(file => file is none))
      expect not names_in(".").any(name => name.starts_with("."))
    })
  })
}

test "two runs at once don't mix their results" with scenarios {
  with_files(small_scan(), () => check_concurrent("scan out -s 0,0", "scan out -s 3,1", busy: [
    "busy",
  ]))
}

test "a damaged description is used or refused, and never crashes" (
  is_manifest: Bool,
  position: u16,
  new_byte: u8?,
) with scenarios {
  var text = copy (if is_manifest { small_manifest } else { small_calibration }).bytes
  at = Int(position) % text.size
  likely = "0123456789-,.\"\n"
  if new_byte is some(byte) {
    text[at] = likely.get(byte % 32) else byte
  } else {
    text.truncate(at)
  }

  with_files(small_scan(), () => {
    write_file(if is_manifest { "scan/scan.json" } else { "scan/calibration.csv" }, text)
    outcome = run_command("scan out --all")
    has_results = read_file("out/strips.csv") is not none
    expect outcome.exit_code == if has_results { 0 } else { 1 }
    expect outcome.stderr.is_empty() == has_results
  })
}

test "--help lists --replace" with scenarios {
  with_files(small_scan(), () => {
    expect run_command("--help").stdout.contains("\n  --replace ")
  })
}

test "whatever fails, OUT holds the whole of the old results or of the new" with scenarios {
  set_time_limit(120s)
  with_last_try(() => check_all_or_nothing("scan out -w 500 --replace"))
}

test "two runs that replace one folder don't mix their results" with scenarios {
  set_time_limit(120s)
  (first, second) = ("scan out -s 0,0 --replace", "scan out -s 3,1 --replace")
  if each(true, false) {
    with_last_try(() => check_concurrent(first, second, busy: ["busy"]))
  } else {
    with_files(small_scan(), () => check_concurrent(first, second, busy: ["busy"]))
  }
}

test "a replacement that's asked to stop leaves the old results or the new, and no more"
    with scenarios {
  set_time_limit(120s)
  with_last_try(() => {
    expect run_command("scan whole -w 500").exit_code == 0
    (last, whole, beside) = (tree_of("out"), tree_of("whole"), names_in("."))
    at_each_file_operation((edit pause) => {
      exit_code = pause.stop("scan out -w 500 --replace", :int)
      expect tree_of("out") == whole or (exit_code != 0 and tree_of("out") == last)
      expect names_in(".") == beside
      expect run_command("scan out -s 1,1 --replace").exit_code == 0
      write_file("out/crops/hand.png", "old")
    })
  })
}

test "a document that appears in a new or empty OUT is kept, whenever it comes" with scenarios {
  set_time_limit(120s)
  was_empty = each(true, false)
  with_files(small_scan(), () => {
    at_each_file_operation((edit pause) => {
      out = "out{pause.operation}"
      if was_empty { on_disk(() => io.make_folders("./{out}")) }
      (outcome, saved) =
        pause.run("scan {out} --replace", () => { write_file("{out}/loan.txt", "Dear registrar") })

      expect (read_file("{out}/loan.txt") is not none) == (saved is not none)
      expect outcome.exit_code == if read_file("{out}/strips.csv") is none { 3 } else { 0 }
    })
  })
}

fn is_picture_begun() -> Bool {
  scenarios.main_host().edit_disk(disk => disk.files.any((name, _) => name.ends_with("500nm.png")))
}

test "a folder that stops being one of results before the pictures are drawn is kept"
    with scenarios {
  set_time_limit(120s)
  with_last_try(() => {
    at_each_file_operation((edit pause) => {
      write_file("out/strips.csv", "old")
      (outcome, was_begun) = pause.run("scan out -w 500 --replace", () => {
        scenarios.remove_file("out/strips.csv")
        is_picture_begun()
      })

      expect outcome.exit_code == 3 and names_in("out") == ["crops", "spectrum-1-1.csv"]
      pause.is_last = was_begun == true
    })
  })
}

test "a scan that's saved in OUT is kept, whenever it comes" with scenarios {
  set_time_limit(120s)
  can_swap = each(true, false)
  with_files(small_scan(), () => {
    scenarios.main_host().edit_disk(disk => disk.supports_swaps = can_swap)
    at_each_file_operation((edit pause) => {
      out = "out{pause.operation}"
      write_file("{out}/strips.csv", "old")
      (outcome, saved) = pause.run("scan {out} --replace", () => {
        is_there = read_file("{out}/strips.csv") is not none  // Without swaps, it's briefly gone.
        if is_there { write_file("{out}/back/scan.json", "verso") }
        is_there
      })

      expect (read_file("{out}/back/scan.json") is not none) == (saved == true)
      if read_file("{out}/strips.csv") == "old" {
        expect outcome == CommandResult {
          exit_code: 3,
          stderr: "assemble: can't create {out}: {holds_manifest}\n",
        }

        expect names_in("./{out}") == ["back", "strips.csv"]
      } else {
        expect outcome.exit_code == 0
      }

      expect not names_in(".").any(name => name.starts_with("."))
    })
  })
}

// Two strips of 40 x 64 that nominally overlap by 20, for the default search radius. `seen` gives a
// value from its position and line, and its place on the painting.
fn two_wide_strips(error: (Int, Int), seen: fn(Int, Int, F64, F64) -> F64) -> Map<Text, List<u8>> {
  nominal = straight_mosaic(positions: 40, bands: 1, lines: 64, corners: [(0, 0), (20, 0)])
  painted_scan(nominal, none, (strip, x, y, _) => {
    (position, line) = (x - nominal.strips[strip].x, nominal.strips[strip].flip(y))
    value = seen(position, line, F64(x + strip * error.0), F64(y + strip * error.1))
    u16(value.round().to_int_clamped(0, 65_535))
  })
}

const ambiguous = flagged + "their overlap's detail fits more than one position"

test "stuck or dim positions don't fix a strip's place along a level edge" with scenarios {
  is_stuck = each(true, false)
  files = two_wide_strips((0, 0), (position, _, _, y) => {
    paint = if y < 32.0 { 28_000.0 } else { 13_950.0 }
    if position is not 8 | 33 { paint } else if is_stuck { 8224.0 } else { paint / 2.0 }
  })

  expect_joins(
    files,
    ["60 x 64 pixels", "strips 0 and 1: {ambiguous}"],
    ["1,1.raw,up,20,0,flagged,0,0,ambiguous"],
  )
}

test "a stuck position doesn't push a strip off its detail, and is drawn as measured"
    with scenarios {
  files = two_wide_strips((1, -2), (position, _, x, y) => {
    if position == 22 { return 8224.0 }
    (if y < 32.0 { 28_000.0 } else { 18_000.0 }) + 3000.0 * (x / 5.0 + 2.0 * (y / 5.0).sin()).sin()
  })

  with_files(files, () => {
    expect run_command("scan out --all")
      == CommandResult { stdout: "61 x 66 pixels\nstrips 0 and 1: aligned, 1,-2 from nominal\n" }
    expect picture_rows("out/400nm.png")[2..].all(row => row.words().get(22) == "8224")
  })
}

// How bright a lamp is in each line, if it flickers by 3% every ten.
fn flicker(line: Int) -> F64 { 1.0 + 0.03 * (math.tau * F64(line) / 10.0).sin() }

test "a flickering lamp doesn't pull the match away from where a tie puts it" with scenarios {
  files = two_wide_strips((1, -2), (_, line, x, y) => {
    flicker(line) * (20_000.0 + 3000.0 * (x / 5.0 + 2.0 * (y / 21.0).sin()).sin())
  })

  expect_joins(
    with_ties(files, [tie((0, 30, 30), (1, 9, 32))]),
    ["61 x 66 pixels", "strips 0 and 1: tied, 1,-2 from nominal"],
    [`"1","1.raw","up","21","0","tied","1","-2",""`],
  )
}

test "detail is aligned under a flickering lamp" with scenarios {
  files = two_wide_strips((-3, 2), (_, line, x, y) => {
    waves = (0.6 * x + 2.0 * (0.21 * y).sin()).sin() + (0.5 * y + (0.3 * x).sin()).sin()
    flicker(line) * (20_000.0 + 3000.0 * waves)
  })

  expect_joins(
    files,
    ["57 x 66 pixels", "strips 0 and 1: aligned, -3,2 from nominal"],
    [`"1","1.raw","up","17","2","aligned","-3","2",""`],
  )
}

test "a weave that fits between two pixels doesn't move a strip by a whole thread" with scenarios {
  nominal = straight_mosaic(positions: 44, bands: 1, lines: 200, corners: [(0, 0), (20, 0)])
  files = painted_scan(nominal, none, (strip, x, y, _) => {
    hole = gap(F64(x), 12.0) * gap(F64(y) + 6.5 * F64(strip), 12.5)
    u16((30_000.0 - 10_000.0 * hole).to_int_clamped(0, 65_535))
  })

  expect_joins(
    files,
    ["64 x 200 pixels", "strips 0 and 1: {ambiguous}"],
    ["1,1.raw,up,20,0,flagged,0,0,ambiguous"],
  )
}

// What the summary and strips.csv say of each overlap.
import math
import server/scenarios { CommandResult, read_file, run_command, write_file }
import ../fixtures { gap, painted_scan, speckle, straight_mosaic, tie, with_ties }
import ../main { with_files }
import ./machine { expect_joins, flagged, picture_rows, unmatched }
import ./small_scans { small_manifest, small_scan }

test "a flagged overlap is reported on the terminal and in the results" with scenarios {
  with_files(small_scan(), () => {
    expect run_command("scan out") == CommandResult {
      stdout: "6 x 4 pixels\n"
        + "strips 0 and 1: FLAGGED and left at nominal, since they overlap too little\n",
    }

    expect read_file("out/strips.csv")
      == "strip,file,sweep,x,y,join,moved_x,moved_y,reason\n"
        + "0,a.raw,down,0,0,first,0,0,\n1,b.raw,up,2,0,flagged,0,0,too_small\n"
  })
}

test "a single strip has nothing to join" with scenarios {
  with_files(small_scan(), () => {
    write_file("scan/scan.json", small_manifest.cut_text(`, {"file": "b.raw"`).0 + `]}`)
    expect run_command("scan out --all") == CommandResult { stdout: "4 x 4 pixels\n" }
  })
}

const too_narrow = flagged + "their overlap is too narrow for the search radius"
const ambiguous = flagged + "their overlap's detail fits more than one position"

test "strips that miss each other aren't aligned by a weave, side by side" with scenarios {
  nominal = straight_mosaic(positions: 16, bands: 1, lines: 100, corners: [(0, 0), (10, 0)])
  expect_joins(
    painted_scan(nominal, none, (strip, x, y, _) => speckle((x + 7 * strip) % 12, y, 0)),
    ["26 x 100 pixels", "strips 0 and 1: {too_narrow}"],
    ["1,1.raw,up,10,0,flagged,0,0,narrow"],
  )
}

test "strips that miss each other aren't aligned by a weave, one below the other" with scenarios {
  nominal = straight_mosaic(positions: 32, bands: 1, lines: 60, corners: [(0, 0), (0, 54)])
  expect_joins(
    painted_scan(nominal, none, (strip, x, y, _) => speckle(x, (y + 7 * strip) % 12, 0)),
    ["32 x 114 pixels", "strips 0 and 1: {too_narrow}"],
    ["1,1.raw,up,0,54,flagged,0,0,narrow"],
  )
}

// The second strip is really at -1,2 from its nominal place, and its overlap with the third is
// blank.
fn three_narrow_strips(radius: Int?) -> Map<Text, List<u8>> {
  nominal = straight_mosaic(positions: 20, bands: 1, lines: 80, corners: [(0, 0), (12, 0), (24, 0)])
  painted_scan(nominal, radius, (strip, x, y, _) => match strip {
    0 => speckle(x, y, 0)
    1 if x < 22 => speckle(x - 1, y + 2, 0)
    else => 9000
  })
}

test "a narrow overlap that has another fault is flagged for that one" with scenarios {
  expect_joins(
    three_narrow_strips(radius: each(none, 2_147_483_647)),
    ["44 x 80 pixels", "strips 0 and 1: {too_narrow}", "strips 1 and 2: {unmatched}"],
    ["1,1.raw,up,12,0,flagged,0,0,narrow", "2,2.raw,down,24,0,flagged,0,0,no_match"],
  )
}

test "a smaller search radius lets a narrow overlap align" with scenarios {
  expect_joins(
    three_narrow_strips(radius: 3),
    ["43 x 82 pixels", "strips 0 and 1: aligned, -1,2 from nominal", "strips 1 and 2: {unmatched}"],
    [`"1","1.raw","up","11","2","aligned","-1","2",""`, "2,2.raw,down,23,2,flagged,0,0,no_match"],
  )
}

// At the corners of the search, these share 4 columns of `lines` - 8 rows.
fn two_narrow_strips(lines: Int) -> Map<Text, List<u8>> {
  nominal = straight_mosaic(positions: 16, bands: 1, lines: lines, corners: [(0, 0), (4, 0)])
  painted_scan(nominal, none, (strip, x, y, _) => speckle(x + strip, y - 2 * strip, 0))
}

test "256 shared pixels at the corners of the search are enough" with scenarios {
  expect_joins(
    two_narrow_strips(lines: 72),
    ["21 x 74 pixels", "strips 0 and 1: aligned, 1,-2 from nominal"],
    [`"1","1.raw","up","5","0","aligned","1","-2",""`],
  )
}

test "252 shared pixels at the corners of the search are too few" with scenarios {
  expect_joins(
    two_narrow_strips(lines: 71),
    ["20 x 71 pixels", "strips 0 and 1: {too_narrow}"],
    ["1,1.raw,up,4,0,flagged,0,0,narrow"],
  )
}

// Two strips that overlap widely, in three bands, with a search radius of 2.
fn three_bands(seen: fn(Int, Int, Int, Int) -> u16) -> Map<Text, List<u8>> {
  nominal = straight_mosaic(positions: 16, bands: 3, lines: 40, corners: [(0, 0), (4, 0)])
  painted_scan(nominal, 2, seen)
}

test "detail that only shows in the last band aligns an overlap" with scenarios {
  expect_joins(
    three_bands((strip, x, y, band) => if band == 2 {
      speckle(x + strip, y - 2 * strip, 0)
    } else {
      9000
    }),
    ["21 x 42 pixels", "strips 0 and 1: aligned, 1,-2 from nominal"],
    [`"1","1.raw","up","5","0","aligned","1","-2",""`],
  )
}

test "spikes in the last band don't move a strip" with scenarios {
  files = three_bands((strip, x, y, band) => {
    is_spike = band == 2 and (x, y) == (10 + strip, 20 + strip)
    if is_spike { 32_382 } else { 12_353 + speckle(x + 1000 * strip, y, band) % 26 }
  })

  expect_joins(
    files,
    [
      "20 x 40 pixels",
      "strips 0 and 1: {flagged}their match depends on spikes, which may be faults of the sensor",
    ],
    ["1,1.raw,up,4,0,flagged,0,0,spikes"],
  )
}

// Two strips of 40 x 64 that nominally overlap by 20, for the default search radius. `seen` gives a
// value from its position and line, and its place on the painting.
fn two_wide_strips(error: (Int, Int), seen: fn(Int, Int, F64, F64) -> F64) -> Map<Text, List<u8>> {
  nominal = straight_mosaic(positions: 40, bands: 1, lines: 64, corners: [(0, 0), (20, 0)])
  painted_scan(nominal, none, (strip, x, y, _) => {
    (position, line) = (x - nominal.strips[strip].x, nominal.strips[strip].flip(y))
    value = seen(position, line, F64(x + strip * error.0), F64(y + strip * error.1))
    u16(value.round().to_int_clamped(0, 65_535))
  })
}

test "stuck or dim positions don't fix a strip's place along a level edge" with scenarios {
  is_stuck = each(true, false)
  files = two_wide_strips((0, 0), (position, _, _, y) => {
    paint = if y < 32.0 { 28_000.0 } else { 13_950.0 }
    if position is not 8 | 33 { paint } else if is_stuck { 8224.0 } else { paint / 2.0 }
  })

  expect_joins(
    files,
    ["60 x 64 pixels", "strips 0 and 1: {ambiguous}"],
    ["1,1.raw,up,20,0,flagged,0,0,ambiguous"],
  )
}

test "a stuck position doesn't push a strip off its detail, and is drawn as measured"
    with scenarios {
  files = two_wide_strips((1, -2), (position, _, x, y) => {
    if position == 22 { return 8224.0 }
    (if y < 32.0 { 28_000.0 } else { 18_000.0 }) + 3000.0 * (x / 5.0 + 2.0 * (y / 5.0).sin()).sin()
  })

  with_files(files, () => {
    expect run_command("scan out --all")
      == CommandResult { stdout: "61 x 66 pixels\nstrips 0 and 1: aligned, 1,-2 from nominal\n" }
    expect picture_rows("out/400nm.png")[2..].all(row => row.words().get(22) == "8224")
  })
}

// How bright a lamp is in each line, if it flickers by 3% every ten.
fn flicker(line: Int) -> F64 { 1.0 + 0.03 * (math.tau * F64(line) / 10.0).sin() }

test "a flickering lamp doesn't pull the match away from where a tie puts it" with scenarios {
  files = two_wide_strips((1, -2), (_, line, x, y) => {
    flicker(line) * (20_000.0 + 3000.0 * (x / 5.0 + 2.0 * (y / 21.0).sin()).sin())
  })

  expect_joins(
    with_ties(files, [tie((0, 30, 30), (1, 9, 32))]),
    ["61 x 66 pixels", "strips 0 and 1: tied, 1,-2 from nominal"],
    [`"1","1.raw","up","21","0","tied","1","-2",""`],
  )
}

test "detail is aligned under a flickering lamp" with scenarios {
  files = two_wide_strips((-3, 2), (_, line, x, y) => {
    waves = (0.6 * x + 2.0 * (0.21 * y).sin()).sin() + (0.5 * y + (0.3 * x).sin()).sin()
    flicker(line) * (20_000.0 + 3000.0 * waves)
  })

  expect_joins(
    files,
    ["57 x 66 pixels", "strips 0 and 1: aligned, -3,2 from nominal"],
    [`"1","1.raw","up","17","2","aligned","-3","2",""`],
  )
}

test "a weave that fits between two pixels doesn't move a strip by a whole thread" with scenarios {
  nominal = straight_mosaic(positions: 44, bands: 1, lines: 200, corners: [(0, 0), (20, 0)])
  files = painted_scan(nominal, none, (strip, x, y, _) => {
    hole = gap(F64(x), 12.0) * gap(F64(y) + 6.5 * F64(strip), 12.5)
    u16((30_000.0 - 10_000.0 * hole).to_int_clamped(0, 65_535))
  })

  expect_joins(
    files,
    ["64 x 200 pixels", "strips 0 and 1: {ambiguous}"],
    ["1,1.raw,up,20,0,flagged,0,0,ambiguous"],
  )
}

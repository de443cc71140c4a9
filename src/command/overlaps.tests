// What the summary and strips.csv say of each overlap.
import server/scenarios { CommandResult, read_file, run_command, write_file }
import ../fixtures { painted_scan, speckle, straight_mosaic, tie, with_ties }
import ../geometry { Offset }
import ../main { with_files }
import ../paintings { Weave, speckled }
import ../trials { Flaw, Flicker, Response, Trial }
import ./machine { expect_joins, flagged, picture_rows, unmatched }
import ./small_scans { small_manifest, small_scan }

test "a flagged overlap is reported on the terminal and in the results" with scenarios {
  with_files(small_scan(), () => {
    expect run_command("scan out") == CommandResult {
      stdout: "6 x 4 pixels\n"
        + "strips 0 and 1: FLAGGED and left at nominal, since they overlap too little\n",
    }

    expect read_file("out/strips.csv")
      == "strip,file,sweep,x,y,join,moved_x,moved_y,reason\n"
        + "0,a.raw,down,0,0,first,0,0,\n1,b.raw,up,2,0,flagged,0,0,too_small\n"
  })
}

test "a single strip has nothing to join" with scenarios {
  with_files(small_scan(), () => {
    write_file("scan/scan.json", small_manifest.cut_text(`, {"file": "b.raw"`).0 + `]}`)
    expect run_command("scan out --all") == CommandResult { stdout: "4 x 4 pixels\n" }
  })
}

const too_narrow = flagged + "their overlap is too narrow for the search radius"
const ambiguous = flagged + "their overlap's detail fits more than one position"

test "strips that miss each other aren't aligned by a weave, side by side" with scenarios {
  trial = Trial {
    ..Trial.straight(positions: 16, lines: 100, corner: (10, 0)),
    error: Offset { x: 7 },
  }

  expect_joins(
    trial.files((x, y, _) => speckled(x % 12.0, y, 0)),
    ["26 x 100 pixels", "strips 0 and 1: {too_narrow}"],
    ["1,1.raw,up,10,0,flagged,0,0,narrow"],
  )
}

test "strips that miss each other aren't aligned by a weave, one below the other" with scenarios {
  trial = Trial {
    ..Trial.straight(positions: 32, lines: 60, corner: (0, 54)),
    error: Offset { y: 7 },
  }

  expect_joins(
    trial.files((x, y, _) => speckled(x, y % 12.0, 0)),
    ["32 x 114 pixels", "strips 0 and 1: {too_narrow}"],
    ["1,1.raw,up,0,54,flagged,0,0,narrow"],
  )
}

// The second strip is really at -1,2 from its nominal place, and its overlap with the third is
// blank.
fn three_narrow_strips(radius: Int?) -> Map<Text, List<u8>> {
  nominal = straight_mosaic(positions: 20, bands: 1, lines: 80, corners: [(0, 0), (12, 0), (24, 0)])
  painted_scan(nominal, radius, (strip, x, y, _) => match strip {
    0 => speckle(x, y, 0)
    1 if x < 22 => speckle(x - 1, y + 2, 0)
    else => 9000
  })
}

test "a narrow overlap that has another fault is flagged for that one" with scenarios {
  expect_joins(
    three_narrow_strips(radius: each(none, 2_147_483_647)),
    ["44 x 80 pixels", "strips 0 and 1: {too_narrow}", "strips 1 and 2: {unmatched}"],
    ["1,1.raw,up,12,0,flagged,0,0,narrow", "2,2.raw,down,24,0,flagged,0,0,no_match"],
  )
}

test "a smaller search radius lets a narrow overlap align" with scenarios {
  expect_joins(
    three_narrow_strips(radius: 3),
    ["43 x 82 pixels", "strips 0 and 1: aligned, -1,2 from nominal", "strips 1 and 2: {unmatched}"],
    [`"1","1.raw","up","11","2","aligned","-1","2",""`, "2,2.raw,down,23,2,flagged,0,0,no_match"],
  )
}

// At the corners of the search, these share 4 columns of `lines` - 8 rows.
fn two_narrow_strips(lines: Int) -> Map<Text, List<u8>> {
  Trial { positions: 16, lines, skew: 0, radius: 8, corner: (4, 0) }.files(speckled)
}

test "256 shared pixels at the corners of the search are enough" with scenarios {
  expect_joins(
    two_narrow_strips(lines: 72),
    ["21 x 74 pixels", "strips 0 and 1: aligned, 1,-2 from nominal"],
    [`"1","1.raw","up","5","0","aligned","1","-2",""`],
  )
}

test "252 shared pixels at the corners of the search are too few" with scenarios {
  expect_joins(
    two_narrow_strips(lines: 71),
    ["20 x 71 pixels", "strips 0 and 1: {too_narrow}"],
    ["1,1.raw,up,4,0,flagged,0,0,narrow"],
  )
}

const three_bands = Trial { positions: 16, lines: 40, bands: 3, skew: 0, corner: (4, 0) }

test "detail that only shows in the last band aligns an overlap" with scenarios {
  expect_joins(
    three_bands.files((x, y, band) => if band == 2 { speckled(x, y, 0) } else { 9000.0 }),
    ["21 x 42 pixels", "strips 0 and 1: aligned, 1,-2 from nominal"],
    [`"1","1.raw","up","5","0","aligned","1","-2",""`],
  )
}

test "spikes in the last band don't move a strip" with scenarios {
  files = painted_scan(three_bands.nominal(), three_bands.radius, (strip, x, y, band) => {
    is_spike = band == 2 and (x, y) == (10 + strip, 20 + strip)
    if is_spike { 32_382 } else { 12_353 + speckle(x + 1000 * strip, y, band) % 26 }
  })

  expect_joins(
    files,
    [
      "20 x 40 pixels",
      "strips 0 and 1: {flagged}their match depends on spikes, which may be faults of the sensor",
    ],
    ["1,1.raw,up,4,0,flagged,0,0,spikes"],
  )
}

const wide = Trial.straight(positions: 40, lines: 64, corner: (20, 0))

test "stuck or dim positions don't fix a strip's place along a level edge" with scenarios {
  response = each(Response.stuck(8224), Response.percent(50))
  trial = Trial { ..wide, flaws: [8, 33].map(position => Flaw { position, response }) }
  expect_joins(
    trial.files((_, y, _) => if y < 32.0 { 28_000.0 } else { 13_950.0 }),
    ["60 x 64 pixels", "strips 0 and 1: {ambiguous}"],
    ["1,1.raw,up,20,0,flagged,0,0,ambiguous"],
  )
}

test "a stuck position doesn't push a strip off its detail, and is drawn as measured"
    with scenarios {
  flaw = Flaw { position: 22, response: :stuck(8224) }
  files = Trial { ..wide, error: Offset { x: 1, y: -2 }, flaws: [flaw] }.files((x, y, _) => {
    (if y < 32.0 { 28_000.0 } else { 18_000.0 }) + 3000.0 * (x / 5.0 + 2.0 * (y / 5.0).sin()).sin()
  })

  with_files(files, () => {
    expect run_command("scan out --all")
      == CommandResult { stdout: "61 x 66 pixels\nstrips 0 and 1: aligned, 1,-2 from nominal\n" }
    expect picture_rows("out/400nm.png")[2..].all(row => row.words().get(22) == "8224")
  })
}

const flicker = Flicker { depth: 0.03, rhythm: :wave(10.0) }

test "a flickering lamp doesn't pull the match away from where a tie puts it" with scenarios {
  files = Trial { ..wide, error: Offset { x: 1, y: -2 }, flicker }.files((x, y, _) => {
    20_000.0 + 3000.0 * (x / 5.0 + 2.0 * (y / 21.0).sin()).sin()
  })

  expect_joins(
    with_ties(files, [tie((0, 30, 30), (1, 9, 32))]),
    ["61 x 66 pixels", "strips 0 and 1: tied, 1,-2 from nominal"],
    [`"1","1.raw","up","21","0","tied","1","-2",""`],
  )
}

test "detail is aligned under a flickering lamp" with scenarios {
  files = Trial { ..wide, error: Offset { x: -3, y: 2 }, flicker }.files((x, y, _) => {
    waves = (0.6 * x + 2.0 * (0.21 * y).sin()).sin() + (0.5 * y + (0.3 * x).sin()).sin()
    20_000.0 + 3000.0 * waves
  })

  expect_joins(
    files,
    ["57 x 66 pixels", "strips 0 and 1: aligned, -3,2 from nominal"],
    [`"1","1.raw","up","17","2","aligned","-3","2",""`],
  )
}

test "a weave that fits between two pixels doesn't move a strip by a whole thread" with scenarios {
  trial = Trial {
    ..Trial.straight(positions: 44, lines: 200, corner: (20, 0)),
    subpixel: (0.0, 6.5),
  }

  expect_joins(
    trial.files((x, y, _) => Weave.holes.at(x, y, 12.0, 12.5)),
    ["64 x 200 pixels", "strips 0 and 1: {ambiguous}"],
    ["1,1.raw,up,20,0,flagged,0,0,ambiguous"],
  )
}

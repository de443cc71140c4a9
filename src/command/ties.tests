// Placing strips by ties, and refusing faulty ones.
import server/scenarios { read_file, run_command }
import ../fixtures { painted_scan, speckle, straight_mosaic, tie, with_ties }
import ../main { with_files }
import ../manifest { Tie }
import ./machine { expect_joins, expect_refusal, flagged, names_in, picture_rows, unmatched }

// Three strips that overlap too little to align. With the skew, their own pictures are 7 x 9,
// 7 x 11 and 7 x 9.
fn three_small_strips(ties: [Tie]) -> Map<Text, List<u8>> {
  var nominal = straight_mosaic(positions: 6, bands: 2, lines: 8, corners: [(0, 0), (4, 0), (8, 0)])
  nominal.strips[1].lines = 10
  nominal.calibration.bands[1].position_shift = 1
  nominal.calibration.positions[5].row_shift = -1
  with_ties(painted_scan(nominal, 2, (strip, x, y, band) => speckle(x, y, 2 * strip + band)), ties)
}

// These say the same, either way round.
const two_ties = [tie((0, 5, 1), (1, 2, 6)), tie((1, 3, 8), (0, 6, 3))]

test "a tie moves a flagged strip beyond the search radius, and the next one follows"
    with scenarios {
  expect_joins(
    three_small_strips(two_ties),
    [
      "14 x 14 pixels",
      "strips 0 and 1: tied, -1,-5 from nominal",
      "strips 1 and 2: {flagged}they overlap too little",
    ],
    [`"1","1.raw","up","4","0","tied","-1","-5",""`, "2,2.raw,down,8,0,flagged,0,0,too_small"],
  )
}

test "ties.csv has each tie's pixel in the whole pictures" with scenarios {
  with_files(three_small_strips(two_ties), () => {
    expect run_command("scan out -w 400 --strip 0 --strip 1").exit_code == 0
    expect read_file("out/ties.csv") == "tie,x,y\n0,5,6\n1,6,8\n"
    own = [0, 1].map(strip => picture_rows("out/400nm-strip-{strip}.png"))
    expect own.map(rows => (rows[0].words().count(), rows.size)) == [(7, 9), (7, 11)]
  })
}

test "an empty list of ties is the same as none" with scenarios {
  with_files(three_small_strips([]), () => {
    expect run_command("scan out").exit_code == 0
    expect names_in("out") == ["strips.csv"]
  })
}

// Strips of 16 x 40 with a search radius of 2, which really lie `errors` away from their corners.
fn misplaced_strips(corners: [(Int, Int)], errors: [(Int, Int)]) -> Map<Text, List<u8>> {
  nominal = straight_mosaic(positions: 16, bands: 1, lines: 40, corners: corners)
  painted_scan(nominal, 2, (strip, x, y, _) => speckle(x + errors[strip].0, y + errors[strip].1, 0))
}

test "one tie between two rows moves a whole row" with scenarios {
  rows = misplaced_strips([(0, 0), (4, 0), (0, 40), (4, 40)], [(0, 0), (1, -2), (-1, -5), (0, -4)])
  expect_joins(
    with_ties(rows, [tie((3, 6, 1), (0, 10, 37))]),
    [
      "22 x 78 pixels",
      "strips 0 and 1: aligned, 1,-2 from nominal",
      "strips 1 and 2: tied, -2,-3 from nominal",
      "strips 2 and 3: aligned, 1,1 from nominal",
    ],
    [
      `"1","1.raw","up","6","0","aligned","1","-2",""`,
      `"2","2.raw","down","0","37","tied","-2","-3",""`,
      "3,3.raw,up,5,38,aligned,1,1,",
    ],
  )
}

test "a tie outranks a match, and the report says if they disagree" with scenarios {
  row = misplaced_strips([(0, 0), (4, 0), (8, 0), (12, 0)], [(0, 0), (1, -2), (0, -1), (0, 1)])
  expect_joins(
    with_ties(row, [tie((0, 10, 10), (1, 5, 12)), tie((1, 12, 20), (3, 5, 14))]),
    [
      "28 x 46 pixels",
      "strips 0 and 1: tied, 1,-2 from nominal",
      "strips 1 and 2: aligned, -1,1 from nominal",
      "strips 2 and 3: tied, 0,5 from nominal, but their match is at 0,2",
    ],
    [
      `"1","1.raw","up","5","0","tied","1","-2",""`,
      `"2","2.raw","down","8","1","aligned","-1","1",""`,
      "3,3.raw,up,12,6,tied,0,5,disagrees",
    ],
  )
}

// The middle strip is blank, and the outer two are tied at this pixel of the last.
fn tied_across_a_blank(x: Int, y: Int) -> Map<Text, List<u8>> {
  nominal = straight_mosaic(positions: 16, bands: 1, lines: 40, corners: [(0, 0), (4, 0), (8, 0)])
  files = painted_scan(nominal, 2, (strip, across, down, _) => {
    if strip == 1 { 9000 } else { speckle(across, down, 0) }
  })

  with_ties(files, [tie((0, 12, 20), (2, x, y))])
}

test "an overlap that rests on a nominal position stays flagged, and says if it was pulled"
    with scenarios {
  expect_joins(
    tied_across_a_blank(3, 17),
    [
      "25 x 43 pixels",
      "strips 0 and 1: {unmatched}",
      "strips 1 and 2: FLAGGED and pulled 1,3 from nominal, since their overlap has no detail that matches",
    ],
    ["1,1.raw,up,4,0,flagged,0,0,no_match", "2,2.raw,down,9,3,flagged,1,3,no_match"],
  )
}

test "a flagged overlap that ties don't pull is said to be left at nominal" with scenarios {
  expect_joins(
    tied_across_a_blank(4, 20),
    ["24 x 40 pixels", "strips 0 and 1: {unmatched}", "strips 1 and 2: {unmatched}"],
    ["1,1.raw,up,4,0,flagged,0,0,no_match", "2,2.raw,down,8,0,flagged,0,0,no_match"],
  )
}

fn expect_faulty(ties: [Tie], message: Str) {
  with_files(three_small_strips(ties), () => {
    before = names_in(".")
    expect_refusal("-w 400", "scan.json: {message}")
    expect names_in(".") == before
  })
}

test "a tie that contradicts the earlier ones by a pixel is named before a later fault"
    with scenarios {
  expect_faulty(
    [
      tie((0, 5, 1), (1, 2, 6)),
      tie((1, 5, 4), (2, 1, 4)),
      tie((2, 0, 6), (0, 6, 1)),
      tie((9, 0, 0), (0, 0, 0)),
    ],
    "tie 2 contradicts the ties before it, which put 0,6 of strip 2 at 7,1 of strip 0",
  )
}

test "a tie's pixels have to be inside their strips' pictures, margins included" with scenarios {
  (x, y) = each((6, 9), (7, 8), (-1, 0), (0, -1), (Int.max_value(), Int.min_value()))
  (a, b) = each(((1, 0, 0), (2, x, y)), ((2, x, y), (1, 0, 0)))
  expect_faulty(
    [tie((0, 0, 0), (1, 6, 10)), tie(a, b)],
    "tie 1 names pixel {x},{y}, which is outside strip 2's 7 x 9 picture",
  )
}

test "a tie has to name two of the scan's strips" with scenarios {
  (a, b, problem) = each(
    (0, 3, "3, which isn't one of the scan's 0 to 2"),
    (-1, 0, "-1, which isn't one of the scan's 0 to 2"),
    (1, 1, "1 twice"),
  )
  expect_faulty([tie((a, 1, 1), (b, 1, 1))], "tie 0 names strip {problem}")
}

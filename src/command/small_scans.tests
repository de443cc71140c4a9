// Scans that are small enough to check by hand.
import server/scenarios { run_command, write_file }
import ../fixtures
import ../main { with_files }
import ../manifest { LineFormat }
import ./machine { flagged }

pub const small_manifest =
  `{"positions": 3, "bands": 2, "interleave": "bil", "first_sweep": "down",`
    + `"strips": [{"file": "a.raw", "lines": 3, "x": 0}, {"file": "b.raw", "lines": 3, "x": 2}]}`

pub const small_calibration = """
  kind,index,wavelength,position_shift,band_shift,row_shift
  band,0,500,0,,
  band,1,600.5,-1,,
  position,0,,,0,0
  position,1,,,0,0
  position,2,,,1,-1
  """

// The digits of each value are its strip plus one, and then its line, position and band.
pub fn small_strip(strip: Int) -> List<u8> {
  format = LineFormat { positions: 3, bands: 2, interleave: :bil }
  fixtures.raw_strip(
    format,
    3,
    (line, position, band) => u16(1000 * (strip + 1) + 100 * line + 10 * position + band),
  )
}

// A scan whose pictures are 6 x 4.
pub fn small_scan() -> Map<Text, List<u8>> {
  Map.of_pairs([
    ("scan/scan.json", copy small_manifest.bytes),
    ("scan/calibration.csv", copy small_calibration.bytes),
    ("scan/a.raw", small_strip(0)),
    ("scan/b.raw", small_strip(1)),
  ])
}

// Runs a test's commands beside the small scan, and the results of an earlier try in out/.
pub fn with_last_try(scene: fn()) {
  with_files(small_scan(), () => {
    expect run_command("scan out -s 1,1").exit_code == 0
    write_file("out/crops/hand.png", "old")
    scene()
  })
}

pub const two_strips = `{"positions": 4, "bands": 2, "interleave": "bil", "first_sweep": "down",`
  + `"strips": [{"file": "s0.raw", "lines": 5, "x": 0, "y": 0},`
  + `{"file": "s1.raw", "lines": 5, "x": 3, "y": 0}], "search_radius": 2`

const no_skew = """
  kind,index,wavelength,position_shift,band_shift,row_shift
  band,0,500,0,,
  band,1,600,0,,
  position,0,,,0,0
  position,1,,,0,0
  position,2,,,0,0
  position,3,,,0,0
  """

// Two tries at one scan, in scan/ and tied/.
pub fn two_tries() -> Map<Text, List<u8>> {
  tied = `, "ties": [{"a": {"strip": 0, "x": 3, "y": 2}, "b": {"strip": 1, "x": 1, "y": 0}}]`
  first = "T0I0X0L0Z0W0X0U0Q0A0O0Y0H0U0B0F0D0L0P0H0M0R0D0S0H0A0X0G0N0I0F0Y0M0F0Y0Z0C0E0T0T0"
  second = "O0E0E0A0A0G0Y0G0F0F0J0K0G0R0V0U0G0F0W0G0M0J0A0L0N0F0E0I0C0K0J0T0S0A0T0V0W0K0C0J0"
  var files = Map<Text, List<u8>>()
  for (folder, more) in [("scan", ""), ("tied", tied)] {
    files["{folder}/scan.json"] = concat([two_strips, more, "}"])
    files["{folder}/calibration.csv"] = no_skew.bytes
    files["{folder}/s0.raw"] = first.bytes
    files["{folder}/s1.raw"] = second.bytes
  }

  files
}

pub const untied_summary = "7 x 5 pixels\nstrips 0 and 1: {flagged}they overlap too little\n"

// The scans in recorded/, which came from the program's owner along with their answers.
import server/scenarios { CommandResult, read_file, run_command, write_file }
import ../main { with_files }
import ./machine { expect_kept, expect_refusal, flagged, names_in }

const recorded = embed "recorded/"

// Returns one of them as the folder scan/.
fn recorded_scan(name: Str) -> Map<Text, List<u8>> {
  var files = Map<Text, List<u8>>()
  for (path, contents) in recorded {
    if path.strip_prefix("{name}/") is some(file) { files["scan/{file}"] = contents }
  }

  files
}

test "a bip scan that's swept up first and from right to left is aligned, despite a dim position"
    with scenarios {
  with_files(recorded_scan("right_to_left"), () => {
    expect run_command("scan out -w 450 --spot 12,20")
      == CommandResult { stdout: "28 x 49 pixels\nstrips 0 and 1: aligned, -1,2 from nominal\n" }
    expect names_in("out") == ["400nm-sources.csv", "400nm.png", "spectrum-12-20.csv", "strips.csv"]
    expect read_file("out/spectrum-12-20.csv")
      == "wavelength,status,value,strip,line,position,band\n"
        + "400,measured,17500,1,16,12,0\n500,measured,17000,1,16,11,1\n600,measured,20062,1,16,10,2\n"
  })
}

test "each recorded overlap that can't be aligned is flagged for its own reason" with scenarios {
  (name, size, reason) = each(
    ("out_of_reach", "20 x 44", "their best match is beyond the search radius"),
    ("level_stripes", "20 x 44", "their overlap's detail fits more than one position"),
    ("stuck_edge", "26 x 140", "their overlap is too narrow for the search radius"),
  )
  with_files(recorded_scan(name), () => {
    expect run_command("scan out --all")
      == CommandResult { stdout: "{size} pixels\nstrips 0 and 1: {flagged}{reason}\n" }
  })
}

test "a wavelength or a spot that's just outside, or a strip that's a line short, writes nothing"
    with scenarios {
  with_files(recorded_scan("tiny"), () => {
    before = names_in(".")
    expect_refusal("-w 650.1", "650.1 nm is outside the scan's 500 to 600 nm")
    expect_refusal("-w 650 --spot 7,4", "spot 7,4 is outside the 7 x 5 picture")
    write_file("scan/s1.raw", text_of("scan/s1.raw").first_bytes(64))
    expect_refusal("--all", "s1.raw has 64 bytes, but scan.json describes 80")
    expect names_in(".") == before
  })
}

test "a folder of results that holds one of the scan's strips is left as it was" with scenarios {
  with_files(recorded_scan("tiny"), () => {
    write_file("scan/scan.json", text_of("scan/scan.json").replace("s1.raw", "out/s1.raw"))
    write_file("scan/out/s1.raw", text_of("scan/s1.raw"))
    write_file("scan/out/strips.csv", "strip,file,sweep,x,y,join,moved_x,moved_y,reason\n")
    scenarios.remove_file("scan/s1.raw")
    expect_kept("scan", "scan/out", "it holds the scan or a part of it, so it can't be replaced")
  })
}

// These scans' samples are all printable bytes.
fn text_of(path: Str) -> Text { read_file(path) else panic("the scan has this file") }

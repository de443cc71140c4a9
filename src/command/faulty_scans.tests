// Scans that are refused as they are opened.
import server/scenarios { read_file, run_command, write_file }
import ../main { with_files }
import ./machine { expect_refusal }
import ./small_scans { small_calibration, small_manifest, small_scan }

test "a strip of the wrong size is refused" with scenarios {
  with_files(small_scan(), () => {
    for size in [0, 24, 35, 48] {
      write_file("scan/b.raw", List.filled(size, u8(0)))
      expect_refusal("", "b.raw has {size} bytes, but scan.json describes 36")
    }
  })
}

test "a strip has to be a file in the scan's folder" with scenarios {
  with_files(small_scan(), () => {
    write_file("scan/scan.json", small_manifest.replace("b.raw", "c.raw"))
    expect_refusal("", "scan/c.raw: no such file or folder")
    write_file("scan/scan.json", small_manifest.replace("b.raw", "../b.raw"))
    expect_refusal("", `scan.json: "../b.raw" isn't a plain path inside the scan's folder`)
  })
}

test "a damaged description is used or refused, and never crashes" (
  is_manifest: Bool,
  position: u16,
  new_byte: u8?,
) with scenarios {
  var text = copy (if is_manifest { small_manifest } else { small_calibration }).bytes
  at = Int(position) % text.size
  likely = "0123456789-,.\"\n"
  if new_byte is some(byte) {
    text[at] = likely.get(byte % 32) else byte
  } else {
    text.truncate(at)
  }

  with_files(small_scan(), () => {
    write_file(if is_manifest { "scan/scan.json" } else { "scan/calibration.csv" }, text)
    outcome = run_command("scan out --all")
    has_results = read_file("out/strips.csv") is not none
    expect outcome.exit_code == if has_results { 0 } else { 1 }
    expect outcome.stderr.is_empty() == has_results
  })
}

// The tests in command/ run the real main through `with_files`.
import server/scenarios { run_command }
import ./command/small_scans { small_scan }

// Runs a test's commands on a machine that starts with these files.
pub fn with_files(files: Map<Text, List<u8>>, scene: fn()) {
  var listed = List<(Str, [u8])>()
  for path, contents in files { listed.push((path, contents)) }
  scenarios.run(main, autostart: false, files: listed, scene)
}

test "--help lists --replace" with scenarios {
  with_files(small_scan(), () => {
    expect run_command("--help").stdout.contains("\n  --replace ")
  })
}

// Failures, signals, other runs and other programs, at every point of a run.
import io
import unix { SignalKind }
import server/scenarios {
  CommandResult, check_all_or_nothing, check_concurrent, read_file, run_command, write_file,
}
import ../main { with_files }
import ./machine { at_each_file_operation, holds_manifest, names_in, on_disk, tree_of }
import ./small_scans { small_scan, small_strip, with_last_try }

test "whatever fails, the results appear whole or not at all" with scenarios {
  with_files(small_scan(), () => check_all_or_nothing("scan out -w 500 -s 0,0 -s 3,1"))
}

test "whatever fails, pictures that are written side by side appear whole or not at all"
    with scenarios {
  set_time_limit(120s)
  with_files(small_scan(), () => check_all_or_nothing("scan out --all"))
}

test "whatever fails, results with a strip's own pictures appear whole or not at all"
    with scenarios {
  set_time_limit(120s)
  with_files(small_scan(), () => check_all_or_nothing("scan out -w 500 --strip 1"))
}

test "whatever fails, OUT holds the whole of the old results or of the new" with scenarios {
  set_time_limit(120s)
  with_last_try(() => check_all_or_nothing("scan out -w 500 --replace"))
}

fn results_in(folder: Str) -> List<List<u8>?> {
  ["strips.csv", "spectrum-3-0.csv", "500nm.png", "600.5nm.png"].map(
    name => scenarios.read_file_bytes("{folder}/{name}")
  )
}

test "a run that's asked to stop, at any point, leaves whole results or nothing" with scenarios {
  set_time_limit(120s)
  with_files(small_scan(), () => {
    expect run_command("scan whole --all -s 3,0").exit_code == 0
    stop = each(SignalKind.int, SignalKind.term, SignalKind.hup)
    at_each_file_operation((edit pause) => {
      out = "out{pause.operation}"
      exit_code = pause.stop("scan {out} --all -s 3,0", stop)
      found = results_in(out)
      expect found == results_in("whole") or (exit_code != 0 and found.all(file => file is none))
      expect not names_in(".").any(name => name.starts_with("."))
    })
  })
}

test "a replacement that's asked to stop leaves the old results or the new, and no more"
    with scenarios {
  set_time_limit(120s)
  with_last_try(() => {
    expect run_command("scan whole -w 500").exit_code == 0
    (last, whole, beside) = (tree_of("out"), tree_of("whole"), names_in("."))
    at_each_file_operation((edit pause) => {
      exit_code = pause.stop("scan out -w 500 --replace", :int)
      expect tree_of("out") == whole or (exit_code != 0 and tree_of("out") == last)
      expect names_in(".") == beside
      expect run_command("scan out -s 1,1 --replace").exit_code == 0
      write_file("out/crops/hand.png", "old")
    })
  })
}

test "two runs at once don't mix their results" with scenarios {
  with_files(small_scan(), () => check_concurrent("scan out -s 0,0", "scan out -s 3,1", busy: [
    "busy",
  ]))
}

test "two runs that replace one folder don't mix their results" with scenarios {
  set_time_limit(120s)
  (first, second) = ("scan out -s 0,0 --replace", "scan out -s 3,1 --replace")
  if each(true, false) {
    with_last_try(() => check_concurrent(first, second, busy: ["busy"]))
  } else {
    with_files(small_scan(), () => check_concurrent(first, second, busy: ["busy"]))
  }
}

test "a strip that shrinks during a run is refused, unless it has been read" with scenarios {
  set_time_limit(120s)
  with_files(small_scan(), () => {
    expect run_command("scan whole --all -s 3,0").exit_code == 0
    size = each(0, 35)
    var messages = Set<Text>()
    at_each_file_operation((edit pause) => {
      out = "out{pause.operation}"
      write_file("scan/b.raw", small_strip(1))
      (outcome, _) = pause.run("scan {out} --all -s 3,0", () => {
        write_file("scan/b.raw", small_strip(1)[..size])
      })

      messages.add(outcome.stderr)
      if outcome.stderr.is_empty() {
        expect outcome.exit_code == 0 and results_in(out) == results_in("whole")
      } else {
        expect outcome.exit_code == 1 and results_in(out).all(file => file is none)
      }
    })

    expect messages.keys() == [
      "assemble: b.raw has {size} bytes, but scan.json describes 36\n",
      "assemble: scan/b.raw: it has changed since it was read\n",
      "",
    ]
  })
}

// Changes a strip before each file operation in turn. The run has to be refused, or else give what
// it does for the scan either before or after the change.
fn check_change(strip: Int, change: fn(Str)) {
  file = if strip == 0 { "scan/a.raw" } else { "scan/b.raw" }
  expect run_command("scan before --all -s 3,0").exit_code == 0
  change(file)
  _ = run_command("scan after --all -s 3,0")
  at_each_file_operation((edit pause) => {
    out = "out{pause.operation}"
    write_file(file, small_strip(strip))
    (outcome, changed) = pause.run("scan {out} --all -s 3,0", () => {
      scenarios.wait(1s)
      change(file)
    })

    found = results_in(out)
    if outcome.exit_code == 0 {
      expect found == results_in("before") or found == results_in("after")
    } else {
      expect changed is not none
        and outcome.exit_code == 1
        and found.all(contents => contents is none)
    }
  })
}

type Change = rewritten | replaced | lengthened | removed

test "the results never mix two versions of a strip" with scenarios {
  set_time_limit(120s)
  (strip, change) = (each(0, 1), each(Change.all))
  with_files(small_scan(), () => check_change(strip, file => match change {
    :rewritten => write_file(file, small_strip(5))
    :replaced => {
      scenarios.remove_file(file)
      write_file(file, small_strip(5))
    }
    :lengthened => write_file(file, small_strip(5) + small_strip(6))
    :removed => scenarios.remove_file(file)
  }))
}

test "a document that appears in a new or empty OUT is kept, whenever it comes" with scenarios {
  set_time_limit(120s)
  was_empty = each(true, false)
  with_files(small_scan(), () => {
    at_each_file_operation((edit pause) => {
      out = "out{pause.operation}"
      if was_empty { on_disk(() => io.make_folders("./{out}")) }
      (outcome, saved) =
        pause.run("scan {out} --replace", () => { write_file("{out}/loan.txt", "Dear registrar") })

      expect (read_file("{out}/loan.txt") is not none) == (saved is not none)
      expect outcome.exit_code == if read_file("{out}/strips.csv") is none { 3 } else { 0 }
    })
  })
}

fn is_picture_begun() -> Bool {
  scenarios.main_host().edit_disk(disk => disk.files.any((name, _) => name.ends_with("500nm.png")))
}

test "a folder that stops being one of results before the pictures are drawn is kept"
    with scenarios {
  set_time_limit(120s)
  with_last_try(() => {
    at_each_file_operation((edit pause) => {
      write_file("out/strips.csv", "old")
      (outcome, was_begun) = pause.run("scan out -w 500 --replace", () => {
        scenarios.remove_file("out/strips.csv")
        is_picture_begun()
      })

      expect outcome.exit_code == 3 and names_in("out") == ["crops", "spectrum-1-1.csv"]
      pause.is_last = was_begun == true
    })
  })
}

test "a scan that's saved in OUT is kept, whenever it comes" with scenarios {
  set_time_limit(120s)
  can_swap = each(true, false)
  with_files(small_scan(), () => {
    scenarios.main_host().edit_disk(disk => disk.supports_swaps = can_swap)
    at_each_file_operation((edit pause) => {
      out = "out{pause.operation}"
      write_file("{out}/strips.csv", "old")
      (outcome, saved) = pause.run("scan {out} --replace", () => {
        is_there = read_file("{out}/strips.csv") is not none  // Without swaps, it's briefly gone.
        if is_there { write_file("{out}/back/scan.json", "verso") }
        is_there
      })

      expect (read_file("{out}/back/scan.json") is not none) == (saved == true)
      if read_file("{out}/strips.csv") == "old" {
        expect outcome == CommandResult {
          exit_code: 3,
          stderr: "assemble: can't create {out}: {holds_manifest}\n",
        }

        expect names_in("./{out}") == ["back", "strips.csv"]
      } else {
        expect outcome.exit_code == 0
      }

      expect not names_in(".").any(name => name.starts_with("."))
    })
  })
}

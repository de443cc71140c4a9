// Which folders --replace takes the place of, and which it refuses.
import file_details
import io
import system
import server/scenarios { CommandResult, read_file, run_command, write_file }
import ../main { with_files }
import ./machine { expect_kept, expect_refusal, holds_manifest, names_in, on_disk, tree_of }
import ./small_scans {
  small_scan, small_strip, two_strips, two_tries, untied_summary, with_last_try,
}

test "without --replace, neither the scan nor an earlier result is ever replaced" with scenarios {
  with_files(small_scan(), () => {
    expect run_command("scan out -s 0,0").exit_code == 0
    for taken in ["out", "scan", "scan/a.raw"] {
      expect run_command("scan {taken} -s 1,1") == CommandResult {
        exit_code: 3,
        stderr: "assemble: can't create {taken}: it already exists\n",
      }
    }

    expect read_file("out/spectrum-0-0.csv") is not none
    expect read_file("out/spectrum-1-1.csv") is none
    expect scenarios.read_file_bytes("scan/a.raw") == small_strip(0)
  })
}

test "--replace leaves just what a run into a new folder would" with scenarios {
  with_files(two_tries(), () => {
    expect run_command("scan out -w 500 --strip 1 -s 1,1 --replace")
      == CommandResult { stdout: untied_summary }
    expect run_command("scan first -w 500 --strip 1 -s 1,1").stdout == untied_summary
    expect tree_of("out") == tree_of("first")

    expect run_command("tied out -w 600 --replace")
      == CommandResult { stdout: "6 x 7 pixels\nstrips 0 and 1: tied, -1,2 from nominal\n" }
    expect names_in("out") == ["600nm-sources.csv", "600nm.png", "strips.csv", "ties.csv"]
    expect run_command("tied out -w 600")
      == CommandResult { exit_code: 3, stderr: "assemble: can't create out: it already exists\n" }
    expect run_command("tied second -w 600").exit_code == 0
    expect tree_of("out") == tree_of("second")
  })
}

test "nothing that OUT held is kept, and its links aren't followed" with scenarios {
  with_files(two_tries(), () => {
    for name in ["strips.csv", "ties.csv", "500nm.png", "crops/hand.png", ".hidden"] {
      write_file("out/{name}", "old")
    }

    on_disk(() => file_details.make_symlink("../scan", "out/crops/source"))
    (beside, scan) = (names_in("."), tree_of("scan"))
    expect run_command("--replace scan out -s 2,3") == CommandResult { stdout: untied_summary }
    expect names_in("out") == ["spectrum-2-3.csv", "strips.csv"]
    expect names_in(".") == beside and tree_of("scan") == scan
  })
}

test "an empty folder can be replaced, but only with --replace" with scenarios {
  with_files(two_tries(), () => {
    on_disk(() => io.make_folders("out"))
    expect run_command("scan out").exit_code == 3
    expect run_command("scan out/ --replace") == CommandResult { stdout: untied_summary }
    expect names_in("out") == ["strips.csv"]
  })
}

test "a run that's refused for its scan or its options keeps the last results" with scenarios {
  with_files(small_scan(), () => {
    expect run_command("scan out --all").exit_code == 0
    before = tree_of(".")
    expect_refusal("--replace -s 6,0", "spot 6,0 is outside the 6 x 4 picture")
    write_file("scan/b.raw", "")
    expect_refusal("--replace", "b.raw has 0 bytes, but scan.json describes 36")
    write_file("scan/b.raw", small_strip(1))
    expect tree_of(".") == before
  })
}

test "results are replaced on a disk that can't swap two folders, as exFAT can't" with scenarios {
  with_last_try(() => {
    scenarios.main_host().edit_disk(disk => disk.supports_swaps = false)
    beside = names_in(".")
    expect run_command("scan out --replace").exit_code == 0
    expect names_in("out") == ["strips.csv"] and names_in(".") == beside
  })
}

const not_results = "it isn't empty and has no file named strips.csv, so it can't be replaced"
const holds_scan = "it holds the scan or a part of it, so it can't be replaced"

test "a folder without a file named strips.csv directly inside isn't replaced" with scenarios {
  with_files(two_tries(), () => {
    write_file("letters/loan.txt", "Dear registrar\n")
    write_file("tries/first/strips.csv", "old")
    write_file("hidden/.notes", "old")
    write_file("nested/strips.csv/strips.csv", "old")
    write_file("alike/Strips.csv", "old")
    on_disk(() => {
      io.make_folders("hollow/empty")
      io.make_folders("linked")
      file_details.make_symlink("../tries/first/strips.csv", "linked/strips.csv")
    })

    for out in ["letters", "tries", "hidden", "nested", "alike", "hollow", "linked"] {
      expect_kept("scan", out, not_results)
    }

    expect_kept("scan", "scan", holds_manifest)
    expect_kept("letters", "scan", holds_manifest)  // The two names are the wrong way round.
  })
}

test "a file or a link isn't replaced, wherever it leads" with scenarios {
  with_files(two_tries(), () => {
    write_file("out", "a file\n")
    write_file("results/strips.csv", "old")
    on_disk(() => {
      file_details.make_symlink("results", "latest")
      file_details.make_symlink("nowhere", "broken")
    })

    expect_kept("scan", "out", "it's a file, and only a folder can be replaced")
    for out in ["latest", "latest/", "broken"] {
      expect_kept("scan", out, "it's a link, and only a folder can be replaced")
    }
  })
}

test "a folder that couldn't all be removed is left whole" with scenarios {
  with_files(small_scan(), () => {
    scenarios.main_host().edit_disk(disk => disk.user = 1000)
    write_file("out/strips.csv", "old")
    write_file("out/crops/hand.png", "old")
    on_disk(() => file_details.chmod("out/crops", 0o555))
    expect_kept("scan", "out", "access is denied")
  })
}

test "a folder that holds another scan isn't replaced" with scenarios {
  (out, verso) = each(("out", "out/back/verso"), ("verso", "verso"))
  with_files(two_tries(), () => {
    for name in names_in("tied") {
      write_file("{verso}/{name}", read_file("tied/{name}") else panic("it was listed"))
    }

    write_file("{out}/strips.csv", "old")
    expect_kept("scan", out, holds_manifest)
    expect run_command("{verso} again --all").exit_code == 0
  })
}

type Thing = file | folder | broken_link

test "a folder that holds anything named scan.json isn't replaced, however deep that is"
    with scenarios {
  (thing, depth, has_results) = (each(Thing.all), each(0, 1, 70), each(true, false))
  with_files(two_tries(), () => {
    if has_results { write_file("out/strips.csv", "old") }
    parent = Path.inside(".", "out" + "/.in".repeat(depth)) else panic("it's a plain path")
    on_disk(() => {
      io.make_folders(parent)
      match thing {
        :file => io.save("{parent}/scan.json", "")
        :folder => io.make_folders("{parent}/scan.json")
        :broken_link => file_details.make_symlink("nowhere", "{parent}/scan.json")
      }
    })

    expect_kept("scan", "out", holds_manifest)
  })
}

test "a scan in OUT is named as the reason for a refusal, even if it's read-only" with scenarios {
  with_files(small_scan(), () => {
    scenarios.main_host().edit_disk(disk => disk.user = 1000)
    write_file("out/strips.csv", "old")
    write_file("out/verso/scan.json", "old")
    on_disk(() => {
      file_details.chmod("out/verso", 0o555)
      file_details.chmod("out", each(0o755, 0o555))
    })

    expect_kept("scan", "out", holds_manifest)
    scenarios.main_host().edit_disk(disk => disk.user = 1001)
    expect_kept("scan", "out", holds_manifest)
  })
}

test "names that are only like scan.json don't keep a folder" with scenarios {
  with_last_try(() => {
    for name in ["scan.json.bak", "crops/old-scan.json"] { write_file("out/{name}", "old") }
    expect run_command("scan out --replace").exit_code == 0
  })
}

test "the scan's folder or one above it isn't replaced, even with a strips.csv" with scenarios {
  with_files(two_tries(), () => {
    write_file("scan/strips.csv", "old")
    write_file("out/strips.csv", "old")
    on_disk(() => {
      io.make_folders("out/saved")
      io.rename("tied", "out/saved/tied")
      file_details.make_symlink("out/saved/tied", "shortcut")
      file_details.make_symlink(".", "here")
    })

    for out in ["scan", "./scan/", "out/../scan", "here/scan"] {
      expect_kept("scan", out, holds_manifest)
    }

    for scan in ["out/saved/tied", "shortcut"] { expect_kept(scan, "out", holds_manifest) }
  })
}

test "results inside the scan's folder can be replaced, if the scan doesn't need them"
    with scenarios {
  with_files(two_tries(), () => {
    on_disk(() => {
      io.make_folders("scan/output")
      io.rename("scan/s1.raw", "scan/output/s1.raw")
      file_details.make_symlink("output/s1.raw", "scan/s1.raw")
    })

    scan = tree_of("scan")
    expect run_command("scan scan/out --all --replace").exit_code == 0
    on_disk(() => {
      file_details.make_symlink("../s0.raw", "scan/out/shortcut")
      file_details.make_hard_link("scan/s0.raw", "scan/out/backup")
    })

    expect run_command("scan scan/out --replace") == CommandResult { stdout: untied_summary }
    expect names_in("scan/out") == ["strips.csv"]
    on_disk(() => io.remove_tree("scan/out"))
    expect tree_of("scan") == scan
  })
}

test "a folder that holds a listed strip isn't replaced" with scenarios {
  with_files(two_tries(), () => {
    write_file("scan/scan.json", two_strips.replace("s1.raw", "out/raw/s1.raw") + "}")
    write_file("scan/out/strips.csv", "old")
    write_file("scan/out/raw/strips.csv", "old")
    on_disk(() => io.rename("scan/s1.raw", "scan/out/raw/s1.raw"))
    for out in ["scan/out", "scan/out/raw"] { expect_kept("scan", out, holds_scan) }
  })
}

test "a folder that a link of the scan leads into, or through, isn't replaced" with scenarios {
  name = each("scan.json", "calibration.csv", "s1.raw")
  (moved, link) = each(
    ("out/file", "out/file"),
    ("out/file", "/here/scan/out/file"),
    ("out/file", "./alias//file"),
    ("file", "out/back"),
    ("file", "/here/scan/alias/back"),
    ("file", "alias/../file"),
  )
  with_files(two_tries(), () => {
    write_file("scan/out/strips.csv", "old")
    on_disk(() => {
      io.rename("scan/{name}", Path.inside("scan", moved) else panic("it's a plain path"))
      file_details.make_symlink(system.any_path(link), "scan/{name}")
      file_details.make_symlink("out", "scan/alias")
      file_details.make_symlink("../file", "scan/out/back")
    })

    expect_kept("scan", "scan/out", holds_scan)
    for _ in 0..2 {
      expect run_command("scan scan/other --replace").exit_code == 0
    }
  })
}

// The mode and the group of a folder that's replaced.
import file_details
import io
import server/scenarios { run_command, write_file }
import ../main { with_files }
import ./machine { expect_kept, on_disk }
import ./small_scans { small_scan, with_last_try }

// Returns a folder's mode and group.
fn access_to(folder: Path) -> (Int, Int) {
  details = on_disk(() => file_details.metadata(folder, follow: false)) else panic("it's missing")
  (details.mode, details.group)
}

test "a shared folder is still shared after it's replaced" with scenarios {
  mode = each(0o770, 0o2775)
  with_last_try(() => {
    on_disk(() => file_details.chmod("out", mode))
    expect run_command("scan out --replace").exit_code == 0
    expect access_to("out") == (mode, 0)
  })
}

const other_group =
  "its group isn't the one that a new folder would get, so replacing it would lock that group out"

test "the refusal of a folder for its group gives that reason" with scenarios {
  with_last_try(() => {
    on_disk(() => {
      file_details.chown("out", none, 100)
      file_details.chmod("out", 0o775)
    })

    for out in ["out", "out/", "/here/out"] { expect_kept("scan", out, other_group) }
  })
}

test "nobody's access to OUT changes, whatever its mode, its group and the umask" (
  bits: u16,
  umask: u8,
  is_empty: Bool,
  has_other_group: Bool,
) with scenarios {
  (mode, group) = (Int(bits & 0o7777) | 0o700, if has_other_group { 100 } else { 0 })
  with_files(small_scan(), () => {
    scenarios.main_host().edit_disk(disk => disk.default_umask = umask & 0o77)
    if not is_empty { write_file("out/strips.csv", "old") }
    on_disk(() => {
      io.make_folders("out")
      file_details.chown("out", none, group)
      file_details.chmod("out", mode)
    })

    if has_other_group and not is_empty and (mode >> 3) & 7 != mode & 7 {
      expect_kept("scan", "out", other_group)
    } else {
      expect run_command("scan out --replace").exit_code == 0
    }

    expect access_to("out") == (mode, group)
  })
}

test "the group isn't blamed if OUT's parent passes it on" with scenarios {
  with_files(small_scan(), () => {
    write_file("lab/out/strips.csv", "old")
    on_disk(() => {
      file_details.chown("lab/out", none, 100)
      file_details.chmod("lab/out", 0o2770)
      file_details.chown("lab", none, 100)
      file_details.chmod("lab", 0o2550)
    })

    expect_kept("scan", "lab/out", "access is denied")
  })
}

test "results are replaced on a disk that has one mode for everything" with scenarios {
  with_files(small_scan(), () => {
    scenarios.main_host().edit_disk(disk => disk.fixed_mode = 0o777)
    for _ in 0..2 { expect run_command("scan out --replace").exit_code == 0 }
  })
}

import system { FakeDisk }
import unix { FakeProcess }

with Fs, Disk, FileInfo, FileControl = FakeDisk.new(), Process = FakeProcess.new()

// Writes a file of ten bytes, slowly enough for the folder to be synced meanwhile.
fn save_slowly(before_byte: fn(Int)) {
  file_trees.save_tree_with("out", system.TreeOptions { max_total_bytes: 99 }, (edit tree) => {
    folder = Results.begin(edit tree, "first", "1")
    folder.flush_during(() => {
      output = folder.create("second")
      for at in 0..10 {
        before_byte(at)
        let_flush_run()
        output.write_at(at, "{at}")
        _ = tasks.sleep(first_pause)
      }

      output.close()
    })
  })
}

test "files are synced as they're written, appear together, and survive a power cut" {
  save_slowly(at => {
    expect not io.exists("out")
    if at == 9 { expect Disk.sync_yielding.calls.size > 9 }
  })

  Disk.restart(each(0..10))
  expect (io.read_text("out/first"), io.read_text("out/second")) == ("1", "0123456789")
}

test "nothing is saved if a sync fails meanwhile, though later ones would succeed" {
  failing = each(3, 9)
  expect save_slowly(at => {
    expect at <= failing + 1  // The writing stops early.
    if at == failing { Disk.sync_yielding.answer_next(:failed(:full)) }
  }) fails error.Error { code: "full", .. }

  expect io.list_names(".").is_empty()
}

// The folder of results, which appears whole or not at all.
//
// file_trees locks, syncs and publishes the folder, but its writer only takes one whole file at a
// time. Pictures are written side by side on all cores, so this opens the unfinished folder itself.
import cores
import error
import file_details
import file_trees { TreeWriter }
import io
import system { At, FileAccess, OpenFile, OpenMode }
import tasks
import unix

// Its calls fail with an `error.Error`, as file_trees does, and only reading with an `io.Error`.
pub type Results { pub readonly folder: io.Folder }

// Passes every call on to the disk, and opens the folder in which a file is created.
type FolderFinder { found: OpenFile? = none }

FolderFinder is Disk {
  fn open(edit self, at: At, mode: OpenMode, access: FileAccess) -> Disk.open {
    if mode is :create_new and at is :below(folder, _) {
      match Disk.open(:below(folder, []), :read, :default) {
        :ok(handle) => @found = handle
        :failed(reason) => return :failed(reason)
      }
    }

    Disk.open(at, mode, access)
  }

  forward open_like, open_to_change, open_above, save_target, draft, draft_in_turn, draft_like
  forward create_to_replace, publish, copy_range, read_at, read_at_yielding, write_at, sync
  forward sync_yielding, resize, reserve, truncate_and_reopen, size, stat_file, lock, is_locked
  forward sync_parent, unlink, keep_open, free_space, close, real_path
}

// Adds the tree's first file, and returns the folder that it went in.
// allow(bypassed-provider): the finder only watches for one call, and isn't meant to stop any.
pub fn Results.begin(edit tree: TreeWriter, name: Str, contents: [u8]) -> Results {
  var finder = FolderFinder {}
  with Disk = edit finder { tree.add_file(name, add => add(contents)) }
  handle = finder.found.take() else panic("file_trees creates a file below its open folder")
  Results { folder: file_details.folder_of(io.File.of(handle, "")) catch e { fail unsaved(e) } }
}

pub fn unsaved(cause: io.Error) -> error.Error { cause.reason.error() }

// Every run writes this file, so it marks a folder as one of results.
pub const strips_file = "strips.csv"

// The results may be of any size, and their files get the usual permissions.
pub fn tree_options() -> system.TreeOptions {
  system.TreeOptions { max_total_bytes: Size.largest(), max_entries: Size.largest(), mode: 0o666 }
}

// A file of the results that's still being written.
pub type Output { file: io.File }

// How many outputs may be open at once. Half of the process's files are left for other uses.
pub fn max_outputs() -> Int {
  :ok(files, _) = Process.resource_limit(:files) else return 128
  max(files / 2 - 8 * cores.count(), 1)
}

pub fn Results.create(self, name: Str) -> Output {
  Output { file: @folder.create_new(name, none) catch e { fail unsaved(e) } }
}

pub fn Output.write_at(self, at: Size, bytes: [u8]) {
  @file.write_at(at, bytes) catch e { fail unsaved(e) }
}

pub fn Output.close(take self) {
  @file.close() catch e { fail unsaved(e) }
}

pub fn Results.add(self, name: Str, contents: [u8]) {
  output = @create(name)
  output.write_at(0, contents)
  output.close()
}

// A tiny scan is finished before the first pause ends, and so is only synced once.
const first_pause = 5ms
const later_pause = 1ms

// Runs `write`, and meanwhile keeps syncing what it has written so far. The system would otherwise
// leave the disk idle until it had gigabytes. `write` has to call `let_flush_run` now and then.
pub fn Results.flush_during<E>(self, write: fn() fails E) {
  _ = tasks.all(
    () => {
      write()
      tasks.cancel_siblings()
    },
    () => {
      var pause = first_pause
      while tasks.sleep(pause) is :woke {
        pause = later_pause

        // A sync is never abandoned, since the system may only report a lost write once.
        tasks.uncanceled(forever, () => @folder.sync_tree()) catch e { fail unsaved(e) }
      }
    },
  )
}

// Gives `flush_during` a turn on this core, and stops the writing if a sync has failed.
pub fn let_flush_run() {
  if not tasks.yield_now() { fail system.FsError.canceled.error() }
}

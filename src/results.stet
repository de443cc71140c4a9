// The folder of results, which appears whole or not at all, and which folders it may replace.
//
// file_trees locks, syncs and publishes the folder, but its writer only takes one whole file at a
// time. Pictures are written side by side on all cores, so this opens the unfinished folder itself.
import cores
import error
import file_details
import file_trees { TreeWriter }
import io
import system { At, FileAccess, FsError, OpenFile, OpenMode }
import tasks
import unix
import ./scan { Scan }

// Its calls fail with an `error.Error`, as file_trees does, and only reading with an `io.Error`.
pub type Results { folder: io.Folder }

// Passes every call on to the disk, and opens the folder in which a file is created.
type FolderFinder { found: OpenFile? = none }

FolderFinder is Disk {
  fn open(edit self, at: At, mode: OpenMode, access: FileAccess) -> Disk.open {
    if mode is :create_new and at is :below(folder, _) {
      match Disk.open(:below(folder, []), :read, :default) {
        :ok(handle) => @found = handle
        :failed(reason) => return :failed(reason)
      }
    }

    Disk.open(at, mode, access)
  }

  forward open_like, open_to_change, open_above, save_target, draft, draft_in_turn, draft_like
  forward create_to_replace, publish, copy_range, read_at, read_at_yielding, write_at, sync
  forward sync_yielding, resize, reserve, truncate_and_reopen, size, stat_file, lock, is_locked
  forward sync_parent, unlink, keep_open, free_space, close, real_path
}

// Adds the tree's first file, and returns the folder that it went in.
// allow(bypassed-provider): the finder only watches for one call, and isn't meant to stop any.
pub fn Results.begin(edit tree: TreeWriter, name: Str, contents: [u8]) -> Results {
  var finder = FolderFinder {}
  with Disk = edit finder { tree.add_file(name, add => add(contents)) }
  handle = finder.found.take() else panic("file_trees creates a file below its open folder")
  Results { folder: file_details.folder_of(io.File.of(handle, "")) catch e { fail unsaved(e) } }
}

fn unsaved(cause: io.Error) -> error.Error { cause.reason.error() }

// Every run writes this file, so it marks a folder as one of results.
pub const strips_file = "strips.csv"

// A link to an empty folder isn't one.
pub fn is_empty_folder(out: Path) -> Bool {
  (file_details.metadata(out, follow: false)?.kind == :folder
      and io.list_names(out).is_empty()) catch e {
    fail unsaved(e)
  }
}

// Whether anything in a folder is named scan.json, at any depth. Links aren't followed.
fn holds_scan(folder: io.Folder) -> Bool {
  var is_found = false
  file_trees.walk_in(folder, entry => {
    if entry.event is :failed(reason) { fail file_trees.error_at(entry, reason) }
    if entry.name == "scan.json".bytes { is_found = true }
    if is_found { :stop } else { :enter }
  })

  is_found
}

fn scan_refusal() -> error.Error { error.other("it holds a scan.json, so it can't be replaced") }

// Fails if `out` is a folder that may hold something other than results. file_trees itself refuses
// a file or a link.
pub fn check_replaceable(out: Path) {
  entries = io.list(out) catch e {
    if e.reason is :missing { return } else { fail unsaved(e) }
  }

  has_scan = holds_scan(io.Folder.open_to_read(out)) catch e { fail unsaved(e) }
  if has_scan { fail scan_refusal() }

  has_results = entries.any(entry => entry.name == strips_file and entry.stat.kind is :file)
  if not entries.is_empty() and not has_results {
    fail error.other("it isn't empty and has no file named strips.csv, so it can't be replaced")
  }
}

// Fails if replacing `out` would harm the scan.
pub fn check_spares(out: Path, scan: Scan) {
  is_needed = scan.needs(out) catch e { fail unsaved(e) }
  if is_needed {
    fail error.other("it holds the scan or a part of it, so it can't be replaced")
  }
}

// Gives this folder the mode and the group of `out`, if there's one to replace. file_trees leaves
// out the special bits, and those of the umask.
pub fn Results.take_access_from(self, out: Path) {
  {
    last = io.Folder.open_to_read(out)
    (was, now) = (file_details.metadata_of(last), file_details.metadata_of(@folder))
    if (was.mode, was.group) == (now.mode, now.group) { return }  // Some disks can't change them.
    if not file_details.copy_permissions(last, @folder) { fail group_refusal() }
    file_details.set_metadata(@folder, mode: was.mode)
  } catch io.Error(e) {
    if e.reason is not :missing { fail unsaved(e) }
  }
}

// Whether `out` gives its group rights of its own, and a new folder there would have another group.
fn has_special_group(out: Path) -> Bool {
  last = file_details.metadata(out, follow: false) else return false
  :ok(handle) = FileInfo.open_parent(out, :read) else return false
  parent = file_details.metadata_of(handle)
  usual = if parent.mode & set_group_id == 0 { Process.group() } else { parent.group }
  last.group != usual and (last.mode >> 3) & 0o7 != last.mode & 0o7
}

// A folder with this bit in its mode passes its group on to what's made in it.
const set_group_id = 0o2000

fn group_refusal() -> error.Error {
  error.other(
    "its group isn't the one that a new folder would get, so replacing it would lock that group out"
  )
}

// A scan can be saved in OUT after any check, for as long as OUT has its name. So this looks again
// once file_trees has moved the old folder into its private one, and has it put back if need be.
type ScanKeeper { is_moved_aside: Bool = false, has_found_scan: Bool = false }

fn ScanKeeper.objection(edit self, private: OpenFile) -> FsError? {
  handle = match Disk.open(:below(private.id(), []), :read, :default) {
    :ok(opened) => opened
    :failed(reason) => return reason
  }

  @has_found_scan = holds_scan(file_details.folder_of(io.File.of(handle, ""))) catch e {
    return e.reason
  }

  if @has_found_scan { :not_empty } else { none }
}

ScanKeeper is FileControl {
  fn swap_in(
    edit self,
    private: OpenFile,
    tree: [u8],
    parent: OpenFile,
    out: [u8],
  ) -> FileControl.swap_in {
    swapped = FileControl.swap_in(private, tree, parent, out)
    @is_moved_aside = swapped is :unsupported
    if swapped is not :done { return swapped }
    reason = @objection(private) else return :done
    if FileControl.swap_in(private, tree, parent, out) is :done { return :failed(reason) }

    // Whatever this returned, file_trees would go on to remove the old folder.
    if @has_found_scan {
      panic("OUT gained a scan.json, and can't be put back: move it out of .partial-tree-of-OUT")
    }

    :done
  }

  // On a disk that can't swap, file_trees moves the old folder aside and then renames the new one.
  // If that fails, it puts the old one back with a second call.
  fn rename_new_in(
    edit self,
    private: OpenFile,
    tree: [u8],
    parent: OpenFile,
    out: [u8],
  ) -> FileControl.rename_new_in {
    if replace(edit @is_moved_aside, false) and @objection(private) is some(reason) {
      return :failed(reason)
    }

    FileControl.rename_new_in(private, tree, parent, out)
  }

  forward reopen, check_write_access_in, open_append, append, set_crash_log, set_crash_file
  forward make_pipe_in, remove_in, remove_folder_in, link_in, symlink_in, any_link_in, chmod_in
  forward chown_in, set_times_in, flock, sync_filesystem, send_to_drive, set_attribute, clone_file
}

// Does what `file_trees.save_tree_with` does, but never replaces a folder that holds a scan.json.
// allow(bypassed-provider): the keeper only guards the calls that put the new folder in place.
pub fn save_tree<E>(
  out: Path,
  options: system.TreeOptions,
  fill: fn(edit TreeWriter) fails E | error.Error,
) {
  var keeper = ScanKeeper {}
  {
    with FileControl = edit keeper { file_trees.save_tree_with(out, options, fill) }
  } catch error.Error(unpublished) {
    if keeper.has_found_scan { fail scan_refusal() }

    // file_trees doesn't say why it denies a replacement. If this can't tell either, that stands.
    if options.replace_target and unpublished.code == "denied" {
      if holds_scan(io.Folder.open_to_read(out)) catch _ { false } { fail scan_refusal() }
      if has_special_group(out) catch _ { false } { fail group_refusal() }
    }

    fail unpublished
  }
}

// A file of the results that's still being written.
pub type Output { file: io.File }

// How many outputs may be open at once. Half of the process's files are left for other uses.
pub fn max_outputs() -> Int {
  :ok(files, _) = Process.resource_limit(:files) else return 128
  max(files / 2 - 8 * cores.count(), 1)
}

pub fn Results.create(self, name: Str) -> Output {
  Output { file: @folder.create_new(name, none) catch e { fail unsaved(e) } }
}

pub fn Output.write_at(self, at: Size, bytes: [u8]) {
  @file.write_at(at, bytes) catch e { fail unsaved(e) }
}

pub fn Output.close(take self) {
  @file.close() catch e { fail unsaved(e) }
}

pub fn Results.add(self, name: Str, contents: [u8]) {
  output = @create(name)
  output.write_at(0, contents)
  output.close()
}

// A tiny scan is finished before the first pause ends, and so is only synced once.
const first_pause = 5ms
const later_pause = 1ms

// Runs `write`, and meanwhile keeps syncing what it has written so far. The system would otherwise
// leave the disk idle until it had gigabytes. `write` has to call `let_flush_run` now and then.
pub fn Results.flush_during<E>(self, write: fn() fails E) {
  _ = tasks.all(
    () => {
      write()
      tasks.cancel_siblings()
    },
    () => {
      var pause = first_pause
      while tasks.sleep(pause) is :woke {
        pause = later_pause

        // A sync is never abandoned, since the system may only report a lost write once.
        tasks.uncanceled(forever, () => @folder.sync_tree()) catch e { fail unsaved(e) }
      }
    },
  )
}

// Gives `flush_during` a turn on this core, and stops the writing if a sync has failed.
pub fn let_flush_run() {
  if not tasks.yield_now() { fail system.FsError.canceled.error() }
}

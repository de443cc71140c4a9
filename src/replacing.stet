// The rules of --replace: which folders may go, and when each rule is checked.
//
// 1. First, file_trees refuses a file, a link, and a folder that it couldn't remove whole or whose
//    group it would lock out. It calls most of those "denied", so `explain_denial` finds a reason.
// 2. Before the work, `check_only_results` and `check_scan_is_elsewhere` refuse a folder that may
//    hold something precious. That saves the user a long wait for a refusal.
// 3. After the work, they run again, since OUT may have changed meanwhile. Then `pass_on_access`
//    gives the new folder the old one's mode and group, or refuses if it can't.
// 4. Last, the folders change places. The system refuses an empty OUT that has gained anything, and
//    `ScanKeeper` has a full one put back if it has gained a scan.json. Only now can nothing more
//    be saved there, so this is the look that keeps another scan safe.
import error
import file_details
import file_trees { TreeWriter }
import io
import system { FsError, OpenFile }
import unix
import ./results { Results, strips_file, unsaved }
import ./scan { Scan }

table Objection | message: LogLine {
  not_results   | "it isn't empty and has no file named strips.csv, so it can't be replaced"
  has_scan_json | "it holds a scan.json, so it can't be replaced"
  has_this_scan | "it holds the scan or a part of it, so it can't be replaced"
  other_group   | "its group isn't the one that a new folder would get, so replacing it would lock that group out"
}

fn Objection.error(self) -> error.Error { error.other(@message) }

// Opens a scan, and saves the results that `fill` makes of it in place of `out`, if that may go.
// allow(unused-provider): the keeper only guards the swap, which comes after `fill`.
pub fn save<E>(out: Path, scan_folder: Path, fill: fn(Scan, edit TreeWriter) -> Results fails E) {
  is_empty = is_empty_folder(out)
  options = system.TreeOptions {
    ..results.tree_options(),
    allow_empty_target: is_empty,
    replace_target: not is_empty,
  }

  save_keeping_scans(
    out,
    options,
    (edit tree) => fill_between_checks(out, scan_folder, edit tree, fill),
  )
}

fn fill_between_checks<E>(
  out: Path,
  scan_folder: Path,
  edit tree: TreeWriter,
  fill: fn(Scan, edit TreeWriter) -> Results fails E,
) {
  // Nothing is replaced unless it has passed both checks.
  claim if succeeds {
    check_only_results returned _ and check_scan_is_elsewhere returned _
  }

  check_only_results(out)  // If the user has swapped SCAN and OUT, this gives the better message.
  scan = Scan.open(scan_folder)
  check_scan_is_elsewhere(out, scan)

  filled = fill(scan, edit tree)

  check_only_results(out)
  check_scan_is_elsewhere(out, scan)
  pass_on_access(out, filled.folder)
}

// Does what `file_trees.save_tree_with` does, but never replaces a folder that holds a scan.json.
// allow(bypassed-provider): the keeper only guards the calls that put the new folder in place.
fn save_keeping_scans<E>(
  out: Path,
  options: system.TreeOptions,
  fill: fn(edit TreeWriter) fails E | error.Error,
) {
  var keeper = ScanKeeper {}
  {
    with FileControl = edit keeper { file_trees.save_tree_with(out, options, fill) }
  } catch error.Error(unpublished) {
    if keeper.has_found_scan { fail Objection.has_scan_json.error() }
    is_denied = options.replace_target and unpublished.code == "denied"
    if is_denied and explain_denial(out) is some(objection) { fail objection.error() }
    fail unpublished
  }
}

// A link to an empty folder isn't one.
fn is_empty_folder(out: Path) -> Bool {
  (file_details.metadata(out, follow: false)?.kind == :folder
      and io.list_names(out).is_empty()) catch e {
    fail unsaved(e)
  }
}

// Fails if `out` is a folder that may hold something other than results.
fn check_only_results(out: Path) {
  entries = io.list(out) catch e {
    if e.reason is :missing { return } else { fail unsaved(e) }
  }

  has_scan = holds_scan(io.Folder.open_to_read(out)) catch e { fail unsaved(e) }
  if has_scan { fail Objection.has_scan_json.error() }

  has_results = entries.any(entry => entry.name == strips_file and entry.stat.kind is :file)
  if not entries.is_empty() and not has_results { fail Objection.not_results.error() }
}

// Whether anything in a folder is named scan.json, at any depth. Links aren't followed.
fn holds_scan(folder: io.Folder) -> Bool {
  var is_found = false
  file_trees.walk_in(folder, entry => {
    if entry.event is :failed(reason) { fail file_trees.error_at(entry, reason) }
    if entry.name == "scan.json".bytes { is_found = true }
    if is_found { :stop } else { :enter }
  })

  is_found
}

// Fails if removing `out` would harm the scan that's being assembled.
fn check_scan_is_elsewhere(out: Path, scan: Scan) {
  is_needed = is_needed_by(scan, out) catch e { fail unsaved(e) }
  if is_needed { fail Objection.has_this_scan.error() }
}

fn is_needed_by(scan: Scan, out: Path) -> Bool {
  if io.is_within(scan.folder, out) { return true }

  // No link can lead out of the scan's folder, so only a folder inside it could hold a file.
  if not io.exists(out) or not io.is_within(out, scan.folder) { return false }
  ["scan.json", "calibration.csv"].any(name => passes_through(scan.folder, name, out))
    or scan.manifest.strips.any(entry => passes_through(scan.folder, entry.file, out))
}

// Whether the way to one of the scan's files goes through `out`. Where the file ends up isn't
// enough to tell, since a link in `out` may lead out of it again.
fn passes_through(scan: Path, name: Str, out: Path) -> Bool {
  var reached = "."
  for part in name.split('/') {
    next = file_details.resolve_inside_text(scan, "{reached}/{part}", :follow)
    if scan.inside(next) is some(path) and io.is_same_file(path, out) { return true }
    if link_target(scan, reached, part) is some(target) and passes_through(scan, target, out) {
      return true
    }

    reached = "./{next}"
  }

  false
}

// Returns where `name` in `parent` leads next, or none if it isn't a link. `parent` and the result
// are relative to the scan's folder.
fn link_target(scan: Path, parent: Str, name: Str) -> Text? {
  if name is "" | "." | ".." { return none }
  path = file_details.resolve_inside(scan, "{parent}/{name}", :keep_link)
  if file_details.metadata(path, follow: false)?.kind != :link { return none }
  target = system.decode_file_name(file_details.link_target(path))
  if not target.starts_with("/") { return "{parent}/{target}" }
  scan.relative_path_of(target) catch _ { fail io.error(path, :denied) }
}

// Gives `folder` the mode and the group of `out`, if there's one to replace. file_trees leaves out
// the special bits, and those of the umask.
fn pass_on_access(out: Path, folder: io.Folder) {
  {
    last = io.Folder.open_to_read(out)
    (was, now) = (file_details.metadata_of(last), file_details.metadata_of(folder))
    if (was.mode, was.group) == (now.mode, now.group) { return }  // Some disks can't change them.
    if not file_details.copy_permissions(last, folder) { fail Objection.other_group.error() }
    file_details.set_metadata(folder, mode: was.mode)
  } catch io.Error(e) {
    if e.reason is not :missing { fail unsaved(e) }
  }
}

// Returns a better reason for a refusal than "access is denied", if it can find one. This only
// chooses the message, since `out` has been refused already.
fn explain_denial(out: Path) -> Objection? {
  if holds_scan(io.Folder.open_to_read(out)) catch _ { false } { return :has_scan_json }
  if has_special_group(out) catch _ { false } { return :other_group }
  none
}

// A folder with this bit in its mode passes its group on to what's made in it.
const set_group_id = 0o2000

// Whether `out` gives its group rights of its own, and a new folder there would have another group.
fn has_special_group(out: Path) -> Bool {
  last = file_details.metadata(out, follow: false) else return false
  :ok(handle) = FileInfo.open_parent(out, :read) else return false
  parent = file_details.metadata_of(handle)
  usual = if parent.mode & set_group_id == 0 { Process.group() } else { parent.group }
  last.group != usual and (last.mode >> 3) & 0o7 != last.mode & 0o7
}

// A scan can be saved in OUT after any check, for as long as OUT has its name. So this looks again
// once file_trees has moved the old folder into its private one, and has it put back if need be.
type ScanKeeper { is_moved_aside: Bool = false, has_found_scan: Bool = false }

fn ScanKeeper.obstacle(edit self, private: OpenFile) -> FsError? {
  handle = match Disk.open(:below(private.id(), []), :read, :default) {
    :ok(opened) => opened
    :failed(reason) => return reason
  }

  @has_found_scan = holds_scan(file_details.folder_of(io.File.of(handle, ""))) catch e {
    return e.reason
  }

  if @has_found_scan { :not_empty } else { none }
}

ScanKeeper is FileControl {
  fn swap_in(
    edit self,
    private: OpenFile,
    tree: [u8],
    parent: OpenFile,
    out: [u8],
  ) -> FileControl.swap_in {
    swapped = FileControl.swap_in(private, tree, parent, out)
    @is_moved_aside = swapped is :unsupported
    if swapped is not :done { return swapped }
    reason = @obstacle(private) else return :done
    if FileControl.swap_in(private, tree, parent, out) is :done { return :failed(reason) }

    // Whatever this returned, file_trees would go on to remove the old folder.
    if @has_found_scan {
      panic("OUT gained a scan.json, and can't be put back: move it out of .partial-tree-of-OUT")
    }

    :done
  }

  // On a disk that can't swap, file_trees moves the old folder aside and then renames the new one.
  // If that fails, it puts the old one back with a second call.
  fn rename_new_in(
    edit self,
    private: OpenFile,
    tree: [u8],
    parent: OpenFile,
    out: [u8],
  ) -> FileControl.rename_new_in {
    if replace(edit @is_moved_aside, false) and @obstacle(private) is some(reason) {
      return :failed(reason)
    }

    FileControl.rename_new_in(private, tree, parent, out)
  }

  forward reopen, check_write_access_in, open_append, append, set_crash_log, set_crash_file
  forward make_pipe_in, remove_in, remove_folder_in, link_in, symlink_in, any_link_in, chmod_in
  forward chown_in, set_times_in, flock, sync_filesystem, send_to_drive, set_attribute, clone_file
}

// Helpers for this folder's tests, which run the real main on a simulated machine.
import io
import sim
import system
import unix { SignalKind }
import server/scenarios { CommandResult, read_file, run_command }
import ../decoding
import ../main { with_files }

pub fn expect_refusal(options: Str, message: Str) {
  expect run_command("scan out {options}")
    == CommandResult { exit_code: 1, stderr: "assemble: {message}\n" }
}

pub fn expect_kept(scan: Str, out: Str, reason: Str) {
  before = tree_of(".")
  expect run_command("{scan} {out} --all --replace")
    == CommandResult { exit_code: 3, stderr: "assemble: can't create {out}: {reason}\n" }
  expect tree_of(".") == before
}

pub const holds_manifest = "it holds a scan.json, so it can't be replaced"

// Assembles a scan, and checks its summary and the rows of strips.csv after the first strip's.
// The CSV writer quotes the whole of a row that has a negative number.
pub fn expect_joins(files: Map<Text, List<u8>>, summary: [Str], rows: [Str]) {
  with_files(files, () => {
    expect run_command("scan out --all") == CommandResult { stdout: summary.join("\n") + "\n" }
    expect (read_file("out/strips.csv") else "").lines()[2..] == rows
  })
}

pub const flagged = "FLAGGED and left at nominal, since "
pub const unmatched = flagged + "their overlap has no detail that matches"

pub fn on_disk<R>(work: fn() -> R fails io.Error) -> R {
  scenarios.main_host().run_function(() => work() catch e { panic("{e}") })
}

pub fn names_in(folder: Path) -> List<Text> { on_disk(() => io.list_names(folder)) }

// Returns the name, kind and bytes of everything below a folder.
pub fn tree_of(folder: Path) -> List<(Text, system.FileKind, List<u8>)> {
  on_disk(() => io.walk(folder, _ => true).map(entry => {
    path = folder.inside(entry.name) else panic("a walk stays inside its folder")
    (entry.name, entry.stat.kind, if entry.stat.kind is :file { io.read(path) } else { [] })
  }))
}

// Returns the rows of one of the small scan's pictures, with dots for a missing pixel.
pub fn picture_rows(name: Str) -> List<Text> {
  file = scenarios.read_file_bytes(name) else panic("there's no such picture")
  decoding.pixels(file)
    .map(row => row.map(pixel => pixel.map(value => "{value}") else "....").join(" "))
}

// The file operation before which a command is to be paused.
pub data Pause { operation: Int = 0, is_last: Bool = false }

// Calls `attempt` with a pause at each file operation in turn, until its command ends before that.
pub fn at_each_file_operation(attempt: fn(edit Pause)) {
  var pause = Pause {}
  while not pause.is_last {
    pause.operation += 1
    attempt(edit pause)
  }
}

// Runs a command, and calls `meddle` while it's paused. That result is none if it never was.
pub fn Pause.run<R>(edit self, command: Str, meddle: concurrent fn() -> R) -> (CommandResult, R?) {
  @during(() => run_command(command), meddle)
}

// Signals a command while it's paused, and returns its exit code. It has to end without a message.
pub fn Pause.stop(edit self, command: Str, signal: SignalKind) -> Int {
  process = scenarios.start_command(command)
  (exit_code, _) = @during(() => process.wait_for_exit(2m), () => process.signal(signal))
  expect process.stderr() == ""
  exit_code else panic("it didn't stop")
}

fn Pause.during<A, B>(
  edit self,
  wait: concurrent fn() -> A,
  meddle: concurrent fn() -> B,
) -> (A, B?) {
  (outcome, meddled) = sim.pause_at_file_operation(@operation, 1m, wait, _ => meddle())
  @is_last = meddled is none
  (outcome, meddled)
}

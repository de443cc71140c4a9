// A scan's folder: scan.json, calibration.csv and the raw strips. It's only ever read.
import cores
import io
import system
import ./calibration { Calibration }
import ./geometry { Span }
import ./lines { Plan, Request }
import ./manifest { Manifest, sample_bytes }
import ./mosaic { Mosaic, Source, Strip }
import ./planes { Plane }
import ./refusal { Refusal }

pub type Scan {
  pub readonly folder: Path,
  opened: List<io.Stat> = [],  // Each strip's file, as it was before any was read.
  pub readonly manifest: Manifest,
  pub readonly calibration: Calibration,
}

pub fn Scan.open(folder: Path) -> Scan {
  described = manifest.parse(io.read("{folder}/scan.json"))
  shifts = io.read_text("{folder}/calibration.csv")
  var scan = Scan {
    folder,
    manifest: described,
    calibration: calibration.parse(shifts, described.bands, described.positions),
  }

  // An upward strip that had lost or gained lines would be drawn in the wrong place.
  for strip, entry in described.strips {
    stat = scan.open_strip(strip).stat()
    size = stat.size
    expected = described.line_format().file_size(entry.lines)
    if size != expected {
      fail Refusal { message: "{entry.file} has {size} bytes, but scan.json describes {expected}" }
    }

    scan.opened.push(stat)
  }

  scan
}

// Fails if a strip has been written to since the scan was opened. Inodes aren't compared, since
// some disks renumber a file that isn't open.
pub fn Scan.check_unchanged(self) {
  for strip, was in @opened {
    file = @open_strip(strip)
    now = file.stat()
    if (now.size, now.modified) != (was.size, was.modified) { fail file.error(:changed) }
  }
}

fn Scan.open_strip(self, strip: Int) -> io.File {
  name = @manifest.strips[strip].file
  path = @folder.inside(name) else fail Refusal {
    message: "scan.json: \"{name}\" isn't a plain path inside the scan's folder",
  }

  io.open(path)
}

// There's nothing else for a core to do meanwhile, and a read that blocks it costs less.
fn fill_from(file: io.File, at: Int, edit buffer: [u8]) {
  match Disk.read_at(file.handle, at, edit buffer) {
    :ok(size) => if size < buffer.size { fail file.error(:changed) }
    :failed(reason) => fail file.error(reason)
  }
}

// The strips where scan.json puts them.
pub fn Scan.nominal_mosaic(self) -> Mosaic {
  strips = List.filled_by(@manifest.strips.size, strip => @nominal_strip(strip))
  Mosaic { calibration: @calibration, strips }
}

fn Scan.nominal_strip(self, strip: Int) -> Strip {
  entry = @manifest.strips[strip]
  Strip { x: entry.x, y: entry.y, lines: entry.lines, sweep: @manifest.sweep(strip) }
}

pub fn Scan.read_samples(self, sources: [Source]) -> List<u16> {
  format = @manifest.line_format()
  var values = List<u16>(), bytes = [u8(0); sample_bytes]
  for of_strip in sources.chunks_by(source => source.strip) {
    file = @open_strip(of_strip[0].strip)
    for source in of_strip {
      at = format.byte_offset(source.line, format.element(source.position, source.band))
      fill_from(file, at, edit bytes)
      values.push(bytes.load_le16(0))
    }
  }

  values
}

fn Scan.extract(self, strip: Int, bands: [Int], positions: Span) -> List<Plane> {
  file = @open_strip(strip)
  planes.extract(
    @manifest.line_format(),
    @calibration,
    @nominal_strip(strip),
    bands,
    positions,
    (at, edit buffer) => fill_from(file, at, edit buffer),
  )
}

// Some positions of a strip, for its whole length.
pub data Area { strip: Int, positions: Span }

// One core's job in `read_planes`. `planes` are indexes into its bands.
data Share { area: Int, planes: Span, positions: Span }

// Divides an area so that no two shares read the same bytes. A short line isn't worth several
// reads.
fn Scan.shares(self, area: Int, bands: Int, positions: Span) -> List<Share> {
  every_plane = Span { from: 0, to: bands }
  most = @manifest.line_format().byte_offset(1, 0).ceil_div(lines.max_skipped_bytes)
  match @manifest.interleave {
    :bil => every_plane.divided(most).map(part => Share { area, planes: part, positions })
    :bip => positions.divided(min(most, cores.count().ceil_div(2)))  // An overlap has two areas.
      .map(part => Share { area, planes: every_plane, positions: part })
  }
}

// Returns each area's plane for each of `bands`. They're read on all cores.
pub fn Scan.read_planes(self, areas: [Area], bands: [Int]) -> List<List<Plane>> {
  var shares = List<Share>()
  for index, area in areas { shares.append(@shares(index, bands.size, area.positions)) }
  parts = cores.map(shares, share => {
    @extract(areas[share.area].strip, bands[share.planes.from..share.planes.to], share.positions)
  })

  var whole =
    areas.map(area => bands.map(_ => Plane { first_position: area.positions.from, columns: [] }))
  for index, of_share in take parts {
    share = shares[index]
    for k, plane in take of_share {
      whole[share.area][share.planes.from + k].columns.append(take plane.columns)
    }
  }

  whole
}

// A row of a strip, as `Plan.read` gives it. Its buffer is reused, so the samples outside
// `positions` are left over from other rows. Only `samples` gives any out, and it refuses those.
pub type HeldRow {
  pub readonly strip: Int = 0,
  pub readonly row: Int = 0,
  pub readonly positions: Span = Span { from: 0, to: 0 },
  bytes: List<u8> = [],
}

pub fn HeldRow.new() -> HeldRow { HeldRow {} }

// What was read for a position of a strip's row, in the band whose samples start at `offset`.
pub spec fn HeldRow.sample(self, strip: Int, row: Int, offset: Int, position: Int) -> u16? {
  if (strip, row) == (@strip, @row) and @positions.has(position) {
    @bytes.le16(2 * (offset + position))
  } else {
    none
  }
}

pub inline fn HeldRow.samples(self, strip: Int, row: Int, offset: Int, positions: Span) -> [u8] {
  require strip == @strip, row == @row
  require @positions.from <= positions.from, positions.to <= @positions.to
  claim result.size == 2 * (positions.to - positions.from)
  claim every position in positions.from..positions.to {
    @sample(strip, row, offset, position) is some(value)
      and result.le16(2 * (position - positions.from)) == value
  }

  @bytes[(offset + positions.from) * sample_bytes..(offset + positions.to) * sample_bytes]
}

pub inline fn HeldRow.prefetch(self, at: Int) { @bytes.prefetch(at) }

// Whether it has what a strip's file does, at the positions that were read.
pub spec fn HeldRow.is_from(self, file: [u8], manifest: Manifest, request: Request) -> Bool {
  entry = manifest.strips.get(@strip) else return false
  is_down = if manifest.first_sweep is :down { @strip % 2 == 0 } else { @strip % 2 == 1 }
  request.is_met(@bytes, file, if is_down { @row } else { entry.lines - 1 - @row }, @positions)
}

// Fills each of `rows` as `plan` reads it, starting `first` rows below the strip's top.
pub fn Scan.read_rows(
  self,
  strip: Int,
  plan: Plan,
  first: Int,
  positions: Span,
  edit rows: [HeldRow],
) {
  claim if succeeds {
    every index, held in rows {
      held.strip == strip and held.row == first + index and held.positions == positions
    }
  }

  claim every contents: List<u8> {
    if succeeds and lines.was_read_from(contents) {
      every held in rows { held.is_from(contents, @manifest, plan.request) }
    }
  }

  file = @open_strip(strip)
  var scratch = plan.new_scratch()
  for index, edit held in rows {
    held.positions = Span { from: 0, to: 0 }  // In case the read fails.
    held.bytes.grow_to(plan.line_bytes(), 0)
    plan.read(
      @nominal_strip(strip).flip(first + index),
      positions,
      edit scratch,
      edit held.bytes,
      (at, edit buffer) => fill_from(file, at, edit buffer),
    )
    (held.strip, held.row, held.positions) = (strip, first + index, positions)
  }
}

// A scan's folder: scan.json, calibration.csv and the raw strips. It's only ever read.
import cores
import io
import system
import ./calibration { Calibration }
import ./lines { Plan, Span }
import ./manifest { Manifest, sample_bytes }
import ./mosaic { Source, Strip }
import ./planes { Plane }
import ./refusal { Refusal }

pub type Scan {
  folder: Path,
  pub readonly manifest: Manifest,
  pub readonly calibration: Calibration,
}

pub fn Scan.open(folder: Path) -> Scan {
  described = manifest.parse(io.read("{folder}/scan.json"))
  shifts = io.read_text("{folder}/calibration.csv")
  scan = Scan {
    folder,
    manifest: described,
    calibration: calibration.parse(shifts, described.bands, described.positions),
  }

  // An upward strip that had lost or gained lines would be drawn in the wrong place.
  for strip, entry in described.strips {
    size = scan.open_strip(strip).size()
    expected = described.line_format().file_size(entry.lines)
    if size != expected {
      fail Refusal { message: "{entry.file} has {size} bytes, but scan.json describes {expected}" }
    }
  }

  scan
}

fn Scan.open_strip(self, strip: Int) -> io.File {
  name = @manifest.strips[strip].file
  path = @folder.inside(name) else fail Refusal {
    message: "scan.json: \"{name}\" isn't a plain path inside the scan's folder",
  }

  io.open(path)
}

// There's nothing else for a core to do meanwhile, and a read that blocks it costs less.
fn fill_from(file: io.File, at: Int, edit buffer: [u8]) {
  match Disk.read_at(file.handle, at, edit buffer) {
    :ok(size) => if size < buffer.size { fail file.error(:changed) }
    :failed(reason) => fail file.error(reason)
  }
}

// The strips where scan.json puts them.
pub fn Scan.nominal_strips(self) -> List<Strip> {
  List.filled_by(@manifest.strips.size, strip => @nominal_strip(strip))
}

fn Scan.nominal_strip(self, strip: Int) -> Strip {
  entry = @manifest.strips[strip]
  Strip { x: entry.x, y: entry.y, lines: entry.lines, sweep: @manifest.sweep(strip) }
}

pub fn Scan.read_samples(self, sources: [Source]) -> List<u16> {
  format = @manifest.line_format()
  var values = List<u16>(), bytes = [u8(0); sample_bytes]
  for of_strip in sources.chunks_by(source => source.strip) {
    file = @open_strip(of_strip[0].strip)
    for source in of_strip {
      at = format.byte_offset(source.line, format.element(source.position, source.band))
      fill_from(file, at, edit bytes)
      values.push(bytes.load_le16(0))
    }
  }

  values
}

fn Scan.extract(self, strip: Int, bands: [Int], positions: Span) -> List<Plane> {
  file = @open_strip(strip)
  planes.extract(
    @manifest.line_format(),
    @calibration,
    @nominal_strip(strip),
    bands,
    positions,
    (at, edit buffer) => fill_from(file, at, edit buffer),
  )
}

// Some positions of a strip, for its whole length.
pub data Area { strip: Int, positions: Span }

// One core's job in `read_planes`. `planes` are indexes into its bands.
data Share { area: Int, planes: Span, positions: Span }

// Divides an area so that no two shares read the same bytes. A short line isn't worth several
// reads.
fn Scan.shares(self, area: Int, bands: Int, positions: Span) -> List<Share> {
  every_plane = Span { from: 0, to: bands }
  most = @manifest.line_format().byte_offset(1, 0).ceil_div(lines.max_skipped_bytes)
  match @manifest.interleave {
    :bil => every_plane.divided(most).map(part => Share { area, planes: part, positions })
    :bip => positions.divided(min(most, cores.count().ceil_div(2)))  // An overlap has two areas.
      .map(part => Share { area, planes: every_plane, positions: part })
  }
}

// Returns each area's plane for each of `bands`. They're read on all cores.
pub fn Scan.read_planes(self, areas: [Area], bands: [Int]) -> List<List<Plane>> {
  var shares = List<Share>()
  for index, area in areas { shares.append(@shares(index, bands.size, area.positions)) }
  parts = cores.map(shares, share => {
    @extract(areas[share.area].strip, bands[share.planes.from..share.planes.to], share.positions)
  })

  var whole =
    areas.map(area => bands.map(_ => Plane { first_position: area.positions.from, columns: [] }))
  for index, of_share in take parts {
    share = shares[index]
    for k, plane in take of_share {
      whole[share.area][share.planes.from + k].columns.append(take plane.columns)
    }
  }

  whole
}

// Fills each of `rows` as `plan` reads it, starting `first` rows below the strip's top.
pub fn Scan.read_rows(
  self,
  strip: Int,
  plan: Plan,
  first: Int,
  positions: Span,
  edit rows: [List<u8>],
) {
  file = @open_strip(strip)
  var scratch = plan.new_scratch()
  for index, edit row in rows {
    line = @nominal_strip(strip).flip(first + index)
    row.grow_to(plan.line_bytes(), 0)
    plan.read(
      line,
      positions,
      edit scratch,
      edit row,
      (at, edit buffer) => fill_from(file, at, edit buffer),
    )
  }
}

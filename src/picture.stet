// Draws and writes the pictures, a slab of rows at a time.
//
// A batch of bands moves down the painting together. Each line is read once for the whole batch,
// and is only kept until the last row that the tilt puts it in.
import cores
import ./geometry { Span }
import ./lines { Plan, Request }
import ./manifest { Manifest, sample_bytes }
import ./mosaic { Mosaic, Source }
import ./patches { Patch }
import ./png { Encoder, Row, Shape }
import ./results { Results }
import ./runs
import ./scan { HeldRow, Scan }

// Neighboring bands of a `bil` line take one read, and share raw bands because of the smile. Once a
// batch has this many samples of each line, a larger one saves little.
const bil_batch_samples = 4096

// Less than this isn't worth opening a strip on another core for.
const min_share_bytes = 32 << 10

// Cores that share a batch wait for each other at every turn, so a turn has about this much work.
const turn_bytes = 8 << 20

const cache_line_bytes = 64

// The rows of a strip that are in use. `shown` has the positions that
// the pictures show of each span of rows, which leave out about half of each overlap.
type Window { first: Int = 0, rows: Deque<HeldRow> = Deque(), shown: Map<Span, Span> = Map() }

spec fn Window.shows(self, row: Int, position: Int) -> Bool {
  any rows, positions in @shown { rows.has(row) and positions.has(position) }
}

fn Window.show(edit self, patch: Patch) {
  claim every row: Int, position: Int {
    if (old self).shows(row, position)
        or (0 <= row - patch.row < patch.bottom - patch.top
          and 0 <= position - patch.position < patch.width) {
      @shows(row, position)
    }
  }

  rows = Span { from: patch.row, to: patch.row + patch.bottom - patch.top }
  positions = Span { from: patch.position, to: patch.position + patch.width }
  edit known = @shown.get_or_insert(rows, positions)
  known = known.joined(positions)
}

fn Window.shown_positions(self, rows: Span) -> Span {
  claim every row: Int, position: Int {
    if rows.has(row) and @shows(row, position) { result.has(position) }
  }

  var found = Span { from: 0, to: 0 }
  for others, positions in @shown {
    invariant every row: Int, position: Int {
      every done, known in @shown {
        if not _rest.has(done) and rows.has(row) and done.has(row) and known.has(position) {
          found.has(position)
        }
      }
    }

    if others.from < rows.to and rows.from < others.to { found = found.joined(positions) }
  }

  found
}

// A window for each of a mosaic's strips, in the same order.
data Windows { first_number: Size, each_strip: List<Window> }

inline fn Windows.at(self, strip: Int) -> edit Window { @each_strip[strip - @first_number] }

// Consecutive rows of a strip for one core to read, with the buffers that they go in.
data Refill { strip: Int, first: Int, positions: Span, rows: List<HeldRow> }

// Drops the rows above `needed`, and divides those that are still to be read into `shares`. They
// reuse the dropped rows' buffers.
fn Window.slide(edit self, strip: Int, needed: Span, shares: Int) -> List<Refill> {
  require @first <= needed.from, shares > 0
  claim @first == needed.from and identical(@shown, old @shown)
  claim identical(@rows.items(), (old @rows).items()[needed.from - old @first..])

  // Each row that it lacks is asked for, at every position that's shown.
  claim every row in @first + @rows.size..needed.to {
    any refill in result {
      refill.strip == strip
        and refill.first <= row < refill.first + refill.rows.size
        and every position: Int {
          if @shows(row, position) { refill.positions.has(position) }
        }
    }
  }

  var spare = List<HeldRow>()
  for dropped in 0..needed.from - @first {
    invariant dropped <= (old @rows).size
      and identical(@rows.items(), (old @rows).items()[dropped..])

    spare.push(@rows.pop_front() else panic("each row has been read"))
  }

  @first = needed.from
  unread = Span { from: @first + @rows.size, to: needed.to }
  var refills = List<Refill>()
  parts = unread.divided(shares)
  for done, share in parts {
    invariant refills.size == done and every k in 0..done {
      refills[k].strip == strip
        and refills[k].first == parts[k].from
        and refills[k].rows.size == parts[k].to - parts[k].from
        and every row: Int, position: Int {
          if parts[k].has(row) and @shows(row, position) { refills[k].positions.has(position) }
        }
    }

    refills.push(Refill {
      strip,
      first: share.from,
      positions: @shown_positions(share),
      rows: List.filled_by(share.size(), _ => spare.pop() else HeldRow.new()),
    })
  }

  refills
}

// What all the batches share. `tilts` holds the `row_shift` of every position.
data Job {
  scan: read Scan,
  mosaic: read Mosaic,
  shape: Shape,
  tilts: Span,
  folder: read Results,
  suffix: Str,
}

// Moves each strip's window to what these rows of the pictures can show.
fn Job.read_rows(self, plan: Plan, rows: Span, shares: Int, edit windows: Windows) {
  worthwhile = min(shares, (rows.size() * plan.line_bytes()).ceil_div(min_share_bytes))
  var refills = Deque<Refill>()
  for index, strip in @mosaic.strips {
    number = @mosaic.first_number + index
    needed = Span {
      from: (rows.from + @tilts.from - strip.y).clamp(0, strip.lines),
      to: (rows.to + @tilts.to - 1 - strip.y).clamp(0, strip.lines),
    }

    for refill in windows.at(number).slide(number, needed, worthwhile) { refills.push_back(refill) }
  }

  // Unlike a map, this hands the buffers over to the cores.
  (filled, _) = cores.fold_stream(
    refills,
    (edit waiting) => waiting.pop_front(),
    :in_order,
    List<Refill>(),
    (take refill) => {
      @scan.read_rows(refill.strip, plan, refill.first, refill.positions, edit refill.rows)
      refill
    },
    (edit done, take refill) => done.push(refill),
  )

  for refill in take filled {
    for row in take refill.rows { windows.at(refill.strip).rows.push_back(row) }
  }
}

// Whether the patch's pixel (x, y) has `value` in the row that was read for it.
spec fn is_held(windows: Windows, offset: Int, patch: Patch, x: Int, y: Int, value: u16) -> Bool {
  window = windows.each_strip.get(patch.strip - windows.first_number) else return false
  row = patch.row + y - patch.top
  held = window.rows.items().get(row - window.first) else return false
  held.sample(patch.strip, row, offset, patch.position + x - patch.left) == value
}

// Draws row y of a band, whose samples start at `offset` in each row of the windows.
fn draw_row(visible: [Patch], windows: Windows, offset: Int, y: Int, edit row: Row) {
  claim every patch in visible {
    every x: Int {
      if patch.covers(x, y) {
        row.pixel(x) is some(value) and is_held(windows, offset, patch, x, y, value)
      }
    }
  }

  claim every x: Int {
    row.pixel(x) == (old row).pixel(x) or any patch in visible { patch.covers(x, y) }
  }

  for done, patch in visible {
    invariant every k in 0..done {
      every x: Int {
        if visible[k].covers(x, y) {
          row.pixel(x) is some(value) and is_held(windows, offset, visible[k], x, y, value)
        }
      }
    }

    if not (patch.top <= y < patch.bottom) { continue }
    window = windows.at(patch.strip)
    wanted = patch.row + y - patch.top
    positions = Span { from: patch.position, to: patch.position + patch.width }
    samples = window.rows[wanted - window.first].samples(patch.strip, wanted, offset, positions)
    if samples.size >= cache_line_bytes
        and window.rows.get(wanted - window.first + 1) is some(below) {
      start = (offset + patch.position) * sample_bytes
      for at in start..start + samples.size by cache_line_bytes { below.prefetch(at) }
    }

    row.paste(patch.left, samples)
  }
}

// How the stages fit together: what `draw_row` takes from a faithful patch and from a row that was
// read is in the strip's file, at the address of the sample that belongs at that pixel.
pub proof fn pixels_are_measured(
  described: Manifest,
  mosaic: Mosaic,
  request: Request,
  file: [u8],
  index: Int,
  patch: Patch,
  held: HeldRow,
  x: Int,
  y: Int,
  value: u16,
) {
  require mosaic.has_strips_of(described), identical(request.calibration, mosaic.calibration)
  require request.positions == Span { from: 0, to: request.format.positions }
  require 0 <= index < request.bands.size, patch.is_faithful(mosaic, request.bands[index])
  require patch.covers(x, y), held.is_from(file, described, request)
  require held.sample(
    patch.strip,
    patch.row + y - patch.top,
    index * request.format.positions,
    patch.position + x - patch.left,
  ) == value
  claim any sample: Source {
    mosaic.shows(sample, x, y, request.bands[index])
      and sample.strip == held.strip
      and file.le16(request.format.address(sample.line, sample.position, sample.band)) == value
  }
}

fn Job.name(self, band: Int) -> Text { "{@mosaic.calibration.bands[band].nanometers}nm{@suffix}" }

// Writes a band's table of sources, and returns the patches that draw the same pixels.
fn Job.write_sources(self, band: Int) -> List<Patch> {
  claim if succeeds {
    every patch in result { patch.is_faithful(@mosaic, band) }
  }

  claim every sample: Source, x: Int, y: Int {
    if succeeds and x >= 0 and y >= 0 and @mosaic.measured(sample, x, y, band) {
      any patch in result { patch.covers(x, y) }
    }
  }

  shown = runs.in_picture(@mosaic, band)
  @folder.add("{@name(band)}-sources.csv", runs.sources_table(shown))
  patches.of_runs(shown, @mosaic, proof_only(band))
}

// It takes turns at reading and at writing `slabs` slabs. Each strip is read by `shares` cores.
fn Job.write_batch(self, bands: [Int], slabs: Int, shares: Int) {
  patched = cores.map(bands, band => @write_sources(band))
  format = @scan.manifest.line_format()
  positions = Span { from: 0, to: format.positions }
  plan = Plan.of(Request { format, calibration: @mosaic.calibration, bands, positions })
  indexes = List.filled_by(bands.size, index => index)
  outputs = bands.map(band => @folder.create("{@name(band)}.png"))
  var windows = Windows {
    first_number: @mosaic.first_number,
    each_strip: @mosaic.strips.map(_ => Window {}),
  }

  var encoders = bands.map(_ => Encoder.new(@shape))
  for of_band in patched {
    for patch in of_band { windows.at(patch.strip).show(patch) }
  }

  for top in 0..@shape.height by slabs * @shape.slab_rows {
    rows = Span { from: top, to: min(top + slabs * @shape.slab_rows, @shape.height) }
    @read_rows(plan, rows, shares, edit windows)
    encoders = cores.map(indexes, index => {
      results.let_flush_run()
      visible = patched[index].filter(patch => patch.top < rows.to and patch.bottom > rows.from)
      var encoder = encoders[index]
      for _ in rows.from..rows.to by @shape.slab_rows {
        end = encoder.file_size
        bytes = encoder.next_slab(
          (y, edit row) => draw_row(visible, windows, index * format.positions, y, edit row)
        )
        outputs[index].write_at(end, bytes)
      }

      encoder
    })
  }

  for output in take outputs { output.close() }
}

// Writes the picture and the table of sources of each of `bands`. The lines that are held at once
// take at most about `memory` bytes, unless one band needs more. `suffix` follows the wavelength
// in the files' names.
pub fn write_all(
  scan: Scan,
  mosaic: Mosaic,
  shape: Shape,
  bands: [Int],
  memory: Int,
  folder: Results,
  suffix: Str = "",
) {
  proved require mosaic.has_strips_of(scan.manifest)
  proved require identical(mosaic.calibration, scan.calibration)

  // The whole pictures leave out no strip.
  proved require if suffix.is_empty() { mosaic.strips.size == scan.manifest.strips.size }

  // The pictures crop nothing.
  proved require every sample: Source, x: Int, y: Int, band: Int {
    if mosaic.measured(sample, x, y, band) { 0 <= x < shape.width and 0 <= y < shape.height }
  }

  shifts = mosaic.calibration.positions.map(position => Int(position.row_shift))
  (some(least), some(most)) = (shifts.min(), shifts.max()) else panic("a scan has a position")
  job = Job { scan, mosaic, shape, tilts: Span { from: least, to: most + 1 }, folder, suffix }

  held_lines = mosaic.strips.sum(strip => min(Int(strip.lines), shape.slab_rows + most - least))
  band_bytes = held_lines * shifts.size * sample_bytes
  at_once = (memory / band_bytes).clamp(1, results.max_outputs())
  everything = Span { from: 0, to: bands.size }
  workers = cores.count()
  if scan.manifest.interleave is :bil and min(bands.size, at_once) >= workers {
    // Bands can be read apart, so each core takes its own batches, and never waits for another.
    count = bands.size.ceil_div(min(bil_batch_samples.ceil_div(shifts.size), at_once / workers))
      .round_up(workers)
    _ = cores.map(
      everything.divided(count),
      batch => job.write_batch(bands[batch.from..batch.to], slabs: 1, shares: 1),
    )
  } else {
    // Every batch reads the whole of a `bip` scan, so there are as few as can be.
    for batch in everything.divided(bands.size.ceil_div(at_once)) {
      slabs = max(min(memory, turn_bytes) / (batch.size() * band_bytes), 1)
      job.write_batch(bands[batch.from..batch.to], slabs, shares: workers)
    }
  }
}

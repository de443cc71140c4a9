// Draws and writes the pictures, a slab of rows at a time.
//
// A batch of bands moves down the painting together. Each line is read once for the whole batch,
// and is only kept until the last row that the tilt puts it in.
import cores
import ./lines { Plan, Request, Span }
import ./manifest { sample_bytes }
import ./mosaic { Mosaic, Source }
import ./patches { Patch }
import ./png { Encoder, Row, Shape }
import ./results { Results }
import ./runs
import ./scan { Scan }

// Neighboring bands of a `bil` line take one read, and share raw bands because of the smile. Once a
// batch has this many samples of each line, a larger one saves little.
const bil_batch_samples = 4096

// Less than this isn't worth opening a strip on another core for.
const min_share_bytes = 32 << 10

// Cores that share a batch wait for each other at every turn, so a turn has about this much work.
const turn_bytes = 8 << 20

const cache_line_bytes = 64

// The rows of a strip that are in use, each as `Plan.read` gives it. `shown` has the positions that
// the pictures show of each span of rows, which leave out about half of each overlap.
type Window { first: Int = 0, rows: Deque<List<u8>> = Deque(), shown: Map<Span, Span> = Map() }

fn Window.show(edit self, patch: Patch) {
  rows = Span { from: patch.row, to: patch.row + patch.bottom - patch.top }
  positions = Span { from: patch.position, to: patch.position + patch.width }
  edit known = @shown.get_or_insert(rows, positions)
  known = known.joined(positions)
}

fn Window.shown_positions(self, rows: Span) -> Span {
  var found = Span { from: 0, to: 0 }
  for others, positions in @shown {
    if others.from < rows.to and rows.from < others.to { found = found.joined(positions) }
  }

  found
}

// Consecutive rows of a strip for one core to read, with the buffers that they go in.
data Refill { strip: Int, first: Int, positions: Span, rows: List<List<u8>> }

// Drops the rows above `needed`, and divides those that are still to be read into `shares`. They
// reuse the dropped rows' buffers.
fn Window.slide(edit self, strip: Int, needed: Span, shares: Int) -> List<Refill> {
  var spare = List<List<u8>>()
  for _ in @first..needed.from {
    spare.push(@rows.pop_front() else panic("each row has been read"))
  }

  @first = needed.from
  unread = Span { from: @first + @rows.size, to: needed.to }
  unread.divided(shares).map(share => Refill {
    strip,
    first: share.from,
    positions: @shown_positions(share),
    rows: List.filled_by(share.size(), _ => spare.pop() else []),
  })
}

// What all the batches share. `tilts` holds the `row_shift` of every position.
data Job { scan: read Scan, mosaic: read Mosaic, shape: Shape, tilts: Span, folder: read Results }

// Moves each strip's window to what these rows of the pictures can show.
fn Job.read_rows(self, plan: Plan, rows: Span, shares: Int, edit windows: [Window]) {
  worthwhile = min(shares, (rows.size() * plan.line_bytes()).ceil_div(min_share_bytes))
  var refills = Deque<Refill>()
  for index, strip in @mosaic.strips {
    needed = Span {
      from: (rows.from + @tilts.from - strip.y).clamp(0, strip.lines),
      to: (rows.to + @tilts.to - 1 - strip.y).clamp(0, strip.lines),
    }

    for refill in windows[index].slide(index, needed, worthwhile) { refills.push_back(refill) }
  }

  // Unlike a map, this hands the buffers over to the cores.
  (filled, _) = cores.fold_stream(
    refills,
    (edit waiting) => waiting.pop_front(),
    :in_order,
    List<Refill>(),
    (take refill) => {
      @scan.read_rows(refill.strip, plan, refill.first, refill.positions, edit refill.rows)
      refill
    },
    (edit done, take refill) => done.push(refill),
  )

  for refill in take filled {
    for row in take refill.rows { windows[refill.strip].rows.push_back(row) }
  }
}

// Draws row y of a band, whose samples start at `offset` in each row of the windows.
fn draw_row(visible: [Patch], windows: [Window], offset: Int, y: Int, edit row: Row) {
  for patch in visible {
    if not (patch.top <= y < patch.bottom) { continue }
    window = windows[patch.strip]
    index = patch.row + y - patch.top - window.first
    start = (offset + patch.position) * sample_bytes
    end = start + patch.width * sample_bytes
    if end - start >= cache_line_bytes and window.rows.get(index + 1) is some(below) {
      for at in start..end by cache_line_bytes { below.prefetch(at) }
    }

    row.paste(patch.left, window.rows[index][start..end])
  }
}

fn Job.name(self, band: Int) -> Text { "{@mosaic.calibration.bands[band].nanometers}nm" }

// Writes a band's table of sources, and returns the patches that draw the same pixels.
fn Job.write_sources(self, band: Int) -> List<Patch> {
  claim if succeeds {
    every patch in result { patch.is_faithful(@mosaic, band) }
  }

  claim every sample: Source, x: Int, y: Int {
    if succeeds and x >= 0 and y >= 0 and @mosaic.measured(sample, x, y, band) {
      any patch in result { patch.covers(x, y) }
    }
  }

  shown = runs.in_picture(@mosaic, band)
  @folder.add("{@name(band)}-sources.csv", runs.sources_table(shown))
  patches.of_runs(shown, @mosaic, proof_only(band))
}

// It takes turns at reading and at writing `slabs` slabs. Each strip is read by `shares` cores.
fn Job.write_batch(self, bands: [Int], slabs: Int, shares: Int) {
  patched = cores.map(bands, band => @write_sources(band))
  format = @scan.manifest.line_format()
  positions = Span { from: 0, to: format.positions }
  plan = Plan.of(Request { format, calibration: @mosaic.calibration, bands, positions })
  indexes = List.filled_by(bands.size, index => index)
  outputs = bands.map(band => @folder.create("{@name(band)}.png"))
  var windows = @mosaic.strips.map(_ => Window {}), encoders = bands.map(_ => Encoder.new(@shape))
  for of_band in patched {
    for patch in of_band { windows[patch.strip].show(patch) }
  }

  for top in 0..@shape.height by slabs * @shape.slab_rows {
    rows = Span { from: top, to: min(top + slabs * @shape.slab_rows, @shape.height) }
    @read_rows(plan, rows, shares, edit windows)
    encoders = cores.map(indexes, index => {
      results.let_flush_run()
      visible = patched[index].filter(patch => patch.top < rows.to and patch.bottom > rows.from)
      var encoder = encoders[index]
      for _ in rows.from..rows.to by @shape.slab_rows {
        end = encoder.file_size
        bytes = encoder.next_slab(
          (y, edit row) => draw_row(visible, windows, index * format.positions, y, edit row)
        )
        outputs[index].write_at(end, bytes)
      }

      encoder
    })
  }

  for output in take outputs { output.close() }
}

// Writes the picture and the table of sources of each of `bands`. The lines that are held at once
// take at most about `memory` bytes, unless one band needs more.
pub fn write_all(
  scan: Scan,
  mosaic: Mosaic,
  shape: Shape,
  bands: [Int],
  memory: Int,
  folder: Results,
) {
  // The pictures crop nothing.
  proved require every sample: Source, x: Int, y: Int, band: Int {
    if mosaic.measured(sample, x, y, band) { 0 <= x < shape.width and 0 <= y < shape.height }
  }

  shifts = mosaic.calibration.positions.map(position => Int(position.row_shift))
  (some(least), some(most)) = (shifts.min(), shifts.max()) else panic("a scan has a position")
  job = Job { scan, mosaic, shape, tilts: Span { from: least, to: most + 1 }, folder }

  held_lines = mosaic.strips.sum(strip => min(Int(strip.lines), shape.slab_rows + most - least))
  band_bytes = held_lines * shifts.size * sample_bytes
  at_once = (memory / band_bytes).clamp(1, results.max_outputs())
  everything = Span { from: 0, to: bands.size }
  workers = cores.count()
  if scan.manifest.interleave is :bil and min(bands.size, at_once) >= workers {
    // Bands can be read apart, so each core takes its own batches, and never waits for another.
    count = bands.size.ceil_div(min(bil_batch_samples.ceil_div(shifts.size), at_once / workers))
      .round_up(workers)
    _ = cores.map(
      everything.divided(count),
      batch => job.write_batch(bands[batch.from..batch.to], slabs: 1, shares: 1),
    )
  } else {
    // Every batch reads the whole of a `bip` scan, so there are as few as can be.
    for batch in everything.divided(bands.size.ceil_div(at_once)) {
      slabs = max(min(memory, turn_bytes) / (batch.size() * band_bytes), 1)
      job.write_batch(bands[batch.from..batch.to], slabs, shares: workers)
    }
  }
}

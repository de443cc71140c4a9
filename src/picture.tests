import file_trees
import io
import random
import sim
import system { FakeDisk }
import tasks
import unix { FakeProcess }
import ./decoding
import ./fixtures { speckle }
import ./manifest { Interleave }
import ./mosaic { Strip }

with Fs, Disk, FileInfo, FileControl = FakeDisk.new(), Process = FakeProcess.new()

fn recorded(source: Source) -> u16 {
  speckle(1000 * source.strip + source.line, source.position, source.band)
}

// Saves a scan with the instrument and the strips of `scene`.
fn saved_scan(scene: Mosaic, interleave: Interleave) -> Scan {
  files = fixtures.scan_files(
    scene,
    interleave,
    none,
    strip => fixtures.raw_strip(
      fixtures.line_format(scene.calibration, interleave),
      scene.strips[strip].lines,
      (line, position, band) => recorded(Source { strip, line, position, band }),
    ),
  )
  for path, contents in files { Fs.files[path] = contents }
  Scan.open("scan")
}

// The plain version, which looks up each pixel by itself.
fn plain_picture(scene: Mosaic, band: Int) -> List<List<u16?>> {
  bounds = scene.bounds()
  List.filled_by(bounds.bottom, y => {
    List.filled_by(bounds.right, x => scene.source(x, y, band).map(source => recorded(source)))
  })
}

fn check_pictures(
  scene: Mosaic,
  interleave: Interleave,
  bands: [Int],
  slab_rows: Int,
  memory: Int,
) {
  bounds = scene.bounds()
  shape = Shape { width: bounds.right, height: bounds.bottom, slab_rows }
  saved = saved_scan(scene, interleave)
  file_trees.save_tree_with("out", system.TreeOptions { max_total_bytes: 9 }, (edit tree) => {
    write_all(saved, scene, shape, bands, memory, Results.begin(edit tree, "first", ""))
  })

  for band in bands {
    expect decoding.pixels(io.read("out/{400 + 10 * band}nm.png")) == plain_picture(scene, band)
  }
}

test "the pictures match plain ones, whatever the slabs and batches" (
  seed: u32,
  interleave: Interleave,
) {
  var rng = random.new(seed)
  scene = fixtures.jumbled_mosaic(edit rng)
  bands = List.filled_by(scene.calibration.bands.size, band => band).filter(_ => rng.below(4) > 0)
  (slab_rows, memory) = (1 + rng.below(12), rng.below(2000))
  check_pictures(scene, interleave, bands, slab_rows, memory)
}

test "a smile may be wider than the spectrum, and a tilt longer than a strip" {
  var rng = random.new(3)
  var scene = fixtures.jumbled_mosaic(edit rng)
  scene.calibration = fixtures.instrument(edit rng, 9, 9, skew: 1)
  scene.calibration.positions[0].band_shift = -2_000_000_000
  scene.calibration.positions[8].band_shift = 2_000_000_000
  scene.calibration.positions[4].row_shift = 30
  scene.move_to_origin()
  check_pictures(scene, each(Interleave.all), List.filled_by(9, band => band), 20, 1 << 20)
}

// Two or three strips side by side, which overlap by up to half. Unlike in a jumbled mosaic, only
// part of most lines is shown, and the smile and tilt may hold for several positions.
fn wide_mosaic(edit rng: random.Rng, positions: Int, bands: Int, lines: Int) -> Mosaic {
  var calibration = fixtures.instrument(edit rng, positions, bands, skew: 1)
  stretch = 1 + rng.below(12)
  for at in 0..positions {
    calibration.positions[at] = calibration.positions[at - at % stretch]
  }

  step = positions - rng.below(positions / 2)
  strips = List.filled_by(2 + rng.below(2), strip => Strip {
    x: strip * step,
    y: rng.below(3),
    lines,
    sweep: if strip % 2 == 0 { :down } else { :up },
  })

  var scene = Mosaic { calibration, strips }
  scene.move_to_origin()
  scene
}

test "wide pictures, whose bands are transposed in tiles, match plain ones" (
  seed: u32,
  interleave: Interleave,
) {
  var rng = random.new(seed)
  (positions, bands) = (8 + rng.below(30), 9 + rng.below(4))
  scene = wide_mosaic(edit rng, positions, bands, lines: 4)
  chosen = List.filled_by(bands, band => band).filter(_ => rng.below(12) > 0)
  check_pictures(scene, interleave, chosen, slab_rows: 1 + rng.below(3), memory: 1 << 20)
}

test "pictures match plain ones if a bip line is read in several blocks" {
  set_time_limit(120s)
  var rng = random.new(each(1, 2))

  // A block has 16 of these positions. The memory only has room for one slab, so lines are reused.
  scene = wide_mosaic(edit rng, positions: 43, bands: 3200, lines: 4)
  check_pictures(scene, :bip, [0, 5, 6, 7, 8, 9, 10, 11, 12, 3199], slab_rows: 1, memory: 8000)
}

test "a reused row never gives out what's left of an earlier one" {
  var rng = random.new(1), held: List<HeldRow> = [HeldRow.new()]
  scene = wide_mosaic(edit rng, positions: 9, bands: 2, lines: 2)
  saved = saved_scan(scene, :bip)
  (whole, middle) = (Span { from: 0, to: 9 }, Span { from: 2, to: 7 })
  format = saved.manifest.line_format()
  plan = Plan.of(Request { format, calibration: scene.calibration, bands: [0], positions: whole })
  saved.read_rows(0, plan, 0, whole, edit held)
  saved.read_rows(0, plan, 1, middle, edit held)
  expect held[0].samples(0, 1, 0, middle).size == 10

  (strip, row, from, to) = each((1, 1, 2, 7), (0, 0, 2, 7), (0, 1, 1, 7), (0, 1, 2, 8))
  sim.allow_panics(1)
  expect tasks.isolated(
    () => held[0].samples(strip, row, 0, Span { from, to }).size
  ) fails tasks.StopReport { .. }
}

// Writes PNG pictures with 16-bit gray and alpha. The gray is the measured value, untouched, and a
// missing pixel is transparent, so no value has to be given up to stand for "missing".
//
// The disk is what limits a run's speed, so the rows are compressed, losslessly. Each byte is
// stored as its difference from the pixel on its left, which for the alpha is 0 except at an edge.
part proofs/png

import crc
import ./adler { Checksum }
import ./deflate { Block }
import ./huffman { Code }
import ./manifest { Count, sample_bytes }
import ./vectors

pub const max_side = (1 << 31) - 1

// A picture is drawn and encoded in slabs of about this size, so that each stays in a core's cache.
const slab_pixels = 1 << 16

// A code is fitted to every so many rows of one slab, and then used for several slabs.
const rows_per_sample = 4
const slabs_per_code = 16

const pixel_bytes = 4
const left_filter: u8 = 1

// A row of pixels, which is drawn from left to right. What isn't pasted over is missing.
pub type Row {
  grays: List<u8>,  // These are little-endian, and start with a 0 for the pixel before the first.
  edges: List<Int> = [],  // Where each measured stretch starts, and then where it ends.
  differences: List<u8>,
}
  claim @edges.size % 2 == 0 and every j in 0..@edges.size {
    0 <= @edges[j] and every i in 0..j { @edges[i] < @edges[j] }
  }
  claim @grays.size == @differences.size + 2 and @differences.size % 2 == 0
  claim 2 * (@edges.last() else 0) <= @differences.size
  claim is_blank_between(@grays, @edges, @edges.last() else 0)

// The value at x, or none if it's missing.
pub spec fn Row.pixel(self, x: Int) -> u16? {
  if is_between(@edges, x) { @grays.le16(2 * x + 2) } else { none }
}

// One of the four bytes that a PNG has for a pixel: the gray's two, highest first, and the alpha's.
spec fn Row.stored_byte(self, x: Int, k: Int) -> u8 {
  value = @pixel(x) else return 0
  if k == 0 { u8(value / 256) } else if k == 1 { u8(value % 256) } else { 255 }
}

// Whether a PNG reader gets this row from `line`, by adding to each byte the one on its left.
spec fn Row.is_decoded_from(self, line: [u8]) -> Bool {
  line.size == 1 + 2 * @differences.size
    and line[0] == 1
    and @has_pixels(line, 1, @differences.size / 2)
}

// Whether the bytes from `start` on give the first `count` pixels.
spec fn Row.has_pixels(self, bytes: [u8], start: Int, count: Int) -> Bool {
  every i in 0..4 * count {
    bytes.get(start + i) is some(byte)
      and byte +% @stored_byte(i / 4 - 1, i % 4) == @stored_byte(i / 4, i % 4)
  }
}

fn Row.new(width: Count) -> Row {
  Row {
    grays: List.filled((width + 1) * sample_bytes, u8(0)),
    differences: List.filled(width * sample_bytes, u8(0)),
  }
}

fn Row.end(self) -> Int { @edges.last() else 0 }

// Sets the pixels from x on to little-endian samples.
pub inline fn Row.paste(edit self, x: Int, samples: [u8]) {
  require x >= @end(), not samples.is_empty(), samples.size % sample_bytes == 0
  claim every at: Int {
    if x <= at < x + samples.size / 2 {
      (old self).pixel(at) is none and @pixel(at) == samples.le16(2 * (at - x))
    } else {
      @pixel(at) == (old self).pixel(at)
    }
  }

  start = (x + 1) * sample_bytes
  if @edges.last() == x {
    _ = @edges.pop()
  } else {
    @grays[(@end() + 1) * sample_bytes..start].fill(0)
    @edges.push(x)
  }

  vectors.paste(samples, edit @grays, start)
  @edges.push(x + samples.size / sample_bytes)
}

// Has row y drawn in place of the one before, and works out its differences.
fn Row.redraw(edit self, y: Int, draw: fn(Int, edit Row)) {
  claim @is_finished()

  @clear()
  draw(y, edit self)
  @finish()
}

inline fn Row.clear(edit self) {
  claim every x: Int { @pixel(x) is none }

  @edges.clear()
}

inline fn Row.finish(edit self) {
  claim @is_finished() and every x: Int { @pixel(x) == (old self).pixel(x) }

  @grays[(@end() + 1) * sample_bytes..].fill(0)
  vectors.subtract_left(@grays, edit @differences)
}

// Puts the row in `block`, and adds the same bytes to `total`.
fn Row.encode(self, edit block: Block, edit total: Checksum) {
  proved require @is_finished()
  claim (old block.bytes).is_prefix_of(block.bytes)
    and @is_decoded_from(block.bytes[old block.bytes.size..])

  spec head = block.bytes + [left_filter]
  block.put_byte(left_filter)
  total.append(Checksum { size: 1, sum: left_filter, weighted: left_filter })

  var checksum = adler.of_grays(@differences), done = 0
  spec var passed = 0
  for index, x in @edges {
    invariant passed == index and done == if index == 0 { 0 } else { 2 * @edges[index - 1] + 2 }

    // A reader would get the pixels up to the last edge from what has been put.
    invariant done <= @differences.size and @is_encoded_up_to(block.bytes, head, done / 2)

    at = x * sample_bytes
    if at == @differences.size { break }

    // Each byte of the alpha goes from 0 to 255, or wraps back to 0.
    step: u8 = if index % 2 == 0 { 255 } else { 1 }
    proof stretch_is_encoded(self, block.bytes, head, index, done / 2, x)
    block.put_grays(@differences[done..at])
    proof edge_is_encoded(self, block.bytes, head, index, step)
    spec before = block.bytes
    pixel = [@differences[at + 1], @differences[at], step, step]
    for k, byte in pixel {
      invariant block.bytes == before + pixel[..k]

      block.put_byte(byte)
    }

    for k in 2..pixel_bytes { checksum.set_byte(x * pixel_bytes + k, step) }
    done = at + sample_bytes
    spec passed += 1
  }

  proof stretch_is_encoded(self, block.bytes, head, passed, done / 2, @differences.size / 2)
  block.put_grays(@differences[done..])
  total.append(checksum)
}

// Returns where the chunk starts, for `end_chunk`.
fn begin_chunk(edit out: List<u8>, kind: Str) -> Int {
  start = out.size
  out.put_be32(0)
  out.extend(kind)
  start
}

fn end_chunk(edit out: List<u8>, start: Int) {
  require out.size - start - 8 < 1 << 31

  out.store_be32(start, u32(out.size - start - 8))
  out.put_be32(crc.crc32(0, out[start + 4..]))
}

fn put_chunk(edit out: List<u8>, kind: Str, head: [u8], rest: [u8] = []) {
  start = begin_chunk(edit out, kind)
  out.extend(head)
  out.extend(rest)
  end_chunk(edit out, start)
}

fn header(width: Int, height: Int) -> List<u8> {
  var out: List<u8> = [0x89, 'P', 'N', 'G', '\r', '\n', 0x1a, '\n'], size = List<u8>()
  size.put_be32(u32(width))
  size.put_be32(u32(height))
  put_chunk(edit out, "IHDR", size, [16, 4, 0, 0, 0])  // 16 bits, gray and alpha, not interlaced.
  put_chunk(edit out, "IDAT", [0x78, 0x01])            // The start of a zlib stream.
  out
}

fn footer(checksum: Checksum) -> List<u8> {
  var out = List<u8>()

  // An empty last block.
  put_chunk(edit out, "IDAT", [1, 0, 0, 0xff, 0xff], checksum.value().be_bytes())
  put_chunk(edit out, "IEND", [])
  out
}

pub data Shape { width: Count, height: Count, slab_rows: Count }

pub fn Shape.of(width: Count, height: Count) -> Shape {
  Shape { width, height, slab_rows: slab_pixels.ceil_div(width) }
}

// Makes a picture's file a slab at a time. `file_size` counts the bytes so far.
pub type Encoder {
  shape: Shape,
  top: Int = 0,
  code: Code? = none,
  checksum: Checksum = Checksum {},
  pub readonly file_size: Size = 0,
}

pub fn Encoder.new(shape: Shape) -> Encoder { Encoder { shape } }

fn fitted_code(top: Int, bottom: Int, edit row: Row, draw: fn(Int, edit Row)) -> Code {
  var counts = [0; huffman.symbols]
  for above in 0..bottom - top by rows_per_sample {
    row.redraw(bottom - 1 - above, draw)  // A picture's first rows are mostly missing.
    for byte in row.differences { counts[byte] += 1 }
  }

  Code.fit(counts)
}

// Returns the next part of the file. `draw` is given each row's y, and may get one twice.
pub fn Encoder.next_slab(edit self, draw: fn(Int, edit Row)) -> List<u8> {
  require @top < @shape.height

  bottom = min(@top + @shape.slab_rows, @shape.height)
  var row = Row.new(@shape.width)
  if @top % (slabs_per_code * @shape.slab_rows) == 0 { @code = none }
  code = @code.take() else fitted_code(@top, bottom, edit row, draw)

  var out = if @top == 0 { header(@shape.width, @shape.height) } else { List<u8>() }
  out.reserve((bottom - @top) * @shape.width * pixel_bytes)
  start = begin_chunk(edit out, "IDAT")
  var block = Block.new(code, out)
  for y in @top..bottom {
    row.redraw(y, draw)
    row.encode(edit block, edit @checksum)
  }

  out = block.finish()
  end_chunk(edit out, start)
  if bottom == @shape.height { out.append(footer(@checksum)) }
  (@top, @file_size) = (bottom, @file_size + out.size)
  @code = code
  out
}

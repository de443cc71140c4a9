// Writes PNG pictures with 16-bit gray and alpha. The gray is the measured value, untouched, and a
// missing pixel is transparent, so no value has to be given up to stand for "missing".
//
// Nothing is compressed, since the low bits of sensor data are mostly noise.
import crc
import parallel

// The gray is in the high half, and the alpha is in the low one.
pub type Pixel = u32

pub const missing: Pixel = 0

pub inline fn measured(value: u16) -> Pixel { (u32(value) << 16) | 0xffff }

pub const max_side = (1 << 31) - 1

// A picture is drawn and encoded in slabs of this many rows, so that each stays in a core's cache.
pub const slab_rows = 32
const slabs_at_once = 16

const pixel_bytes = 4
const max_stored_block = 65_535
const adler_modulus = 65_521

// The Adler-32 checksum of `size` bytes, in a form that lets pieces be summed separately.
data Checksum { size: Int = 0, sum: Int = 0, weighted: Int = 0 }

fn Checksum.append(edit self, next: Checksum) {
  @weighted = (@weighted + @sum * (next.size % adler_modulus) + next.weighted) % adler_modulus
  @sum = (@sum + next.sum) % adler_modulus
  @size += next.size
}

fn Checksum.value(self) -> u32 {
  u32((@weighted + @size) % adler_modulus * 65_536 + (@sum + 1) % adler_modulus)
}

simd fn checksum_of(bytes: [u8]) -> Checksum {
  var checksum = Checksum {}
  for piece in bytes.chunks(4096) {
    // Neither total can wrap, since 255 * 4096 * 4097 / 2 is below 2^32.
    var sum: u32 = 0, weighted: u32 = 0
    for i, byte in piece {
      sum = sum +% u32(byte)
      weighted = weighted +% u32(byte) *% u32.wrap(piece.size - i)
    }

    checksum.append(Checksum { size: piece.size, sum, weighted })
  }

  checksum
}

fn put_chunk(edit out: List<u8>, kind: Str, head: [u8], rest: [u8] = []) {
  out.put_be32(u32(head.size + rest.size))
  start = out.size
  out.extend(kind)
  out.extend(head)
  out.extend(rest)
  out.put_be32(crc.crc32(0, out[start..]))
}

simd fn store_pixels(pixels: [Pixel], edit bytes: [u8]) {
  require bytes.size == pixel_bytes * pixels.size

  for i, pixel in pixels { bytes.store_be32(pixel_bytes * i, pixel) }
}

// Rows of pixels that start `stride` apart. What lies beyond the picture's edges is ignored.
pub data Slab { pixels: List<Pixel>, stride: Int }

fn encode_slab(slab: Slab, width: Int, rows: Int) -> (List<u8>, Checksum) {
  row_bytes = 1 + pixel_bytes * width  // Each row starts with a 0, for "not filtered".
  var scanlines = List.filled(rows * row_bytes, u8(0))
  for row in 0..rows {
    start = row * slab.stride
    store_pixels(
      slab.pixels[start..start + width],
      edit scanlines[row * row_bytes + 1..(row + 1) * row_bytes],
    )
  }

  var chunks = List<u8>()
  chunks.reserve(scanlines.size + 17 * scanlines.size.ceil_div(max_stored_block))  // With headers.
  for block in scanlines.chunks(max_stored_block) {
    [low, high] = u16(block.size).le_bytes()
    put_chunk(edit chunks, "IDAT", [0, low, high, ~low, ~high], block)
  }

  (chunks, checksum_of(scanlines))
}

fn header(width: Int, height: Int) -> List<u8> {
  var out: List<u8> = [0x89, 'P', 'N', 'G', '\r', '\n', 0x1a, '\n'], size = List<u8>()
  size.put_be32(u32(width))
  size.put_be32(u32(height))
  put_chunk(edit out, "IHDR", size, [16, 4, 0, 0, 0])  // 16 bits, gray and alpha, not interlaced.
  put_chunk(edit out, "IDAT", [0x78, 0x01])            // The start of a zlib stream.
  out
}

fn footer(checksum: Checksum) -> List<u8> {
  var out = List<u8>()

  // An empty last block.
  put_chunk(edit out, "IDAT", [1, 0, 0, 0xff, 0xff], checksum.value().be_bytes())
  put_chunk(edit out, "IEND", [])
  out
}

// Passes a picture's file to `add` in pieces. `draw` returns the slab that starts at a row.
pub fn write<E>(width: Int, height: Int, draw: concurrent fn(Int) -> Slab, add: fn([u8]) fails E) {
  require 1 <= width <= max_side, 1 <= height <= max_side

  add(header(width, height))
  var checksum = Checksum {}
  for first in 0..height by slabs_at_once * slab_rows {
    count = min(slabs_at_once, (height - first).ceil_div(slab_rows))
    encoded = parallel.filled_by(count, slab => {
      top = first + slab * slab_rows
      encode_slab(draw(top), width, min(slab_rows, height - top))
    })

    for (chunks, part) in encoded {
      add(chunks)
      checksum.append(part)
    }
  }

  add(footer(checksum))
}

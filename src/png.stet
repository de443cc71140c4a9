// Writes PNG pictures with 16-bit gray and alpha. The gray is the measured value, untouched, and a
// missing pixel is transparent, so no value has to be given up to stand for "missing".
//
// Nothing is compressed, since the low bits of sensor data are mostly noise.
import crc
import ./manifest { Count }

pub const max_side = (1 << 31) - 1

// A picture is drawn and encoded in slabs of about this size, so that each stays in a core's cache.
const slab_pixels = 1 << 16

const pixel_bytes = 4
const max_stored_block = 65_535
const adler_modulus = 65_521

// The Adler-32 checksum of `size` bytes, in a form that lets pieces be summed separately.
data Checksum { size: Int = 0, sum: Int = 0, weighted: Int = 0 }

fn Checksum.append(edit self, next: Checksum) {
  @weighted = (@weighted + @sum * (next.size % adler_modulus) + next.weighted) % adler_modulus
  @sum = (@sum + next.sum) % adler_modulus
  @size += next.size
}

fn Checksum.value(self) -> u32 {
  u32((@weighted + @size) % adler_modulus * 65_536 + (@sum + 1) % adler_modulus)
}

simd fn checksum_of(bytes: [u8]) -> Checksum {
  var checksum = Checksum {}
  for piece in bytes.chunks(4096) {
    // Neither total can wrap, since 255 * 4096 * 4097 / 2 is below 2^32.
    var sum: u32 = 0, weighted: u32 = 0
    for i, byte in piece {
      sum = sum +% u32(byte)
      weighted = weighted +% u32(byte) *% u32.wrap(piece.size - i)
    }

    checksum.append(Checksum { size: piece.size, sum, weighted })
  }

  checksum
}

fn put_chunk(edit out: List<u8>, kind: Str, head: [u8], rest: [u8] = []) {
  out.put_be32(u32(head.size + rest.size))
  start = out.size
  out.extend(kind)
  out.extend(head)
  out.extend(rest)
  out.put_be32(crc.crc32(0, out[start..]))
}

fn header(width: Int, height: Int) -> List<u8> {
  var out: List<u8> = [0x89, 'P', 'N', 'G', '\r', '\n', 0x1a, '\n'], size = List<u8>()
  size.put_be32(u32(width))
  size.put_be32(u32(height))
  put_chunk(edit out, "IHDR", size, [16, 4, 0, 0, 0])  // 16 bits, gray and alpha, not interlaced.
  put_chunk(edit out, "IDAT", [0x78, 0x01])            // The start of a zlib stream.
  out
}

fn footer(checksum: Checksum) -> List<u8> {
  var out = List<u8>()

  // An empty last block.
  put_chunk(edit out, "IDAT", [1, 0, 0, 0xff, 0xff], checksum.value().be_bytes())
  put_chunk(edit out, "IEND", [])
  out
}

// A row of pixels, which are missing until they're pasted over.
pub type Row { pixels: List<u8> }

// Sets the pixels from x on to little-endian samples.
pub simd fn Row.paste(edit self, x: Int, samples: [u8]) {
  for i in 0..samples.size / 2 {
    @pixels.store_be32(pixel_bytes * (x + i), (u32(samples.load_le16(2 * i)) << 16) | 0xffff)
  }
}

pub data Shape { width: Count, height: Count, slab_rows: Count }

pub fn Shape.of(width: Count, height: Count) -> Shape {
  Shape { width, height, slab_rows: slab_pixels.ceil_div(width) }
}

// Makes a picture's file a slab at a time. `file_size` counts the bytes so far.
pub type Encoder {
  shape: Shape,
  top: Int = 0,
  checksum: Checksum = Checksum {},
  pub readonly file_size: Size = 0,
}

pub fn Encoder.new(shape: Shape) -> Encoder { Encoder { shape } }

// Returns the next part of the file. `draw` is given each row's y.
pub fn Encoder.next_slab(edit self, draw: fn(Int, edit Row)) -> List<u8> {
  require @top < @shape.height

  bottom = min(@top + @shape.slab_rows, @shape.height)
  var scanlines = List<u8>()
  for y in @top..bottom {
    var row = Row { pixels: List.filled(pixel_bytes * @shape.width, u8(0)) }
    draw(y, edit row)
    scanlines.push(0)  // It isn't filtered.
    scanlines.extend(row.pixels)
  }

  var out = if @top == 0 { header(@shape.width, @shape.height) } else { List<u8>() }
  for block in scanlines.chunks(max_stored_block) {
    [low, high] = u16(block.size).le_bytes()
    put_chunk(edit out, "IDAT", [0, low, high, ~low, ~high], block)
  }

  @checksum.append(checksum_of(scanlines))
  if bottom == @shape.height { out.append(footer(@checksum)) }
  (@top, @file_size) = (bottom, @file_size + out.size)
  out
}

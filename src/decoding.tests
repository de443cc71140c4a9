// A slow, plain reader of PNG files, which shares no code with the writer.
import crc

pub fn plain_adler(bytes: [u8]) -> u32 {
  var low = 1, high = 0
  for byte in bytes {
    low = (low + byte) % 65_521
    high = (high + low) % 65_521
  }

  u32(high * 65_536 + low)
}

// `at` counts bits.
type Reader { bytes: [u8], at: Int = 0 }

fn Reader.number(edit self, bits: Int) -> Int {
  var value = 0
  for bit in 0..bits {
    value |= Int((@bytes[@at / 8] >> (@at % 8)) & 1) << bit
    @at += 1
  }

  value
}

fn Reader.stored_block(edit self, edit out: List<u8>) {
  @at = @at.round_up(8)
  size = @number(16)
  expect @number(16) == 0xffff - size
  for _ in 0..size { out.push(u8(@number(8))) }
}

fn inflate(stream: [u8]) -> List<u8> {
  expect stream.be16(0) == 0x7801
  var reader = Reader { bytes: stream[2..] }, out = List<u8>(), is_last = false
  while not is_last {
    is_last = reader.number(1) == 1
    expect reader.number(2) == 0
    reader.stored_block(edit out)
  }

  expect reader.bytes[reader.at.ceil_div(8)..] == plain_adler(out).be_bytes()
  out
}

// Returns a picture's rows, with none for a transparent pixel.
pub fn pixels(file: [u8]) -> List<List<u16?>> {
  var stream = List<u8>(), at = 8
  while at < file.size {
    end = at + 8 + file.load_be32(at)
    expect crc.crc32(0, file[at + 4..end]) == file.load_be32(end)
    if file[at + 4..].starts_with("IDAT") { stream.extend(file[at + 8..end]) }
    at = end + 4
  }

  expect file[file.size - 8..].starts_with("IEND")
  row_bytes = 1 + 4 * Int(file.load_be32(16))
  scanlines = inflate(stream)
  expect scanlines.size == row_bytes * file.load_be32(20)
  scanlines.chunks(row_bytes).map(scanline => {
    expect scanline[0] == 0
    scanline[1..].chunks(4).map(pixel => gray(pixel))
  })
}

fn gray(pixel: [u8]) -> u16? {
  if pixel.be32(0) == 0 { return none }
  expect pixel.be16(2) == 0xffff
  pixel.be16(0)
}

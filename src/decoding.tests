// A slow, plain reader of PNG files, which shares no code with the writer.
import crc

pub fn plain_adler(bytes: [u8]) -> u32 {
  var low = 1, high = 0
  for byte in bytes {
    low = (low + byte) % 65_521
    high = (high + low) % 65_521
  }

  u32(high * 65_536 + low)
}

// `at` counts bits.
type Reader { bytes: [u8], at: Int = 0 }

fn Reader.number(edit self, bits: Int) -> Int {
  var value = 0
  for bit in 0..bits {
    value |= Int((@bytes[@at / 8] >> (@at % 8)) & 1) << bit
    @at += 1
  }

  value
}

fn Reader.stored_block(edit self, edit out: List<u8>) {
  @at = @at.round_up(8)
  size = @number(16)
  expect @number(16) == 0xffff - size
  for _ in 0..size { out.push(u8(@number(8))) }
}

// Returns the symbols that have each length of code, in order.
fn by_length(lengths: [Int]) -> List<List<Int>> {
  var code = List.filled(16, List<Int>())
  for symbol, length in lengths { code[length].push(symbol) }
  code
}

fn Reader.symbol(edit self, code: [List<Int>]) -> Int {
  var rank = 0
  for symbols in code[1..] {
    rank = 2 * rank + @number(1)
    if rank < symbols.size { return symbols[rank] }
    rank -= symbols.size
  }

  panic("these bits are no symbol's")
}

// Matches and repeated lengths aren't supported.
fn Reader.coded_block(edit self, edit out: List<u8>) {
  (literals, distances, listed) = (257 + @number(5), 1 + @number(5), 4 + @number(4))
  var lengths = List.filled(19, 0)
  for symbol in [16, 17, 18, 0, 8, 7, 9, 6, 10, 5, 11, 4, 12, 3, 13, 2, 14, 1, 15][..listed] {
    lengths[symbol] = @number(3)
  }

  length_code = by_length(lengths)
  lengths = List.filled_by(literals + distances, _ => @symbol(length_code))
  code = by_length(lengths[..literals])
  loop {
    symbol = @symbol(code)
    if symbol == 256 { return }
    out.push(u8(symbol))
  }
}

pub fn inflate(stream: [u8]) -> List<u8> {
  expect stream.be16(0) == 0x7801
  var reader = Reader { bytes: stream[2..] }, out = List<u8>(), is_last = false
  while not is_last {
    is_last = reader.number(1) == 1
    match reader.number(2) {
      0 => reader.stored_block(edit out)
      2 => reader.coded_block(edit out)
      else => panic("this kind of block isn't supported")
    }
  }

  expect reader.bytes[reader.at.ceil_div(8)..] == plain_adler(out).be_bytes()
  out
}

// Returns a picture's rows, with none for a transparent pixel.
pub fn pixels(file: [u8]) -> List<List<u16?>> {
  var stream = List<u8>(), at = 8
  while at < file.size {
    end = at + 8 + file.load_be32(at)
    expect crc.crc32(0, file[at + 4..end]) == file.load_be32(end)
    if file[at + 4..].starts_with("IDAT") { stream.extend(file[at + 8..end]) }
    at = end + 4
  }

  expect file[file.size - 8..].starts_with("IEND")
  row_bytes = 1 + 4 * Int(file.load_be32(16))
  scanlines = inflate(stream)
  expect scanlines.size == row_bytes * file.load_be32(20)
  scanlines.chunks(row_bytes).map(scanline => {
    expect scanline[0] <= 1
    var row = copy scanline[1..]
    if scanline[0] == 1 {
      for i in 4..row.size { row[i] = row[i] +% row[i - 4] }
    }

    row.chunks(4).map(pixel => gray(pixel))
  })
}

fn gray(pixel: [u8]) -> u16? {
  if pixel.be32(0) == 0 { return none }
  expect pixel.be16(2) == 0xffff
  pixel.be16(0)
}

// The Adler-32 checksum that ends a zlib stream, in a form that lets pieces be summed separately.

part proofs/adler

const modulus = 65_521

// The checksum of `size` bytes. `weighted` counts each byte once for every byte from it to the end.
pub data Checksum { size: Int = 0, sum: Int = 0, weighted: Int = 0 }

pub fn Checksum.append(edit self, next: Checksum) {
  @weighted = (@weighted + @sum * (next.size % modulus) + next.weighted) % modulus
  @sum = (@sum + next.sum) % modulus
  @size += next.size
}

// Changes a byte that was summed as 0.
pub fn Checksum.set_byte(edit self, at: Int, byte: u8) {
  @weighted = (@weighted + (@size - at) * byte) % modulus
  @sum = (@sum + byte) % modulus
}

pub fn Checksum.value(self) -> u32 {
  u32((@weighted + @size) % modulus * 65_536 + (@sum + 1) % modulus)
}

const lanes = 16

// A piece has at most 256 steps, so that no lane can wrap: 255 * 256 is below 2^16, and
// 2 * 510 * 256 * 4096 is below 2^31.
const piece_grays = 256 * lanes

// The sums over the first `count` grays, whose bytes come high, low, 0, 0 among `size` in all.
spec fn low_total(grays: [u8], count: Int) -> Int {
  if count <= 0 {
    0
  } else {
    low_total(grays, count - 1) + Int(grays.get(2 * count - 2) else 0)
  }
}

spec fn high_total(grays: [u8], count: Int) -> Int {
  if count <= 0 {
    0
  } else {
    high_total(grays, count - 1) + Int(grays.get(2 * count - 1) else 0)
  }
}

spec fn weighted_total(grays: [u8], count: Int, size: Int) -> Int {
  if count <= 0 { return 0 }
  i = count - 1
  weighted_total(grays, i, size)
    + (size - 4 * i) * Int(grays.get(2 * i + 1) else 0)
    + (size - 4 * i - 1) * Int(grays.get(2 * i) else 0)
}

simd fn of_piece(grays: [u8]) -> Checksum {
  require grays.size <= 2 * piece_grays
  claim result.size == 2 * grays.size
  claim result.sum == low_total(grays, grays.size / 2) + high_total(grays, grays.size / 2)
  claim result.weighted == weighted_total(grays, grays.size / 2, result.size)

  var lows = [u16(0); lanes], highs = [u16(0); lanes], moments = [i32(0); lanes / 2]
  var indexes = [i16(0); lanes], at: Size = 0
  for k in 0..lanes { indexes[k] = i16(k) }
  while at + 2 * lanes <= grays.size {
    invariant at % (2 * lanes) == 0 and at <= grays.size
    invariant every k in 0..lanes { indexes[k] == at / 2 + k }

    // The lanes hold the sums so far between them, and none is near its limit.
    invariant have_totals(lows, highs, moments, grays, at / 2)

    spec (lows_were, highs_were, moments_were) = (lows, highs, moments)
    var loaded = [u16(0); lanes], both = [i16(0); lanes]
    for k in 0..lanes { loaded[k] = grays.load_le16(at + 2 * k) }
    for k in 0..lanes {
      lows[k] = lows[k] +% (loaded[k] & 0xff)
      highs[k] = highs[k] +% (loaded[k] >> 8)
      both[k] = i16((loaded[k] & 0xff) + (loaded[k] >> 8))
    }

    prove every k in 0..lanes {
      loaded[k] & 0xff == grays[at + 2 * k] and loaded[k] >> 8 == grays[at + 2 * k + 1]
    }

    prove every k in 0..lanes {
      Int(both[k]) * indexes[k] == moment_of(grays, at / 2 + k)
        and 0 <= Int(both[k]) * indexes[k] <= 510 * piece_grays
    }

    for k in 0..lanes / 2 {
      moments[k] = moments[k] +% (
        i32(both[2 * k]) * i32(indexes[2 * k]) +% i32(both[2 * k + 1]) * i32(indexes[2 * k + 1])
      )
    }

    proof one_step(lows_were, highs_were, moments_were, lows, highs, moments, grays, at / 2)
    for k in 0..lanes { indexes[k] = indexes[k] +% lanes }
    at += 2 * lanes
  }

  // `moment` counts each gray's two bytes once for every gray before it.
  var low = 0, high = 0, moment = 0
  for k in 0..lanes {
    invariant low == lows[..k].sum() and high == highs[..k].sum()

    (low, high) = (low + lows[k], high + highs[k])
  }

  for k in 0..lanes / 2 {
    invariant moment == moments[..k].sum()

    moment += moments[k]
  }

  for i in at / 2..grays.size / 2 {
    invariant low == low_total(grays, i)
      and high == high_total(grays, i)
      and moment == moment_total(grays, i)

    (low, high) = (low + grays[2 * i], high + grays[2 * i + 1])
    moment += i * (Int(grays[2 * i]) + grays[2 * i + 1])
  }

  size = 2 * grays.size
  proof weights_from_moments(grays, grays.size / 2, size)
  Checksum { size, sum: low + high, weighted: size * (low + high) - 4 * moment - low }
}

// Sums the bytes that `deflate.Block.put_grays` puts.
pub fn of_grays(grays: [u8]) -> Checksum {
  var checksum = Checksum {}
  for piece in grays.chunks(2 * piece_grays) { checksum.append(of_piece(piece)) }
  checksum
}

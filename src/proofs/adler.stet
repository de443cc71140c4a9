// Why no lane of the checksum wraps, and why the lanes add up.
part of adler

spec fn moment_of(grays: [u8], i: Int) -> Int {
  i * (Int(grays.get(2 * i) else 0) + Int(grays.get(2 * i + 1) else 0))
}

spec fn moment_total(grays: [u8], count: Int) -> Int {
  if count <= 0 { 0 } else { moment_total(grays, count - 1) + moment_of(grays, count - 1) }
}

spec fn have_totals(lows: [u16], highs: [u16], moments: [i32], grays: [u8], count: Int) -> Bool {
  steps = count / lanes
  lows.sum() == low_total(grays, count)
    and highs.sum() == high_total(grays, count)
    and moments.sum() == moment_total(grays, count)
    and (every low in lows { low <= 255 * steps })
    and (every high in highs { high <= 255 * steps })
    and every moment in moments { 0 <= moment <= 2 * 510 * piece_grays * steps }
}

proof fn one_step(
  lows_were: [u16],
  highs_were: [u16],
  moments_were: [i32],
  lows: [u16],
  highs: [u16],
  moments: [i32],
  grays: [u8],
  done: Int,
) {
  require lows_were.size == lanes, highs_were.size == lanes, moments_were.size == lanes / 2
  require lows.size == lanes, highs.size == lanes, moments.size == lanes / 2
  require 0 <= done,
    2 * (done + lanes) <= grays.size,
    have_totals(lows_were, highs_were, moments_were, grays, done)
  require every k in 0..lanes {
    lows[k] == lows_were[k] + grays[2 * (done + k)]
      and highs[k] == highs_were[k] + grays[2 * (done + k) + 1]
  }

  require every k in 0..lanes / 2 {
    moments[k]
        == moments_were[k] + moment_of(grays, done + 2 * k) + moment_of(grays, done + 2 * k + 1)
      and 0 <= moments[k] - moments_were[k] <= 2 * 510 * piece_grays
  }

  claim have_totals(lows, highs, moments, grays, done + lanes)

  prove every k in 0..=lanes {
    lows[..k].sum() - lows_were[..k].sum() == low_total(grays, done + k) - low_total(grays, done)
  }

  prove every k in 0..=lanes {
    highs[..k].sum() - highs_were[..k].sum()
      == high_total(grays, done + k) - high_total(grays, done)
  }

  prove every k in 0..=lanes / 2 {
    moments[..k].sum() - moments_were[..k].sum()
      == moment_total(grays, done + 2 * k) - moment_total(grays, done)
  }
}

proof fn weights_from_moments(grays: [u8], count: Int, size: Int) {
  claim weighted_total(grays, count, size)
    == size * (low_total(grays, count) + high_total(grays, count))
      - 4 * moment_total(grays, count)
      - low_total(grays, count)
}

import ./paintings { speckled }
import ./trials { Trial }

expect compared_bands(1) == [0]
expect compared_bands(3) == [0, 1, 2]
expect compared_bands(320) == [20, 60, 100, 140, 180, 220, 260, 300]

test "detail in any one compared band aligns an overlap" {
  bands = each(2, 3, 8, 20)
  compared = compared_bands(bands)
  detailed = compared[each(0..compared.size)]
  trial = Trial { positions: 16, lines: 40, bands, skew: 0, corner: (4, 0) }
  found = trial.lay_out((x, y, band) => if band == detailed { speckled(x, y, 0) } else { 9000.0 })
  expect found == :aligned(trial.error)
}

test "a profile spans a sample's range, and keeps the sums' differences" {
  var sums = List.filled(4, F32(0.0))
  add_column(edit sums, [10, 20, 30, 10], 2.0)
  add_column(edit sums, [100, 100, 180, 100], 0.5)
  profile = Profile.of(sums)
  expect profile.values == [0, 16_384, 65_535, 0]
  expect (profile.unit * 65_535.0).is_near(80.0, 0.001)
}

test "lines that are all as bright have a flat profile" {
  expect Profile.of([7.5, 7.5]) == Profile { values: [0, 0], unit: 0.0 }
}

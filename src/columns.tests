import ./scoring { Tally, unrelated }

test "the vector sums match plain ones" (values: List<u16>) {
  expect sum_and_squares(values)
    == (values.sum(value => Int(value)), values.sum(value => Int(value) * value))
}

test "a long column of the brightest value has no detail" {
  values = List.filled(70_000, u16(65_535))
  var fixed = Column.of(values), moving = Column.of(values)
  meet(edit fixed, Split.of(values), edit moving, 3, 1, meeting => {
    expect (meeting.shared_rows(0), meeting.moments(0)) == (69_997, Moments {})
    expect Tally { measured: meeting.moments(0) }.measured_mismatch() == unrelated
  })
}

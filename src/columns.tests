test "the vector sums match plain ones" (values: List<u16>) {
  expect sum_and_squares(values)
    == (values.sum(value => Int(value)), values.sum(value => Int(value) * value))
}

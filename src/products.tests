fn at_shifts(fixed: [u16], moving: [u16], first_shift: Int, count: Size) -> List<Int> {
  Split.of(fixed).times(moving, first_shift, count)
}

fn plain_at_shifts(fixed: [u16], moving: [u16], first_shift: Int, count: Size) -> List<Int> {
  List.filled_by(count, k => {
    var sum = 0
    for i, value in fixed {
      if moving.get(i + first_shift + k) is some(other) { sum += Int(value) * other }
    }

    sum
  })
}

test "the vector products match plain ones" (
  fixed: List<u16>,
  moving: List<u16>,
  shift: i8,
  count: u8,
) {
  expect at_shifts(fixed, moving, shift / 4, count % 40)
    == plain_at_shifts(fixed, moving, shift / 4, count % 40)
}

test "long columns of the darkest and brightest values don't overflow a lane" {
  fixed = List.filled(each(max_piece, 2 * max_piece + 33), u16(65_535))
  moving = List.filled(max_piece + 50, u16(each(0, 65_535)))
  expect at_shifts(fixed, moving, -3, 9) == plain_at_shifts(fixed, moving, -3, 9)
}

test "a column of several pieces is matched with the right part of the other" {
  values = List.filled_by(max_piece + 99, i => u16.wrap(i * i * 31))
  expect at_shifts(values, values[5..], -8, 8) == plain_at_shifts(values, values[5..], -8, 8)
}

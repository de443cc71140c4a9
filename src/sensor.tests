// Each letter is a column of four lines: `d` has detail on paint of 100, `b` is that paint left
// bare, `n` is bare paint with noise, and `s` is stuck at 7. Returns an x for each that's found
// stuck.
fn stuck_among(letters: Str) -> Text {
  columns: List<List<u16>> = letters.bytes.map(letter => match letter {
    'd' => [100, 100, 900, 900]
    'b' => [100, 100, 100, 100]
    'n' => [101, 99, 100, 102]
    else => [7, 7, 7, 7]
  })

  Survey.of(Plane { first_position: 0, columns }).is_stuck
    .map(is_stuck => if is_stuck { "x" } else { "." })
    .join("")
}

test stuck_among {
  ""            => ""
  "ddsdd"       => "..x.."
  "sddbd"       => "x..x."
  "ddndd"       => "..x.."
  "dssssssd"    => ".xxxxxx."
  "dbbbd"       => ".xxx."
  "dbbbb"       => "....."
  "bbsbbd"      => "..x..."
  "ddddddnnsnn" => "........x.."
  "nnnnsnnd"    => "....x..."
  "bbbbbb"      => "xxxxxx"
}

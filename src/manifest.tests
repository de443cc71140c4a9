const sample = `{"positions": 4, "bands": 3, "interleave": "bil", "first_sweep": "up", "strips": [`
  + `{"file": "a.raw", "lines": 9, "x": 0}, {"file": "b.raw", "lines": 7, "x": 3, "y": -1}]}`

fn complaint(text: Str) -> Text {
  _ = parse(text) catch e { return e.message }
  "accepted"
}

test "sweeps alternate, beginning with the first" {
  up_first = parse(sample)
  down_first = parse(sample.replace(`"up"`, `"down"`))
  expect List.filled_by(3, strip => up_first.sweep(strip)) == [:up, :down, :up]
  expect List.filled_by(3, strip => down_first.sweep(strip)) == [:down, :up, :down]
}

test "a misspelled name or an impossible size is refused" {
  expect complaint(sample.replace(`"y"`, `"top"`)).contains("strips[1]")
  expect complaint(sample.replace("9", each("0", "2147483648"))).contains("strips[0].lines")
}

test "there has to be a strip, and each has its own file" {
  expect complaint(sample.cut('[').0 + `[]}`) == "scan.json: there are no strips"
  expect complaint(sample.replace("b.raw", "a.raw")) == "scan.json: a.raw is listed twice"
}

test "a sample's offset depends on the interleave" {
  bil = parse(sample).line_format()
  bip = LineFormat { ..bil, interleave: :bip }
  expect bil.byte_offset(5, bil.element(position: 1, band: 2)) == 120 + 18
  expect bip.byte_offset(5, bip.element(position: 1, band: 2)) == 120 + 10
  expect bil.file_size(9) == 216
}

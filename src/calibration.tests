const sample_table = """
  kind,index,wavelength,position_shift,band_shift,row_shift
  position,1,,,-1,2
  band,1,410.5,0,,
  band, 0, 400, -3, ,
  position,0,,,0,0
  """

// Says why the sample table is refused after one edit.
fn complaint(original: Str, edited: Str) -> Text {
  _ = parse(sample_table.replace(original, edited), 2, 2) catch e {
    return e.message.trim_prefix("calibration.csv: ")
  }

  "accepted"
}

test "rows may come in any order" {
  expect parse(sample_table, 2, 2) == Calibration {
    bands: [Band { nanometers: 400.0, position_shift: -3 }, Band { nanometers: 410.5 }],
    positions: [Position {}, Position { band_shift: -1, row_shift: 2 }],
  }
}

test "each band and position needs exactly one row" {
  expect complaint("band,1,410.5,0,,\n", "") == "band 1 has no row"
  expect complaint("position,1", "position,0") == "position 0 has two rows"
  expect complaint("position,1", "position,2") == "position 2 isn't one of 0 to 1"
  expect complaint("band,1", "band,-1") == "band -1 isn't one of 0 to 1"
}

test "no shift is guessed, rounded or ignored" {
  expect complaint("410.5,0,,", each("410.5,,,", "410.5,0,,1", ",0,,"))
    == "band 1 needs a wavelength and a position_shift, and no other shift"
  expect complaint(",,-1,2", each(",,-1,", ",1,-1,2"))
    == "position 1 needs a band_shift and a row_shift, and nothing else"
  expect complaint("-1,2", each("-1,2.5", "-1,9999999999")).starts_with("row_shift")
}

test "wavelengths are positive and distinct" {
  expect complaint("410.5", "400.0") == "band 1 repeats a wavelength"
  expect complaint("410.5", each("0", "-4")) == "band 1 needs a wavelength above 0"
  expect complaint("410.5", each("NaN", "inf")).contains("wavelength")
}

fn with_wavelengths(wavelengths: [F64]) -> Calibration {
  Calibration { bands: wavelengths.map(nanometers => Band { nanometers }), positions: [] }
}

test "the nearest band is chosen, even if the wavelengths fall" {
  falling = with_wavelengths([430.0, 410.0, 400.0])
  expect [395.0, 405.0, 405.1, 421.0, 440.0].map(nm => falling.nearest_band(nm)) == [2, 2, 1, 0, 0]
  expect with_wavelengths([500.0]).nearest_band(500.0) == 0
}

test "a wavelength with decimals can be just midway, or just half a spacing past the end" {
  expect with_wavelengths([467.2, 469.4]).nearest_band(468.3) == 0
  expect with_wavelengths([469.3, 471.5]).nearest_band(468.2) == 0
}

test "each band reaches exactly as far as the written numbers say" (start: u16, step: u8) {
  // These are in thousandths of a nanometer.
  (shorter, half) = (300_000 + 37 * Int(start), 1 + 13 * Int(step))
  bands = with_wavelengths([shorter, shorter + 2 * half].map(written => F64(written) / 1000.0))
  for limit in [-half, half, 3 * half] {
    for beyond in limit - 1..=limit + 1 {
      nanometers = F64(shorter + beyond) / 1000.0
      if -half <= beyond <= 3 * half {
        expect bands.nearest_band(nanometers) == if beyond <= half { 0 } else { 1 }
      } else {
        expect bands.nearest_band(nanometers) fails Refusal { .. }
      }
    }
  }
}

test "a wavelength that wasn't scanned is refused" {
  bands = with_wavelengths([400.0, 410.0, 430.0])
  expect bands.nearest_band(each(394.9, 440.1, F64.infinity() * 0.0)) fails Refusal { .. }
  expect with_wavelengths([500.0]).nearest_band(501.0) fails Refusal {
    message: "501 nm is outside the scan's 500 to 500 nm",
  }
}

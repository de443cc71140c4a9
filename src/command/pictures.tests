// The pictures, their tables of sources, and the spectra.
import server/scenarios { read_file, run_command, write_file }
import ../main { with_files }
import ./machine { expect_refusal, names_in, picture_rows }
import ./small_scans { small_manifest, small_scan }

test "pictures are straightened and joined" with scenarios {
  with_files(small_scan(), () => {
    expect run_command("scan out --all").exit_code == 0
    expect picture_rows("out/500nm.png") == [
      "1000 1010 2200 2210 .... ....",
      "1100 1110 1021 2110 2221 ....",
      "1200 1210 1121 2010 2121 ....",
      ".... .... 1221 .... 2021 ....",
    ]

    // At the last position, this wavelength fell off the sensor.
    expect picture_rows("out/600.5nm.png") == [
      ".... 1001 1011 2201 2211 ....",
      ".... 1101 1111 2101 2111 ....",
      ".... 1201 1211 2001 2011 ....",
      ".... .... .... .... .... ....",
    ]

    expect read_file("out/600.5nm-sources.csv")
      == "x,y,pixels,strip,line,line_step,position,band\n"
        + "1,0,3,0,0,1,0,1\n2,0,3,0,0,1,1,1\n3,0,3,1,2,-1,0,1\n4,0,3,1,2,-1,1,1\n"
  })
}

test "only the chosen wavelengths are drawn, each once" with scenarios {
  with_files(small_scan(), () => {
    expect_refusal("-w 700", "700 nm is outside the scan's 500 to 600.5 nm")
    expect run_command("scan out -w 590 --wavelength 601").exit_code == 0
    expect read_file("out/600.5nm-sources.csv") is not none
    expect read_file("out/500nm-sources.csv") is none
  })
}

test "strips too far apart for one picture are refused" with scenarios {
  with_files(small_scan(), () => {
    write_file("scan/scan.json", small_manifest.replace(`"x": 2`, `"x": 2147483647`))
    expect_refusal("--all", "a picture of 2147483651 x 4 is too large for PNG")
  })
}

test "a strip's own picture has all that it measured, and nothing of its neighbor's"
    with scenarios {
  with_files(small_scan(), () => {
    expect run_command("scan out -w 500 --strip 1 --strip 1").exit_code == 0
    expect picture_rows("out/500nm-strip-1.png") == [
      "2200 2210 .... ....",
      "2100 2110 2221 ....",
      "2000 2010 2121 ....",
      ".... .... 2021 ....",
    ]

    expect read_file("out/500nm-strip-1-sources.csv")
      == "x,y,pixels,strip,line,line_step,position,band\n"
        + "0,0,3,1,2,-1,0,0\n1,0,3,1,2,-1,1,0\n2,1,3,1,2,-1,2,1\n"
    expect names_in("out") == [
      "500nm-sources.csv",
      "500nm-strip-1-sources.csv",
      "500nm-strip-1.png",
      "500nm.png",
      "strips.csv",
    ]
  })
}

test "asking for strips changes no other result" with scenarios {
  with_files(small_scan(), () => {
    expect run_command("scan with --all -s 3,0 --strip 1 --strip 0")
      == run_command("scan without --all -s 3,0")
    expect names_in("with").size == names_in("without").size + 8
    for name in names_in("without") {
      expect scenarios.read_file_bytes("with/{name}") == scenarios.read_file_bytes("without/{name}")
    }
  })
}

test "a strip to draw has to be in the scan, and needs a wavelength" with scenarios {
  with_files(small_scan(), () => {
    before = names_in(".")
    for strip in [2, 3, -1] {
      expect_refusal(
        "--all --strip 0 --strip {strip}",
        "strip {strip} isn't one of the scan's 0 to 1",
      )
    }

    unchosen = run_command("scan out --spot 2,2 --strip 0")
    expect unchosen.exit_code == 2
      and unchosen.stderr.contains("--strip needs --wavelength or --all")
    expect names_in(".") == before
  })
}

test "a spectrum gives each value's source, and marks what's missing" with scenarios {
  with_files(small_scan(), () => {
    expect run_command("scan out --spot 3,1 -s 4,1 -s 0,0 -s 3,1").exit_code == 0
    header = "wavelength,status,value,strip,line,position,band\n"
    expect read_file("out/spectrum-3-1.csv")
      == "{header}500,measured,2110,1,1,1,0\n600.5,measured,2101,1,1,0,1\n"
    expect read_file("out/spectrum-4-1.csv")
      == "{header}500,measured,2221,1,2,2,1\n600.5,measured,2111,1,1,1,1\n"
    expect read_file("out/spectrum-0-0.csv")
      == "{header}500,measured,1000,0,0,0,0\n600.5,missing,,,,,\n"
  })
}

test "a spot has to be a pixel of the picture" with scenarios {
  with_files(small_scan(), () => {
    for spot in ["6,0", "0,4", "-1,0", "0,-1"] {
      expect_refusal("-s {spot}", "spot {spot} is outside the 6 x 4 picture")
    }

    expect run_command("scan out -s 1.5,2").exit_code == 2
    expect run_command("scan out -s 5,3").exit_code == 0  // The refusals left no folder behind.
  })
}

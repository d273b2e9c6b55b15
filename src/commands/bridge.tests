// The timeline with `--bridge`.
import server/scenarios
import ../butter { Gaussian }
import ../cocoa { Widths }
import ../main { with_program }
import ./rigs { long_rig, short_rig, timeline_rows, write_series }
import ./samples { image_of, narrow, partly_set, rings_of }

// Writes a run with an image of each form that's listed.
fn write_forms(samples: Str) {
  images = samples.words().map(name => partly_set(if name == "melt" { [] } else { rings_of(name) }))
  short_rig.write_run(Widths.narrow.csv(["II", "III", "V"]), images)
}

test "a gap is bridged if it's no longer than --bridge" with scenarios {
  with_program(() => {
    write_forms("melt V melt V melt melt V V")
    expect timeline_rows("--bridge 2") == [
      "       0      -",
      "      10      V      100.0%  ####################  V appeared",
      "      20      -",
      "      30      V      100.0%  ####################",
      "      40      -",
      "      50      -",
      "      60      V      100.0%  ####################",
      "      70      V      100.0%  ####################",
    ]

    expect timeline_rows("--bridge 1") == [
      "       0      -",
      "      10      V      100.0%  ####################  V appeared",
      "      20      -",
      "      30      V      100.0%  ####################",
      "      40      -                                    V disappeared",
      "      50      -",
      "      60      V      100.0%  ####################  V appeared",
      "      70      V      100.0%  ####################",
    ]
  })
}

test "a gap is counted in images, and one at the end is never bridged" with scenarios {
  with_program(() => {
    write_forms("V melt")
    write_series("0.tif,0,1\n1.tif,3600,1\n0.tif,86400,1\n1.tif,86401,1\n1.tif,86402,1")
    expect timeline_rows("--bridge {each("1", "100", "9".repeat(30))}") == [
      "       0      V      100.0%  ####################  V appeared",
      "    3600      -",
      "   86400      V      100.0%  ####################",
      "   86401      -                                    V disappeared",
      "   86402      -",
    ]
  })
}

test "each form is bridged by itself, and one in a group counts as named" with scenarios {
  with_program(() => {
    write_forms("II V II II V V")
    expect timeline_rows("--bridge 1") == [
      "       0      II     100.0%  ####################  II appeared",
      "      10      V      100.0%  ####################  V appeared",
      "      20      II     100.0%  ####################  V disappeared",
      "      30      II     100.0%  ####################",
      "      40      V      100.0%  ####################  II disappeared, V appeared",
      "      50      V      100.0%  ####################",
    ]

    write_forms("III II III melt melt II")
    expect timeline_rows("--bridge 1") == [
      "       0      II/III  100.0%  ####################  II appeared, III appeared",
      "      10      II      100.0%  ####################",
      "      20      II/III  100.0%  ####################",
      "      30      -                                     II disappeared, III disappeared",
      "      40      -",
      "      50      II      100.0%  ####################  II appeared",
    ]
  })
}

test "a form's hidden images count toward its gap, but it never disappears in one" with scenarios {
  with_program(() => {
    (i, ii) = (partly_set(rings_of("I")), partly_set(rings_of("II")))
    both = partly_set(rings_of("I", 0.4) + rings_of("II", 0.6))
    short_rig.write_run(Widths.narrow.csv(["I", "II"]), [i, both, both, i, both, ii, i])
    expect timeline_rows("--bridge 1") == [
      "       0      I      100.0%  ####################  I appeared",
      "      10      II     100.0%  ####################  I hidden, II appeared",
      "      20      II     100.0%  ####################  I hidden",
      "      30      I      100.0%  ####################",
      "      40      II     100.0%  ####################  I hidden",
      "      50      II     100.0%  ####################  I disappeared",
      "      60      I      100.0%  ####################  I appeared, II disappeared",
    ]
  })
}

test "bridging takes only the gap's two changes out of the CSV" with scenarios {
  with_program(() => {
    write_forms("V II melt V")
    whole = timeline_rows("--csv")
    dropped: List<Text> = ["10,,1.tif,disappeared,V,,,", "30,,3.tif,appeared,V,,,"]
    expect dropped.all(row => whole.has(row))
    expect timeline_rows("--csv --bridge 2") == whole.filter(row => not dropped.has(row))
  })
}

test "a fit is bridged too, and still says what's unexplained in a gap" with scenarios {
  with_program(() => {
    other = long_rig.photograph(cocoa.melt + [Gaussian { q: 1.85, area: 300.0 }])
    (v, vi) = (image_of(narrow, [("V", 300.0)]), image_of(narrow, [("VI", 300.0)]))
    images = [v, other, v, vi, long_rig.photograph(cocoa.melt), vi]
    long_rig.write_run(narrow, images)
    expect timeline_rows("--fit --bridge 1") == [
      "       0      V      100.0%  ####################  V appeared",
      "      10      -                                    unexplained rings",
      "      20      V      100.0%  ####################",
      "      30      VI     100.0%  ####################  V disappeared, VI appeared",
      "      40      -",
      "      50      VI     100.0%  ####################",
    ]
  })
}

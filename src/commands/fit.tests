// The timeline with `--fit` and `--ignore`, given true references.
import server/scenarios
import ../butter { Gaussian }
import ../cocoa { Widths }
import ../main { with_program }
import ./rigs { long_rig, run_timeline, timeline_rows, with_background }
import ./samples { bright_halo, image_of, pure, unequal }

test "a fit follows each form in turn, and pure III isn't II" with scenarios {
  with_program(() => {
    melted = long_rig.photograph(cocoa.melt)
    images = [melted, pure("II"), pure("III"), pure("IV"), pure("V"), melted]
    long_rig.write_run(unequal, images)
    expect run_timeline("--fit").stdout.lines() == [
      "time (s)  °C  forms   share                        changes",
      "       0      -",
      "      10      II     100.0%  ####################  II appeared",
      "      20      III    100.0%  ####################  II disappeared, III appeared",
      "      30      IV     100.0%  ####################  III disappeared, IV appeared",
      "      40      V      100.0%  ####################  IV disappeared, V appeared",
      "      50      -                                    V disappeared",
    ]
  })
}

test "a fit tells V from VI when their rings are wide" with scenarios {
  with_program(() => {
    wide = Widths.wide.csv()
    images = [image_of(wide, [("V", 800.0)]), image_of(wide, [("VI", 800.0)])]
    long_rig.write_run(wide, images)
    expect timeline_rows("--fit") == [
      "       0      V      100.0%  ####################  V appeared",
      "      10      VI     100.0%  ####################  V disappeared, VI appeared",
    ]
  })
}

// The references with a twin of form V, whose areas are on another scale.
fn with_twin() -> Text {
  var references = unequal
  for row in Widths.unequal.csv(["V"]).lines()[1..] {
    [_, spacing, role, area, width] = row.split(',').list() else panic("a row has five cells")
    references.add("twin,{spacing},{role},{area}0,{width}\n")
  }

  references
}

test "a fit reports two forms with the same pattern together" with scenarios {
  with_program(() => {
    long_rig.write_run(with_twin(), [pure("V"), pure("IV")])
    expect run_timeline("--fit").stdout.lines() == [
      "time (s)  °C  forms    share                        changes",
      "       0      V/twin  100.0%  ####################  V appeared, twin appeared",
      "      10      IV      100.0%  ####################  IV appeared, V disappeared, twin disappeared",
    ]
  })
}

test "a fit explains the holder's ring, but not an unlisted one" with scenarios {
  with_program(() => {
    empty = [Gaussian { q: 1.5, area: 60.0 }, cocoa.melt[1]]
    images = [(0.6, 0.0), (1.1, 0.0), (1.0, 120.0)].map(((transmission, unlisted)) => {
      seen = empty.map(part => Gaussian { ..part, area: transmission * part.area })
      long_rig.photograph(seen + [bright_halo, Gaussian { q: 1.85, area: unlisted }])
    })

    long_rig.write_image("empty.tif", long_rig.photograph(empty))
    long_rig.write_run(unequal, images)
    expect timeline_rows("--fit --csv {with_background}") == [
      "0,,0.tif,none,,,,",
      "10,,1.tif,none,,,,",
      "20,,2.tif,unexplained,,,,",
      "20,,2.tif,none,,,,",
    ]
  })
}

const with_sugar = Widths.unequal.csv(cocoa.forms_and_sugar)

test "sugar that's ignored isn't form II, and doesn't hide it" with scenarios {
  with_program(() => {
    images = [
      image_of(with_sugar, [("sugar", 300.0)]),
      image_of(with_sugar, [("sugar", 300.0), ("II", 200.0)]),
      image_of(with_sugar, [("sugar", 300.0), ("V", 200.0)]),
    ]

    long_rig.write_run(with_sugar, images)
    expect timeline_rows("--fit --ignore sugar") == [
      "       0      -",
      "      10      II     100.0%  ####################  II appeared",
      "      20      V      100.0%  ####################  II disappeared, V appeared",
    ]

    long_rig.write_run(with_sugar, images[1..])
    expect timeline_rows("--fit --ignore sugar --ignore II --csv")[..2]
      == ["0,,0.tif,none,,,,", "10,,1.tif,appeared,V,,,"]
  })
}

test "a form that can't be told from an ignored pattern is hidden" with scenarios {
  with_program(() => {
    long_rig.write_run(with_twin(), [pure("V")])
    result = run_timeline("--fit --ignore twin --csv")
    expect result.stdout.lines()[1..] == ["0,,0.tif,hidden,V,,,", "0,,0.tif,none,,,,"]
  })
}

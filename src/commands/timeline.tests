// The timeline without `--fit`.
import server/scenarios { write_file }
import ../butter { Gaussian, halo }
import ../cocoa { Widths }
import ../main { with_program }
import ./cooling_run {
  cooling_image, cooling_rows, form_ii, form_v, run_cooling, story, tilted_rig, with_cooling_run,
}
import ./rigs { run_timeline, short_rig, timeline_rows, with_background, write_series }
import ./samples { bright_halo, in_holder, partly_set, rings_of }

test "form II sets from the melt, and gives way to form V" with scenarios {
  with_cooling_run(() => {
    rows = cooling_rows()
    expect story(rows) == [
      "0 none ",
      "10 appeared II",
      "10 present II",
      "20 appeared V",
      "20 present II",
      "20 present V",
      "30 disappeared II",
      "30 present V",
    ]

    // The strength doesn't depend on the exposure, which differs 400 times between these.
    expect rows[5].strength is some(long) and long.is_near(30.0, 1.5)
    expect rows[7].strength is some(short) and short.is_near(30.0, 1.5)
    expect rows[5].share is some(share) and share.is_near(0.75, 0.015)
    expect run_cooling().stdout.lines().last()
      == "      30      V      100.0%  ####################  II disappeared"
  })
}

test "times may repeat or have fractions, and a temperature may be negative or blank"
    with scenarios {
  with_program(() => {
    images = [[], rings_of("II"), rings_of("V")].map(rings => partly_set(rings))
    short_rig.write_run(Widths.narrow.csv(["II", "V"]), images)
    rows = "0.tif,0,1,45\n1.tif,7.5,1,-2.5\n2.tif,7.5,1,\n"
    write_file("run/series.csv", "image,time_s,exposure_s,temperature_c\n{rows}")
    expect run_timeline().stdout.lines() == [
      "time (s)    °C  forms   share                        changes",
      "       0    45  -",
      "     7.5  -2.5  II     100.0%  ####################  II appeared",
      "     7.5        V      100.0%  ####################  II disappeared, V appeared",
    ]
  })
}

test "a form with a masked ring is unmeasured only where its other rings are seen" with scenarios {
  with_program(() => {
    images = [rings_of("II"), rings_of("V"), []].map(rings => partly_set(rings))
    short_rig.write_run(Widths.narrow.csv(["II", "V"]), images)

    // This column has V's ring at 3.98 Å.
    mask = List.filled_by(images[0].size, pixel => Int(pixel % short_rig.width == 59))
    short_rig.write_image("mask.tif", mask)
    expect timeline_rows("--mask mask.tif") == [
      "       0      II     100.0%  ####################  II appeared",
      "      10      -                                    II disappeared, V unmeasured",
      "      20      -",
    ]
  })
}

test "the melt has no forms, with a long exposure or a hot pixel on form II's ring" with scenarios {
  with_cooling_run(() => {
    var hot = cooling_image([halo], 5.0)
    var column = 0
    while tilted_rig.q(column) <= 1.482 { column += 1 }
    hot[column] = 1_000_000
    tilted_rig.write_image("run/hot.tif", hot)
    tilted_rig.write_image("run/long.tif", cooling_image([halo], 1e6))
    write_series("hot.tif,0,5\nlong.tif,10,1e6")
    expect story(cooling_rows()) == ["0 unmeasured II", "0 none ", "10 none "]
  })
}

test "a float image, whose every bin is gathered, gives the same timeline" with scenarios {
  with_cooling_run(() => {
    before = run_cooling("--csv")
    pixels = cooling_image(form_ii + form_v, 2000.0).map(count => F32(count))
    tilted_rig.write_float_image("run/2.tif", pixels)
    expect before.exit_code == 0 and run_cooling("--csv") == before
  })
}

test "a float image's own dip below 0 hides a required ring, far from any main one" with scenarios {
  with_cooling_run(() => {
    // The exposure is so long that no float could overflow, so bins are left out at first.
    write_series("dark.tif,0,2000")
    (depth, expected) = each((0.0, "0 present V"), (1e9, "0 none "))
    counts = cooling_image(form_v, 2000.0)
    pixels = List.filled_by(counts.size, pixel => {
      F32(F64(counts[pixel]) - if tilted_rig.q(pixel).is_near(1.8, 0.01) { depth } else { 0.0 })
    })

    tilted_rig.write_float_image("run/dark.tif", pixels)
    expect story(cooling_rows()).last() == expected
  })
}

test "too much background hides a required ring, even far from any main one" with scenarios {
  with_cooling_run(() => {
    glow = Gaussian { q: 1.5, area: 8000.0, width: 10.0 }  // This keeps the image from being dark.
    tilted_rig.write_image("run/3.tif", cooling_image(form_v + [glow], 5.0))
    write_series("3.tif,0,5")
    expect story(cooling_rows()) == ["0 appeared V", "0 present V"]
    tilted_rig.write_image("empty.tif", cooling_image([Gaussian { q: 1.8, area: 2000.0 }], 4000.0))
    expect story(cooling_rows()) == ["0 none "]
  })
}

test "the rim of the dip that the holder's ring leaves isn't form II" with scenarios {
  with_program(() => {
    ring = Gaussian { q: 1.5, area: 300.0 }
    images = [
      in_holder(ring, 0.7, [bright_halo]),
      in_holder(ring, 0.55, [bright_halo]),
      in_holder(ring, 0.6, []),
    ]

    short_rig.write_run(Widths.narrow.csv(["II"]), images)
    short_rig.write_image("empty.tif", in_holder(ring, 1.0, []))
    expect timeline_rows("--csv {with_background}")
      == ["0,,0.tif,none,,,,", "10,,1.tif,none,,,,", "20,,2.tif,none,,,,"]
  })
}

test "what's left of the holder's ring isn't form II" with scenarios {
  with_program(() => {
    ring = Gaussian { q: 1.482, area: 400.0 }
    images = [in_holder(ring, 1.09, [bright_halo])]
    short_rig.write_run(Widths.narrow.csv(["II"]), images)
    short_rig.write_image("empty.tif", in_holder(ring, 1.0, []))
    expect timeline_rows("--csv {with_background}") == ["0,,0.tif,none,,,,"]
  })
}

test "form II is still named beside the holder's ring" with scenarios {
  with_program(() => {
    ring = Gaussian { q: 1.51, area: 64.0 }
    images = [
      in_holder(ring, 0.7, [bright_halo]),
      in_holder(ring, 0.7, [halo, Gaussian { q: 1.482, area: 250.0 }]),
    ]

    short_rig.write_run(Widths.narrow.csv(["II"]), images)
    short_rig.write_image("empty.tif", in_holder(ring, 1.0, []))
    expect run_timeline(with_background).stdout.lines() == [
      "time (s)  °C  forms   share                        changes",
      "       0      -",
      "      10      II     100.0%  ####################  II appeared",
    ]
  })
}

test "form I is hidden while form II covers its main ring, and disappears later" with scenarios {
  with_program(() => {
    images = [rings_of("I"), rings_of("I", 0.4) + rings_of("II", 0.6), rings_of("II")].map(
      rings => partly_set(rings)
    )
    short_rig.write_run(Widths.narrow.csv(["I", "II", "IV"]), images)
    expect run_timeline().stdout.lines() == [
      "time (s)  °C  forms   share                        changes",
      "       0      I      100.0%  ####################  I appeared",
      "      10      II     100.0%  ####################  I hidden, II appeared",
      "      20      II     100.0%  ####################  I disappeared",
    ]

    expect timeline_rows("--csv")[2] == "10,,1.tif,hidden,I,,,"
  })
}

test "form IV is hidden while form I covers its second ring" with scenarios {
  with_program(() => {
    images = [partly_set(rings_of("I", 0.55) + rings_of("IV", 0.45)), partly_set(rings_of("IV"))]
    short_rig.write_run(Widths.narrow.csv(["I", "II", "IV"]), images)
    expect run_timeline().stdout.lines() == [
      "time (s)  °C  forms   share                        changes",
      "       0      I      100.0%  ####################  I appeared, IV hidden",
      "      10      IV     100.0%  ####################  I disappeared, IV appeared",
    ]
  })
}

test "a form isn't hidden if nothing covers its missing rings" with scenarios {
  with_program(() => {
    image = partly_set(rings_of("II") + rings_of("V", 0.5)[..1])
    short_rig.write_run(Widths.narrow.csv(["I", "II", "V"]), [image])
    expect timeline_rows() == ["       0      II     100.0%  ####################  II appeared"]
  })
}

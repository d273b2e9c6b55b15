// Timelines of images that have flagged or stray pixels, or that lost the beam.
import math { tau }
import server/scenarios
import ../butter { Gaussian }
import ../cocoa { Widths }
import ../main { with_program }
import ./cooling_run { cooling_image, cooling_rows, form_v, story, tilted_rig, with_cooling_run }
import ./rigs { long_rig, run_timeline, short_rig, timeline_rows, with_background, write_series }
import ./samples { in_holder, narrow, partly_set, pure, rings_of }

test "a form doesn't disappear in an image whose pixels are all flagged" with scenarios {
  with_cooling_run(() => {
    tilted_rig.write_image("run/dead.tif", List.filled(tilted_rig.width * tilted_rig.height, -1))
    write_series("1.tif,0,5\ndead.tif,10,5\n1.tif,20,5")
    expect story(cooling_rows())[2..]
      == ["10 unmeasured II", "10 unmeasured V", "10 none ", "20 present II"]
  })
}

test "a cosmic ray on one of form V's rings leaves it unmeasured" with scenarios {
  with_program(() => {
    clean = partly_set(rings_of("V", 0.8))
    var struck = clean
    expect short_rig.q(short_rig.width + 59).is_near(tau / 3.98, 0.002)
    struck[short_rig.width + 59] += each(20_000, 100_000)
    short_rig.write_run(Widths.narrow.csv(["V"]), [clean, struck, clean, partly_set([])])
    expect run_timeline().stdout.lines() == [
      "time (s)  °C  forms   share                        changes",
      "       0      V      100.0%  ####################  V appeared",
      "      10      -                                    V unmeasured",
      "      20      V      100.0%  ####################",
      "      30      -                                    V disappeared",
    ]
  })
}

// Sets these columns of the second row, where 62 and 63 are at a q of 1.25.
fn struck(take image: List<Int>, columns: [Int], count: Int) -> List<Int> {
  for column in columns { image[cocoa.axis.bins + column] = count }
  image
}

test "a hot pixel in the background, far from any ring, removes no form" with scenarios {
  with_program(() => {
    empty = struck(long_rig.photograph([cocoa.melt[1]]), [63], 1_000_000_000)
    long_rig.write_image("empty.tif", empty)
    images =
      [[], rings_of("II"), rings_of("V")].map(rings => long_rig.photograph(cocoa.melt + rings))
    references = Widths.narrow.csv(["II", "V"])
    long_rig.write_run(references, images)
    expect timeline_rows(with_background) == [
      "       0      -",
      "      10      II     100.0%  ####################  II appeared",
      "      20      V      100.0%  ####################  II disappeared, V appeared",
    ]
  })
}

test "two hot pixels in neighboring bins, far from any ring, remove no fitted form" with scenarios {
  with_program(() => {
    images = [pure("V"), struck(pure("V"), [62, 63], 100_000_000), pure("V")]
    long_rig.write_run(narrow, images)
    expect timeline_rows("--fit") == [
      "       0      V      100.0%  ####################  V appeared",
      "      10      V      100.0%  ####################",
      "      20      V      100.0%  ####################",
    ]
  })
}

test "an image with no beam, or a tenth of it, changes no form, but a blank does" with scenarios {
  with_program(() => {
    ring = Gaussian { q: 1.5, area: 160.0 }
    v = in_holder(ring, 1.0, rings_of("V"))
    images = [v, in_holder(ring, 0.0, []), in_holder(ring, 0.1, []), v, in_holder(ring, 0.5, [])]
    short_rig.write_run(Widths.narrow.csv(["II", "V"]), images)
    short_rig.write_image("empty.tif", in_holder(ring, 1.0, []))
    expect timeline_rows(with_background) == [
      "       0      V      100.0%  ####################  V appeared",
      "      10      -                                    II unmeasured, V unmeasured",
      "      20      -                                    II unmeasured, V unmeasured",
      "      30      V      100.0%  ####################",
      "      40      -                                    V disappeared",
    ]
  })
}

test "an image with just a quarter of the background's counts isn't dark" with scenarios {
  with_program(() => {
    pixels = short_rig.width * short_rig.height
    short_rig.write_run(
      Widths.narrow.csv(["II"]),
      [24, 25].map(count => List.filled(pixels, count)),
    )
    short_rig.write_image("empty.tif", List.filled(pixels, 100))
    expect timeline_rows("--csv {with_background}")
      == ["0,,0.tif,unmeasured,II,,,", "0,,0.tif,none,,,,", "10,,1.tif,none,,,,"]
  })
}

test "a fitted form doesn't disappear in an image with no counts, but in the melt after it"
    with scenarios {
  with_program(() => {
    references = Widths.narrow.csv(["II", "V"])
    (v, dark) = (pure("V"), long_rig.photograph([]))
    images = [v, dark, dark, v, dark, long_rig.photograph(cocoa.melt), v]
    long_rig.write_run(references, images)
    expect timeline_rows("--fit --bridge 1") == [
      "       0      V      100.0%  ####################  V appeared",
      "      10      -                                    II unmeasured, V unmeasured",
      "      20      -                                    II unmeasured, V unmeasured",
      "      30      V      100.0%  ####################",
      "      40      -                                    II unmeasured, V unmeasured",
      "      50      -                                    V disappeared",
      "      60      V      100.0%  ####################  V appeared",
    ]
  })
}

test "a negative pixel doesn't make an image dark" with scenarios {
  with_cooling_run(() => {
    var pixels = cooling_image(form_v, 5.0).map(count => F32(count))
    pixels[20] = -1e12
    tilted_rig.write_float_image("run/3.tif", pixels)
    write_series("3.tif,0,5")
    expect story(cooling_rows()) == ["0 appeared V", "0 present V"]
  })
}

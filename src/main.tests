// These tests run the real main on a simulated machine.
import csv
import math { tau }
import server/scenarios { CommandResult, run_command, write_file }
import ./butter { Gaussian, halo }
import ./cocoa { References, Widths }
import ./commands/rigs {
  Rig, long_rig, refusal, short_rig, timeline_rows, with_background, write_series,
}
import ./geometry { Axis, Geometry }
import ./tiff_writer

// Runs the scene on a machine that has the program, and no files yet.
pub fn with_program(scene: fn()) { scenarios.run(main, autostart: false, scene) }

// The first pixel is on the beam, and the second is at 45 degrees, with a weight of √8.
const two_pixel_setup = `
  {
    "geometry": {
      "wavelength_angstrom": 1, "distance_mm": 100, "pixel_size_mm": 100,
      "beam_x_pixels": 0.5, "beam_y_pixels": 0.5
    },
    "profile": {"q_min": 0, "q_max": 6, "bins": 3},
    "search": {"ring_width": 6, "halo_width": 12}
  }
  `

fn with_two_pixels(scene: fn()) {
  with_program(() => {
    write_file("setup.json", two_pixel_setup)
    write_file("sample.tif", tiff_writer.write(2, [100, 16]))
    scene()
  })
}

const profile_command = "profile sample.tif --setup setup.json --exposure 2"

test "a profile, worked by hand" with scenarios {
  with_two_pixels(() => {
    expect run_command(profile_command).stdout.lines() == [
      "q,two_theta_degrees,pixels,intensity,noise",
      "1,9.128558,1,50,5",
      "3,27.623478,0,,",
      "5,46.892345,1,22.627417,5.656854",
    ]
  })
}

test "a mask and a background are applied" with scenarios {
  with_two_pixels(() => {
    write_file("mask.tif", tiff_writer.write(2, [0, 1]))
    write_file("empty.tif", tiff_writer.write(2, [176, 0]))
    options = "--mask mask.tif --background empty.tif --background-exposure 4"
    expect run_command("{profile_command} {options}").stdout.lines()[1..]
      == ["1,9.128558,1,6,6", "3,27.623478,0,,", "5,46.892345,0,,"]
  })
}

test "a bad image is refused by name" with scenarios {
  with_two_pixels(() => {
    command = "{profile_command} --mask mask.tif"
    expect run_command(command) == refusal("mask.tif: no such file or folder")
    write_file("mask.tif", "not an image")
    expect run_command(command) == refusal("mask.tif: isn't a TIFF image")
    write_file("mask.tif", tiff_writer.write(1, [0, 0]))
    expect run_command(command)
      == refusal("mask.tif: is 1 by 2 pixels, but the first image is 2 by 1")
  })
}

test "a bad setup is refused, with the field that's wrong" with scenarios {
  (right, wrong, field) = each(
    (`"distance_mm": 100`, `"distance_mm": 0`, "distance_mm"),
    (`"distance_mm": 100`, `"distance_mm": 100, "tilt": 3`, "tilt"),
    (`"distance_mm": 100`, `"distance_mm": 100, "tilt_degrees": 90`, "tilt_degrees"),
    (`"q_min": 0`, `"q_min": 6`, "q_min"),
    (`"bins": 3`, `"bins": 65536`, "bins"),
    (`"bins": 3`, `"bins": 2`, "ring_width"),
    (`"halo_width": 12`, `"halo_width": 11`, "halo_width"),
  )

  with_two_pixels(() => {
    write_file("setup.json", two_pixel_setup.replace(right, wrong))
    result = run_command(profile_command)
    expect result.exit_code == 1 and result.stdout == ""
    expect result.stderr.starts_with("cocoa-rings: setup.json: ") and result.stderr.contains(field)
  })
}

test "a background needs its exposure" with scenarios {
  with_two_pixels(() => {
    result = run_command("{profile_command} --background sample.tif")
    expect result.exit_code == 2 and result.stderr.contains("go together")
  })
}

// A narrow, tilted detector that crosses all the rings.
const tilted_rig = Rig {
  setup: Setup {
    geometry: Geometry {
      wavelength_angstrom: 1.0,
      distance_mm: 200.0,
      pixel_size_mm: 0.1,
      beam_x_pixels: -330.0,
      beam_y_pixels: -60.0,
      tilt_degrees: 15.0,
      tilt_direction_degrees: 30.0,
    },
    profile: Axis { ..butter.axis, bins: 300 },
    search: butter.search,
  },
  width: 400,
}

// Spacings of 4.24, 4.58 and 3.98 Å.
const form_ii: List<Gaussian> = [Gaussian { q: 1.482, area: 10.0 }]
const form_v: List<Gaussian> = [Gaussian { q: 1.372, area: 30.0 }, Gaussian { q: 1.579, area: 9.0 }]

// The sample holder has a ring of its own, just where form II's is.
const holder: List<Gaussian> = [Gaussian { q: 1.482, area: 8.0 }]

fn cooling_image(sample: [Gaussian], seconds: F64) -> List<Int> {
  tilted_rig.photograph(holder + sample, seconds, level: 50.0)
}

fn with_cooling_run(scene: fn()) {
  with_program(() => {
    tilted_rig.write_run("form,d_angstrom,role\nII,4.24,main\nV,4.58,main\nV,3.98,required\n", [
      cooling_image([halo], 5.0),
      cooling_image([halo] + form_ii, 5.0),
      cooling_image(form_ii + form_v, 2000.0),
      cooling_image(form_v, 5.0),
    ])

    write_series("0.tif,0,5\n1.tif,10,5\n2.tif,20,2000\n3.tif,30,5")
    tilted_rig.write_image("empty.tif", cooling_image([], 4000.0))
    scene()
  })
}

fn run_cooling(options: Str = "") -> CommandResult {
  rigs.run_timeline("--background empty.tif --background-exposure 4000 {options}")
}

data Row is csv.Csv { time_s: Int, status: Text, forms: Text, share: F64?, strength: F64? }

fn cooling_rows() -> List<Row> { csv.decode<Row>(run_cooling("--csv").stdout, ',') }

fn story(rows: [Row]) -> List<Text> { rows.map(row => "{row.time_s} {row.status} {row.forms}") }

test "form II sets from the melt, and gives way to form V" with scenarios {
  with_cooling_run(() => {
    rows = cooling_rows()
    expect story(rows) == [
      "0 none ",
      "10 appeared II",
      "10 present II",
      "20 appeared V",
      "20 present II",
      "20 present V",
      "30 disappeared II",
      "30 present V",
    ]

    // The strength doesn't depend on the exposure, which differs 400 times between these.
    expect rows[5].strength is some(long) and long.is_near(30.0, 1.5)
    expect rows[7].strength is some(short) and short.is_near(30.0, 1.5)
    expect rows[5].share is some(share) and share.is_near(0.75, 0.015)
    expect run_cooling().stdout.lines().last()
      == "      30      V      100.0%  ####################  II disappeared"
  })
}

test "the melt has no forms, with a long exposure or a hot pixel on form II's ring" with scenarios {
  with_cooling_run(() => {
    var hot = cooling_image([halo], 5.0)
    var column = 0
    while tilted_rig.q(column) <= 1.482 { column += 1 }
    hot[column] = 1_000_000
    tilted_rig.write_image("run/hot.tif", hot)
    tilted_rig.write_image("run/long.tif", cooling_image([halo], 1e6))
    write_series("hot.tif,0,5\nlong.tif,10,1e6")
    expect story(cooling_rows()) == ["0 unmeasured II", "0 none ", "10 none "]
  })
}

test "a form doesn't disappear in an image whose pixels are all flagged" with scenarios {
  with_cooling_run(() => {
    tilted_rig.write_image("run/dead.tif", List.filled(tilted_rig.width * tilted_rig.height, -1))
    write_series("1.tif,0,5\ndead.tif,10,5\n1.tif,20,5")
    expect story(cooling_rows())[2..]
      == ["10 unmeasured II", "10 unmeasured V", "10 none ", "20 present II"]
  })
}

test "one bad image is named, and no part of the timeline is printed" with scenarios {
  with_cooling_run(() => {
    write_file("run/3.tif", tiff_writer.write(tilted_rig.width, cooling_image([], 1.0))[..5000])
    expect run_cooling() == refusal("run/3.tif: is cut short")
    tilted_rig.write_image("run/3.tif", List.filled(tilted_rig.width, 0))
    expect run_cooling()
      == refusal("run/3.tif: is 400 by 1 pixels, but the first image is 400 by 4")
    write_series("0.tif,0,5\n../empty.tif,1,5")
    expect run_cooling() == refusal("../empty.tif: isn't a file inside the series' folder")
    write_series("")
    expect run_cooling() == refusal("run/series.csv: has no rows")
  })
}

test "a damaged mask or background is named, and no timeline is printed" with scenarios {
  name = each("mask.tif", "empty.tif")
  with_cooling_run(() => {
    zeros = List.filled(tilted_rig.width * tilted_rig.height, 0)
    tilted_rig.write_image("mask.tif", zeros)
    expect run_cooling("--mask mask.tif").exit_code == 0
    write_file(name, tiff_writer.write(tilted_rig.width, zeros)[..5000])
    expect run_cooling("--mask mask.tif") == refusal("{name}: is cut short")
    write_file(name, tiff_writer.write(tilted_rig.height, zeros))
    expect run_cooling("--mask mask.tif")
      == refusal("{name}: is 4 by 400 pixels, but the first image is 400 by 4")
  })
}

test "an overflow far from any ring is refused" with scenarios {
  with_cooling_run(() => {
    var pixels = List.filled(tilted_rig.width * tilted_rig.height, F32(0))
    expect 1.0 < tilted_rig.q(20) < 1.1
    pixels[20] = F32.max_value()
    tilted_rig.write_float_image("run/bright.tif", pixels)
    write_series("0.tif,0,5\nbright.tif,1,0.5\n1.tif,2,5")
    expect run_cooling() == refusal("run/bright.tif: has a pixel that's too bright to correct")
  })
}

test "a variance that overflows is refused where only the mean is needed" with scenarios {
  with_program(() => {
    placement = Geometry {
      wavelength_angstrom: 1.033,
      distance_mm: 150.0,
      pixel_size_mm: 0.172,
      beam_x_pixels: 10.3,
      beam_y_pixels: 5.8,
      tilt_degrees: 8.0,
      tilt_direction_degrees: 60.0,
    }

    // Every bin is under the ring's floor, so none is left out.
    axis = Axis { q_min: 1.3, q_max: 1.7, bins: 200 }
    setup = Setup { geometry: placement, profile: axis, search: butter.search }
    rig = Rig { setup, width: 300, height: 300 }
    rig.write_run("form,d_angstrom,role\nII,4.24,main\n", [])
    write_series("hot.tif,0,0.001")
    var pixels = List.filled(rig.width * rig.height, F32(5))
    pixels[220] = 1e34
    rig.write_float_image("run/hot.tif", pixels)

    refused = refusal("run/hot.tif: has a pixel that's too bright to correct")
    expect run_command("profile run/hot.tif --setup setup.json --exposure 0.001") == refused
    expect rigs.run_timeline() == refused
  })
}

test "a float image, whose every bin is gathered, gives the same timeline" with scenarios {
  with_cooling_run(() => {
    before = run_cooling("--csv")
    pixels = cooling_image(form_ii + form_v, 2000.0).map(count => F32(count))
    tilted_rig.write_float_image("run/2.tif", pixels)
    expect before.exit_code == 0 and run_cooling("--csv") == before
  })
}

test "a float image's own dip below 0 hides a required ring, far from any main one" with scenarios {
  with_cooling_run(() => {
    // The exposure is so long that no float could overflow, so bins are left out at first.
    write_series("dark.tif,0,2000")
    (depth, expected) = each((0.0, "0 present V"), (1e9, "0 none "))
    counts = cooling_image(form_v, 2000.0)
    pixels = List.filled_by(counts.size, pixel => {
      F32(F64(counts[pixel]) - if tilted_rig.q(pixel).is_near(1.8, 0.01) { depth } else { 0.0 })
    })

    tilted_rig.write_float_image("run/dark.tif", pixels)
    expect story(cooling_rows()).last() == expected
  })
}

test "too much background hides a required ring, even far from any main one" with scenarios {
  with_cooling_run(() => {
    glow = Gaussian { q: 1.5, area: 8000.0, width: 10.0 }  // This keeps the image from being dark.
    tilted_rig.write_image("run/3.tif", cooling_image(form_v + [glow], 5.0))
    write_series("3.tif,0,5")
    expect story(cooling_rows()) == ["0 appeared V", "0 present V"]
    tilted_rig.write_image("empty.tif", cooling_image([Gaussian { q: 1.8, area: 2000.0 }], 4000.0))
    expect story(cooling_rows()) == ["0 none "]
  })
}

const bright_halo = Gaussian { ..halo, area: 1000.0 }

// What a sample adds to the part of the holder's scattering that it lets through.
fn in_holder(ring: Gaussian, transmission: F64, sample: List<Gaussian>) -> List<Int> {
  short_rig.photograph(
    sample + [Gaussian { ..ring, area: ring.area * transmission }],
    level: 16_000.0 * transmission,
  )
}

test "the rim of the dip that the holder's ring leaves isn't form II" with scenarios {
  with_program(() => {
    ring = Gaussian { q: 1.5, area: 300.0 }
    images = [
      in_holder(ring, 0.7, [bright_halo]),
      in_holder(ring, 0.55, [bright_halo]),
      in_holder(ring, 0.6, []),
    ]

    short_rig.write_run(Widths.narrow.csv(["II"]), images)
    short_rig.write_image("empty.tif", in_holder(ring, 1.0, []))
    expect timeline_rows("--csv {with_background}")
      == ["0,,0.tif,none,,,,", "10,,1.tif,none,,,,", "20,,2.tif,none,,,,"]
  })
}

test "what's left of the holder's ring isn't form II" with scenarios {
  with_program(() => {
    ring = Gaussian { q: 1.482, area: 400.0 }
    images = [in_holder(ring, 1.09, [bright_halo])]
    short_rig.write_run(Widths.narrow.csv(["II"]), images)
    short_rig.write_image("empty.tif", in_holder(ring, 1.0, []))
    expect timeline_rows("--csv {with_background}") == ["0,,0.tif,none,,,,"]
  })
}

test "form II is still named beside the holder's ring" with scenarios {
  with_program(() => {
    ring = Gaussian { q: 1.51, area: 64.0 }
    images = [
      in_holder(ring, 0.7, [bright_halo]),
      in_holder(ring, 0.7, [halo, Gaussian { q: 1.482, area: 250.0 }]),
    ]

    short_rig.write_run(Widths.narrow.csv(["II"]), images)
    short_rig.write_image("empty.tif", in_holder(ring, 1.0, []))
    expect rigs.run_timeline(with_background).stdout.lines() == [
      "time (s)  °C  forms   share                        changes",
      "       0      -",
      "      10      II     100.0%  ####################  II appeared",
    ]
  })
}

// The narrow rings of a sample that has this share of the form.
fn rings_of(name: Str, share: F64 = 1.0) -> List<Gaussian> {
  Widths.narrow.references().crystals(name, 250.0 * share)
}

fn partly_set(rings: List<Gaussian>) -> List<Int> {
  short_rig.photograph(rings + [Gaussian { ..halo, area: 300.0 }], level: 8400.0)
}

test "form I is hidden while form II covers its main ring, and disappears later" with scenarios {
  with_program(() => {
    images = [rings_of("I"), rings_of("I", 0.4) + rings_of("II", 0.6), rings_of("II")].map(
      rings => partly_set(rings)
    )
    short_rig.write_run(Widths.narrow.csv(["I", "II", "IV"]), images)
    expect rigs.run_timeline().stdout.lines() == [
      "time (s)  °C  forms   share                        changes",
      "       0      I      100.0%  ####################  I appeared",
      "      10      II     100.0%  ####################  I hidden, II appeared",
      "      20      II     100.0%  ####################  I disappeared",
    ]

    expect timeline_rows("--csv")[2] == "10,,1.tif,hidden,I,,,"
  })
}

test "form IV is hidden while form I covers its second ring" with scenarios {
  with_program(() => {
    images = [partly_set(rings_of("I", 0.55) + rings_of("IV", 0.45)), partly_set(rings_of("IV"))]
    short_rig.write_run(Widths.narrow.csv(["I", "II", "IV"]), images)
    expect rigs.run_timeline().stdout.lines() == [
      "time (s)  °C  forms   share                        changes",
      "       0      I      100.0%  ####################  I appeared, IV hidden",
      "      10      IV     100.0%  ####################  I disappeared, IV appeared",
    ]
  })
}

test "a form isn't hidden if nothing covers its missing rings" with scenarios {
  with_program(() => {
    image = partly_set(rings_of("II") + rings_of("V", 0.5)[..1])
    short_rig.write_run(Widths.narrow.csv(["I", "II", "V"]), [image])
    expect timeline_rows() == ["       0      II     100.0%  ####################  II appeared"]
  })
}

test "a cosmic ray on one of form V's rings leaves it unmeasured" with scenarios {
  with_program(() => {
    clean = partly_set(rings_of("V", 0.8))
    var struck = clean
    expect short_rig.q(short_rig.width + 59).is_near(tau / 3.98, 0.002)
    struck[short_rig.width + 59] += each(20_000, 100_000)
    short_rig.write_run(Widths.narrow.csv(["V"]), [clean, struck, clean, partly_set([])])
    expect rigs.run_timeline().stdout.lines() == [
      "time (s)  °C  forms   share                        changes",
      "       0      V      100.0%  ####################  V appeared",
      "      10      -                                    V unmeasured",
      "      20      V      100.0%  ####################",
      "      30      -                                    V disappeared",
    ]
  })
}

const narrow = Widths.narrow.csv()
const unequal = Widths.unequal.csv()

// An image of the melt, with each of these patterns at its strength.
fn image_of(references: Str, strengths: [(Str, F64)]) -> List<Int> {
  known = References.of(references)
  crystals = strengths.flat_map(((name, strength)) => known.crystals(name, strength))
  long_rig.photograph(cocoa.melt + crystals)
}

fn pure(name: Str) -> List<Int> { image_of(unequal, [(name, 300.0)]) }

test "a fit follows each form in turn, and pure III isn't II" with scenarios {
  with_program(() => {
    melted = long_rig.photograph(cocoa.melt)
    images = [melted, pure("II"), pure("III"), pure("IV"), pure("V"), melted]
    long_rig.write_run(unequal, images)
    expect rigs.run_timeline("--fit").stdout.lines() == [
      "time (s)  °C  forms   share                        changes",
      "       0      -",
      "      10      II     100.0%  ####################  II appeared",
      "      20      III    100.0%  ####################  II disappeared, III appeared",
      "      30      IV     100.0%  ####################  III disappeared, IV appeared",
      "      40      V      100.0%  ####################  IV disappeared, V appeared",
      "      50      -                                    V disappeared",
    ]
  })
}

test "a fit tells V from VI when their rings are wide" with scenarios {
  with_program(() => {
    wide = Widths.wide.csv()
    images = [image_of(wide, [("V", 800.0)]), image_of(wide, [("VI", 800.0)])]
    long_rig.write_run(wide, images)
    expect timeline_rows("--fit") == [
      "       0      V      100.0%  ####################  V appeared",
      "      10      VI     100.0%  ####################  V disappeared, VI appeared",
    ]
  })
}

// The references with a twin of form V, whose areas are on another scale.
fn with_twin() -> Text {
  var references = unequal
  for row in Widths.unequal.csv(["V"]).lines()[1..] {
    [_, spacing, role, area, width] = row.split(',').list() else panic("a row has five cells")
    references.add("twin,{spacing},{role},{area}0,{width}\n")
  }

  references
}

test "a fit reports two forms with the same pattern together" with scenarios {
  with_program(() => {
    long_rig.write_run(with_twin(), [pure("V"), pure("IV")])
    expect rigs.run_timeline("--fit").stdout.lines() == [
      "time (s)  °C  forms    share                        changes",
      "       0      V/twin  100.0%  ####################  V appeared, twin appeared",
      "      10      IV      100.0%  ####################  IV appeared, V disappeared, twin disappeared",
    ]
  })
}

test "only a fit refuses a ring with no area" with scenarios {
  with_program(() => {
    references = unequal.replace("V,3.67,optional,5,", "V,3.67,optional,,")
    long_rig.write_run(references, [pure("V")])
    expect rigs.run_timeline("--fit")
      == refusal("rings.csv: area: is empty, but must be a number, on line 15")
    expect rigs.run_timeline().exit_code == 0
  })
}

test "with V ignored, bloom shows once there's some VI" with scenarios {
  with_program(() => {
    a_tenth_off = unequal
      .replace("V,3.98,required,10,", "V,3.98,required,9,0.022")
      .replace("V,3.75,required,7,", "V,3.75,required,6.3,")
      .replace("V,3.67,optional,5,", "V,3.67,optional,5.5,0.022")
    images = [
      pure("V"),
      image_of(a_tenth_off, [("V", 350.0)]),
      image_of(unequal, [("V", 280.0), ("VI", 120.0)]),
      image_of(unequal, [("V", 120.0), ("VI", 280.0)]),
    ]

    long_rig.write_run(unequal, images)
    expect timeline_rows("--fit --ignore V") == [
      "       0      -",
      "      10      -",
      "      20      VI     100.0%  ####################  VI appeared",
      "      30      VI     100.0%  ####################",
    ]
  })
}

const with_sugar = Widths.unequal.csv(cocoa.forms_and_sugar)

test "sugar that's ignored isn't form II, and doesn't hide it" with scenarios {
  with_program(() => {
    images = [
      image_of(with_sugar, [("sugar", 300.0)]),
      image_of(with_sugar, [("sugar", 300.0), ("II", 200.0)]),
      image_of(with_sugar, [("sugar", 300.0), ("V", 200.0)]),
    ]

    long_rig.write_run(with_sugar, images)
    expect timeline_rows("--fit --ignore sugar") == [
      "       0      -",
      "      10      II     100.0%  ####################  II appeared",
      "      20      V      100.0%  ####################  II disappeared, V appeared",
    ]

    long_rig.write_run(with_sugar, images[1..])
    expect timeline_rows("--fit --ignore sugar --ignore II --csv")[..2]
      == ["0,,0.tif,none,,,,", "10,,1.tif,appeared,V,,,"]
  })
}

test "a form that can't be told from an ignored pattern is hidden" with scenarios {
  with_program(() => {
    long_rig.write_run(with_twin(), [pure("V")])
    result = rigs.run_timeline("--fit --ignore twin --csv")
    expect result.stdout.lines()[1..] == ["0,,0.tif,hidden,V,,,", "0,,0.tif,none,,,,"]
  })
}

test "--ignore needs --fit, and a name that's in the references" with scenarios {
  with_program(() => {
    long_rig.write_run(with_sugar, [pure("V")])
    expect rigs.run_timeline("--fit --ignore sugar --ignore suger")
      == refusal("rings.csv: has no form named suger, which was given to --ignore")
    result = rigs.run_timeline("--ignore sugar")
    expect result.exit_code == 2 and result.stderr.contains("--ignore needs --fit")
  })
}

test "a fit explains the holder's ring, but not an unlisted one" with scenarios {
  with_program(() => {
    empty = [Gaussian { q: 1.5, area: 60.0 }, cocoa.melt[1]]
    images = [(0.6, 0.0), (1.1, 0.0), (1.0, 120.0)].map(((transmission, unlisted)) => {
      seen = empty.map(part => Gaussian { ..part, area: transmission * part.area })
      long_rig.photograph(seen + [bright_halo, Gaussian { q: 1.85, area: unlisted }])
    })

    long_rig.write_image("empty.tif", long_rig.photograph(empty))
    long_rig.write_run(unequal, images)
    expect timeline_rows("--fit --csv {with_background}") == [
      "0,,0.tif,none,,,,",
      "10,,1.tif,none,,,,",
      "20,,2.tif,unexplained,,,,",
      "20,,2.tif,none,,,,",
    ]
  })
}

// Where each pattern's rings really are, in the order of the references.
table true_spacings(name: Str) -> List<F64> {
  "I"   => [4.19, 3.695]
  "II"  => [4.243]
  "III" => [4.246, 3.864]
  "IV"  => [4.346, 4.154, 3.967, 3.805]
  "V"   => [4.584, 3.976, 3.866, 3.746, 3.674, 5.396]
  "VI"  => [4.586, 3.864, 3.696, 4.04, 5.43]
  else  => [4.714, 4.516, 4.354, 4.256, 4.034, 3.946, 3.784, 3.586, 3.534]  // Sugar.
}

// The melt and these patterns, whose references only have their spacings to two decimals.
fn with_true_spacings(references: Str, names: [Str], shift: F64 = 0.0) -> List<Gaussian> {
  var parts = cocoa.melt
  for pattern in cocoa.parse(references).filter(known => names.has(known.name)) {
    for index, ring in cocoa.crystals(pattern, 340.0) {
      parts.push(Gaussian { ..ring, q: tau / true_spacings(pattern.name)[index] + shift })
    }
  }

  parts
}

// The timeline's rows, for an image of each list of patterns.
fn rounded_rows(
  references: Str,
  samples: [List<Str>],
  options: Str = "--fit",
  shift: F64 = 0.0,
) -> List<Text> {
  images = samples.map(names => long_rig.photograph(with_true_spacings(references, names, shift)))
  long_rig.write_run(references, images)
  timeline_rows(options)
}

test "rounded spacings don't show bloom in pure V, or make III into II" with scenarios {
  with_program(() => {
    expect rounded_rows(narrow, [["V"], ["VI"]]) == [
      "       0      V      100.0%  ####################  V appeared",
      "      10      VI     100.0%  ####################  V disappeared, VI appeared",
    ]

    expect rounded_rows(narrow, [["III"], ["II"]]) == [
      "       0      III    100.0%  ####################  III appeared",
      "      10      II     100.0%  ####################  II appeared, III disappeared",
    ]
  })
}

test "with rounded spacings and unequal widths, a fit follows each form in turn" with scenarios {
  with_program(() => {
    expect rounded_rows(unequal, [[], ["I"], ["II"], ["III"], ["IV"], ["V"], []]) == [
      "       0      -",
      "      10      I      100.0%  ####################  I appeared",
      "      20      II     100.0%  ####################  I disappeared, II appeared",
      "      30      III    100.0%  ####################  II disappeared, III appeared",
      "      40      IV     100.0%  ####################  III disappeared, IV appeared",
      "      50      V      100.0%  ####################  IV disappeared, V appeared",
      "      60      -                                    V disappeared",
    ]
  })
}

test "spacings may be rounded on top of a common shift" with scenarios {
  with_program(() => {
    expect rounded_rows(narrow, [["IV"], ["V"]], shift: 0.006) == [
      "       0      IV     100.0%  ####################  IV appeared",
      "      10      V      100.0%  ####################  IV disappeared, V appeared",
    ]
  })
}

test "an ignored pattern with rounded spacings shows no form" with scenarios {
  with_program(() => {
    expect rounded_rows(
      Widths.narrow.csv(cocoa.forms_and_sugar),
      [["sugar"], ["sugar", "V"]],
      "--fit --ignore sugar",
    ) == ["       0      -", "      10      V      100.0%  ####################  V appeared"]

    expect rounded_rows(narrow, [["V"], ["VI"]], "--fit --ignore V")
      == ["       0      -", "      10      VI     100.0%  ####################  VI appeared"]
  })
}

test "rounded spacings aren't unexplained, but an unlisted ring beside them is" with scenarios {
  with_program(() => {
    v = with_true_spacings(narrow, ["V"])
    images = [long_rig.photograph(v), long_rig.photograph(v + [Gaussian { q: 1.85, area: 300.0 }])]
    long_rig.write_run(narrow, images)
    expect timeline_rows("--fit") == [
      "       0      V      100.0%  ####################  V appeared",
      "      10      V      100.0%  ####################  unexplained rings",
    ]
  })
}

// Writes a run with an image of each form that's listed.
fn write_forms(samples: Str) {
  images = samples.words().map(name => partly_set(if name == "melt" { [] } else { rings_of(name) }))
  short_rig.write_run(Widths.narrow.csv(["II", "III", "V"]), images)
}

test "a gap is bridged if it's no longer than --bridge" with scenarios {
  with_program(() => {
    write_forms("melt V melt V melt melt V V")
    expect timeline_rows("--bridge 2") == [
      "       0      -",
      "      10      V      100.0%  ####################  V appeared",
      "      20      -",
      "      30      V      100.0%  ####################",
      "      40      -",
      "      50      -",
      "      60      V      100.0%  ####################",
      "      70      V      100.0%  ####################",
    ]

    expect timeline_rows("--bridge 1") == [
      "       0      -",
      "      10      V      100.0%  ####################  V appeared",
      "      20      -",
      "      30      V      100.0%  ####################",
      "      40      -                                    V disappeared",
      "      50      -",
      "      60      V      100.0%  ####################  V appeared",
      "      70      V      100.0%  ####################",
    ]
  })
}

test "a gap is counted in images, and one at the end is never bridged" with scenarios {
  with_program(() => {
    write_forms("V melt")
    write_series("0.tif,0,1\n1.tif,3600,1\n0.tif,86400,1\n1.tif,86401,1\n1.tif,86402,1")
    expect timeline_rows("--bridge {each("1", "100", "9".repeat(30))}") == [
      "       0      V      100.0%  ####################  V appeared",
      "    3600      -",
      "   86400      V      100.0%  ####################",
      "   86401      -                                    V disappeared",
      "   86402      -",
    ]
  })
}

test "each form is bridged by itself, and one in a group counts as named" with scenarios {
  with_program(() => {
    write_forms("II V II II V V")
    expect timeline_rows("--bridge 1") == [
      "       0      II     100.0%  ####################  II appeared",
      "      10      V      100.0%  ####################  V appeared",
      "      20      II     100.0%  ####################  V disappeared",
      "      30      II     100.0%  ####################",
      "      40      V      100.0%  ####################  II disappeared, V appeared",
      "      50      V      100.0%  ####################",
    ]

    write_forms("III II III melt melt II")
    expect timeline_rows("--bridge 1") == [
      "       0      II/III  100.0%  ####################  II appeared, III appeared",
      "      10      II      100.0%  ####################",
      "      20      II/III  100.0%  ####################",
      "      30      -                                     II disappeared, III disappeared",
      "      40      -",
      "      50      II      100.0%  ####################  II appeared",
    ]
  })
}

test "bridging takes only the gap's two changes out of the CSV" with scenarios {
  with_program(() => {
    write_forms("V II melt V")
    whole = timeline_rows("--csv")
    dropped: List<Text> = ["10,,1.tif,disappeared,V,,,", "30,,3.tif,appeared,V,,,"]
    expect dropped.all(row => whole.has(row))
    expect timeline_rows("--csv --bridge 2") == whole.filter(row => not dropped.has(row))
  })
}

test "a fit is bridged too, and still says what's unexplained in a gap" with scenarios {
  with_program(() => {
    other = long_rig.photograph(cocoa.melt + [Gaussian { q: 1.85, area: 300.0 }])
    (v, vi) = (image_of(narrow, [("V", 300.0)]), image_of(narrow, [("VI", 300.0)]))
    images = [v, other, v, vi, long_rig.photograph(cocoa.melt), vi]
    long_rig.write_run(narrow, images)
    expect timeline_rows("--fit --bridge 1") == [
      "       0      V      100.0%  ####################  V appeared",
      "      10      -                                    unexplained rings",
      "      20      V      100.0%  ####################",
      "      30      VI     100.0%  ####################  V disappeared, VI appeared",
      "      40      -",
      "      50      VI     100.0%  ####################",
    ]
  })
}

test "--bridge needs a whole number, 1 or more" with scenarios {
  with_program(() => {
    long_rig.write_run(narrow, [pure("V")])
    result = rigs.run_timeline("--bridge {each("0", "1.5", "-1", "two", "")}")
    expect result.exit_code == 2 and result.stdout == "" and result.stderr.contains("--bridge")
  })
}

// Sets these columns of the second row, where 62 and 63 are at a q of 1.25.
fn struck(take image: List<Int>, columns: [Int], count: Int) -> List<Int> {
  for column in columns { image[cocoa.axis.bins + column] = count }
  image
}

test "a hot pixel in the background, far from any ring, removes no form" with scenarios {
  with_program(() => {
    empty = struck(long_rig.photograph([cocoa.melt[1]]), [63], 1_000_000_000)
    long_rig.write_image("empty.tif", empty)
    images =
      [[], rings_of("II"), rings_of("V")].map(rings => long_rig.photograph(cocoa.melt + rings))
    references = Widths.narrow.csv(["II", "V"])
    long_rig.write_run(references, images)
    expect timeline_rows(with_background) == [
      "       0      -",
      "      10      II     100.0%  ####################  II appeared",
      "      20      V      100.0%  ####################  II disappeared, V appeared",
    ]
  })
}

test "two hot pixels in neighboring bins, far from any ring, remove no fitted form" with scenarios {
  with_program(() => {
    images = [pure("V"), struck(pure("V"), [62, 63], 100_000_000), pure("V")]
    long_rig.write_run(narrow, images)
    expect timeline_rows("--fit") == [
      "       0      V      100.0%  ####################  V appeared",
      "      10      V      100.0%  ####################",
      "      20      V      100.0%  ####################",
    ]
  })
}

test "an image with no beam, or a tenth of it, changes no form, but a blank does" with scenarios {
  with_program(() => {
    ring = Gaussian { q: 1.5, area: 160.0 }
    v = in_holder(ring, 1.0, rings_of("V"))
    images = [v, in_holder(ring, 0.0, []), in_holder(ring, 0.1, []), v, in_holder(ring, 0.5, [])]
    short_rig.write_run(Widths.narrow.csv(["II", "V"]), images)
    short_rig.write_image("empty.tif", in_holder(ring, 1.0, []))
    expect timeline_rows(with_background) == [
      "       0      V      100.0%  ####################  V appeared",
      "      10      -                                    II unmeasured, V unmeasured",
      "      20      -                                    II unmeasured, V unmeasured",
      "      30      V      100.0%  ####################",
      "      40      -                                    V disappeared",
    ]
  })
}

test "a fitted form doesn't disappear in an image with no counts, but in the melt after it"
    with scenarios {
  with_program(() => {
    references = Widths.narrow.csv(["II", "V"])
    (v, dark) = (pure("V"), long_rig.photograph([]))
    images = [v, dark, dark, v, dark, long_rig.photograph(cocoa.melt), v]
    long_rig.write_run(references, images)
    expect timeline_rows("--fit --bridge 1") == [
      "       0      V      100.0%  ####################  V appeared",
      "      10      -                                    II unmeasured, V unmeasured",
      "      20      -                                    II unmeasured, V unmeasured",
      "      30      V      100.0%  ####################",
      "      40      -                                    II unmeasured, V unmeasured",
      "      50      -                                    V disappeared",
      "      60      V      100.0%  ####################  V appeared",
    ]
  })
}

test "a negative pixel doesn't make an image dark, and the profile of a dark one is as ever"
    with scenarios {
  with_cooling_run(() => {
    var pixels = cooling_image(form_v, 5.0).map(count => F32(count))
    pixels[20] = -1e12
    tilted_rig.write_float_image("run/3.tif", pixels)
    write_series("3.tif,0,5")
    expect story(cooling_rows()) == ["0 appeared V", "0 present V"]

    write_file("setup.json", two_pixel_setup)
    write_file("sample.tif", tiff_writer.write(2, [0, 0]))
    expect run_command(profile_command).stdout.lines()[1] == "1,9.128558,1,0,0"
  })
}

// Each ring is given as its spacing, its area on the references' scale, and its width.
fn bright_rings(rings: [(F64, F64, F64)]) -> List<Gaussian> {
  rings.map(((spacing, area, width)) => Gaussian { q: tau / spacing, area: 500.0 * area, width })
}

// It has enough counts to show errors of a few percent in the references.
fn bright_image(rings: List<Gaussian>) -> List<Int> {
  long_rig.photograph(rings + cocoa.melt + [Gaussian { ..halo, area: 1e4 }])
}

test "pure V in chocolate shows no bloom, though its errors and sugar's add up to some"
    with scenarios {
  with_program(() => {
    sugar = [
      (4.71, 32.7),
      (4.52, 24.0),
      (4.35, 5.45),
      (4.26, 7.63),
      (4.03, 6.0),
      (3.95, 4.0),
      (3.78, 5.46),
      (3.586, 32.7),
      (3.53, 13.08),
    ].map(((spacing, area)) => (spacing, area, 0.02))
    v = [
      (4.58, 30.0, 0.02),
      (3.98, 9.1, 0.02),
      (3.87, 7.0, 0.02),
      (3.75, 6.37, 0.02),
      (3.674, 5.45, 0.0218),
      (5.4, 3.64, 0.02),
    ]

    vi = Widths.narrow.references().crystals("VI", 15_000.0)
    images = [bright_rings(v), vi].map(rings => bright_image(bright_rings(sugar) + rings))
    long_rig.write_run(Widths.narrow.csv(cocoa.forms_and_sugar), images)
    expect timeline_rows("--fit --ignore sugar") == [
      "       0      V      100.0%  ####################  V appeared",
      "      10      VI     100.0%  ####################  V disappeared, VI appeared",
    ]
  })
}

test "pure V with wide rings shows no bloom, though its errors add up to some" with scenarios {
  with_program(() => {
    v = bright_rings([
      (4.58, 27.3, 0.05),
      (3.98, 9.1, 0.05),
      (3.866, 7.0, 0.0455),
      (3.746, 7.0, 0.05),
      (3.67, 5.45, 0.05),
      (5.404, 4.0, 0.0545),
    ])

    long_rig.write_run(Widths.wide.csv(), [bright_image(v)])
    expect timeline_rows("--fit")
      == ["       0      V      100.0%  ####################  V appeared"]
  })
}

// The timeline's rows, for an image of each form with these spacings. A bin is 0.001 wide.
fn sharp_rows(ring_width: Positive, samples: [(Str, List<F64>)]) -> List<Text> {
  axis = Axis { q_min: 1.13, q_max: 1.75, bins: 620 }
  rig = rigs.one_bin_per_column(axis, 6283.0, -1130.0, ring_width)
  images = samples.map(((form, spacings)) => {
    var rings = Widths.narrow.references().crystals(form, 50.0)
    for index, edit ring in rings { (ring.q, ring.width) = (tau / spacings[index], ring_width) }
    rig.photograph(
      rings + [Gaussian { ..halo, area: 200.0 }, Gaussian { ..cocoa.melt[1], area: 5e4 }]
    )
  })

  rig.write_run(narrow, images)
  timeline_rows("--fit")
}

test "rounded spacings lose no form whose rings are sharp, and leave nothing unexplained"
    with scenarios {
  with_program(() => {
    (v, vi) = ([4.584, 3.984, 3.866, 3.754, 3.666, 5.4], [4.586, 3.856, 3.704, 4.04, 5.43])
    expect sharp_rows(each(0.0035, 0.004), [("V", copy v[..]), ("VI", copy vi[..])]) == [
      "       0      V      100.0%  ####################  V appeared",
      "      10      VI     100.0%  ####################  V disappeared, VI appeared",
    ]
  })
}

test "sharp III with a rounded spacing isn't II" with scenarios {
  with_program(() => {
    expect sharp_rows(0.0031, [("III", [4.246, 3.86])])
      == ["       0      III    100.0%  ####################  III appeared"]
  })
}

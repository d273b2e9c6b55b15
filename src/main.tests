// These tests run the real main on a simulated machine.
import csv
import json
import math { tau }
import random
import server/scenarios { CommandResult, run_command, write_file }
import ./butter { Gaussian, halo }
import ./cocoa { Widths }
import ./geometry { Axis, Geometry }
import ./peaks { Search }
import ./plain
import ./tiff_writer { Style }

// The first pixel is on the beam, and the second is at 45 degrees, with a weight of √8.
const two_pixel_setup = `
  {
    "geometry": {
      "wavelength_angstrom": 1, "distance_mm": 100, "pixel_size_mm": 100,
      "beam_x_pixels": 0.5, "beam_y_pixels": 0.5
    },
    "profile": {"q_min": 0, "q_max": 6, "bins": 3},
    "search": {"ring_width": 6, "halo_width": 12}
  }
  `

fn with_two_pixels(scene: fn()) {
  scenarios.run(main, autostart: false, () => {
    write_file("setup.json", two_pixel_setup)
    write_file("sample.tif", tiff_writer.write(2, [100, 16]))
    scene()
  })
}

const profile_command = "profile sample.tif --setup setup.json --exposure 2"

fn refusal(message: Str) -> CommandResult {
  CommandResult { exit_code: 1, stderr: "cocoa-rings: {message}\n" }
}

test "a profile, worked by hand" with scenarios {
  with_two_pixels(() => {
    expect run_command(profile_command).stdout.lines() == [
      "q,two_theta_degrees,pixels,intensity,noise",
      "1,9.128558,1,50,5",
      "3,27.623478,0,,",
      "5,46.892345,1,22.627417,5.656854",
    ]
  })
}

test "a mask and a background are applied" with scenarios {
  with_two_pixels(() => {
    write_file("mask.tif", tiff_writer.write(2, [0, 1]))
    write_file("empty.tif", tiff_writer.write(2, [176, 0]))
    options = "--mask mask.tif --background empty.tif --background-exposure 4"
    expect run_command("{profile_command} {options}").stdout.lines()[1..]
      == ["1,9.128558,1,6,6", "3,27.623478,0,,", "5,46.892345,0,,"]
  })
}

test "a bad image is refused by name" with scenarios {
  with_two_pixels(() => {
    command = "{profile_command} --mask mask.tif"
    expect run_command(command) == refusal("mask.tif: no such file or folder")
    write_file("mask.tif", "not an image")
    expect run_command(command) == refusal("mask.tif: isn't a TIFF image")
    write_file("mask.tif", tiff_writer.write(1, [0, 0]))
    expect run_command(command)
      == refusal("mask.tif: is 1 by 2 pixels, but the first image is 2 by 1")
  })
}

test "a bad setup is refused, with the field that's wrong" with scenarios {
  (right, wrong, field) = each(
    (`"distance_mm": 100`, `"distance_mm": 0`, "distance_mm"),
    (`"distance_mm": 100`, `"distance_mm": 100, "tilt": 3`, "tilt"),
    (`"distance_mm": 100`, `"distance_mm": 100, "tilt_degrees": 90`, "tilt_degrees"),
    (`"q_min": 0`, `"q_min": 6`, "q_min"),
    (`"bins": 3`, `"bins": 65536`, "bins"),
    (`"bins": 3`, `"bins": 2`, "ring_width"),
    (`"halo_width": 12`, `"halo_width": 11`, "halo_width"),
  )

  with_two_pixels(() => {
    write_file("setup.json", two_pixel_setup.replace(right, wrong))
    result = run_command(profile_command)
    expect result.exit_code == 1 and result.stdout == ""
    expect result.stderr.starts_with("cocoa-rings: setup.json: ") and result.stderr.contains(field)
  })
}

test "a background needs its exposure" with scenarios {
  with_two_pixels(() => {
    result = run_command("{profile_command} --background sample.tif")
    expect result.exit_code == 2 and result.stderr.contains("go together")
  })
}

// A narrow, tilted detector that crosses all the rings.
const strip = Geometry {
  wavelength_angstrom: 1.0,
  distance_mm: 200.0,
  pixel_size_mm: 0.1,
  beam_x_pixels: -330.0,
  beam_y_pixels: -60.0,
  tilt_degrees: 15.0,
  tilt_direction_degrees: 30.0,
}

const strip_width = 400
const strip_height = 4

// Spacings of 4.24, 4.58 and 3.98 Å.
const form_ii: List<Gaussian> = [Gaussian { q: 1.482, area: 10.0 }]
const form_v: List<Gaussian> = [Gaussian { q: 1.372, area: 30.0 }, Gaussian { q: 1.579, area: 9.0 }]

// The sample holder has a ring of its own, just where form II's is.
const holder: List<Gaussian> = [Gaussian { q: 1.482, area: 8.0 }]

fn photograph(parts: [Gaussian], exposure: F64) -> List<Int> {
  var rng = random.new(parts.size)
  List.filled_by(strip_width * strip_height, pixel => {
    (column, row) = (pixel % strip_width, pixel / strip_width)
    rate = butter.intensity(parts, plain.q(strip, column, row)) + 50.0
    mean = rate * exposure / plain.weight(strip, column, row)
    (mean + mean.sqrt() * rng.normal()).round().to_int() else panic("it's a small number")
  })
}

fn write_image(path: Str, pixels: [Int]) {
  write_file(path, tiff_writer.write(strip_width, pixels))
}

fn with_cooling_run(scene: fn()) {
  scenarios.run(main, autostart: false, () => {
    setup = Setup {
      geometry: strip,
      profile: Axis { ..butter.axis, bins: 300 },
      search: butter.search,
    }

    write_file("setup.json", json.encode(setup))
    write_file("rings.csv", "form,d_angstrom,role\nII,4.24,main\nV,4.58,main\nV,3.98,required\n")
    write_series("0.tif,0,5\n1.tif,10,5\n2.tif,20,2000\n3.tif,30,5")
    write_image("empty.tif", photograph(holder, 4000.0))
    write_image("run/0.tif", photograph(holder + [halo], 5.0))
    write_image("run/1.tif", photograph(holder + [halo] + form_ii, 5.0))
    write_image("run/2.tif", photograph(holder + form_ii + form_v, 2000.0))
    write_image("run/3.tif", photograph(holder + form_v, 5.0))
    scene()
  })
}

fn write_series(rows: Str) {
  write_file("run/series.csv", "image,time_s,exposure_s\n{rows}\n")
}

const timeline_command = "timeline run --setup setup.json --rings rings.csv"
  + " --background empty.tif --background-exposure 4000"

data Row is csv.Csv { time_s: Int, status: Text, forms: Text, share: F64?, strength: F64? }

fn timeline_rows() -> List<Row> {
  csv.decode<Row>(run_command("{timeline_command} --csv").stdout, ',')
}

fn story(rows: [Row]) -> List<Text> { rows.map(row => "{row.time_s} {row.status} {row.forms}") }

test "form II sets from the melt, and gives way to form V" with scenarios {
  with_cooling_run(() => {
    rows = timeline_rows()
    expect story(rows) == [
      "0 none ",
      "10 appeared II",
      "10 present II",
      "20 appeared V",
      "20 present II",
      "20 present V",
      "30 disappeared II",
      "30 present V",
    ]

    // The strength doesn't depend on the exposure, which differs 400 times between these.
    expect rows[5].strength is some(long) and long.is_near(30.0, 1.5)
    expect rows[7].strength is some(short) and short.is_near(30.0, 1.5)
    expect rows[5].share is some(share) and share.is_near(0.75, 0.015)
    expect run_command(timeline_command).stdout.lines().last()
      == "      30      V      100.0%  ####################  II disappeared"
  })
}

test "the melt has no forms, with a long exposure or a hot pixel on form II's ring" with scenarios {
  with_cooling_run(() => {
    var hot = photograph(holder + [halo], 5.0)
    for column in 0..strip_width {
      if plain.q(strip, column, 0) > 1.482 {
        hot[column] = 1_000_000
        break
      }
    }

    write_image("run/hot.tif", hot)
    write_image("run/long.tif", photograph(holder + [halo], 1e6))
    write_series("hot.tif,0,5\nlong.tif,10,1e6")
    expect story(timeline_rows()) == ["0 unmeasured II", "0 none ", "10 none "]
  })
}

test "a form doesn't disappear in an image whose pixels are all flagged" with scenarios {
  with_cooling_run(() => {
    write_image("run/dead.tif", List.filled(strip_width * strip_height, -1))
    write_series("1.tif,0,5\ndead.tif,10,5\n1.tif,20,5")
    expect story(timeline_rows())[2..]
      == ["10 unmeasured II", "10 unmeasured V", "10 none ", "20 present II"]
  })
}

test "one bad image is named, and no part of the timeline is printed" with scenarios {
  with_cooling_run(() => {
    write_file("run/3.tif", tiff_writer.write(strip_width, photograph([], 1.0))[..5000])
    expect run_command(timeline_command) == refusal("run/3.tif: is cut short")
    write_image("run/3.tif", List.filled(strip_width, 0))
    expect run_command(timeline_command)
      == refusal("run/3.tif: is 400 by 1 pixels, but the first image is 400 by 4")
    write_series("0.tif,0,5\n../empty.tif,1,5")
    expect run_command(timeline_command)
      == refusal("../empty.tif: isn't a file inside the series' folder")
    write_series("")
    expect run_command(timeline_command) == refusal("run/series.csv: has no rows")
  })
}

test "a damaged mask or background is named, and no timeline is printed" with scenarios {
  name = each("mask.tif", "empty.tif")
  with_cooling_run(() => {
    command = "{timeline_command} --mask mask.tif"
    zeros = List.filled(strip_width * strip_height, 0)
    write_image("mask.tif", zeros)
    expect run_command(command).exit_code == 0
    write_file(name, tiff_writer.write(strip_width, zeros)[..5000])
    expect run_command(command) == refusal("{name}: is cut short")
    write_file(name, tiff_writer.write(strip_height, zeros))
    expect run_command(command)
      == refusal("{name}: is 4 by 400 pixels, but the first image is 400 by 4")
  })
}

test "an overflow far from any ring is refused" with scenarios {
  with_cooling_run(() => {
    var pixels = List.filled(strip_width * strip_height, 0)
    expect 1.0 < plain.q(strip, 20, 0) < 1.1
    pixels[20] = F32.max_value().bits()
    write_file("run/bright.tif", tiff_writer.write(strip_width, pixels, Style {
      pixel_type: :float32,
    }))

    write_series("0.tif,0,5\nbright.tif,1,0.5\n1.tif,2,5")
    expect run_command(timeline_command)
      == refusal("run/bright.tif: has a pixel that's too bright to correct")
  })
}

test "a variance that overflows is refused where only the mean is needed" with scenarios {
  scenarios.run(main, autostart: false, () => {
    placement = Geometry {
      wavelength_angstrom: 1.033,
      distance_mm: 150.0,
      pixel_size_mm: 0.172,
      beam_x_pixels: 10.3,
      beam_y_pixels: 5.8,
      tilt_degrees: 8.0,
      tilt_direction_degrees: 60.0,
    }

    // Every bin is under the ring's floor, so none is left out.
    axis = Axis { q_min: 1.3, q_max: 1.7, bins: 200 }
    setup = Setup { geometry: placement, profile: axis, search: butter.search }
    write_file("setup.json", json.encode(setup))
    write_file("rings.csv", "form,d_angstrom,role\nII,4.24,main\n")
    write_series("hot.tif,0,0.001")
    var pixels = List.filled(300 * 300, Int(F32(5).bits()))
    pixels[220] = F32(1e34).bits()
    write_file("run/hot.tif", tiff_writer.write(300, pixels, Style { pixel_type: :float32 }))

    refused = refusal("run/hot.tif: has a pixel that's too bright to correct")
    expect run_command("profile run/hot.tif --setup setup.json --exposure 0.001") == refused
    expect run_command("timeline run --setup setup.json --rings rings.csv") == refused
  })
}

test "a float image, whose every bin is gathered, gives the same timeline" with scenarios {
  with_cooling_run(() => {
    before = run_command("{timeline_command} --csv")
    pixels = photograph(holder + form_ii + form_v, 2000.0).map(count => Int(F32(count).bits()))
    write_file("run/2.tif", tiff_writer.write(strip_width, pixels, Style { pixel_type: :float32 }))
    expect before.exit_code == 0 and run_command("{timeline_command} --csv") == before
  })
}

test "a float image's own dip below 0 hides a required ring, far from any main one" with scenarios {
  with_cooling_run(() => {
    // The exposure is so long that no float could overflow, so bins are left out at first.
    write_series("dark.tif,0,2000")
    (depth, expected) = each((0.0, "0 present V"), (1e9, "0 none "))
    var pixels = photograph(holder + form_v, 2000.0)
    for pixel, edit count in pixels {
      is_in_dip = plain.q(strip, pixel % strip_width, pixel / strip_width).is_near(1.8, 0.01)
      count = F32(F64(count) - if is_in_dip { depth } else { 0.0 }).bits()
    }

    write_file("run/dark.tif", tiff_writer.write(strip_width, pixels, Style {
      pixel_type: :float32,
    }))

    expect story(timeline_rows()).last() == expected
  })
}

test "too much background hides a required ring, even far from any main one" with scenarios {
  with_cooling_run(() => {
    glow = Gaussian { q: 1.5, area: 8000.0, width: 10.0 }  // This keeps the image from being dark.
    write_image("run/3.tif", photograph(holder + form_v + [glow], 5.0))
    write_series("3.tif,0,5")
    expect story(timeline_rows()) == ["0 appeared V", "0 present V"]
    write_image("empty.tif", photograph(holder + [Gaussian { q: 1.8, area: 2000.0 }], 4000.0))
    expect story(timeline_rows()) == ["0 none "]
  })
}

// Each of its 96 columns has a bin to itself, and a ring is four of them wide.
const small = Geometry {
  wavelength_angstrom: 0.1,
  distance_mm: 1256.4,
  pixel_size_mm: 0.1,
  beam_x_pixels: -256.0,
  beam_y_pixels: 2.0,
}

const small_width = 96

// One second's counts, of these parts on top of an even level.
fn snapshot(level: F64, parts: [Gaussian]) -> List<Int> {
  var rng = random.new(parts.size)
  List.filled_by(4 * small_width, pixel => {
    (column, row) = (pixel % small_width, pixel / small_width)
    rate = level + butter.intensity(parts, plain.q(small, column, row))
    mean = rate / plain.weight(small, column, row)
    (mean + mean.sqrt() * rng.normal()).round().to_int() else panic("it's a small number")
  })
}

// Runs the timeline command on snapshots that are ten seconds apart, and returns its lines.
fn small_timeline(
  rings: Str,
  images: [List<Int>],
  background: List<Int>? = none,
  as_csv: Bool = false,
  bridge: Str? = none,
) -> List<Text> {
  axis = Axis { q_min: 1.28, q_max: 1.76, bins: small_width }
  setup = Setup { geometry: small, profile: axis, search: butter.search }
  write_file("setup.json", json.encode(setup))
  write_file("rings.csv", "form,d_angstrom,role\n{rings}")
  for index, image in images {
    write_file("run/{index}.tif", tiff_writer.write(small_width, image))
  }

  write_series(List.filled_by(images.size, index => "{index}.tif,{10 * index},1").join("\n"))
  var command = "timeline run --setup setup.json --rings rings.csv"
  if as_csv { command.add(" --csv") }
  if bridge is some(gap) { command.add(" --bridge {gap}") }
  if background is some(image) {
    write_file("empty.tif", tiff_writer.write(small_width, image))
    command.add(" --background empty.tif --background-exposure 1")
  }

  run_command(command).stdout.lines().map(line => "{line}")
}

const rings_ii = "II,4.24,main\n"
const bright_halo = Gaussian { ..halo, area: 1000.0 }

// What a sample adds to the part of the holder's scattering that it lets through.
fn in_holder(ring: Gaussian, transmission: F64, sample: List<Gaussian>) -> List<Int> {
  snapshot(16_000.0 * transmission, sample + [Gaussian { ..ring, area: ring.area * transmission }])
}

test "the rim of the dip that the holder's ring leaves isn't form II" with scenarios {
  scenarios.run(main, autostart: false, () => {
    ring = Gaussian { q: 1.5, area: 300.0 }
    images = [
      in_holder(ring, 0.7, [bright_halo]),
      in_holder(ring, 0.55, [bright_halo]),
      in_holder(ring, 0.6, []),
    ]

    expect small_timeline(rings_ii, images, in_holder(ring, 1.0, []), as_csv: true)[1..]
      == ["0,,0.tif,none,,,,", "10,,1.tif,none,,,,", "20,,2.tif,none,,,,"]
  })
}

test "what's left of the holder's ring isn't form II" with scenarios {
  scenarios.run(main, autostart: false, () => {
    ring = Gaussian { q: 1.482, area: 400.0 }
    images = [in_holder(ring, 1.09, [bright_halo])]
    expect small_timeline(rings_ii, images, in_holder(ring, 1.0, []), as_csv: true)[1..]
      == ["0,,0.tif,none,,,,"]
  })
}

test "form II is still named beside the holder's ring" with scenarios {
  scenarios.run(main, autostart: false, () => {
    ring = Gaussian { q: 1.51, area: 64.0 }
    images = [
      in_holder(ring, 0.7, [bright_halo]),
      in_holder(ring, 0.7, [halo, Gaussian { q: 1.482, area: 250.0 }]),
    ]

    expect small_timeline(rings_ii, images, in_holder(ring, 1.0, [])) == [
      "time (s)  °C  forms   share                        changes",
      "       0      -",
      "      10      II     100.0%  ####################  II appeared",
    ]
  })
}

const rings_i = "I,4.19,main\nI,3.70,required\n"
const rings_iv = "IV,4.35,main\nIV,4.15,required\nIV,3.97,optional\nIV,3.81,optional\n"
const rings_v = "V,4.58,main\nV,3.98,required\nV,3.87,required\nV,3.75,required\nV,3.67,optional\n"

// Each ring is given as its spacing, and its area beside that of a main ring.
fn crystals(share: F64, rings: [(F64, F64)]) -> List<Gaussian> {
  rings.map(((spacing, area)) => Gaussian { q: tau / spacing, area: 250.0 * share * area })
}

fn some_i(share: F64) -> List<Gaussian> { crystals(share, [(4.19, 1.0), (3.70, 0.5)]) }

fn some_ii(share: F64) -> List<Gaussian> { crystals(share, [(4.24, 1.0)]) }

fn some_iv(share: F64) -> List<Gaussian> {
  crystals(share, [(4.35, 1.0), (4.15, 0.9), (3.97, 0.17), (3.81, 0.17)])
}

fn partly_set(rings: List<Gaussian>) -> List<Int> {
  snapshot(8400.0, rings + [Gaussian { ..halo, area: 300.0 }])
}

test "form I is hidden while form II covers its main ring, and disappears later" with scenarios {
  scenarios.run(main, autostart: false, () => {
    images = [some_i(1.0), some_i(0.4) + some_ii(0.6), some_ii(1.0)].map(rings => partly_set(rings))
    references = "{rings_i}{rings_ii}{rings_iv}"
    expect small_timeline(references, images) == [
      "time (s)  °C  forms   share                        changes",
      "       0      I      100.0%  ####################  I appeared",
      "      10      II     100.0%  ####################  I hidden, II appeared",
      "      20      II     100.0%  ####################  I disappeared",
    ]

    expect small_timeline(references, images, as_csv: true)[3] == "10,,1.tif,hidden,I,,,"
  })
}

test "form IV is hidden while form I covers its second ring" with scenarios {
  scenarios.run(main, autostart: false, () => {
    images = [partly_set(some_i(0.55) + some_iv(0.45)), partly_set(some_iv(1.0))]
    expect small_timeline("{rings_i}{rings_ii}{rings_iv}", images) == [
      "time (s)  °C  forms   share                        changes",
      "       0      I      100.0%  ####################  I appeared, IV hidden",
      "      10      IV     100.0%  ####################  I disappeared, IV appeared",
    ]
  })
}

test "a form isn't hidden if nothing covers its missing rings" with scenarios {
  scenarios.run(main, autostart: false, () => {
    image = partly_set(some_ii(1.0) + crystals(0.5, [(4.58, 1.0)]))
    expect small_timeline("{rings_i}{rings_ii}{rings_v}", [image])[1..]
      == ["       0      II     100.0%  ####################  II appeared"]
  })
}

test "a cosmic ray on one of form V's rings leaves it unmeasured" with scenarios {
  scenarios.run(main, autostart: false, () => {
    rings = [(4.58, 1.0), (3.98, 0.33), (3.87, 0.23), (3.75, 0.23), (3.67, 0.17)]
    clean = partly_set(crystals(0.8, rings))
    var struck = clean
    expect plain.q(small, 59, 1).is_near(tau / 3.98, 0.002)
    struck[small_width + 59] += each(20_000, 100_000)
    expect small_timeline(rings_v, [clean, struck, clean, partly_set([])]) == [
      "time (s)  °C  forms   share                        changes",
      "       0      V      100.0%  ####################  V appeared",
      "      10      -                                    V unmeasured",
      "      20      V      100.0%  ####################",
      "      30      -                                    V disappeared",
    ]
  })
}

// As in the ticket's cases for `--fit`, each of its 256 columns has a bin to itself.
const long_strip = Geometry { ..small, distance_mm: 1570.4, beam_x_pixels: -250.0 }
const long_setup = Setup { geometry: long_strip, profile: cocoa.axis, search: butter.search }

// One second's counts.
fn long_snapshot(parts: [Gaussian], setup: Setup = long_setup) -> List<Int> {
  var rng = random.new(parts.size)
  List.filled_by(4 * setup.profile.bins, pixel => {
    (column, row) = (pixel % setup.profile.bins, pixel / setup.profile.bins)
    rate = butter.intensity(parts, plain.q(setup.geometry, column, row))
    mean = rate / plain.weight(setup.geometry, column, row)
    (mean + mean.sqrt() * rng.normal()).round().to_int() else panic("it's a small number")
  })
}

// The images are a minute apart.
fn run_fit(
  references: Str,
  images: [List<Int>],
  options: Str = "--fit",
  setup: Setup = long_setup,
) -> CommandResult {
  write_file("setup.json", json.encode(setup))
  write_file("rings.csv", references)
  for index, image in images {
    write_file("run/{index}.tif", tiff_writer.write(setup.profile.bins, image))
  }

  write_series(List.filled_by(images.size, index => "{index}.tif,{60 * index},1").join("\n"))
  run_command("timeline run --setup setup.json --rings rings.csv {options}")
}

// An image of the melt, with each of these patterns at its strength.
fn image_of(references: Str, strengths: [(Str, F64)]) -> List<Int> {
  known = cocoa.parse(references)
  long_snapshot(
    cocoa.melt + strengths.flat_map(((name, strength)) => {
      pattern = known.first_where(other => other.name == name) else panic("it's in the references")
      cocoa.crystals(pattern, strength)
    })
  )
}

fn pure(name: Str) -> List<Int> { image_of(cocoa.references, [(name, 300.0)]) }

test "a fit follows each form in turn, and pure III isn't II" with scenarios {
  scenarios.run(main, autostart: false, () => {
    melted = long_snapshot(cocoa.melt)
    images = [melted, pure("II"), pure("III"), pure("IV"), pure("V"), melted]
    expect run_fit(cocoa.references, images).stdout.lines() == [
      "time (s)  °C  forms   share                        changes",
      "       0      -",
      "      60      II     100.0%  ####################  II appeared",
      "     120      III    100.0%  ####################  II disappeared, III appeared",
      "     180      IV     100.0%  ####################  III disappeared, IV appeared",
      "     240      V      100.0%  ####################  IV disappeared, V appeared",
      "     300      -                                    V disappeared",
    ]
  })
}

test "a fit tells V from VI when their rings are wide" with scenarios {
  scenarios.run(main, autostart: false, () => {
    wide = "{cocoa.references}\n".replace("0.06", "").replace("0.04", "").replace(",\n", ",0.05\n")
    expect cocoa.parse(wide) == Widths.wide.patterns()
    images = [image_of(wide, [("V", 800.0)]), image_of(wide, [("VI", 800.0)])]
    expect run_fit(wide, images).stdout.lines()[1..] == [
      "       0      V      100.0%  ####################  V appeared",
      "      60      VI     100.0%  ####################  V disappeared, VI appeared",
    ]
  })
}

const twin = """
  twin,4.58,main,60,
  twin,3.98,required,20,
  twin,3.87,required,14,
  twin,3.75,required,14,
  twin,3.67,optional,10,
  twin,5.4,optional,8,
  """

test "a fit reports two forms with the same pattern together" with scenarios {
  scenarios.run(main, autostart: false, () => {
    expect run_fit("{cocoa.references}\n{twin}", [pure("V"), pure("IV")]).stdout.lines() == [
      "time (s)  °C  forms    share                        changes",
      "       0      V/twin  100.0%  ####################  V appeared, twin appeared",
      "      60      IV      100.0%  ####################  IV appeared, V disappeared, twin disappeared",
    ]
  })
}

test "only a fit refuses a ring with no area" with scenarios {
  scenarios.run(main, autostart: false, () => {
    references = cocoa.references.replace("V,3.67,optional,5,", "V,3.67,optional,,")
    expect run_fit(references, [pure("V")])
      == refusal("rings.csv: area: is empty, but must be a number, on line 15")
    expect run_fit(references, [pure("V")], options: "").exit_code == 0
  })
}

test "with V ignored, bloom shows once there's some VI" with scenarios {
  scenarios.run(main, autostart: false, () => {
    a_tenth_off = cocoa.references
      .replace("V,3.98,required,10,", "V,3.98,required,9,0.022")
      .replace("V,3.75,required,7,", "V,3.75,required,6.3,")
      .replace("V,3.67,optional,5,", "V,3.67,optional,5.5,0.022")
    images = [
      pure("V"),
      image_of(a_tenth_off, [("V", 350.0)]),
      image_of(cocoa.references, [("V", 280.0), ("VI", 120.0)]),
      image_of(cocoa.references, [("V", 120.0), ("VI", 280.0)]),
    ]

    expect run_fit(cocoa.references, images, "--fit --ignore V").stdout.lines()[1..] == [
      "       0      -",
      "      60      -",
      "     120      VI     100.0%  ####################  VI appeared",
      "     180      VI     100.0%  ####################",
    ]
  })
}

const with_sugar = "{cocoa.references}\n{cocoa.sugar}"

test "sugar that's ignored isn't form II, and doesn't hide it" with scenarios {
  scenarios.run(main, autostart: false, () => {
    images = [
      image_of(with_sugar, [("sugar", 300.0)]),
      image_of(with_sugar, [("sugar", 300.0), ("II", 200.0)]),
      image_of(with_sugar, [("sugar", 300.0), ("V", 200.0)]),
    ]

    expect run_fit(with_sugar, images, "--fit --ignore sugar").stdout.lines()[1..] == [
      "       0      -",
      "      60      II     100.0%  ####################  II appeared",
      "     120      V      100.0%  ####################  II disappeared, V appeared",
    ]

    expect run_fit(with_sugar, images[1..], "--fit --ignore sugar --ignore II --csv").stdout
        .lines()[1..3]
      == ["0,,0.tif,none,,,,", "60,,1.tif,appeared,V,,,"]
  })
}

test "a form that can't be told from an ignored pattern is hidden" with scenarios {
  scenarios.run(main, autostart: false, () => {
    result = run_fit("{cocoa.references}\n{twin}", [pure("V")], "--fit --ignore twin --csv")
    expect result.stdout.lines()[1..] == ["0,,0.tif,hidden,V,,,", "0,,0.tif,none,,,,"]
  })
}

test "--ignore needs --fit, and a name that's in the references" with scenarios {
  scenarios.run(main, autostart: false, () => {
    expect run_fit(with_sugar, [pure("V")], "--fit --ignore sugar --ignore suger")
      == refusal("rings.csv: has no form named suger, which was given to --ignore")
    result = run_fit(with_sugar, [pure("V")], "--ignore sugar")
    expect result.exit_code == 2 and result.stderr.contains("--ignore needs --fit")
  })
}

test "a fit explains the holder's ring, but not an unlisted one" with scenarios {
  scenarios.run(main, autostart: false, () => {
    empty = [Gaussian { q: 1.5, area: 60.0 }, cocoa.melt[1]]
    images = [(0.6, 0.0), (1.1, 0.0), (1.0, 120.0)].map(((transmission, unlisted)) => {
      seen = empty.map(part => Gaussian { ..part, area: transmission * part.area })
      long_snapshot(seen + [bright_halo, Gaussian { q: 1.85, area: unlisted }])
    })

    write_file("empty.tif", tiff_writer.write(cocoa.axis.bins, long_snapshot(empty)))
    options = "--fit --csv --background empty.tif --background-exposure 1"
    expect run_fit(cocoa.references, images, options).stdout.lines()[1..] == [
      "0,,0.tif,none,,,,",
      "60,,1.tif,none,,,,",
      "120,,2.tif,unexplained,,,,",
      "120,,2.tif,none,,,,",
    ]
  })
}

// Where each pattern's rings really are, in the order of the references.
table true_spacings(name: Str) -> List<F64> {
  "I"   => [4.19, 3.695]
  "II"  => [4.243]
  "III" => [4.246, 3.864]
  "IV"  => [4.346, 4.154, 3.967, 3.805]
  "V"   => [4.584, 3.976, 3.866, 3.746, 3.674, 5.396]
  "VI"  => [4.586, 3.864, 3.696, 4.04, 5.43]
  else  => [4.714, 4.516, 4.354, 4.256, 4.034, 3.946, 3.784, 3.586, 3.534]  // Sugar.
}

// The melt and these patterns, whose references only have their spacings to two decimals.
fn unrounded(references: Str, names: [Str], shift: F64 = 0.0) -> List<Gaussian> {
  var parts = cocoa.melt
  for pattern in cocoa.parse(references).filter(known => names.has(known.name)) {
    for index, ring in cocoa.crystals(pattern, 340.0) {
      parts.push(Gaussian { ..ring, q: tau / true_spacings(pattern.name)[index] + shift })
    }
  }

  parts
}

const narrow = cocoa.references.replace("0.06", "").replace("0.04", "")

// The timeline's rows, for an image of each list of patterns.
fn rounded_rows(
  references: Str,
  samples: [List<Str>],
  options: Str = "--fit",
  shift: F64 = 0.0,
) -> List<Text> {
  images = samples.map(names => long_snapshot(unrounded(references, names, shift)))
  run_fit(references, images, options).stdout.lines()[1..].map(line => "{line}")
}

test "rounded spacings don't show bloom in pure V, or make III into II" with scenarios {
  scenarios.run(main, autostart: false, () => {
    expect rounded_rows(narrow, [["V"], ["VI"]]) == [
      "       0      V      100.0%  ####################  V appeared",
      "      60      VI     100.0%  ####################  V disappeared, VI appeared",
    ]

    expect rounded_rows(narrow, [["III"], ["II"]]) == [
      "       0      III    100.0%  ####################  III appeared",
      "      60      II     100.0%  ####################  II appeared, III disappeared",
    ]
  })
}

test "with rounded spacings and unequal widths, a fit follows each form in turn" with scenarios {
  scenarios.run(main, autostart: false, () => {
    expect rounded_rows(cocoa.references, [[], ["I"], ["II"], ["III"], ["IV"], ["V"], []]) == [
      "       0      -",
      "      60      I      100.0%  ####################  I appeared",
      "     120      II     100.0%  ####################  I disappeared, II appeared",
      "     180      III    100.0%  ####################  II disappeared, III appeared",
      "     240      IV     100.0%  ####################  III disappeared, IV appeared",
      "     300      V      100.0%  ####################  IV disappeared, V appeared",
      "     360      -                                    V disappeared",
    ]
  })
}

test "spacings may be rounded on top of a common shift" with scenarios {
  scenarios.run(main, autostart: false, () => {
    expect rounded_rows(narrow, [["IV"], ["V"]], shift: 0.006) == [
      "       0      IV     100.0%  ####################  IV appeared",
      "      60      V      100.0%  ####################  IV disappeared, V appeared",
    ]
  })
}

test "an ignored pattern with rounded spacings shows no form" with scenarios {
  scenarios.run(main, autostart: false, () => {
    expect rounded_rows(
      "{narrow}\n{cocoa.sugar}",
      [["sugar"], ["sugar", "V"]],
      "--fit --ignore sugar",
    ) == ["       0      -", "      60      V      100.0%  ####################  V appeared"]

    expect rounded_rows(narrow, [["V"], ["VI"]], "--fit --ignore V")
      == ["       0      -", "      60      VI     100.0%  ####################  VI appeared"]
  })
}

test "rounded spacings aren't unexplained, but an unlisted ring beside them is" with scenarios {
  scenarios.run(main, autostart: false, () => {
    v = unrounded(narrow, ["V"])
    images = [long_snapshot(v), long_snapshot(v + [Gaussian { q: 1.85, area: 300.0 }])]
    expect run_fit(narrow, images).stdout.lines()[1..] == [
      "       0      V      100.0%  ####################  V appeared",
      "      60      V      100.0%  ####################  unexplained rings",
    ]
  })
}

// Spacings and areas, as `crystals` takes them.
table rings_of(name: Str) -> List<(F64, F64)> {
  "II"  => [(4.24, 1.0)]
  "III" => [(4.25, 1.0), (3.86, 0.47)]
  "V"   => [(4.58, 1.0), (3.98, 0.33), (3.87, 0.23), (3.75, 0.23), (3.67, 0.17)]
  else  => []  // The melt.
}

// The timeline's rows, for an image of each form that's listed.
fn bridged_rows(samples: Str, bridge: Str, as_csv: Bool = false) -> List<Text> {
  images = samples.words().map(name => partly_set(crystals(1.0, rings_of(name))))
  references = "{rings_ii}III,4.25,main\nIII,3.86,required\n{rings_v}"
  copy small_timeline(references, images, as_csv: as_csv, bridge: bridge)[1..]
}

test "a gap is bridged if it's no longer than --bridge" with scenarios {
  scenarios.run(main, autostart: false, () => {
    flickering = "melt V melt V melt melt V V"
    expect bridged_rows(flickering, "2") == [
      "       0      -",
      "      10      V      100.0%  ####################  V appeared",
      "      20      -",
      "      30      V      100.0%  ####################",
      "      40      -",
      "      50      -",
      "      60      V      100.0%  ####################",
      "      70      V      100.0%  ####################",
    ]

    expect bridged_rows(flickering, "1") == [
      "       0      -",
      "      10      V      100.0%  ####################  V appeared",
      "      20      -",
      "      30      V      100.0%  ####################",
      "      40      -                                    V disappeared",
      "      50      -",
      "      60      V      100.0%  ####################  V appeared",
      "      70      V      100.0%  ####################",
    ]
  })
}

test "a gap is counted in images, and one at the end is never bridged" with scenarios {
  scenarios.run(main, autostart: false, () => {
    _ = bridged_rows("V melt", "1")  // This writes the images.
    write_series("0.tif,0,1\n1.tif,3600,1\n0.tif,86400,1\n1.tif,86401,1\n1.tif,86402,1")
    command = "timeline run --setup setup.json --rings rings.csv"
    expect run_command("{command} --bridge {each("1", "100", "9".repeat(30))}").stdout.lines()[1..]
      == [
        "       0      V      100.0%  ####################  V appeared",
        "    3600      -",
        "   86400      V      100.0%  ####################",
        "   86401      -                                    V disappeared",
        "   86402      -",
      ]
  })
}

test "each form is bridged by itself, and one in a group counts as named" with scenarios {
  scenarios.run(main, autostart: false, () => {
    expect bridged_rows("II V II II V V", "1") == [
      "       0      II     100.0%  ####################  II appeared",
      "      10      V      100.0%  ####################  V appeared",
      "      20      II     100.0%  ####################  V disappeared",
      "      30      II     100.0%  ####################",
      "      40      V      100.0%  ####################  II disappeared, V appeared",
      "      50      V      100.0%  ####################",
    ]

    expect bridged_rows("III II III melt melt II", "1") == [
      "       0      II/III  100.0%  ####################  II appeared, III appeared",
      "      10      II      100.0%  ####################",
      "      20      II/III  100.0%  ####################",
      "      30      -                                     II disappeared, III disappeared",
      "      40      -",
      "      50      II      100.0%  ####################  II appeared",
    ]
  })
}

test "bridging takes only the gap's two changes out of the CSV" with scenarios {
  scenarios.run(main, autostart: false, () => {
    bridged = bridged_rows("V II melt V", "2", as_csv: true)
    whole = run_command("timeline run --setup setup.json --rings rings.csv --csv").stdout
    dropped = ["10,,1.tif,disappeared,V,,,", "30,,3.tif,appeared,V,,,"]
    expect dropped.all(row => whole.lines().has(row))
    expect bridged.join("\n") == whole.lines()[1..].filter(row => not dropped.has(row)).join("\n")
  })
}

test "a fit is bridged too, and still says what's unexplained in a gap" with scenarios {
  scenarios.run(main, autostart: false, () => {
    other = long_snapshot(cocoa.melt + [Gaussian { q: 1.85, area: 300.0 }])
    (v, vi) = (image_of(narrow, [("V", 300.0)]), image_of(narrow, [("VI", 300.0)]))
    images = [v, other, v, vi, long_snapshot(cocoa.melt), vi]
    expect run_fit(narrow, images, "--fit --bridge 1").stdout.lines()[1..] == [
      "       0      V      100.0%  ####################  V appeared",
      "      60      -                                    unexplained rings",
      "     120      V      100.0%  ####################",
      "     180      VI     100.0%  ####################  V disappeared, VI appeared",
      "     240      -",
      "     300      VI     100.0%  ####################",
    ]
  })
}

test "--bridge needs a whole number, 1 or more" with scenarios {
  scenarios.run(main, autostart: false, () => {
    result = run_fit(narrow, [pure("V")], "--bridge {each("0", "1.5", "-1", "two", "")}")
    expect result.exit_code == 2 and result.stdout == "" and result.stderr.contains("--bridge")
  })
}

const with_background = "--background empty.tif --background-exposure 1"

// Sets these columns of the second row, where 62 and 63 are at a q of 1.25.
fn struck(take image: List<Int>, columns: [Int], count: Int) -> List<Int> {
  for column in columns { image[cocoa.axis.bins + column] = count }
  image
}

test "a hot pixel in the background, far from any ring, removes no form" with scenarios {
  scenarios.run(main, autostart: false, () => {
    empty = struck(long_snapshot([cocoa.melt[1]]), [63], 1_000_000_000)
    write_file("empty.tif", tiff_writer.write(cocoa.axis.bins, empty))
    images =
      ["melt", "II", "V"].map(name => long_snapshot(cocoa.melt + crystals(1.0, rings_of(name))))
    references = "form,d_angstrom,role\n{rings_ii}{rings_v}"
    expect run_fit(references, images, with_background).stdout.lines()[1..] == [
      "       0      -",
      "      60      II     100.0%  ####################  II appeared",
      "     120      V      100.0%  ####################  II disappeared, V appeared",
    ]
  })
}

test "two hot pixels in neighboring bins, far from any ring, remove no fitted form" with scenarios {
  scenarios.run(main, autostart: false, () => {
    images = [pure("V"), struck(pure("V"), [62, 63], 100_000_000), pure("V")]
    expect run_fit(narrow, images).stdout.lines()[1..] == [
      "       0      V      100.0%  ####################  V appeared",
      "      60      V      100.0%  ####################",
      "     120      V      100.0%  ####################",
    ]
  })
}

test "an image with no beam, or a tenth of it, changes no form, but a blank does" with scenarios {
  scenarios.run(main, autostart: false, () => {
    ring = Gaussian { q: 1.5, area: 160.0 }
    v = in_holder(ring, 1.0, crystals(1.0, rings_of("V")))
    images = [v, in_holder(ring, 0.0, []), in_holder(ring, 0.1, []), v, in_holder(ring, 0.5, [])]
    expect small_timeline("{rings_ii}{rings_v}", images, in_holder(ring, 1.0, []))[1..] == [
      "       0      V      100.0%  ####################  V appeared",
      "      10      -                                    II unmeasured, V unmeasured",
      "      20      -                                    II unmeasured, V unmeasured",
      "      30      V      100.0%  ####################",
      "      40      -                                    V disappeared",
    ]
  })
}

test "a fitted form doesn't disappear in an image with no counts, but in the melt after it"
    with scenarios {
  scenarios.run(main, autostart: false, () => {
    references = narrow.lines().filter(line => line.cut(',').0 is "form" | "II" | "V").join("\n")
    (v, dark) = (pure("V"), long_snapshot([]))
    images = [v, dark, dark, v, dark, long_snapshot(cocoa.melt), v]
    expect run_fit(references, images, "--fit --bridge 1").stdout.lines()[1..] == [
      "       0      V      100.0%  ####################  V appeared",
      "      60      -                                    II unmeasured, V unmeasured",
      "     120      -                                    II unmeasured, V unmeasured",
      "     180      V      100.0%  ####################",
      "     240      -                                    II unmeasured, V unmeasured",
      "     300      -                                    V disappeared",
      "     360      V      100.0%  ####################  V appeared",
    ]
  })
}

test "a negative pixel doesn't make an image dark, and the profile of a dark one is as ever"
    with scenarios {
  with_cooling_run(() => {
    var pixels = photograph(holder + form_v, 5.0).map(count => Int(F32(count).bits()))
    pixels[20] = F32(-1e12).bits()
    write_file("run/3.tif", tiff_writer.write(strip_width, pixels, Style { pixel_type: :float32 }))
    write_series("3.tif,0,5")
    expect story(timeline_rows()) == ["0 appeared V", "0 present V"]

    write_file("setup.json", two_pixel_setup)
    write_file("sample.tif", tiff_writer.write(2, [0, 0]))
    expect run_command(profile_command).stdout.lines()[1] == "1,9.128558,1,0,0"
  })
}

// Each ring is its spacing, area and width. The image has about the counts of the ticket's cases.
fn bright_image(rings: [(F64, F64, F64)]) -> List<Int> {
  parts =
    rings.map(((spacing, area, width)) => Gaussian { q: tau / spacing, area: 500.0 * area, width })
  long_snapshot(parts + cocoa.melt + [Gaussian { ..halo, area: 1e4 }])
}

test "pure V in chocolate shows no bloom, though its errors and sugar's add up to some"
    with scenarios {
  scenarios.run(main, autostart: false, () => {
    sugar = [
      (4.71, 32.7),
      (4.52, 24.0),
      (4.35, 5.45),
      (4.26, 7.63),
      (4.03, 6.0),
      (3.95, 4.0),
      (3.78, 5.46),
      (3.586, 32.7),
      (3.53, 13.08),
    ].map(((spacing, area)) => (spacing, area, 0.02))
    v = [
      (4.58, 30.0, 0.02),
      (3.98, 9.1, 0.02),
      (3.87, 7.0, 0.02),
      (3.75, 6.37, 0.02),
      (3.674, 5.45, 0.0218),
      (5.4, 3.64, 0.02),
    ]

    vi = [
      (4.59, 30.0, 0.02),
      (3.86, 8.0, 0.02),
      (3.7, 12.0, 0.02),
      (4.04, 3.0, 0.02),
      (5.43, 4.0, 0.02),
    ]
    images = [bright_image(sugar + v), bright_image(sugar + vi)]
    expect run_fit("{narrow}\n{cocoa.sugar}", images, "--fit --ignore sugar").stdout.lines()[1..]
      == [
        "       0      V      100.0%  ####################  V appeared",
        "      60      VI     100.0%  ####################  V disappeared, VI appeared",
      ]
  })
}

test "pure V with wide rings shows no bloom, though its errors add up to some" with scenarios {
  scenarios.run(main, autostart: false, () => {
    v = bright_image([
      (4.58, 27.3, 0.05),
      (3.98, 9.1, 0.05),
      (3.866, 7.0, 0.0455),
      (3.746, 7.0, 0.05),
      (3.67, 5.45, 0.05),
      (5.404, 4.0, 0.0545),
    ])

    expect run_fit("{narrow}\n".replace(",\n", ",0.05\n"), [v]).stdout.lines()[1..]
      == ["       0      V      100.0%  ####################  V appeared"]
  })
}

// The timeline's rows, for an image of each form with these spacings. A bin is 0.001 wide.
fn sharp_rows(ring_width: Positive, samples: [(Size, List<F64>)]) -> List<Text> {
  setup = Setup {
    geometry: Geometry { ..small, distance_mm: 6283.0, beam_x_pixels: -1130.0 },
    profile: Axis { q_min: 1.13, q_max: 1.75, bins: 620 },
    search: Search { ..butter.search, ring_width },
  }

  images = samples.map(((form, spacings)) => {
    var rings = cocoa.crystals(cocoa.parse(narrow)[form], 50.0)
    for index, edit ring in rings { (ring.q, ring.width) = (tau / spacings[index], ring_width) }
    long_snapshot(
      rings + [Gaussian { ..halo, area: 200.0 }, Gaussian { ..cocoa.melt[1], area: 5e4 }],
      setup,
    )
  })

  run_fit(narrow, images, setup: setup).stdout.lines()[1..].map(line => "{line}")
}

test "rounded spacings lose no form whose rings are sharp, and leave nothing unexplained"
    with scenarios {
  scenarios.run(main, autostart: false, () => {
    (v, vi) = ([4.584, 3.984, 3.866, 3.754, 3.666, 5.4], [4.586, 3.856, 3.704, 4.04, 5.43])
    expect sharp_rows(each(0.0035, 0.004), [(4, copy v[..]), (5, copy vi[..])]) == [
      "       0      V      100.0%  ####################  V appeared",
      "      60      VI     100.0%  ####################  V disappeared, VI appeared",
    ]
  })
}

test "sharp III with a rounded spacing isn't II" with scenarios {
  scenarios.run(main, autostart: false, () => {
    expect sharp_rows(0.0031, [(2, [4.246, 3.86])])
      == ["       0      III    100.0%  ####################  III appeared"]
  })
}

import random
import system { FakeDisk }
import ./butter { Gaussian }
import ./cocoa { References, Widths }
import ./forms { Verdict }
import ./geometry { Axis, Geometry, Positive }
import ./inputs { BadInput, Setup }
import ./lookalikes
import ./outcomes { Outcome }
import ./patterns { Ring }
import ./peaks { Peak }
import ./pixel_type { PixelType }
import ./plain
import ./tally { Detail }
import ./tiff_writer { Style }

with Fs, Disk, FileInfo, FileControl = FakeDisk.new()

// Its pixels go from a q of 1.05 to 1.95.
const strip = Geometry {
  wavelength_angstrom: 1.0,
  distance_mm: 200.0,
  pixel_size_mm: 0.1,
  beam_x_pixels: -340.0,
  beam_y_pixels: 0.0,
}

const width = 300
const pixel_qs = List.filled_by(width * 4, pixel => plain.q(strip, pixel % width, pixel / width))

fn write_image(name: Str, counts: [F64], kind: PixelType) {
  stored = counts.map(count => {
    if kind is :float32 { Int(F32(count).bits()) } else { count.to_int_clamped(0, 0xffff) }
  })

  Fs.files[name] = tiff_writer.write(width, stored, Style { pixel_type: kind })
}

// With this level in both, most images aren't dark beside a background that has far more.
fn any_counts(edit rng: random.Rng, parts: [Gaussian]) -> List<F64> {
  pixel_qs.map(q => 100.0 + butter.intensity(parts, q) + 4.0 * rng.normal())
}

// The findings, or none if the image is refused.
fn from_whole_profile(instrument: Instrument, exposure: Exposure, references: [Form]) -> Findings? {
  detector = instrument.detector(List.filled(instrument.setup.profile.bins, Detail.full))
  gathered = inputs.read_profile(detector, exposure) catch BadInput(_) { return none }
  whole = gathered else panic("no bin is skipped")
  screened = Beam(detector).screen(whole.profile, exposure.seconds) else panic("every bin is read")
  forms.identify(screened, references, instrument.setup.search)
}

test "an image gives the findings or the refusal that its whole profile would" (seed: u32) {
  var rng = random.new(seed)
  references = List.filled_by(rng.between(1, 2), _ => Form {
    name: "",
    main: 1.4 + 0.2 * rng.float(),
    required: List.filled_by(rng.below(2), _ => 1.35 + 0.3 * rng.float()),
  })

  // On the narrow axis, no bin may be far enough from the rings to be skipped.
  axis = if rng.chance(0.5) {
    Axis { q_min: 1.3, q_max: 1.7, bins: 70 }
  } else {
    Axis { q_min: 1.1, q_max: 1.9, bins: 140 }
  }

  rings = references.flat_map(form => [form.main] + form.required)
  var counts = any_counts(edit rng, rings.map(q => Gaussian { q, area: 2.0 * rng.normal().exp() }))

  // In a float image, this pixel's variance may overflow, or its intensity too, or neither.
  if rng.chance(0.5) {
    counts[rng.below(counts.size)] = rng.normal() * 10.0.powi(rng.between(30, 37))
  }

  write_image("image.tif", counts, each(PixelType.uint16, PixelType.float32))
  excess = Gaussian { q: 1.1 + 0.8 * rng.float(), area: 300.0 * rng.float() }
  write_image("empty.tif", any_counts(edit rng, [excess]), :int32)
  write_image("mask.tif", pixel_qs.map(_ => F64(Int(rng.chance(0.1)))), :uint32)

  exposure = Exposure { image: "image.tif", seconds: 0.001 }
  instrument = Instrument {
    setup: Setup { geometry: strip, profile: axis, search: butter.search },
    first_image: exposure.image,
    mask: "mask.tif",
    background: Exposure { ..exposure, image: "empty.tif" },
  }

  if from_whole_profile(instrument, exposure, references) is some(expected) {
    expect identify(instrument, [exposure], references) == [expected]
  } else {
    expect identify(instrument, [exposure], references) fails BadInput {
      file: "image.tif",
      reason: "has a pixel that's too bright to correct",
    }
  }
}

// What each pixel counts on average.
fn mean_counts(parts: [Gaussian], placement: Geometry, rows: Size, seconds: F64) -> List<F64> {
  List.filled_by(width * rows, pixel => {
    (column, row) = (pixel % width, pixel / width)
    rate = butter.intensity(parts, plain.q(placement, column, row))
    rate * seconds / plain.weight(placement, column, row)
  })
}

// An image, and all that's needed to make its profile.
data Image {
  counts: List<F64>,
  placement: Geometry = strip,
  bins: Size,
  seconds: Positive,
  background: Background? = none,
}

data Background { counts: List<F64>, seconds: Positive }

type Method = without_fit | with_fit

fn Image.findings(self, method: Method, known: [Pattern]) -> Findings {
  write_image("image.tif", @counts, :float32)
  if @background is some(empty) { write_image("empty.tif", empty.counts, :float32) }
  exposure = Exposure { image: "image.tif", seconds: @seconds }
  axis = Axis { q_min: 1.1, q_max: 1.9, bins: @bins }
  instrument = Instrument {
    setup: Setup { geometry: @placement, profile: axis, search: butter.search },
    first_image: exposure.image,
    mask: none,
    background: @background.map(empty => Exposure { image: "empty.tif", seconds: empty.seconds }),
  }

  match method {
    :without_fit => identify(instrument, [exposure], known.map(pattern => pattern.form()))[0]
    :with_fit => fit(instrument, [exposure], known)[0]
  }
}

fn Image.fitted(self, known: References) -> Outcome {
  Outcome { findings: @findings(:with_fit, known.patterns), known }
}

fn one_ring_form(q: F64, ring_width: F64 = 0.02) -> Pattern {
  Pattern { name: "", main: Ring { q, area: 1.0, width: ring_width } }
}

const everywhere = List.filled_by(38, index => one_ring_form(1.13 + 0.02 * F64(index)))

// The rings that are seen without a fit, wherever they are.
fn Image.rings(self) -> List<Peak> {
  @findings(:without_fit, everywhere).groups.flat_map(group => group.rings)
}

fn Image.ring_near(self, q: F64) -> Peak? { @rings().first_where(ring => ring.q.is_near(q, 0.01)) }

// Without a fit, for a form whose one ring is at q.
fn Image.verdict_at(self, q: F64) -> Verdict {
  @findings(:without_fit, [one_ring_form(q)]).verdicts[0]
}

// Whether a fit names no form and leaves nothing unexplained. A form with one ring is the easiest
// to name falsely, so it looks for a few of those, of any width.
fn Image.is_featureless(self, edit rng: random.Rng) -> Bool {
  known = List.filled_by(rng.between(1, 6), _ => {
    one_ring_form(1.1 + 0.8 * rng.float(), 0.02 + 0.105 * rng.float().powi(3))
  })

  findings = @findings(:with_fit, known)
  findings.groups.is_empty() and not findings.is_unexplained
}

test "bins that are about a pixel wide make no ring of the melt, and still show a real one" {
  melt = Gaussian { q: 1.53, area: 200.0, width: 0.25 }
  melted = Image { counts: mean_counts([melt], strip, 6, 1e6), bins: 250, seconds: 1e6 }
  expect melted.rings() == []

  ring = Gaussian { q: 1.41, area: 1.0 }
  setting = Image { ..melted, counts: mean_counts([melt, ring], strip, 6, 1e6) }
  expect setting.rings() is [seen] and seen.q.is_near(ring.q, 0.005)
}

// Flags each row of 195 but the middle seven. All of them together would fill each bin evenly.
fn rings_in_middle_rows(parts: [Gaussian]) -> List<Peak> {
  placement = Geometry { ..strip, beam_y_pixels: 97.5 }
  var counts = mean_counts(parts, placement, 195, 1e6)
  counts[..94 * width].fill(F64.nan())
  counts[101 * width..].fill(F64.nan())
  Image { counts, placement, bins: 240, seconds: 1e6 }.rings()
}

test "an image that flags all but a few rows makes no ring of the melt, and shows a real one" {
  expect rings_in_middle_rows([butter.halo]) == []

  ring = Gaussian { q: 1.41, area: 1.0 }
  expect rings_in_middle_rows([butter.halo, ring]) is [seen] and seen.q.is_near(ring.q, 0.005)
}

test "a hot pixel that has a bin to itself isn't a ring" {
  var counts = mean_counts([butter.halo], strip, 1, 1.0)
  counts[150] += 5000.0
  expect Image { counts, bins: 250, seconds: 1.0 }.rings() == []
}

test "melted butter has no rings, however long the exposure" (seed: u32) {
  var rng = random.new(seed)
  placement = Geometry {
    ..strip,
    beam_y_pixels: -200.0 * rng.float().powi(3),
    tilt_degrees: 20.0 * rng.float(),
    tilt_direction_degrees: 360.0 * rng.float(),
  }

  melt = List.filled_by(rng.between(1, 2), _ => {
    Gaussian { q: 1.2 + 0.5 * rng.float(), area: 100.0, width: 0.25 + 0.3 * rng.float().powi(3) }
  })

  seconds = 10.0.powi(rng.between(0, 9))
  var counts = mean_counts(melt, placement, rng.between(1, 8), seconds)
  dead_column = rng.below(width)
  for pixel, edit count in counts {
    count = if pixel % width == dead_column {
      F64.nan()
    } else {
      count + count.sqrt() * rng.normal()
    }
  }

  image = Image { counts, placement, bins: rng.between(125, 400), seconds }
  expect image.rings() == []
  expect image.is_featureless(edit rng)
}

test "no one faulty pixel makes a ring of the melt, however few share its bin" (seed: u32) {
  var rng = random.new(seed)
  placement = Geometry { ..strip, beam_y_pixels: -200.0 * rng.float() }
  seconds = 10.0.powi(rng.between(0, 6))
  var counts = mean_counts([butter.halo], placement, each(1, 2, 3), seconds)
  flagged_share = 0.1 * rng.float().powi(2)
  for edit count in counts {
    count = if rng.chance(flagged_share) { F64.nan() } else { count + count.sqrt() * rng.normal() }
  }

  // It may be dead, weak or hot.
  counts[rng.below(counts.size)] *= if rng.chance(0.2) { 0.0 } else { (3.0 * rng.normal()).exp() }
  image = Image { counts, placement, bins: rng.between(125, 280), seconds }
  expect image.rings() == []
  expect image.is_featureless(edit rng)
}

fn with_counting_noise(edit rng: random.Rng, means: [F64]) -> List<F64> {
  means.map(mean => {
    if not (mean < 30.0) { return mean + mean.sqrt() * rng.normal() }

    // Photons arrive at random, and so a few are counted one by one.
    var photons = 0.0, waited = -(1.0 - rng.float()).ln()
    while waited < mean {
      photons += 1.0
      waited -= (1.0 - rng.float()).ln()
    }

    photons
  })
}

test "no melt or blank has a ring, with 0.5 to 1.1 times any holder's background" (seed: u32) {
  var rng = random.new(seed)
  (placement, rows) = (Geometry { ..strip, beam_y_pixels: -200.0 * rng.float() }, rng.between(2, 6))

  // The holder's rings may be sharper than the butter's, or as wide as its halo.
  var holder = List.filled_by(rng.below(4), _ => Gaussian {
    q: 1.1 + 0.8 * rng.float(),
    area: 100.0 * rng.float().powi(3),
    width: 0.005 + 0.5 * rng.float().powi(4),
  })

  holder.push(Gaussian { q: 1.5, area: 3000.0 * rng.float().powi(2), width: 10.0 })

  // It may scatter more toward some rows, and the image may flag pixels that the background counts.
  (unevenness, flagged_share) = (rng.float().powi(4), 0.2 * rng.float().powi(3))
  var rates = mean_counts(holder, placement, rows, 1.0)
  for pixel, edit rate in rates { rate *= 1.0 + unevenness * F64(pixel / width) }

  transmission = each(0.5, 1.1, 0.5 + 0.6 * rng.float())
  melt = Gaussian { q: 1.2 + 0.5 * rng.float(), area: 300.0 * F64(rng.below(3)), width: 0.25 }
  (seconds, background_seconds) = (10.0.powi(rng.between(0, 7)), 10.0.powi(rng.between(0, 7)))
  var means = mean_counts([melt], placement, rows, seconds)
  for pixel, edit mean in means {
    mean = if rng.chance(flagged_share) {
      F64.nan()
    } else {
      mean + transmission * rates[pixel] * seconds
    }
  }

  empty = with_counting_noise(edit rng, rates.map(rate => rate * background_seconds))
  background = Background { counts: empty, seconds: background_seconds }
  counts = with_counting_noise(edit rng, means)
  image = Image { counts, placement, bins: rng.between(125, 280), seconds, background }
  expect image.rings() == []
  expect image.is_featureless(edit rng)
}

test "a strong ring by the holder's keeps its strength, and so does a faint one far from it" {
  holder = [Gaussian { q: 1.5, area: 10.0 }, Gaussian { q: 1.5, area: 500.0, width: 10.0 }]
  ring = each(
    Gaussian { q: 1.5, area: 10.0 },
    Gaussian { q: 1.475, area: 10.0 },
    Gaussian { q: 1.8, area: 0.05 },
  )

  transmission = each(0.5, 0.8, 1.0, 1.1)
  seen = holder.map(part => Gaussian { ..part, area: transmission * part.area }) + [ring]
  counts = mean_counts(seen, strip, 6, 1e6)
  empty = mean_counts(holder, strip, 6, 1e6)
  image = Image {
    counts,
    bins: 125,
    seconds: 1e6,
    background: Background { counts: empty, seconds: 1e6 },
  }

  // With the background already taken out, there's no holder to allow for.
  corrected = List.filled_by(counts.size, pixel => counts[pixel] - empty[pixel])
  expect image.ring_near(ring.q) is some(peak)
    and Image { ..image, counts: corrected, background: none }.ring_near(ring.q) is some(expected)
    and peak.strength.is_near(expected.strength, 1e-4 * ring.area)
}

test "no one stray pixel makes a clear ring go missing, wherever it falls" (seed: u32) {
  var rng = random.new(seed)
  placement = Geometry { ..strip, beam_y_pixels: -100.0 * rng.float() }
  (rows, bins) = (rng.between(4, 16), rng.between(125, 260))
  seconds = 10.0.powi(rng.between(1, 7))
  ring = Gaussian { q: 1.3 + 0.4 * rng.float(), area: 5.0 + 20.0 * rng.float() }
  counts = with_counting_noise(edit rng, mean_counts([butter.halo, ring], placement, rows, seconds))
  var image = Image { counts, placement, bins, seconds }
  :named(peak) = image.verdict_at(ring.q) else panic("the ring is strong enough")

  // A weaker ring can be drowned by a stray that's too small to swamp the noise.
  least = if peak.strength > 30.0 * peak.noise { 1.0 } else { 100.0 }
  (row, q) = (rng.below(rows), ring.q + 0.02 * rng.normal())
  columns = List.filled_by(width, column => (plain.q(placement, column, row) - q).abs())
  column = columns.find_min_by(distance => distance) else panic("there are columns")
  image.counts[row * width + column] *= least * 10.0.pow(5.0 * rng.float().powi(2))
  expect image.verdict_at(ring.q) is not :absent
}

test "with no stray pixel, only a dark image leaves a ring unmeasured, even beside another" (
  seed: u32,
) {
  var rng = random.new(seed)
  placement = Geometry { ..strip, beam_y_pixels: -100.0 * rng.float().powi(3) }
  var parts = List.filled_by(rng.below(4), _ => Gaussian {
    q: 1.2 + 0.6 * rng.float(),
    area: 100.0 * rng.float().powi(2),
  })

  parts.push(Gaussian { ..butter.halo, area: 100.0 * F64(rng.below(2)) })

  // The rings may be brighter toward some rows.
  (seconds, unevenness) = (10.0.powi(rng.between(-5, 9)), rng.float().powi(8))
  var means = mean_counts(parts, placement, rng.between(3, 12), seconds)
  for pixel, edit mean in means { mean *= 1.0 + unevenness * F64(pixel / width) }

  counts = with_counting_noise(edit rng, means)
  image = Image { counts, placement, bins: rng.between(125, 260), seconds }
  findings = image.findings(:without_fit, everywhere[4..34])
  is_dark = counts_in_range(counts, counts, placement) == 0.0
  expect findings.verdicts.all(verdict => (verdict is :unmeasured) == is_dark)
}

test "a fit makes no ring of the melt in an image that flags all but a few rows" (seed: u32) {
  var rng = random.new(seed)
  placement = Geometry { ..strip, beam_y_pixels: 20.5 }
  var counts = mean_counts([butter.halo], placement, 41, 1e6)
  counts[..rng.between(0, 20) * width].fill(F64.nan())
  counts[rng.between(22, 41) * width..].fill(F64.nan())
  image = Image { counts, placement, bins: rng.between(125, 280), seconds: 1e6 }
  expect image.is_featureless(edit rng)
}

test "a fit makes no ring of a Lorentzian halo that's 1.25 times halo_width" (seed: u32) {
  check_lorentzian_halo(seed)
}

test "a Lorentzian halo's top isn't a ring, and nor is its flank" {
  check_lorentzian_halo(each(0, 7))
}

fn check_lorentzian_halo(seed: Int) {
  var rng = random.new(seed)
  (center, seconds) = (1.2 + 0.5 * rng.float(), 10.0.powi(rng.between(0, 9)))
  means = pixel_qs.map(q => 300.0 * seconds / (1.0 + (2.0 * (q - center) / 0.3125).powi(2)))
  var counts = with_counting_noise(edit rng, means)
  for pixel, edit count in counts { count /= plain.weight(strip, pixel % width, pixel / width) }
  image = Image { counts, bins: rng.between(125, 280), seconds }
  expect image.is_featureless(edit rng)
}

fn any_placement(edit rng: random.Rng) -> Geometry {
  Geometry { ..strip, beam_y_pixels: -100.0 * rng.float().powi(3), tilt_degrees: 5.0 * rng.float() }
}

test "a fit gets two forms' shares right, wherever the pixels fall in their bins" (seed: u32) {
  check_shares(each(Widths.all), seed)
}

// The doubted references only gain anything in a narrow range of shifts, between two even steps.
test "a fit finds the shift of forms I and III in a long exposure" { check_shares(:narrow, 40) }

fn check_shares(widths: Widths, seed: Int) {
  var rng = random.new(seed)
  (known, placement) = (widths.references(), any_placement(edit rng))
  (first, second) = cocoa.any_two_forms(edit rng)
  (share, shift) = (0.25 + 0.5 * rng.float(), 0.02 * rng.float() - 0.01)
  parts = known.crystals(first, 30.0 * share, shift)
    + known.crystals(second, 30.0 * (1.0 - share), shift)
    + [butter.halo]
  seconds = 10.0.powi(rng.between(4, 8))
  counts = with_counting_noise(edit rng, mean_counts(parts, placement, rng.between(3, 8), seconds))
  image = Image { counts, placement, bins: rng.between(125, 260), seconds }
  outcome = image.fitted(known)
  expect not outcome.is_unexplained()
  if cocoa.could_pass_for_v(widths, first, share) and outcome.groups() == ["V"] { return }
  expect outcome.groups() == [first, second] and outcome.share(first).is_near(share, 0.02)
}

test "no one stray pixel makes a fitted form absent, or credits it to another" (seed: u32) {
  var rng = random.new(seed)
  known = each(Widths.all).references()
  (form, placement) = (cocoa.any_of(edit rng, cocoa.forms), any_placement(edit rng))
  (rows, seconds) = (rng.between(4, 8), 10.0.powi(rng.between(2, 7)))
  parts = known.crystals(form, 30.0) + [butter.halo]
  var counts = with_counting_noise(edit rng, mean_counts(parts, placement, rows, seconds))
  (row, q) = (rng.below(rows), parts[rng.below(parts.size)].q + 0.01 * rng.normal())
  columns = List.filled_by(width, column => (plain.q(placement, column, row) - q).abs())
  column = columns.find_min_by(distance => distance) else panic("there are columns")
  counts[row * width + column] *= 10.0.pow(8.0 * rng.float().powi(2))
  image = Image { counts, placement, bins: rng.between(125, 260), seconds }
  outcome = image.fitted(known)
  expect outcome.verdict(form) is not :absent and not outcome.is_unexplained()
  expect outcome.credits_only(form)
}

// Picks one or two pixels that are over four widths from every listed ring. Two are most often side
// by side, in one bin or in neighboring ones.
fn any_far_pixels(
  edit rng: random.Rng,
  known: [Pattern],
  placement: Geometry,
  rows: Size,
) -> List<Int> {
  far = List.filled_by(width * rows, pixel => Int(pixel)).filter(pixel => {
    q = plain.q(placement, pixel % width, pixel / width)
    1.1 < q < 1.9
      and not known.any(pattern => pattern.comes_within(4.0, Ring { ..pattern.main, q }))
  })

  first = far[rng.below(far.size)]
  second = [first, first + 1, first + width, far[rng.below(far.size)]][rng.below(4)]
  if far.has(second) { [first, second] } else { [first] }
}

// Compares an image of one or two forms with the same one, where it or its background has strays.
fn check_far_strays(seed: Int, method: Method) {
  var rng = random.new(seed), known = Widths.narrow.references().patterns
  rng.shuffle(edit known)
  known.truncate(rng.between(2, 6))
  (placement, rows, bins) = (any_placement(edit rng), rng.between(2, 8), rng.between(125, 260))
  (seconds, background_seconds) = (10.0.powi(rng.between(1, 6)), 10.0.powi(rng.between(1, 6)))
  holder = Gaussian { q: 1.5, area: 1000.0 * rng.float(), width: 10.0 }
  parts = [butter.halo, Gaussian { ..holder, area: holder.area * (0.5 + 0.6 * rng.float()) }]
    + cocoa.crystals(known[0], 30.0)
    + cocoa.crystals(known[1], 10.0 * F64(rng.below(3)))
  var counts = with_counting_noise(edit rng, mean_counts(parts, placement, rows, seconds))
  var background = Background {
    counts: with_counting_noise(
      edit rng,
      mean_counts([holder], placement, rows, background_seconds),
    ),
    seconds: background_seconds,
  }

  clean = Image { counts, placement, bins, seconds, background }.findings(method, known)

  count = each(1.0, -1.0) * 10.0.pow(3.0 + 12.0 * rng.float())
  edit struck = if each(true, false) { counts } else { background.counts }
  for pixel in any_far_pixels(edit rng, known, placement, rows) { struck[pixel] = count }
  found = Image { counts, placement, bins, seconds, background }.findings(method, known)

  expect found.groups.map(group => group.forms) == clean.groups.map(group => group.forms)
  expect found.is_unexplained == clean.is_unexplained
  for index, group in clean.groups {
    expect found.share(found.groups[index]).is_near(clean.share(group), 0.01)
  }

  for form, verdict in clean.verdicts {
    expect verdict is :named(_) or found.verdicts[form] == verdict
  }
}

test "one or two strays that are far from every ring change no form or share" (seed: u32) {
  check_far_strays(seed, :without_fit)
}

test "one or two strays that are far from every ring change no fitted form or share" (seed: u32) {
  check_far_strays(seed, :with_fit)
}

test "two hot pixels that are all of a bin's aren't an unexplained ring, and cost no name" {
  check_far_strays(each(63, 228), :with_fit)
}

// The counts in range, of the pixels that the image doesn't flag.
fn counts_in_range(counts: [F64], image: [F64], placement: Geometry = strip) -> F64 {
  var total = 0.0
  for pixel, count in counts {
    q = plain.q(placement, pixel % width, pixel / width)
    if 1.1 <= q < 1.9 and not image[pixel].is_nan() { total += count }
  }

  total
}

// It may be nearly all at one end of the range, where a timeline needn't read it.
fn any_scattering(edit rng: random.Rng) -> List<F64> {
  parts = [
    Gaussian { q: 1.5, area: 1e3, width: 10.0 },
    Gaussian { q: 1.1, area: 1e4 * rng.float().powi(4), width: 0.1 },
    Gaussian { q: 1.1 + 0.8 * rng.float(), area: 10.0 * rng.float() },
  ]

  mean_counts(parts, strip, 4, 1.0)
}

test "a hot pixel in the background doesn't cost an image the counts in that bin" {
  var empty = List.filled(pixel_qs.size, 1000.0)
  counts =
    mean_counts([Gaussian { q: plain.q(strip, 50, 0), area: 1.0, width: 0.05 }], strip, 4, 1.0)
  scale = 0.26 * counts_in_range(empty, counts) / counts_in_range(counts, counts)
  empty[50] = 1e9
  image = Image {
    counts: counts.map(count => scale * count),
    bins: 125,
    seconds: 1.0,
    background: Background { counts: empty, seconds: 1.0 },
  }

  expect image.verdict_at(1.7) is :absent
}

test "an image is as if all flagged just when it has under a quarter of the background" (
  seed: u32,
) {
  var rng = random.new(seed)
  known = [one_ring_form(1.6 + 0.2 * rng.float())]
  (seconds, background_seconds) = (10.0.powi(rng.between(0, 4)), 10.0.powi(rng.between(1, 4)))
  rates = any_scattering(edit rng)
  var empty = rates.map(rate => rate * background_seconds)
  var counts = if rng.chance(0.5) { copy rates } else { any_scattering(edit rng) }
  counts[..rng.below(3) * width].fill(F64.nan())

  fraction = each(0.0, 0.24 * rng.float(), 0.24, 0.26, 0.26 + rng.float())
  scale = fraction * seconds * counts_in_range(rates, counts) / counts_in_range(counts, counts)
  for edit count in counts { count *= scale }

  // Hot pixels are no part of what the background gives, however many there are, and the image may
  // have them too. These are far from the ring, which one could swamp.
  has_background = rng.chance(0.8)
  is_in_both = has_background and rng.chance(0.5)
  for place in 0..rng.below(4) {
    first = (2 + rng.below(2)) * width + 15 + 45 * place + rng.below(30)
    for pixel in first..first + rng.between(1, 2) {
      empty[pixel] = 1e12
      if is_in_both { counts[pixel] = 1e12 }
    }
  }

  var image = Image { counts, bins: rng.between(125, 260), seconds }
  if has_background {
    image.background = Background { counts: empty, seconds: background_seconds }
  }

  is_dark = fraction == 0.0 or (has_background and fraction < 0.25)
  for method in Method.all {
    found = image.findings(method, known)
    expect (found == Findings { verdicts: [:unmeasured], groups: [] }) == is_dark
  }
}

test "the V that's most like bloom shows none, wherever its pixels fall, even beside another form" (
  seed: u32,
) {
  check_lookalike_of_bloom(seed)
}

test "a form that's too faint to name, or to tell from another, doesn't help V pass for bloom" {
  check_lookalike_of_bloom(each(1236, 2221, 3825, 9224))
}

fn check_lookalike_of_bloom(seed: Int) {
  var rng = random.new(seed)
  known = [Widths.narrow, Widths.wide][rng.below(2)].references()
  placement = any_placement(edit rng)
  share = 10.0 * known.named("V").main.width * rng.float()
  other = known.crystals(
    cocoa.any_of(edit rng, ["I", "II", "III", "IV"]),
    if rng.chance(0.3) { 30.0 * rng.float().powi(3) } else { 0.0 },
  )
  bloom = known.crystals("V", 30.0 * (1.0 - share)) + known.crystals("VI", 30.0 * share)
  v = lookalikes.most_like(bloom, known.crystals("V", 30.0 * (0.9 + 0.2 * rng.float())))
  seconds = 10.0.powi(rng.between(1, 8))
  means = mean_counts(v + [butter.halo] + other, placement, rng.between(2, 8), seconds)
  counts = with_counting_noise(edit rng, means)
  image = Image { counts, placement, bins: rng.between(125, 280), seconds }
  expect image.fitted(known).verdict("VI") is not :named(_)
}

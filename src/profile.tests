import random
import ./geometry { Geometry }
import ./in_order
import ./plain { Reading }

// From this far away, a few pixels all have a weight of 1, and fall in the first bin.
fn distant_detector(pixels: Size) -> Detector {
  placement = Geometry {
    wavelength_angstrom: 1.0,
    distance_mm: 1e6,
    pixel_size_mm: 0.1,
    beam_x_pixels: 0.0,
    beam_y_pixels: 0.0,
  }

  axis = Axis { q_min: 0.0, q_max: 1.0, bins: 2 }
  zeros = List.filled(pixels, F32(0))
  detector_of(View { geometry: placement, axis, width: pixels, height: 1 }, zeros, zeros, pixels, [
    :full,
    :full,
  ])
}

// The background was exposed for 7 s.
fn detector_of(
  view: View,
  mask: [F32],
  backgrounds: [F32],
  section_size: Size,
  details: [Detail],
) -> Detector {
  sections = List.filled_by(mask.size.ceil_div(section_size), index => {
    (start, end) = (index * section_size, min((index + 1) * section_size, mask.size))
    view.section(
      details,
      start,
      end - start,
      (edit part) => part.copy_from(mask[start..end]),
      (edit part) => part.copy_from(backgrounds[start..end]),
    )
  })

  Detector(view, details, sections, 7.0)
}

fn Detector.profile(self, image: [F32], exposure: Positive, kind: PixelType) -> Profile {
  stored = image.flat_map(count => copy bits_of(count, kind).le_bytes()[..kind.size()])
  @gather(exposure, kind, (start, edit bytes) => {
    bytes.copy_from(stored[start * kind.size()..][..bytes.size])
  })
}

fn Detector.bins(self, image: [F32], exposure: Positive, kind: PixelType = :float32) -> List<Bin> {
  @profile(image, exposure, kind).bins
}

fn bits_of(count: F32, kind: PixelType) -> u32 {
  if kind is :float32 { return count.bits() }
  u32.wrap(count.to_int() else (if kind is :int32 { -2 } else { -1 }))
}

fn bins_of(counts: [F32], exposure: Positive = 1.0) -> List<Bin> {
  distant_detector(counts.size).bins(counts, exposure)
}

test "even pixels have the noise of their count, and an empty bin has no intensity" {
  expect bins_of([100.0, 100.0, F32.nan(), 100.0, 100.0], exposure: 2.0) == [
    Bin {
      pixels: 4,
      intensity: Intensity { mean: 50.0, noise: 2.5, counting_noise: 2.5 },
      counts: 400.0,
    },
    Bin { pixels: 0, intensity: none },
  ]
}

test "a hot pixel adds as much noise as intensity" {
  expect bins_of([0.0, 4000.0, 0.0, 0.0])[0].intensity
    == Intensity { mean: 1000.0, noise: 1000.0, counting_noise: 250.0.sqrt() }
}

expect bins_of([9.0])[0].intensity == Intensity { mean: 9.0, noise: 3.0, counting_noise: 3.0 }
expect bins_of([3e38], exposure: 0.1) fails Overflow {}
expect bins_of(List.filled(16, F32(3e38)), exposure: 0.1) fails Overflow {}

test "a section with more pixels than a band has slots loses none" {
  size = each(65_535, 65_536, 140_000)
  bin = bins_of(List.filled_by(size, pixel => F32(pixel)))[0]
  expect bin.pixels == size
  expect bin.intensity is some(found) and (found.mean / F64(size - 1)).is_near(0.5, 1e-4)
}

data Pixel { count: u16?, background: u16?, is_masked: Bool }

fn any_pixel(edit rng: random.Rng) -> Pixel {
  Pixel {
    count: if rng.chance(0.1) { none } else { u16(rng.below(60_000)) },
    background: if rng.chance(0.1) { none } else { u16(rng.below(60_000)) },
    is_masked: rng.chance(0.2),
  }
}

fn as_read(count: u16?) -> F32 { count.map(n => F32(n)) else F32.nan() }

fn plain_offset(view: View, pixels: [Pixel], bin: Int) -> F64 {
  var qs = List<F64>()
  for index, pixel in pixels {
    if pixel.is_masked or pixel.background is none { continue }
    q = plain.q(view.geometry, index % view.width, index / view.width)
    if plain.bin(view.axis, q) == bin { qs.push(q) }
  }

  if qs.is_empty() { return 0.0 }
  (qs.sum() / F64(qs.size) - view.axis.center(bin)) / view.axis.bin_width()
}

fn any_view(edit rng: random.Rng) -> View {
  (width, height) = (rng.between(1, 40), rng.between(1, 20))
  placement = Geometry {
    wavelength_angstrom: 1.0,
    distance_mm: 80.0,
    pixel_size_mm: 1.0,
    beam_x_pixels: 30.0 * rng.float(),
    beam_y_pixels: 20.0 * rng.float(),
    tilt_degrees: 40.0 * rng.float(),
    tilt_direction_degrees: 360.0 * rng.float(),
  }

  axis = Axis { q_min: 0.3, q_max: 1.5, bins: rng.between(1, 30) }
  View { geometry: placement, axis, width, height }
}

test "each bin has exactly its unmasked pixels, however the image is cut up" (seed: u32) {
  var rng = random.new(seed)
  view = any_view(edit rng)
  View { geometry: placement, axis, width, height, .. } = view
  pixels = List.filled_by(width * height, _ => any_pixel(edit rng))
  mask = pixels.map(pixel => F32(Int(pixel.is_masked)))
  backgrounds = pixels.map(pixel => as_read(pixel.background))
  counts = pixels.map(pixel => as_read(pixel.count))
  details = List.filled(axis.bins, Detail.full)
  detector = detector_of(view, mask, backgrounds, rng.between(1, 800), details)
  for bin, centroid in detector.centroids {
    expect centroid.offset.is_near(plain_offset(view, pixels, bin), 1e-5)
  }

  bins = detector.bins(counts, 0.3, each(PixelType.all))
  expect in_order.agree(bins, in_order.bins(view, mask, backgrounds, 7.0, counts, 0.3))

  var expected = List.filled(axis.bins, List<F64>()), tolerances = List.filled(axis.bins, 0.0)
  for index, pixel in pixels {
    if pixel.is_masked { continue }
    (column, row) = (index % width, index / width)
    bin = plain.bin(axis, plain.q(placement, column, row)) else continue
    sample = Reading { count: F64(pixel.count else continue), exposure: 0.3 }
    background = Reading { count: F64(pixel.background else continue), exposure: 7.0 }
    weight = plain.weight(placement, column, row)
    expected[bin].push(plain.corrected(sample, background, weight))
    tolerances[bin] += plain.tolerance(sample, background, weight)
  }

  expect bins.map(bin => bin.pixels) == expected.map(values => Int(values.size))
  for index, bin in bins {
    expect (bin.intensity is none) == (bin.pixels == 0)
    intensity = bin.intensity else continue
    expect (intensity.mean * F64(bin.pixels)).is_near(expected[index].sum(), tolerances[index])
  }
}

test "the pixels that a bin counts are no further off its center than it says" (seed: u32) {
  var rng = random.new(seed)
  (view, flagged_share) = (any_view(edit rng), rng.float().powi(2))
  var pixels = List.filled_by(view.width * view.height, _ => any_pixel(edit rng))
  for edit pixel in pixels {
    if rng.chance(flagged_share) { pixel.count = none }
  }

  mask = pixels.map(pixel => F32(Int(pixel.is_masked)))
  backgrounds = pixels.map(pixel => as_read(pixel.background))
  details = List.filled(view.axis.bins, Detail.full)
  detector = detector_of(view, mask, backgrounds, rng.between(1, 800), details)
  gathered = detector.profile(pixels.map(pixel => as_read(pixel.count)), 1.0, each(PixelType.all))
  counted =
    pixels.map(pixel => Pixel { ..pixel, is_masked: pixel.is_masked or pixel.count is none })
  for bin, offset in gathered.offsets {
    expect plain_offset(view, counted, bin).abs() <= offset.abs() + 1e-5 and offset.abs() <= 0.5
  }
}

test "flagged pixels move a bin's offset only as far as they could" {
  centroid = Centroid { pixels: 10, offset: -0.125 }
  expect [10, 8, 2].map(counted => centroid.furthest_offset(counted)) == [0.125, 0.28125, 0.5]
}

test "a bin with less detail has the same mean, or one that's above the bound" (seed: u32) {
  var rng = random.new(seed)
  placement = Geometry {
    wavelength_angstrom: 1.0,
    distance_mm: 40.0,
    pixel_size_mm: 1.0,
    beam_x_pixels: 30.0 * rng.float(),
    beam_y_pixels: 10.0 * rng.float(),
  }

  axis = Axis { q_min: 0.0, q_max: 3.0, bins: each(8, 300) }
  view = View { geometry: placement, axis, width: 30, height: 10 }
  pixels = List.filled_by(300, _ => any_pixel(edit rng))
  mask = pixels.map(pixel => F32(Int(pixel.is_masked)))
  backgrounds = pixels.map(pixel => as_read(pixel.background))
  (kind, offset) = each((PixelType.int32, F32(0)), (PixelType.float32, F32(-1e9)))
  counts = pixels.map(pixel => as_read(pixel.count) + offset)
  details = List.filled_by(axis.bins, _ => Detail.all[rng.below(Detail.all.size)])

  whole = detector_of(view, mask, backgrounds, 200, List.filled(axis.bins, Detail.full))
  part = detector_of(view, mask, backgrounds, 200, details)
  expect not part.could_miss_overflow(1000.0, :int32)  // Or no timeline would be fast.
  Profile { bins: found, offsets, .. } = part.profile(counts, 1000.0, kind)
  expected = whole.profile(counts, 1000.0, kind)
  lowest = part.lowest_bounded_mean(1000.0, kind)
  for index, bin in expected.bins {
    match details[index] {
      :full => expect found[index] == bin and offsets[index] == expected.offsets[index]
      :mean => expect found[index] == Bin {
        ..bin,
        intensity: bin.intensity.map(exact => Intensity {
          mean: exact.mean,
          noise: F64.infinity(),
        }),
      }
      :bounded => {
        expect found[index].intensity is none
        if bin.intensity is some(intensity) { expect intensity.mean >= lowest }
      }
      :skipped => expect found[index].intensity is none
    }
  }
}

test "an integer pixel isn't safe to leave out if its weight could make it overflow" {
  // The pixel is far to the side, with a weight of about 3.5e17.
  placement = Geometry {
    wavelength_angstrom: 1.0,
    distance_mm: 1e-6,
    pixel_size_mm: 1.0,
    beam_x_pixels: 0.0,
    beam_y_pixels: 0.0,
  }

  axis = Axis { q_min: 0.0, q_max: 20.0, bins: 1 }
  view = View { geometry: placement, axis, width: 1, height: 1 }
  expect detector_of(view, [0.0], [0.0], 1, [:full]).bins([1e6], 1.0, :int32) fails Overflow {}
  part = detector_of(view, [0.0], [0.0], 1, [each(Detail.skipped, Detail.bounded, Detail.mean)])
  expect part.could_miss_overflow(1.0, :int32) and not part.could_miss_overflow(1e9, :int32)
}

// The plain way to gather a profile: every pixel of the image, one at a time and in order.
//
// Unlike plain.tests, it rounds each pixel to an F32 just as the program does, so only the order of
// their F64 sums sets the two apart.
import ./geometry { no_bin }
import ./profile { Bin, Intensity, Overflow }
import ./sections { View }

pub fn bins(
  view: View,
  mask: [F32],
  backgrounds: [F32],
  background_exposure: F64,
  counts: [F32],
  exposure: F64,
) -> List<Bin> {
  map = geometry.map_pixels(view.geometry, view.axis, view.width, 0, counts.size)
  (scale, background_scale) = (F32(1.0 / exposure), F32(1.0 / background_exposure))
  var totals = List.filled(view.axis.bins, Sums {})
  for pixel, bin in map.bins {
    (count, background, weight) = (counts[pixel], backgrounds[pixel], map.weights[pixel])
    if bin == no_bin or mask[pixel] != 0.0 or count.is_nan() or background.is_nan() { continue }
    intensity = F64((count * scale - background * background_scale) * weight)
    (gain, background_gain) = (scale * weight, background_scale * weight)
    variance = count.abs() * gain * gain + background.abs() * background_gain * background_gain
    edit sums = totals[bin]
    sums.pixels += 1
    sums.counts += F64(count)
    sums.intensity += intensity
    sums.variance += F64(variance)
    sums.squares += intensity * intensity
    sums.background += F64(background * background_gain)
  }

  totals.map(sums => sums.bin())
}

data Sums {
  pixels: Int = 0,
  counts: F64 = 0.0,
  intensity: F64 = 0.0,
  variance: F64 = 0.0,
  squares: F64 = 0.0,
  background: F64 = 0.0,
}

fn Sums.bin(self) -> Bin {
  if @pixels == 0 { return Bin { pixels: 0, intensity: none } }
  if not (@intensity.is_finite() and @variance.is_finite()) { fail Overflow {} }
  count = F64(@pixels)
  mean = @intensity / count
  scatter = if @pixels > 1 { (@squares - @intensity * mean) / (count - 1.0) } else { 0.0 }
  noise = (max(@variance / count, scatter) / count).sqrt()
  counting_noise = (@variance / count / count).sqrt()
  intensity = Intensity { mean, noise, counting_noise, background: @background / count }
  Bin { pixels: @pixels, intensity, counts: @counts }
}

pub fn agree(found: [Bin], expected: [Bin]) -> Bool {
  if found.map(bin => bin.pixels) != expected.map(bin => bin.pixels) { return false }
  for index, bin in found {
    (some(a), some(b)) = (bin.intensity, expected[index].intensity) else {
      if bin != expected[index] { return false }
      continue
    }

    if not bin.counts.is_near(expected[index].counts, 1e-12 * bin.counts.abs()) { return false }
    tolerance = 1e-12 * (b.mean.abs() + b.noise)
    if not (a.mean.is_near(b.mean, tolerance) and a.noise.is_near(b.noise, tolerance)) {
      return false
    }

    if not a.counting_noise.is_near(b.counting_noise, tolerance) { return false }
    if not a.background.is_near(b.background, 1e-12 * b.background.abs()) { return false }
  }

  true
}

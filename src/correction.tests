import random
import ./plain { Reading }

test "one pixel, worked by hand" {
  // 100 counts in 2 s, less 40 in 4 s, on a pixel with a third of the solid angle.
  var intensities = [F32(0)], variances = [F32(0)]
  scales = Scales { sample: 0.5, background: 0.25 }
  correct([100.0], [40.0], [3.0], scales, edit intensities, edit variances)
  expect intensities == [120.0] and variances == [247.5]
}

test "corrected intensities match the plain version" (pixels: List<(u32, u32)>, seed: u32) {
  var rng = random.new(seed)
  (exposure, background_exposure) = ((3.0 * rng.normal()).exp(), (3.0 * rng.normal()).exp())
  weights = pixels.map(_ => rng.normal().exp())
  var intensities = List.filled(pixels.size, F32(0)), variances = List.filled(pixels.size, F32(0))
  correct(
    pixels.map(pixel => F32(pixel.0)),
    pixels.map(pixel => F32(pixel.1)),
    weights.map(weight => F32(weight)),
    Scales { sample: F32(1.0 / exposure), background: F32(1.0 / background_exposure) },
    edit intensities,
    edit variances,
  )

  for i, (count, background_count) in pixels {
    sample = Reading { count: F64(count), exposure }
    background = Reading { count: F64(background_count), exposure: background_exposure }
    expected = plain.corrected(sample, background, weights[i])
    expect F64(intensities[i]).is_near(expected, plain.tolerance(sample, background, weights[i]))
  }
}

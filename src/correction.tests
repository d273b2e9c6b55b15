import random
import ./plain { Reading }

test "one pixel, worked by hand" {
  // 100 counts in 2 s, less 40 in 4 s, on a pixel with a third of the solid angle.
  scales = Scales { sample: 0.5, background: 0.25 }
  expect intensity(100.0, 40.0, 3.0, scales) == 120.0

  // A negative count, in the sample or the background, is as noisy as a positive one.
  expect variance(each(100.0, -100.0), each(40.0, -40.0), 3.0, scales) == 247.5
}

test "corrected intensities match the plain version" (pixels: List<(u32, u32)>, seed: u32) {
  var rng = random.new(seed)
  (exposure, background_exposure) = ((3.0 * rng.normal()).exp(), (3.0 * rng.normal()).exp())
  weights = pixels.map(_ => rng.normal().exp())
  scales = Scales(exposure, background_exposure)
  (sign, background_sign) = (each(1, -1), each(1, -1))
  for i, pixel in pixels {
    (count, background_count) = (sign * pixel.0, background_sign * pixel.1)
    sample = Reading { count: F64(count), exposure }
    background = Reading { count: F64(background_count), exposure: background_exposure }
    expected = plain.corrected(sample, background, weights[i])
    found = intensity(F32(count), F32(background_count), F32(weights[i]), scales)
    expect F64(found).is_near(expected, plain.tolerance(sample, background, weights[i]))
  }
}

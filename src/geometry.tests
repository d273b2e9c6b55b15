import random
import ./plain

// The first pixel is on the beam, and the next is as far to the side as the sample is in front.
const upright = Geometry {
  wavelength_angstrom: 1.0,
  distance_mm: 100.0,
  pixel_size_mm: 100.0,
  beam_x_pixels: 0.5,
  beam_y_pixels: 0.5,
}

const hundredths = Axis { q_min: 0.0, q_max: 10.0, bins: 1000 }

test "an upright detector, worked by hand" {
  // At 45 degrees, q is 4π sin(22.5°) = 4.809, and the solid angle falls by cos³(45°).
  map = map_pixels(upright, hundredths, 2, 0, 2)
  expect map.bins == [0, 480]
  expect map.weights[0] == 1.0 and map.weights[1].is_near(2.82843, 1e-5)
}

test "a tilted detector, worked by hand" {
  // Leaning away by 30 degrees puts the pixel √3 distances away, at 30 degrees, where q is 3.252.
  leaning = Geometry { ..upright, tilt_degrees: 30.0 }
  map = map_pixels(leaning, hundredths, 2, 0, 2)
  expect map.bins == [0, 325]
  expect map.weights[1].is_near(6.0, 1e-5)

  leaning_down = Geometry { ..leaning, tilt_direction_degrees: 90.0 }
  expect map_pixels(leaning_down, hundredths, 1, 0, 2).bins == [0, 325]
}

test "a bin has its lower edge, and not its upper one" {
  axis = Axis { q_min: 1.0, q_max: 2.0, bins: 4 }
  expect [0.99, 1.0, 1.25, 2.0.nextafter(0.0), 2.0, F64.nan()].map(q => axis.bin_of(q))
    == [no_bin, 0, 1, 3, no_bin, no_bin]
}

test "every pixel has the plain version's bin and weight" (seed: u32) {
  var rng = random.new(seed)
  (width, height) = (rng.between(1, 70), rng.between(1, 8))
  geometry = Geometry {
    wavelength_angstrom: 0.5 + rng.float(),
    distance_mm: 10.0 + 300.0 * rng.float(),
    pixel_size_mm: 0.05 + 3.0 * rng.float(),
    beam_x_pixels: 100.0 * rng.float() - 20.0,
    beam_y_pixels: 40.0 * rng.float() - 20.0,
    tilt_degrees: 170.0 * rng.float() - 85.0,
    tilt_direction_degrees: 360.0 * rng.float(),
  }

  axis = Axis { q_min: rng.float(), q_max: 1.0 + 9.0 * rng.float(), bins: rng.between(1, 200) }
  map = map_pixels(geometry, axis, width, 0, width * height)
  expect map.bins.size == width * height
  for pixel, bin in map.bins {
    (column, row) = (pixel % width, pixel / width)
    expect bin == (plain.bin(axis, plain.q(geometry, column, row)) else no_bin)
    expect (F64(map.weights[pixel]) / plain.weight(geometry, column, row)).is_near(1.0, 1e-7)
  }

  start = rng.below(width * height)
  size = rng.between(0, width * height - start)
  part = map_pixels(geometry, axis, width, start, size)
  expect part.bins == map.bins[start..][..size] and part.weights == map.weights[start..][..size]
}

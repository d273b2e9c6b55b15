// The plain version: textbook formulas, one pixel at a time, in F64. It calls none of the program.
import math { pi }
import ./geometry { Axis, Geometry }

type Vector = [F64; 3]

fn dot(a: Vector, b: Vector) -> F64 { a[0] * b[0] + a[1] * b[1] + a[2] * b[2] }

fn cross(a: Vector, b: Vector) -> Vector {
  [a[1] * b[2] - a[2] * b[1], a[2] * b[0] - a[0] * b[2], a[0] * b[1] - a[1] * b[0]]
}

// Turns a vector as the tilt turns the detector, by Rodrigues' formula.
fn tilted(geometry: Geometry, vector: Vector) -> Vector {
  angle = geometry.tilt_degrees.to_radians()
  direction = geometry.tilt_direction_degrees.to_radians()
  hinge = [direction.sin(), -direction.cos(), 0.0]
  var turned = [0.0; 3]
  for k in 0..3 {
    turned[k] = vector[k] * angle.cos()
      + cross(hinge, vector)[k] * angle.sin()
      + hinge[k] * dot(hinge, vector) * (1.0 - angle.cos())
  }

  turned
}

// From the sample to a pixel's center, in mm. The beam runs along the last axis.
fn ray(geometry: Geometry, column: Int, row: Int) -> Vector {
  x = (F64(column) + 0.5 - geometry.beam_x_pixels) * geometry.pixel_size_mm
  y = (F64(row) + 0.5 - geometry.beam_y_pixels) * geometry.pixel_size_mm
  offset = tilted(geometry, [x, y, 0.0])
  [offset[0], offset[1], offset[2] + geometry.distance_mm]
}

pub fn q(geometry: Geometry, column: Int, row: Int) -> F64 {
  [x, y, z] = ray(geometry, column, row)
  two_theta = x.hypot(y).atan2(z)
  4.0 * pi * (two_theta / 2.0).sin() / geometry.wavelength_angstrom
}

pub fn weight(geometry: Geometry, column: Int, row: Int) -> F64 {
  to_pixel = ray(geometry, column, row)
  length = dot(to_pixel, to_pixel).sqrt()
  incidence_cos = dot(to_pixel, tilted(geometry, [0.0, 0.0, 1.0])) / length
  (length / geometry.distance_mm).powi(2) / incidence_cos
}

pub fn bin(axis: Axis, at_q: F64) -> Int? {
  if at_q < axis.q_min { return none }
  for index in 0..axis.bins {
    upper_edge = axis.q_min + (axis.q_max - axis.q_min) * F64(index + 1) / F64(axis.bins)
    if at_q < upper_edge { return index }
  }

  none
}

pub data Reading { count: F64, exposure: F64 }

pub fn corrected(sample: Reading, background: Reading, pixel_weight: F64) -> F64 {
  (sample.count / sample.exposure - background.count / background.exposure) * pixel_weight
}

// The subtraction can leave almost nothing, so the tolerance is relative to what went into it.
pub fn tolerance(sample: Reading, background: Reading, pixel_weight: F64) -> F64 {
  rates = sample.count.abs() / sample.exposure + background.count.abs() / background.exposure
  1e-6 * rates * pixel_weight
}

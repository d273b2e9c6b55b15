// Works out the scattering angle of each pixel, and from it the pixel's profile bin.
//
// An angle 2θ is expressed as q = 4π sin(θ) / wavelength, in 1/Å. Crystal planes that are d apart
// make a ring at q = 2π / d on any instrument.
import json { Json }
import math { tau }

// The range is far wider than any instrument needs. It keeps the products of these numbers finite.
pub type Positive = F64 where 1e-9 <= it <= 1e9, "must be from 1e-9 to 1e9"

type Coordinate = F64 where -1e9 <= it <= 1e9, "must be from -1e9 to 1e9"
type Tilt = F64 where -90.0 < it < 90.0, "must be between -90 and 90"

// A flat detector with square pixels. The first pixel's center is at x = 0.5, y = 0.5.
pub data Geometry is Json {
  wavelength_angstrom: Positive,
  distance_mm: Positive,  // Along the beam, from the sample to the detector's plane.
  pixel_size_mm: Positive,
  beam_x_pixels: Coordinate,
  beam_y_pixels: Coordinate,
  tilt_degrees: Tilt = 0.0,
  tilt_direction_degrees: F64 = 0.0,  // The side that leans away: 0 for +x, and 90 for +y.
}

// Returns none for a q that the wavelength can't reach.
pub fn Geometry.two_theta_degrees(self, q: F64) -> F64? {
  theta_sin = q * @wavelength_angstrom / (2.0 * tau)
  if theta_sin <= 1.0 { 2.0 * theta_sin.asin().to_degrees() } else { none }
}

// Stands for a pixel that's masked or out of range.
pub const no_bin: u16 = 65_535

// Bins of equal width. Each has its lower edge, and not its upper one.
pub data Axis is Json { q_min: F64, q_max: Positive, bins: BinCount }
  where 0.0 <= q_min < q_max, "q_min must be at least 0, and below q_max"

type BinCount = Int where 1 <= it <= no_bin

pub fn Axis.bin_width(self) -> F64 { (@q_max - @q_min) / F64(@bins) }

pub fn Axis.center(self, bin: Int) -> F64 { @q_min + (F64(bin) + 0.5) * @bin_width() }

pub proof fn Axis.centers_rise(self, low: Int, high: Int) {
  require -@bins <= low <= high <= 2 * @bins

  claim -1e15 <= @center(low) <= @center(high) <= 1e15

  prove 0.0 <= @bin_width() <= 2e9
}

// The bins from `start` up to `end`, which is left out.
pub data BinRange { start: Int, end: Int }

pub fn Axis.bins_near(self, q: F64, reach: F64) -> BinRange {
  @bins_within(reach, bin => @center(bin) - q)
}

// Returns the bins whose offset is within `reach` of 0. Offsets mustn't fall from bin to bin.
pub fn Axis.bins_within(self, reach: F64, offset: fn(Int) -> F64) -> BinRange {
  BinRange {
    start: @first_bin_where(bin => offset(bin) >= -reach),
    end: @first_bin_where(bin => offset(bin) > reach),
  }
}

fn Axis.first_bin_where(self, is_reached: fn(Int) -> Bool) -> Int {
  claim 0 <= result <= @bins
  claim result == 0 or not is_reached(result - 1)
  claim result == @bins or is_reached(result)

  var low = 0, high: Int = @bins
  while low < high {
    middle = (low + high) / 2
    if is_reached(middle) { high = middle } else { low = middle + 1 }
  }

  low
}

pub inline fn Axis.bin_of(self, q: F64) -> u16 {
  claim if @q_min <= q < @q_max { result < @bins } else { result == no_bin }

  // Rounding can carry a q just under q_max past the last bin, which is where it belongs.
  bin = ((q - @q_min) / @bin_width()).to_int_clamped(0, @bins - 1)
  if (@q_min <= q) & (q < @q_max) { u16(bin) } else { no_bin }
}

// How far q is from the center of its bin, in bins.
inline fn Axis.offset_of(self, q: F64) -> F32 {
  position = (q - @q_min) / @bin_width()
  F32(position - position.floor() - 0.5)
}

// What's known of each pixel before any image is read, row by row.
pub data PixelMap {
  bins: List<u16>,

  // Makes up for a pixel's distance and slant. It's the solid angle of a pixel that faces the
  // sample at the beam's center, divided by this one's.
  weights: List<F32>,

  offsets: List<F32>,  // From the center of its bin, in bins.
} where bins.size == weights.size

// Maps `size` pixels from `start` on, in an image whose rows have `width` each.
pub fn map_pixels(
  geometry: Geometry,
  axis: Axis,
  width: Size,
  start: Size,
  size: Size,
) -> PixelMap {
  require width > 0

  // A pixel's bin and weight depend on where it is, and not on how the image is cut up.
  claim result.bins.size == size
  claim every i in 0..size {
    is_mapped(result.bins[i], result.weights[i], axis, geometry.ray(width, start + i))
  }

  var bins = List.filled(size, u16(0)), weights = List.filled(size, F32(0)), done: Size = 0
  var offsets = List.filled(size, F32(0))
  while done < size {
    invariant every i in 0..done {
      is_mapped(bins[i], weights[i], axis, geometry.ray(width, start + i))
    }

    (row, column) = ((start + done) / width, (start + done) % width)
    end = min(done + width - column, size)
    map_row(
      geometry,
      axis,
      row,
      column,
      edit bins[done..end],
      edit weights[done..end],
      edit offsets[done..end],
    )

    done = end
  }

  PixelMap { bins, weights, offsets }
}

spec fn is_mapped(bin: u16, weight: F32, axis: Axis, ray: Ray) -> Bool {
  bin == axis.bin_of(ray.q) and identical(weight, ray.weight)
}

// The ray to one of an image's pixels, which are counted row by row.
pub spec fn Geometry.ray(self, width: Size, pixel: Int) -> Ray {
  require width > 0, 0 <= pixel <= Int.max_value()

  Plane(self).ray(F64(pixel % width), F64(pixel / width))
}

simd fn map_row(
  geometry: Geometry,
  axis: Axis,
  row: Int,
  first_column: Size,
  edit bins: [u16],
  edit weights: [F32],
  edit offsets: [F32],
) {
  require weights.size == bins.size, offsets.size == bins.size

  claim every i in 0..bins.size {
    is_mapped(bins[i], weights[i], axis, Plane(geometry).ray(F64(first_column + i), F64(row)))
  }

  plane = Plane(geometry)
  for i in 0..bins.size {
    ray = plane.ray(F64(first_column + i), F64(row))
    bins[i] = axis.bin_of(ray.q)
    weights[i] = ray.weight
    offsets[i] = axis.offset_of(ray.q)
  }
}

// The part of a geometry's arithmetic that its pixels share. Lengths are in units of its distance.
data Plane {
  beam_x: F64,
  beam_y: F64,
  pitch: F64,
  tilt_cos: F64,
  tilt_sin: F64,
  direction_cos: F64,
  direction_sin: F64,
  foreshortening: F64,
  wavenumber: F64,
}

inline fn Plane.new(geometry: Geometry) -> Plane {
  tilt = geometry.tilt_degrees.to_radians()
  direction = geometry.tilt_direction_degrees.to_radians()
  Plane {
    beam_x: geometry.beam_x_pixels,
    beam_y: geometry.beam_y_pixels,
    pitch: geometry.pixel_size_mm / geometry.distance_mm,
    tilt_cos: tilt.cos(),
    tilt_sin: tilt.sin(),
    direction_cos: direction.cos(),
    direction_sin: direction.sin(),
    foreshortening: 1.0 / tilt.cos(),
    wavenumber: tau / geometry.wavelength_angstrom,
  }
}

pub data Ray { q: F64, weight: F32 }

// This works in F64, so that rounding almost never decides which side of a bin's edge a pixel is
// on.
inline fn Plane.ray(self, column: F64, row: F64) -> Ray {
  (x, y) = ((column + 0.5 - @beam_x) * @pitch, (row + 0.5 - @beam_y) * @pitch)
  up_slope = x * @direction_cos + y * @direction_sin
  along_hinge = y * @direction_cos - x * @direction_sin
  across_hinge = up_slope * @tilt_cos
  depth = 1.0 + up_slope * @tilt_sin
  radius_squared = across_hinge * across_hinge + along_hinge * along_hinge
  path = (radius_squared + depth * depth).sqrt()

  // The chord between the directions of the beam and the scattered ray is 2 sin(θ), so this needs
  // no trigonometry.
  chord = (radius_squared + (path - depth) * (path - depth)).sqrt() / path
  Ray { q: @wavenumber * chord, weight: F32(path * path * path * @foreshortening) }
}

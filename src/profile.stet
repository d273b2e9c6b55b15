// Gathers an image's corrected pixels into a profile of intensity against scattering angle.
import ./correction { Scales }
import ./geometry { Axis, Geometry, PixelMap, Positive, no_bin }

// Counts per second, with one standard error.
pub data Intensity { mean: F64, noise: F64 }

// A bin with no pixels has no intensity.
pub data Bin { pixels: Int, intensity: Intensity? }

pub data Profile { axis: Axis, bins: List<Bin> }

// A corrected pixel or its variance is too large for an F32.
pub data Overflow {}

// What all the images of a series share.
pub type Detector {
  pub readonly width: Size,
  pub readonly height: Size,
  axis: Axis,
  map: PixelMap,
  background: List<F32>,
  background_scale: F32 = 0.0,
}

pub fn Detector.new(placement: Geometry, axis: Axis, width: Size, height: Size) -> Detector {
  map = geometry.map_pixels(placement, axis, width, height)
  background = List.filled(map.bins.size, F32(0))
  Detector { width, height, axis, map, background }
}

// Leaves out each pixel that isn't 0 in the mask.
pub fn Detector.apply_mask(edit self, mask: [F32]) {
  require mask.size == @map.bins.size

  for pixel, value in mask {
    if value != 0.0 { @map.bins[pixel] = no_bin }
  }
}

pub fn Detector.set_background(edit self, take counts: List<F32>, exposure: Positive) {
  require counts.size == @map.bins.size

  mask_flagged(counts, edit @map.bins[..])
  @background = counts
  @background_scale = F32(1.0 / exposure)
}

simd fn mask_flagged(counts: [F32], edit bins: [u16]) {
  require bins.size == counts.size

  for i in 0..counts.size {
    bins[i] = if counts[i].is_nan() { no_bin } else { bins[i] }
  }
}

// Takes one image, a block at a time.
pub type Gatherer {
  detector: read Detector,
  scales: Scales,
  tallies: List<Tally>,
  next_pixel: Size = 0,

  // Room for one block, which is kept so that each block needn't allocate.
  bins: List<u16> = [],
  intensities: List<F32> = [],
  variances: List<F32> = [],
}

pub fn Gatherer.new(detector: Detector, exposure: Positive) -> Gatherer {
  scales = Scales { sample: F32(1.0 / exposure), background: detector.background_scale }
  Gatherer { detector, scales, tallies: List.filled(detector.axis.bins, Tally {}) }
}

// Adds the image's next pixels. A flagged one is NaN.
pub fn Gatherer.add(edit self, counts: [F32]) {
  size = counts.size
  (start, end) = (@next_pixel, @next_pixel + size)
  @next_pixel = end

  @bins.clear()
  @bins.extend(@detector.map.bins[start..end])
  mask_flagged(counts, edit @bins)

  @intensities.grow_to(size, 0.0)
  @variances.grow_to(size, 0.0)
  correction.correct(
    counts,
    @detector.background[start..end],
    @detector.map.weights[start..end],
    @scales,
    edit @intensities[..size],
    edit @variances[..size],
  )

  gather(@bins, @intensities[..size], @variances[..size], edit @tallies)
}

pub fn Gatherer.finish(self) -> Profile {
  require @next_pixel == @detector.map.bins.size

  Profile { axis: @detector.axis, bins: @tallies.map(tally => tally.bin()) }
}

// The sums of a bin's intensities, variances and squared intensities, and its count of pixels.
// They're one vector, so that a pixel takes one load, one addition and one store.
type Tally { sums: [F64; 4] = [0.0; 4] }

simd fn gather(bins: [u16], intensities: [F32], variances: [F32], edit tallies: [Tally]) {
  require intensities.size == bins.size, variances.size == bins.size, tallies.size <= no_bin

  // Each pixel is added once to its own bin, and to no other.
  claim every index in 0..tallies.size {
    identical(
      tallies[index],
      tallied((old tallies)[index], index, bins, intensities, variances, bins.size),
    )
  }

  for i, bin in bins {
    if bin != no_bin {
      tallies[bin] = tallies[bin].plus(intensities[i], variances[i])
    }
  }
}

// A bin's tally after the first `count` pixels.
spec fn tallied(
  start: Tally,
  bin: Int,
  bins: [u16],
  intensities: [F32],
  variances: [F32],
  count: Int,
) -> Tally {
  if not (0 < count <= min(bins.size, min(intensities.size, variances.size))) { return start }
  last = count - 1
  before = tallied(start, bin, bins, intensities, variances, last)
  if bins[last] == bin { before.plus(intensities[last], variances[last]) } else { before }
}

inline fn Tally.plus(self, intensity: F64, variance: F64) -> Tally {
  terms = [intensity, variance, intensity * intensity, 1.0]
  var sums = @sums
  for k in 0..4 { sums[k] += terms[k] }
  Tally { sums }
}

// The noise is the larger of what counting photons predicts and what the pixels' scatter shows. The
// first holds where photons are few. The second keeps one hot pixel from passing for a ring.
fn Tally.bin(self) -> Bin {
  [sum, variance, sum_of_squares, count] = @sums
  if count == 0.0 { return Bin { pixels: 0, intensity: none } }
  if not (sum.is_finite() and variance.is_finite()) { fail Overflow {} }

  mean = sum / count
  scatter = if count > 1.0 { (sum_of_squares - sum * mean) / (count - 1.0) } else { 0.0 }
  noise = (max(variance / count, scatter) / count).sqrt()
  pixels = count.to_int() else panic("it's a count of pixels")
  Bin { pixels, intensity: Intensity { mean, noise } }
}

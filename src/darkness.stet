// Finds the images that lost the beam, and so say nothing of the sample.
import ./geometry { Positive }
import ./profile { Bin, Detector, Profile }
import ./strays

// An image is dark if it has no counts, or under this fraction of those that the background gives.
const least_fraction = 0.25

// What the background counted in all of a bin's unmasked pixels, apart from any that's hot.
data Baseline { bin: Size, pixels: Int, counts: F64, is_read: Bool, is_hot: Bool = false }

// What each image is compared with.
pub type Beam { baselines: List<Baseline>, background_exposure: Positive? }

pub fn Beam.new(detector: Detector) -> Beam {
  var baselines = List.filled_by(detector.details.size, bin => Baseline {
    bin,
    pixels: detector.centroids[bin].pixels,
    counts: max(detector.background_counts[bin], 0.0),
    is_read: detector.details[bin] is :mean | :full,
  })

  baselines.retain(baseline => baseline.pixels > 0)
  levels = strays.sustained(baselines.map(baseline => baseline.counts / F64(baseline.pixels)))
  for index, edit baseline in baselines {
    // No ring's top is twice what the bins around it sustain, and chance doesn't add 25 photons.
    usual = levels[index] * F64(baseline.pixels)
    if baseline.counts > 2.0 * usual + 25.0 { (baseline.counts, baseline.is_hot) = (usual, true) }
  }

  Beam { baselines, background_exposure: detector.background_exposure }
}

// Returns the profile as it is, or with every pixel flagged if the image is dark. Returns none if
// that depends on bins that weren't read.
pub fn Beam.screen(self, take image: Profile, exposure: Positive) -> Profile? {
  // A bin that wasn't read is taken at its darkest, with no counts and no flagged pixels.
  counts = @counts_in(image)
  background = @baselines.sum(baseline => {
    pixels = if baseline.is_read { image.bins[baseline.bin].pixels } else { baseline.pixels }
    baseline.counts * (F64(pixels) / F64(baseline.pixels))
  })

  // One negative pixel mustn't cancel the rest of the image.
  total = counts.sum(count => max(count, 0.0))
  expected = @background_exposure.map(seconds => background * exposure / seconds) else 0.0
  if counts.any(count => count != 0.0) and total >= least_fraction * expected { return image }
  if not @baselines.all(baseline => baseline.is_read) { return none }
  image.bins.fill(Bin { pixels: 0, intensity: none })
  image
}

// For each baseline. A pixel that's hot in the background may be so in the image too, beam or not.
fn Beam.counts_in(self, image: Profile) -> List<F64> {
  bins = @baselines.map(baseline => image.bins[baseline.bin])
  var counts = bins.map(bin => bin.counts)
  if not @baselines.any(baseline => baseline.is_hot) { return counts }
  levels = strays.sustained(bins.map(bin => max(bin.counts, 0.0) / F64(max(bin.pixels, 1))))
  for index, baseline in @baselines {
    if baseline.is_hot { counts[index] = levels[index] * F64(bins[index].pixels) }
  }

  counts
}

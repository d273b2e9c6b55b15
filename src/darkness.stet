// Finds the images that lost the beam, and so say nothing of the sample.
import ./geometry { Positive }
import ./profile { Bin, Detector, Profile }
import ./strays

// An image is dark if it has no counts, or under this fraction of those that the background gives.
const least_fraction = 0.25

// What the background counted, in all of a bin's unmasked pixels.
data Baseline { bin: Size, pixels: Int, counts: F64, is_read: Bool }

// What each image is compared with.
pub type Beam { baselines: List<Baseline>, background_exposure: Positive? }

pub fn Beam.new(detector: Detector) -> Beam {
  all = List
    .filled_by(detector.details.size, bin => Baseline {
      bin,
      pixels: detector.centroids[bin].pixels,
      counts: max(detector.background_counts[bin], 0.0),
      is_read: detector.details[bin] is :mean | :full,
    })
    .filter(baseline => baseline.pixels > 0)

  var baselines = List<Baseline>()
  for index, level in strays.sustained(all.map(found => found.counts / F64(found.pixels))) {
    if not all[index].has_a_hot_pixel(level) { baselines.push(all[index]) }
  }

  Beam { baselines, background_exposure: detector.background_exposure }
}

// `level` is the count for each pixel that the bins around it sustain. No ring's top is twice that,
// and chance doesn't add 25 photons more.
fn Baseline.has_a_hot_pixel(self, level: F64) -> Bool {
  @counts > 2.0 * level * F64(@pixels) + 25.0
}

// Returns the profile as it is, or with every pixel flagged if the image is dark. Returns none if
// that depends on bins that weren't read.
pub fn Beam.screen(self, take image: Profile, exposure: Positive) -> Profile? {
  // A bin that wasn't read is taken at its darkest, with no counts and no flagged pixels.
  var counts = 0.0, background = 0.0
  for baseline in @baselines {
    bin = image.bins[baseline.bin]
    counted = if baseline.is_read { F64(bin.pixels) / F64(baseline.pixels) } else { 1.0 }
    background += counted * baseline.counts
    counts += max(bin.counts, 0.0)  // One negative pixel mustn't cancel the rest of the image.
  }

  expected = @background_exposure.map(seconds => background * exposure / seconds) else 0.0
  has_counts = @baselines.any(baseline => image.bins[baseline.bin].counts != 0.0)
  if has_counts and counts >= least_fraction * expected { return image }
  if not @baselines.all(baseline => baseline.is_read) { return none }
  image.bins.fill(Bin { pixels: 0, intensity: none })
  image
}

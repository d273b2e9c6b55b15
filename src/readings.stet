// Picks the bins that a fit can use, and says where each one is and how far to trust it.
import ./correction { Scales }
import ./melt { Point }
import ./profile { Intensity, Profile }
import ./sections { Centroid }

// `background_noise` is the part of the point's noise that came with the background.
pub data Reading { point: Point, mean: F64, background: F64, background_noise: F64 }

// Only the scatter of a bin's pixels shows that one is hot or dead, so a lone pixel is left out.
pub fn of(profile: Profile, centroids: [Centroid], scales: Scales) -> List<Reading> {
  var readings = List<Reading>()
  for index, bin in profile.bins {
    own = bin.intensity else continue
    if bin.pixels < 2 { continue }
    before = profile.bins.get(index - 1)?.intensity
    after = profile.bins.get(index + 1)?.intensity

    // A bin that counted nothing isn't exact, so each image is given a photon more.
    (photon, background_photon) =
      (F64(scales.sample) / F64(bin.pixels), F64(scales.background) / F64(bin.pixels))
    background_noise =
      (own.counting_noise * background_share(own, scales).sqrt()).hypot(background_photon)

    slope = max(((after else own).mean - own.mean).abs(), ((before else own).mean - own.mean).abs())
    misplacement = slope * centroids[index].largest_move(bin.pixels)

    // Taking the lower of two bins keeps a stray pixel from setting the level.
    level = min(level_of(own), level_of(after else before else own)) + photon
    point = Point {
      q: profile.axis.center(index) + centroids[index].offset * profile.axis.bin_width(),
      level,
      noise: own.noise.hypot(misplacement).hypot(photon.hypot(background_photon)),
    }

    readings.push(Reading { point, mean: own.mean, background: own.background, background_noise })
  }

  readings
}

fn level_of(intensity: Intensity) -> F64 { intensity.mean.abs() + intensity.background.abs() }

// The fraction of a bin's counting variance that's the background's.
fn background_share(intensity: Intensity, scales: Scales) -> F64 {
  background = intensity.background.abs() * F64(scales.background)
  sample = (intensity.mean + intensity.background).abs() * F64(scales.sample)
  if background > 0.0 { background / (background + sample) } else { 0.0 }
}

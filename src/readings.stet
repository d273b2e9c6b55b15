// Picks the bins that a fit can use, and says where each one is and how far to trust it.
import ./correction { Scales }
import ./melt { Point }
import ./profile { Intensity, Profile }
import ./sections { Centroid }
import ./strays

// `background_noise` is the part of the point's noise that came with the background.
pub data Reading { point: Point, pixels: Int, mean: F64, background: F64, background_noise: F64 }

// Only the scatter of a bin's pixels shows that one is hot or dead, so a lone pixel is left out. So
// is a pair that could be a spike, since two hot pixels needn't scatter.
pub fn of(profile: Profile, centroids: [Centroid], scales: Scales) -> List<Reading> {
  var readings = List<Reading>()
  for index, bin in profile.bins {
    own = bin.intensity else continue
    if bin.pixels < 2 { continue }
    before = profile.bins.get(index - 1)?.intensity
    after = profile.bins.get(index + 1)?.intensity

    // A bin that counted nothing isn't exact, so each image is given a photon more.
    (photon, background_photon) =
      (F64(scales.sample) / F64(bin.pixels), F64(scales.background) / F64(bin.pixels))
    background_noise =
      (own.counting_noise * background_share(own, scales).sqrt()).hypot(background_photon)

    slope = max(((after else own).mean - own.mean).abs(), ((before else own).mean - own.mean).abs())
    misplacement = slope * centroids[index].largest_move(bin.pixels)

    point = Point {
      q: profile.axis.center(index) + centroids[index].offset * profile.axis.bin_width(),
      level: own.mean.abs() + own.background.abs() + photon,
      noise: own.noise.hypot(misplacement).hypot(photon.hypot(background_photon)),
    }

    readings.push(Reading {
      point,
      pixels: bin.pixels,
      mean: own.mean,
      background: own.background,
      background_noise,
    })
  }

  var kept = List<Reading>()
  for index, level in strays.sustained(readings.map(reading => reading.point.level)) {
    reading = readings[index]
    if reading.pixels == 2 and could_be_a_spike(readings, index) { continue }
    kept.push(Reading { ..reading, point: Point { ..reading.point, level } })
  }

  kept
}

// A ring's top is less far above its neighbors than they are above theirs, and a spike isn't.
fn could_be_a_spike(readings: [Reading], index: Size) -> Bool {
  around = readings.slice(index - 2, index + 3) else return true
  means = around.map(reading => reading.mean)
  rise = means[2] - (means[1] + means[3]) / 2.0
  flank = max((means[1] - means[0]).abs(), (means[3] - means[4]).abs())
  rise.abs() > 2.0 * flank + 5.0 * readings[index].point.noise
}

// The fraction of a bin's counting variance that's the background's.
fn background_share(intensity: Intensity, scales: Scales) -> F64 {
  background = intensity.background.abs() * F64(scales.background)
  sample = (intensity.mean + intensity.background).abs() * F64(scales.sample)
  if background > 0.0 { background / (background + sample) } else { 0.0 }
}

// Gathers an image's corrected pixels into a profile of intensity against scattering angle.
import ./correction { Scales }
import ./geometry { Axis, Positive }
import ./pixel_type { PixelType, flag_byte }
import ./sections { Section, View }
import ./tally { Detail, Tally }

// Counts per second, with one standard error. That's infinite if only the mean was worked out.
pub data Intensity { mean: F64, noise: F64 }

// A bin that has no pixels, or wasn't gathered, has no intensity.
pub data Bin { pixels: Int, intensity: Intensity? }

pub data Profile { axis: Axis, bins: List<Bin> }

// A corrected pixel or its variance is too large for an F32.
pub data Overflow {}

// What all the images of a series share.
pub data Detector {
  view: View,
  details: List<Detail>,
  sections: List<Section>,
  background_exposure: Positive?,
}

// An image is refused if any pixel in range is too bright, so only those that can't be are safe to
// leave unchecked.
pub fn Detector.could_miss_overflow(self, exposure: Positive, kind: PixelType) -> Bool {
  scales = Scales(exposure, @background_exposure)
  @sections.any(section => {
    section.unchecked is some(worst) and worst.can_overflow(kind.count_limit(), scales)
  })
}

// No bounded bin can have a mean below this.
pub fn Detector.lowest_bounded_mean(self, exposure: Positive, kind: PixelType) -> F64 {
  scales = Scales(exposure, @background_exposure)
  var lowest = F32(0)
  for section in @sections {
    worst = section.bounded else continue
    lowest =
      min(lowest, correction.intensity(kind.lowest_count(), worst.background, worst.weight, scales))
  }

  lowest
}

// `read` fills a buffer with the image's pixels, from the given one on.
pub fn Detector.gather<E>(
  self,
  exposure: Positive,
  kind: PixelType,
  read: fn(Size, edit [u8]) fails E,
) -> Profile {
  scales = Scales(exposure, @background_exposure)
  var tallies = List.filled(@view.axis.bins, Tally {})
  var slots = List.filled(tally.slots_size, flag_byte)
  for section in @sections {
    for band in section.bands {
      var filled: Size = 0
      for span in band.spans {
        end = filled + span.size * kind.size()
        read(span.start, edit slots[filled..end])
        filled = end
      }

      tally.add_band(band, slots, kind, scales, @details, edit tallies)
    }
  }

  bins = List.filled_by(tallies.size, bin => bin_of(tallies[bin], @details[bin]))
  Profile { axis: @view.axis, bins }
}

// The noise is the larger of what counting photons predicts and what the pixels' scatter shows. The
// first holds where photons are few. The second keeps one hot pixel from passing for a ring.
fn bin_of(totals: Tally, detail: Detail) -> Bin {
  Tally { intensity: sum, variance, squares, pixels } = totals
  if pixels == 0 { return Bin { pixels: 0, intensity: none } }
  if not (sum.is_finite() and variance.is_finite()) { fail Overflow {} }

  count = F64(pixels)
  mean = sum / count
  scatter = if count > 1.0 { (squares - sum * mean) / (count - 1.0) } else { 0.0 }
  noise = if detail is :full {
    (max(variance / count, scatter) / count).sqrt()
  } else {
    F64.infinity()
  }

  Bin { pixels, intensity: Intensity { mean, noise } }
}

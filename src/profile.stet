// Gathers an image's corrected pixels into a profile of intensity against scattering angle.
import ./bands { Band, Stretch }
import ./correction { Scales }
import ./geometry { Axis, Geometry, PixelMap, Positive, no_bin }
import ./pixel_type { PixelType, flag_byte }
import ./tally { Detail, Tally }

// Counts per second, with one standard error. That's infinite if only the mean was worked out.
pub data Intensity { mean: F64, noise: F64 }

// A bin that has no pixels, or wasn't gathered, has no intensity.
pub data Bin { pixels: Int, intensity: Intensity? }

pub data Profile { axis: Axis, bins: List<Bin> }

// A corrected pixel or its variance is too large for an F32.
pub data Overflow {}

// Where an image's pixels fall in a profile.
pub data View { geometry: Geometry, axis: Axis, width: Size, height: Size }

// Sorts `size` pixels from `start` on. It leaves out each that isn't 0 in the mask, or is flagged
// in the background. The two are read in turn, so that they can share a buffer.
pub fn View.section<E>(
  self,
  details: [Detail],
  start: Size,
  size: Size,
  read_mask: fn(edit [F32]) fails E,
  read_background: fn(edit [F32]) fails E,
) -> Section {
  require details.size == @axis.bins

  var map = geometry.map_pixels(@geometry, @axis, @width, start, size)
  var mask = List.filled(size, F32(0))
  read_mask(edit mask)
  mask_where(mask, edit map.bins[..], value => value != 0.0)

  var backgrounds = take mask
  read_background(edit backgrounds)
  mask_where(backgrounds, edit map.bins[..], count => count.is_nan())

  var stretch = Stretch { start, map, backgrounds }
  unchecked = extremes_of(stretch, details.map(detail => detail is not :full))
  bounded = extremes_of(stretch, details.map(detail => detail is :bounded))
  leave_out(details.map(detail => detail is :skipped | :bounded), edit stretch.map.bins[..])
  Section { bands: stretch.bands(@axis.bins), unchecked, bounded }
}

fn leave_out(is_unread: [Bool], edit bins: [u16]) {
  if not is_unread.has(true) { return }
  for edit bin in bins {
    if bin != no_bin and is_unread[bin] { bin = no_bin }
  }
}

// The largest of each among some pixels, ignoring signs.
data Extremes { weight: F32, background: F32 }

// Returns none if the chosen bins have no pixels here.
fn extremes_of(stretch: Stretch, is_chosen: [Bool]) -> Extremes? {
  if not is_chosen.has(true) { return none }
  (weights, backgrounds) = (stretch.map.weights[..], stretch.backgrounds[..])
  var weight = F32(0), background = F32(0), has_any = false
  for pixel, bin in stretch.map.bins {
    if bin == no_bin or not is_chosen[bin] { continue }
    has_any = true
    if weights[pixel] > weight { weight = weights[pixel] }
    if backgrounds[pixel].abs() > background { background = backgrounds[pixel].abs() }
  }

  if has_any { Extremes { weight, background } } else { none }
}

// Rounding keeps numbers in order, so if the worst case fits an F32 then every other does.
fn Extremes.can_overflow(self, max_count: F32, scales: Scales) -> Bool {
  intensity = correction.intensity(max_count, -@background, @weight, scales)
  variance = correction.variance(max_count, @background, @weight, scales)
  not (intensity.is_finite() and variance.is_finite())
}

simd fn mask_where(values: [F32], edit bins: [u16], is_masked: fn(F32) -> Bool) {
  require bins.size == values.size

  for i in 0..values.size {
    bins[i] = if is_masked(values[i]) { no_bin } else { bins[i] }
  }
}

// A part of the detector. Each is worked out by itself, so that all the cores can share the job.
pub type Section {
  bands: List<Band>,
  unchecked: Extremes?,  // Of the pixels whose variance isn't worked out, even if they're read.
  bounded: Extremes?,
}

// What all the images of a series share.
pub data Detector {
  view: View,
  details: List<Detail>,
  sections: List<Section>,
  background_exposure: Positive?,
}

// An image is refused if any pixel in range is too bright, so only those that can't be are safe to
// leave unchecked.
pub fn Detector.could_miss_overflow(self, exposure: Positive, kind: PixelType) -> Bool {
  scales = Scales(exposure, @background_exposure)
  @sections.any(section => {
    section.unchecked is some(worst) and worst.can_overflow(kind.count_limit(), scales)
  })
}

// No bounded bin can have a mean below this.
pub fn Detector.lowest_bounded_mean(self, exposure: Positive, kind: PixelType) -> F64 {
  scales = Scales(exposure, @background_exposure)
  var lowest = F32(0)
  for section in @sections {
    worst = section.bounded else continue
    lowest =
      min(lowest, correction.intensity(kind.lowest_count(), worst.background, worst.weight, scales))
  }

  lowest
}

// `read` fills a buffer with the image's pixels, from the given one on.
pub fn Detector.gather<E>(
  self,
  exposure: Positive,
  kind: PixelType,
  read: fn(Size, edit [u8]) fails E,
) -> Profile {
  scales = Scales(exposure, @background_exposure)
  var tallies = List.filled(@view.axis.bins, Tally {})
  var slots = List.filled(tally.slots_size, flag_byte)
  for section in @sections {
    for band in section.bands {
      var filled: Size = 0
      for span in band.spans {
        end = filled + span.size * kind.size()
        read(span.start, edit slots[filled..end])
        filled = end
      }

      tally.add_band(band, slots, kind, scales, @details, edit tallies)
    }
  }

  bins = List.filled_by(tallies.size, bin => bin_of(tallies[bin], @details[bin]))
  Profile { axis: @view.axis, bins }
}

// The noise is the larger of what counting photons predicts and what the pixels' scatter shows. The
// first holds where photons are few. The second keeps one hot pixel from passing for a ring.
fn bin_of(totals: Tally, detail: Detail) -> Bin {
  Tally { intensity: sum, variance, squares, pixels } = totals
  if pixels == 0 { return Bin { pixels: 0, intensity: none } }
  if not (sum.is_finite() and variance.is_finite()) { fail Overflow {} }

  count = F64(pixels)
  mean = sum / count
  scatter = if count > 1.0 { (squares - sum * mean) / (count - 1.0) } else { 0.0 }
  noise = if detail is :full {
    (max(variance / count, scatter) / count).sqrt()
  } else {
    F64.infinity()
  }

  Bin { pixels, intensity: Intensity { mean, noise } }
}

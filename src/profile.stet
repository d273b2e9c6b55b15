// Gathers an image's corrected pixels into a profile of intensity against scattering angle.
part specs/profile, proofs/profile

import ./bands { Band, Place, Span }
import ./correction { Scales }
import ./geometry { Axis, Positive }
import ./pixel_type { PixelType, flag_byte }
import ./sections { Centroid, Section, Source, View }
import ./tally { Detail, Exposed, Sums, Tally }

// In counts per second. If only the mean was worked out, the noise is infinite and the rest is 0.
pub data Intensity {
  mean: F64,
  noise: F64,                 // One standard error.
  counting_noise: F64 = 0.0,  // What the noise would be, but for the pixels' scatter.
  background: F64 = 0.0,      // How much was subtracted from the mean.
}

// A bin that has no pixels, or wasn't gathered, has no intensity. `counts` is the sum of its pixels
// before they're corrected.
pub data Bin { pixels: Int, intensity: Intensity?, counts: F64 = 0.0 }

// An offset says how far a bin's counted pixels could be from its center on average, in bins.
pub data Profile { axis: Axis, bins: List<Bin>, offsets: List<F64> }
  where bins.size == axis.bins and offsets.size == axis.bins

// A corrected pixel or its variance is too large for an F32.
pub data Overflow {}

// What all the images of a series share.
pub type Detector {
  pub readonly view: View,
  pub readonly details: List<Detail>,
  sections: List<Section>,
  pub readonly centroids: List<Centroid>,
  pub readonly background_counts: List<F64>,  // For each bin, in all its unmasked pixels.
  pub readonly background_exposure: Positive?,
}
  // The sections cover the image, with no gap and no overlap.
  claim cover(@sections, @view, @details, @view.width * @view.height)

pub fn Detector.new(
  view: View,
  take details: List<Detail>,
  take parts: List<Section>,
  background_exposure: Positive?,
) -> Detector {
  proved require cover(parts, view, details, view.width * view.height)

  centroids = sections.centroids(parts, view.axis.bins)
  background_counts = sections.background_counts(parts, view.axis.bins)
  Detector { view, details, sections: parts, centroids, background_counts, background_exposure }
}

// An image is refused if any pixel in range is too bright, so only those that can't be are safe to
// leave unchecked.
pub fn Detector.could_miss_overflow(self, exposure: Positive, kind: PixelType) -> Bool {
  claim if not result {
    every section in @sections {
      every detail: Detail {
        detail is :full
          or section.source.stays_in_range(detail, kind, @scales(exposure), -F32.infinity())
      }
    }
  }

  scales = @scales(exposure)
  @sections.any(section => section.could_miss_overflow(kind, scales))
}

// No pixel of a bounded bin can have an intensity below this, and so nor can their mean.
pub fn Detector.lowest_bounded_mean(self, exposure: Positive, kind: PixelType) -> F32 {
  claim if not @could_miss_overflow(exposure, kind) {
    every section in @sections {
      section.source.stays_in_range(:bounded, kind, @scales(exposure), result)
    }
  }

  scales = @scales(exposure)
  var lowest = F32(0)
  for done, section in @sections {
    invariant lowest <= 0.0
      and every earlier in @sections[..done] { not (earlier.lowest_bounded(kind, scales) < lowest) }

    bound = section.lowest_bounded(kind, scales)
    if bound < lowest { lowest = bound }
  }

  lowest
}

pub fn Detector.scales(self, exposure: Positive) -> Scales {
  Scales(exposure, @background_exposure)
}

// `read` fills a buffer with the image's pixels, from the given one on.
pub fn Detector.gather<E>(
  self,
  exposure: Positive,
  kind: PixelType,
  read: fn(Size, edit [u8]) fails E,
) -> Profile {
  // Every unmasked pixel in range is counted once, in its own bin, unless it's flagged.
  claim every image: List<u8> {
    if succeeds and was_read_from(image, kind) {
      every bin: u16 {
        if bin < @view.axis.bins {
          expected = if @source().reads(bin) {
            unflagged(@source().pixels(bin), image, kind)
          } else {
            0
          }

          result.bins.get(bin)?.pixels == expected
        }
      }
    }
  }

  // A bin's intensity is the mean of those pixels', as they're corrected for these exposures.
  claim every image: List<u8> {
    if succeeds and was_read_from(image, kind) {
      picture = Picture { bytes: image, kind, scales: Scales(exposure, @background_exposure) }
      every index, bin in result.bins {
        is_mean_of(bin, picture.sums(bands_in(@sections), @details, index))
      }
    }
  }

  scales = @scales(exposure)
  var tallies = List.filled(@view.axis.bins, Tally {})
  var slots = List.filled(tally.slots_size, flag_byte)
  spec var added: [Band] = []
  for sections_done, section in @sections {
    invariant every bytes: List<u8> {
      if was_read_from(bytes, kind) {
        Picture { bytes, kind, scales }.is_tallied(added, @details, tallies)
      }
    }

    for bands_done, band in section.bands {
      invariant identical(added, bands_in(@sections[..sections_done]) + section.bands[..bands_done])

      spec before = tallies
      fill_slots(band.spans, kind, edit slots, read)
      tally.add_band(band, slots, kind, scales, @details, edit tallies)
      prove every bytes: List<u8> {
        if was_read_from(bytes, kind) {
          Picture { bytes, kind, scales }.is_tallied(added + [band], @details, tallies)
        }
      } by {
        Picture { bytes, kind, scales }.tallies_one_more(added, band, @details, before, tallies)
      }

      spec added += [band]
    }
  }

  prove every bin: u16 {
    identical(pixels_in(added, bin), if @source().reads(bin) { @source().pixels(bin) } else { [] })
  } by {
    have_all_the_pixels(@sections, @view, @details, @view.width * @view.height, bin)
  }

  bins = List.filled_by(tallies.size, bin => bin_of(tallies[bin], @details[bin]))
  offsets = List.filled_by(bins.size, bin => @centroids[bin].furthest_offset(bins[bin].pixels))
  Profile { axis: @view.axis, bins, offsets }
}

fn fill_slots<E>(
  spans: [Span],
  kind: PixelType,
  edit slots: [u8],
  read: fn(Size, edit [u8]) fails E,
) {
  claim every image: List<u8> {
    if succeeds and was_read_from(image, kind) {
      are_inside(spans, image, kind)
        and bytes_of(spans, image, kind).is_prefix_of(slots)
        and bytes_of(spans, image, kind).size == bands.slot_pixels(spans).size * kind.size()
    }
  }

  var filled: Size = 0
  for done, span in spans {
    invariant filled == bands.slot_pixels(spans[..done]).size * kind.size() and filled <= slots.size
    invariant every image: List<u8> {
      if was_read_from(image, kind) {
        are_inside(spans[..done], image, kind)
          and slots[..filled] == bytes_of(spans[..done], image, kind)
      }
    }

    end = filled + span.size * kind.size()
    read_pixels(span.start, edit slots[filled..end], read)
    filled = end
  }
}

// A claim can only name what a callback gave by way of a function that calls it.
fn read_pixels<E>(start: Size, edit bytes: [u8], read: fn(Size, edit [u8]) fails E) {
  read(start, edit bytes)
}

// The noise is the larger of what counting photons predicts and what the pixels' scatter shows. The
// first holds where photons are few. The second keeps one hot pixel from passing for a ring.
fn bin_of(totals: Tally, detail: Detail) -> Bin {
  claim fails
    == (totals.pixels != 0 and not (totals.intensity.is_finite() and totals.variance.is_finite()))
  claim if succeeds { is_mean_of(result, totals.sums()) }

  Tally { intensity: sum, variance, squares, background, counts, pixels } = totals
  if pixels == 0 { return Bin { pixels: 0, intensity: none } }
  if not (sum.is_finite() and variance.is_finite()) { fail Overflow {} }

  count = F64(pixels)
  mean = sum / count
  if detail is not :full {
    return Bin { pixels, intensity: Intensity { mean, noise: F64.infinity() }, counts }
  }

  scatter = if count > 1.0 { (squares - sum * mean) / (count - 1.0) } else { 0.0 }
  noise = (max(variance / count, scatter) / count).sqrt()
  counting_noise = variance.sqrt() / count
  intensity = Intensity { mean, noise, counting_noise, background: background / count }
  Bin { pixels, intensity, counts }
}

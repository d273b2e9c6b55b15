// Decides which pixels are gathered, and into which bins, for one part of the detector at a time.
part specs/sections, proofs/sections

import ./bands { Band, Pixel, Stretch }
import ./correction { Scales }
import ./geometry { Axis, Geometry, PixelMap, no_bin }
import ./pixel_type { PixelType }
import ./tally { Detail }

// Where an image's pixels fall in a profile.
pub data View { geometry: Geometry, axis: Axis, width: Size, height: Size } where width > 0

// A part of the detector. Each is worked out by itself, so that all the cores can share the job.
pub type Section {
  pub readonly source: ProofOnly<Source>,
  pub readonly bands: List<Band>,
  unchecked: Extremes?,  // Of the pixels whose variance isn't worked out.
  bounded: Extremes?,
  totals: List<Total>,
}
  // The bands have each unmasked pixel of a bin that's read, once and in that bin, and no others.
  claim every bin: u16 {
    expected = if @source.reads(bin) { @source.pixels(bin) } else { [] }
    identical(@bands.flat_map(band => band.pixels(bin)), expected)
  }

  claim every detail: Detail { detail is :full or @source.is_bounded_by(detail, @unchecked) }
  claim @source.is_bounded_by(:bounded, @bounded)

// Sorts `size` pixels from `start` on. It leaves out each that isn't 0 in the mask, or is flagged
// in the background. The two are read in turn, so that they can share a buffer.
//
// The bins' totals take time to add up, and give only their centroids and background counts.
pub fn View.section<E>(
  self,
  details: [Detail],
  start: Size,
  size: Size,
  read_mask: fn(edit [F32]) fails E,
  read_background: fn(edit [F32]) fails E,
  needs_totals: Bool = true,
) -> Section {
  require details.size == @axis.bins

  claim if succeeds {
    last fill_mask(mask, _) returned _
      and last fill_background(backgrounds, _) returned _
      and identical(result.source, Source { view: self, details, start, mask, backgrounds })
  }

  claim if succeeds { result.source.is_part_of(self, details, start, start + size) }

  var map = geometry.map_pixels(@geometry, @axis, @width, start, size)
  var values = List.filled(size, F32(0))
  fill_mask(edit values, read_mask)
  mask_where(values, edit map.bins[..], value => value != 0.0)
  spec mask = values

  fill_background(edit values, read_background)
  mask_where(values, edit map.bins[..], count => count.is_nan())
  spec source = Source { view: self, details, start, mask, backgrounds: values }

  var stretch = Stretch { start, map, backgrounds: values }
  prove has_the_pixels_of(stretch, source)
  spec unmasked = stretch

  unchecked = extremes_of(stretch, details.map(detail => detail is not :full))
  bounded = extremes_of(stretch, details.map(detail => detail is :bounded))
  totals = if needs_totals { totals_of(stretch, @axis.bins) } else { List<Total>() }
  leave_out(details.map(detail => detail is :skipped | :bounded), edit stretch.map.bins[..])
  prove every bin: u16 {
    identical(stretch.pixels(bin), if source.reads(bin) { source.pixels(bin) } else { [] })
  } by {
    keeps_the_bins_it_reads(source, unmasked, stretch, bin, size)
  }

  Section {
    source: proof_only(source),
    bands: stretch.bands(@axis.bins),
    unchecked,
    bounded,
    totals,
  }
}

// A claim can only name what a callback gave by way of a function that calls it.
fn fill_mask<E>(edit values: [F32], read: fn(edit [F32]) fails E) { read(edit values) }

fn fill_background<E>(edit values: [F32], read: fn(edit [F32]) fails E) { read(edit values) }

simd fn mask_where(values: [F32], edit bins: [u16], is_masked: fn(F32) -> Bool) {
  require bins.size == values.size

  claim every i, value in values {
    bins[i] == if is_masked(value) { no_bin } else { (old bins)[i] }
  }

  for i in 0..values.size {
    bins[i] = if is_masked(values[i]) { no_bin } else { bins[i] }
  }
}

fn leave_out(is_unread: [Bool], edit bins: [u16]) {
  claim every i, bin in old bins {
    bins[i] == if is_unread.get(bin) == true { no_bin } else { bin }
  }

  if not is_unread.has(true) { return }
  for edit bin in bins {
    if bin != no_bin and is_unread[bin] { bin = no_bin }
  }
}

// Sums over a bin's unmasked pixels, whether or not the bin is read.
data Total { bin: u16, pixels: u32 = 0, offset: F32 = 0.0, background: F64 = 0.0 }

// Only lists the bins that have pixels here.
fn totals_of(stretch: Stretch, bin_count: Size) -> List<Total> {
  var totals = List.filled_by(bin_count, bin => Total { bin: u16(bin) })
  for pixel, bin in stretch.map.bins {
    if bin == no_bin { continue }
    edit total = totals[bin]
    total.pixels += 1
    total.offset += stretch.map.offsets[pixel]
    total.background += F64(stretch.backgrounds[pixel])
  }

  totals.filter(total => total.pixels > 0)
}

// How far a bin's unmasked pixels are from its center on average, in bins.
pub data Centroid { pixels: Int, offset: F64 }

// The furthest that the average could be, if an image flags all but `counted` of the pixels. Each
// that's flagged may have been at the bin's edge. Finding out would slow the hot loop.
pub fn Centroid.furthest_offset(self, counted: Int) -> F64 {
  flagged = @pixels - counted
  if flagged <= 0 or counted == 0 { return @offset.abs() }
  min((F64(@pixels) * @offset.abs() + 0.5 * F64(flagged)) / F64(counted), 0.5)
}

// The most that those flags could move the average.
pub fn Centroid.largest_move(self, counted: Int) -> F64 {
  require counted > 0

  (0.5 + @offset.abs()) * min(F64(@pixels - counted) / F64(counted), 1.0)
}

pub fn centroids(parts: [Section], bin_count: Size) -> List<Centroid> {
  var sums = List.filled(bin_count, 0.0), pixels = List.filled(bin_count, 0)
  for section in parts {
    for part in section.totals {
      sums[part.bin] += F64(part.offset)
      pixels[part.bin] += part.pixels
    }
  }

  List.filled_by(bin_count, bin => {
    Centroid { pixels: pixels[bin], offset: sums[bin] / F64(max(pixels[bin], 1)) }
  })
}

pub fn background_counts(parts: [Section], bin_count: Size) -> List<F64> {
  var counts = List.filled(bin_count, 0.0)
  for section in parts {
    for part in section.totals { counts[part.bin] += part.background }
  }

  counts
}

// The largest of each among some pixels, ignoring signs.
data Extremes { weight: F32, background: F32 }

// Returns none if the chosen bins have no pixels here.
fn extremes_of(stretch: Stretch, is_chosen: [Bool]) -> Extremes? {
  claim every pixel, bin in stretch.map.bins {
    if bin != no_bin and is_chosen.get(bin) == true and pixel < stretch.backgrounds.size {
      bounds(result, stretch.map.weights[pixel], stretch.backgrounds[pixel])
    }
  }

  if not is_chosen.has(true) { return none }
  (weights, backgrounds) = (stretch.map.weights[..], stretch.backgrounds[..])
  var weight = F32(0), background = F32(0), has_any = false
  for pixel, bin in stretch.map.bins {
    invariant weight >= 0.0 and background >= 0.0

    if bin == no_bin or not is_chosen[bin] { continue }
    has_any = true
    if weights[pixel] > weight { weight = weights[pixel] }
    if backgrounds[pixel].abs() > background { background = backgrounds[pixel].abs() }
  }

  if has_any { Extremes { weight, background } } else { none }
}

// Rounding keeps numbers in order, so if the worst case fits an F32 then every other does.
fn Extremes.can_overflow(self, kind: PixelType, scales: Scales) -> Bool {
  highest = correction.intensity(kind.count_limit(), -@background, @weight, scales)
  variance = correction.variance(kind.count_limit(), @background, @weight, scales)
  not (@lowest_intensity(kind, scales).is_finite() and highest.is_finite() and variance.is_finite())
}

fn Extremes.lowest_intensity(self, kind: PixelType, scales: Scales) -> F32 {
  correction.intensity(kind.lowest_count(), @background, @weight, scales)
}

pub fn Section.could_miss_overflow(self, kind: PixelType, scales: Scales) -> Bool {
  require scales.sample >= 0.0, scales.background >= 0.0

  claim every detail: Detail {
    if not result and detail is not :full {
      @source.stays_in_range(detail, kind, scales, -F32.infinity())
    }
  } by {
    bound_the_pixels(@source, detail, @unchecked, kind, scales, -F32.infinity())
  }

  claim if not result {
    @source.stays_in_range(:bounded, kind, scales, @lowest_bounded(kind, scales))
  } by {
    bound_the_pixels(@source, :bounded, @bounded, kind, scales, @lowest_bounded(kind, scales))
  }

  claim result or @lowest_bounded(kind, scales).is_finite()

  [@unchecked, @bounded].any(
    extremes => extremes is some(worst) and worst.can_overflow(kind, scales)
  )
}

pub fn Section.lowest_bounded(self, kind: PixelType, scales: Scales) -> F32 {
  if @bounded is some(worst) { worst.lowest_intensity(kind, scales) } else { 0.0 }
}

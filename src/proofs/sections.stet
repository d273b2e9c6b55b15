part of sections

spec fn has_the_pixels_of(stretch: Stretch, source: Source) -> Bool {
  stretch.start == source.start
    and stretch.map.bins.size == source.mask.size
    and every index in source.start..source.end() {
      every bin: u16 {
        identical(stretch.pixel_if_in(index, bin), source.pixel_if_in(index, bin))
      }
    }
}

proof fn keeps_the_bins_it_reads(
  source: Source,
  whole: Stretch,
  kept: Stretch,
  bin: u16,
  done: Int,
) {
  require has_the_pixels_of(whole, source), 0 <= done <= source.mask.size
  require kept.start == whole.start, identical(kept.backgrounds, whole.backgrounds)
  require identical(kept.map.weights, whole.map.weights)
  require every i, had in whole.map.bins {
    kept.map.bins.get(i) == if source.reads(had) { had } else { no_bin }
  }

  spec indexes = range_list(source.start, source.start + done)
  spec expected = indexes.flat_map(index => source.pixel_if_in(index, bin))
  claim identical(kept.pixels_among(indexes, bin), if source.reads(bin) { expected } else { [] })

  if done > 0 {
    keeps_the_bins_it_reads(source, whole, kept, bin, done - 1)
    prove indexes == range_list(source.start, source.start + done - 1) + [source.start + done - 1]
  }
}

proof fn intensity_is_between(
  low: F32,
  count: F32,
  high: F32,
  pixel: Pixel,
  worst: Extremes,
  scales: Scales,
) {
  spec least = low * scales.sample - worst.background * scales.background
  spec most = high * scales.sample - -worst.background * scales.background

  require low <= 0.0 <= high, low <= count <= high, scales.sample >= 0.0, scales.background >= 0.0
  require 0.0 <= pixel.weight <= worst.weight, pixel.background.abs() <= worst.background
  require (least * worst.weight).is_finite(), (most * worst.weight).is_finite()

  spec rate = count * scales.sample - pixel.background * scales.background
  claim least * worst.weight <= rate * pixel.weight <= most * worst.weight

  product_is_between(low, count, high, scales.sample, scales.sample)
  product_is_between(
    -worst.background,
    pixel.background,
    worst.background,
    scales.background,
    scales.background,
  )
  difference_rises(
    low * scales.sample,
    count * scales.sample,
    worst.background * scales.background,
    pixel.background * scales.background,
  )

  // The upper bound goes the same way.
  difference_rises(
    count * scales.sample,
    high * scales.sample,
    pixel.background * scales.background,
    -worst.background * scales.background,
  )
  product_is_between(least, rate, most, pixel.weight, worst.weight)
}

proof fn variance_is_below(count: F32, limit: F32, pixel: Pixel, worst: Extremes, scales: Scales) {
  require count.abs() <= limit, scales.sample >= 0.0, scales.background >= 0.0
  require 0.0 <= pixel.weight <= worst.weight, pixel.background.abs() <= worst.background
  require correction.variance(limit, worst.background, worst.weight, scales).is_finite()

  claim correction.variance(count, pixel.background, pixel.weight, scales).is_finite()

  term_rises(count, limit, scales.sample, pixel.weight, worst.weight)

  // The background's term goes the same way.
  term_rises(pixel.background, worst.background, scales.background, pixel.weight, worst.weight)
  sum_rises(
    term(count, scales.sample, pixel.weight),
    term(limit, scales.sample, worst.weight),
    term(pixel.background, scales.background, pixel.weight),
    term(worst.background, scales.background, worst.weight),
  )
}

// One of a variance's two.
spec fn term(count: F32, scale: F32, weight: F32) -> F32 {
  count.abs() * (scale * weight) * (scale * weight)
}

proof fn term_rises(count: F32, limit: F32, scale: F32, weight: F32, heaviest: F32) {
  require count.abs() <= limit, scale >= 0.0, 0.0 <= weight <= heaviest
  require term(limit, scale, heaviest).is_finite()

  claim 0.0 <= term(count, scale, weight) <= term(limit, scale, heaviest)

  (gain, top_gain) = (scale * weight, scale * heaviest)
  prove (limit.abs() * top_gain).is_finite() and top_gain.is_finite()
  product_is_between(0.0, scale, scale, weight, heaviest)
  product_is_between(0.0, count.abs(), limit.abs(), gain, top_gain)
  product_is_between(0.0, count.abs() * gain, limit.abs() * top_gain, gain, top_gain)
}

proof fn product_is_between(low: F32, value: F32, high: F32, factor: F32, largest: F32) {
  require low <= 0.0 <= high, low <= value <= high, 0.0 <= factor <= largest
  require (low * largest).is_finite(), (high * largest).is_finite()

  claim low * largest <= value * factor <= high * largest and low * largest <= 0.0 <= high * largest

  prove low.is_finite() and high.is_finite() and largest.is_finite()
  prove low * largest <= low * factor <= value * factor <= high * factor <= high * largest
}

proof fn difference_rises(a: F32, higher: F32, b: F32, lower: F32) {
  require a <= higher,
    b >= lower,
    a.is_finite(),
    higher.is_finite(),
    b.is_finite(),
    lower.is_finite()

  claim a - b <= higher - lower

  prove a - b <= higher - b <= higher - lower
}

proof fn sum_rises(a: F32, above_a: F32, b: F32, above_b: F32) {
  require 0.0 <= a <= above_a, 0.0 <= b <= above_b, (above_a + above_b).is_finite()

  claim (a + b).is_finite()

  prove 0.0 <= a + b <= above_a + b <= above_a + above_b
}

proof fn Extremes.are_the_worst_case(self, pixel: Pixel, kind: PixelType, scales: Scales) {
  require bounds(self, pixel.weight, pixel.background), not @can_overflow(kind, scales)
  require pixel.weight >= 0.0,
    not pixel.background.is_nan(),
    scales.sample >= 0.0,
    scales.background >= 0.0

  claim stays_in_range(pixel, kind, scales, @lowest_intensity(kind, scales))

  prove every bits: u32 {
    if not kind.is_flagged(bits) {
      intensity = correction.intensity(kind.count(bits), pixel.background, pixel.weight, scales)
      variance = correction.variance(kind.count(bits), pixel.background, pixel.weight, scales)
      intensity.is_finite()
        and variance.is_finite()
        and intensity >= @lowest_intensity(kind, scales)
    }
  } by {
    intensity_is_between(
      kind.lowest_count(),
      kind.count(bits),
      kind.count_limit(),
      pixel,
      self,
      scales,
    )
    variance_is_below(kind.count(bits), kind.count_limit(), pixel, self, scales)
  }
}

proof fn bound_the_pixels(
  source: Source,
  detail: Detail,
  extremes: Extremes?,
  kind: PixelType,
  scales: Scales,
  lowest: F32,
) {
  require source.is_bounded_by(detail, extremes), scales.sample >= 0.0, scales.background >= 0.0
  require if extremes is some(worst) {
    not worst.can_overflow(kind, scales) and lowest <= worst.lowest_intensity(kind, scales)
  }

  claim source.stays_in_range(detail, kind, scales, lowest)

  prove every index in source.start..source.end() {
    every bin: u16 {
      every pixel in source.pixel_if_in(index, bin) {
        if source.details.get(bin) == detail and pixel.weight >= 0.0 {
          stays_in_range(pixel, kind, scales, lowest)
        }
      }
    }
  } by {
    if extremes is some(worst) { worst.are_the_worst_case(pixel, kind, scales) }
  }
}

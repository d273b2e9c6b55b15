part of peaks

// This is what the binary search in `tried_bins` relies on.
proof fn offsets_rise(axis: Axis, width: Size, q: F64, low: Int, high: Int) {
  require 1 <= width <= axis.bins, 0 <= low <= high < axis.bins, not q.is_nan()

  claim window_center(axis, width, low) - q <= window_center(axis, width, high) - q

  (first, second) = (window_start(width, low), window_start(width, high))
  axis.centers_rise(first, second)
  axis.centers_rise(first + width - 1, second + width - 1)
  midpoints_rise(
    axis.center(first),
    axis.center(first + width - 1),
    axis.center(second),
    axis.center(second + width - 1),
    q,
  )
}

proof fn midpoints_rise(a: F64, b: F64, c: F64, d: F64, q: F64) {
  require -1e15 <= a <= c <= 1e15, -1e15 <= b <= d <= 1e15, not q.is_nan()

  claim (a + b) / 2.0 - q <= (c + d) / 2.0 - q

  prove -2e15 <= (a + b) / 2.0 <= (c + d) / 2.0 <= 2e15
}

spec fn judge_alike(upper: Probe, lower: Probe, search: Search, q: F64, bin: Int) -> Bool {
  (on_upper, on_lower) = (upper.ring_at(search, q, bin), lower.ring_at(search, q, bin))
  upper.is_near(search, q, bin) == lower.is_near(search, q, bin)
    and (if upper.is_near(search, q, bin) {
      upper.can_judge(bin) == lower.can_judge(bin)
        and upper.is_swamped_at(bin) == lower.is_swamped_at(bin)
    })
    and (if on_upper is none or identical(upper.floor, lower.floor) {
      identical(on_upper, on_lower)
    })
}

// Whether two probes differ only in their floors, and in bins that are too far from this one.
spec fn agree_near(a: Probe, b: Probe, bin: Int) -> Bool {
  (start, width) = (a.start_of(bin), a.windows.bins)
  identical(a.profile.axis, b.profile.axis)
    and identical(a.windows, b.windows)
    and (every near in start - 2 * width..start + 3 * width {
      identical(a.profile.mean(near), b.profile.mean(near))
    })
    and every near in start - width - 1..start + 2 * width + 1 {
      identical(a.profile.bins.get(near), b.profile.bins.get(near))
        and identical(a.profile.offsets.get(near), b.profile.offsets.get(near))
    }
}

proof fn floors_are_in_order(high: Profile, low: Profile, bins: BinRange, upper: F64, lower: F64) {
  require is_floor(upper, high, bins.start, bins.end), is_floor(lower, low, bins.start, bins.end)
  require dips_no_lower(high, low, bins)

  claim lower <= upper <= 0.0
  claim if dips_no_lower(low, high, bins) { identical(upper, lower) }
}

proof fn best_rings_agree(upper: Probe, lower: Probe, search: Search, q: F64, end: Int) {
  require every bin in 0..end { judge_alike(upper, lower, search, q, bin) }

  spec best = upper.best_ring(search, q, end)
  claim if best is none or identical(upper.floor, lower.floor) {
    identical(best, lower.best_ring(search, q, end))
  }

  if end > 0 { best_rings_agree(upper, lower, search, q, end - 1) }
}

proof fn probes_judge_alike(upper: Probe, lower: Probe, search: Search, q: F64, bin: Int) {
  require agree_near(upper, lower, bin), lower.floor <= upper.floor <= 0.0
  require upper.windows.can_show_a_ring()

  claim judge_alike(upper, lower, search, q, bin)

  noises_agree(:variance, upper, lower, bin)
  noises_agree(:usual_variance, upper, lower, bin)
  summits_agree(upper, lower, bin)
  sampling_errors_agree(upper, lower, bin)
  holders_agree(upper, lower, bin)
  strengths_follow_the_floor(upper, lower, bin)
}

proof fn means_agree(a: Probe, b: Probe, bin: Int) {
  require agree_near(a, b, bin)

  spec width = a.windows.bins
  claim every near in bin - 2 * width..=bin + 2 * width {
    identical(a.mean_at(near), b.mean_at(near))
  } by {
    sums_agree(:mean, a.profile, b.profile, a.start_of(near), width)
  }
}

proof fn noises_agree(term: Term, a: Probe, b: Probe, bin: Int) {
  require agree_near(a, b, bin)

  claim identical(a.noise_at(term, bin), b.noise_at(term, bin))

  width = a.windows.bins
  prove every near in bin - width..=bin + width {
    identical(a.error_at(term, near), b.error_at(term, near))
  } by {
    sums_agree(term, a.profile, b.profile, a.start_of(near), width)
  }
}

proof fn sums_agree(term: Term, a: Profile, b: Profile, start: Int, count: Int) {
  require every bin in start..start + count {
    identical(term_at(term, a, bin), term_at(term, b, bin))
  }

  claim identical(sum_of(term, a, start, count), sum_of(term, b, start, count))

  if count > 0 { sums_agree(term, a, b, start, count - 1) }
}

proof fn summits_agree(a: Probe, b: Probe, bin: Int) {
  require agree_near(a, b, bin)

  claim a.has_summit_at(bin) == b.has_summit_at(bin) and a.can_judge(bin) == b.can_judge(bin)

  means_agree(a, b, bin)
  prove every near in bin - a.windows.bins..=bin + a.windows.bins {
    identical(a.strength_at(0.0, near), b.strength_at(0.0, near))
  }
}

proof fn sampling_errors_agree(a: Probe, b: Probe, bin: Int) {
  require agree_near(a, b, bin)

  claim identical(a.sampling_error_at(bin), b.sampling_error_at(bin))

  means_agree(a, b, bin)
}

proof fn holders_agree(a: Probe, b: Probe, bin: Int) {
  require agree_near(a, b, bin)

  claim every transmission: F64, threshold: F64 {
    a.stands_out_with(transmission, bin, threshold)
      == b.stands_out_with(transmission, bin, threshold)
  }

  means_agree(a, b, bin)
  width = a.windows.bins
  sums_agree(:background, a.profile, b.profile, a.start_of(bin - width), width)
  sums_agree(:background, a.profile, b.profile, a.start_of(bin), width)
  sums_agree(:background, a.profile, b.profile, a.start_of(bin + width), width)
}

proof fn strengths_follow_the_floor(upper: Probe, lower: Probe, bin: Int) {
  require agree_near(upper, lower, bin), lower.floor <= upper.floor <= 0.0
  require upper.windows.can_show_a_ring()

  spec on_upper = upper.strength_at(upper.floor, bin)
  spec on_lower = lower.strength_at(lower.floor, bin)
  claim if identical(upper.floor, lower.floor) { identical(on_upper, on_lower) }
  claim if on_lower is some(weaker) and weaker > -F64.infinity() {
    on_upper is some(stronger) and weaker <= stronger
  }

  means_agree(upper, lower, bin)
  Windows { bins, halo_bulge, unit_rise } = upper.windows
  if upper.mean_at(bin - bins) is some(below)
      and upper.mean_at(bin) is some(middle)
      and upper.mean_at(bin + bins) is some(above) {
    strength_rises(middle, (below + above) / 2.0, halo_bulge, unit_rise, lower.floor, upper.floor)
  }
}

proof fn strength_rises(middle: F64, outer: F64, bulge: F64, unit: F64, low: F64, high: F64) {
  require low <= high <= 0.0, 0.0 <= bulge <= 1.0, 0.0 < unit < F64.infinity()

  spec weaker = (middle - outer - bulge * (outer - low)) / unit
  claim if weaker > -F64.infinity() { weaker <= (middle - outer - bulge * (outer - high)) / unit }

  if weaker > -F64.infinity() {
    prove outer - high <= outer - low
    prove bulge * (outer - high) <= bulge * (outer - low)
    prove middle - outer - bulge * (outer - low) <= middle - outer - bulge * (outer - high)
  }
}

// What `find_ring` is claimed to answer. This tries every bin of the axis.
part of peaks

pub spec fn sighting(profile: Profile, search: Search, q: F64) -> Sighting {
  opaque

  probe = Probe(profile, search, q)
  if probe.best_ring(search, q, profile.axis.bins) is some(peak) { return :seen(peak) }
  if probe.covers(search, q) and not probe.meets_a_stray(search, q) {
    :missing
  } else {
    :unmeasured
  }
}

// Of the rings at the bins before `end`, the strongest, or the first of those that tie.
spec fn Probe.best_ring(self, search: Search, q: F64, end: Int) -> Peak? {
  claim (result is none) == every bin in 0..end { @ring_at(search, q, bin) is none }
  claim if result is some(peak) {
    peak.strength > search.signal_to_noise * peak.noise and (peak.q - q).abs() <= search.tolerance()
  }

  if end <= 0 { return none }
  best = @best_ring(search, q, end - 1)
  ring = @ring_at(search, q, end - 1) else return best
  if best is some(other) and other.strength >= ring.strength { best } else { ring }
}

// A ring is a summit that's within the tolerance of q, and stands above the noise. It has to do
// that with 0.5 and 1.1 times the background subtracted, too.
spec fn Probe.ring_at(self, search: Search, q: F64, bin: Int) -> Peak? {
  opaque

  if not (@is_near(search, q, bin) and @can_judge(bin) and @has_summit_at(bin)) { return none }
  peak = try @peak_at(bin)
  threshold = search.signal_to_noise * peak.noise
  error = try @sampling_error_at(bin)
  if not (peak.strength > threshold and peak.strength > threshold + error) { return none }
  if @stands_out_with(0.5, bin, threshold) and @stands_out_with(1.1, bin, threshold) {
    peak
  } else {
    none
  }
}

spec fn Probe.stands_out_with(self, transmission: F64, bin: Int, threshold: F64) -> Bool {
  opaque

  below = @mean_with(transmission, bin - @windows.bins) else return false
  middle = @mean_with(transmission, bin) else return false
  above = @mean_with(transmission, bin + @windows.bins) else return false
  error = @sampling_error_of(below, above, bin) else return false
  @strength_of(below, middle, above, 0.0) > threshold + error
}

// A window's mean, if just this much of the background had been subtracted.
spec fn Probe.mean_with(self, transmission: F64, bin: Int) -> F64? {
  background = try sum_of(:background, @profile, @start_of(bin), @windows.bins)
  (try @mean_at(bin)) + (1.0 - transmission) * (background / F64(@windows.bins))
}

// Whether a ring could be judged everywhere within the tolerance of q.
spec fn Probe.covers(self, search: Search, q: F64) -> Bool {
  @profile.axis.q_min <= q < @profile.axis.q_max and every bin in 0..@profile.axis.bins {
    if @is_near(search, q, bin) { @can_judge(bin) }
  }
}

spec fn Probe.meets_a_stray(self, search: Search, q: F64) -> Bool {
  any bin in 0..@profile.axis.bins { @is_near(search, q, bin) and @is_swamped_at(bin) }
}

spec fn Probe.is_swamped_at(self, bin: Int) -> Bool {
  @noise_at(:variance, bin) is some(noise)
    and @noise_at(:usual_variance, bin) is some(usual)
    and noise > 3.0 * usual
}

spec fn Probe.is_near(self, search: Search, q: F64, bin: Int) -> Bool {
  0 <= bin < @profile.axis.bins and (@q(bin) - q).abs() <= search.tolerance()
}

spec fn Probe.can_judge(self, bin: Int) -> Bool {
  @can_measure(:mean, bin - 1)
    and @can_measure(:mean, bin)
    and @can_measure(:mean, bin + 1)
    and @can_measure(:variance, bin)
}

spec fn Probe.can_measure(self, term: Term, bin: Int) -> Bool {
  opaque

  is_measured(term, @profile, @start_of(bin) - @windows.bins, 3 * @windows.bins)
}

spec fn is_measured(term: Term, profile: Profile, start: Int, count: Int) -> Bool {
  every bin in start..start + count { term_at(term, profile, bin) is not none }
}

spec fn term_at(term: Term, profile: Profile, bin: Int) -> F64? {
  match term {
    :mean => profile.mean(bin)
    :background => profile.background(bin)
    :variance => (try profile.noise(bin)) * (try profile.noise(bin))
    :usual_variance => usual_variance_at(profile, bin)
  }
}

// The bin's variance, but no more than the largest that counting, the slope or a neighbor explains.
spec fn usual_variance_at(profile: Profile, bin: Int) -> F64? {
  found = try profile.bins.get(bin)
  Intensity { noise, counting_noise, .. } = try found.intensity
  step = ((try profile.mean(bin + 1)) - (try profile.mean(bin - 1))) / 4.0
  neighbors = max(try pixel_variance(profile, bin - 1), try pixel_variance(profile, bin + 1))
  explained = max(counting_noise * counting_noise, max(neighbors, step * step) / F64(found.pixels))
  min(noise * noise, explained)
}

spec fn pixel_variance(profile: Profile, bin: Int) -> F64? {
  found = try profile.bins.get(bin)
  noise = try found.intensity?.noise
  noise * noise * F64(found.pixels)
}

spec fn Probe.has_summit_at(self, bin: Int) -> Bool {
  opaque

  @strength_at(0.0, bin) is some(own) and every near in bin - @windows.bins..=bin + @windows.bins {
    if @strength_at(0.0, near) is some(other) { not (other > own or (other == own and near < bin)) }
  }
}

spec fn Probe.peak_at(self, bin: Int) -> Peak? {
  require 0 <= bin < @profile.axis.bins

  top = BinRange { start: @start_of(bin), end: @start_of(bin) + @windows.bins }
  Peak {
    q: @q(bin),
    top,
    strength: try @strength_at(@floor, bin),
    noise: try @noise_at(:variance, bin),
  }
}

spec fn Probe.strength_at(self, floor: F64, bin: Int) -> F64? {
  opaque

  claim (result is not none) == @can_measure(:mean, bin)

  (below, above) = (try @mean_at(bin - @windows.bins), try @mean_at(bin + @windows.bins))
  @strength_of(below, try @mean_at(bin), above, floor)
}

spec fn Probe.strength_of(self, below: F64, middle: F64, above: F64, floor: F64) -> F64 {
  outer = (below + above) / 2.0
  (middle - outer - @windows.halo_bulge * (outer - floor)) / @windows.unit_rise
}

spec fn Probe.noise_at(self, term: Term, bin: Int) -> F64? {
  opaque

  claim (result is not none) == @can_measure(term, bin)

  outer = (try @error_at(term, bin - @windows.bins)).hypot(try @error_at(term, bin + @windows.bins))
  (try @error_at(term, bin)).hypot((1.0 + @windows.halo_bulge) * outer / 2.0) / @windows.unit_rise
}

spec fn Probe.sampling_error_at(self, bin: Int) -> F64? {
  opaque

  if not @can_measure(:mean, bin) { return none }
  @sampling_error_of(try @mean_at(bin - @windows.bins), try @mean_at(bin + @windows.bins), bin)
}

spec fn Probe.sampling_error_of(self, below: F64, above: F64, bin: Int) -> F64? {
  offsets =
    try @profile.offsets.slice(@start_of(bin) - @windows.bins, @start_of(bin) + 2 * @windows.bins)
  slope = (above - below).abs() / (2.0 * F64(@windows.bins) - 1.0)
  bend = 3.0 * (@windows.halo_bulge * ((below + above) / 2.0).abs()) / F64(@windows.bins)
  2.0 * largest_size(offsets) * (slope + bend) / @windows.unit_rise
}

spec fn Probe.start_of(self, bin: Int) -> Int { bin - @windows.bins / 2 }

spec fn Probe.mean_at(self, bin: Int) -> F64? {
  (try sum_of(:mean, @profile, @start_of(bin), @windows.bins)) / F64(@windows.bins)
}

spec fn Probe.error_at(self, term: Term, bin: Int) -> F64? {
  (try sum_of(term, @profile, @start_of(bin), @windows.bins)).sqrt() / F64(@windows.bins)
}

spec fn sum_of(term: Term, profile: Profile, start: Int, count: Int) -> F64? {
  claim (result is not none) == is_measured(term, profile, start, count)

  if count <= 0 { return 0.0 }
  (try sum_of(term, profile, start, count - 1)) + try term_at(term, profile, start + count - 1)
}

// Whether it's the lowest level that three of these bins in a row all get down to, or else 0.
spec fn is_floor(floor: F64, profile: Profile, start: Int, end: Int) -> Bool {
  is_a_dip = floor < 0.0 and any bin in start..end - 2 {
    is_down_to(floor, profile, bin)
      and is_down_to(floor, profile, bin + 1)
      and is_down_to(floor, profile, bin + 2)
  }

  (is_a_dip or identical(floor, 0.0)) and every bin in start..end - 2 {
    not (is_below(floor, profile, bin)
      and is_below(floor, profile, bin + 1)
      and is_below(floor, profile, bin + 2))
  }
}

spec fn is_down_to(level: F64, profile: Profile, bin: Int) -> Bool {
  profile.mean(bin) is some(mean) and mean <= level
}

spec fn is_below(level: F64, profile: Profile, bin: Int) -> Bool {
  profile.mean(bin) is some(mean) and mean < level
}

// Whether two profiles have the same means, whole bins and offsets, as far as each is in reach.
pub spec fn agree(a: Profile, b: Profile, within: Reach) -> Bool {
  identical(a.axis, b.axis)
    and (every bin in within.means.start..within.means.end { identical(a.mean(bin), b.mean(bin)) })
    and every bin in within.noises.start..within.noises.end {
      identical(a.bins.get(bin), b.bins.get(bin))
        and identical(a.offsets.get(bin), b.offsets.get(bin))
    }
}

// Whether each dip below 0 that `a` has in these bins is matched by one at least as deep in `b`.
pub spec fn dips_no_lower(a: Profile, b: Profile, bins: BinRange) -> Bool {
  every bin in bins.start..bins.end {
    if a.mean(bin) is some(mean) and mean < 0.0 { b.mean(bin) is some(other) and other <= mean }
  }
}

// The plain way to find a ring, which tries every bin. peaks.stet explains the method.
import ./geometry { BinRange }
import ./peaks { Peak, Search, Sighting }
import ./profile { Intensity, Profile }

pub fn find_ring(profile: Profile, search: Search, q: F64) -> Sighting {
  probe = Probe(profile, search, q)
  tolerance = search.tolerance()
  extremes = [0.5, 1.1].map(transmission => with_transmission(profile, transmission))
  calm = without_strays(profile)
  var is_covered = profile.axis.q_min <= q < profile.axis.q_max
  var best: Peak? = none
  for bin in 0..profile.bins.size {
    if not ((probe.q(bin) - q).abs() <= tolerance) { continue }

    (some(_), some(peak), some(_)) = (probe.at(bin - 1), probe.at(bin), probe.at(bin + 1)) else {
      is_covered = false
      continue
    }

    if profile.bins[peak.top.start - probe.window_bins..peak.top.end + probe.window_bins].any(
      near => near.pixels == 1
    ) {
      is_covered = false
      continue
    }

    if Probe { ..probe, profile: calm }.at(bin) is some(usual) and peak.noise > 3.0 * usual.noise {
      is_covered = false
    }

    if not (peak.strength > search.signal_to_noise * peak.noise) { continue }
    error = probe.sampling_error(bin) else continue
    if not (peak.strength > search.signal_to_noise * peak.noise + error) { continue }
    if not extremes.all(extreme => {
      redone = Probe { ..probe, profile: extreme, floor: 0.0 }
      redone.at(bin) is some(rise)
        and redone.sampling_error(bin) is some(allowance)
        and rise.strength > search.signal_to_noise * peak.noise + allowance
    }) {
      continue
    }

    if best is some(other) and other.strength >= peak.strength { continue }
    if probe.is_summit(bin) { best = peak }
  }

  if best is some(peak) { :seen(peak) } else if is_covered { :missing } else { :unmeasured }
}

// The profile that subtracting this much of the background would have given.
fn with_transmission(take profile: Profile, transmission: F64) -> Profile {
  for edit bin in profile.bins {
    if edit bin.intensity is some(intensity) {
      intensity.mean += intensity.background - transmission * intensity.background
    }
  }

  profile
}

// Cuts each bin's noise to the most that counting, the slope or a neighbor's scatter explains.
fn without_strays(profile: Profile) -> Profile {
  var calm = profile
  for index in 1..profile.bins.size - 1 {
    [before, bin, after] = profile.bins[index - 1..index + 2] else panic("there are three")
    (some(below), some(own), some(above)) =
      (before.intensity, bin.intensity, after.intensity) else continue
    scatter = max(below.noise * F64(before.pixels).sqrt(), above.noise * F64(after.pixels).sqrt())
    explained = max(scatter, (above.mean - below.mean).abs() / 4.0) / F64(bin.pixels).sqrt()
    calm.bins[index].intensity = Intensity {
      ..own,
      noise: min(own.noise, max(own.counting_noise, explained)),
    }
  }

  calm
}

type Probe { profile: read Profile, window_bins: Size, halo_bulge: F64, floor: F64, unit_rise: F64 }

fn Probe.new(profile: Profile, search: Search, q: F64) -> Probe {
  bin_width = profile.axis.bin_width()
  window_bins = (search.ring_width / 2.0 / bin_width).round().to_int(1, profile.axis.bins)
    else panic("a ring is wider than a bin, and narrower than the axis")

  window = F64(window_bins) * bin_width

  halo_bulge = 16.0.pow((window / search.halo_width).powi(2)) - 1.0

  middle = ring_area_within(window, search.ring_width)
  outer = (ring_area_within(3.0 * window, search.ring_width) - middle) / 2.0
  unit_rise = (middle - outer * (1.0 + halo_bulge)) / window
  floor = floor_near(profile, q, search.halo_width)
  Probe { profile, window_bins, halo_bulge, floor, unit_rise }
}

fn floor_near(profile: Profile, q: F64, reach: F64) -> F64 {
  var floor = 0.0
  var means = List<F64>()  // Of the bins in a row up to this one.
  for index, bin in profile.bins {
    if profile.axis.center(index).is_near(q, reach) and bin.intensity is some(intensity) {
      means.push(intensity.mean)
    } else {
      means.clear()
    }

    if means.size >= 3 { floor = min(floor, means.last_items(3).sorted()[2]) }
  }

  floor
}

fn ring_area_within(span: F64, ring_width: F64) -> F64 {
  (2.0.ln().sqrt() * span / ring_width).erf()
}

fn Probe.window_start(self, bin: Int) -> Int { bin - @window_bins / 2 }

fn Probe.q(self, bin: Int) -> F64 {
  start = @window_start(bin)
  (@profile.axis.center(start) + @profile.axis.center(start + @window_bins - 1)) / 2.0
}

fn Probe.at(self, bin: Int) -> Peak? {
  below = try @window(bin - @window_bins)
  middle = try @window(bin)
  above = try @window(bin + @window_bins)
  outer = (below.mean + above.mean) / 2.0
  rise = middle.mean - outer - @halo_bulge * (outer - @floor)
  noise = middle.noise.hypot((1.0 + @halo_bulge) * below.noise.hypot(above.noise) / 2.0)
  top = BinRange { start: @window_start(bin), end: @window_start(bin) + @window_bins }
  Peak { q: @q(bin), top, strength: rise / @unit_rise, noise: noise / @unit_rise }
}

fn Probe.sampling_error(self, bin: Int) -> F64? {
  (below, above) = (try @window(bin - @window_bins), try @window(bin + @window_bins))
  offsets = @profile.offsets[@window_start(bin) - @window_bins..][..3 * @window_bins]
  slope = (above.mean - below.mean).abs() / F64(2 * @window_bins - 1)
  bend = 3.0 * @halo_bulge * ((below.mean + above.mean) / 2.0).abs() / F64(@window_bins)
  2.0 * (try offsets.map(offset => offset.abs()).max()) * (slope + bend) / @unit_rise
}

fn Probe.window(self, bin: Int) -> Intensity? {
  start = @window_start(bin)
  var sum = 0.0, variance = 0.0
  for index in start..start + @window_bins {
    intensity = try (try @profile.bins.get(index)).intensity
    sum += intensity.mean
    variance += intensity.noise * intensity.noise
  }

  Intensity { mean: sum / F64(@window_bins), noise: variance.sqrt() / F64(@window_bins) }
}

fn Probe.is_summit(self, bin: Int) -> Bool {
  level = Probe { ..self, floor: 0.0 }
  peak = level.at(bin) else return false
  for distance in 1..=@window_bins {
    if level.at(bin - distance) is some(other) and other.strength >= peak.strength { return false }
    if level.at(bin + distance) is some(other) and other.strength > peak.strength { return false }
  }

  true
}

// Looks in a profile for a ring that stands above the noise.
//
// A probe lays three windows side by side, each half a ring wide, and measures how far the middle
// one rises above the other two. That needs no fitted baseline, and is narrow enough to tell apart
// the close rings of form V.
import json { Json }
import ./geometry { Axis, Positive }
import ./profile { Intensity, Profile }

// Widths are in 1/Å, and are measured at half height.
pub data Search is Json {
  ring_width: Positive,
  ring_tolerance: Positive?,
  halo_width: Positive = 0.25,  // Melted butter's halo is taken to be at least this wide.
  signal_to_noise: Positive = 5.0,
} where halo_width >= 2.0 * ring_width, "halo_width must be at least twice ring_width"

// How far a ring may be from its reference position.
pub fn Search.tolerance(self) -> F64 { @ring_tolerance else (@ring_width / 2.0) }

pub fn Search.suits(self, axis: Axis) -> Bool {
  3.0 * axis.bin_width() <= @ring_width <= axis.q_max - axis.q_min
    and axis.bin_width() <= @tolerance()
}

// `strength` is the ring's area, in counts per second times 1/Å, and `noise` is its standard error.
pub data Peak { q: F64, strength: F64, noise: F64 }

pub type Sighting =
  | seen(Peak)
  | missing
  | unmeasured  // Part of where the ring could be is out of range, or has no pixels.

pub fn find_ring(profile: Profile, search: Search, q: F64) -> Sighting {
  require search.suits(profile.axis)

  claim if result is :seen(peak) { peak.strength > search.signal_to_noise * peak.noise }
  claim if result is :seen(peak) { (peak.q - q).abs() <= search.tolerance() }

  probe = Probe(profile, search, q)
  tolerance = search.tolerance()
  var is_covered = profile.axis.q_min <= q < profile.axis.q_max
  var best: Peak? = none
  for bin in 0..profile.bins.size {
    if not ((probe.q(bin) - q).abs() <= tolerance) { continue }

    // A summit can only be told from a slope if the probes on both sides of it have an answer.
    (some(_), some(peak), some(_)) = (probe.at(bin - 1), probe.at(bin), probe.at(bin + 1)) else {
      is_covered = false
      continue
    }

    if not (peak.strength > search.signal_to_noise * peak.noise) { continue }
    if best is some(other) and other.strength >= peak.strength { continue }
    if probe.is_summit(bin, peak) { best = peak }
  }

  if best is some(peak) { :seen(peak) } else if is_covered { :missing } else { :unmeasured }
}

type Probe {
  profile: read Profile,
  window_bins: Size,

  // The most by which the halo can lift the middle window, as a fraction of the outer two's height
  // above the floor.
  halo_bulge: F64,
  floor: F64,

  // The rise that a Gaussian ring of area 1 makes.
  unit_rise: F64,
}

fn Probe.new(profile: Profile, search: Search, q: F64) -> Probe {
  bin_width = profile.axis.bin_width()
  window_bins = (search.ring_width / 2.0 / bin_width).round().to_int(1, profile.axis.bins)
    else panic("a ring is wider than a bin, and narrower than the axis")

  window = F64(window_bins) * bin_width

  // A Gaussian of width w falls by 16^((x/w)²) at x from its top, and is less concave anywhere
  // else. So no sum of Gaussians that are at least as wide as the halo bulges more than this.
  halo_bulge = 16.0.pow((window / search.halo_width).powi(2)) - 1.0

  middle = ring_area_within(window, search.ring_width)
  outer = (ring_area_within(3.0 * window, search.ring_width) - middle) / 2.0
  unit_rise = (middle - outer * (1.0 + halo_bulge)) / window
  floor = floor_near(profile, q, search.halo_width)
  Probe { profile, window_bins, halo_bulge, floor, unit_rise }
}

// This is 0, unless too much background was subtracted. That leaves a dip, whose rim would pass for
// a ring if the halo weren't measured from the bottom of it.
fn floor_near(profile: Profile, q: F64, reach: F64) -> F64 {
  var floor = 0.0
  for index, bin in profile.bins {
    if profile.axis.center(index).is_near(q, reach) and bin.intensity is some(intensity) {
      floor = min(floor, intensity.mean)
    }
  }

  floor
}

// The fraction of a Gaussian ring that's inside a span around its center.
fn ring_area_within(span: F64, ring_width: F64) -> F64 {
  (2.0.ln().sqrt() * span / ring_width).erf()
}

fn Probe.window_start(self, bin: Int) -> Int { bin - @window_bins / 2 }

fn Probe.q(self, bin: Int) -> F64 {
  start = @window_start(bin)
  (@profile.axis.center(start) + @profile.axis.center(start + @window_bins - 1)) / 2.0
}

fn Probe.at(self, bin: Int) -> Peak? {
  below = try @window(bin - @window_bins)
  middle = try @window(bin)
  above = try @window(bin + @window_bins)
  outer = (below.mean + above.mean) / 2.0
  rise = middle.mean - outer - @halo_bulge * (outer - @floor)
  noise = middle.noise.hypot((1.0 + @halo_bulge) * below.noise.hypot(above.noise) / 2.0)
  Peak { q: @q(bin), strength: rise / @unit_rise, noise: noise / @unit_rise }
}

// Each bin has the same weight. If it went by their pixels, a mask could make a slope look curved.
fn Probe.window(self, bin: Int) -> Intensity? {
  start = @window_start(bin)
  var sum = 0.0, variance = 0.0
  for index in start..start + @window_bins {
    intensity = try (try @profile.bins.get(index)).intensity
    sum += intensity.mean
    variance += intensity.noise * intensity.noise
  }

  Intensity { mean: sum / F64(@window_bins), noise: variance.sqrt() / F64(@window_bins) }
}

// Whether no probe within a window's width is higher. Of two that tie, the first is the summit.
fn Probe.is_summit(self, bin: Int, peak: Peak) -> Bool {
  for distance in 1..=@window_bins {
    if @at(bin - distance) is some(other) and other.strength >= peak.strength { return false }
    if @at(bin + distance) is some(other) and other.strength > peak.strength { return false }
  }

  true
}

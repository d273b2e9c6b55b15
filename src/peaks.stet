// Looks in a profile for a ring that stands above the noise.
//
// A probe lays three windows side by side, each half a ring wide, and measures how far the middle
// one rises above the other two. That needs no fitted baseline, and is narrow enough to tell apart
// the close rings of form V.
part proofs/peaks

import json { Json }
import ./geometry { Axis, BinRange, Positive }
import ./profile { Intensity, Profile }

// Widths are in 1/Å, and are measured at half height.
pub data Search is Json {
  ring_width: Positive,
  ring_tolerance: Positive?,
  halo_width: Positive = 0.25,  // Melted butter's halo is taken to be at least this wide.
  signal_to_noise: Positive = 5.0,
} where halo_width >= 2.0 * ring_width, "halo_width must be at least twice ring_width"

// How far a ring may be from its reference position.
pub fn Search.tolerance(self) -> F64 { @ring_tolerance else (@ring_width / 2.0) }

pub fn Search.suits(self, axis: Axis) -> Bool {
  3.0 * axis.bin_width() <= @ring_width <= axis.q_max - axis.q_min
    and axis.bin_width() <= @tolerance()
}

// `strength` is the ring's area, in counts per second times 1/Å, and `noise` is its standard error.
// `top` is the probe's middle window.
pub data Peak { q: F64, top: BinRange, strength: F64, noise: F64 } where top.start < top.end

pub type Sighting =
  | seen(Peak)
  | missing
  | unmeasured  // Part of where the ring could be is out of range, or has no pixels.

pub fn find_ring(profile: Profile, search: Search, q: F64) -> Sighting {
  require search.suits(profile.axis)

  claim if result is :seen(peak) { peak.strength > search.signal_to_noise * peak.noise }
  claim if result is :seen(peak) { (peak.q - q).abs() <= search.tolerance() }

  // A ring is seen exactly if some bin of the axis has one, and it's the strongest.
  claim if result is :seen(peak) {
    any bin in 0..profile.axis.bins {
      Probe(profile, search, q).has_best_ring(search, q, bin, peak, profile.axis.bins)
    }
  } else {
    every bin in 0..profile.axis.bins { Probe(profile, search, q).ring_at(search, q, bin) is none }
  }

  claim if result is not :seen(_) {
    (result is :missing) == Probe(profile, search, q).covers(search, q)
  }

  probe = Probe(profile, search, q)
  tolerance = search.tolerance()
  var is_covered = profile.axis.q_min <= q < profile.axis.q_max
  var best: Peak? = none
  bins = tried_bins(profile.axis, search, q)
  spec var best_bin = 0
  for bin in bins.start..bins.end {
    invariant if best is some(peak) {
      0 <= best_bin < bin and probe.has_best_ring(search, q, best_bin, peak, bin)
    } else {
      every done in 0..bin { probe.ring_at(search, q, done) is none }
    }

    invariant is_covered
      == (profile.axis.q_min <= q < profile.axis.q_max and every done in 0..bin {
        if probe.is_near(search, q, done) { probe.can_judge(done) }
      })

    if not ((probe.q(bin) - q).abs() <= tolerance) { continue }

    // A summit can only be told from a slope if the probes on both sides of it have an answer.
    (before, after) = (probe.strength(bin - 1), probe.strength(bin + 1))
    (some(_), some(peak), some(_)) = (before, probe.at(bin), after) else {
      is_covered = false
      continue
    }

    threshold = search.signal_to_noise * peak.noise
    if not (peak.strength > threshold) { continue }
    if best is some(other) and other.strength >= peak.strength { continue }
    if not probe.is_summit(bin) { continue }
    if probe.sampling_error(bin) is some(error) and peak.strength > threshold + error {
      best = peak
      spec best_bin = bin
    }
  }

  if best is some(peak) { :seen(peak) } else if is_covered { :missing } else { :unmeasured }
}

// A ring is a summit that's within the tolerance of q, and stands above the noise.
spec fn Probe.ring_at(self, search: Search, q: F64, bin: Int) -> Peak? {
  if not (0 <= bin < @profile.axis.bins) { return none }
  peak = try @at(bin)
  is_ring = @is_near(search, q, bin)
    and @can_judge(bin)
    and @is_summit(bin)
    and peak.strength > search.signal_to_noise * peak.noise
    and @sampling_error(bin) is some(error)
    and peak.strength > search.signal_to_noise * peak.noise + error

  if is_ring { peak } else { none }
}

// Of the rings at the bins before `end`, this is the strongest, or the first of those that tie.
spec fn Probe.has_best_ring(self, search: Search, q: F64, bin: Int, peak: Peak, end: Int) -> Bool {
  @ring_at(search, q, bin) is some(ring) and identical(ring, peak) and every rival in 0..end {
    if @ring_at(search, q, rival) is some(other) {
      other.strength < peak.strength or (other.strength == peak.strength and rival >= bin)
    }
  }
}

// Whether a ring could be judged everywhere within the tolerance of q.
spec fn Probe.covers(self, search: Search, q: F64) -> Bool {
  @profile.axis.q_min <= q < @profile.axis.q_max and every bin in 0..@profile.axis.bins {
    if @is_near(search, q, bin) { @can_judge(bin) }
  }
}

spec fn Probe.is_near(self, search: Search, q: F64, bin: Int) -> Bool {
  0 <= bin < @profile.axis.bins and (@q(bin) - q).abs() <= search.tolerance()
}

// It takes the three windows, and one more bin on each side.
spec fn Probe.can_judge(self, bin: Int) -> Bool {
  start = bin - @window_bins / 2
  is_measured(@profile, start - @window_bins - 1, start + 2 * @window_bins + 1)
}

spec fn is_measured(profile: Profile, start: Int, end: Int) -> Bool {
  every bin in start..end {
    profile.bins.get(bin) is some(found) and found.intensity is not none
  }
}

// The bins that `find_ring` may read. A range can run past the ends of the axis.
pub data Reach {
  floor: BinRange,  // It takes the lowest mean of these, if that's below 0.
  means: BinRange,
  noises: BinRange,
}

pub fn reach(axis: Axis, search: Search, q: F64) -> Reach {
  width = search.window_bins(axis)
  tried = tried_bins(axis, search, q)
  start = window_start(width, tried.start) - width
  end = window_start(width, tried.end - 1) + 2 * width
  Reach {
    floor: axis.bins_near(q, search.halo_width),
    means: BinRange { start: start - width, end: end + width },
    noises: BinRange { start, end },
  }
}

// The bins at which a probe is within the tolerance of q.
fn tried_bins(axis: Axis, search: Search, q: F64) -> BinRange {
  claim 0 <= result.start <= axis.bins and 0 <= result.end <= axis.bins
  claim every bin in 0..axis.bins {
    if (window_center(axis, search.window_bins(axis), bin) - q).abs() <= search.tolerance() {
      result.start <= bin < result.end
    }
  }

  width = search.window_bins(axis)
  prove every high in 0..axis.bins {
    every low in 0..high {
      if not q.is_nan() {
        window_center(axis, width, low) - q <= window_center(axis, width, high) - q
      }
    }
  } by {
    offsets_rise(axis, width, q, low, high)
  }

  axis.bins_within(search.tolerance(), bin => window_center(axis, width, bin) - q)
}

fn Search.window_bins(self, axis: Axis) -> Size {
  claim 1 <= result <= axis.bins

  (@ring_width / 2.0 / axis.bin_width()).round().to_int(1, axis.bins)
    else panic("a ring is wider than a bin, and narrower than the axis")
}

fn window_start(window_bins: Size, bin: Int) -> Int { bin - window_bins / 2 }

fn window_center(axis: Axis, window_bins: Size, bin: Int) -> F64 {
  start = window_start(window_bins, bin)
  (axis.center(start) + axis.center(start + window_bins - 1)) / 2.0
}

type Probe {
  profile: read Profile,
  window_bins: Size,

  // The most by which the halo can lift the middle window, as a fraction of the outer two's height
  // above the floor.
  halo_bulge: F64,
  floor: F64,

  // The rise that a Gaussian ring of area 1 makes.
  unit_rise: F64,
}

fn Probe.new(profile: Profile, search: Search, q: F64) -> Probe {
  window_bins = search.window_bins(profile.axis)
  window = F64(window_bins) * profile.axis.bin_width()

  // A Gaussian of width w falls by 16^((x/w)²) at x from its top, and is less concave anywhere
  // else. So no sum of Gaussians that are at least as wide as the halo bulges more than this.
  halo_bulge = 16.0.pow((window / search.halo_width).powi(2)) - 1.0

  middle = ring_area_within(window, search.ring_width)
  outer = (ring_area_within(3.0 * window, search.ring_width) - middle) / 2.0
  unit_rise = (middle - outer * (1.0 + halo_bulge)) / window
  floor = floor_near(profile, q, search.halo_width)
  Probe { profile, window_bins, halo_bulge, floor, unit_rise }
}

// This is 0, unless too much background was subtracted. That leaves a dip, whose rim would pass for
// a ring if the halo weren't measured from the bottom of it.
fn floor_near(profile: Profile, q: F64, halo_width: F64) -> F64 {
  var floor = 0.0
  bins = profile.axis.bins_near(q, halo_width)
  for bin in profile.bins[bins.start..bins.end] {
    if bin.intensity is some(intensity) and intensity.mean < floor { floor = intensity.mean }
  }

  floor
}

// The fraction of a Gaussian ring that's inside a span around its center.
fn ring_area_within(span: F64, ring_width: F64) -> F64 {
  (2.0.ln().sqrt() * span / ring_width).erf()
}

fn Probe.q(self, bin: Int) -> F64 { window_center(@profile.axis, @window_bins, bin) }

fn Probe.at(self, bin: Int) -> Peak? {
  start = window_start(@window_bins, bin)
  top = BinRange { start, end: start + @window_bins }
  Peak { q: @q(bin), top, strength: try @strength(bin), noise: try @noise(bin) }
}

fn Probe.strength(self, bin: Int) -> F64? { @strength_above(@floor, bin) }

fn Probe.strength_above(self, floor: F64, bin: Int) -> F64? {
  below = try @window_mean(bin - @window_bins)
  middle = try @window_mean(bin)
  above = try @window_mean(bin + @window_bins)
  outer = (below + above) / 2.0
  (middle - outer - @halo_bulge * (outer - floor)) / @unit_rise
}

fn Probe.noise(self, bin: Int) -> F64? {
  below = try @window_noise(bin - @window_bins)
  middle = try @window_noise(bin)
  above = try @window_noise(bin + @window_bins)
  middle.hypot((1.0 + @halo_bulge) * below.hypot(above) / 2.0) / @unit_rise
}

// On a narrow detector, a bin's pixels may all be to one side of it, so that a smooth slope looks
// bumpy. No exposure averages that out. This is the most strength that it can give the halo.
fn Probe.sampling_error(self, bin: Int) -> F64? {
  below = try @window_mean(bin - @window_bins)
  above = try @window_mean(bin + @window_bins)
  start = window_start(@window_bins, bin - @window_bins)
  offset = largest_size(@profile.offsets[start..start + 3 * @window_bins])

  // The outer windows may be a bin closer than they seem, and the slope changes across them.
  width = F64(@window_bins)
  bulge = @halo_bulge * ((below + above) / 2.0 - @floor)
  steepest = (above - below).abs() / (2.0 * width - 1.0) + 3.0 * bulge / width
  2.0 * offset * steepest / @unit_rise
}

fn largest_size(offsets: [F64]) -> F64 {
  var largest = 0.0
  for offset in offsets {
    if offset.abs() > largest { largest = offset.abs() }
  }

  largest
}

// Each bin has the same weight. If it went by their pixels, a mask could make a slope look curved.
fn Probe.window_mean(self, bin: Int) -> F64? {
  sum = try @window_sum(bin, intensity => intensity.mean)
  sum / F64(@window_bins)
}

fn Probe.window_noise(self, bin: Int) -> F64? {
  variance = try @window_sum(bin, intensity => intensity.noise * intensity.noise)
  variance.sqrt() / F64(@window_bins)
}

fn Probe.window_sum(self, bin: Int, term: fn(Intensity) -> F64) -> F64? {
  claim (result is not none)
    == is_measured(@profile, bin - @window_bins / 2, bin - @window_bins / 2 + @window_bins)

  start = window_start(@window_bins, bin)
  var sum = 0.0
  for index in start..start + @window_bins {
    sum += term(try (try @profile.bins.get(index)).intensity)
  }

  sum
}

// Whether no probe within a window's width is higher. Of two that tie, the first is the summit.
//
// The floor lowers them all alike, but its rounding could break a tie either way. It's left out, so
// that a ring has the same summit for every form and in every scope.
fn Probe.is_summit(self, bin: Int) -> Bool {
  claim result
    == (@strength_above(0.0, bin) is some(own)
      and every near in bin - @window_bins..=bin + @window_bins {
        if @strength_above(0.0, near) is some(other) {
          not (other > own or (other == own and near < bin))
        }
      })

  height = @strength_above(0.0, bin) else return false
  for distance in 1..=@window_bins {
    if @strength_above(0.0, bin - distance) is some(other) and other >= height { return false }
    if @strength_above(0.0, bin + distance) is some(other) and other > height { return false }
  }

  true
}

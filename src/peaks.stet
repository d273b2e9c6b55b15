// Looks in a profile for a ring that stands above the noise.
//
// A probe lays three windows side by side, each half a ring wide, and measures how far the middle
// one rises above the other two. That needs no fitted baseline, and is narrow enough to tell apart
// the close rings of form V.
part specs/peaks, proofs/peaks

import json { Json }
import ./correction { least_transmission, most_transmission }
import ./geometry { Axis, BinRange, Positive }
import ./profile { Bin, Intensity, Profile }
import ./strays

// Widths are in 1/Å, and are measured at half height.
pub data Search is Json {
  ring_width: Positive,
  ring_tolerance: Positive?,
  halo_width: Positive = 0.25,  // Melted butter's halo is taken to be at least this wide.
  signal_to_noise: Positive = 5.0,
} where halo_width >= 2.0 * ring_width, "halo_width must be at least twice ring_width"

// How far a ring may be from its reference position.
pub fn Search.tolerance(self) -> F64 { @ring_tolerance else (@ring_width / 2.0) }

pub fn Search.suits(self, axis: Axis) -> Bool {
  3.0 * axis.bin_width() <= @ring_width <= axis.q_max - axis.q_min
    and axis.bin_width() <= @tolerance()
    and Windows(self, axis).can_show_a_ring()
}

// `strength` is the ring's area, in counts per second times 1/Å, and `noise` is its standard error.
// `top` is the probe's middle window.
pub data Peak { q: F64, top: BinRange, strength: F64, noise: F64 } where top.start < top.end

pub type Sighting =
  | seen(Peak)
  | missing
  | unmeasured  // Part of where it could be is out of range, has too few pixels or is swamped.

pub fn find_ring(profile: Profile, search: Search, q: F64) -> Sighting {
  require search.suits(profile.axis)

  claim if result is :seen(peak) { peak.strength > search.signal_to_noise * peak.noise }
  claim if result is :seen(peak) { (peak.q - q).abs() <= search.tolerance() }

  claim identical(result, sighting(profile, search, q))

  probe = Probe(profile, search, q)
  tolerance = search.tolerance()
  var is_covered = profile.axis.q_min <= q < profile.axis.q_max
  var best: Peak? = none
  bins = tried_bins(profile.axis, search, q)
  for bin in bins.start..bins.end {
    invariant identical(best, probe.best_ring(search, q, bin))
    invariant is_covered
      == (profile.axis.q_min <= q < profile.axis.q_max and every done in 0..bin {
        if probe.is_near(search, q, done) { probe.can_judge(done) }
      })

    if not ((probe.q(bin) - q).abs() <= tolerance) { continue }

    // A summit can only be told from a slope if the probes on both sides of it have an answer.
    (before, after) = (probe.strength(bin - 1), probe.strength(bin + 1))
    (some(_), some(peak), some(_)) = (before, probe.at(bin), after) else {
      is_covered = false
      continue
    }

    threshold = search.signal_to_noise * peak.noise
    if not (peak.strength > threshold) { continue }
    if best is some(other) and other.strength >= peak.strength { continue }
    if not probe.is_summit(bin) { continue }
    if not (probe.sampling_error(bin) is some(error) and peak.strength > threshold + error) {
      continue
    }

    if probe.outdoes_the_holder(bin, threshold) { best = peak }
  }

  prove every end in bins.end..=profile.axis.bins {
    identical(best, probe.best_ring(search, q, end))
  }

  if best is some(peak) { return :seen(peak) }
  if is_covered and not probe.is_swamped_near(search, q) { :missing } else { :unmeasured }
}

// Whether a ring at just this place has enough pixels all around it.
pub fn is_in_view(profile: Profile, search: Search, q: F64) -> Bool {
  bin = profile.axis.bin_of(q)
  bin != geometry.no_bin and Probe(profile, search, q).has_pixels_around(bin)
}

// Whether a ring that isn't seen is missing, and not unmeasured, by the rule of `find_ring`.
pub fn would_show(profile: Profile, search: Search, q: F64) -> Bool {
  claim if sighting(profile, search, q) is not :seen(_) {
    result == (sighting(profile, search, q) is :missing)
  }

  probe = Probe(profile, search, q)
  bins = tried_bins(profile.axis, search, q)
  for bin in bins.start..bins.end {
    if (probe.q(bin) - q).abs() <= search.tolerance() and not probe.has_pixels_around(bin) {
      return false
    }
  }

  profile.axis.q_min <= q < profile.axis.q_max and not probe.is_swamped_near(search, q)
}

fn Probe.has_pixels_around(self, bin: Int) -> Bool {
  require 0 <= bin < @profile.axis.bins

  claim result == @can_judge(bin)

  @strength(bin - 1) is not none and @at(bin) is not none and @strength(bin + 1) is not none
}

// The bins that `find_ring` may read. A range can run past the ends of the axis.
pub data Reach {
  floor: BinRange,  // It looks among these for a dip below 0.
  means: BinRange,
  noises: BinRange,  // It reads all that's known of these.
}

pub fn reach(axis: Axis, search: Search, q: F64) -> Reach {
  claim never panics
  claim terminates

  width = search.window_bins(axis)
  tried = tried_bins(axis, search, q)
  start = window_start(width, tried.start) - width
  end = window_start(width, tried.end - 1) + 2 * width
  Reach {
    floor: axis.bins_near(q, search.halo_width),
    means: BinRange { start: start - width, end: end + width },
    noises: BinRange { start: start - 1, end: end + 1 },
  }
}

// No bin that's out of reach matters, and a lower floor can only hide a ring.
pub proof fn depends_only_on_its_reach(high: Profile, low: Profile, search: Search, q: F64) {
  spec within = reach(high.axis, search, q)

  require search.suits(high.axis), agree(high, low, within), dips_no_lower(high, low, within.floor)

  claim if sighting(high, search, q) is not :seen(_) or dips_no_lower(low, high, within.floor) {
    identical(sighting(high, search, q), sighting(low, search, q))
  }

  (upper, lower) = (Probe(high, search, q), Probe(low, search, q))
  floors_are_in_order(high, low, within.floor, upper.floor, lower.floor)
  prove every bin in 0..high.axis.bins { judge_alike(upper, lower, search, q, bin) } by {
    if upper.is_near(search, q, bin) { probes_judge_alike(upper, lower, search, q, bin) }
  }

  best_rings_agree(upper, lower, search, q, high.axis.bins)
  prove upper.covers(search, q) == lower.covers(search, q)
  prove upper.meets_a_stray(search, q) == lower.meets_a_stray(search, q)
}

// The bins at which a probe is within the tolerance of q.
fn tried_bins(axis: Axis, search: Search, q: F64) -> BinRange {
  claim 0 <= result.start <= axis.bins and 0 <= result.end <= axis.bins
  claim every bin in 0..axis.bins {
    if (window_center(axis, search.window_bins(axis), bin) - q).abs() <= search.tolerance() {
      result.start <= bin < result.end
    }
  }

  width = search.window_bins(axis)
  prove every high in 0..axis.bins {
    every low in 0..high {
      if not q.is_nan() {
        window_center(axis, width, low) - q <= window_center(axis, width, high) - q
      }
    }
  } by {
    offsets_rise(axis, width, q, low, high)
  }

  axis.bins_within(search.tolerance(), bin => window_center(axis, width, bin) - q)
}

type WindowBins = Int where 1 <= it <= geometry.no_bin

// A search that suits the axis reaches neither limit.
fn Search.window_bins(self, axis: Axis) -> WindowBins {
  claim result <= axis.bins

  (@ring_width / 2.0 / axis.bin_width()).round().to_int_clamped(1, axis.bins)
}

fn window_start(window_bins: Size, bin: Int) -> Int { bin - window_bins / 2 }

fn window_center(axis: Axis, window_bins: Size, bin: Int) -> F64 {
  start = window_start(window_bins, bin)
  (axis.center(start) + axis.center(start + window_bins - 1)) / 2.0
}

data Windows {
  bins: WindowBins,

  // The most by which the halo can lift the middle window, as a fraction of the outer two's height
  // above the floor.
  halo_bulge: F64,

  // The rise that a Gaussian ring of area 1 makes.
  unit_rise: F64,
}

fn Windows.new(search: Search, axis: Axis) -> Windows {
  bins = search.window_bins(axis)
  window = F64(bins) * axis.bin_width()

  // A Gaussian of width w falls by 16^((x/w)²) at x from its top, and is less concave anywhere
  // else. So no sum of Gaussians that are at least as wide as the halo bulges more than this.
  halo_bulge = 16.0.pow((window / search.halo_width).powi(2)) - 1.0

  middle = ring_area_within(window, search.ring_width)
  outer = (ring_area_within(3.0 * window, search.ring_width) - middle) / 2.0
  unit_rise = (middle - outer * (1.0 + halo_bulge)) / window
  Windows { bins, halo_bulge, unit_rise }
}

// The other limits on a search see to this, but the prover can't follow `pow` and `erf`.
fn Windows.can_show_a_ring(self) -> Bool {
  0.0 <= @halo_bulge <= 1.0 and 0.0 < @unit_rise < F64.infinity()
}

// The means of a probe's three windows.
data Levels { below: F64, middle: F64, above: F64 }

fn Windows.strength(self, levels: Levels, floor: F64) -> F64 {
  outer = (levels.below + levels.above) / 2.0
  (levels.middle - outer - @halo_bulge * (outer - floor)) / @unit_rise
}

// On a narrow detector, a bin's pixels may all be to one side of it, so that a smooth slope looks
// bumpy. No exposure averages that out. This is the most strength that it can give the halo.
fn Windows.sampling_error(self, levels: Levels, offset: F64) -> F64 {
  Levels { below, above, .. } = levels

  // The outer windows may be a bin closer than they seem, and the slope changes across them.
  width = F64(@bins)
  bulge = @halo_bulge * ((below + above) / 2.0).abs()
  steepest = (above - below).abs() / (2.0 * width - 1.0) + 3.0 * bulge / width
  2.0 * offset * steepest / @unit_rise
}

type Probe { profile: read Profile, windows: Windows, floor: F64 }

fn Probe.new(profile: Profile, search: Search, q: F64) -> Probe {
  claim never panics
  claim terminates

  floor = floor_in(profile, profile.axis.bins_near(q, search.halo_width))
  Probe { profile, windows: Windows(search, profile.axis), floor }
}

// This is 0, unless too much background was subtracted. That leaves a dip, whose rim would pass for
// a ring if the halo weren't measured from the bottom of it.
//
// A dip is only as deep as a whole run of bins goes, so one or two stray pixels can't make one.
fn floor_in(profile: Profile, bins: BinRange) -> F64 {
  require 0 <= bins.start, bins.end <= profile.bins.size

  claim is_floor(result, profile, bins.start, bins.end)

  var floor = 0.0
  for start in bins.start..bins.end - (strays.run - 1) {
    if top_of_run_below(floor, profile, start) is some(top) { floor = top }
  }

  floor
}

// The highest mean in the run of bins from `start` on, if they're all below the level.
inline fn top_of_run_below(level: F64, profile: Profile, start: Size) -> F64? {
  var top = -F64.infinity()
  for bin in start..start + strays.run {
    mean = try profile.bins[bin].intensity?.mean
    if not (mean < level) { return none }
    top = max(top, mean)
  }

  top
}

// The fraction of a Gaussian ring that's inside a span around its center.
fn ring_area_within(span: F64, ring_width: F64) -> F64 {
  (2.0.ln().sqrt() * span / ring_width).erf()
}

fn Probe.q(self, bin: Int) -> F64 { window_center(@profile.axis, @windows.bins, bin) }

fn Probe.at(self, bin: Int) -> Peak? {
  require 0 <= bin < @profile.axis.bins

  claim identical(result, @peak_at(bin))

  start = window_start(@windows.bins, bin)
  top = BinRange { start, end: start + @windows.bins }
  Peak { q: @q(bin), top, strength: try @strength(bin), noise: try @noise(bin, :variance) }
}

fn Probe.strength(self, bin: Int) -> F64? { @strength_above(@floor, bin) }

fn Probe.strength_above(self, floor: F64, bin: Int) -> F64? {
  claim identical(result, @strength_at(floor, bin))

  @windows.strength(try @levels(bin, :mean), floor)
}

inline fn Probe.noise(self, bin: Int, term: Term) -> F64? {
  claim identical(result, @noise_at(term, bin))

  below = try @window_noise(bin - @windows.bins, term)
  middle = try @window_noise(bin, term)
  above = try @window_noise(bin + @windows.bins, term)
  middle.hypot((1.0 + @windows.halo_bulge) * below.hypot(above) / 2.0) / @windows.unit_rise
}

// A stray pixel swamps a probe if it makes the noise more than this many times the usual.
const swamping_ratio = 3.0

fn Probe.is_swamped_near(self, search: Search, q: F64) -> Bool {
  require @windows.bins == search.window_bins(@profile.axis)

  claim result == @meets_a_stray(search, q)

  bins = tried_bins(@profile.axis, search, q)
  for bin in bins.start..bins.end {
    if (@q(bin) - q).abs() <= search.tolerance()
        and @noise(bin, :variance) is some(noise)
        and @noise(bin, :usual_variance) is some(usual)
        and noise > swamping_ratio * usual {
      return true
    }
  }

  false
}

// The variance of a bin's mean, without any scatter that only a stray pixel explains. Counting
// explains the scatter in a short exposure. In a long one it comes from the profile's slope or an
// uneven ring, which show in the bins on either side, as a stray doesn't.
fn usual_variance(before: Bin, bin: Bin, after: Bin) -> F64? {
  (below, own, above) = (try before.intensity, try bin.intensity, try after.intensity)
  beside = max(
    below.noise * below.noise * F64(before.pixels),
    above.noise * above.noise * F64(after.pixels),
  )

  // Two pixels at a bin's edges are each this far from their mean.
  half_step = (above.mean - below.mean) / 4.0
  expected = max(beside, half_step * half_step) / F64(bin.pixels)
  min(own.noise * own.noise, max(own.counting_noise * own.counting_noise, expected))
}

fn Probe.sampling_error(self, bin: Int) -> F64? {
  claim identical(result, @sampling_error_at(bin))

  levels = try @levels(bin, :mean)
  @windows.sampling_error(levels, @largest_offset(bin))
}

// Whether the rise would be a ring however much of the background is really in the image. A rise
// that passes at both ends of the range passes all through it.
fn Probe.outdoes_the_holder(self, bin: Int, threshold: F64) -> Bool {
  claim result == (@stands_out_with(0.5, bin, threshold) and @stands_out_with(1.1, bin, threshold))

  means = @levels(bin, :mean) else return false
  holder = @levels(bin, :background) else return false
  offset = @largest_offset(bin)
  [least_transmission, most_transmission].all(transmission => {
    excess = 1.0 - transmission
    sample = Levels {
      below: means.below + excess * holder.below,
      middle: means.middle + excess * holder.middle,
      above: means.above + excess * holder.above,
    }

    @windows.strength(sample, 0.0) > threshold + @windows.sampling_error(sample, offset)
  })
}

fn Probe.largest_offset(self, bin: Int) -> F64 {
  start = window_start(@windows.bins, bin - @windows.bins)
  largest_size(@profile.offsets[start..start + 3 * @windows.bins])
}

fn largest_size(offsets: [F64]) -> F64 {
  var largest = 0.0
  for offset in offsets {
    if offset.abs() > largest { largest = offset.abs() }
  }

  largest
}

inline fn Probe.levels(self, bin: Int, term: Term) -> Levels? {
  Levels {
    below: try @window_mean(bin - @windows.bins, term),
    middle: try @window_mean(bin, term),
    above: try @window_mean(bin + @windows.bins, term),
  }
}

// Each bin has the same weight. If it went by their pixels, a mask could make a slope look curved.
inline fn Probe.window_mean(self, bin: Int, term: Term) -> F64? {
  sum = try @window_sum(bin, term)
  sum / F64(@windows.bins)
}

inline fn Probe.window_noise(self, bin: Int, term: Term) -> F64? {
  variance = try @window_sum(bin, term)
  variance.sqrt() / F64(@windows.bins)
}

type Term = mean | background | variance | usual_variance

// Only the scatter of a bin's pixels shows that one is hot or dead, so a lone pixel's variance
// isn't known.
inline fn Term.of(self, bins: [Bin], index: Int) -> F64? {
  bin = try bins.get(index)
  intensity = try bin.intensity
  match self {
    :mean => intensity.mean
    :background => intensity.background
    :variance => if bin.pixels < 2 { none } else { intensity.noise * intensity.noise }
    :usual_variance => usual_variance(try bins.get(index - 1), bin, try bins.get(index + 1))
  }
}

inline fn Probe.window_sum(self, bin: Int, term: Term) -> F64? {
  claim identical(result, sum_of(term, @profile, @start_of(bin), @windows.bins))

  start = window_start(@windows.bins, bin)
  var sum = 0.0
  for index in start..start + @windows.bins { sum += try term.of(@profile.bins, index) }

  sum
}

// Whether no probe within a window's width is higher. Of two that tie, the first is the summit.
//
// The floor lowers them all alike, but its rounding could break a tie either way. It's left out, so
// that a ring has the same summit for every form and in every scope.
fn Probe.is_summit(self, bin: Int) -> Bool {
  claim result == @has_summit_at(bin)

  height = @strength_above(0.0, bin) else return false
  for distance in 1..=@windows.bins {
    if @strength_above(0.0, bin - distance) is some(other) and other >= height { return false }
    if @strength_above(0.0, bin + distance) is some(other) and other > height { return false }
  }

  true
}

import random
import ./butter { Gaussian, halo, profile_of }
import ./plain_peaks

fn find(profile: Profile, q: F64) -> Sighting { find_ring(profile, butter.search, q) }

// Between them, these cover the axis, but for its very ends.
const everywhere = List.filled_by(62, i => 1.04 + 0.015 * F64(i))

test "a ring on the halo has its position and area" {
  q = each(1.163, 1.372, 1.482, 1.712)
  expect find(profile_of([halo, Gaussian { q, area: 4.0 }]), q) is :seen(peak)
    and peak.q.is_near(q, 0.0011)
    and peak.strength.is_near(4.0, 0.15)
}

test "a ring is seen just above five times its noise, and not just below" {
  ring = Gaussian { q: 1.501, area: 1.0 }

  // Its middle window is at 44.39 and its outer ones at 23.99, less 0.11 for the halo. Five bins in
  // each give that rise √(1.5 / 5) of a bin's noise, so the limit is at a noise of 7.40.
  expect find(profile_of([ring], noise: 7.3), ring.q) is :seen(_)
  expect find(profile_of([ring], noise: 7.5), ring.q) == :missing
}

test "a ring is only found within the tolerance, however strong it is" {
  profile = profile_of([halo, Gaussian { q: 1.501, area: each(0.1, 1.0, 1e6) }], noise: 1e-9)
  for q in everywhere + [1.490, 1.492, 1.510, 1.512] {
    expect (find(profile, q) is :seen(_)) == ((q - 1.501).abs() <= 0.01)
  }
}

test "a halo or an oversubtracted one is never a ring, however little noise there is" {
  melt = Gaussian { ..halo, area: each(100.0, -100.0), width: each(0.25, 0.33, 1.0) }
  profile = profile_of([melt], noise: 1e-9)
  for q in everywhere { expect find(profile, q) == :missing }
}

test "noise alone is never a ring" {
  var rng = random.new(each(0..20)), profile = profile_of([halo], noise: 20.0)
  for edit bin in profile.bins {
    if edit bin.intensity is some(intensity) { intensity.mean += 20.0 * rng.normal() }
  }

  for q in everywhere { expect find(profile, q) == :missing }
}

expect find(profile_of([], noise: 0.0), 1.5) == :missing

test "two rings that are one and a half widths apart are each measured within a tenth" {
  profile = profile_of([Gaussian { q: 1.501, area: 1.0 }, Gaussian { q: 1.531, area: 1.0 }])
  expect find(profile, each(1.501, 1.531)) is :seen(peak) and peak.strength.is_near(1.0, 0.1)
}

test "a ring that's out of range or behind the mask is unmeasured, and not missing" {
  var profile = profile_of([halo, Gaussian { q: 1.5, area: 4.0 }])
  butter.mask_bin(edit profile, 1.5)
  expect find(profile, each(0.1, 0.995, 1.02, 1.48, 1.5, 1.52, 1.99, 2.0, 9.0)) == :unmeasured
}

test "a ring is unmeasured by a bin with one pixel, and seen by one with two" {
  var profile = profile_of([halo, Gaussian { q: 1.501, area: 4.0 }])
  bin = butter.axis.bin_of(each(1.491, 1.501, 1.511))
  profile.bins[bin].pixels = 1
  expect find(profile, 1.501) == :unmeasured
  profile.bins[bin].pixels = 2
  expect find(profile, 1.501) is :seen(_)
}

// The other bins' noise is 0.1.
fn with_stray(take profile: Profile, q: F64, noise: F64) -> Profile {
  edit bin = profile.bins[butter.axis.bin_of(q)]
  if edit bin.intensity is some(intensity) { intensity.noise = noise }
  profile
}

test "a ring is unmeasured where a stray just triples the noise, and missing just below that" {
  // A probe has the variance of about 7.5 bins, so one in its middle has to add that of 60 more.
  expect find(with_stray(profile_of([]), 1.501, 0.77), 1.501) == :missing
  expect find(with_stray(profile_of([]), 1.501, 0.79), 1.501) == :unmeasured
}

test "a stray doesn't matter to a ring that's far from it, or that's seen in spite of it" {
  expect find(with_stray(profile_of([halo]), 1.56, 1e4), 1.501) == :missing
  ring = Gaussian { q: 1.501, area: 100.0 }
  expect find(with_stray(profile_of([ring]), 1.501, 100.0), 1.501) is :seen(_)
}

test "a ring is found exactly as the plain search finds it" (seed: u32) {
  var rng = random.new(seed)
  rings = List.filled_by(8, _ => 0.95 + 0.001 * F64(rng.below(1100)))
  profile = butter.any_profile(edit rng, rings[..5])
  search = if rng.chance(0.3) { butter.search } else { butter.any_search(edit rng) }
  for q in rings {
    expect find_ring(profile, search, q) == plain_peaks.find_ring(profile, search, q)
  }
}

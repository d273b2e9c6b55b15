// Makes up the scattering of cocoa butter, for tests.
import math { tau }
import random
import ./geometry { Axis, BinRange, Positive }
import ./peaks { Peak, Search }
import ./profile { Bin, Intensity, Profile }

pub const axis = Axis { q_min: 1.0, q_max: 2.0, bins: 500 }
pub const search = Search { ring_width: 0.02, ring_tolerance: none }

pub data Gaussian { q: F64, area: F64, width: F64 = 0.02 }

pub const halo = Gaussian { q: 1.39, area: 100.0, width: 0.33 }

pub fn intensity(parts: [Gaussian], q: F64) -> F64 {
  parts.sum(part => {
    sigma = part.width / 2.35482
    part.area / (sigma * tau.sqrt()) * (-0.5 * ((q - part.q) / sigma).powi(2)).exp()
  })
}

// The means are exact, whatever noise they're said to have.
pub fn profile_of(parts: [Gaussian], noise: F64 = 0.1) -> Profile {
  bins = List.filled_by(axis.bins, index => {
    Bin { pixels: 100, intensity: Intensity { mean: intensity(parts, axis.center(index)), noise } }
  })

  Profile { axis, bins, offsets: List.filled(axis.bins, 0.0) }
}

// A ring at 1.5, on the edge between two bins. Only rounding sets the probes beside it apart.
pub fn midway_ring(area: F64) -> Profile {
  var profile = profile_of([Gaussian { q: 1.5, area }])
  for bin in 0..axis.bins / 2 { profile.bins[bin] = profile.bins[axis.bins - 1 - bin] }
  profile
}

// The dip is three bins wide, from q up.
pub fn with_dip(take profile: Profile, q: F64, mean: F64) -> Profile {
  for edit bin in profile.bins[axis.bin_of(q)..][..3] {
    bin.intensity = Intensity { mean, noise: 0.1 }
  }

  profile
}

pub fn peak(q: F64, strength: F64, noise: F64 = 0.1) -> Peak {
  bin = Int(axis.bin_of(q))
  Peak { q, top: BinRange { start: bin - 2, end: bin + 3 }, strength, noise }
}

pub fn mask_bin(edit profile: Profile, q: F64) {
  profile.bins[axis.bin_of(q)] = Bin { pixels: 0, intensity: none }
}

pub fn any_search(edit rng: random.Rng) -> Search {
  ring_width = 0.007 + 0.03 * rng.float()
  ring_tolerance: Positive? = if rng.chance(0.5) { none } else { 0.002 + 0.03 * rng.float() }
  Search { ring_width, ring_tolerance, halo_width: ring_width * (2.0 + 10.0 * rng.float().powi(2)) }
}

// It has noise, dips from too much background, and sometimes a holder with rings of its own,
// stray pixels, lopsided bins, an empty one or one with a lone pixel.
pub fn any_profile(edit rng: random.Rng, rings: [F64]) -> Profile {
  var parts = rings.map(q => Gaussian { q, area: 0.05 * (2.0 * rng.normal()).exp() })
  parts.push(Gaussian { ..halo, area: 30.0 * rng.float() })
  parts.push(Gaussian { q: 1.0 + rng.float(), area: -20.0 * rng.float(), width: 0.1 })
  var profile = profile_of(parts)
  for edit bin in profile.bins {
    if edit bin.intensity is some(measured) { measured.mean += 0.1 * rng.normal() }
  }

  if rng.chance(0.5) {
    holder = rings.map(q => Gaussian { q: q + 0.02 * rng.normal(), area: rng.float() }) + [halo]
    for index, edit bin in profile.bins {
      if edit bin.intensity is some(measured) {
        measured.background = intensity(holder, axis.center(index))
      }
    }
  }

  for _ in 0..rng.below(10) {
    if edit profile.bins[rng.below(axis.bins)].intensity is some(struck) {
      struck.noise *= (4.0 * rng.float()).exp()
      struck.counting_noise = struck.noise * rng.float().powi(4)
    }
  }

  if rng.chance(0.3) {
    profile.offsets = List.filled_by(axis.bins, _ => rng.float() - 0.5)
  }

  if rng.chance(0.5) { profile.bins[rng.below(axis.bins)].pixels = 1 }
  if rng.chance(0.5) { mask_bin(edit profile, 1.0 + rng.float()) }
  profile
}

// Makes up the scattering of cocoa butter, for tests.
import math { tau }
import ./geometry { Axis }
import ./peaks { Search }
import ./profile { Bin, Intensity, Profile }

pub const axis = Axis { q_min: 1.0, q_max: 2.0, bins: 500 }
pub const search = Search { ring_width: 0.02, ring_tolerance: none }

pub data Gaussian { q: F64, area: F64, width: F64 = 0.02 }

pub const halo = Gaussian { q: 1.39, area: 100.0, width: 0.33 }

pub fn intensity(parts: [Gaussian], q: F64) -> F64 {
  parts.sum(part => {
    sigma = part.width / 2.35482
    part.area / (sigma * tau.sqrt()) * (-0.5 * ((q - part.q) / sigma).powi(2)).exp()
  })
}

// The means are exact, whatever noise they're said to have.
pub fn profile_of(parts: [Gaussian], noise: F64 = 0.1) -> Profile {
  bins = List.filled_by(axis.bins, index => {
    Bin { pixels: 100, intensity: Intensity { mean: intensity(parts, axis.center(index)), noise } }
  })

  Profile { axis, bins }
}

pub fn mask_bin(edit profile: Profile, q: F64) {
  profile.bins[axis.bin_of(q)] = Bin { pixels: 0, intensity: none }
}

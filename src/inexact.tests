// Crystals whose rings aren't quite as their references have them.
import math { tau }
import random
import ./butter { Gaussian }
import ./cocoa { References }

// How far one ring is off. `spacing` is added to the reference's, in ångströms, and the reference's
// area and width are divided by the others.
pub data Deviation { spacing: F64 = 0.0, area: F64 = 1.0, width: F64 = 1.0 }

pub fn Deviation.applied_to(self, ring: Gaussian) -> Gaussian {
  Gaussian {
    q: tau / (tau / ring.q + @spacing),
    area: ring.area / @area,
    width: ring.width / @width,
  }
}

// One of the references' patterns, with a deviation for each ring.
pub type Inexact { known: References, name: Text, deviations: List<Deviation> }

// It isn't off at all yet.
pub fn Inexact.new(known: References, name: Str) -> Inexact {
  Inexact { known, name, deviations: known.named(name).rings().map(_ => Deviation {}) }
}

// Each ring's deviation is given as its spacing, area and width.
pub fn Inexact.off_by(self, rings: [(F64, F64, F64)]) -> Inexact {
  require rings.size == @deviations.size

  Inexact {
    ..self,
    deviations: rings.map(((spacing, area, width)) => Deviation { spacing, area, width }),
  }
}

// Each spacing is up to 0.005 Å off. Half the time, all are that far off, one way or the other.
pub fn Inexact.rounded(take self, edit rng: random.Rng) -> Inexact {
  is_extreme = rng.chance(0.5)
  for edit ring in @deviations {
    ring.spacing = 0.01 * any_fraction(edit rng, is_extreme) - 0.005
  }

  self
}

// Each area and width is up to a tenth off. Half the time, all are a whole tenth off.
pub fn Inexact.a_tenth_off(take self, edit rng: random.Rng) -> Inexact {
  is_extreme = rng.chance(0.5)
  for edit ring in @deviations {
    ring.area = 0.9 + 0.2 * any_fraction(edit rng, is_extreme)
    ring.width = 0.9 + 0.2 * any_fraction(edit rng, is_extreme)
  }

  self
}

// `strength` is the area that the main ring would have if it weren't off.
pub fn Inexact.crystals(self, strength: F64, shift: F64 = 0.0) -> List<Gaussian> {
  var rings = @known.crystals(@name, strength)
  for place, edit ring in rings {
    ring = @deviations[place].applied_to(ring)
    ring.q += shift
  }

  rings
}

// Half the time, it's at one end of the tolerance, so that rounding takes some rings past that.
pub fn any_shift(edit rng: random.Rng) -> F64 {
  is_extreme = rng.chance(0.5)
  0.02 * any_fraction(edit rng, is_extreme) - 0.01
}

fn any_fraction(edit rng: random.Rng, is_extreme: Bool) -> F64 {
  if is_extreme { F64(rng.below(2)) } else { rng.float() }
}

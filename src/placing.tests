// The whole fit, of sharp rings whose spacings are rounded.
import random
import ./butter { Gaussian }
import ./cocoa { References, Scene, Widths, melt }
import ./geometry { Axis }
import ./inexact { Inexact, any_shift }
import ./outcomes { Outcome, fitted }
import ./peaks { Search }
import ./profile { Bin }

// The forms and sugar, with rings of one width that span a few bins.
data Sharp { known: References, axis: Axis, search: Search }

// Rounding moves a ring by up to a few of its widths.
fn any_sharp(edit rng: random.Rng) -> Sharp {
  has_outer_rings = rng.chance(0.3)
  (q_max, least_width) = if has_outer_rings { (2.8, 0.004) } else { (1.85, 0.001) }
  ring_width = least_width * (0.02 / least_width).pow(rng.float())
  outer_rows = if has_outer_rings { cocoa.outer_sugar_rows } else { "" }
  bins = ((q_max - 1.1) / ring_width * (3.0 + rng.float())).ceil().to_int_clamped(1, 9999)
  Sharp {
    known: References.of(Widths.narrow.csv(cocoa.forms_and_sugar) + outer_rows)
      .with_width(ring_width),
    axis: Axis { q_min: 1.1, q_max, bins },
    search: Search { ..butter.search, ring_width },
  }
}

fn Sharp.any_shift(self, edit rng: random.Rng) -> F64 {
  any_shift(edit rng) * @search.ring_width / 0.02
}

fn Sharp.outcome(self, edit rng: random.Rng, rings: List<Gaussian>) -> Outcome {
  seconds = 10.0.pow(9.0 * rng.float().powi(2))
  shot = Scene { sample: melt + rings, seconds, axis: @axis }.shot(rng.below(1000))
  fitted(shot, @known, @search)
}

test "with rounded spacings, a pure form is named alone, however sharp its rings" (seed: u32) {
  var rng = random.new(seed), sharp = any_sharp(edit rng)
  (form, shift) = (cocoa.any_of(edit rng, cocoa.forms), sharp.any_shift(edit rng))
  sharp.known = sharp.known.ignoring("sugar")
  var rings = Inexact(sharp.known, form).rounded(edit rng).crystals(400.0, shift)
  if rng.chance(0.3) {
    rings += Inexact(sharp.known, "sugar").rounded(edit rng).crystals(400.0, shift)
  }

  outcome = sharp.outcome(edit rng, rings)
  expect outcome.groups() == [form] and not outcome.is_unexplained()
}

test "sharp references that are rounded and a tenth off explain all but an unlisted ring" (
  seed: u32,
) {
  var rng = random.new(seed), rings = List<Gaussian>()
  sharp = any_sharp(edit rng)
  (shift, has_unlisted) = (sharp.any_shift(edit rng), rng.chance(0.25))
  var names = cocoa.forms_and_sugar
  rng.shuffle(edit names)
  for form in names[..rng.between(1, 3)] {
    real = Inexact(sharp.known, form).rounded(edit rng)
    strength = 4000.0 * rng.float().powi(3)
    rings += real.a_tenth_off(edit rng).crystals(strength, shift)
  }

  if has_unlisted {
    rings.push(Gaussian { q: 1.25, area: 400.0, width: sharp.search.ring_width })
  }

  expect sharp.outcome(edit rng, rings).is_unexplained() == has_unlisted
}

// A pure form with rings 0.003 wide and these errors in its spacings, and no pixels from `gap` on.
fn sharp_summary(form: Str, errors: [F64], gap: F64, gap_width: F64) -> Text {
  search = Search { ..butter.search, ring_width: 0.003 }
  axis = Axis { q_min: 1.1, q_max: 1.8, bins: 1400 }
  known = Widths.narrow.references().with_width(0.003)
  real = Inexact(known, form).off_by(errors.map(spacing => (spacing, 1.0, 1.0)))
  var shot = Scene { sample: melt + real.crystals(400.0), axis }.shot()
  shot.profile.bins[axis.bin_of(gap)..axis.bin_of(gap + gap_width)].fill(Bin {
    pixels: 0,
    intensity: none,
  })

  fitted(shot, known, search).summary()
}

test "a sharp, rounded form with a masked ring is unmeasured, and isn't taken for another" {
  expect sharp_summary("III", [-0.005, 0.0], 1.6, 0.1) == "II unmeasured, III unmeasured"
  expect sharp_summary("I", [0.005, -0.005], 1.7, 0.004) == "I unmeasured"
}

test "the melt has no sharp form, though each ring may be looked for in several places" (
  seed: u32,
) {
  var rng = random.new(seed)
  sharp = any_sharp(edit rng)
  expect sharp.outcome(edit rng, []).summary() == ""
}

// When the whole fit says that rings are unexplained.
import random
import ./butter { Gaussian }
import ./cocoa { Scene, Widths, melt }
import ./inexact { Inexact, any_shift }
import ./outcomes { fitted, summary_of }

test "a strong unlisted ring is unexplained, and changes no form" (seed: u32) {
  var rng = random.new(seed)
  known = each(Widths.all).references()
  (strength, expected) = each((0.0, "unexplained"), (300.0, "V, unexplained"))

  // It's clear of the listed rings, which it could be taken for.
  q = if rng.chance(0.5) { 1.22 + 0.06 * rng.float() } else { 1.8 + 0.15 * rng.float() }
  unlisted = Gaussian { q, area: 400.0 * 10.0.pow(rng.float()), width: 0.012 + 0.04 * rng.float() }
  sample = melt + known.crystals("V", strength) + [unlisted]
  shot = Scene { sample, seconds: 10.0.powi(rng.between(0, 6)) }.shot(seed)
  expect summary_of(shot, known) == expected
}

test "a very strong unlisted ring doesn't count as melt that V has to stand clear of" {
  known = Widths.wide.references()
  sample = melt + known.crystals("V", 300.0) + [Gaussian { q: 1.25, area: 4000.0, width: 0.015 }]
  expect summary_of(Scene { sample }.shot(), known) == "V, unexplained"
}

test "V's main ring alone is unexplained, and isn't V or VI" {
  known = Widths.unequal.references()
  scene = Scene { sample: melt + [Gaussian { q: 1.37, area: 400.0 }], seconds: each(1.0, 1e6) }
  expect summary_of(scene.shot(), known) == "unexplained"
}

test "references that are a tenth off explain any mixture" (seed: u32) {
  var rng = random.new(seed)
  known = each(Widths.all).references(cocoa.forms_and_sugar)
  var sample = melt
  for _ in 0..rng.between(1, 3) {
    name = cocoa.any_of(edit rng, cocoa.forms_and_sugar)
    strength = 4000.0 * rng.float().powi(3)
    sample += Inexact(known, name).a_tenth_off(edit rng).crystals(strength)
  }

  shot = Scene { sample, seconds: 10.0.powi(rng.between(-1, 9)) }.shot(seed)
  expect not fitted(shot, known).is_unexplained()
}

test "references that are rounded and a tenth off explain all but an unlisted ring" (seed: u32) {
  var rng = random.new(seed)
  (known, shift) = (each(Widths.all).references(cocoa.forms_and_sugar), any_shift(edit rng))
  var sample = melt
  for _ in 0..rng.between(1, 3) {
    real = Inexact(known, cocoa.any_of(edit rng, cocoa.forms_and_sugar)).rounded(edit rng)
    strength = 4000.0 * rng.float().powi(3)
    sample += real.a_tenth_off(edit rng).crystals(strength, shift)
  }

  has_unlisted = rng.chance(0.25)
  if has_unlisted {
    sample.push(Gaussian { q: 1.85 + 0.1 * rng.float(), area: 400.0 })
  }

  shot = Scene { sample, seconds: 10.0.powi(rng.between(-1, 9)) }.shot(seed)
  expect fitted(shot, known).is_unexplained() == has_unlisted
}

test "strong V is explained with its main ring rounded one way, and all its others the other" {
  (known, way) = (Widths.narrow.references(), each(-0.005, 0.005))
  others = [(0.9, 1.1), (0.9, 0.9), (1.1, 1.1), (0.9, 1.1), (1.1, 1.1)]
  errors = [(way, 0.9, each(0.9, 1.1))] + others.map(((area, width)) => (-way, area, width))
  sample = melt + Inexact(known, "V").off_by(errors).crystals(4000.0, each(0.0, 0.01))
  expect summary_of(Scene { sample, seconds: 1e5 }.shot(), known) == "V"
}

// Which forms the whole fit names, and their shares. Its other subjects are in naming.tests,
// bloom.tests, unexplained.tests and placing.tests.
import random
import ./cocoa { Scene, Widths, melt }
import ./inexact { Inexact, any_shift }
import ./outcomes { fitted, summary_of }

test "any two forms get their own shares, and no other is named" (seed: u32) {
  var rng = random.new(seed)
  widths = each(Widths.all)
  known = widths.references()
  (first, second) = cocoa.any_two_forms(edit rng)
  share = each(0.25, 0.75, 0.25 + 0.5 * rng.float())
  shift = 0.02 * rng.float() - 0.01
  sample = melt
    + known.crystals(first, 400.0 * share, shift)
    + known.crystals(second, 400.0 * (1.0 - share), shift)
  shot = Scene { sample, seconds: 10.0.powi(rng.between(2, 9)) }.shot(seed)
  outcome = fitted(shot, known)
  if cocoa.could_pass_for_v(widths, first, share) and outcome.summary() == "V" { return }
  expect outcome.summary() == "{first}, {second}"
  expect outcome.share(first).is_near(share, 0.02)
}

test "a pure form is never taken for another, however short the exposure" (seed: u32) {
  var rng = random.new(seed)
  (known, form) = (each(Widths.all).references(), cocoa.any_of(edit rng, cocoa.forms))
  sample = melt + known.crystals(form, 400.0, 0.02 * rng.float() - 0.01)
  shot = Scene { sample, seconds: 10.0.pow(-4.0 + 10.0 * rng.float().powi(2)) }.shot(seed)
  expect fitted(shot, known).credits_only(form)
}

test "an ignored pattern has no part in the shares, however strong it is" {
  known = Widths.unequal.references(cocoa.forms_and_sugar).ignoring("sugar")
  sample = melt
    + known.crystals("II", 100.0)
    + known.crystals("V", 300.0)
    + known.crystals("sugar", each(100.0, 4000.0))
  shot = Scene { sample, seconds: 100.0 }.shot()
  outcome = fitted(shot, known)
  expect outcome.summary() == "II, V"
  expect outcome.share("II").is_near(0.25, 0.02)
}

test "a form that lacks any one of its required rings isn't named, however long the exposure" {
  (known, form) = (each(Widths.all).references(), each("I", "III", "IV", "V", "VI"))
  var rings = known.crystals(form, 400.0)
  rings.remove(each(0..1 + known.named(form).required.size))
  shot = Scene { sample: melt + rings, seconds: each(1.0, 1e6) }.shot()
  expect fitted(shot, known).verdict(form) is not :named(_)
}

test "a form that lacks an optional ring is still named" {
  known = each(Widths.all).references()
  var rings = known.crystals("V", 400.0)
  rings.remove(each(4, 5))
  outcome = fitted(Scene { sample: melt + rings, seconds: each(1.0, 1e6) }.shot(), known)
  expect outcome.groups() == ["V"]
}

test "with rounded spacings, a pure form is named alone, or shows nothing if ignored" (seed: u32) {
  var rng = random.new(seed)
  var known = each(Widths.all).references(cocoa.forms_and_sugar)
  (form, is_ignored) = (cocoa.any_of(edit rng, cocoa.forms_and_sugar), rng.chance(0.3))
  if is_ignored { known = known.ignoring(form) }
  real = Inexact(known, form).rounded(edit rng)
  sample = melt + real.crystals(400.0 * 10.0.pow(rng.float()), any_shift(edit rng))
  shot = Scene { sample, seconds: 10.0.pow(9.0 * rng.float().powi(2)) }.shot(seed)
  outcome = fitted(shot, known)
  expect outcome.groups() == if is_ignored { [] } else { [form] }
  expect not outcome.is_unexplained()
}

test "with rounded spacings and narrow rings, any two forms get their own shares" (seed: u32) {
  var rng = random.new(seed)
  known = Widths.narrow.references()
  (first, second) = cocoa.any_two_forms(edit rng)
  (share, shift) = (each(0.25, 0.75, 0.25 + 0.5 * rng.float()), any_shift(edit rng))
  sample = melt
    + Inexact(known, first).rounded(edit rng).crystals(400.0 * share, shift)
    + Inexact(known, second).rounded(edit rng).crystals(400.0 * (1.0 - share), shift)
  shot = Scene { sample, seconds: 10.0.pow(9.0 * rng.float().powi(2)) }.shot(seed)
  outcome = fitted(shot, known)
  expect outcome.summary() == "{first}, {second}"
  expect outcome.share(first).is_near(share, 0.03)
}

test "form II gets its share beside I or III, whichever way each ring is rounded" {
  known = Widths.narrow.references()
  (other, expected) = each(("I", "I, II"), ("III", "II, III"))
  errors = List.filled_by(3, _ => (each(-0.005, 0.005), 1.0, 1.0))
  sample = melt
    + Inexact(known, "II").off_by(errors[..1]).crystals(100.0, 0.01)
    + Inexact(known, other).off_by(errors[1..]).crystals(300.0, 0.01)
  outcome = fitted(Scene { sample, seconds: each(1.0, 1e5) }.shot(), known)
  expect outcome.groups().join(", ") == expected
  expect outcome.share("II").is_near(0.25, 0.03)
}

test "form I isn't II, though only II's main ring can be shifted to where I's has been rounded" {
  known = Widths.narrow.references()
  errors = [(0.005, 1.1, 0.9), (-0.005, 0.9, 1.1)]
  rings = Inexact(known, "I").off_by(errors).crystals(400.0, -0.01)
  expect summary_of(Scene { sample: melt + rings, seconds: 1e4 }.shot(), known) == "I"
}

// When the whole fit names form VI, and when it doesn't.
import random
import ./cocoa { Scene, Widths, melt }
import ./inexact { Inexact, any_shift }
import ./lookalikes
import ./outcomes { fitted, summary_of }

test "pure V never shows VI, with each area and width up to a tenth off" (seed: u32) {
  var rng = random.new(seed)
  known = each(Widths.all).references()
  seconds = 10.0.pow(-2.0 + 10.0 * rng.float().powi(2))
  shift = 0.02 * rng.float() - 0.01
  rings = Inexact(known, "V").a_tenth_off(edit rng).crystals(400.0, shift)
  shot = Scene { sample: melt + rings, seconds }.shot(seed)
  outcome = fitted(shot, known)
  expect outcome.verdict("VI") is :absent
  expect seconds < 1.0 or outcome.summary() == "V"
}

test "pure V never shows VI, with rounded spacings and sizes a tenth off" (seed: u32) {
  var rng = random.new(seed)
  known = each(Widths.all).references()
  seconds = 10.0.pow(-2.0 + 10.0 * rng.float().powi(2))
  (real, shift) = (Inexact(known, "V").rounded(edit rng), any_shift(edit rng))
  sample = melt + real.a_tenth_off(edit rng).crystals(400.0, shift)
  shot = Scene { sample, seconds }.shot(seed)
  outcome = fitted(shot, known)
  expect outcome.verdict("VI") is :absent
  expect seconds < 1.0 or outcome.groups() == ["V"]
}

test "the errors that make wide V most like VI don't show it" {
  known = Widths.wide.references()
  sizes = [(0.9, 0.9), (1.1, 0.9), (1.1, 1.1), (0.9, 0.9), (1.1, 1.1), (0.9, 0.9)]
  v = Inexact(known, "V").off_by(sizes.map(((area, width)) => (0.0, area, width)))
  scene = Scene { sample: melt + v.crystals(400.0), seconds: each(0.3, 1.0, 4.0, 1e6) }
  expect summary_of(scene.shot(), known) == "V"
}

test "the errors that make wide, rounded V most like VI don't show it" {
  known = Widths.wide.references()
  errors = [
    (0.005, 0.9, 0.9),
    (-0.005, 1.1, 0.9),
    (-0.005, 1.1, 1.1),
    (-0.005, 0.9, 0.9),
    (0.005, 0.9, 1.1),
    (0.005, 0.9, 0.9),
  ]

  // Errors that are only part of the way to their limits can pass for true references and some VI.
  milder = [
    (-0.002, 1.04, 0.98),
    (-0.001, 1.03, 0.97),
    (0.001, 0.9, 1.06),
    (0.002, 0.99, 0.93),
    (0.002, 1.07, 1.05),
    (0.001, 0.96, 0.91),
  ]

  sample = melt + Inexact(known, "V").off_by(each(errors, milder)).crystals(400.0, -0.0075)
  expect summary_of(Scene { sample, seconds: each(0.3, 1.0, 10.0, 1e6) }.shot(), known) == "V"
}

// Errors that are drawn at random almost never add up to another form, so these are searched for.
test "the pure V that's most like some bloom shows none, with or without sugar" (seed: u32) {
  var rng = random.new(seed)
  ring_width = [0.012, 0.02, 0.02, 0.035, 0.05, 0.06][rng.below(6)]
  known = Widths.narrow.references(cocoa.forms_and_sugar).with_width(ring_width).ignoring("sugar")
  (share, shift) = (12.0 * ring_width * rng.float(), any_shift(edit rng))
  sugar = if rng.chance(0.5) { [] } else { known.crystals("sugar", 600.0 * rng.float(), shift) }
  bloom =
    known.crystals("V", 400.0 * (1.0 - share), shift) + known.crystals("VI", 400.0 * share, shift)
  v = known.crystals("V", 400.0 * (0.9 + 0.2 * rng.float()), shift)
  pure = lookalikes.most_like(sugar + bloom, sugar + v, reach: min(0.5 + rng.float(), 1.0))
  seconds = 10.0.pow(-1.0 + 7.0 * rng.float().powi(2))
  outcome = fitted(Scene { sample: melt + pure, seconds }.shot(seed), known)
  expect outcome.verdict("VI") is not :named(_) and not outcome.is_unexplained()

  // Sugar can hide wide V or VI.
  if seconds >= 1.0 and (sugar.is_empty() or ring_width < 0.05) {
    expect outcome.groups() == ["V"] and outcome.verdict("VI") is :absent
  }
}

// With true references. In a second, the main rings have about the counts of a good exposure.
fn summary_of_bloom(widths: Widths, sugar: F64, seconds: F64, share: F64) -> Text {
  known = widths.references(cocoa.forms_and_sugar).ignoring("sugar")
  sample = melt
    + known.crystals("V", 400.0 * (1.0 - share))
    + known.crystals("VI", 400.0 * share)
    + known.crystals("sugar", sugar)
  summary_of(Scene { sample, seconds }.shot(), known)
}

test "bloom is named from the shares that README.md gives, and not where V could look the same" {
  (widths, sugar, seconds, too_little, enough) = each(
    (Widths.narrow, 0.0, 1.0, 0.02, 0.1),
    (Widths.narrow, 400.0, 1.0, 0.05, 0.2),
    (Widths.narrow, 400.0, 100.0, 0.02, 0.1),
    (Widths.wide, 0.0, 1.0, 0.25, 0.5),
    (Widths.wide, 0.0, 100.0, 0.2, 0.3),
  )

  expect summary_of_bloom(widths, sugar, seconds, too_little) == "V"
  expect summary_of_bloom(widths, sugar, seconds, enough) == "V, VI"
}

test "bloom is still seen with references that are a tenth off" (seed: u32) {
  var rng = random.new(seed)
  (widths, share) = each((Widths.narrow, 0.25), (Widths.wide, 0.5), (Widths.wide, 0.6))
  known = widths.references()
  sample = melt
    + Inexact(known, "V").a_tenth_off(edit rng).crystals(400.0 * (1.0 - share))
    + Inexact(known, "VI").a_tenth_off(edit rng).crystals(400.0 * share)
  outcome = fitted(Scene { sample, seconds: 100.0 }.shot(seed), known)
  expect widths is :wide or outcome.summary() == "V, VI"

  // With wide rings, either half could be the other's errors and rounding.
  named = outcome.groups()
  expect named == ["V", "VI"] or named == ["VI"] or (named == ["V"] and share == 0.5)
  expect not outcome.is_unexplained()
}

// About one such image in 200 loses a name. The seeds are fixed, so that this can't fail by chance.
test "equal parts of wide V and VI, a tenth off, are both named in 97 of 100 long exposures" {
  set_time_limit(120s)
  known = Widths.wide.references()
  summaries = List.filled_by(100, seed => {
    var rng = random.new(seed)
    sample = melt
      + Inexact(known, "V").a_tenth_off(edit rng).crystals(200.0)
      + Inexact(known, "VI").a_tenth_off(edit rng).crystals(200.0)
    summary_of(Scene { sample, seconds: 100.0 }.shot(seed), known)
  })

  expect summaries.count(named => named == "V, VI") >= 97
}

test "equal parts of wide V and VI are both named, with sizes that are a tenth off in turn" {
  known = Widths.wide.references()
  errors = List.filled_by(6, place => (0.0, [0.9, 1.1][place % 2], [0.9, 1.1][place / 3]))
  sample = melt
    + Inexact(known, "V").off_by(errors).crystals(200.0)
    + Inexact(known, "VI").off_by(errors[..5]).crystals(200.0)
  expect summary_of(Scene { sample, seconds: 100.0 }.shot(), known) == "V, VI"
}

test "bloom that has a twin is still named, and bloom with a masked ring is unmeasured" {
  known = Widths.narrow.references()
  shot = Scene { sample: melt + known.crystals("V", 200.0) + known.crystals("VI", 200.0) }.shot()
  expect summary_of(shot.masked_at(3.86), known) == "V unmeasured, VI unmeasured"
  expect summary_of(shot, known.with_twin("VI", "twin")) == "V, VI/twin"
}

test "only bloom has to outdo every error, so a little II beside III or V beside VI is named" {
  (widths, minor, major) = each((Widths.narrow, "II", "III"), (Widths.wide, "V", "VI"))
  known = widths.references()
  sample = melt + known.crystals(minor, 40.0) + known.crystals(major, 360.0)
  expect summary_of(Scene { sample, seconds: 100.0 }.shot(), known) == "{minor}, {major}"
}

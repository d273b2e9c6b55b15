import math { tau }
import random
import ./butter { Gaussian }
import ./cocoa { References, Scene, Shot, Widths, melt }
import ./geometry { Axis }
import ./inexact { Inexact, any_shift }
import ./lookalikes
import ./outcomes { Outcome, fitted, summary_of }
import ./patterns { Pattern, Ring }
import ./profile { Bin }

test "any two forms get their own shares, and no other is named" (seed: u32) {
  var rng = random.new(seed)
  widths = each(Widths.all)
  known = widths.references()
  (first, second) = cocoa.any_two_forms(edit rng)
  share = each(0.25, 0.75, 0.25 + 0.5 * rng.float())
  shift = 0.02 * rng.float() - 0.01
  sample = melt
    + known.crystals(first, 400.0 * share, shift)
    + known.crystals(second, 400.0 * (1.0 - share), shift)
  shot = Scene { sample, seconds: 10.0.powi(rng.between(2, 9)) }.shot(seed)
  outcome = fitted(shot, known)
  if cocoa.could_pass_for_v(widths, first, share) and outcome.summary() == "V" { return }
  expect outcome.summary() == "{first}, {second}"
  expect outcome.share(first).is_near(share, 0.02)
}

test "a pure form is never taken for another, however short the exposure" (seed: u32) {
  var rng = random.new(seed)
  (known, form) = (each(Widths.all).references(), cocoa.any_of(edit rng, cocoa.forms))
  sample = melt + known.crystals(form, 400.0, 0.02 * rng.float() - 0.01)
  shot = Scene { sample, seconds: 10.0.pow(-4.0 + 10.0 * rng.float().powi(2)) }.shot(seed)
  expect fitted(shot, known).credits_only(form)
}

fn masked(take shot: Shot, spacing: F64) -> Shot {
  shot.profile.bins[cocoa.axis.bin_of(tau / spacing)] = Bin { pixels: 0, intensity: none }
  shot
}

// A pure form, with no pixels at one spacing.
fn summary_with_gap(widths: Widths, form: Str, spacing: F64) -> Text {
  known = widths.references()
  summary_of(masked(Scene { sample: melt + known.crystals(form, 400.0) }.shot(), spacing), known)
}

test summary_with_gap {
  :unequal, "V", 5.4    => "V"
  :unequal, "V", 3.98   => "V unmeasured"
  :wide, "V", 4.58      => "V unmeasured"
  :unequal, "III", 3.86 => "III unmeasured"
  :narrow, "III", 3.86  => "III unmeasured"  // The second ring's flanks still tell it from II.
}

test "an unmeasured form's main ring isn't credited to a form that it could pass for" {
  known = Widths.narrow.references()
  var shot = Scene { sample: melt + known.crystals("III", 400.0), seconds: each(1.0, 1e6) }.shot()
  shot.profile.bins[140..].fill(Bin { pixels: 0, intensity: none })
  expect summary_of(shot, known) == "II unmeasured, III unmeasured"
}

test "an image with no pixels leaves every form unmeasured" {
  var shot = Scene { sample: melt }.shot()
  shot.profile.bins.fill(Bin { pixels: 0, intensity: none })
  expect fitted(shot, Widths.unequal.references()).findings.verdicts
    == List.filled(6, Verdict.unmeasured)
}

test "pure V never shows VI, with each area and width up to a tenth off" (seed: u32) {
  var rng = random.new(seed)
  known = each(Widths.all).references()
  seconds = 10.0.pow(-2.0 + 10.0 * rng.float().powi(2))
  shift = 0.02 * rng.float() - 0.01
  rings = Inexact(known, "V").a_tenth_off(edit rng).crystals(400.0, shift)
  shot = Scene { sample: melt + rings, seconds }.shot(seed)
  outcome = fitted(shot, known)
  expect outcome.verdict("VI") is :absent
  expect seconds < 1.0 or outcome.summary() == "V"
}

test "the errors that make wide V most like VI don't show it" {
  known = Widths.wide.references()
  sizes = [(0.9, 0.9), (1.1, 0.9), (1.1, 1.1), (0.9, 0.9), (1.1, 1.1), (0.9, 0.9)]
  v = Inexact(known, "V").off_by(sizes.map(((area, width)) => (0.0, area, width)))
  scene = Scene { sample: melt + v.crystals(400.0), seconds: each(0.3, 1.0, 4.0, 1e6) }
  expect summary_of(scene.shot(), known) == "V"
}

test "bloom is still seen with references that are a tenth off" (seed: u32) {
  var rng = random.new(seed)
  (widths, share) = each((Widths.narrow, 0.25), (Widths.wide, 0.5), (Widths.wide, 0.6))
  known = widths.references()
  sample = melt
    + Inexact(known, "V").a_tenth_off(edit rng).crystals(400.0 * (1.0 - share))
    + Inexact(known, "VI").a_tenth_off(edit rng).crystals(400.0 * share)
  outcome = fitted(Scene { sample, seconds: 100.0 }.shot(seed), known)
  expect widths is :wide or outcome.summary() == "V, VI"

  // With wide rings, either half could be the other's errors and rounding.
  named = outcome.groups()
  expect named == ["V", "VI"] or named == ["VI"] or (named == ["V"] and share == 0.5)
  expect not outcome.is_unexplained()
}

// About one such image in 200 loses a name. The seeds are fixed, so that this can't fail by chance.
test "equal parts of wide V and VI, a tenth off, are both named in 97 of 100 long exposures" {
  set_time_limit(120s)
  known = Widths.wide.references()
  summaries = List.filled_by(100, seed => {
    var rng = random.new(seed)
    sample = melt
      + Inexact(known, "V").a_tenth_off(edit rng).crystals(200.0)
      + Inexact(known, "VI").a_tenth_off(edit rng).crystals(200.0)
    summary_of(Scene { sample, seconds: 100.0 }.shot(seed), known)
  })

  expect summaries.count(named => named == "V, VI") >= 97
}

// B's main ring isn't there and its second is, beside a form with a narrow ring and a wide one.
fn verdict_beside_a(missing: F64, width: F64, seen: F64) -> Verdict {
  narrow = Ring { q: 1.2, area: 1.0, width: 0.02 }
  patterns = [
    Pattern {
      name: "B",
      main: Ring { q: missing, area: 1.0, width },
      required: [Ring { ..narrow, q: seen }],
    },
    Pattern { name: "A", main: narrow, optional: [Ring { q: 1.6, area: 1.0, width: 0.05 }] },
  ]

  known = References { patterns }
  sample = melt + known.crystals("A", 400.0) + [Gaussian { q: seen, area: 20.0 }]
  outcome = fitted(Scene { sample }.shot(), known)
  expect outcome.groups() == ["A"]
  outcome.verdict("B")
}

// A ring is covered within two of the wider ring's widths, and clear beyond twice the tolerance.
test verdict_beside_a {
  1.239, 0.02, 1.9  => :hidden
  1.241, 0.02, 1.9  => :absent
  1.279, 0.04, 1.9  => :hidden
  1.281, 0.04, 1.9  => :absent
  1.699, 0.02, 1.9  => :hidden
  1.701, 0.02, 1.9  => :absent
  1.63, 0.02, 1.179 => :hidden
  1.63, 0.02, 1.181 => :absent
}

test "a faint form is hidden where another covers its ring, unless that one is unmeasured" {
  known = Widths.narrow.references()
  shot = Scene { sample: melt + known.crystals("III", 400.0) + known.crystals("V", 20.0) }.shot()
  expect summary_of(shot, known) == "III, V hidden"
  expect summary_of(masked(shot, 4.25), known) == "II unmeasured, III unmeasured"
}

test "an ignored pattern covers rings only where it's present" {
  known = Widths.narrow.references().ignoring("III")
  faint_v = melt + known.crystals("V", 20.0)
  expect summary_of(Scene { sample: faint_v + known.crystals("III", 400.0) }.shot(), known)
    == "V hidden"

  lacking = faint_v.filter(ring => ring.q != tau / 3.87)
  expect summary_of(Scene { sample: lacking }.shot(), known) == ""
}

test "an ignored pattern has no part in the shares, however strong it is" {
  known = Widths.unequal.references(cocoa.forms_and_sugar).ignoring("sugar")
  sample = melt
    + known.crystals("II", 100.0)
    + known.crystals("V", 300.0)
    + known.crystals("sugar", each(100.0, 4000.0))
  shot = Scene { sample, seconds: 100.0 }.shot()
  outcome = fitted(shot, known)
  expect outcome.summary() == "II, V"
  expect outcome.share("II").is_near(0.25, 0.02)
}

test "a form that lacks any one of its required rings isn't named, however long the exposure" {
  (known, form) = (each(Widths.all).references(), each("I", "III", "IV", "V", "VI"))
  var rings = known.crystals(form, 400.0)
  rings.remove(each(0..1 + known.named(form).required.size))
  shot = Scene { sample: melt + rings, seconds: each(1.0, 1e6) }.shot()
  expect fitted(shot, known).verdict(form) is not :named(_)
}

test "a strong unlisted ring is unexplained, and changes no form" (seed: u32) {
  var rng = random.new(seed)
  known = each(Widths.all).references()
  (strength, expected) = each((0.0, "unexplained"), (300.0, "V, unexplained"))

  // It's clear of the listed rings, which it could be taken for.
  q = if rng.chance(0.5) { 1.22 + 0.06 * rng.float() } else { 1.8 + 0.15 * rng.float() }
  unlisted = Gaussian { q, area: 400.0 * 10.0.pow(rng.float()), width: 0.012 + 0.04 * rng.float() }
  sample = melt + known.crystals("V", strength) + [unlisted]
  shot = Scene { sample, seconds: 10.0.powi(rng.between(0, 6)) }.shot(seed)
  expect summary_of(shot, known) == expected
}

test "a very strong unlisted ring doesn't count as melt that V has to stand clear of" {
  known = Widths.wide.references()
  sample = melt + known.crystals("V", 300.0) + [Gaussian { q: 1.25, area: 4000.0, width: 0.015 }]
  expect summary_of(Scene { sample }.shot(), known) == "V, unexplained"
}

test "V's main ring alone is unexplained, and isn't V or VI" {
  known = Widths.unequal.references()
  scene = Scene { sample: melt + [Gaussian { q: 1.37, area: 400.0 }], seconds: each(1.0, 1e6) }
  expect summary_of(scene.shot(), known) == "unexplained"
}

test "references that are a tenth off explain any mixture" (seed: u32) {
  var rng = random.new(seed)
  known = each(Widths.all).references(cocoa.forms_and_sugar)
  var sample = melt
  for _ in 0..rng.between(1, 3) {
    name = cocoa.any_of(edit rng, cocoa.forms_and_sugar)
    strength = 4000.0 * rng.float().powi(3)
    sample += Inexact(known, name).a_tenth_off(edit rng).crystals(strength)
  }

  shot = Scene { sample, seconds: 10.0.powi(rng.between(-1, 9)) }.shot(seed)
  expect not fitted(shot, known).is_unexplained()
}

test "a form that lacks an optional ring is still named" {
  known = each(Widths.all).references()
  var rings = known.crystals("V", 400.0)
  rings.remove(each(4, 5))
  outcome = fitted(Scene { sample: melt + rings, seconds: each(1.0, 1e6) }.shot(), known)
  expect outcome.groups() == ["V"]
}

test "with rounded spacings, a pure form is named alone, or shows nothing if ignored" (seed: u32) {
  var rng = random.new(seed)
  var known = each(Widths.all).references(cocoa.forms_and_sugar)
  (form, is_ignored) = (cocoa.any_of(edit rng, cocoa.forms_and_sugar), rng.chance(0.3))
  if is_ignored { known = known.ignoring(form) }
  real = Inexact(known, form).rounded(edit rng)
  sample = melt + real.crystals(400.0 * 10.0.pow(rng.float()), any_shift(edit rng))
  shot = Scene { sample, seconds: 10.0.pow(9.0 * rng.float().powi(2)) }.shot(seed)
  outcome = fitted(shot, known)
  expect outcome.groups() == if is_ignored { [] } else { [form] }
  expect not outcome.is_unexplained()
}

test "with rounded spacings and narrow rings, any two forms get their own shares" (seed: u32) {
  var rng = random.new(seed)
  known = Widths.narrow.references()
  (first, second) = cocoa.any_two_forms(edit rng)
  (share, shift) = (each(0.25, 0.75, 0.25 + 0.5 * rng.float()), any_shift(edit rng))
  sample = melt
    + Inexact(known, first).rounded(edit rng).crystals(400.0 * share, shift)
    + Inexact(known, second).rounded(edit rng).crystals(400.0 * (1.0 - share), shift)
  shot = Scene { sample, seconds: 10.0.pow(9.0 * rng.float().powi(2)) }.shot(seed)
  outcome = fitted(shot, known)
  expect outcome.summary() == "{first}, {second}"
  expect outcome.share(first).is_near(share, 0.03)
}

test "pure V never shows VI, with rounded spacings and sizes a tenth off" (seed: u32) {
  var rng = random.new(seed)
  known = each(Widths.all).references()
  seconds = 10.0.pow(-2.0 + 10.0 * rng.float().powi(2))
  (real, shift) = (Inexact(known, "V").rounded(edit rng), any_shift(edit rng))
  sample = melt + real.a_tenth_off(edit rng).crystals(400.0, shift)
  shot = Scene { sample, seconds }.shot(seed)
  outcome = fitted(shot, known)
  expect outcome.verdict("VI") is :absent
  expect seconds < 1.0 or outcome.groups() == ["V"]
}

test "references that are rounded and a tenth off explain all but an unlisted ring" (seed: u32) {
  var rng = random.new(seed)
  (known, shift) = (each(Widths.all).references(cocoa.forms_and_sugar), any_shift(edit rng))
  var sample = melt
  for _ in 0..rng.between(1, 3) {
    real = Inexact(known, cocoa.any_of(edit rng, cocoa.forms_and_sugar)).rounded(edit rng)
    strength = 4000.0 * rng.float().powi(3)
    sample += real.a_tenth_off(edit rng).crystals(strength, shift)
  }

  has_unlisted = rng.chance(0.25)
  if has_unlisted {
    sample.push(Gaussian { q: 1.85 + 0.1 * rng.float(), area: 400.0 })
  }

  shot = Scene { sample, seconds: 10.0.powi(rng.between(-1, 9)) }.shot(seed)
  expect fitted(shot, known).is_unexplained() == has_unlisted
}

test "form II gets its share beside I or III, whichever way each ring is rounded" {
  known = Widths.narrow.references()
  (other, expected) = each(("I", "I, II"), ("III", "II, III"))
  errors = List.filled_by(3, _ => (each(-0.005, 0.005), 1.0, 1.0))
  sample = melt
    + Inexact(known, "II").off_by(errors[..1]).crystals(100.0, 0.01)
    + Inexact(known, other).off_by(errors[1..]).crystals(300.0, 0.01)
  outcome = fitted(Scene { sample, seconds: each(1.0, 1e5) }.shot(), known)
  expect outcome.groups().join(", ") == expected
  expect outcome.share("II").is_near(0.25, 0.03)
}

test "form I isn't II, though only II's main ring can be shifted to where I's has been rounded" {
  known = Widths.narrow.references()
  errors = [(0.005, 1.1, 0.9), (-0.005, 0.9, 1.1)]
  rings = Inexact(known, "I").off_by(errors).crystals(400.0, -0.01)
  expect summary_of(Scene { sample: melt + rings, seconds: 1e4 }.shot(), known) == "I"
}

test "strong V is explained with its main ring rounded one way, and all its others the other" {
  (known, way) = (Widths.narrow.references(), each(-0.005, 0.005))
  others = [(0.9, 1.1), (0.9, 0.9), (1.1, 1.1), (0.9, 1.1), (1.1, 1.1)]
  errors = [(way, 0.9, each(0.9, 1.1))] + others.map(((area, width)) => (-way, area, width))
  sample = melt + Inexact(known, "V").off_by(errors).crystals(4000.0, each(0.0, 0.01))
  expect summary_of(Scene { sample, seconds: 1e5 }.shot(), known) == "V"
}

test "the errors that make wide, rounded V most like VI don't show it" {
  known = Widths.wide.references()
  errors = [
    (0.005, 0.9, 0.9),
    (-0.005, 1.1, 0.9),
    (-0.005, 1.1, 1.1),
    (-0.005, 0.9, 0.9),
    (0.005, 0.9, 1.1),
    (0.005, 0.9, 0.9),
  ]

  // Errors that are only part of the way to their limits can pass for true references and some VI.
  milder = [
    (-0.002, 1.04, 0.98),
    (-0.001, 1.03, 0.97),
    (0.001, 0.9, 1.06),
    (0.002, 0.99, 0.93),
    (0.002, 1.07, 1.05),
    (0.001, 0.96, 0.91),
  ]

  sample = melt + Inexact(known, "V").off_by(each(errors, milder)).crystals(400.0, -0.0075)
  expect summary_of(Scene { sample, seconds: each(0.3, 1.0, 10.0, 1e6) }.shot(), known) == "V"
}

test "equal parts of wide V and VI are both named, with sizes that are a tenth off in turn" {
  known = Widths.wide.references()
  errors = List.filled_by(6, place => (0.0, [0.9, 1.1][place % 2], [0.9, 1.1][place / 3]))
  sample = melt
    + Inexact(known, "V").off_by(errors).crystals(200.0)
    + Inexact(known, "VI").off_by(errors[..5]).crystals(200.0)
  expect summary_of(Scene { sample, seconds: 100.0 }.shot(), known) == "V, VI"
}

// Errors that are drawn at random almost never add up to another form, so these are searched for.
test "the pure V that's most like some bloom shows none, with or without sugar" (seed: u32) {
  var rng = random.new(seed)
  ring_width = [0.012, 0.02, 0.02, 0.035, 0.05, 0.06][rng.below(6)]
  known = Widths.narrow.references(cocoa.forms_and_sugar).with_width(ring_width).ignoring("sugar")
  (share, shift) = (12.0 * ring_width * rng.float(), any_shift(edit rng))
  sugar = if rng.chance(0.5) { [] } else { known.crystals("sugar", 600.0 * rng.float(), shift) }
  bloom =
    known.crystals("V", 400.0 * (1.0 - share), shift) + known.crystals("VI", 400.0 * share, shift)
  v = known.crystals("V", 400.0 * (0.9 + 0.2 * rng.float()), shift)
  pure = lookalikes.most_like(sugar + bloom, sugar + v, reach: min(0.5 + rng.float(), 1.0))
  seconds = 10.0.pow(-1.0 + 7.0 * rng.float().powi(2))
  outcome = fitted(Scene { sample: melt + pure, seconds }.shot(seed), known)
  expect outcome.verdict("VI") is not :named(_) and not outcome.is_unexplained()

  // Sugar can hide wide V or VI.
  if seconds >= 1.0 and (sugar.is_empty() or ring_width < 0.05) {
    expect outcome.groups() == ["V"] and outcome.verdict("VI") is :absent
  }
}

// With true references. In a second, the main rings have about the counts of a good exposure.
fn summary_of_bloom(widths: Widths, sugar: F64, seconds: F64, share: F64) -> Text {
  known = widths.references(cocoa.forms_and_sugar).ignoring("sugar")
  sample = melt
    + known.crystals("V", 400.0 * (1.0 - share))
    + known.crystals("VI", 400.0 * share)
    + known.crystals("sugar", sugar)
  summary_of(Scene { sample, seconds }.shot(), known)
}

test "bloom is named from the shares that README.md gives, and not where V could look the same" {
  (widths, sugar, seconds, too_little, enough) = each(
    (Widths.narrow, 0.0, 1.0, 0.02, 0.1),
    (Widths.narrow, 400.0, 1.0, 0.05, 0.2),
    (Widths.narrow, 400.0, 100.0, 0.02, 0.1),
    (Widths.wide, 0.0, 1.0, 0.25, 0.5),
    (Widths.wide, 0.0, 100.0, 0.2, 0.3),
  )

  expect summary_of_bloom(widths, sugar, seconds, too_little) == "V"
  expect summary_of_bloom(widths, sugar, seconds, enough) == "V, VI"
}

test "bloom that has a twin is still named, and bloom with a masked ring is unmeasured" {
  known = Widths.narrow.references()
  shot = Scene { sample: melt + known.crystals("V", 200.0) + known.crystals("VI", 200.0) }.shot()
  expect summary_of(masked(shot, 3.86), known) == "V unmeasured, VI unmeasured"
  expect summary_of(shot, known.with_twin("VI", "twin")) == "V, VI/twin"
}

test "only bloom has to outdo every error, so a little II beside III or V beside VI is named" {
  (widths, minor, major) = each((Widths.narrow, "II", "III"), (Widths.wide, "V", "VI"))
  known = widths.references()
  sample = melt + known.crystals(minor, 40.0) + known.crystals(major, 360.0)
  expect summary_of(Scene { sample, seconds: 100.0 }.shot(), known) == "{minor}, {major}"
}

// The forms and sugar, with rings of one width that span a few bins.
data Sharp { known: References, axis: Axis, search: Search }

// Rounding moves a ring by up to a few of its widths.
fn any_sharp(edit rng: random.Rng) -> Sharp {
  has_outer_rings = rng.chance(0.3)
  (q_max, least_width) = if has_outer_rings { (2.8, 0.004) } else { (1.85, 0.001) }
  ring_width = least_width * (0.02 / least_width).pow(rng.float())
  outer_rows = if has_outer_rings { cocoa.outer_sugar_rows } else { "" }
  bins = ((q_max - 1.1) / ring_width * (3.0 + rng.float())).ceil().to_int_clamped(1, 9999)
  Sharp {
    known: References.of(Widths.narrow.csv(cocoa.forms_and_sugar) + outer_rows)
      .with_width(ring_width),
    axis: Axis { q_min: 1.1, q_max, bins },
    search: Search { ..butter.search, ring_width },
  }
}

fn Sharp.any_shift(self, edit rng: random.Rng) -> F64 {
  any_shift(edit rng) * @search.ring_width / 0.02
}

fn Sharp.outcome(self, edit rng: random.Rng, rings: List<Gaussian>) -> Outcome {
  seconds = 10.0.pow(9.0 * rng.float().powi(2))
  shot = Scene { sample: melt + rings, seconds, axis: @axis }.shot(rng.below(1000))
  fitted(shot, @known, @search)
}

test "with rounded spacings, a pure form is named alone, however sharp its rings" (seed: u32) {
  var rng = random.new(seed), sharp = any_sharp(edit rng)
  (form, shift) = (cocoa.any_of(edit rng, cocoa.forms), sharp.any_shift(edit rng))
  sharp.known = sharp.known.ignoring("sugar")
  var rings = Inexact(sharp.known, form).rounded(edit rng).crystals(400.0, shift)
  if rng.chance(0.3) {
    rings += Inexact(sharp.known, "sugar").rounded(edit rng).crystals(400.0, shift)
  }

  outcome = sharp.outcome(edit rng, rings)
  expect outcome.groups() == [form] and not outcome.is_unexplained()
}

test "sharp references that are rounded and a tenth off explain all but an unlisted ring" (
  seed: u32,
) {
  var rng = random.new(seed), rings = List<Gaussian>()
  sharp = any_sharp(edit rng)
  (shift, has_unlisted) = (sharp.any_shift(edit rng), rng.chance(0.25))
  var names = cocoa.forms_and_sugar
  rng.shuffle(edit names)
  for form in names[..rng.between(1, 3)] {
    real = Inexact(sharp.known, form).rounded(edit rng)
    strength = 4000.0 * rng.float().powi(3)
    rings += real.a_tenth_off(edit rng).crystals(strength, shift)
  }

  if has_unlisted {
    rings.push(Gaussian { q: 1.25, area: 400.0, width: sharp.search.ring_width })
  }

  expect sharp.outcome(edit rng, rings).is_unexplained() == has_unlisted
}

// A pure form with rings 0.003 wide and these errors in its spacings, and no pixels from `gap` on.
fn sharp_summary(form: Str, errors: [F64], gap: F64, gap_width: F64) -> Text {
  search = Search { ..butter.search, ring_width: 0.003 }
  axis = Axis { q_min: 1.1, q_max: 1.8, bins: 1400 }
  known = Widths.narrow.references().with_width(0.003)
  real = Inexact(known, form).off_by(errors.map(spacing => (spacing, 1.0, 1.0)))
  var shot = Scene { sample: melt + real.crystals(400.0), axis }.shot()
  shot.profile.bins[axis.bin_of(gap)..axis.bin_of(gap + gap_width)].fill(Bin {
    pixels: 0,
    intensity: none,
  })

  fitted(shot, known, search).summary()
}

test "a sharp, rounded form with a masked ring is unmeasured, and isn't taken for another" {
  expect sharp_summary("III", [-0.005, 0.0], 1.6, 0.1) == "II unmeasured, III unmeasured"
  expect sharp_summary("I", [0.005, -0.005], 1.7, 0.004) == "I unmeasured"
}

test "the melt has no sharp form, though each ring may be looked for in several places" (
  seed: u32,
) {
  var rng = random.new(seed)
  sharp = any_sharp(edit rng)
  expect sharp.outcome(edit rng, []).summary() == ""
}

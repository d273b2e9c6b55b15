// When a fitted form is unmeasured, and when it's hidden.
import math { tau }
import ./butter { Gaussian }
import ./cocoa { References, Scene, Widths, melt }
import ./outcomes { fitted, summary_of }
import ./profile { Bin }

// A pure form, with no pixels at one spacing.
fn summary_with_gap(widths: Widths, form: Str, spacing: F64) -> Text {
  known = widths.references()
  summary_of(Scene { sample: melt + known.crystals(form, 400.0) }.shot().masked_at(spacing), known)
}

test summary_with_gap {
  :unequal, "V", 5.4    => "V"
  :unequal, "V", 3.98   => "V unmeasured"
  :wide, "V", 4.58      => "V unmeasured"
  :unequal, "III", 3.86 => "III unmeasured"
  :narrow, "III", 3.86  => "III unmeasured"  // The second ring's flanks still tell it from II.
}

test "an unmeasured form's main ring isn't credited to a form that it could pass for" {
  known = Widths.narrow.references()
  var shot = Scene { sample: melt + known.crystals("III", 400.0), seconds: each(1.0, 1e6) }.shot()
  shot.profile.bins[140..].fill(Bin { pixels: 0, intensity: none })
  expect summary_of(shot, known) == "II unmeasured, III unmeasured"
}

test "an image with no pixels leaves every form unmeasured" {
  var shot = Scene { sample: melt }.shot()
  shot.profile.bins.fill(Bin { pixels: 0, intensity: none })
  expect fitted(shot, Widths.unequal.references()).findings.verdicts
    == List.filled(6, Verdict.unmeasured)
}

// B's main ring isn't there and its second is, beside a form with a narrow ring and a wide one.
fn verdict_beside_a(missing: F64, width: F64, seen: F64) -> Verdict {
  narrow = Ring { q: 1.2, area: 1.0, width: 0.02 }
  patterns = [
    Pattern {
      name: "B",
      main: Ring { q: missing, area: 1.0, width },
      required: [Ring { ..narrow, q: seen }],
    },
    Pattern { name: "A", main: narrow, optional: [Ring { q: 1.6, area: 1.0, width: 0.05 }] },
  ]

  known = References { patterns }
  sample = melt + known.crystals("A", 400.0) + [Gaussian { q: seen, area: 20.0 }]
  outcome = fitted(Scene { sample }.shot(), known)
  expect outcome.groups() == ["A"]
  outcome.verdict("B")
}

// A ring is covered within two of the wider ring's widths, and clear beyond twice the tolerance.
test verdict_beside_a {
  1.239, 0.02, 1.9  => :hidden
  1.241, 0.02, 1.9  => :absent
  1.279, 0.04, 1.9  => :hidden
  1.281, 0.04, 1.9  => :absent
  1.699, 0.02, 1.9  => :hidden
  1.701, 0.02, 1.9  => :absent
  1.63, 0.02, 1.179 => :hidden
  1.63, 0.02, 1.181 => :absent
}

test "a faint form is hidden where another covers its ring, unless that one is unmeasured" {
  known = Widths.narrow.references()
  shot = Scene { sample: melt + known.crystals("III", 400.0) + known.crystals("V", 20.0) }.shot()
  expect summary_of(shot, known) == "III, V hidden"
  expect summary_of(shot.masked_at(4.25), known) == "II unmeasured, III unmeasured"
}

test "an ignored pattern covers rings only where it's present" {
  known = Widths.narrow.references().ignoring("III")
  faint_v = melt + known.crystals("V", 20.0)
  expect summary_of(Scene { sample: faint_v + known.crystals("III", 400.0) }.shot(), known)
    == "V hidden"

  lacking = faint_v.filter(ring => ring.q != tau / 3.87)
  expect summary_of(Scene { sample: lacking }.shot(), known) == ""
}

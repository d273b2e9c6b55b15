import random
import ./butter { Gaussian }
import ./cocoa { Scene, Widths, crystals }

test "the fit finds any amounts, shift and transmission" (seed: u32) {
  var rng = random.new(seed)
  known = each(Widths.all).references().patterns
  strengths = known.map(_ => if rng.chance(0.5) { 0.0 } else { 50.0 + 300.0 * rng.float() })
  (shift, transmission) = (0.02 * rng.float() - 0.01, 0.5 + 0.6 * rng.float())
  var sample = cocoa.melt
  for index, pattern in known { sample += crystals(pattern, strengths[index], shift) }

  holder: List<Gaussian> = [Gaussian { q: 1.1 + 0.8 * rng.float(), area: 100.0, width: 0.03 }]
  scene = Scene { sample, seconds: 1e4, holder, transmission, background_seconds: 1e4 }
  measured = scene.shot(seed).readings()
  best = Model(measured, known, cocoa.axis, butter.search).best(Trial {})
  for index, strength in strengths { expect best.amounts[index].is_near(strength, 5.0) }
  expect (least_transmission + best.holder).is_near(transmission, 0.02)
  expect strengths.sum() == 0.0 or best.shift.is_near(shift, 5e-4)
}

test "the shift and the transmission keep to their limits" {
  (shift, transmission, expected) = each((0.015, 1.3, (0.01, 1.1)), (-0.015, 0.2, (-0.01, 0.5)))
  known = Widths.narrow.references()
  sample = cocoa.melt + known.crystals("V", 400.0, shift)
  holder: List<Gaussian> = [Gaussian { q: 1.9, area: 100.0 }]
  measured = Scene { sample, holder, transmission }.shot().readings()
  best = Model(measured, known.patterns, cocoa.axis, butter.search).best(Trial {})
  expect (best.shift, least_transmission + best.holder) == expected
}

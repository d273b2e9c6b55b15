import random
import ./butter { Gaussian }
import ./cocoa { Scene, Widths, crystals, melt }
import ./patterns { Pattern, Ring }

fn clusters_in(scene: Scene, known: [Pattern], seed: Int = 1) -> List<Cluster> {
  measured = scene.shot(seed).readings()
  model = Model(measured, known, cocoa.axis, butter.search)
  Fit(model).clusters(5.0)
}

fn members_in(scene: Scene, known: [Pattern]) -> List<List<Int>> {
  clusters_in(scene, known).map(cluster => cluster.patterns)
}

test "a pure form needs no other pattern" {
  (known, form) = (each(Widths.all).patterns(), each(0..6))
  expect members_in(Scene { sample: melt + crystals(known[form], 400.0) }, known) == [[form]]
}

test "forms with the same pattern are one cluster, with one strength" {
  var known = Widths.unequal.patterns()
  known += [known[4], known[4]]
  sample = melt + crystals(known[4], 300.0, 0.003) + crystals(known[3], 100.0, 0.003)
  expect clusters_in(Scene { sample, seconds: each(1.0, 1e8) }, known) is [iv, v]
    and (iv.patterns, v.patterns) == ([3], [4, 6, 7])
    and v.strength.is_near(300.0, 5.0)
}

test "single rings that the shift could exchange are one cluster, at any exposure" {
  ring = Ring { q: 1.5, area: 1.0, width: 0.02 }
  known =
    [0.0, 0.0057].map(offset => Pattern { name: "", main: Ring { ..ring, q: ring.q + offset } })
  scene = Scene { sample: melt + crystals(known[0], 400.0, 0.0013), seconds: each(1.0, 1e3, 1e9) }
  expect members_in(scene, known) == [[0, 1]]
}

test "a blend can't be told from the forms that it's made of" {
  (a, b) = (Ring { q: 1.3, area: 1.0, width: 0.02 }, Ring { q: 1.6, area: 1.0, width: 0.02 })
  known = [
    Pattern { name: "A", main: a },
    Pattern { name: "B", main: b },
    Pattern { name: "blend", main: a, required: [b] },
  ]

  expect members_in(Scene { sample: melt + crystals(known[2], 100.0) }, known) == [[0, 1, 2]]
}

test "too short an exposure can't tell V from VI" {
  known = copy Widths.wide.patterns()[4..]
  scene = Scene { sample: melt + crystals(known[0], 400.0), seconds: 0.001 }
  expect members_in(scene, known) == [[0, 1]]
}

test "a strength's noise is about its scatter, and is larger where another form overlaps" {
  known = Widths.wide.patterns()
  scene = Scene {
    sample: melt + crystals(known[4], 200.0) + crystals(known[5], 200.0),
    seconds: 4.0,
  }

  found = List.filled_by(20, seed => clusters_in(scene, known, seed)[0])
  scatter = (found.sum(cluster => (cluster.strength - 200.0).powi(2)) / 20.0).sqrt()
  expect 0.6 < scatter / found[0].noise < 1.5

  alone = Scene { ..scene, sample: melt + crystals(known[4], 200.0) }
  expect found[0].noise > 2.0 * clusters_in(alone, known[4..5])[0].noise
}

test "no pattern is needed for the holder's ring, however noisy the background" (seed: u32) {
  var rng = random.new(seed)
  known = each(Widths.all).patterns()
  ring = Gaussian {
    q: known[1].main.q,
    area: 1000.0 * rng.float().powi(3),
    width: known[1].main.width,
  }

  scene = Scene {
    sample: melt,
    seconds: 10.0.powi(rng.between(0, 4)),
    holder: [ring, melt[1]],
    transmission: each(0.5, 1.1),
    background_seconds: 10.0.powi(rng.between(-1, 4)),
  }

  expect clusters_in(scene, known, seed) == []
}

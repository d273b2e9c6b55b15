import random
import ./butter { Gaussian }
import ./cocoa { References, Scene, Widths, melt }
import ./patterns { Pattern, Ring }

fn clusters_in(scene: Scene, known: References, seed: Int = 1) -> List<Cluster> {
  measured = scene.shot(seed).readings()
  model = Model(measured, known.patterns, cocoa.axis, butter.search)
  Fit(model).clusters(5.0)
}

fn Cluster.name(self, known: References) -> Text {
  @patterns.map(pattern => known.patterns[pattern].name).join("/")
}

fn members_in(scene: Scene, known: References) -> List<Text> {
  clusters_in(scene, known).map(cluster => cluster.name(known))
}

test "a pure form needs no other pattern" {
  (known, form) = (each(Widths.all).references(), each(cocoa.forms))
  expect members_in(Scene { sample: melt + known.crystals(form, 400.0) }, known) == [form]
}

test "forms with the same pattern are one cluster, with one strength" {
  known = Widths.unequal.references().with_twin("V", "twin").with_twin("V", "triplet")
  sample = melt + known.crystals("V", 300.0, 0.003) + known.crystals("IV", 100.0, 0.003)
  expect clusters_in(Scene { sample, seconds: each(1.0, 1e8) }, known) is [iv, v]
    and iv.name(known) == "IV"
    and v.name(known) == "V/twin/triplet"
    and v.strength.is_near(300.0, 5.0)
}

test "single rings that the shift could exchange are one cluster, at any exposure" {
  ring = Ring { q: 1.5, area: 1.0, width: 0.02 }
  known = References {
    patterns: [
      Pattern { name: "A", main: ring },
      Pattern { name: "B", main: Ring { ..ring, q: ring.q + 0.0057 } },
    ],
  }

  scene = Scene { sample: melt + known.crystals("A", 400.0, 0.0013), seconds: each(1.0, 1e3, 1e9) }
  expect members_in(scene, known) == ["A/B"]
}

test "a blend can't be told from the forms that it's made of" {
  (a, b) = (Ring { q: 1.3, area: 1.0, width: 0.02 }, Ring { q: 1.6, area: 1.0, width: 0.02 })
  known = References {
    patterns: [
      Pattern { name: "A", main: a },
      Pattern { name: "B", main: b },
      Pattern { name: "blend", main: a, required: [b] },
    ],
  }

  expect members_in(Scene { sample: melt + known.crystals("blend", 100.0) }, known) == ["A/B/blend"]
}

test "too short an exposure can't tell V from VI" {
  known = Widths.wide.references(["V", "VI"])
  scene = Scene { sample: melt + known.crystals("V", 400.0), seconds: 0.001 }
  expect members_in(scene, known) == ["V/VI"]
}

test "a strength's noise is about its scatter, and is larger where another form overlaps" {
  known = Widths.wide.references()
  scene = Scene {
    sample: melt + known.crystals("V", 200.0) + known.crystals("VI", 200.0),
    seconds: 4.0,
  }

  found = List.filled_by(20, seed => clusters_in(scene, known, seed)[0])
  scatter = (found.sum(cluster => (cluster.strength - 200.0).powi(2)) / 20.0).sqrt()
  expect 0.6 < scatter / found[0].noise < 1.5

  alone = Scene { ..scene, sample: melt + known.crystals("V", 200.0) }
  expect found[0].noise > 2.0 * clusters_in(alone, Widths.wide.references(["V"]))[0].noise
}

test "no pattern is needed for the holder's ring, however noisy the background" (seed: u32) {
  var rng = random.new(seed)
  known = each(Widths.all).references()
  ring = Gaussian {
    q: known.named("II").main.q,
    area: 1000.0 * rng.float().powi(3),
    width: known.named("II").main.width,
  }

  scene = Scene {
    sample: melt,
    seconds: 10.0.powi(rng.between(0, 4)),
    holder: [ring, melt[1]],
    transmission: each(0.5, 1.1),
    background_seconds: 10.0.powi(rng.between(-1, 4)),
  }

  expect clusters_in(scene, known, seed) == []
}

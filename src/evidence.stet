// Measures what a fitted image shows of each pattern's required rings.
import ./fit { Model }
import ./geometry { BinRange, Positive }
import ./melt { Curve }
import ./patterns { Pattern, Ring }
import ./peaks { Peak, Search }
import ./profile { Profile }
import ./readings { Reading }
import ./separation { Cluster, Fit, Optimum }

// A ring's area, once the melt, the holder and the patterns outside its cluster are taken away.
pub data Measure { area: F64, noise: F64 }

pub data Sight {
  measure: Measure,
  is_in_view: Bool,  // It has enough pixels where the fit puts it.
  would_show: Bool,  // It has them anywhere within the tolerance, and no stray swamps it.
}

// A pattern's place among those that the image needs. `peak` has its whole cluster's strength.
pub data Need { cluster: Int, peak: Peak }

pub data Trace { need: Need?, main: Sight, required: List<Sight> }

// There's a trace for each pattern.
pub data Evidence { traces: List<Trace> }

pub fn gather(
  profile: Profile,
  readings: [Reading],
  patterns: [Pattern],
  search: Search,
) -> Evidence {
  claim result.traces.size == patterns.size

  model = Model(readings, patterns, profile.axis, search)
  fitted = Fit(model)
  clusters = fitted.clusters(search.signal_to_noise)
  Evidence {
    traces: List.filled_by(
      patterns.size,
      index => trace_of(index, fitted, clusters, profile, search),
    ),
  }
}

fn trace_of(
  index: Size,
  fitted: Fit,
  clusters: [Cluster],
  profile: Profile,
  search: Search,
) -> Trace {
  (pattern, shift) = (fitted.model.patterns[index], fitted.optimums[0].solution.shift)
  cluster = clusters.find_where(found => found.patterns.has(index))
  kept: List<Int> = if cluster is some(at) { clusters[at].patterns } else { [index] }
  measures = fitted.optimums.map(optimum => measure_rings(fitted.model, optimum, pattern, kept))
  sights = List.filled_by(1 + pattern.required.size, place => {
    ring = pattern.rings()[place]
    own_search = Search {
      ..search,
      ring_width: ring.width,
      ring_tolerance: Positive.of(search.tolerance()),
    }

    Sight {
      measure: measures
          .map(each_lean => each_lean[place])
          .min_by(measure => measure.area / measure.noise)
        else panic("a fit has an optimum"),
      is_in_view: peaks.is_in_view(profile, own_search, ring.q + shift),
      would_show: peaks.would_show(profile, own_search, ring.q),
    }
  })

  need = cluster.map(at => {
    q = pattern.main.q + shift
    bin = Int(profile.axis.bin_of(q))
    top = BinRange { start: bin, end: bin + 1 }
    Need {
      cluster: at,
      peak: Peak { q, top, strength: clusters[at].strength, noise: clusters[at].noise },
    }
  })

  Trace { need, main: sights[0], required: copy sights[1..] }
}

// Measures the main ring, and then each other that's required.
fn measure_rings(model: Model, optimum: Optimum, pattern: Pattern, kept: [Int]) -> List<Measure> {
  left = model.melt.strip(model.left_by(optimum.solution, kept))
  List.filled_by(1 + pattern.required.size, place => {
    var others = pattern.rings()
    ring = Ring { ..others.remove(place), area: 1.0 }
    shift = optimum.solution.shift
    measure(
      left,
      model.melt.strip(model.drawn([ring], shift)),
      model.melt.strip(model.drawn(others, shift)),
    )
  })
}

// The pattern's other rings are fitted beside the ring, so that their flanks don't pass for it.
fn measure(left: Curve, ring: Curve, others: Curve) -> Measure {
  (own, shared) = (ring.dot(ring), ring.dot(others))
  if not (own > 0.0) { return Measure { area: 0.0, noise: F64.infinity() } }

  // There may be no others in view, or only this same ring listed twice.
  is_distinct = shared * shared < (1.0 - 1e-6) * own * others.dot(others)
  ratio = if is_distinct { shared / others.dot(others) } else { 0.0 }
  weight = own - ratio * shared
  Measure { area: (ring.dot(left) - ratio * others.dot(left)) / weight, noise: 1.0 / weight.sqrt() }
}

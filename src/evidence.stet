// Measures what a fitted image shows of each pattern's required rings.
import ./doubts
import ./fit { Model }
import ./geometry { BinRange, Positive }
import ./melt { Melt }
import ./mixture { Solution }
import ./patterns { Pattern, Ring }
import ./peaks { Peak, Search }
import ./profile { Profile }
import ./separation { Cluster, Fit }
import ./strays

// A ring's area, once the melt, the holder and the patterns outside its cluster are taken away.
pub data Measure { area: F64, noise: F64 }

pub data Sight {
  ring: Ring,
  measure: Measure,
  allowance: F64,  // Up to this much area could be left by the melt, or by references that are off.
  is_in_view: Bool,  // It has enough pixels where the fit puts it.
  would_show: Bool,  // It has them anywhere within the tolerance, and no stray swamps it.
}

pub fn Sight.stands_out(self, search: Search) -> Bool {
  Measure { area, noise } = @measure
  @is_in_view and area > search.signal_to_noise * noise and area > @allowance
}

// A pattern's place among those that the image needs. `peak` has its whole cluster's strength.
pub data Need { cluster: Int, peak: Peak }

pub data Trace {
  need: Need?,
  main: Sight,
  required: List<Sight>,
  is_withheld: Bool = false,  // The rule on bloom says that its main ring doesn't count as seen.
}

// There's a trace for each pattern.
pub data Evidence { traces: List<Trace>, is_unexplained: Bool }

// An image, and the fit that was made to it.
pub data FittedImage {
  profile: read Profile,
  search: Search,
  references: [Pattern],  // The models have the sharp rings where they were placed.
  undoubted: read Model,  // The fit's own model, without any doubts about the references.
  fitted: read Fit,
  clusters: [Cluster],
}

fn FittedImage.shift(self) -> F64 { @fitted.optimums[0].solution.shift }

fn FittedImage.cluster_of(self, index: Int) -> Size? {
  @clusters.find_where(cluster => cluster.patterns.has(index))
}

pub fn FittedImage.trace(self, index: Size) -> Trace {
  pattern = @fitted.model.patterns[index]
  need = @cluster_of(index).map(cluster => {
    q = pattern.main.q + @shift()
    bin = Int(@profile.axis.bin_of(q))
    (strength, noise) = (@clusters[cluster].strength, @clusters[cluster].noise)
    Need { cluster, peak: Peak { q, top: BinRange { start: bin, end: bin + 1 }, strength, noise } }
  })

  required = List.filled_by(pattern.required.size, place => @sight(index, 1 + place))
  Trace { need, main: @sight(index, 0), required }
}

// `place` is the ring's position among its pattern's.
fn FittedImage.sight(self, index: Size, place: Size) -> Sight {
  ring = @fitted.model.patterns[index].rings()[place]
  reference = @references[index].rings()[place]
  measures = @fitted.optimums.map(optimum => @measure(optimum.solution, index, place))
  weakest = measures.min_by(found => found.area / found.noise) else panic("a fit has an optimum")

  // A sharp ring may be well beyond the tolerance, and still only be rounded.
  slack = if doubts.is_sharp(reference) { doubts.rounding_in_q(reference) } else { 0.0 }
  search = Search {
    ..@search,
    ring_width: ring.width,
    ring_tolerance: Positive.of(@search.tolerance() + slack),
  }

  Sight {
    ring: reference,
    measure: weakest,
    allowance: @allowance(index, ring, weakest.noise),
    is_in_view: peaks.is_in_view(@profile, search, ring.q + @shift()),
    would_show: peaks.would_show(@profile, search, reference.q),
  }
}

// A needed form's ring has to have this much of the area that the form's strength gives it.
const least_fraction = 0.2

// A short exposure can't show that a reference is off. So a ring that's within a width of another
// needed pattern's has to stand this many times as high above the noise.
const overlap_margin = 1.5

fn FittedImage.allowance(self, index: Size, ring: Ring, noise: F64) -> F64 {
  (model, cluster) = (@fitted.model, @cluster_of(index).map(at => @clusters[at]))
  main = model.patterns[index].main
  by_its_form = least_fraction * (cluster?.strength else 0.0) * ring.area / main.area
  by_the_melt = if ring == main { @bulge_of_melt(ring) } else { 0.0 }
  needed = @clusters.flat_map(other => other.patterns)
  if not needed.any(other => other != index and model.patterns[other].comes_within(1.0, ring)) {
    return max(by_its_form, by_the_melt)
  }

  // Once areas and widths are known to be off, the margin applies to the form's whole strength too.
  whole = if ring == main and model.doubt.size_error > 0.0 { cluster?.noise else 0.0 } else { 0.0 }
  by_overlap = overlap_margin * @search.signal_to_noise * max(noise, whole)
  max(by_overlap, max(by_its_form, by_the_melt))
}

// The top of a Lorentzian halo is sharper than the bumps can make. This is the most area that it
// gives a ring, with room to spare, if it's 1.2 times `halo_width`.
fn FittedImage.bulge_of_melt(self, ring: Ring) -> F64 {
  model = @fitted.model
  var top = 0.0
  for index, level in strays.sustained(model.melt_under(@fitted.optimums[0].solution)) {
    if model.readings[index].point.q.is_near(ring.q, @search.halo_width) { top = max(top, level) }
  }

  top * ring.width * (0.01 + 0.5 * (ring.width / @search.halo_width).powi(2))
}

fn FittedImage.measure(self, solution: Solution, index: Size, place: Size) -> Measure {
  (model, cluster) = (@fitted.model, @cluster_of(index))
  kept: List<Int> = if cluster is some(own) { @clusters[own].patterns } else { [index] }
  var others = model.patterns[index].rings()
  (ring, shift) = (others.remove(place), solution.shift)
  (drawn, rest) = (model.drawn([Ring { ..ring, area: 1.0 }], shift), model.drawn(others, shift))
  left = model.left_by(solution, kept)
  found = area_of(model.melt_around(ring, shift), drawn, rest, left)

  // A needed pattern has outweighed the doubts already, with all its rings together.
  at = cluster else return found
  noise = area_of(@undoubted.melt_around(ring, shift), drawn, rest, left).noise

  // The strength is what's reported of a main ring, so it has to pass too.
  area = if place == 0 { min(found.area, @clusters[at].strength) } else { found.area }
  Measure { area, noise }
}

// The pattern's other rings are fitted beside the ring, so that their flanks don't pass for it.
fn area_of(smooth: Melt, drawn: [F64], rest: [F64], values: [F64]) -> Measure {
  (ring, others, left) = (smooth.strip(drawn), smooth.strip(rest), smooth.strip(values))
  (own, shared) = (ring.dot(ring), ring.dot(others))
  if not (own > 0.0) { return Measure { area: 0.0, noise: F64.infinity() } }

  // There may be no others in view, or only this same ring listed twice.
  is_distinct = shared * shared < (1.0 - 1e-6) * own * others.dot(others)
  ratio = if is_distinct { shared / others.dot(others) } else { 0.0 }
  weight = own - ratio * shared
  Measure { area: (ring.dot(left) - ratio * others.dot(left)) / weight, noise: 1.0 / weight.sqrt() }
}

// Moves each sharp ring to where an image has it. Rounding can take such a ring further from its
// reference than a fit's doubts can follow, and even clear of it.
import ./doubts
import ./fit { Model }
import ./melt { Curve }
import ./mixture { Mixture, Solution, Trial }
import ./patterns { Pattern, Ring }

// Returns none if no ring is sharp, or the references do about as well as they are.
pub fn placed(model: Model) -> List<Pattern>? {
  if not model.patterns.any(pattern => pattern.rings().any(ring => doubts.is_sharp(ring))) {
    return none
  }

  references = model.patterns
  listed = Placing(model, references, model.best(Trial {}).shift)
  tried = model.shifts.flat_map(shift => placings_at(model, shift))
  best =
    tried.filter(found => found.outdoes(listed)).max_by(found => found.solution.gain) else listed

  // The errors of a strong ring can outweigh a weak one, or draw it, until they're allowed for.
  doubting = model.with_patterns(best.patterns).with_most_doubt(best.solution)
  start = Placing(doubting, best.patterns, best.solution.shift)
  last = settled(doubting, references, start, in_order(references.size))
  if last.patterns == references { none } else { last.patterns }
}

fn in_order(count: Size) -> List<Size> { List.filled_by(count, index => index) }

// There's a curve for each pattern.
data Placing { patterns: List<Pattern>, curves: List<Curve>, solution: Solution }

fn Placing.new(model: Model, take patterns: List<Pattern>, shift: F64) -> Placing {
  curves = model.curves(patterns, shift)
  Placing { patterns, solution: Mixture(shift, curves, model.holder, model.sample).solve(), curves }
}

// Noise alone seldom gains this much chi-square. So true references stay as they are, and a pattern
// that isn't there stays where it's the best rival to those that are.
const least_gain = 25.0

fn Placing.outdoes(self, other: Placing) -> Bool {
  @solution.gain > other.solution.gain + least_gain
}

// Each pattern first goes by the whole image. If two then have a ring on one peak, whichever is
// settled first gives it up, so both orders are tried.
fn placings_at(model: Model, shift: F64) -> List<Placing> {
  alone = model.patterns.map(pattern => moved(model, pattern, shift, curve => {
    weight = curve.dot(curve)
    if weight > 0.0 { curve.dot(model.sample) / weight.sqrt() } else { 0.0 }
  }))

  start = Placing(model, alone, shift)
  order = in_order(alone.size)
  [
    settled(model, model.patterns, start, order),
    settled(model, model.patterns, start, order.reversed()),
  ]
}

// Moves each pattern in turn to match what the others leave, until none gains by that.
fn settled(model: Model, references: [Pattern], take best: Placing, order: [Size]) -> Placing {
  shift = best.solution.shift
  loop {
    before = best.solution.gain
    for index in order {
      var patterns = best.patterns
      patterns[index] =
        moved(model, references[index], shift, curve => best.worth(model, index, curve))
      next = Placing(model, patterns, shift)
      if next.outdoes(best) { best = next }
    }

    if not (best.solution.gain > before) { return best }
  }
}

// How well one of this pattern's rings would match what the others leave.
fn Placing.worth(self, model: Model, index: Size, ring: Curve) -> F64 {
  var pull = ring.dot(model.sample)
  for other, amount in @solution.amounts {
    if other != index { pull -= amount * ring.dot(@curves[other]) }
  }

  pull -= @solution.holder * ring.dot(model.holder)
  2.0 * pull - @solution.amounts[index] * ring.dot(ring)
}

// Puts each sharp ring at the place with the highest score.
fn moved(model: Model, pattern: Pattern, shift: F64, score: fn(Curve) -> F64) -> Pattern {
  pattern.with_rings(reference => {
    if not doubts.is_sharp(reference) { return reference }
    reach = min(doubts.rounding_in_q(reference), model.axis.q_max - model.axis.q_min)
    places = fit.even_steps(reach, reference.width)
      .map(step => Ring { ..reference, q: reference.q + step })
    places.max_by(ring => score(model.melt.strip(model.drawn([ring], shift)))) else reference
  })
}

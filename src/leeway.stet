// Finds the best fit that some patterns can make, if each ring may be off by as much as references
// are allowed to be. A fit's doubts only make such errors unlikely, and here they cost nothing.
import math { tau }
import ./amounts { Limits, Problem }
import ./doubts
import ./fit { Model }
import ./melt { Curve }
import ./mixture { Solution, Trial }
import ./patterns { Pattern, Ring }

// An area or a width may be from this fraction of its reference's up to the inverse.
const least_ratio = 0.9

// What the fit may change. Patterns and their rings are given by their positions.
type Unknown =
  | shift
  | holder
  | amount(Size)
  | spacing(Size, Size)
  | area(Size, Size)
  | width(Size, Size)

// The patterns as they may really be.
data Guess { solution: Solution, rings: List<List<Ring>> }

// A step that gains less chi-square than this ends the search.
const settled_gain = 0.05

// The lowest chi-square with no amount of the patterns that are listed in `without`. The limits go
// by the references, since the model's sharp rings may have been moved already.
pub fn least_misfit(model: Model, references: [Pattern], without: [Int]) -> F64 {
  start = model.best(Trial { without })
  var guess = Guess { solution: start, rings: model.patterns.map(pattern => pattern.rings()) }
  var left = guess.left(model), damping = 1e-6

  // This is Levenberg and Marquardt's method.
  loop {
    unknowns = guess.unknowns(without)
    problem = Problem.of(unknowns.map(unknown => guess.slope(model, unknown)), left)
    limits =
      unknowns.map(unknown => limits_of(model, references, unknown).less(guess.value(unknown)))
    loop {
      step = problem.damped(damping).solve_within(limits)
      if not (step.gain > settled_gain) { return left.dot(left) }
      var next = guess
      for index, unknown in unknowns { next.change(unknown, step.amounts[index]) }
      next_left = next.left(model)
      gain = left.dot(left) - next_left.dot(next_left)
      if gain > 0.25 * step.gain {
        (guess, left, damping) = (next, next_left, max(damping / 10.0, 1e-8))
        break
      }

      damping *= 10.0
    }
  }
}

fn Guess.unknowns(self, without: [Int]) -> List<Unknown> {
  var unknowns: List<Unknown> = [:shift, :holder]
  for pattern, rings in @rings {
    if without.has(pattern) { continue }
    unknowns.push(:amount(pattern))
    if @solution.amounts[pattern] == 0.0 { continue }
    for ring in 0..rings.size {
      unknowns += [:spacing(pattern, ring), :area(pattern, ring), :width(pattern, ring)]
    }
  }

  unknowns
}

fn limits_of(model: Model, references: [Pattern], unknown: Unknown) -> Limits {
  match unknown {
    :shift => Limits { low: -model.reach, high: model.reach }
    :holder => Limits { low: 0.0, high: mixture.most_holder }
    :amount(_) => Limits { low: 0.0, high: F64.infinity() }
    :spacing(pattern, ring) => {
      spacing = tau / references[pattern].rings()[ring].q
      Limits { low: spacing - doubts.rounding, high: spacing + doubts.rounding }
    }
    :area(pattern, ring) => {
      area = references[pattern].rings()[ring].area
      Limits { low: area * least_ratio, high: area / least_ratio }
    }
    :width(pattern, ring) => {
      // If a bin's pixels all have one q, its ring lacks the blur that the model adds.
      width = references[pattern].rings()[ring].width
      Limits {
        low: ((width * least_ratio).powi(2) - model.blur().powi(2)).sqrt(),
        high: width / least_ratio,
      }
    }
  }
}

fn Guess.value(self, unknown: Unknown) -> F64 {
  match unknown {
    :shift => @solution.shift
    :holder => @solution.holder
    :amount(pattern) => @solution.amounts[pattern]
    :spacing(pattern, ring) => tau / @rings[pattern][ring].q
    :area(pattern, ring) => @rings[pattern][ring].area
    :width(pattern, ring) => @rings[pattern][ring].width
  }
}

fn Guess.change(edit self, unknown: Unknown, by: F64) {
  value = @value(unknown) + by
  match unknown {
    :shift => @solution.shift = value
    :holder => @solution.holder = value
    :amount(pattern) => @solution.amounts[pattern] = value
    :spacing(pattern, ring) => @rings[pattern][ring].q = tau / value
    :area(pattern, ring) => @rings[pattern][ring].area = value
    :width(pattern, ring) => @rings[pattern][ring].width = value
  }
}

// Every ring, at its amount.
fn Guess.crystals(self) -> List<Ring> {
  var all = List<Ring>()
  for pattern, rings in @rings {
    amount = @solution.amounts[pattern]
    if amount != 0.0 {
      all += rings.map(ring => Ring { ..ring, area: amount * ring.area })
    }
  }

  all
}

// What the guess and the melt leave of the image.
fn Guess.left(self, model: Model) -> Curve {
  var left = model.less_holder(@solution)
  for index, value in model.drawn(@crystals(), @solution.shift) { left[index] -= value }
  model.melt.strip(left)
}

// How fast the guess's profile changes with the unknown.
fn Guess.slope(self, model: Model, unknown: Unknown) -> Curve {
  rings: List<Ring> = match unknown {
    :holder => return model.holder
    :shift => @crystals().flat_map(ring => moving(ring, 1.0))
    :amount(pattern) => @rings[pattern]
    :spacing(pattern, place) => {
      ring = @rings[pattern][place]
      moving(ring, -@solution.amounts[pattern] * ring.q * ring.q / tau)
    }
    :area(pattern, place) => [Ring { ..@rings[pattern][place], area: @solution.amounts[pattern] }]
    :width(pattern, place) => widening(@rings[pattern][place], @solution.amounts[pattern])
  }

  model.melt.strip(model.drawn(rings, @solution.shift))
}

// A slope is found across this fraction of a ring's width, to each side.
const nudge = 0.01

fn moving(ring: Ring, rate: F64) -> List<Ring> {
  step = nudge * ring.width
  [step, -step].map(by => Ring { ..ring, q: ring.q + by, area: rate * ring.area / (2.0 * by) })
}

fn widening(ring: Ring, rate: F64) -> List<Ring> {
  step = nudge * ring.width
  [step, -step].map(by => Ring {
    ..ring,
    width: ring.width + by,
    area: rate * ring.area / (2.0 * by),
  })
}

// Finds what the patterns leave unexplained: a ring that they don't have, or one of theirs that the
// image lacks. Either would drag the melt with it, and other patterns would be fitted to the
// ripples.
import ./fit { Model }
import ./geometry { Axis }
import ./melt { Curve, Point }
import ./mixture { Mixture, Solution, Trial }
import ./patterns { Ring }
import ./peaks { Search }
import ./readings { Reading }

// Only gross misfits matter here, so the least noise is five times the melt's own.
const least_noise = 5e-4

pub fn blunted(readings: [Reading], axis: Axis, search: Search) -> List<Reading> {
  fraction = least_noise * (search.halo_width / axis.bin_width()).sqrt()
  readings.map(reading => {
    noise = max(reading.point.noise, fraction * reading.point.level)
    Reading { ..reading, point: Point { ..reading.point, noise } }
  })
}

// Sugar has this many rings. Each takes time to find, and some misfits aren't rings at all.
const most_unlisted = 9

// `solution` is the last that was found for the mended model, which is a start for other fits.
pub data Mending { is_unexplained: Bool, solution: Solution }

// Adds each unexplained ring to the model.
pub fn mend(edit model: Model, search: Search) -> Mending {
  var solution = model.best(Trial {}), is_unexplained = false

  // Rounding can mislead a solution that has no doubts, so a misfit has to show at a second look.
  if worst_misfit(model, edit solution, search) is none {
    return Mending { is_unexplained, solution }
  }

  for _ in 0..most_unlisted {
    ring = worst_misfit(model, edit solution, search) else break
    model.add_unlisted(ring)
    (solution, is_unexplained) = (model.best(Trial {}), true)
  }

  Mending { is_unexplained, solution }
}

// A ring is unexplained if it stands this many standard errors out, with the references doubted.
const limit = 10.0

// The references are doubted around the solution, which then becomes the best one with those
// doubts.
fn worst_misfit(model: Model, edit solution: Solution, search: Search) -> Ring? {
  doubting = model.with_most_doubt(solution)
  solution = doubting.best(Trial {})
  audition = Audition(doubting, solution.shift)

  // The amount is weighed against the area, so that's more than any ring could have.
  area = search.halo_width * (model.readings.map(reading => reading.point.level).max() else 0.0)
  listed = model.patterns.flat_map(pattern => pattern.rings())
  lacking = listed.map(ring => Ring { ..ring, q: ring.q + audition.shift, area: -area })
  extra = audition.refine(audition.best_of(spread(model.axis, search, area)), search)
  worst = audition.best_of(lacking + [extra])
  if not audition.is_over_the_limit(worst) { return none }
  if worst != extra { return worst }

  // The ring may have misled the shift, and so be misplaced.
  var with_it = copy doubting
  with_it.add_unlisted(extra)
  Audition(doubting, with_it.best(Trial {}).shift).refine(extra, search)
}

// Rings all along the profile, at each doubling of `ring_width`.
fn spread(axis: Axis, search: Search, area: F64) -> List<Ring> {
  var rings = List<Ring>(), width: F64 = search.ring_width
  while 2.0 * width <= search.halo_width {
    var q = axis.q_min
    while q < axis.q_max {
      rings.push(Ring { q, area, width })
      q += width / 2.0
    }

    width *= 2.0
  }

  rings
}

// Scores rings by how well the model would do with some of each, at one shift.
type Audition { model: read Model, shift: F64, curves: List<Curve>, mixture: Mixture }

fn Audition.new(model: Model, shift: F64) -> Audition {
  curves = model.curves(model.patterns, shift)
  Audition { model, shift, mixture: Mixture(shift, curves, model.holder, model.sample), curves }
}

fn Audition.gain(self, ring: Ring, trial: Trial = Trial {}) -> F64 {
  curve = @model.melt.strip(@model.drawn([ring], 0.0))
  @mixture.with_extra(curve, @curves, @model.holder, @model.sample).solve(trial).gain
}

// The holder's true amount is between those of the two leans, so the ring has to count with each.
fn Audition.is_over_the_limit(self, ring: Ring) -> Bool {
  [0.0, @model.holder_lean()].all(lean => {
    trial = Trial { lean }
    @gain(ring, trial) - @mixture.solve(trial).gain > limit * limit
  })
}

fn Audition.best_of(self, rings: [Ring]) -> Ring {
  rings.max_by(ring => @gain(ring)) else panic("there's always a ring to try")
}

// Moves and resizes the ring, in ever smaller steps, while that gains much.
fn Audition.refine(self, start: Ring, search: Search) -> Ring {
  var best = start, step = 0.25
  while step > 0.005 {
    next = @best_of([
      Ring { ..best, q: best.q - step * best.width },
      Ring { ..best, q: best.q + step * best.width },
      Ring { ..best, width: max(best.width / (1.0 + 2.0 * step), @model.axis.bin_width()) },
      Ring { ..best, width: min(best.width * (1.0 + 2.0 * step), search.halo_width) },
    ])

    if @gain(next) > @gain(best) + 0.2 { best = next } else { step /= 2.0 }
  }

  best
}

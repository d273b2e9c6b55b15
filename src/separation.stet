// Finds which patterns an image needs, and which of them it can't tell apart.
//
// Some patterns are needed if the best fit without them is worse by more than the noise. The
// others, the melt, the holder and the shift are all free to take their place.
import ./fit { Model }
import ./mixture { Mixture, Solution, Trial }

// The best fit with one lean, and the mixture at its shift.
pub data Optimum { lean: F64, solution: Solution, mixture: Mixture }

// The holder's true amount is between those of the optimums, so what counts has to show in each.
// The first has no lean, and gives the strengths.
pub type Fit { pub readonly model: read Model, pub readonly optimums: List<Optimum> }

pub fn Fit.new(model: Model) -> Fit {
  var leans: List<F64> = [0.0]
  leans.push_unique(model.holder_lean())
  optimums = leans.map(lean => {
    solution = model.best(Trial { lean })
    Optimum { lean, mixture: model.mixture(solution.shift), solution }
  })

  Fit { model, optimums }
}

// The chi-square that it costs to do without the patterns, or none if that's at most `least`.
fn Fit.cost_above(self, least: F64, patterns: [Int]) -> F64? {
  claim if result is some(cost) { cost > least }

  var lowest = F64.infinity()
  for optimum in @optimums {
    (best, trial) = (optimum.solution, Trial { without: copy patterns, lean: optimum.lean })

    // Another shift can only cost less, so this often saves looking for one.
    if best.gain - optimum.mixture.solve(trial).gain <= least { return none }
    lowest = min(lowest, best.gain - @model.best(trial).gain)
  }

  if lowest > least { lowest } else { none }
}

// Patterns that are needed, though any one of several may not be. `strength` is the summed area of
// their main rings.
pub data Cluster { patterns: List<Int>, strength: F64, noise: F64 }

pub fn Fit.clusters(self, signal_to_noise: F64) -> List<Cluster> {
  claim every cluster in result {
    @cost_above(signal_to_noise * signal_to_noise, cluster.patterns) is not none
  }

  least = signal_to_noise * signal_to_noise
  var clusters = List<Cluster>(), doubtful = List<Int>()
  for pattern in 0..@model.patterns.size {
    if @cost_above(least, [pattern]) is some(cost) {
      clusters.push(@cluster([pattern], cost))
    } else {
      doubtful.push(pattern)
    }
  }

  while @cost_above(least, doubtful) is not none {
    core = @fewest_needed(doubtful, least)
    members = doubtful.filter(other => core.has(other) or @can_stand_in(other, core, least))
    doubtful.retain(other => not members.has(other))
    if @cost_above(least, members) is some(cost) { clusters.push(@cluster(members, cost)) }
  }

  clusters
}

// The noise is the one by which the strength would cost this much, so it allows for any overlap.
fn Fit.cluster(self, take patterns: List<Int>, cost: F64) -> Cluster {
  amounts = @optimums[0].solution.amounts[..]
  strength = patterns.sum(pattern => amounts[pattern] * @model.patterns[pattern].main.area)
  Cluster { patterns, strength, noise: strength / cost.sqrt() }
}

// Drops each pattern that the rest are needed without, beginning with those that add least.
fn Fit.fewest_needed(self, patterns: [Int], least: F64) -> List<Int> {
  var needed = copy patterns
  for pattern in patterns.sorted_by(other => @cost_above(0.0, [other]) else 0.0) {
    rest = needed.filter(other => other != pattern)
    if @cost_above(least, rest) is not none { needed = rest }
  }

  needed
}

// Whether the pattern could take the place of one of these, as a form can that's part of a blend.
fn Fit.can_stand_in(self, pattern: Int, core: [Int], least: F64) -> Bool {
  core.any(replaced => {
    rest = core.filter(other => other != replaced)
    @cost_above(least + (@cost_above(0.0, rest) else 0.0), rest + [pattern]) is not none
  })
}

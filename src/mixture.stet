// Finds how much an image has of each pattern, and of the holder, at one shift.
import ./amounts { Problem }
import ./correction { least_transmission, most_transmission }
import ./melt { Curve }

// The upper limit on the holder's amount.
pub const most_holder = most_transmission - least_transmission

// Every ring is `shift` above its reference.
pub data Solution {
  shift: F64,
  amounts: List<F64>,  // For each pattern.
  holder: F64,         // Its transmission, less the least.
  gain: F64,           // What they all take off the chi-square.
}

// `without` lists the patterns that get no amount. `lean` pulls the holder's amount up.
pub data Trial { without: List<Int> = [], lean: F64 = 0.0 }

// The problem has the holder's curve last, since only the last amount can have an upper limit.
pub type Mixture { shift: F64, problem: Problem }

// `curves` has each pattern's at this shift.
pub fn Mixture.new(shift: F64, take curves: List<Curve>, holder: Curve, sample: Curve) -> Mixture {
  curves.push(holder)
  Mixture { shift, problem: Problem.of(curves, sample) }
}

// Puts one more pattern before the others. Its amount is weighed as if it had been measured as 0,
// give or take 1. The other curves are those that the mixture was made from.
pub fn Mixture.with_extra(
  self,
  extra: Curve,
  curves: [Curve],
  holder: Curve,
  sample: Curve,
) -> Mixture {
  shared = curves.map(curve => curve.dot(extra)) + [holder.dot(extra)]
  var products: List<List<F64>> = [[1.0 + extra.dot(extra)] + shared]
  for index, row in @problem.products { products.push([shared[index]] + row) }
  matches: List<F64> = [extra.dot(sample)] + @problem.matches
  Mixture { shift: @shift, problem: Problem { products, matches } }
}

pub fn Mixture.solve(self, trial: Trial = Trial {}) -> Solution {
  last = @problem.matches.size - 1
  var answer = if trial.lean == 0.0 {
    @problem.solve_up_to(most_holder, trial.without)
  } else {
    var leaning = @problem
    leaning.matches[last] += trial.lean
    leaning.solve_up_to(most_holder, trial.without)
  }

  holder = answer.amounts.remove(last)
  Solution { shift: @shift, amounts: answer.amounts, holder, gain: answer.gain }
}

import random
import ./melt { dot }

fn problem_of(curves: [List<F64>], values: [F64]) -> Problem {
  Problem {
    products: curves.map(curve => curves.map(other => dot(curve, other))),
    matches: curves.map(curve => dot(curve, values)),
  }
}

test "a curve that would be negative, or is left out, gets nothing" {
  problem = problem_of([[1.0, 0.0], [1.0, 1.0]], [1.0, 3.0])
  expect problem.solve([]) == Answer { amounts: [0.0, 2.0], gain: 8.0 }
  expect problem.solve([1]) == Answer { amounts: [1.0, 0.0], gain: 1.0 }
  expect problem.solve_up_to(0.5, []) == Answer { amounts: [0.5, 0.5], gain: 3.75 }
}

test "no other amounts do better, even with curves that are alike or empty" (seed: u32) {
  var rng = random.new(seed)
  size = rng.between(1, 8)
  var curves = List.filled_by(rng.between(1, 6), _ => List.filled_by(size, _ => rng.normal()))
  scale = each(0.0, 1.0, 3.0)
  curves.push(curves[0].map(value => scale * value))
  rng.shuffle(edit curves)
  values = List.filled_by(size, _ => 10.0 * rng.normal())
  (limit, last) = (5.0 * rng.float(), curves.size - 1)
  amounts = problem_of(curves, values).solve_up_to(limit, []).amounts

  // At the best amounts, no curve that's free to move has anything to gain.
  var left = values
  for curve, amount in amounts {
    for index, edit value in left { value -= amount * curves[curve][index] }
  }

  for curve, amount in amounts {
    pull = dot(curves[curve], left)
    expect amount == 0.0 or pull > -0.02
    expect (curve == last and amount == limit) or pull < 0.02
  }
}

test "no other amounts within their limits do better" (seed: u32) {
  var rng = random.new(seed)
  size = rng.between(1, 12)
  var curves = List.filled_by(rng.between(1, 10), _ => List.filled_by(size, _ => rng.normal()))
  scale = each(0.0, 1.0, -3.0)
  curves.push(curves[0].map(value => scale * value))
  limits = curves.map(_ => Limits { low: -F64(rng.below(3)), high: F64(rng.below(3)) })
  problem = problem_of(curves, List.filled_by(size, _ => 3.0 * rng.normal())).damped(1e-8)
  amounts = problem.solve_within(limits).amounts
  for curve, amount in amounts {
    Limits { low, high } = limits[curve]
    pull = problem.pull(amounts, curve)
    expect low - 1e-9 <= amount <= high + 1e-9
    expect (amount == low or pull > -0.02) and (amount == high or pull < 0.02)
  }
}

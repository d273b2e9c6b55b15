// Least squares for a few unknowns that can't be negative, or have other limits, by Lawson and
// Hanson's method.
import ./melt { Curve }

// `products` has each curve's product with each other, and `matches` its product with the data.
pub data Problem { products: List<List<F64>>, matches: List<F64> }

pub fn Problem.of(curves: [Curve], sample: Curve) -> Problem {
  var products = List.filled(curves.size, List.filled(curves.size, 0.0))
  for a in 0..curves.size {
    for b in 0..=a {
      products[a][b] = curves[a].dot(curves[b])
      products[b][a] = products[a][b]
    }
  }

  Problem { products, matches: curves.map(curve => curve.dot(sample)) }
}

// Each amount also costs this fraction of its curve's own chi-square, which keeps the amounts
// small.
pub fn Problem.damped(self, fraction: F64) -> Problem {
  var damped = self
  for curve, edit row in damped.products { row[curve] *= 1.0 + fraction }
  damped
}

// `gain` is how much the amounts take off the chi-square.
pub data Answer { amounts: List<F64>, gain: F64 }

// A curve that would gain less than this is left out.
const least_gain = 1e-6

// A curve is left out if those in use can make all but this fraction of its chi-square, since
// rounding would decide its amount.
const least_novelty = 1e-9

// The curves that are listed in `without` get no amount.
pub fn Problem.solve(self, without: [Int]) -> Answer {
  claim result.amounts.size == @matches.size
  claim every amount in result.amounts { amount >= 0.0 }

  var best = Answer { amounts: List.filled(@matches.size, 0.0), gain: 0.0 }
  var passed_over = copy without
  while @most_promising(best.amounts, passed_over) is some(curve) {
    if @with_curve(best.amounts, curve) is some(next) and next.gain > best.gain {
      best = next
      passed_over = copy without
    } else {
      passed_over.push(curve)
    }
  }

  best
}

// The same, where the last curve's amount has an upper limit too.
pub fn Problem.solve_up_to(self, limit: F64, without: [Int]) -> Answer {
  require limit >= 0.0, @matches.size > 0

  claim result.amounts.size == @matches.size
  claim every amount in result.amounts { amount >= 0.0 }
  claim result.amounts[@matches.size - 1] <= limit

  last = @matches.size - 1
  free = @solve(without)
  if free.amounts[last] <= limit { return free }

  // The chi-square is convex, so the best amount that's allowed is the limit itself.
  matches = List.filled_by(@matches.size, curve => @matches[curve] - limit * @products[curve][last])
  var held = Problem { products: @products, matches }.solve(copy without + [last])
  held.amounts[last] = limit
  Answer { gain: @gain(held.amounts), amounts: held.amounts }
}

pub data Limits { low: F64, high: F64 }

pub fn Limits.less(self, value: F64) -> Limits { Limits { low: @low - value, high: @high - value } }

fn Limits.toward(self, move: F64) -> F64 {
  if move < 0.0 { @low } else { @high }
}

// The best amounts within their limits, of either sign. It starts from 0, which they have to allow.
pub fn Problem.solve_within(self, limits: [Limits]) -> Answer {
  var best = Answer { amounts: List.filled(@matches.size, 0.0), gain: 0.0 }
  loop {
    free = List<Size>.filled_by(limits.size, curve => curve).filter(curve => {
      (pull, amount) = (@pull(best.amounts, curve), best.amounts[curve])
      is_held = (amount <= limits[curve].low and pull <= 0.0)
        or (amount >= limits[curve].high and pull >= 0.0)
      @products[curve][curve] > 0.0 and not is_held
    })

    amounts = @descend(best.amounts, free, limits)
    gain = @gain(amounts)
    if not (gain > best.gain + least_gain) { return best }
    best = Answer { amounts, gain }
  }
}

// Moves the free amounts toward their best, and holds each one that reaches a limit on the way.
fn Problem.descend(
  self,
  take amounts: List<F64>,
  take free: List<Size>,
  limits: [Limits],
) -> List<F64> {
  loop {
    pulls = List.filled_by(amounts.size, curve => @pull(amounts, curve))
    moves = @unconstrained(free, pulls) else return amounts
    var step = 1.0, reached: Size? = none
    for curve in free {
      room = ((limits[curve].toward(moves[curve]) - amounts[curve]) / moves[curve]).abs()
      if room < step { (step, reached) = (room, curve) }
    }

    for curve in free { amounts[curve] += step * moves[curve] }
    held = reached else return amounts
    amounts[held] = limits[held].toward(moves[held])
    free.retain(curve => curve != held)
  }
}

// The curve's product with what the amounts leave of the data.
fn Problem.pull(self, amounts: [F64], curve: Size) -> F64 {
  var pull = @matches[curve]
  for other, amount in amounts { pull -= amount * @products[curve][other] }
  pull
}

fn Problem.gain(self, amounts: [F64]) -> F64 {
  var gain = 0.0
  for curve, amount in amounts { gain += amount * (@matches[curve] + @pull(amounts, curve)) }
  gain
}

fn Problem.most_promising(self, amounts: [F64], passed_over: [Int]) -> Size? {
  var best: Size? = none
  var most = least_gain
  for curve, amount in amounts {
    if amount > 0.0 or passed_over.has(curve) { continue }
    pull = @pull(amounts, curve)
    if pull > 0.0 and pull * pull / @products[curve][curve] > most {
      (best, most) = (curve, pull * pull / @products[curve][curve])
    }
  }

  best
}

// Brings in one more curve, and drops each that this would make negative.
fn Problem.with_curve(self, start: [F64], curve: Size) -> Answer? {
  require start.size == @matches.size

  claim if result is some(answer) {
    answer.amounts.size == start.size and every amount in answer.amounts { amount >= 0.0 }
  }

  var amounts = copy start
  var used = List<Size>.filled_by(start.size, index => index).filter(index => start[index] > 0.0)
  used.push(curve)
  loop {
    goal = try @unconstrained(used, @matches)
    if goal.all(amount => amount >= 0.0) { return Answer { gain: @gain(goal), amounts: goal } }

    // Moves toward the goal until an amount reaches 0.
    falling = used.filter(index => goal[index] < 0.0)
    first = try falling.min_by(index => amounts[index] / (amounts[index] - goal[index]))
    step = amounts[first] / (amounts[first] - goal[first])
    for index in used { amounts[index] += step * (goal[index] - amounts[index]) }
    used.retain(index => index != first)
  }
}

// The best amounts of these curves, of either sign, by Gaussian elimination.
fn Problem.unconstrained(self, used: [Size], matches: [F64]) -> List<F64>? {
  claim if result is some(amounts) { amounts.size == matches.size }

  var rows = used.map(curve => used.map(other => @products[curve][other]) + [matches[curve]])
  for pivot, curve in used {
    if not (rows[pivot][pivot] > least_novelty * @products[curve][curve].abs()) { return none }
    for row in 0..used.size {
      if row == pivot { continue }
      ratio = rows[row][pivot] / rows[pivot][pivot]
      for column in pivot..=used.size { rows[row][column] -= ratio * rows[pivot][column] }
    }
  }

  var amounts = List.filled(matches.size, 0.0)
  for row, curve in used { amounts[curve] = rows[row][used.size] / rows[row][row] }
  amounts
}

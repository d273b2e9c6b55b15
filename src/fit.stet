// Explains a profile as some amount of each pattern, over the melt and the holder.
import math { pi }
import ./correction { least_transmission, most_transmission }
import ./doubts { Doubt }
import ./geometry { Axis }
import ./melt { Curve, Error, Melt }
import ./mixture { Mixture, Solution, Trial }
import ./patterns { Pattern, Ring }
import ./peaks { Search }
import ./readings { Reading }

pub type Model {
  pub readonly readings: [Reading],
  pub readonly patterns: [Pattern],
  pub readonly axis: Axis,
  pub readonly melt: Melt,
  pub readonly doubt: Doubt = Doubt {},
  values: List<F64>,               // With the least of the background taken away.
  pub readonly reach: F64,         // The largest shift.
  doubted_shift: F64? = none,      // Where the doubted rings are.
  pub readonly shifts: List<F64>,  // At even steps from the lowest to the highest.

  // `prepare` works these out, whenever the melt or the patterns have changed.
  pub readonly sample: Curve = Curve.empty(),
  pub readonly holder: Curve = Curve.empty(),
  coarse: List<Mixture> = [],  // At each of the shifts.
}

pub fn Model.new(readings: [Reading], patterns: [Pattern], axis: Axis, search: Search) -> Model {
  reach = min(search.tolerance(), axis.q_max - axis.q_min)
  narrowest = patterns.flat_map(pattern => pattern.rings()).map(ring => ring.width).min()
  var model = Model {
    readings,
    patterns,
    axis,
    melt: Melt(readings.map(reading => reading.point), search.halo_width, axis.bin_width()),
    values: readings.map(reading => reading.mean + (1.0 - least_transmission) * reading.background),
    reach,
    shifts: even_steps(reach, narrowest else search.ring_width),
  }

  model.prepare()
  model
}

// The same image, with the rings in other places.
pub fn Model.with_patterns(take self, patterns: [Pattern]) -> Model {
  var model = Model { ..self, patterns }
  model.prepare()
  model
}

// From -reach to reach. With four steps to a ring's width, none can step over the ring unawares.
pub fn even_steps(reach: F64, width: F64) -> List<F64> {
  steps = (4.0 * reach / width).ceil().to_int(1, 1 << 20) else panic("a ring is wider than a bin")
  step = reach / F64(steps)
  List.filled_by(2 * steps + 1, index => F64(index) * step - reach)
}

fn Model.prepare(edit self) {
  @sample = @melt.strip(@values)
  @holder = @melt.strip(@readings.map(reading => reading.background))
  @coarse = @shifts.map(shift => @mixture(shift))
}

const most_doubt = Doubt { size_error: 0.05, is_rounded: true }

// The doubts that references may be given, each with a cost in chi-square. Wide rings can hide
// their rounding behind their areas and widths, so the last one has to fit clearly better.
const fair_doubts = [
  (Doubt { is_rounded: true }, 0.0),
  (Doubt { size_error: 0.015, is_rounded: true }, 0.0),
  (most_doubt, 0.0),
  (Doubt { ..most_doubt, is_rounded: false }, 4.0),
]

// Doubts that came to more than this fraction could cancel a ring that isn't there at all.
const largest_error = 0.4

// References are never exact, and other patterns would be brought in to make up the difference. So
// they're doubted as much as makes the image likeliest, which for true ones is usually not at all.
// The doubts are placed and sized by `start`. `is_rounded` says that the spacings are known to be
// off.
pub fn Model.with_fair_doubt(self, start: Solution, is_rounded: Bool) -> Model {
  from self

  var likeliest = self, lowest = if is_rounded { F64.infinity() } else { @misfit(@best(Trial {})) }
  for (doubt, cost) in fair_doubts {
    if is_rounded and not doubt.is_rounded { continue }
    model = @doubting(start, doubt)
    solution = model.best(Trial {})
    errors = model.melt.amounts_of_errors(model.left_by(solution, []))
    if errors.any(error => doubt.size_error * error.abs() > largest_error) { continue }
    misfit = model.misfit(solution) + cost
    if misfit < lowest { (lowest, likeliest) = (misfit, model) }
  }

  likeliest
}

pub fn Model.with_most_doubt(self, solution: Solution) -> Model {
  from self

  @doubting(solution, most_doubt)
}

// A change with less chi-square than this is lost in the noise, and would only slow the fit.
const least_change = 0.1

// Lets each of the solution's rings be off in the ways that the doubt allows.
fn Model.doubting(self, solution: Solution, doubt: Doubt) -> Model {
  from self

  var model = self
  (model.doubt, model.doubted_shift) = (doubt, solution.shift)
  for index, pattern in @patterns {
    if solution.amounts[index] == 0.0 { continue }
    for ring in pattern.rings() {
      for change in doubt.changes(Ring { ..ring, area: solution.amounts[index] * ring.area }) {
        values = @drawn(change, solution.shift)
        curve = @melt.strip(values)
        if curve.dot(curve) > least_change { model.melt.allow_for(Error { ring, values }) }
      }
    }
  }

  model.prepare()
  model
}

// Lets the image have more or less of this ring, by up to about its area. It isn't shifted.
pub fn Model.add_unlisted(edit self, ring: Ring) {
  @melt.allow_for(Error { ring, is_unlisted: true, values: @drawn([ring], 0.0) })
  @prepare()
}

// The melt, with every error but those that could stand in for this ring.
pub fn Model.melt_around(self, ring: Ring, shift: F64) -> Melt {
  @melt.without(error => {
    is_over_it = error.ring.q.is_near(ring.q + shift, ring.width / 2.0)
    if error.is_unlisted { is_over_it } else { error.ring == ring }
  })
}

// What it costs to bring in a pattern, in chi-square. It's nearly what one needs to be named by
// default, so a doubt that can do without a pattern is usually preferred to the pattern.
const cost_of_a_pattern = 22.0

// The lower this is, the likelier the image.
fn Model.misfit(self, solution: Solution) -> F64 {
  var costs = @melt.cost_of_errors()

  // A pattern that gains less than it costs could be left out instead.
  mixed = @mixture(solution.shift)
  for index in 0..@patterns.size {
    rest = mixed.solve(Trial { without: [index] })
    costs += min(cost_of_a_pattern, solution.gain - rest.gain)
  }

  @sample.dot(@sample) - solution.gain + costs
}

// Past this many widths from its center, a ring is under a millionth of its height.
const ring_reach = 2.25

// A bin takes the mean across its width, which blurs a ring as a Gaussian of this width would.
pub fn Model.blur(self) -> F64 { @axis.bin_width() * (8.0 * 2.0.ln() / 12.0).sqrt() }

// Adds some amount of each ring to the values, which are at the readings.
fn Model.add(self, edit values: [F64], rings: [Ring], amount: F64, shift: F64) {
  for ring in rings {
    width = ring.width.hypot(@blur())
    height = amount * ring.area / width * (16.0.ln() / pi).sqrt()
    center = ring.q + shift
    start = @readings.partition_point(reading => reading.point.q < center - ring_reach * width)
    for index in start..@readings.size {
      distance = (@readings[index].point.q - center) / width
      if distance > ring_reach { break }
      values[index] += height * melt.bell(distance)
    }
  }
}

pub fn Model.drawn(self, rings: [Ring], shift: F64) -> List<F64> {
  var values = List.filled(@readings.size, 0.0)
  @add(edit values, rings, 1.0, shift)
  values
}

pub fn Model.less_holder(self, solution: Solution) -> List<F64> {
  var left = @values
  for index, reading in @readings { left[index] -= solution.holder * reading.background }

  left
}

// What the solution's holder and patterns leave, apart from those that are kept. It still has the
// melt.
pub fn Model.left_by(self, solution: Solution, kept: [Int]) -> List<F64> {
  var left = @less_holder(solution)
  for index, pattern in @patterns {
    if not kept.has(index) {
      @add(edit left, pattern.rings(), -solution.amounts[index], solution.shift)
    }
  }

  left
}

// What's left once the errors are taken away too, which is the melt and the noise.
pub fn Model.melt_under(self, solution: Solution) -> List<F64> {
  @melt.less_errors(@left_by(solution, []))
}

// The patterns may be the model's own, or the same with their rings in other places.
pub fn Model.curves(self, patterns: [Pattern], shift: F64) -> List<Curve> {
  patterns.map(pattern => @melt.strip(@drawn(pattern.rings(), shift)))
}

pub fn Model.mixture(self, shift: F64) -> Mixture {
  Mixture(shift, @curves(@patterns, shift), @holder, @sample)
}

// The background's own noise fits best if less of it is taken away, which would leave the holder's
// rings behind. Leaning the holder's amount up by this much undoes that, or more than undoes it.
pub fn Model.holder_lean(self) -> F64 {
  most_transmission
    * @readings.sum(reading => (reading.background_noise / reading.point.noise).powi(2))
}

pub fn Model.best(self, trial: Trial) -> Solution {
  step = 2.0 * @reach / F64(@coarse.size - 1)
  tried = @coarse.map(mixed => mixed.solve(trial))

  // The doubts could make the rings by themselves, so in a long exposure the patterns only gain
  // anything very near their shift. The even steps would miss that.
  var best = tried[0]
  if @doubted_shift is some(shift) { best = @refine(@mixture(shift).solve(trial), step, trial) }

  for index, solution in tried {
    if tried.get(index - 1) is some(before) and before.gain >= solution.gain { continue }
    if tried.get(index + 1) is some(after) and after.gain > solution.gain { continue }
    refined = @refine(solution, step, trial)
    if refined.gain > best.gain { best = refined }
  }

  best
}

// A shift is close enough to the best once a step to either side costs less chi-square than this.
const settled_loss = 0.2

// Halves the step around a shift that's no worse than those a step to either side.
fn Model.refine(self, take start: Solution, first_step: F64, trial: Trial) -> Solution {
  var best = start, step = first_step
  while step > 1e-6 * first_step {
    step /= 2.0
    shifts = [best.shift - step, best.shift + step].filter(shift => shift.abs() <= @reach)
    beside = shifts.map(shift => @mixture(shift).solve(trial))
    is_settled = beside.all(other => other.gain.is_near(best.gain, settled_loss))
    for other in beside {
      if other.gain > best.gain { best = other }
    }

    if is_settled { break }
  }

  best
}

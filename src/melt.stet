// Takes the melt, or anything as smooth, out of a curve.
//
// The melt is fitted as a row of overlapping Gaussian bumps, each `halo_width` wide. With heights
// of either sign, those can make any wider Gaussian. Given huge heights they could make a ring too,
// so each height is also weighed as if it had been measured as 0, give or take the intensity there.
import ./patterns { Ring }

// `level` is about the most intensity that the melt could have there.
pub data Point { q: F64, level: F64, noise: F64 } where level > 0.0

// At this spacing, a Gaussian between two bumps is matched to about a part in a million.
const bumps_per_width = 4.0

// How many bumps reach a point. The others are over 2.5 widths from it.
const span = 22

// Averaged across the halo's width, the points are never taken to be more exact than this fraction
// of their level. Past that, a fit would be reading small errors in the shapes, and rounding.
const least_noise = 1e-4

// The bumps from `first` on, at one point, in units of its noise.
data Row { first: Size, noise: F64, bumps: [F64; span] }

pub type Melt {
  rows: List<Row>,
  factor: List<[F64; span]>,  // The Cholesky factor, with entry (i, i - k) at [i][k].
  allowed: List<Allowed> = [],
}

// A shape that can be taken away with the melt, with a value for each point. It's one way in which
// a listed ring may be off, or else a whole ring that the references lack.
pub data Error { ring: Ring, is_unlisted: Bool = false, values: List<F64> }

// An error, and the row that it adds to the factor.
data Allowed { error: Error, curve: Curve, pivot: F64 }

// The points are in order of q.
pub fn Melt.new(points: [Point], halo_width: F64, bin_width: F64) -> Melt {
  var rows = points.map(point => {
    place = (point.q - points[0].q) / halo_width * bumps_per_width
    first = place.floor().to_int(0, 1 << 20) else panic("the halo is wider than a bin")
    var bumps = [0.0; span]
    for k in 0..span {
      bumps[k] = bell((F64(first + k - (span / 2 - 1)) - place) / bumps_per_width)
    }

    Row { first, noise: point.noise, bumps }
  })

  heights = likely_heights(points, rows)
  floor = least_noise * (halo_width / bin_width).sqrt()
  for edit row in rows {
    for k in 0..span { row.bumps[k] *= heights[row.first + k] }
    row.noise = row.noise.hypot(floor * row.bumps.sum() / bumps_per_width)
    for edit bump in row.bumps { bump /= row.noise }
  }

  Melt { factor: factorize(rows, heights.size), rows }
}

// A melt's top may be out of view, so a bump that only reaches the points with its tail can be far
// higher than their level.
fn likely_heights(points: [Point], rows: [Row]) -> List<F64> {
  count = (rows.last()?.first else 0) + span
  var levels = List.filled(count, 0.0)
  var tops = List.filled(count, bell(F64(span / 2) / bumps_per_width))
  for index, row in rows {
    for k in 0..span {
      levels[row.first + k] = max(levels[row.first + k], points[index].level * row.bumps[k])
      tops[row.first + k] = max(tops[row.first + k], row.bumps[k])
    }
  }

  List.filled_by(count, bump => levels[bump] / (tops[bump] * tops[bump]))
}

// A Gaussian of height 1, this many widths from its center.
pub fn bell(widths: F64) -> F64 { (-widths * widths * 16.0.ln()).exp() }

fn factorize(rows: [Row], bump_count: Size) -> List<[F64; span]> {
  var band = List.filled(bump_count, [0.0; span])
  for edit entries in band { entries[0] = 1.0 }
  for row in rows {
    for i in 0..span {
      for k in 0..=i { band[row.first + i][k] += row.bumps[i] * row.bumps[i - k] }
    }
  }

  for i in 0..bump_count {
    reach = min(i, span - 1)
    for k in reverse 0..reach + 1 {
      var rest = band[i][k]
      for far in k + 1..=reach { rest -= band[i][far] * band[i - k][far - k] }
      band[i][k] = if k == 0 { rest.sqrt() } else { rest / band[i - k][0] }
    }
  }

  band
}

// What's left of some values once the melt has taken all that it can.
// `weighted` begins at point `start`, and is 0 beyond its ends.
pub type Curve { start: Size, weighted: List<F64>, smooth: List<F64> }

pub fn Curve.empty() -> Curve { Curve { start: 0, weighted: [], smooth: [] } }

// There's a value for each point.
pub fn Melt.strip(self, values: [F64]) -> Curve {
  require values.size == @rows.size

  end = (values.find_last_where(value => value != 0.0) else -1) + 1
  start = values.find_where(value => value != 0.0) else end
  weighted = List.filled_by(end - start, at => values[start + at] / @rows[start + at].noise)
  var smooth = List.filled(@factor.size, 0.0)
  for at, row in @rows[start..end] {
    edit reached = smooth[row.first..][..span]
    for k in 0..span { reached[k] += weighted[at] * row.bumps[k] }
  }

  // The bumps below the curve's start stay at 0.
  for i in (@rows.get(start)?.first else 0)..@factor.size {
    entries = @factor[i]
    for k in 1..=min(i, span - 1) { smooth[i] -= entries[k] * smooth[i - k] }
    smooth[i] /= entries[0]
  }

  var curve = Curve { start, weighted, smooth }
  for row in @allowed { curve.smooth.push(curve.dot(row.curve) / row.pivot) }
  curve
}

// From now on, some amount of this error is taken away with the melt. The amount is weighed as if
// it had been measured as 0, give or take 1.
pub fn Melt.allow_for(edit self, take error: Error) {
  curve = @strip(error.values)
  @allowed.push(Allowed { error, pivot: (1.0 + curve.dot(curve)).sqrt(), curve })
}

// The same melt, but no longer allowing for some of its errors.
pub fn Melt.without(self, is_dropped: fn(Error) -> Bool) -> Melt {
  if not @allowed.any(row => is_dropped(row.error)) { return self }
  var rest = Melt { rows: @rows, factor: @factor }
  for row in @allowed {
    if not is_dropped(row.error) { rest.allow_for(row.error) }
  }

  rest
}

// The chi-square that the errors have to save, for the data to be likelier with them than without.
pub fn Melt.cost_of_errors(self) -> F64 { @allowed.sum(row => 2.0 * row.pivot.ln()) }

// The amount of each error that best matches the values.
pub fn Melt.amounts_of_errors(self, values: [F64]) -> List<F64> {
  var amounts = copy @strip(values).smooth[@factor.size..]
  for index, row in reverse @allowed {
    amounts[index] /= row.pivot
    for earlier, entry in row.curve.smooth[@factor.size..] {
      amounts[earlier] -= entry * amounts[index]
    }
  }

  amounts
}

// Takes those amounts of the errors away from the values.
pub fn Melt.less_errors(self, take values: List<F64>) -> List<F64> {
  for index, amount in @amounts_of_errors(values) {
    for at, edit value in values { value -= amount * @allowed[index].error.values[at] }
  }

  values
}

// A curve's product with itself is its chi-square.
pub fn Curve.dot(self, other: Curve) -> F64 {
  start = max(@start, other.start)
  end = min(@start + @weighted.size, other.start + other.weighted.size)
  shared = if start < end { dot(@between(start, end), other.between(start, end)) } else { 0.0 }
  shared - dot(@smooth, other.smooth)
}

fn Curve.between(self, start: Size, end: Size) -> [F64] { @weighted[start - @start..end - @start] }

pub fn dot(a: [F64], b: [F64]) -> F64 {
  require a.size == b.size

  // With several sums, each addition needn't wait for the last.
  var sums = [0.0; 8]
  whole = a.size - a.size % 8
  for start in 0..whole by 8 {
    (left, right) = (a[start..][..8], b[start..][..8])
    for k in 0..8 { sums[k] += left[k] * right[k] }
  }

  for index in whole..a.size { sums[0] += a[index] * b[index] }
  sums.sum()
}

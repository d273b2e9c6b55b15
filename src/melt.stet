// Takes the melt, or anything as smooth, out of a curve.
//
// The melt is fitted as a row of overlapping Gaussian bumps, each `halo_width` wide. With heights
// of either sign, those can make any wider Gaussian. Given huge heights they could make a ring too,
// so each height is also weighed as if it had been measured as 0, give or take the intensity there.

// `level` is about the most intensity that the melt could have there.
pub data Point { q: F64, level: F64, noise: F64 } where level > 0.0

// At this spacing, a Gaussian between two bumps is matched to about a part in a million.
const bumps_per_width = 4.0

// How many bumps reach a point. The others are over two widths from it.
const span = 18

// No point is taken to be more exact than this fraction of the melt, which keeps both the bumps'
// own error and rounding well under the noise.
const least_noise = 1e-4

// The bumps from `first` on, at one point, in units of its noise.
data Row { first: Size, noise: F64, bumps: [F64; span] }

pub type Melt {
  rows: List<Row>,
  factor: List<[F64; span]>,  // The Cholesky factor, with entry (i, i - k) at [i][k].
}

// The points are in order of q.
pub fn Melt.new(points: [Point], halo_width: F64) -> Melt {
  var rows = points.map(point => {
    place = (point.q - points[0].q) / halo_width * bumps_per_width
    first = place.floor().to_int(0, 1 << 20) else panic("the halo is wider than a bin")
    var bumps = [0.0; span]
    for k in 0..span {
      bumps[k] = bell((F64(first + k - (span / 2 - 1)) - place) / bumps_per_width)
    }

    Row { first, noise: point.noise, bumps }
  })

  var heights = List.filled((rows.last()?.first else 0) + span, 0.0)
  for index, row in rows {
    for edit height in heights[row.first..][..span] { height = max(height, points[index].level) }
  }

  for edit row in rows {
    for k in 0..span { row.bumps[k] *= heights[row.first + k] }
    row.noise = row.noise.hypot(least_noise * row.bumps.sum() / bumps_per_width)
    for edit bump in row.bumps { bump /= row.noise }
  }

  Melt { factor: factorize(rows, heights.size), rows }
}

// A Gaussian of height 1, this many widths from its center.
pub fn bell(widths: F64) -> F64 { (-widths * widths * 16.0.ln()).exp() }

fn factorize(rows: [Row], bump_count: Size) -> List<[F64; span]> {
  var band = List.filled(bump_count, [0.0; span])
  for edit entries in band { entries[0] = 1.0 }
  for row in rows {
    for i in 0..span {
      for k in 0..=i { band[row.first + i][k] += row.bumps[i] * row.bumps[i - k] }
    }
  }

  for i in 0..bump_count {
    reach = min(i, span - 1)
    for k in reverse 0..reach + 1 {
      var rest = band[i][k]
      for far in k + 1..=reach { rest -= band[i][far] * band[i - k][far - k] }
      band[i][k] = if k == 0 { rest.sqrt() } else { rest / band[i - k][0] }
    }
  }

  band
}

// What's left of some values once the melt has taken all that it can.
pub type Curve { weighted: List<F64>, smooth: List<F64> }

// There's a value for each point.
pub fn Melt.strip(self, values: [F64]) -> Curve {
  require values.size == @rows.size

  var weighted = List.filled(values.size, 0.0), smooth = List.filled(@factor.size, 0.0)
  for index, row in @rows {
    if values[index] == 0.0 { continue }
    weighted[index] = values[index] / row.noise
    edit reached = smooth[row.first..][..span]
    for k in 0..span { reached[k] += weighted[index] * row.bumps[k] }
  }

  for i, entries in @factor {
    for k in 1..=min(i, span - 1) { smooth[i] -= entries[k] * smooth[i - k] }
    smooth[i] /= entries[0]
  }

  Curve { weighted, smooth }
}

// A curve's product with itself is its chi-square.
pub fn Curve.dot(self, other: Curve) -> F64 {
  dot(@weighted, other.weighted) - dot(@smooth, other.smooth)
}

pub fn dot(a: [F64], b: [F64]) -> F64 {
  require a.size == b.size

  var sum = 0.0
  for index in 0..a.size { sum += a[index] * b[index] }
  sum
}

// The melt that best matches the values, at each point.
pub fn Melt.beneath(self, values: [F64]) -> List<F64> {
  var heights = @strip(values).smooth
  for i, entries in reverse @factor {
    heights[i] /= entries[0]
    for k in 1..=min(i, span - 1) { heights[i - k] -= entries[k] * heights[i] }
  }

  @rows.map(row => row.noise * dot(row.bumps, heights[row.first..][..span]))
}

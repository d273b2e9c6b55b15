import random
import ./butter { Gaussian, axis }

const places = List.filled_by(axis.bins, bin => axis.center(bin))

fn values_of(parts: [Gaussian], qs: [F64] = places) -> List<F64> {
  qs.map(q => butter.intensity(parts, q))
}

fn melt_for(parts: [Gaussian], noise: F64, qs: [F64] = places) -> Melt {
  Melt(
    qs.map(q => Point { q, level: butter.intensity(parts, q) + noise, noise }),
    0.25,
    axis.bin_width(),
  )
}

test "next to nothing is left of any melt, however long the exposure" (seed: u32) {
  var rng = random.new(seed)
  parts = List.filled_by(rng.between(1, 3), _ => Gaussian {
    q: 0.9 + 1.2 * rng.float(),
    area: 100.0 * rng.float(),
    width: 0.25 + 5.0 * rng.float().powi(8),
  })

  // Any stretch of the profile may be missing.
  (gap, reach) = (1.0 + rng.float(), 0.4 * rng.float().powi(3))
  qs = places.filter(q => not q.is_near(gap, reach))
  photon = 10.0.powi(rng.between(-9, 2))
  points = qs.map(q => {
    level = butter.intensity(parts, q) + photon
    Point { q, level, noise: (level * photon).sqrt() }
  })

  melt = Melt(points, 0.25, axis.bin_width())
  left = melt.strip(values_of(parts, qs))
  expect 0.0 <= left.dot(left) < 9.0
}

test "next to nothing is left of a melt whose top is out of view" {
  (parts, qs) = ([Gaussian { q: 1.21, area: 94.0, width: 0.253 }], places.filter(q => q > 1.542))
  left = melt_for(parts, 1e-10, qs).strip(values_of(parts, qs))
  expect left.dot(left) < 9.0
}

test "most of a narrow ring is left, and less of a wide one" {
  (width, least, most) = each((0.02, 0.6, 0.8), (0.06, 0.15, 0.3))
  values = values_of([Gaussian { q: 1.5, area: 1.0, width }])
  noise = 3.0  // It's well above the least that's allowed.
  left = melt_for([butter.halo], noise).strip(values)
  expect least < left.dot(left) * noise * noise / dot(values, values) < most
}

test "what's left of a melt is its noise" (seed: u32) {
  var rng = random.new(seed)
  noise = 3.0
  values = values_of([butter.halo]).map(value => value + noise * rng.normal())
  left = melt_for([butter.halo], noise).strip(values)
  expect (left.dot(left) / F64(values.size)).is_near(1.0, 0.4)
}

test "there may be no points" {
  melt = Melt([], 0.25, 0.002)
  expect melt.strip([]).dot(melt.strip([])) == 0.0
}

test "an error that's allowed for costs only the square of its amount" {
  ring = values_of([Gaussian { q: 1.5, area: 10.0 }])
  var melt = melt_for([butter.halo], 1.0)
  melt.allow_for(Error { ring: Ring { q: 1.5, area: 10.0, width: 0.02 }, values: ring })
  expect melt.amounts_of_errors(ring) is [amount] and amount.is_near(1.0, 0.01)
  left = melt.strip(ring.map(value => 2.0 * value))
  expect left.dot(left).is_near(4.0, 0.01)
}

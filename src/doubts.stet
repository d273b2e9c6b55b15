// The ways in which a reference ring may be off, as changes that a fit can make to it.
import math { tau }
import ./patterns { Ring }

// `size_error` is the standard error of each area and width, as a fraction of it.
pub data Doubt { size_error: F64 = 0.0, is_rounded: Bool = false }

// Each change is a sum of rings, some of them negative, and is as large as one standard error.
pub fn Doubt.changes(self, ring: Ring) -> List<List<Ring>> {
  var changes = List<List<Ring>>()
  step = rounding * min(1.0, largest_step * ring.width / rounding_in_q(ring))
  if @is_rounded { changes += moves.map(move => moved([ring], move, step)) }
  if @size_error == 0.0 { return changes }

  part = Ring { ..ring, area: @size_error * ring.area }
  changes += [[part], reshaping(part, 0.9), reshaping(part, 1.1)]
  if not @is_rounded { return changes }

  // If the ring has moved, so has the change in its width. Both can be two standard errors off at
  // once, so their product needs four times the room.
  narrowing = reshaping(Ring { ..part, area: 4.0 * part.area }, 1.1)
  changes + moves.map(move => moved(narrowing, move, step))
}

// This is the change that a tenth makes, so it takes ten times the area.
fn reshaping(ring: Ring, ratio: F64) -> List<Ring> {
  area = 10.0 * ring.area
  [Ring { ..ring, area, width: ring.width / ratio }, Ring { ..ring, area: -area }]
}

// A spacing that's given to two decimals is up to this far off, in ångströms.
pub const rounding = 0.005

pub fn rounding_in_q(ring: Ring) -> F64 { rounding * ring.q * ring.q / tau }

// The moves below only match a ring's shape if their steps are under this fraction of its width.
const largest_step = 0.2

// Whether rounding could take the ring further than the moves can follow.
pub fn is_sharp(ring: Ring) -> Bool { rounding_in_q(ring) > largest_step * ring.width }

// How much of a ring to add at each of five spacings, which are a step apart around its own. That's
// `rounding`, unless the ring is sharp.
// Each row adds up to 0, so no move changes a ring's area.
//
// The first row is the ring's slope, and gives its spacing a standard error of half a step. A slope
// only matches a small move, and a long exposure would show the rest, so the other rows are the
// next terms of Taylor's series. They leave room for a move of two steps, since the common shift
// may follow rings that were rounded the other way.
const moves = [
  [0.0, -0.25, 0.0, 0.25, 0.0],
  [0.0, 0.5, -1.0, 0.5, 0.0],
  [-0.25, 0.5, 0.0, -0.5, 0.25],
  [0.25, -1.0, 1.5, -1.0, 0.25],
]

fn moved(rings: [Ring], move: [F64; 5], step: F64) -> List<Ring> {
  var parts = List<Ring>()
  for ring in rings {
    for place, weight in move {
      if weight == 0.0 { continue }
      spacing = tau / ring.q + F64(place - 2) * step
      parts.push(Ring { ..ring, q: tau / spacing, area: weight * ring.area })
    }
  }

  parts
}

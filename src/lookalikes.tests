// Searches plainly for the errors that make some rings most like others. It calls none of the
// program.
import ./butter { Gaussian }
import ./cocoa
import ./inexact { Deviation }

// Each ring's spacing ends up to 0.005 Å off, and its area and width up to a tenth, all times
// `reach`.
pub fn most_like(target: [Gaussian], references: [Gaussian], reach: F64 = 1.0) -> List<Gaussian> {
  var rings = copy references, errors = List.filled(references.size, [0.0; 3])
  var left = List.filled_by(cocoa.axis.bins, bin => {
    butter.intensity(target, cocoa.axis.center(bin))
      - butter.intensity(rings, cocoa.axis.center(bin))
  })

  for step in [0.5, 0.5, 0.5, 0.25, 0.25, 0.25, 0.125, 0.125] {
    for index, reference in references {
      for (kind, way) in [(0, -1.0), (0, 1.0), (1, -1.0), (1, 1.0), (2, -1.0), (2, 1.0)] {
        var tried = errors[index]
        tried[kind] = (tried[kind] + way * step * reach).clamp(-reach, reach)
        ring = deviation_at(tried).applied_to(reference)
        after = exchanged(left, rings[index], ring)
        if after.sum(value => value * value) < left.sum(value => value * value) {
          (rings[index], errors[index], left) = (ring, tried, after)
        }
      }
    }
  }

  rings
}

// Each error is a fraction of the most that it may be.
fn deviation_at(errors: [F64; 3]) -> Deviation {
  [spacing, area, width] = errors
  Deviation { spacing: 0.005 * spacing, area: 1.0 + 0.1 * area, width: 1.0 + 0.1 * width }
}

// What's left of the target, with one ring in place of another.
fn exchanged(take left: List<F64>, before: Gaussian, after: Gaussian) -> List<F64> {
  for bin, edit value in left {
    q = cocoa.axis.center(bin)
    if q.is_near(before.q, 3.0 * before.width) {
      value += butter.intensity([before], q) - butter.intensity([after], q)
    }
  }

  left
}

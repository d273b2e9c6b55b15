// Keeps one or two stray pixels, which can each have a bin, from setting a level along a profile.

// A ring is at least this many bins wide.
const run = 3

// Cuts each value down to the most that some three in a row, with it among them, all reach.
pub fn sustained(values: [F64]) -> List<F64> {
  claim result.size == values.size

  size = min(run, values.size)
  var levels = List.filled(values.size, -F64.infinity())
  for start in 0..=values.size - size {
    lowest = values[start..][..size].min() else continue
    for edit level in levels[start..][..size] { level = max(level, lowest) }
  }

  levels
}

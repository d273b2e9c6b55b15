// Keeps one or two stray pixels, which can each have a bin, from setting a level along a profile.

// A level only counts if this many bins in a row all reach it. A ring is at least that wide.
pub const run = 3

// Cuts each value down to the most that a whole run reaches, with it among them.
pub fn sustained(values: [F64]) -> List<F64> {
  claim result.size == values.size

  size = min(run, values.size)
  var levels = List.filled(values.size, -F64.infinity())
  for start in 0..=values.size - size {
    lowest = values[start..][..size].min() else continue
    for edit level in levels[start..][..size] { level = max(level, lowest) }
  }

  levels
}

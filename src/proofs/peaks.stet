part of peaks

// This is what the binary search in `tried_bins` relies on.
proof fn offsets_rise(axis: Axis, width: Size, q: F64, low: Int, high: Int) {
  require 1 <= width <= axis.bins, 0 <= low <= high < axis.bins, not q.is_nan()

  claim window_center(axis, width, low) - q <= window_center(axis, width, high) - q

  (first, second) = (window_start(width, low), window_start(width, high))
  axis.centers_rise(first, second)
  axis.centers_rise(first + width - 1, second + width - 1)
  midpoints_rise(
    axis.center(first),
    axis.center(first + width - 1),
    axis.center(second),
    axis.center(second + width - 1),
    q,
  )
}

proof fn midpoints_rise(a: F64, b: F64, c: F64, d: F64, q: F64) {
  require -1e15 <= a <= c <= 1e15, -1e15 <= b <= d <= 1e15, not q.is_nan()

  claim (a + b) / 2.0 - q <= (c + d) / 2.0 - q

  prove a + b <= c + b <= c + d
  prove -2e15 <= (a + b) / 2.0 <= (c + d) / 2.0 <= 2e15
}

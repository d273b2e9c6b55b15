test "no move changes a ring's area, and each is somewhere, whatever its spacing" {
  ring = Ring { q: tau / each(1e-320, 0.005, 0.01, 4.58, 1e300), area: 30.0, width: 0.02 }
  for change in Doubt { is_rounded: true }.changes(ring) {
    expect change.sum(part => part.area) == 0.0 and not change.any(part => part.q.is_nan())
  }
}

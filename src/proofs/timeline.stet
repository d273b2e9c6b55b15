part of timeline

proof fn bridged_is_present(series: [Findings], at: Int, form: Int, bridge: Int) {
  claim if is_bridged(series, at, form, bridge) { is_present(series, at, form, bridge) }

  if at >= 0 { bridged_is_present(series, at - 1, form, bridge) }
}

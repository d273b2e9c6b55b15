part of timeline

proof fn bridged_is_present(series: [Findings], at: Int, form: Int, bridge: Int) {
  claim if is_bridged(series, at, form, bridge) { is_present(series, at, form, bridge) }

  if at >= 0 { bridged_is_present(series, at - 1, form, bridge) }
}

proof fn turns_follow_presence(
  entries: [Entry],
  frames: [Frame],
  series: [Findings],
  count: Int,
  bridge: Int,
) {
  require 0 <= count <= entries.size, entries.size == frames.size
  require every at, entry in entries { is_entry(entry, frames[at], series, at, bridge) }

  claim every form: Int {
    last_appeared(entries, count, form) == is_present(series, count - 1, form, bridge)
  }

  if count > 0 {
    turns_follow_presence(entries, frames, series, count - 1, bridge)
  }
}

proof fn bridge_only_prolongs(series: [Findings], at: Int, bridge: Int) {
  claim every form: Int {
    is_present(series, at, form, bridge)
      == (is_present(series, at, form, 0) or is_bridged(series, at, form, bridge))
  }

  if at >= 0 { bridge_only_prolongs(series, at - 1, bridge) }
}

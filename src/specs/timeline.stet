// When a form appears and disappears, going by the whole series.
part of timeline

spec fn is_entry(entry: Entry, frame: Frame, series: [Findings], at: Int, bridge: Int) -> Bool {
  0 <= at < series.size
    and identical(entry.frame, frame)
    and identical(entry.findings, series[at])
    and entry.events.size == series[at].verdicts.size
    and every form, found in entry.events { found == change_in(series, at, form, bridge) }
}

spec fn change_in(series: [Findings], at: Int, form: Int, bridge: Int) -> Event? {
  was_present = is_present(series, at - 1, form, bridge)
  if is_named(series, at, form) and not was_present { return :appeared }
  if is_missed(series, at, form, bridge) and was_present { return :disappeared }
  if verdict_in(series, at, form) is some(:hidden) { return :hidden }
  if verdict_in(series, at, form) is some(:unmeasured) { :unmeasured } else { none }
}

spec fn standing_after(series: [Findings], at: Int, form: Int, bridge: Int) -> Standing {
  if is_bridged(series, at, form, bridge) { return :bridged }
  if is_present(series, at, form, bridge) { :present } else { :gone }
}

// Whether the form was named in the last image, up to this one, in which it was named or missed.
spec fn is_present(series: [Findings], at: Int, form: Int, bridge: Int) -> Bool {
  if at < 0 or is_missed(series, at, form, bridge) { return false }
  is_named(series, at, form) or is_present(series, at - 1, form, bridge)
}

// Whether the form is absent from this image, and isn't in a gap that's bridged.
spec fn is_missed(series: [Findings], at: Int, form: Int, bridge: Int) -> Bool {
  verdict_in(series, at, form) is some(:absent) and not is_bridged(series, at, form, bridge)
}

// Whether the form is named by this image and again after it, with at most `bridge` images between.
spec fn is_bridged(series: [Findings], at: Int, form: Int, bridge: Int) -> Bool {
  any before in 0..=at {
    any after in at + 1..series.size {
      is_named(series, before, form)
        and is_named(series, after, form)
        and after - before - 1 <= bridge
    }
  }
}

spec fn is_named(series: [Findings], at: Int, form: Int) -> Bool {
  verdict_in(series, at, form) is some(:named(_))
}

spec fn verdict_in(series: [Findings], at: Int, form: Int) -> Verdict? {
  (try series.get(at)).verdicts.get(form)
}

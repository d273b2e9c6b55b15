// When a form appears and disappears, going by the whole series.
part of timeline

spec fn is_entry(entry: Entry, frame: Frame, series: [Findings], at: Int, bridge: Int) -> Bool {
  0 <= at < series.size
    and identical(entry.frame, frame)
    and identical(entry.findings, series[at])
    and entry.events.size == series[at].verdicts.size
    and every form, found in entry.events { found == change_in(series, at, form, bridge) }
}

spec fn change_in(series: [Findings], at: Int, form: Int, bridge: Int) -> Event? {
  was_present = is_present(series, at - 1, form, bridge)
  if is_named(series, at, form) and not was_present { return :appeared }
  if is_missed(series, at, form, bridge) and was_present { return :disappeared }
  if verdict_in(series, at, form) is some(:hidden) { return :hidden }
  if verdict_in(series, at, form) is some(:unmeasured) { :unmeasured } else { none }
}

spec fn standing_after(series: [Findings], at: Int, form: Int, bridge: Int) -> Standing {
  if is_bridged(series, at, form, bridge) { return :bridged }
  if is_present(series, at, form, bridge) { :present } else { :gone }
}

// Whether the form was named in the last image, up to this one, in which it was named or missed.
spec fn is_present(series: [Findings], at: Int, form: Int, bridge: Int) -> Bool {
  claim if result {
    any earlier in 0..=at { is_named(series, earlier, form) }
  }

  if at < 0 or is_missed(series, at, form, bridge) { return false }
  is_named(series, at, form) or is_present(series, at - 1, form, bridge)
}

// Whether the form is absent from this image, and isn't in a gap that's bridged.
spec fn is_missed(series: [Findings], at: Int, form: Int, bridge: Int) -> Bool {
  verdict_in(series, at, form) is some(:absent) and not is_bridged(series, at, form, bridge)
}

// Whether the form is named by this image and again after it, with at most `bridge` images between.
spec fn is_bridged(series: [Findings], at: Int, form: Int, bridge: Int) -> Bool {
  any before in 0..=at {
    any after in at + 1..series.size {
      is_named(series, before, form)
        and is_named(series, after, form)
        and after - before - 1 <= bridge
    }
  }
}

spec fn is_named(series: [Findings], at: Int, form: Int) -> Bool {
  verdict_in(series, at, form) is some(:named(_))
}

spec fn verdict_in(series: [Findings], at: Int, form: Int) -> Verdict? {
  (try series.get(at)).verdicts.get(form)
}

// Whether the last of the form's changes in the first `count` entries is that it appeared.
spec fn last_appeared(entries: [Entry], count: Int, form: Int) -> Bool {
  entry = entries.get(count - 1) else return false
  match entry.events.get(form) {
    some(some(:appeared)) => true
    some(some(:disappeared)) => false
    else => last_appeared(entries, count - 1, form)
  }
}

spec fn changes_by_turns(entries: [Entry]) -> Bool {
  every at, entry in entries {
    every form, change in entry.events {
      (change != :appeared or not last_appeared(entries, at, form))
        and (change != :disappeared or last_appeared(entries, at, form))
    }
  }
}

// A form only appears in an image that names it, and does in the first.
spec fn appears_at_onset(entries: [Entry], series: [Findings]) -> Bool {
  every at, entry in entries {
    every form, change in entry.events {
      if change == :appeared {
        is_named(series, at, form)
      } else {
        not is_named(series, at, form) or any earlier in 0..at { is_named(series, earlier, form) }
      }
    }
  }
}

// Whether all that these report is the same, apart from what appeared and disappeared.
spec fn differ_only_in_changes(a: Entry, b: Entry) -> Bool {
  identical(a.frame, b.frame)
    and identical(a.findings, b.findings)
    and a.events.size == b.events.size
    and every form, change in a.events {
      change == b.events[form]
        or (change is none and b.events[form] is some(:appeared | :disappeared))
    }
}

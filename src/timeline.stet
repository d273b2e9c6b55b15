// Follows which forms appear and disappear over a series.
import ./forms { Findings, Verdict }
import ./tables { Frame }

pub type Event = appeared | disappeared | hidden | unmeasured

// `events` has a place for each form in the references.
pub data Entry { frame: Frame, findings: Findings, events: List<Event?> }

// What the timeline holds of a form, between one image and the next.
type Standing =
  | gone
  | present
  | bridged  // It's present, and will be named again soon enough not to disappear before that.

// A form doesn't disappear if it's named again after a gap of `bridge` images or fewer.
pub fn follow(frames: [Frame], findings: [Findings], bridge: Int = 0) -> List<Entry> {
  require findings.size == frames.size

  claim result.size == frames.size
  claim every index, entry in result { is_entry(entry, frames[index], findings, index, bridge) }

  // No form appears or disappears in an image in which it's hidden or unmeasured.
  claim every entry in result {
    every form, verdict in entry.findings.verdicts {
      if verdict is :hidden | :unmeasured {
        entry.events.get(form) is some(some(:hidden | :unmeasured))
      }
    }
  }

  var entries = List<Entry>(), standings = Map<Int, Standing>()
  for index, frame in frames {
    var events = List<Event?>()
    for form, verdict in findings[index].verdicts {
      change = event(standings.get(form) else :gone, verdict)
      if change == :disappeared { standings[form] = :gone }
      if verdict is :named(_) {
        standings[form] = standing_before(findings[index + 1..], form, bridge)
      }

      events.push(change)
    }

    entries.push(Entry { frame, findings: findings[index], events })
  }

  entries
}

// The standing of a form that has just been named. `later` has the rest of the series.
fn standing_before(later: [Findings], form: Int, bridge: Int) -> Standing {
  gap = later.find_where(findings => findings.verdicts.get(form) is some(:named(_)))
  if gap is some(images) and images <= bridge { :bridged } else { :present }
}

// An image in which a form is hidden or unmeasured says nothing about whether it's still there.
table event(standing: Standing, verdict: Verdict) -> Event? {
  :gone                | :named(_)   => :appeared
  :present or :bridged | :named(_)   => none
  :present             | :absent     => :disappeared
  :gone or :bridged    | :absent     => none
  _                    | :hidden     => :hidden
  _                    | :unmeasured => :unmeasured
}

spec fn is_entry(entry: Entry, frame: Frame, series: [Findings], at: Int, bridge: Int) -> Bool {
  0 <= at < series.size
    and identical(entry.frame, frame)
    and identical(entry.findings, series[at])
    and entry.events.size == series[at].verdicts.size
    and every form, found in entry.events { found == change_in(series, at, form, bridge) }
}

spec fn change_in(series: [Findings], at: Int, form: Int, bridge: Int) -> Event? {
  was_present = is_present(series, at - 1, form, bridge)
  if is_named(series, at, form) and not was_present { return :appeared }
  if is_missed(series, at, form, bridge) and was_present { return :disappeared }
  if verdict_in(series, at, form) is some(:hidden) { return :hidden }
  if verdict_in(series, at, form) is some(:unmeasured) { :unmeasured } else { none }
}

// Whether the form was named in the last image, up to this one, in which it was named or missed.
spec fn is_present(series: [Findings], at: Int, form: Int, bridge: Int) -> Bool {
  if at < 0 or is_missed(series, at, form, bridge) { return false }
  is_named(series, at, form) or is_present(series, at - 1, form, bridge)
}

// Whether the form is absent from this image, and isn't in a gap that's bridged.
spec fn is_missed(series: [Findings], at: Int, form: Int, bridge: Int) -> Bool {
  verdict_in(series, at, form) is some(:absent) and not is_bridged(series, at, form, bridge)
}

// Whether the form is named before this image and after it, with at most `bridge` images between.
spec fn is_bridged(series: [Findings], at: Int, form: Int, bridge: Int) -> Bool {
  any before in 0..at {
    any after in at + 1..series.size {
      is_named(series, before, form)
        and is_named(series, after, form)
        and after - before - 1 <= bridge
    }
  }
}

spec fn is_named(series: [Findings], at: Int, form: Int) -> Bool {
  verdict_in(series, at, form) is some(:named(_))
}

spec fn verdict_in(series: [Findings], at: Int, form: Int) -> Verdict? {
  (try series.get(at)).verdicts.get(form)
}

// Follows which forms appear and disappear over a series.
part specs/timeline, proofs/timeline

import ./forms { Findings, Verdict }
import ./tables { Frame }

pub type Event = appeared | disappeared | hidden | unmeasured

// `events` has a place for each form in the references.
pub data Entry { frame: Frame, findings: Findings, events: List<Event?> }

// What the timeline holds of a form, between one image and the next.
type Standing =
  | gone
  | present
  | bridged  // It's present, and will be named again soon enough not to disappear before that.

// A form doesn't disappear if it's named again after a gap of `bridge` images or fewer.
pub fn follow(frames: [Frame], findings: [Findings], bridge: Int = 0) -> List<Entry> {
  require findings.size == frames.size

  claim result.size == frames.size
  claim every index, entry in result { is_entry(entry, frames[index], findings, index, bridge) }

  // No form appears or disappears in an image in which it's hidden or unmeasured.
  claim every entry in result {
    every form, verdict in entry.findings.verdicts {
      if verdict is :hidden | :unmeasured {
        entry.events.get(form) is some(some(:hidden | :unmeasured))
      }
    }
  }

  claim changes_by_turns(result) by {
    prove every at in 0..result.size {
      every form: Int {
        last_appeared(result, at, form) == is_present(findings, at - 1, form, bridge)
      }
    } by {
      turns_follow_presence(result, frames, findings, at, bridge)
    }
  }

  claim appears_at_onset(result, findings)

  var entries = List<Entry>(), standings = Map<Int, Standing>()
  for index, frame in frames {
    invariant entries.size == index
      and every done, entry in entries { is_entry(entry, frames[done], findings, done, bridge) }

    invariant every form: Int {
      (standings.get(form) else :gone) == standing_after(findings, index - 1, form, bridge)
    }

    var events = List<Event?>()
    for form, verdict in findings[index].verdicts {
      invariant events.size == form
        and every done, found in events { found == change_in(findings, index, done, bridge) }

      invariant every other: Int {
        (standings.get(other) else :gone) == standing_after(
          findings,
          if 0 <= other < form { index } else { index - 1 },
          other,
          bridge,
        )
      }

      proof bridged_is_present(findings, index - 1, form, bridge)
      change = event(standings.get(form) else :gone, verdict)
      if change == :disappeared { standings[form] = :gone }
      if verdict is :named(_) {
        standings[form] = standing_before(findings[index + 1..], form, bridge)
      }

      events.push(change)
    }

    entries.push(Entry { frame, findings: findings[index], events })
  }

  entries
}

// A bridge can take "appeared" and "disappeared" out of a timeline, and changes nothing else.
pub proof fn bridge_changes_nothing_else(frames: [Frame], findings: [Findings], bridge: Int) {
  require findings.size == frames.size

  claim every at in 0..frames.size {
    differ_only_in_changes(follow(frames, findings, bridge)[at], follow(frames, findings)[at])
  }

  prove every at in 0..frames.size {
    every form: Int {
      change_in(findings, at, form, bridge) == change_in(findings, at, form, 0)
        or (change_in(findings, at, form, bridge) is none
          and change_in(findings, at, form, 0) is some(:appeared | :disappeared))
    }
  } by {
    bridge_only_prolongs(findings, at - 1, bridge)
  }
}

// The standing of a form that has just been named. `later` has the rest of the series.
fn standing_before(later: [Findings], form: Int, bridge: Int) -> Standing {
  gap = later.find_where(findings => findings.verdicts.get(form) is some(:named(_)))
  if gap is some(images) and images <= bridge { :bridged } else { :present }
}

// An image in which a form is hidden or unmeasured says nothing about whether it's still there.
table event(standing: Standing, verdict: Verdict) -> Event? {
  :gone                | :named(_)   => :appeared
  :present or :bridged | :named(_)   => none
  :present             | :absent     => :disappeared
  :gone or :bridged    | :absent     => none
  _                    | :hidden     => :hidden
  _                    | :unmeasured => :unmeasured
}

// Follows which forms appear and disappear over a series.
import ./forms { Findings, Verdict }
import ./tables { Frame }

pub type Event = appeared | disappeared | hidden | unmeasured

// `events` has a place for each form in the references.
pub data Entry { frame: Frame, findings: Findings, events: List<Event?> }

pub fn follow(frames: [Frame], findings: [Findings]) -> List<Entry> {
  require findings.size == frames.size

  claim result.size == frames.size
  claim every index, entry in result {
    is_entry(entry, frames[index], findings[..index], findings[index])
  }

  // No form appears or disappears in an image in which it's hidden or unmeasured.
  claim every entry in result {
    every form, verdict in entry.findings.verdicts {
      if verdict is :hidden | :unmeasured {
        entry.events.get(form) is some(some(:hidden | :unmeasured))
      }
    }
  }

  var entries = List<Entry>(), present = Set<Int>()
  for index, frame in frames {
    invariant entries.size == index and every done, entry in entries {
      is_entry(entry, frames[done], findings[..done], findings[done])
    }

    var events = List<Event?>()
    for form, verdict in findings[index].verdicts {
      invariant events.size == form and every done, found in events {
        found == change_in(findings[..index], done, findings[index].verdicts[done])
      }

      invariant every other: Int {
        present.has(other)
          == is_present(findings[..if other < form { index + 1 } else { index }], other)
      }

      change = event(present.has(form), verdict)
      if change == :appeared { present.add(form) }
      if change == :disappeared { present.swap_remove(form) }
      events.push(change)
    }

    entries.push(Entry { frame, findings: findings[index], events })
  }

  entries
}

spec fn is_entry(entry: Entry, frame: Frame, earlier: [Findings], findings: Findings) -> Bool {
  identical(entry.frame, frame)
    and identical(entry.findings, findings)
    and entry.events.size == findings.verdicts.size
    and every form, verdict in findings.verdicts {
      entry.events[form] == change_in(earlier, form, verdict)
    }
}

spec fn change_in(earlier: [Findings], form: Int, verdict: Verdict) -> Event? {
  if verdict is :named(_) and not is_present(earlier, form) { return :appeared }
  if verdict is :absent and is_present(earlier, form) { return :disappeared }
  if verdict is :hidden { return :hidden }
  if verdict is :unmeasured { :unmeasured } else { none }
}

// Whether the form was named in the last of these images in which it was named or absent.
spec fn is_present(findings: [Findings], form: Int) -> Bool {
  last = findings.last() else return false
  match last.verdicts.get(form) {
    some(:named(_)) => true
    some(:absent) => false
    some(:hidden | :unmeasured) | none => is_present(findings[..findings.size - 1], form)
  }
}

// An image in which a form is hidden or unmeasured says nothing about whether it's still there.
table event(was_present: Bool, verdict: Verdict) -> Event? {
  false | :named(_)   => :appeared
  true  | :named(_)   => none
  true  | :absent     => :disappeared
  false | :absent     => none
  _     | :hidden     => :hidden
  _     | :unmeasured => :unmeasured
}

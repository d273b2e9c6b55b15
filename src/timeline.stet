// Follows which forms appear and disappear over a series.
import ./forms { Findings, Verdict }
import ./tables { Frame }

pub type Event = appeared | disappeared | unmeasured

// `events` has a place for each form in the references.
pub data Entry { frame: Frame, findings: Findings, events: List<Event?> }

pub fn follow(frames: [Frame], findings: [Findings]) -> List<Entry> {
  require findings.size == frames.size

  var entries = List<Entry>(), present = Set<Int>()
  for index, frame in frames {
    var events = List<Event?>()
    for form, verdict in findings[index].verdicts {
      change = event(present.has(form), verdict)
      if change == :appeared { present.add(form) }
      if change == :disappeared { present.swap_remove(form) }
      events.push(change)
    }

    entries.push(Entry { frame, findings: findings[index], events })
  }

  entries
}

// An image in which a form can't be measured says nothing about whether it's still there.
table event(was_present: Bool, verdict: Verdict) -> Event? {
  false | :named(_)   => :appeared
  true  | :named(_)   => none
  true  | :absent     => :disappeared
  false | :absent     => none
  _     | :unmeasured => :unmeasured
}

// Decides which crystal forms a fit's evidence names, and which are reported together.
import ./evidence { Evidence, Measure, Sight, Trace }
import ./forms { Findings, Group, Verdict }
import ./peaks { Search }

pub fn decide(found: Evidence, search: Search) -> Findings {
  traces = found.traces[..]
  showings = traces.map(trace => showing(trace, search))
  verdicts = List.filled_by(traces.size, index => judge(index, traces, showings))
  Findings { groups: group_forms(traces, verdicts), verdicts }
}

// What an image shows of one ring, or of all that a pattern requires.
type Showing = seen | missing | unmeasured

fn stands_out(sight: Sight, search: Search) -> Bool {
  Measure { area, noise } = sight.measure
  sight.is_in_view and area > search.signal_to_noise * noise and area > sight.allowance
}

// A main ring isn't seen if the other patterns could take its form's place.
fn ring_showings(trace: Trace, search: Search) -> List<Showing> {
  main = showing_of(trace.main, trace.need is not none and stands_out(trace.main, search))
  [main] + trace.required.map(sight => showing_of(sight, stands_out(sight, search)))
}

fn showing_of(sight: Sight, is_seen: Bool) -> Showing {
  if is_seen { :seen } else if sight.would_show { :missing } else { :unmeasured }
}

fn showing(trace: Trace, search: Search) -> Showing {
  rings = ring_showings(trace, search)
  if rings.has(:missing) { :missing } else if rings.has(:unmeasured) { :unmeasured } else { :seen }
}

fn are_together(a: Trace, b: Trace) -> Bool {
  a.need is some(first) and b.need is some(second) and first.cluster == second.cluster
}

// Forms that can't be told apart are named together or not at all, since any could own the rings.
fn judge(index: Size, traces: [Trace], showings: [Showing]) -> Verdict {
  if showings[index] is :missing { return :absent }
  if showings[index] is :unmeasured { return :unmeasured }
  need = traces[index].need else return :absent
  var verdict = Verdict.named(need.peak)
  for other, trace in traces {
    if not are_together(trace, traces[index]) { continue }
    if showings[other] is :unmeasured { return :unmeasured }
    if showings[other] is :missing { verdict = :absent }
  }

  verdict
}

// The groups are in the order of their first forms, and each has its cluster's one strength.
fn group_forms(traces: [Trace], verdicts: [Verdict]) -> List<Group> {
  var groups = List<Group>()
  for index, verdict in verdicts {
    :named(peak) = verdict else continue
    if groups.find_where(group => are_together(traces[group.forms[0]], traces[index])) is some(at) {
      groups[at].forms.push(index)
    } else {
      groups.push(Group { forms: [index], rings: [peak] })
    }
  }

  groups
}

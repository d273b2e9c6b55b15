// Decides which crystal forms a fit's evidence names, and which are reported together.
import ./evidence { Evidence, Measure, Sight, Trace }
import ./forms { Findings, Group, Verdict }
import ./patterns { Pattern, Ring }
import ./peaks { Search }

pub fn decide(found: Evidence, patterns: [Pattern], search: Search) -> Findings {
  require found.traces.size == patterns.size

  traces = found.traces[..]
  showings = traces.map(trace => showing(trace, search))

  // Until the last step, an ignored pattern is named like any other, so that it covers rings.
  alone = List.filled_by(traces.size, index => judge(index, traces, showings))
  verdicts = List.filled_by(traces.size, index => {
    trace = traces[index]
    if patterns[index].is_ignored { return Verdict.absent }
    if showings[index] is :unmeasured { return :unmeasured }
    if main_showing(trace, search) is :seen and is_like_an_ignored_one(trace, traces, patterns) {
      return :hidden
    }

    if showings[index] is :missing and could_be_hidden(trace, patterns, alone, search) {
      return :hidden
    }

    alone[index]
  })

  Findings { groups: group_forms(traces, verdicts), verdicts, is_unexplained: found.is_unexplained }
}

// What an image shows of one ring, or of all that a pattern requires.
type Showing = seen | missing | unmeasured

fn stands_out(sight: Sight, search: Search) -> Bool {
  Measure { area, noise } = sight.measure
  sight.is_in_view and area > search.signal_to_noise * noise and area > sight.allowance
}

// A main ring isn't seen if the other patterns could take its form's place.
fn main_showing(trace: Trace, search: Search) -> Showing {
  showing_of(trace.main, trace.need is not none and stands_out(trace.main, search))
}

fn ring_showing(sight: Sight, search: Search) -> Showing {
  showing_of(sight, stands_out(sight, search))
}

fn showing_of(sight: Sight, is_seen: Bool) -> Showing {
  if is_seen { :seen } else if sight.would_show { :missing } else { :unmeasured }
}

fn showing(trace: Trace, search: Search) -> Showing {
  (main, others) = (main_showing(trace, search), trace.required[..])
  if main is :missing or others.any(sight => ring_showing(sight, search) is :missing) {
    return :missing
  }

  if main is :seen and others.all(sight => ring_showing(sight, search) is :seen) { return :seen }
  :unmeasured
}

fn are_together(a: Trace, b: Trace) -> Bool {
  a.need is some(first) and b.need is some(second) and first.cluster == second.cluster
}

// Forms that can't be told apart are named together or not at all, since any could own the rings.
fn judge(index: Size, traces: [Trace], showings: [Showing]) -> Verdict {
  if showings[index] is :missing { return :absent }
  if showings[index] is :unmeasured { return :unmeasured }
  need = traces[index].need else return :absent
  var verdict = Verdict.named(need.peak)
  for other, trace in traces {
    if not are_together(trace, traces[index]) { continue }
    if showings[other] is :unmeasured { return :unmeasured }
    if showings[other] is :missing { verdict = :absent }
  }

  verdict
}

fn is_like_an_ignored_one(trace: Trace, traces: [Trace], patterns: [Pattern]) -> Bool {
  for index, other in traces {
    if patterns[index].is_ignored and are_together(other, trace) { return true }
  }

  false
}

// The verdicts say which of the patterns are present.
fn could_be_hidden(trace: Trace, patterns: [Pattern], verdicts: [Verdict], search: Search) -> Bool {
  main = main_showing(trace, search)
  (main is not :missing or is_covered(trace.main.ring, patterns, verdicts))
    and trace.required.all(
      sight => ring_showing(sight, search) is not :missing
        or is_covered(sight.ring, patterns, verdicts)
    )
    and ((main is :seen and is_clear(trace.main.ring, patterns, verdicts, search))
      or trace.required.any(
        sight => ring_showing(sight, search) is :seen
          and is_clear(sight.ring, patterns, verdicts, search)
      ))
}

fn is_covered(ring: Ring, patterns: [Pattern], verdicts: [Verdict]) -> Bool {
  for index, pattern in patterns {
    if verdicts[index] is :named(_) and pattern.comes_within(2.0, ring) { return true }
  }

  false
}

fn is_clear(ring: Ring, patterns: [Pattern], verdicts: [Verdict], search: Search) -> Bool {
  for index, pattern in patterns {
    is_near = pattern.rings().any(own => own.q.is_near(ring.q, 2.0 * search.tolerance()))
    if verdicts[index] is :named(_) and is_near { return false }
  }

  true
}

// The groups are in the order of their first forms, and each has its cluster's one strength.
fn group_forms(traces: [Trace], verdicts: [Verdict]) -> List<Group> {
  var groups = List<Group>()
  for index, verdict in verdicts {
    :named(peak) = verdict else continue
    if groups.find_where(group => are_together(traces[group.forms[0]], traces[index])) is some(at) {
      groups[at].forms.push(index)
    } else {
      groups.push(Group { forms: [index], rings: [peak] })
    }
  }

  groups
}

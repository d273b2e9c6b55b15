// Decides which crystal forms a fit's evidence names, and which are reported together.
part specs/naming

import ./evidence { Evidence, Sight, Trace }
import ./forms { Findings, Group, Verdict }
import ./patterns { Pattern, Ring }
import ./peaks { Search }

pub fn decide(found: Evidence, patterns: [Pattern], search: Search) -> Findings {
  require found.traces.size == patterns.size

  claim result.verdicts.size == patterns.size and result.is_unexplained == found.is_unexplained
  claim every index, trace in found.traces {
    (result.verdicts[index] is :named(_))
      == (is_present(trace, found.traces, search)
        and not passes_for_ignored(trace, found.traces, patterns))
  }

  claim is_grouped(result.groups, found.traces, result.verdicts)

  // No form is named on a ring that's lost in the noise, or apart from a pattern that could own it.
  claim every index, trace in found.traces {
    if result.verdicts[index] is :named(_) {
      is_above_the_noise(trace.main, search)
        and (every sight in trace.required { is_above_the_noise(sight, search) })
        and every other, rival in found.traces {
          if share_a_cluster(rival, trace) { result.verdicts[other] is :named(_) }
        }
    }
  }

  // An ignored pattern is never shown. Another is hidden exactly if it could pass for one, or be
  // covered.
  spec standing = found.traces.map(trace => is_present(trace, found.traces, search))
  claim every index, trace in found.traces {
    if patterns[index].is_ignored {
      result.verdicts[index] is :absent
    } else if not shows_all_rings(trace, search) and not lacks_a_ring(trace, search) {
      result.verdicts[index] is :unmeasured
    } else if shows_main_ring(trace, search) and passes_for_ignored(trace, found.traces, patterns) {
      result.verdicts[index] is :hidden
    } else if lacks_a_ring(trace, search) {
      result.verdicts[index] is :hidden | :absent
        and (result.verdicts[index] is :hidden) == may_be_covered(trace, patterns, standing, search)
    } else {
      result.verdicts[index] is not :hidden
    }
  }

  traces = found.traces[..]
  showings = traces.map(trace => showing(trace, search))

  // Until the last step, an ignored pattern is named like any other, so that it covers rings.
  alone = List.filled_by(traces.size, index => judge(index, traces, showings))
  present = alone.map(verdict => verdict is :named(_))
  prove identical(present[..], standing)
  verdicts = List.filled_by(traces.size, index => {
    trace = traces[index]
    if patterns[index].is_ignored { return Verdict.absent }
    if showings[index] is :unmeasured { return :unmeasured }
    if main_showing(trace, search) is :seen and is_like_an_ignored_one(trace, traces, patterns) {
      return :hidden
    }

    if showings[index] is :missing and could_be_hidden(trace, patterns, present, search) {
      return :hidden
    }

    alone[index]
  })

  Findings { groups: group_forms(traces, verdicts), verdicts, is_unexplained: found.is_unexplained }
}

// What an image shows of one ring, or of all that a pattern requires.
type Showing = seen | missing | unmeasured

// A main ring isn't seen if the other patterns could take its form's place, or if it's withheld.
fn main_showing(trace: Trace, search: Search) -> Showing {
  counts = trace.need is not none and not trace.is_withheld
  showing_of(trace.main, counts and trace.main.stands_out(search))
}

fn ring_showing(sight: Sight, search: Search) -> Showing {
  showing_of(sight, sight.stands_out(search))
}

fn showing_of(sight: Sight, is_seen: Bool) -> Showing {
  if is_seen { :seen } else if sight.would_show { :missing } else { :unmeasured }
}

fn showing(trace: Trace, search: Search) -> Showing {
  claim (result is :seen) == shows_all_rings(trace, search)
  claim (result is :missing) == lacks_a_ring(trace, search)

  (main, others) = (main_showing(trace, search), trace.required[..])
  if main is :missing or others.any(sight => ring_showing(sight, search) is :missing) {
    return :missing
  }

  if main is :seen and others.all(sight => ring_showing(sight, search) is :seen) { return :seen }
  :unmeasured
}

fn are_together(a: Trace, b: Trace) -> Bool {
  a.need is some(first) and b.need is some(second) and first.cluster == second.cluster
}

// Forms that can't be told apart are named together or not at all, since any could own the rings.
fn judge(index: Size, traces: [Trace], showings: [Showing]) -> Verdict {
  require index < traces.size, showings.size == traces.size

  claim result is not :hidden and if showings[index] is :missing { result is :absent }
  claim (result is :named(_))
    == (showings[index] is :seen
      and traces[index].need is not none
      and every other, trace in traces {
        if share_a_cluster(trace, traces[index]) { showings[other] is :seen }
      })

  if showings[index] is :missing { return :absent }
  if showings[index] is :unmeasured { return :unmeasured }
  need = traces[index].need else return :absent
  var verdict = Verdict.named(need.peak)
  for other, trace in traces {
    if not are_together(trace, traces[index]) { continue }
    if showings[other] is :unmeasured { return :unmeasured }
    if showings[other] is :missing { verdict = :absent }
  }

  verdict
}

fn is_like_an_ignored_one(trace: Trace, traces: [Trace], patterns: [Pattern]) -> Bool {
  claim result == passes_for_ignored(trace, traces, patterns)

  for index, other in traces {
    if patterns[index].is_ignored and are_together(other, trace) { return true }
  }

  false
}

fn could_be_hidden(trace: Trace, patterns: [Pattern], present: [Bool], search: Search) -> Bool {
  claim result == may_be_covered(trace, patterns, present, search)

  main = main_showing(trace, search)
  (main is not :missing or is_covered(trace.main.ring, patterns, present))
    and trace.required.all(
      sight => ring_showing(sight, search) is not :missing
        or is_covered(sight.ring, patterns, present)
    )
    and ((main is :seen and is_clear(trace.main.ring, patterns, present, search))
      or trace.required.any(
        sight => ring_showing(sight, search) is :seen
          and is_clear(sight.ring, patterns, present, search)
      ))
}

fn is_covered(ring: Ring, patterns: [Pattern], present: [Bool]) -> Bool {
  claim result == is_under_a_ring(ring, patterns, present)

  for index, pattern in patterns {
    if present[index] and pattern.comes_within(2.0, ring) { return true }
  }

  false
}

fn is_clear(ring: Ring, patterns: [Pattern], present: [Bool], search: Search) -> Bool {
  claim result == is_in_the_clear(ring, patterns, present, search)

  for index, pattern in patterns {
    is_near = pattern.rings().any(own => own.q.is_near(ring.q, 2.0 * search.tolerance()))
    if present[index] and is_near { return false }
  }

  true
}

// The groups are in the order of their first forms, and each has its cluster's one strength.
fn group_forms(traces: [Trace], verdicts: [Verdict]) -> List<Group> {
  require traces.size == verdicts.size
  proved require every index, verdict in verdicts {
    if verdict is :named(_) { traces[index].need is not none }
  }

  claim is_grouped(result, traces, verdicts)

  var groups = List<Group>()
  for index, verdict in verdicts {
    invariant are_named_members(groups, verdicts, index) and are_clusters(groups, traces)
    invariant every group in groups { has_one_strength(group, verdicts) }

    :named(peak) = verdict else continue
    if groups.find_where(group => are_together(traces[group.forms[0]], traces[index])) is some(at) {
      groups[at].forms.push(index)
    } else {
      groups.push(Group { forms: [index], rings: [peak] })
    }
  }

  groups
}

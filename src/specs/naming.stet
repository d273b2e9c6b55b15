// What the claims mean by a fit's verdicts and groups.
part of naming

spec fn is_above_the_noise(sight: Sight, search: Search) -> Bool {
  sight.measure.area > search.signal_to_noise * sight.measure.noise
}

spec fn is_seen(sight: Sight, search: Search) -> Bool {
  sight.is_in_view and is_above_the_noise(sight, search) and sight.measure.area > sight.allowance
}

spec fn is_missing(sight: Sight, search: Search) -> Bool {
  sight.would_show and not is_seen(sight, search)
}

spec fn shows_main_ring(trace: Trace, search: Search) -> Bool {
  trace.need is not none and not trace.is_withheld and is_seen(trace.main, search)
}

spec fn lacks_main_ring(trace: Trace, search: Search) -> Bool {
  trace.main.would_show and not shows_main_ring(trace, search)
}

spec fn shows_all_rings(trace: Trace, search: Search) -> Bool {
  shows_main_ring(trace, search) and every sight in trace.required { is_seen(sight, search) }
}

spec fn lacks_a_ring(trace: Trace, search: Search) -> Bool {
  lacks_main_ring(trace, search) or any sight in trace.required { is_missing(sight, search) }
}

spec fn share_a_cluster(a: Trace, b: Trace) -> Bool {
  a.need is some(first) and b.need is some(second) and first.cluster == second.cluster
}

// It shows all its rings, and so does each pattern that it can't be told from.
spec fn is_present(trace: Trace, traces: [Trace], search: Search) -> Bool {
  shows_all_rings(trace, search) and every other in traces {
    if share_a_cluster(other, trace) { shows_all_rings(other, search) }
  }
}

spec fn passes_for_ignored(trace: Trace, traces: [Trace], patterns: [Pattern]) -> Bool {
  any index, other in traces {
    patterns.get(index)?.is_ignored == true and share_a_cluster(other, trace)
  }
}

// It shows a ring that's clear of those that are present, and they could cover each that it lacks.
spec fn may_be_covered(trace: Trace, patterns: [Pattern], present: [Bool], search: Search) -> Bool {
  opaque

  ((shows_main_ring(trace, search) and is_in_the_clear(trace.main.ring, patterns, present, search))
      or any sight in trace.required {
        is_seen(sight, search) and is_in_the_clear(sight.ring, patterns, present, search)
      })
    and (not lacks_main_ring(trace, search) or is_under_a_ring(trace.main.ring, patterns, present))
    and every sight in trace.required {
      if is_missing(sight, search) { is_under_a_ring(sight.ring, patterns, present) }
    }
}

spec fn is_in_the_clear(ring: Ring, patterns: [Pattern], present: [Bool], search: Search) -> Bool {
  not any index, pattern in patterns {
    present.get(index) == true and any own in [pattern.main] + pattern.required + pattern.optional {
      (own.q - ring.q).abs() <= 2.0 * search.tolerance()
    }
  }
}

spec fn is_under_a_ring(ring: Ring, patterns: [Pattern], present: [Bool]) -> Bool {
  any index, pattern in patterns {
    present.get(index) == true and any own in [pattern.main] + pattern.required + pattern.optional {
      (own.q - ring.q).abs() <= 2.0 * max(own.width, ring.width)
    }
  }
}

// Each named form is in a group, and no other is. Two share one exactly if they share a cluster,
// and a group has just one strength, which is a member's.
spec fn is_grouped(groups: [Group], traces: [Trace], verdicts: [Verdict]) -> Bool {
  are_named_members(groups, verdicts, verdicts.size)
    and are_clusters(groups, traces)
    and every group in groups { has_one_strength(group, verdicts) }
}

spec fn are_named_members(groups: [Group], verdicts: [Verdict], end: Int) -> Bool {
  every form: Int {
    (form < end and verdicts.get(form) is some(:named(_)))
      == any group in groups { group.forms.has(form) }
  }
}

spec fn are_clusters(groups: [Group], traces: [Trace]) -> Bool {
  every i, first in groups {
    every j, second in groups {
      every a in first.forms {
        every b in second.forms {
          0 <= a < traces.size
            and 0 <= b < traces.size
            and share_a_cluster(traces[a], traces[b]) == (i == j)
        }
      }
    }
  }
}

spec fn has_one_strength(group: Group, verdicts: [Verdict]) -> Bool {
  group.forms.size > 0
    and group.rings.size == 1
    and verdicts.get(group.forms[0]) is some(:named(peak))
    and identical(group.rings[0], peak)
}

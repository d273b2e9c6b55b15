// What the claims mean by a verdict and by a good grouping.
part of forms

spec fn has_required_rings(profile: Profile, form: Form, search: Search) -> Bool {
  peaks.sighting(profile, search, form.main) is :seen(_)
    and every q in form.required { peaks.sighting(profile, search, q) is :seen(_) }
}

// Going by its own rings.
pub spec fn verdict_on(profile: Profile, form: Form, search: Search) -> Verdict {
  main = peaks.sighting(profile, search, form.main)
  if main is :seen(peak) and has_required_rings(profile, form, search) { return :named(peak) }
  lacks_a_ring = main is :missing
    or any q in form.required { peaks.sighting(profile, search, q) is :missing }
  if lacks_a_ring { :absent } else { :unmeasured }
}

// Beside the forms that these verdicts name.
pub spec fn verdict_among(
  profile: Profile,
  form: Form,
  forms: [Form],
  verdicts: [Verdict],
  search: Search,
) -> Verdict {
  alone = verdict_on(profile, form, search)
  if alone is :absent and is_covered(profile, form, forms, verdicts, search) {
    :hidden
  } else {
    alone
  }
}

// The form shows a ring that no named form accounts for, and they could cover each that it lacks.
pub spec fn is_covered(
  profile: Profile,
  form: Form,
  forms: [Form],
  verdicts: [Verdict],
  search: Search,
) -> Bool {
  opaque

  (any q in [form.main] + form.required {
    peaks.sighting(profile, search, q) is :seen(_)
      and not is_by_a_named_form(q, 2.0 * search.tolerance(), forms, verdicts)
  })
    and every q in [form.main] + form.required {
      if peaks.sighting(profile, search, q) is :missing {
        is_by_a_named_form(q, 2.0 * search.ring_width, forms, verdicts)
      }
    }
}

spec fn is_by_a_named_form(q: F64, reach: F64, forms: [Form], verdicts: [Verdict]) -> Bool {
  any index, form in forms {
    verdicts.get(index) is some(:named(_))
      and any ring in [form.main] + form.required + form.optional { (ring - q).abs() <= reach }
  }
}

// A form is in a group exactly if it's named, it's never in two, and its group has each named form
// that it can't be separated from.
spec fn is_grouped(groups: [Group], forms: [Form], verdicts: [Verdict], search: Search) -> Bool {
  verdicts.size == forms.size
    and every a in 0..forms.size {
      (verdicts[a] is :named(_)) == any group in groups { group.forms.has(a) }
    }
    and are_disjoint(groups)
    and every group in groups { splits_no_pair(group.forms, forms, verdicts, search) }
}

spec fn are_disjoint(groups: [Group]) -> Bool {
  every i in 0..groups.size {
    every j in 0..i {
      every a in groups[i].forms { not groups[j].forms.has(a) }
    }
  }
}

// Whether `some_forms` has both or neither of each two named forms that overlap.
spec fn splits_no_pair(
  some_forms: [Int],
  forms: [Form],
  verdicts: [Verdict],
  search: Search,
) -> Bool {
  every a in 0..forms.size {
    every b in 0..a {
      if overlap(forms, verdicts, search, a, b) { some_forms.has(a) == some_forms.has(b) }
    }
  }
}

// Any way of splitting the group would part two forms that overlap.
spec fn is_indivisible(group: Group, forms: [Form], verdicts: [Verdict], search: Search) -> Bool {
  every side: List<Int> {
    if splits_no_pair(side, forms, verdicts, search) {
      every a in group.forms {
        every b in group.forms { side.has(a) == side.has(b) }
      }
    }
  }
}

spec fn overlap(forms: [Form], verdicts: [Verdict], search: Search, a: Int, b: Int) -> Bool {
  require 0 <= a < forms.size, 0 <= b < forms.size

  verdicts.get(a) is some(:named(first))
    and verdicts.get(b) is some(:named(second))
    and (share_a_bin(first, second)
      or overlaps_main_ring(forms[a], forms[b], search)
      or overlaps_main_ring(forms[b], forms[a], search))
}

spec fn overlaps_main_ring(form: Form, other: Form, search: Search) -> Bool {
  any q in [form.main] + form.required + form.optional {
    distance = (q - other.main).abs()
    distance <= 1.5 * search.ring_width or distance <= 2.0 * search.tolerance()
  }
}

// Each of the group's rings is a member's main one, and no member's is left out.
spec fn has_its_main_rings(group: Group, verdicts: [Verdict]) -> Bool {
  (every ring in group.rings {
    any a in group.forms {
      verdicts.get(a) is some(:named(main)) and identical(main, ring)
    }
  })
    and every a in group.forms {
      verdicts.get(a) is some(:named(main)) and any ring in group.rings { share_a_bin(ring, main) }
    }
}

// No bin is under the top of two rings, whether they're in one group or in two.
spec fn counts_no_ring_twice(groups: [Group]) -> Bool {
  every i, group in groups {
    are_apart(group.rings) and every j in 0..i {
      every ring in group.rings {
        every other in groups[j].rings { not share_a_bin(ring, other) }
      }
    }
  }
}

spec fn are_apart(rings: [Peak]) -> Bool {
  every i, ring in rings {
    every j in 0..i { not share_a_bin(ring, rings[j]) }
  }
}

spec fn share_a_bin(a: Peak, b: Peak) -> Bool {
  max(a.top.start, b.top.start) < min(a.top.end, b.top.end)
}

spec fn joins_no_others(labels: [Int], forms: [Form], verdicts: [Verdict], search: Search) -> Bool {
  every side: List<Int> {
    if splits_no_pair(side, forms, verdicts, search) {
      every a in 0..labels.size {
        every b in 0..labels.size {
          if labels[a] == labels[b] { side.has(a) == side.has(b) }
        }
      }
    }
  }
}

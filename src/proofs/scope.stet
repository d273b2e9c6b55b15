part of scope

spec fn has_no_less(details: [Detail], before: [Detail]) -> Bool {
  details.size == before.size and every bin, detail in details { Int(detail) >= Int(before[bin]) }
}

spec fn is_sunk(sunk: Profile, part: Profile, details: [Detail], lowest: F64) -> Bool {
  identical(sunk.axis, part.axis)
    and identical(sunk.offsets, part.offsets)
    and every bin in 0..part.axis.bins {
      if details.get(bin) == :bounded {
        identical(sunk.mean(bin), some(lowest))
      } else {
        identical(sunk.bins[bin], part.bins[bin])
      }
    }
}

// Whether no profile that `part` stands for has a lower floor anywhere.
spec fn is_worst_case(worst: Profile, part: Profile, details: [Detail], lowest: F64) -> Bool {
  is_sunk(worst, part, details, lowest) or (lowest >= 0.0 and identical(worst, part))
}

spec fn is_settled(
  best: Profile,
  worst: Profile,
  form: Form,
  references: [Form],
  verdicts: [Verdict],
  search: Search,
) -> Bool {
  at_best = forms.verdict_among(best, form, references, verdicts, search)
  at_worst = forms.verdict_on(worst, form, search)
  match at_best {
    :absent => true
    :hidden => forms.is_covered(worst, form, references, verdicts, search)
    :named(_) | :unmeasured => identical(at_worst, at_best) or at_worst == at_best
  }
}

proof fn verdicts_are_between(
  part: Profile,
  worst: Profile,
  details: [Detail],
  lowest: F64,
  references: [Form],
  verdicts: [Verdict],
  search: Search,
) {
  require search.suits(part.axis), is_worst_case(worst, part, details, lowest)
  require every form in references { is_settled(part, worst, form, references, verdicts, search) }

  claim every whole: Profile {
    every form in references {
      if stands_for(part, whole, details, lowest)
          and suffice_for(details, whole.axis, form, search) {
        identical(
          forms.verdict_among(part, form, references, verdicts, search),
          forms.verdict_among(whole, form, references, verdicts, search),
        )
      }
    }
  } by {
    verdict_is_between(part, whole, worst, details, lowest, form, references, verdicts, search)
  }
}

proof fn verdict_is_between(
  part: Profile,
  whole: Profile,
  worst: Profile,
  details: [Detail],
  lowest: F64,
  form: Form,
  references: [Form],
  verdicts: [Verdict],
  search: Search,
) {
  require search.suits(part.axis), suffice_for(details, whole.axis, form, search)
  require stands_for(part, whole, details, lowest), is_worst_case(worst, part, details, lowest)
  require is_settled(part, worst, form, references, verdicts, search)

  claim identical(
    forms.verdict_among(part, form, references, verdicts, search),
    forms.verdict_among(whole, form, references, verdicts, search),
  )

  sighting_is_between(part, whole, worst, details, lowest, search, form.main)
  prove every q in form.required { is_between(part, whole, worst, search, q) } by {
    sighting_is_between(part, whole, worst, details, lowest, search, q)
  }
}

// Going down from one profile to the next can only hide a ring.
spec fn is_between(part: Profile, whole: Profile, worst: Profile, search: Search, q: F64) -> Bool {
  (at_best, truly) = (peaks.sighting(part, search, q), peaks.sighting(whole, search, q))
  (at_best is :seen(_) or identical(at_best, truly))
    and (truly is :seen(_) or identical(truly, peaks.sighting(worst, search, q)))
}

proof fn sighting_is_between(
  part: Profile,
  whole: Profile,
  worst: Profile,
  details: [Detail],
  lowest: F64,
  search: Search,
  q: F64,
) {
  spec reach = peaks.reach(whole.axis, search, q)

  require search.suits(part.axis), span(details, reach, :bounded)
  require stands_for(part, whole, details, lowest), is_worst_case(worst, part, details, lowest)

  claim is_between(part, whole, worst, search, q)
  claim if span(details, reach, :mean) {
    identical(peaks.sighting(part, search, q), peaks.sighting(whole, search, q))
  }

  peaks.depends_only_on_its_reach(part, whole, search, q)

  // The same argument leads on down to the worst case.
  peaks.depends_only_on_its_reach(whole, worst, search, q)
}

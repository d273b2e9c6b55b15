// What it takes for part of a profile to stand in for the whole.
part of scope

// Whether `part` is what's left of `whole` with only these details.
spec fn stands_for(part: Profile, whole: Profile, details: [Detail], lowest: F64) -> Bool {
  identical(part.axis, whole.axis)
    and details.size == whole.axis.bins
    and every bin, detail in details {
      match detail {
        :skipped => true
        :bounded => part.mean(bin) is none
          and if whole.mean(bin) is some(mean) { mean >= lowest } else { true }
        :mean => identical(part.mean(bin), whole.mean(bin))
        :full => identical(part.bins[bin], whole.bins[bin])
          and identical(part.offsets[bin], whole.offsets[bin])
      }
    }
}

// Whether there's enough detail in each bin that the search for a required ring can read.
pub spec fn suffice(details: [Detail], axis: Axis, references: [Form], search: Search) -> Bool {
  details.size == axis.bins
    and every form in references { suffice_for(details, axis, form, search) }
}

spec fn suffice_for(details: [Detail], axis: Axis, form: Form, search: Search) -> Bool {
  span(details, peaks.reach(axis, search, form.main), :mean)
    and every q in form.required { span(details, peaks.reach(axis, search, q), :bounded) }
}

spec fn span(details: [Detail], reach: Reach, floor: Detail) -> Bool {
  are_at_least(details, reach.floor, floor)
    and are_at_least(details, reach.means, :mean)
    and are_at_least(details, reach.noises, :full)
}

spec fn are_at_least(details: [Detail], bins: BinRange, least: Detail) -> Bool {
  every bin, detail in details {
    if bins.start <= bin < bins.end { Int(detail) >= Int(least) }
  }
}

// Decides how much of a profile has to be worked out to identify its forms. No scope changes an
// answer: an image that one can't settle is taken again with the next.
part specs/scope, proofs/scope

import ./forms { Findings, Form, Verdict }
import ./geometry { Axis, BinRange }
import ./peaks { Reach, Search }
import ./profile { Intensity, Profile }
import ./tally { Detail }

pub type Scope =
  | main_rings  // As below, but the floor under a ring that isn't a main one is only bounded.
  | all_rings   // Every bin that the search for a required ring can read.
  | everything

// Returns a detail for each bin.
pub fn Scope.details(self, axis: Axis, references: [Form], search: Search) -> List<Detail> {
  claim suffice(result, axis, references, search)

  if self is :everything { return List.filled(axis.bins, Detail.full) }
  var details = List.filled(axis.bins, Detail.skipped)
  floor: Detail = if self is :all_rings { :mean } else { :bounded }
  for form in references { raise_for_form(edit details, axis, form, search, floor) }

  details
}

// `floor` is the detail under each ring but the main one.
fn raise_for_form(edit details: [Detail], axis: Axis, form: Form, search: Search, floor: Detail) {
  require floor is not :skipped

  claim has_no_less(details, old details) and suffice_for(details, axis, form, search)

  raise_for_ring(edit details, peaks.reach(axis, search, form.main), :mean)
  for q in form.required {
    raise_for_ring(edit details, peaks.reach(axis, search, q), floor)
  }
}

fn raise_for_ring(edit details: [Detail], reach: Reach, floor: Detail) {
  claim has_no_less(details, old details) and span(details, reach, floor)

  raise(edit details, reach.floor, floor)
  raise(edit details, reach.means, :mean)
  raise(edit details, reach.noises, :full)
}

fn raise(edit details: [Detail], bins: BinRange, detail: Detail) {
  claim has_no_less(details, old details) and are_at_least(details, bins, detail)

  for bin in max(bins.start, 0)..min(bins.end, details.size) {
    if Int(details[bin]) < Int(detail) { details[bin] = detail }
  }
}

// Returns none if the findings depend on the bounded bins, whose means are `lowest` or more.
//
// Those bins can only lower a ring's floor, and a lower floor can only make a ring weaker. So if
// the findings are the same at both extremes, they're the same everywhere between.
pub fn settle(
  take profile: Profile,
  details: [Detail],
  lowest: F64,
  references: [Form],
  search: Search,
) -> Findings? {
  require search.suits(profile.axis)

  claim if result is some(findings) {
    identical(findings, forms.identify(old profile, references, search))
  }

  claim if lowest >= 0.0 { result is not none }
  claim every whole: Profile {
    if result is some(findings)
        and stands_for(old profile, whole, details, lowest)
        and suffice(details, whole.axis, references, search) {
      every index, form in references {
        identical(
          findings.verdicts.get(index),
          some(forms.verdict_among(whole, form, references, findings.verdicts, search)),
        )
      }
    }
  }

  spec gathered = profile
  at_best = forms.identify(profile, references, search)
  if lowest >= 0.0 {
    proof verdicts_are_between(
      gathered, gathered, details, lowest, references, at_best.verdicts, search,
    )
    return at_best
  }

  sink(edit profile, details, lowest)
  for index, verdict in at_best.verdicts {
    invariant every done in references[..index] {
      is_settled(gathered, profile, done, references, at_best.verdicts, search)
    }

    form = references[index]
    still_holds = match verdict {
      :absent => true
      :hidden => forms.could_be_hidden(profile, form, references, at_best.verdicts, search)
      :named(_) | :unmeasured => forms.judge(profile, form, search) == verdict
    }

    if not still_holds { return none }
  }

  proof verdicts_are_between(
    gathered, profile, details, lowest, references, at_best.verdicts, search,
  )
  at_best
}

// Gives each bounded bin the lowest mean that it could have.
fn sink(edit profile: Profile, details: [Detail], lowest: F64) {
  claim is_sunk(profile, old profile, details, lowest)

  for bin, detail in details {
    if detail is :bounded {
      profile.bins[bin].intensity = Intensity { mean: lowest, noise: F64.infinity() }
    }
  }
}

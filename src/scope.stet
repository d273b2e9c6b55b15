// Decides how much of a profile has to be worked out to identify its forms. No scope changes an
// answer: an image that one can't settle is taken again with the next.
import ./forms { Findings, Form }
import ./geometry { Axis, BinRange }
import ./peaks { Search }
import ./profile { Intensity, Profile }
import ./tally { Detail }

pub type Scope =
  | main_rings  // As below, but the floor under a ring that isn't a main one is only bounded.
  | all_rings   // Every bin that the search for a required ring can read.
  | everything

// Returns a detail for each bin.
pub fn Scope.details(self, axis: Axis, references: [Form], search: Search) -> List<Detail> {
  if self is :everything { return List.filled(axis.bins, Detail.full) }
  var details = List.filled(axis.bins, Detail.skipped)
  for form in references {
    for index, q in [form.main] + form.required {
      reach = peaks.reach(axis, search, q)
      needs_floor = index == 0 or self is :all_rings
      raise(edit details, reach.floor, if needs_floor { :mean } else { :bounded })
      raise(edit details, reach.means, :mean)
      raise(edit details, reach.noises, :full)
    }
  }

  details
}

fn raise(edit details: [Detail], bins: BinRange, detail: Detail) {
  for bin in max(bins.start, 0)..min(bins.end, details.size) {
    if Int(details[bin]) < Int(detail) { details[bin] = detail }
  }
}

// Returns none if the findings depend on the bounded bins, whose means are `lowest` or more.
//
// Those bins can only lower a ring's floor, and a lower floor can only make a ring weaker. So if
// the findings are the same at both extremes, they're the same everywhere between.
pub fn settle(
  take profile: Profile,
  details: [Detail],
  lowest: F64,
  references: [Form],
  search: Search,
) -> Findings? {
  at_best = forms.identify(profile, references, search)
  if lowest >= 0.0 { return at_best }
  for bin, detail in details {
    if detail is :bounded {
      profile.bins[bin].intensity = Intensity { mean: lowest, noise: F64.infinity() }
    }
  }

  for index, verdict in at_best.verdicts {
    if verdict is :absent { continue }
    if forms.judge(profile, references[index], search) != verdict { return none }
  }

  at_best
}

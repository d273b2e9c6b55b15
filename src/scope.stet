// Decides how much of a profile has to be worked out to identify its forms. No scope changes an
// answer: an image that one can't settle is taken again with the next.
import ./forms { Findings, Form }
import ./geometry { Axis, BinRange }
import ./peaks { Search }
import ./tally { Detail }

pub type Scope =
  | all_rings  // Every bin that the search for a required ring can read.
  | everything

// Returns a detail for each bin.
pub fn Scope.details(self, axis: Axis, references: [Form], search: Search) -> List<Detail> {
  if self is :everything { return List.filled(axis.bins, Detail.full) }
  var details = List.filled(axis.bins, Detail.skipped)
  for form in references {
    for q in [form.main] + form.required {
      reach = peaks.reach(axis, search, q)
      raise(edit details, reach.floor, :mean)
      raise(edit details, reach.means, :mean)
      raise(edit details, reach.noises, :full)
    }
  }

  details
}

fn raise(edit details: [Detail], bins: BinRange, detail: Detail) {
  for bin in max(bins.start, 0)..min(bins.end, details.size) {
    if Int(details[bin]) < Int(detail) { details[bin] = detail }
  }
}

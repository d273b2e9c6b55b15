// Runs the whole fit of one image, from its readings to its findings.
import ./bloom
import ./evidence { Evidence, FittedImage }
import ./fit { Model }
import ./forms { Findings }
import ./naming
import ./patterns { Pattern }
import ./peaks { Search }
import ./placing
import ./profile { Profile }
import ./readings { Reading }
import ./separation { Fit }
import ./unexplained { Mending }

pub fn findings_in(
  profile: Profile,
  readings: [Reading],
  references: [Pattern],
  search: Search,
) -> Findings {
  naming.decide(evidence_in(profile, readings, references, search), references, search)
}

pub fn evidence_in(
  profile: Profile,
  readings: [Reading],
  references: [Pattern],
  search: Search,
) -> Evidence {
  claim result.traces.size == references.size

  // A rough fit comes first, to readings whose noise is raised. It places the sharp rings, and
  // finds any that are unexplained.
  blunted = unexplained.blunted(readings, profile.axis, search)
  var rough = Model(blunted, references, profile.axis, search)
  placed = placing.placed(rough)
  if placed is some(patterns) { rough = rough.with_patterns(patterns) }
  Mending { is_unexplained, solution: start } = unexplained.mend(edit rough, search)

  // An image with unexplained rings keeps those rings, and the raised noise. Any other is fitted to
  // its own readings.
  undoubted = if is_unexplained {
    rough
  } else {
    Model(readings, rough.patterns, profile.axis, search)
  }

  // The rough fit gives the start. In a long exposure, the image's own readings could match a
  // rounded main ring to the wrong form.
  doubting = undoubted.with_fair_doubt(start, is_rounded: placed is not none)
  fitted = Fit(doubting)
  clusters = fitted.clusters(search.signal_to_noise)
  image = FittedImage { profile, search, references, undoubted, fitted, clusters }
  traces = List.filled_by(references.size, index => {
    var trace = image.trace(index)
    trace.is_withheld = bloom.withholds(image, index, trace)
    trace
  })

  Evidence { traces, is_unexplained }
}

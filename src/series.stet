// Identifies the forms in each image of a series, on all cores.
import cores
import ./forms { Findings, Form }
import ./inputs { Exposure, Instrument }
import ./scope { Scope }

pub fn identify(
  instrument: Instrument,
  exposures: [Exposure],
  references: [Form],
) -> List<Findings> {
  (axis, search) = (instrument.setup.profile, instrument.setup.search)
  var findings = List<Findings?>.filled(exposures.size, none)
  var unsettled = List.filled_by(exposures.size, index => index)
  for scope in Scope.all {
    if unsettled.is_empty() { break }
    detector = instrument.detector(scope.details(axis, references, search))
    found = cores.map(unsettled, index => {
      inputs.read_profile(detector, exposures[index])
        .map(profile => forms.identify(profile, references, search))
    })

    for at, finding in take found { findings[unsettled[at]] = finding }
    unsettled.retain(index => findings[index] is none)
  }

  var settled = List<Findings>()
  for finding in take findings {
    settled.push(finding else panic("the last scope skips nothing"))
  }

  settled
}

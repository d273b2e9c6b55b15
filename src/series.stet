// Identifies the forms in each image of a series, on all cores.
import cores
import ./forms { Findings, Form }
import ./inputs { Exposure, Instrument }
import ./scope { Scope }

pub fn identify(
  instrument: Instrument,
  exposures: [Exposure],
  references: [Form],
) -> List<Findings> {
  claim if succeeds {
    result.size == exposures.size and inputs.read_profile never failed
  }

  (axis, search) = (instrument.setup.profile, instrument.setup.search)
  var findings = List<Findings?>.filled(exposures.size, none)
  var unsettled = List.filled_by(exposures.size, index => index)
  for attempt in Scope.all {
    if unsettled.is_empty() { break }
    detector = instrument.detector(attempt.details(axis, references, search))
    found = cores.map(unsettled, index => {
      gathered = try inputs.read_profile(detector, exposures[index])
      scope.settle(
        gathered.profile, detector.details, gathered.lowest_bounded_mean, references, search,
      )
    })

    for at, finding in take found { findings[unsettled[at]] = finding }
    unsettled.retain(index => findings[index] is none)
  }

  var settled = List<Findings>()
  for finding in take findings {
    settled.push(finding else panic("the last scope skips nothing"))
  }

  settled
}

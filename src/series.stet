// Identifies the forms in each image of a series, on all cores.
import cores
import ./darkness { Beam }
import ./forms { Findings, Form }
import ./inputs { Exposure, Instrument }
import ./patterns { Pattern }
import ./readings
import ./scope { Scope }
import ./tally { Detail }
import ./whole_fit

pub fn identify(
  instrument: Instrument,
  exposures: [Exposure],
  references: [Form],
) -> List<Findings> {
  claim if succeeds {
    result.size == exposures.size and inputs.read_profile never failed
  }

  (axis, search) = (instrument.setup.profile, instrument.setup.search)
  var findings = List<Findings?>.filled(exposures.size, none)
  var unsettled = List.filled_by(exposures.size, index => index)
  for attempt in Scope.all {
    if unsettled.is_empty() { break }
    detector = instrument.detector(attempt.details(axis, references, search))
    beam = Beam(detector)
    found = cores.map(unsettled, index => {
      gathered = try inputs.read_profile(detector, exposures[index])
      profile = try beam.screen(gathered.profile, exposures[index].seconds)
      scope.settle(profile, detector.details, gathered.lowest_bounded_mean, references, search)
    })

    for at, finding in take found { findings[unsettled[at]] = finding }
    unsettled.retain(index => findings[index] is none)
  }

  var settled = List<Findings>()
  for finding in take findings {
    settled.push(finding else panic("the last scope skips nothing"))
  }

  settled
}

// A fit reads every bin.
pub fn fit(instrument: Instrument, exposures: [Exposure], patterns: [Pattern]) -> List<Findings> {
  claim if succeeds {
    result.size == exposures.size and inputs.read_profile never failed
  }

  search = instrument.setup.search
  detector = instrument.detector(List.filled(instrument.setup.profile.bins, Detail.full))
  beam = Beam(detector)
  cores.map(exposures, exposure => {
    gathered = inputs.read_profile(detector, exposure) else panic("no bin is skipped")
    profile = beam.screen(gathered.profile, exposure.seconds) else panic("every bin is read")
    measured = readings.of(profile, detector.centroids, detector.scales(exposure.seconds))
    whole_fit.findings_in(profile, measured, patterns, search)
  })
}

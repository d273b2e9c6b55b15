import ./butter

const named = Verdict.named(butter.peak(1.5, 1.0))

// The events of one form, with a dot for an image that has none.
fn history(verdicts: [Verdict]) -> Text {
  frame = Frame { image: "a.tif", time_s: 0.0, exposure_s: 1.0, temperature_c: none }
  findings = verdicts.map(verdict => Findings { verdicts: [:absent, verdict], groups: [] })
  entries = follow(List.filled(verdicts.size, frame), findings)
  expect entries.all(entry => entry.events[0] is none)
  entries.map(entry => if entry.events[1] is some(change) { change.name } else { "." }).join(" ")
}

test history {
  []                                        => ""
  [named, named]                            => "appeared ."
  [:absent, named, :absent, :absent, named] => ". appeared disappeared . appeared"
  [named, :unmeasured, named]               => "appeared unmeasured ."
  [named, :unmeasured, :absent]             => "appeared unmeasured disappeared"
  [named, :hidden, named]                   => "appeared hidden ."
  [named, :hidden, :hidden, :absent]        => "appeared hidden hidden disappeared"
  [:hidden, :absent, :hidden, named]        => "hidden . hidden appeared"
  [:unmeasured, :absent]                    => "unmeasured ."
}

import ./butter

const named = Verdict.named(butter.peak(1.5, 1.0))

// Each image has a verdict for each form.
fn entries_of(images: [List<Verdict>], bridge: Int) -> List<Entry> {
  frame = Frame { image: "a.tif", time_s: 0.0, exposure_s: 1.0, temperature_c: none }
  findings = images.map(verdicts => Findings { verdicts, groups: [] })
  follow(List.filled(images.size, frame), findings, bridge)
}

fn history(verdicts: [Verdict]) -> Text { bridged_history(0, verdicts) }

// The events of one form, with a dot for an image that has none.
fn bridged_history(bridge: Int, verdicts: [Verdict]) -> Text {
  entries = entries_of(verdicts.map(verdict => [:absent, verdict]), bridge)
  expect entries.all(entry => entry.events[0] is none)
  entries.map(entry => if entry.events[1] is some(change) { change.name } else { "." }).join(" ")
}

test history {
  []                                        => ""
  [named, named]                            => "appeared ."
  [:absent, named, :absent, :absent, named] => ". appeared disappeared . appeared"
  [named, :unmeasured, named]               => "appeared unmeasured ."
  [named, :unmeasured, :absent]             => "appeared unmeasured disappeared"
  [named, :hidden, named]                   => "appeared hidden ."
  [named, :hidden, :hidden, :absent]        => "appeared hidden hidden disappeared"
  [:hidden, :absent, :hidden, named]        => "hidden . hidden appeared"
  [:unmeasured, :absent]                    => "unmeasured ."
}

test bridged_history {
  1, []                                      => ""
  1, [named, :absent, named]                 => "appeared . ."
  1, [named, :absent, named, :absent, named] => "appeared . . . ."
  1, [named, :absent, :absent, named]        => "appeared disappeared . appeared"
  2, [named, :absent, :absent, named]        => "appeared . . ."
  9, [:absent, named, :absent]               => ". appeared disappeared"

  // An image in which the form is hidden or unmeasured is part of the gap, but it can't go there.
  2, [named, :hidden, :absent, named]        => "appeared hidden . ."
  1, [named, :hidden, :absent, named]        => "appeared hidden disappeared appeared"
  1, [named, :absent, :unmeasured, named]    => "appeared disappeared unmeasured appeared"
  1, [named, :hidden, :unmeasured, named]    => "appeared hidden unmeasured ."
  9, [named, :unmeasured, :absent]           => "appeared unmeasured disappeared"
  9, [named, :absent, :hidden]               => "appeared disappeared hidden"
  9, [named, :hidden]                        => "appeared hidden"
}

// One form's events, worked out a gap at a time.
fn plain_events(verdicts: [Verdict], bridge: Int) -> List<Event?> {
  var events: List<Event?> = verdicts.map(verdict => match verdict {
    :hidden => some(Event.hidden)
    :unmeasured => some(Event.unmeasured)
    else => none
  })

  namings = List.filled_by(verdicts.size, at => at).filter(at => verdicts[at] is :named(_))
  if namings.first() is some(first) { events[first] = :appeared }
  for index, at in namings {
    next = namings.get(index + 1)
    gap = verdicts[at + 1..next else verdicts.size]
    if next is not none and gap.size <= bridge { continue }
    into = gap.find_where(verdict => verdict is :absent) else continue
    events[at + 1 + into] = :disappeared
    if next is some(again) { events[again] = :appeared }
  }

  events
}

test "each form's gaps are bridged by themselves, in every series of up to six images" {
  kinds = [named, :absent, :hidden, :unmeasured]
  for size in 0..=6 {
    for code in 0..4.pow(size) {
      first = List.filled_by(size, at => kinds[code / 4.pow(at) % 4])
      second = first.reversed()
      for bridge in [0, 1, 2, 3, 4, Int.max_value()] {
        entries = entries_of(List.filled_by(size, at => [first[at], second[at]]), bridge)
        expect entries.map(entry => entry.events[0]) == plain_events(first, bridge)
        expect entries.map(entry => entry.events[1]) == plain_events(second, bridge)
      }
    }
  }
}

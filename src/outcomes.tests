// What was found in an image, by the forms' names.
import ./butter
import ./cocoa { References, Shot }
import ./forms { Findings, Verdict }
import ./peaks { Search }
import ./whole_fit

pub data Outcome { findings: Findings, known: References }

// Runs the whole fit.
pub fn fitted(shot: Shot, known: References, search: Search = butter.search) -> Outcome {
  findings = whole_fit.findings_in(shot.profile, shot.readings(), known.patterns, search)
  Outcome { findings, known }
}

pub fn summary_of(shot: Shot, known: References) -> Text { fitted(shot, known).summary() }

pub fn Outcome.verdict(self, name: Str) -> Verdict { @findings.verdicts[@known.position(name)] }

pub fn Outcome.is_unexplained(self) -> Bool { @findings.is_unexplained }

// As a timeline names them, such as "II/III".
pub fn Outcome.groups(self) -> List<Text> {
  @findings.groups.map(group => group.forms.map(form => @known.patterns[form].name).join("/"))
}

// Whether no other form is named, unless it's together with this one.
pub fn Outcome.credits_only(self, name: Str) -> Bool {
  @findings.groups.all(group => group.forms.has(@known.position(name)))
}

// The share of the group that the form is in.
pub fn Outcome.share(self, name: Str) -> F64 {
  own = @findings.groups.first_where(group => group.forms.has(@known.position(name)))
  @findings.share(own else panic("{name} isn't named"))
}

// The groups, and then each form that's neither named nor absent.
pub fn Outcome.summary(self) -> Text {
  var parts = @groups()
  for form, verdict in @findings.verdicts {
    if verdict is :hidden { parts.push("{@known.patterns[form].name} hidden") }
    if verdict is :unmeasured { parts.push("{@known.patterns[form].name} unmeasured") }
  }

  if @is_unexplained() { parts.push("unexplained") }
  parts.join(", ")
}

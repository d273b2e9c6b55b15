// Decides which crystal forms a profile shows, and how strong each is.
import ./peaks { Peak, Search, Sighting }
import ./profile { Profile }

// Rings are given by their q.
pub data Form {
  name: Text,
  main: F64,  // This ring is required too, and gives the form's strength.
  required: List<F64> = [],
  optional: List<F64> = [],  // These needn't be seen, but may overlap another form's main ring.
}

pub type Verdict =
  | named(Peak)  // It has the form's main ring.
  | absent
  | unmeasured  // No required ring is missing, but one couldn't be looked for.

// Named forms that can't be separated, by their positions in the references. Any or all of them may
// be in the sample.
pub data Group { forms: List<Int>, strength: F64, noise: F64 }

// There's a verdict for each form in the references.
pub data Findings { verdicts: List<Verdict>, groups: List<Group> }

pub fn identify(profile: Profile, forms: [Form], search: Search) -> Findings {
  verdicts = forms.map(form => judge(profile, form, search))
  labels = label_groups(forms, verdicts, search)
  var groups = List<Group>()
  for label in 0..forms.size {
    members = members_of(label, labels, verdicts)
    if not members.is_empty() { groups.push(measure(members, verdicts)) }
  }

  Findings { verdicts, groups }
}

pub fn Findings.share(self, group: Group) -> F64 {
  group.strength / @groups.sum(other => other.strength)
}

fn judge(profile: Profile, form: Form, search: Search) -> Verdict {
  required = form.required.map(q => peaks.find_ring(profile, search, q))
  verdict(peaks.find_ring(profile, search, form.main), required)
}

fn verdict(main: Sighting, required: [Sighting]) -> Verdict {
  claim (result is :named(_)) == (main is :seen(_) and every ring in required { ring is :seen(_) })
  claim (result is :absent) == (main is :missing or any ring in required { ring is :missing })

  if main is :missing or required.any(ring => ring is :missing) { return :absent }
  if main is :seen(peak) and required.all(ring => ring is :seen(_)) { return :named(peak) }
  :unmeasured
}

// Rings that are closer than this change each other's strength by about a tenth or more, or could
// both be matched to one peak.
fn resolution(search: Search) -> F64 { max(1.5 * search.ring_width, 2.0 * search.tolerance()) }

fn Form.scatters_near(self, q: F64, reach: F64) -> Bool {
  @main.is_near(q, reach)
    or @required.any(ring => ring.is_near(q, reach))
    or @optional.any(ring => ring.is_near(q, reach))
}

fn are_inseparable(a: Form, b: Form, search: Search) -> Bool {
  a.scatters_near(b.main, resolution(search)) or b.scatters_near(a.main, resolution(search))
}

// Gives two named forms the same label if a chain of inseparable named forms joins them.
fn label_groups(forms: [Form], verdicts: [Verdict], search: Search) -> List<Int> {
  require verdicts.size == forms.size

  var labels = List.filled_by(forms.size, index => Int(index))
  for a in 0..forms.size {
    for b in 0..a {
      are_named = verdicts[a] is :named(_) and verdicts[b] is :named(_)
      if are_named and are_inseparable(forms[a], forms[b], search) { merge(edit labels, a, b) }
    }
  }

  labels
}

// Keeping the lower label lists the groups in the order of the references.
fn merge(edit labels: List<Int>, a: Size, b: Size) {
  (kept, dropped) = (min(labels[a], labels[b]), max(labels[a], labels[b]))
  labels = labels.map(label => if label == dropped { kept } else { label })
}

fn members_of(label: Int, labels: [Int], verdicts: [Verdict]) -> List<Int> {
  require verdicts.size == labels.size

  var members = List<Int>()
  for index in 0..labels.size {
    if labels[index] == label and verdicts[index] is :named(_) { members.push(index) }
  }

  members
}

// A peak that's the main ring of several forms counts once.
fn measure(take members: List<Int>, verdicts: [Verdict]) -> Group {
  var rings = List<Peak>()
  for member in members {
    :named(peak) = verdicts[member] else panic("only named forms are grouped")
    if not rings.any(ring => ring.q == peak.q) { rings.push(peak) }
  }

  strength = rings.sum(ring => ring.strength)
  Group { forms: members, strength, noise: rings.sum(ring => ring.noise * ring.noise).sqrt() }
}

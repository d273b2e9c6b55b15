// Decides which crystal forms a profile shows, and how strong each is.
part specs/forms

import ./peaks { Peak, Search, Sighting }
import ./profile { Profile }

// Rings are given by their q.
pub data Form {
  name: Text,
  main: F64,  // This ring is required too, and gives the form's strength.
  required: List<F64> = [],
  optional: List<F64> = [],  // These needn't be seen, but may overlap another form's main ring.
}

pub type Verdict =
  | named(Peak)  // It has the form's main ring.
  | absent
  | hidden      // It has a ring in the clear, and a named form's could cover each that's missing.
  | unmeasured  // No required ring is missing, but one couldn't be looked for.

// Named forms that can't be separated, by their positions in the references. Any or all of them may
// be in the sample. `rings` has their main rings, and one that they share just once.
pub data Group { forms: List<Int>, rings: List<Peak> }

pub fn Group.strength(self) -> F64 { @rings.sum(ring => ring.strength) }

pub fn Group.noise(self) -> F64 { @rings.sum(ring => ring.noise * ring.noise).sqrt() }

// There's a verdict for each form in the references.
pub data Findings {
  verdicts: List<Verdict>,
  groups: List<Group>,
  is_unexplained: Bool = false,  // Only a fit can tell that the patterns don't explain an image.
}

pub fn identify(profile: Profile, forms: [Form], search: Search) -> Findings {
  claim result.verdicts.size == forms.size
  claim every index, form in forms {
    (result.verdicts[index] is :named(_)) == has_required_rings(profile, form, search)
  }

  claim every index, form in forms {
    identical(result.verdicts[index], verdict_among(profile, form, forms, result.verdicts, search))
  }

  claim every index, form in forms {
    if result.verdicts[index] is :absent {
      not is_covered(profile, form, forms, result.verdicts, search)
    }
  }

  claim is_grouped(result.groups, forms, result.verdicts, search)
  claim every group in result.groups { is_indivisible(group, forms, result.verdicts, search) }
  claim every group in result.groups { has_its_main_rings(group, result.verdicts) }
  claim counts_no_ring_twice(result.groups)

  alone = forms.map(form => judge(profile, form, search))
  verdicts = List.filled_by(forms.size, index => {
    if alone[index] is :absent and could_be_hidden(profile, forms[index], forms, alone, search) {
      Verdict.hidden
    } else {
      alone[index]
    }
  })

  Findings { groups: group_forms(forms, verdicts, search), verdicts }
}

fn group_forms(forms: [Form], verdicts: [Verdict], search: Search) -> List<Group> {
  require verdicts.size == forms.size

  claim is_grouped(result, forms, verdicts, search)
  claim every group in result { is_indivisible(group, forms, verdicts, search) }
  claim every group in result { has_its_main_rings(group, verdicts) }
  claim counts_no_ring_twice(result)

  labels = label_groups(forms, verdicts, search)
  var groups = List<Group>()
  for label in 0..forms.size {
    invariant every group in groups {
      every a in group.forms {
        0 <= a < forms.size and labels[a] < label and verdicts[a] is :named(_)
      }
    }

    invariant every a in 0..forms.size {
      if verdicts[a] is :named(_) and labels[a] < label {
        any group in groups { group.forms.has(a) }
      }
    }

    invariant every group in groups { has_its_main_rings(group, verdicts) }
    invariant counts_no_ring_twice(groups)

    members = members_of(label, labels, verdicts)
    if not members.is_empty() { groups.push(measure(members, verdicts)) }
  }

  groups
}

pub fn Findings.share(self, group: Group) -> F64 {
  group.strength() / @groups.sum(other => other.strength())
}

// Judges a form by its own rings, so it's never hidden.
pub fn judge(profile: Profile, form: Form, search: Search) -> Verdict {
  claim (result is :named(_)) == has_required_rings(profile, form, search)
  claim identical(result, verdict_on(profile, form, search))

  main = peaks.find_ring(profile, search, form.main)
  if main is :missing { return :absent }
  verdict(main, form.required.map(q => peaks.find_ring(profile, search, q)))
}

fn verdict(main: Sighting, required: [Sighting]) -> Verdict {
  claim (result is :named(_)) == (main is :seen(_) and every ring in required { ring is :seen(_) })
  claim (result is :absent) == (main is :missing or any ring in required { ring is :missing })

  if main is :missing or required.any(ring => ring is :missing) { return :absent }
  if main is :seen(peak) and required.all(ring => ring is :seen(_)) { return :named(peak) }
  :unmeasured
}

// The verdicts say which of the forms are named.
pub fn could_be_hidden(
  profile: Profile,
  form: Form,
  forms: [Form],
  verdicts: [Verdict],
  search: Search,
) -> Bool {
  claim result == is_covered(profile, form, forms, verdicts, search)

  rings = [form.main] + form.required
  rings.all(q => {
    is_near_a_named_ring(q, 2.0 * search.ring_width, forms, verdicts)
      or peaks.find_ring(profile, search, q) is not :missing
  })
    and rings.any(q => {
      not is_near_a_named_ring(q, 2.0 * search.tolerance(), forms, verdicts)
        and peaks.find_ring(profile, search, q) is :seen(_)
    })
}

fn is_near_a_named_ring(q: F64, reach: F64, forms: [Form], verdicts: [Verdict]) -> Bool {
  claim result == is_by_a_named_form(q, reach, forms, verdicts)

  for index, form in forms {
    if verdicts[index] is :named(_) and form.scatters_near(q, reach) { return true }
  }

  false
}

// Rings that are closer than this change each other's strength by about a tenth or more, or could
// both be matched to one peak.
fn resolution(search: Search) -> F64 { max(1.5 * search.ring_width, 2.0 * search.tolerance()) }

fn Form.scatters_near(self, q: F64, reach: F64) -> Bool {
  @main.is_near(q, reach)
    or @required.any(ring => ring.is_near(q, reach))
    or @optional.any(ring => ring.is_near(q, reach))
}

fn are_inseparable(a: Form, b: Form, search: Search) -> Bool {
  a.scatters_near(b.main, resolution(search)) or b.scatters_near(a.main, resolution(search))
}

fn are_one_ring(a: Peak, b: Peak) -> Bool { a.top.start < b.top.end and b.top.start < a.top.end }

fn are_joined(forms: [Form], verdicts: [Verdict], search: Search, a: Size, b: Size) -> Bool {
  require a < forms.size, b < forms.size

  claim result == overlap(forms, verdicts, search, a, b)

  verdicts[a] is :named(first)
    and verdicts[b] is :named(second)
    and (are_one_ring(first, second) or are_inseparable(forms[a], forms[b], search))
}

// Gives two named forms the same label if a chain of inseparable named forms joins them.
fn label_groups(forms: [Form], verdicts: [Verdict], search: Search) -> List<Int> {
  require verdicts.size == forms.size

  claim result.size == forms.size
  claim every label in result { 0 <= label < forms.size }
  claim every a in 0..forms.size {
    every b in 0..a {
      if overlap(forms, verdicts, search, a, b) { result[a] == result[b] }
    }
  }

  claim joins_no_others(result, forms, verdicts, search)

  var labels = List.filled_by(forms.size, index => Int(index))
  for a in 0..forms.size {
    for b in 0..a {
      invariant labels.size == forms.size and joins_no_others(labels, forms, verdicts, search)
      invariant every i in 0..a {
        every j in 0..i {
          if overlap(forms, verdicts, search, i, j) { labels[i] == labels[j] }
        }
      }

      if are_joined(forms, verdicts, search, a, b) { merge(edit labels, a, b) }
    }
  }

  labels
}

// Keeping the lower label lists the groups in the order of the references.
fn merge(edit labels: List<Int>, a: Size, b: Size) {
  (kept, dropped) = (min(labels[a], labels[b]), max(labels[a], labels[b]))
  labels = labels.map(label => if label == dropped { kept } else { label })
}

fn members_of(label: Int, labels: [Int], verdicts: [Verdict]) -> List<Int> {
  require verdicts.size == labels.size

  claim every index: Int {
    result.has(index)
      == (0 <= index < labels.size and labels[index] == label and verdicts[index] is :named(_))
  }

  var members = List<Int>()
  for index in 0..labels.size {
    if labels[index] == label and verdicts[index] is :named(_) { members.push(index) }
  }

  members
}

// A peak that's the main ring of several forms counts once.
fn measure(take members: List<Int>, verdicts: [Verdict]) -> Group {
  claim result.forms == old members
  claim has_its_main_rings(result, verdicts) and are_apart(result.rings)

  var rings = List<Peak>()
  for member in members {
    :named(peak) = verdicts[member] else panic("only named forms are grouped")
    if not rings.any(ring => are_one_ring(ring, peak)) { rings.push(peak) }
  }

  Group { forms: members, rings }
}

import random
import ./butter { Gaussian, axis }
import ./profile { Bin }

fn any_forms(edit rng: random.Rng) -> List<Form> {
  List.filled_by(rng.between(1, 3), index => {
    required = List.filled_by(rng.below(3), _ => 0.97 + 1.06 * rng.float())
    Form { name: "{index}", main: 0.97 + 1.06 * rng.float(), required }
  })
}

fn with_only(details: [Detail], take whole: Profile) -> Profile {
  for index, edit bin in whole.bins {
    match details[index] {
      :skipped | :bounded => bin = Bin { pixels: 0, intensity: none }
      :mean => bin.intensity =
        bin.intensity.map(full => Intensity { mean: full.mean, noise: F64.infinity() })
      :full => {}
    }
  }

  for index, detail in details {
    if detail is not :full { whole.offsets[index] = 0.0 }
  }

  whole
}

fn Scope.findings(
  self,
  whole: Profile,
  lowest: F64,
  references: [Form],
  search: Search,
) -> Findings? {
  details = @details(axis, references, search)
  settle(with_only(details, whole), details, lowest, references, search)
}

test "a scope that settles an image gives exactly the whole profile's findings" (seed: u32) {
  var rng = random.new(seed)
  (references, search) = (any_forms(edit rng), butter.any_search(edit rng))
  rings = references.flat_map(form => [form.main] + form.required)
  whole = butter.any_profile(edit rng, rings.map(q => q + 0.7 * search.tolerance() * rng.normal()))
  lowest = whole.bins.filter_map(bin => bin.intensity?.mean).min() else panic("few bins are empty")
  expected = forms.identify(whole, references, search)
  expect Scope.all_rings.findings(whole, lowest, references, search) == expected
  narrow = Scope.main_rings.findings(whole, lowest, references, search)
  expect narrow is none or narrow == expected
}

test "a ring that a dip in the bounded bins could hide isn't settled without them" {
  references = [Form { name: "V", main: 1.3, required: [1.6] }]
  search = butter.search
  rings: List<Gaussian> = [Gaussian { q: 1.3, area: 4.0 }, Gaussian { q: 1.6, area: 0.03 }]
  level = butter.profile_of(rings)
  dipping = butter.profile_of(rings + [Gaussian { q: 1.8, area: -5.0 }])
  expect forms.identify(level, references, search).verdicts[0] is :named(_)
  expect forms.identify(dipping, references, search).verdicts[0] is :absent
  expect Scope.main_rings.findings(dipping, -250.0, references, search) is none
  expect Scope.main_rings.findings(level, -10.0, references, search)
    == forms.identify(level, references, search)
}

test "a hidden form isn't settled if a dip in the bounded bins could take its clear ring" {
  references = [Form { name: "II", main: 1.3 }, Form { name: "I", main: 1.32, required: [1.6] }]
  search = butter.search
  rings: List<Gaussian> = [Gaussian { q: 1.3, area: 4.0 }, Gaussian { q: 1.6, area: 0.03 }]
  level = butter.profile_of(rings)
  dipping = butter.profile_of(rings + [Gaussian { q: 1.8, area: -5.0 }])
  expect forms.identify(level, references, search).verdicts[1] is :hidden
  expect forms.identify(dipping, references, search).verdicts[1] is :absent
  expect Scope.main_rings.findings(dipping, -250.0, references, search) is none
  expect Scope.main_rings.findings(level, -10.0, references, search)
    == forms.identify(level, references, search)
}

test "a dip in the bounded bins can't move a ring's summit across the edge of its tolerance" {
  references = [Form { name: "V", main: 1.9, required: [each(1.49, 1.51)] }]
  main_ring = butter.profile_of([Gaussian { q: 1.9, area: 4.0 }])
  for step in 0..200 {
    var whole = butter.with_dip(butter.midway_ring(1.0 + 0.01 * F64(step)), 1.3, -F64(step))
    whole.bins[400..].copy_from(main_ring.bins[400..])
    expect Scope.main_rings.findings(whole, -200.0, references, butter.search)
      == forms.identify(whole, references, butter.search)
  }
}

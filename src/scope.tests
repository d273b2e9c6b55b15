import random
import ./butter { axis }
import ./profile { Bin, Profile }

fn any_forms(edit rng: random.Rng) -> List<Form> {
  List.filled_by(rng.between(1, 3), index => {
    required = List.filled_by(rng.below(3), _ => 0.97 + 1.06 * rng.float())
    Form { name: "{index}", main: 0.97 + 1.06 * rng.float(), required }
  })
}

fn with_only(details: [Detail], take whole: Profile) -> Profile {
  for index, edit bin in whole.bins {
    match details[index] {
      :skipped => bin = Bin { pixels: 0, intensity: none }
      :mean => if edit bin.intensity is some(intensity) { intensity.noise = F64.infinity() }
      :full => {}
    }
  }

  whole
}

test "the bins around the rings give exactly the whole profile's findings" (seed: u32) {
  var rng = random.new(seed)
  (references, search) = (any_forms(edit rng), butter.any_search(edit rng))
  rings = references.flat_map(form => [form.main] + form.required)
  whole = butter.any_profile(edit rng, rings.map(q => q + 0.7 * search.tolerance() * rng.normal()))
  part = with_only(Scope.all_rings.details(axis, references, search), whole)
  expect forms.identify(part, references, search) == forms.identify(whole, references, search)
}

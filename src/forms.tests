import math { tau }
import random
import ./butter { Gaussian, halo, profile_of }

fn form(name: Str, spacings: [F64]) -> Form {
  Form { name, main: tau / spacings[0], required: spacings[1..].map(spacing => tau / spacing) }
}

const cocoa: List<Form> = [
  form("I", [4.19, 3.70]),
  form("II", [4.24]),
  form("III", [4.25, 3.86]),
  form("IV", [4.35, 4.15]),
  form("V", [4.58, 3.98, 3.87, 3.75, 3.67]),
  form("VI", [4.59, 3.86, 3.70]),
]

fn rings_of(name: Str, area: F64) -> List<Gaussian> {
  found = cocoa.first_where(known => known.name == name) else panic("it's one of the six")
  found.required.map(q => Gaussian { q, area: area / 3.0 }) + [Gaussian { q: found.main, area }]
}

fn findings_in(rings: List<Gaussian>, forms: [Form] = cocoa) -> Findings {
  identify(profile_of(rings + [halo]), forms, butter.search)
}

fn names_in(rings: List<Gaussian>, forms: [Form] = cocoa) -> List<Text> {
  findings_in(rings, forms).groups.map(group => group.forms.map(i => forms[i].name).join("/"))
}

fn named_in_pure(name: Str) -> Text { names_in(rings_of(name, 3.0)).join(" ") }

test named_in_pure {
  "I"   => "I"
  "II"  => "II"
  "III" => "II/III"  // Form III's main ring would hide form II's only one.
  "IV"  => "IV"
  "V"   => "V"
  "VI"  => "VI"
}

expect names_in([]) == []

test "a form that lacks any one of its required rings isn't named" {
  var rings = rings_of("V", 3.0)
  rings.remove(each(0..5))
  expect findings_in(rings).verdicts.all(found => found is :absent)
}

test "separate forms share the strength by their main rings" {
  rings = rings_of("IV", 2.0) + rings_of("V", 6.0)
  expect names_in(rings) == ["IV", "V"]
  findings = findings_in(rings)
  expect findings.share(findings.groups[0]).is_near(0.25, 0.01)
}

test "forms with the same main ring are reported together, and it counts once" {
  rings = rings_of("III", 4.0)
  expect findings_in(rings).groups is [group] and group.strength().is_near(4.0, 0.15)
}

test "a ring that's midway between two probes counts once, whatever floor each form finds" {
  // Only the first form is near enough to the dip to measure from it. With the wider tolerance,
  // the references don't overlap, and the ring is at the edge of each one's reach.
  (offset, tolerance) = each((0.005, 0.01), (0.0205, 0.02))
  forms = [Form { name: "A", main: 1.5 - offset }, Form { name: "B", main: 1.5 + offset }]
  search = Search { ..butter.search, ring_tolerance: tolerance }
  for step in 0..200 {
    area = 1.0 + 0.01 * F64(step)
    profile = butter.with_dip(butter.midway_ring(area), 1.5 - offset - 0.246, -F64(step))
    expect identify(profile, forms, search).groups is [group]
      and group.strength().is_near(area, 0.05 * area)
  }
}

// The groups' strengths, if one form finds a peak at 1.501 and another finds one at `q`.
fn strengths_with_peak_at(q: F64, reference: F64) -> List<F64> {
  forms = [Form { name: "A", main: 1.49 }, Form { name: "B", main: reference }]
  verdicts = [Verdict.named(butter.peak(1.501, 1.0)), :named(butter.peak(q, 2.0))]
  group_forms(forms, verdicts, butter.search).map(group => group.strength())
}

// A peak's top is five bins of 0.002.
expect strengths_with_peak_at(1.509, reference: 1.51) == [1.0]
expect strengths_with_peak_at(1.511, reference: 1.51) == [3.0]
expect strengths_with_peak_at(1.509, reference: 1.53) == [1.0]
expect strengths_with_peak_at(1.511, reference: 1.53) == [1.0, 2.0]

test "an optional ring needn't be seen, but joins its form to one whose main ring it overlaps" {
  forms = [Form { name: "A", main: 1.2, optional: [1.61] }, Form { name: "B", main: 1.6 }]
  (a, b) = (Gaussian { q: 1.2, area: 1.0 }, Gaussian { q: 1.6, area: 1.0 })
  expect names_in([a], forms) == ["A"]
  expect names_in([a, b], forms) == ["A/B"]
}

test "a masked ring leaves a form unmeasured, unless another of its rings is missing" {
  var profile = profile_of(rings_of("V", 3.0))
  butter.mask_bin(edit profile, tau / 3.87)
  expect identify(profile, cocoa, butter.search).verdicts
    == [:absent, :absent, :absent, :absent, :unmeasured, :absent]
}

test "a form with a ring in plain sight isn't absent, wherever a stronger one's lie" (seed: u32) {
  var rng = random.new(seed)
  theirs = [1.2, 1.4, 1.6].map(q => q + 0.01 * rng.float())
  strong = Form { name: "A", main: theirs[0], required: [theirs[1]], optional: [theirs[2]] }

  // Any of its rings may be the clear one, and the others are up to two widths from the first
  // form's.
  var own = theirs.map(q => q + 0.08 * (rng.float() - 0.5))
  own[rng.below(3)] = 1.8
  rng.shuffle(edit own)
  weak = Form { name: "B", main: own[0], required: copy own[1..] }

  area = 0.1 + 2.0 * rng.float()
  rings = theirs.map(q => Gaussian { q, area: 10.0 }) + own.map(q => Gaussian { q, area })
  expect findings_in(rings, [strong, weak]).verdicts is [:named(_), verdict]
    and verdict is not :absent
}

// B's main ring isn't there and its second is, beside a form whose optional ring isn't there
// either.
fn verdict_beside_a(missing: F64, seen: F64) -> Verdict {
  forms = [
    Form { name: "B", main: missing, required: [seen] },
    Form { name: "A", main: 1.2, optional: [1.6] },
  ]

  findings = findings_in([Gaussian { q: 1.2, area: 1.0 }, Gaussian { q: seen, area: 1.0 }], forms)
  expect findings.groups is [group] and group.forms == [1] and findings.share(group) == 1.0
  findings.verdicts[0]
}

// Two widths are 0.04, and twice the tolerance is 0.02.
test verdict_beside_a {
  1.239, 1.8  => :hidden
  1.241, 1.8  => :absent
  1.561, 1.8  => :hidden
  1.559, 1.8  => :absent
  1.23, 1.621 => :hidden
  1.23, 1.619 => :absent
}

test "a form isn't hidden by one that isn't named, and an unmeasured ring needn't be covered" {
  covered = Form { name: "B", main: 1.23, required: [1.8, 2.5] }
  rings: List<Gaussian> = [Gaussian { q: 1.2, area: 1.0 }, Gaussian { q: 1.8, area: 1.0 }]
  cover = Form { name: "A", main: 1.2 }
  expect findings_in(rings, [covered, cover]).verdicts[0] == :hidden
  unnamed = Form { ..cover, required: [each(1.5, 2.5)] }
  expect findings_in(rings, [covered, unnamed]).verdicts[0] == :absent
}

test "no pure form hides another" {
  expect not findings_in(rings_of(each(cocoa).name, 3.0)).verdicts.has(:hidden)
}

// With only six places for a ring, far apart, forms often share one.
type Place = Int where 0 <= it < 6
data Sketch { main: Place, required: Place?, optional: Place? }
type Sketches = List<Sketch> where it.size <= 7

fn q_at(place: Int) -> F64 { 1.201 + 0.1 * F64(place) }

fn Sketch.has(self, place: Place) -> Bool {
  @main == place or @required == place or @optional == place
}

test "groups match a plain model" (sketches: Sketches, is_dark: [Bool; 6]) {
  forms = sketches.map(sketch => Form {
    name: "",
    main: q_at(sketch.main),
    required: if sketch.required is some(place) { [q_at(place)] } else { [] },
    optional: if sketch.optional is some(place) { [q_at(place)] } else { [] },
  })

  rings =
    List.filled_by(6, place => Gaussian { q: q_at(place), area: F64(Int(not is_dark[place])) })

  // The model grows each group from its first form, until nothing else touches it.
  var left = List.filled_by(sketches.size, i => Int(i)), expected = List<List<Int>>()
  left.retain(i => not is_dark[sketches[i].main])
  left.retain(i => not (sketches[i].required is some(place) and is_dark[place]))
  while not left.is_empty() {
    var group: List<Int> = [left.remove(0)]
    while left.find_where(i => group.any(j => touch(sketches[i], sketches[j]))) is some(at) {
      group.push(left.remove(at))
    }

    expected.push(group.sorted())
  }

  groups = identify(profile_of(rings), forms, butter.search).groups
  expect groups.map(group => group.forms) == expected
  for group in groups {
    expect group.strength().is_near(F64(Set.of(group.forms.map(i => sketches[i].main)).size), 0.05)
  }
}

fn touch(a: Sketch, b: Sketch) -> Bool { a.has(b.main) or b.has(a.main) }

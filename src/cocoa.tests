// Reference rings for forms I to VI and for sugar, and made-up profiles to fit them to.
import math { tau }
import random
import ./butter { Gaussian }
import ./correction { Scales }
import ./geometry { Axis, Positive }
import ./patterns { Pattern, Ring }
import ./profile { Bin, Intensity, Profile }
import ./readings { Reading }
import ./sections { Centroid }
import ./tables

pub const axis = Axis { q_min: 1.0, q_max: 2.024, bins: 256 }

// The forms' rings are those of demo/rings.csv. Forms I to IV are less ordered, and so have wider
// ones.
const form_rows = """
  I,4.19,main,30,0.06
  I,3.7,required,15,0.06
  II,4.24,main,30,0.06
  III,4.25,main,30,0.04
  III,3.86,required,14,0.04
  IV,4.35,main,30,0.04
  IV,4.15,required,27,0.04
  IV,3.97,optional,5,0.04
  IV,3.81,optional,5,0.04
  V,4.58,main,30,
  V,3.98,required,10,
  V,3.87,required,7,
  V,3.75,required,7,
  V,3.67,optional,5,
  V,5.4,optional,4,
  VI,4.59,main,30,
  VI,3.86,required,8,
  VI,3.7,required,12,
  VI,4.04,optional,3,
  VI,5.43,optional,4,
  """

const sugar_rows = """
  sugar,4.71,main,30,
  sugar,4.52,optional,24,
  sugar,4.35,optional,5,
  sugar,4.26,optional,7,
  sugar,4.03,optional,6,
  sugar,3.95,optional,4,
  sugar,3.78,optional,6,
  sugar,3.59,optional,30,
  sugar,3.53,optional,12,
  """

// Made up, for the short spacings that rounding moves the most.
pub const outer_sugar_rows = """
  sugar,2.88,optional,9,
  sugar,2.8,optional,5,
  sugar,2.49,optional,4,
  sugar,2.35,optional,12,
  """

pub type Widths = narrow | wide | unequal

pub const forms: List<Text> = ["I", "II", "III", "IV", "V", "VI"]
pub const forms_and_sugar: List<Text> = forms + ["sugar"]

pub fn any_of(edit rng: random.Rng, names: [Text]) -> Text { names[rng.below(names.size)] }

// They're in the order of the references.
pub fn any_two_forms(edit rng: random.Rng) -> (Text, Text) {
  first = rng.below(forms.size - 1)
  (forms[first], forms[rng.between(first + 1, forms.size - 1)])
}

// The references of just these patterns, as a file. Narrow rings, and sugar's, have a blank width.
pub fn Widths.csv(self, names: [Text] = forms) -> Text {
  var text = "form,d_angstrom,role,area,width\n"
  for row in "{form_rows}\n{sugar_rows}".lines() {
    name = row.cut(',').0
    if not names.has(name) { continue }
    (start, some(own_width)) = row.cut_last(',') else panic("a row has a width")
    width = if self is :unequal or name == "sugar" {
      own_width
    } else if self is :wide {
      "0.05"
    } else {
      ""
    }

    text.add("{start},{width}\n")
  }

  text
}

// Patterns that a test can look up by name.
pub data References { patterns: List<Pattern> }

pub fn References.of(csv: Str) -> References {
  patterns = tables.parse_patterns(csv, axis, butter.search) catch e { panic("{e.reason}") }
  References { patterns }
}

pub fn Widths.references(self, names: [Text] = forms) -> References { References.of(@csv(names)) }

pub fn References.position(self, name: Str) -> Size {
  @patterns.find_where(pattern => pattern.name == name) else panic("{name} isn't in the references")
}

pub fn References.named(self, name: Str) -> Pattern { @patterns[@position(name)] }

pub fn References.ignoring(take self, name: Str) -> References {
  @patterns[@position(name)].is_ignored = true
  self
}

pub fn References.with_width(self, width: F64) -> References {
  References {
    patterns: @patterns.map(pattern => pattern.with_rings(ring => Ring { ..ring, width })),
  }
}

// Adds a copy of a pattern, by another name.
pub fn References.with_twin(take self, of: Str, name: Str) -> References {
  @patterns.push(Pattern { ..@named(of), name })
  self
}

// `strength` is the main ring's area.
pub fn References.crystals(self, name: Str, strength: F64, shift: F64 = 0.0) -> List<Gaussian> {
  crystals(@named(name), strength, shift)
}

// Whether a long exposure of this share of a form, with a later one, could be V with its errors.
pub fn could_pass_for_v(widths: Widths, form: Str, share: F64) -> Bool {
  widths is :wide and form == "V" and share > 0.65
}

// `strength` is the main ring's area.
pub fn crystals(pattern: Pattern, strength: F64, shift: F64 = 0.0) -> List<Gaussian> {
  pattern.rings().map(ring => Gaussian {
    q: ring.q + shift,
    area: strength * ring.area / pattern.main.area,
    width: ring.width,
  })
}

// With this and a form of strength 400, a second is what README.md calls a good exposure.
pub const melt: List<Gaussian> = [
  Gaussian { ..butter.halo, area: 600.0 },
  Gaussian { q: 1.5, area: 1e6, width: 100.0 },
]

const pixels = 4

// What an image is of. The holder is exposed alone for `background_seconds`, if it has any parts.
pub data Scene {
  sample: List<Gaussian>,
  seconds: Positive = 1.0,
  holder: List<Gaussian> = [],
  transmission: F64 = 1.0,
  background_seconds: Positive = 1.0,
  axis: Axis = axis,
}

pub data Shot { profile: Profile, scales: Scales }

// Each bin is the mean across its width, with counting noise.
pub fn Scene.shot(self, seed: Int = 1) -> Shot {
  var rng = random.new(seed)
  (exposed, background_exposed) = (@seconds * F64(pixels), @background_seconds * F64(pixels))
  bins = List.filled_by(@axis.bins, bin => {
    holder = @mean_across(bin, @holder)
    total = @mean_across(bin, @sample) + @transmission * holder
    (variance, background_variance) = (total / exposed, holder / background_exposed)
    background = holder + background_variance.sqrt() * rng.normal()
    mean = total + variance.sqrt() * rng.normal() - background
    noise = (variance + background_variance).sqrt()
    Bin { pixels, intensity: Intensity { mean, noise, counting_noise: noise, background } }
  })

  Shot {
    profile: Profile { axis: @axis, bins, offsets: List.filled(@axis.bins, 0.0) },
    scales: Scales(@seconds, if @holder.is_empty() { none } else { some(@background_seconds) }),
  }
}

// By Gauss's two-point rule.
fn Scene.mean_across(self, bin: Int, parts: [Gaussian]) -> F64 {
  (q, step) = (@axis.center(bin), @axis.bin_width() / 12.0.sqrt())
  (butter.intensity(parts, q - step) + butter.intensity(parts, q + step)) / 2.0
}

// The same, with no pixels in the bin that has this spacing.
pub fn Shot.masked_at(take self, spacing: F64) -> Shot {
  @profile.bins[@profile.axis.bin_of(tau / spacing)] = Bin { pixels: 0, intensity: none }
  self
}

pub fn Shot.readings(self) -> List<Reading> {
  readings.of(@profile, List.filled(@profile.axis.bins, Centroid { pixels, offset: 0.0 }), @scales)
}

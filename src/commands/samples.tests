// Images of butter, on the short rig and the long one.
import ../butter { Gaussian, halo }
import ../cocoa { References, Widths }
import ./rigs { long_rig, short_rig }

pub const bright_halo = Gaussian { ..halo, area: 1000.0 }

// What a sample adds to the part of the holder's scattering that it lets through.
pub fn in_holder(ring: Gaussian, transmission: F64, sample: List<Gaussian>) -> List<Int> {
  short_rig.photograph(
    sample + [Gaussian { ..ring, area: ring.area * transmission }],
    level: 16_000.0 * transmission,
  )
}

// The narrow rings of a sample that has this share of the form.
pub fn rings_of(name: Str, share: F64 = 1.0) -> List<Gaussian> {
  Widths.narrow.references().crystals(name, 250.0 * share)
}

pub fn partly_set(rings: List<Gaussian>) -> List<Int> {
  short_rig.photograph(rings + [Gaussian { ..halo, area: 300.0 }], level: 8400.0)
}

pub const narrow = Widths.narrow.csv()
pub const unequal = Widths.unequal.csv()

// An image of the melt, with each of these patterns at its strength.
pub fn image_of(references: Str, strengths: [(Str, F64)]) -> List<Int> {
  known = References.of(references)
  crystals = strengths.flat_map(((name, strength)) => known.crystals(name, strength))
  long_rig.photograph(cocoa.melt + crystals)
}

pub fn pure(name: Str) -> List<Int> { image_of(unequal, [(name, 300.0)]) }

// The hot loops, which correct a band's pixels and add them to their bins.
part specs/tally, proofs/tally

import cpu/simd
import cpu/simd512
import ./bands { Band, Place, Row, lanes, slot_count, spare_slot }
import ./correction { Scales }
import ./pixel_type { PixelType }

// The sums of some pixels' intensities, variances, squared intensities, subtracted backgrounds and
// uncorrected counts, and how many pixels there are.
pub data Tally {
  intensity: F64 = 0.0,
  variance: F64 = 0.0,
  squares: F64 = 0.0,
  background: F64 = 0.0,
  counts: F64 = 0.0,
  pixels: Int = 0,
}

inline fn Tally.plus(self, other: Tally) -> Tally {
  Tally {
    intensity: @intensity + other.intensity,
    variance: @variance + other.variance,
    squares: @squares + other.squares,
    background: @background + other.background,
    counts: @counts + other.counts,
    pixels: @pixels + other.pixels,
  }
}

// How much of a bin is worked out, from least to most.
pub type Detail =
  | skipped
  | bounded  // Its pixels aren't read, and all that's found is how low its mean could be.
  | mean
  | full

// Room for a band's slots, with pixels of any type. They're left as the file has them, since a pass
// to convert them first adds a quarter to the time.
pub const slots_size = 4 * slot_count

inline fn bits_in(slots: [u8], kind: PixelType, slot: u16) -> u32 {
  require slots.size == slots_size

  claim identical(
    kind.count_at(slots, slot),
    if kind.is_flagged(result) { none } else { some(kind.count(result)) },
  )

  slots.load_le32(kind.size() * Int(slot))
}

pub simd fn add_band(
  band: Band,
  slots: [u8],
  kind: PixelType,
  scales: Scales,
  details: [Detail],
  edit tallies: [Tally],
) {
  require slots.size == slots_size, kind.is_flagged(bits_in(slots, kind, spare_slot))

  // Each pixel that isn't flagged is counted once in its own bin, and in no other.
  spec filled = bands.slot_pixels(band.spans).size
  spec exposed = Exposed { slots: slots[..filled * kind.size()], kind, scales }
  claim every bin: u16 {
    if bin < tallies.size {
      tallies[bin].pixels == (old tallies)[bin].pixels + exposed.unflagged(band.places(bin))
    }
  }

  // Whatever is left in the slots past the band's own makes no difference.
  claim every bin in 0..tallies.size {
    identical(tallies[bin].sums(), exposed.with_band((old tallies)[bin].sums(), bin, band, details))
  }

  simd.enable_gathers()
  simd512.enable()

  // A literal argument gives each call its own copy of the loops, with no test inside them.
  match kind {
    :uint16 => add_runs(band, slots, :uint16, scales, details, edit tallies)
    :uint32 => add_runs(band, slots, :uint32, scales, details, edit tallies)
    :int32 => add_runs(band, slots, :int32, scales, details, edit tallies)
    :float32 => add_runs(band, slots, :float32, scales, details, edit tallies)
  }

  add_leftovers(band.leftovers, slots, kind, scales, edit tallies)
  proof {
    whole = Exposed { slots, kind, scales }
    ignores_stale_slots(whole, exposed, band, details)
    counts_its_places(exposed, band, details)
  }
}

inline fn add_runs(
  band: Band,
  slots: [u8],
  kind: PixelType,
  scales: Scales,
  details: [Detail],
  edit tallies: [Tally],
) {
  require slots.size == slots_size

  spec exposed = Exposed { slots, kind, scales }
  claim every bin in 0..tallies.size {
    identical(
      tallies[bin].sums(),
      exposed.with_runs((old tallies)[bin].sums(), bin, band, details, band.runs.size),
    )
  }

  for done, run in band.runs {
    invariant every bin in 0..tallies.size {
      identical(
        tallies[bin].sums(),
        exposed.with_runs((old tallies)[bin].sums(), bin, band, details, done),
      )
    }

    rows = band.rows[run.start..run.end]
    sums = if details[run.bin] is :full {
      sum_rows(rows, slots, kind, scales, has_noise: true)
    } else {
      sum_rows(rows, slots, kind, scales, has_noise: false)
    }

    tallies[run.bin] = tallies[run.bin].plus(sums)
  }
}

// A detector's rows don't fit in a core's own cache, so each is asked for this far ahead.
const rows_ahead = 32

inline fn sum_rows(
  rows: [Row],
  slots: [u8],
  kind: PixelType,
  scales: Scales,
  has_noise: Bool,
) -> Tally {
  require slots.size == slots_size, rows.size <= u16.max_value()

  spec exposed = Exposed { slots, kind, scales }
  claim identical(result.sums(), exposed.rows_total(rows, has_noise))

  var sums = [0.0; lanes], variances = [0.0; lanes], squares = [0.0; lanes]
  var backgrounds = [0.0; lanes], pixels = [u32(0); lanes]
  var counts = [F32(0); lanes]  // These needn't be exact, and F64s would slow the loop.
  for index, row in rows {
    invariant every k in 0..lanes {
      identical(
        Sums { intensity: sums[k], variance: variances[k], squares: squares[k], pixels: pixels[k] },
        exposed.lane_total(rows, k, index),
      )
    }

    rows.prefetch(index + rows_ahead)
    var bits = [u32(0); lanes], intensity = [F32(0); lanes], variance = [F32(0); lanes]
    var background = [F32(0); lanes]
    for k in 0..lanes { bits[k] = bits_in(slots, kind, row.slots[k]) }
    for k in 0..lanes {
      (count, is_flagged) = (kind.count(bits[k]), kind.is_flagged(bits[k]))
      corrected = correction.intensity(count, row.backgrounds[k], row.weights[k], scales)
      spread = correction.variance(count, row.backgrounds[k], row.weights[k], scales)
      subtracted = correction.subtracted(row.backgrounds[k], row.weights[k], scales)
      intensity[k] = if is_flagged { 0.0 } else { corrected }
      variance[k] = if is_flagged { 0.0 } else { spread }
      background[k] = if is_flagged { 0.0 } else { subtracted }
      counts[k] += if is_flagged { 0.0 } else { count }
      pixels[k] = if is_flagged { pixels[k] } else { pixels[k] +% 1 }
    }

    for k in 0..lanes {
      sums[k] += F64(intensity[k])
      variances[k] += F64(variance[k])
      squares[k] = F64(intensity[k]).mul_add(F64(intensity[k]), squares[k])
      backgrounds[k] += F64(background[k])
    }
  }

  var counted: u32 = 0
  for k in 0..lanes {
    invariant counted == exposed.in_lanes(rows, k, rows.size) and counted <= k * 65_535

    counted +%= pixels[k]
  }

  proof lanes_make_the_total(exposed, rows, has_noise)
  if not has_noise {
    return Tally { intensity: total(sums), counts: F64(counts.sum()), pixels: counted }
  }

  Tally {
    intensity: total(sums),
    variance: total(variances),
    squares: total(squares),
    background: total(backgrounds),
    counts: F64(counts.sum()),
    pixels: counted,
  }
}

inline fn total(values: [F64; lanes]) -> F64 {
  claim identical(
    result,
    (quarter(values, 0) + quarter(values, 2)) + (quarter(values, 1) + quarter(values, 3)),
  )

  var eight = [0.0; 8], four = [0.0; 4]
  for k in 0..8 { eight[k] = values[k] + values[k + 8] }
  for k in 0..4 { four[k] = eight[k] + eight[k + 4] }
  (four[0] + four[2]) + (four[1] + four[3])
}

simd fn add_leftovers(
  leftovers: [Place],
  slots: [u8],
  kind: PixelType,
  scales: Scales,
  edit tallies: [Tally],
) {
  require slots.size == slots_size

  // Each pixel that isn't flagged is added once to its own bin, and to no other.
  spec exposed = Exposed { slots, kind, scales }
  claim every bin in 0..tallies.size {
    identical(
      tallies[bin].sums(),
      exposed.with_leftovers((old tallies)[bin].sums(), bin, leftovers, leftovers.size),
    )
  }

  for leftover in leftovers {
    bits = bits_in(slots, kind, leftover.slot)
    if not kind.is_flagged(bits) {
      tallies[leftover.bin] =
        tallies[leftover.bin].plus(terms_of(leftover, kind.count(bits), scales))
    }
  }
}

inline fn terms_of(leftover: Place, count: F32, scales: Scales) -> Tally {
  intensity = F64(correction.intensity(count, leftover.background, leftover.weight, scales))
  variance = F64(correction.variance(count, leftover.background, leftover.weight, scales))
  background = F64(correction.subtracted(leftover.background, leftover.weight, scales))
  Tally {
    intensity,
    variance,
    squares: intensity * intensity,
    background,
    counts: F64(count),
    pixels: 1,
  }
}

// What the hot loops are claimed to add up, a pixel at a time. Sums of floats depend on their
// order, so this gives that too.
part of tally

// A Tally whose count has no limit.
pub spec data Sums {
  intensity: F64 = 0.0,
  variance: F64 = 0.0,
  squares: F64 = 0.0,
  pixels: Int = 0,
}

pub spec fn Tally.sums(self) -> Sums {
  Sums { intensity: @intensity, variance: @variance, squares: @squares, pixels: @pixels }
}

spec fn Sums.plus(self, other: Sums) -> Sums {
  Sums {
    intensity: @intensity + other.intensity,
    variance: @variance + other.variance,
    squares: @squares + other.squares,
    pixels: @pixels + other.pixels,
  }
}

// One image's pixels in a band's slots.
pub spec data Exposed { slots: [u8], kind: PixelType, scales: Scales }

// Returns none if the slot's pixel is flagged.
pub spec fn Exposed.count_in(self, slot: u16) -> F32? { @kind.count_at(@slots, slot) }

pub spec fn Exposed.unflagged(self, places: [Place]) -> Int {
  places.count(place => @count_in(place.slot) is not none)
}

spec fn Exposed.pixel(self, slot: u16, background: F32, weight: F32) -> Sums {
  count = @count_in(slot) else return Sums {}
  intensity = F64(correction.intensity(count, background, weight, @scales))
  variance = F64(correction.variance(count, background, weight, @scales))
  Sums { intensity, variance, squares: intensity * intensity, pixels: 1 }
}

// One lane of the first `done` rows.
spec fn Exposed.lane_total(self, rows: [Row], lane: Int, done: Int) -> Sums {
  claim 0 <= result.pixels <= max(done, 0)

  if not (0 < done <= rows.size and 0 <= lane < lanes) { return Sums {} }
  row = rows[done - 1]
  before = @lane_total(rows, lane, done - 1)
  pixel = @pixel(row.slots[lane], row.backgrounds[lane], row.weights[lane])
  Sums { ..before.plus(pixel), squares: pixel.intensity.mul_add(pixel.intensity, before.squares) }
}

// Every fourth lane from `first` on.
spec fn Exposed.quarter(self, rows: [Row], first: Int) -> Sums {
  even = @lane_total(rows, first, rows.size).plus(@lane_total(rows, first + 8, rows.size))
  odd = @lane_total(rows, first + 4, rows.size).plus(@lane_total(rows, first + 12, rows.size))
  even.plus(odd)
}

spec fn Exposed.rows_total(self, rows: [Row], has_noise: Bool) -> Sums {
  opaque

  even = @quarter(rows, 0).plus(@quarter(rows, 2))
  odd = @quarter(rows, 1).plus(@quarter(rows, 3))
  if has_noise { even.plus(odd) } else { Sums { ..even.plus(odd), variance: 0.0, squares: 0.0 } }
}

pub spec fn Exposed.with_band(self, start: Sums, bin: Int, band: Band, details: [Detail]) -> Sums {
  @with_leftovers(
    @with_runs(start, bin, band, details, band.runs.size),
    bin,
    band.leftovers,
    band.leftovers.size,
  )
}

// A bin's sums after the band's first `done` runs.
pub spec fn Exposed.with_runs(
  self,
  start: Sums,
  bin: Int,
  band: Band,
  details: [Detail],
  done: Int,
) -> Sums {
  if not (0 < done <= band.runs.size) { return start }
  run = band.runs[done - 1]
  before = @with_runs(start, bin, band, details, done - 1)
  if run.bin != bin { return before }
  before.plus(
    @rows_total(bands.between(band.rows, run.start, run.end), details.get(bin) is some(:full))
  )
}

// A bin's sums after the first `done` leftovers.
pub spec fn Exposed.with_leftovers(
  self,
  start: Sums,
  bin: Int,
  leftovers: [Place],
  done: Int,
) -> Sums {
  if not (0 < done <= leftovers.size) { return start }
  leftover = leftovers[done - 1]
  before = @with_leftovers(start, bin, leftovers, done - 1)
  if leftover.bin != bin or @count_in(leftover.slot) is none { return before }
  before.plus(@pixel(leftover.slot, leftover.background, leftover.weight))
}

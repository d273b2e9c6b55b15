part of tally

proof fn ignores_stale_slots(whole: Exposed, own: Exposed, band: Band, details: [Detail]) {
  spec filled = bands.slot_pixels(band.spans).size

  require whole.slots.size == slots_size, whole.count_in(spare_slot) is none
  require identical(own, Exposed { ..whole, slots: whole.slots[..filled * whole.kind.size()] })

  claim own.count_in(spare_slot) is none
  claim every start: Sums {
    every bin: Int {
      identical(
        whole.with_band(start, bin, band, details),
        own.with_band(start, bin, band, details),
      )
    }
  }

  prove every start: Sums {
    every bin: Int {
      identical(
        whole.with_band(start, bin, band, details),
        own.with_band(start, bin, band, details),
      )
    }
  } by {
    runs_are_alike(whole, own, start, bin, band, details, band.runs.size)
    with_runs = own.with_runs(start, bin, band, details, band.runs.size)
    leftovers_are_alike(whole, own, with_runs, bin, band, band.leftovers.size)
  }
}

spec fn are_alike(a: Exposed, b: Exposed, filled: Int) -> Bool {
  identical(a.scales, b.scales) and every slot: u16 {
    if slot < filled or slot == spare_slot { identical(a.count_in(slot), b.count_in(slot)) }
  }
}

proof fn leftovers_are_alike(a: Exposed, b: Exposed, start: Sums, bin: Int, band: Band, done: Int) {
  require are_alike(a, b, bands.slot_pixels(band.spans).size)

  claim identical(
    a.with_leftovers(start, bin, band.leftovers, done),
    b.with_leftovers(start, bin, band.leftovers, done),
  )

  if done > 0 { leftovers_are_alike(a, b, start, bin, band, done - 1) }
}

proof fn runs_are_alike(
  a: Exposed,
  b: Exposed,
  start: Sums,
  bin: Int,
  band: Band,
  details: [Detail],
  done: Int,
) {
  require are_alike(a, b, bands.slot_pixels(band.spans).size), done <= band.runs.size

  claim identical(
    a.with_runs(start, bin, band, details, done),
    b.with_runs(start, bin, band, details, done),
  )

  if done > 0 {
    runs_are_alike(a, b, start, bin, band, details, done - 1)
    rows = bands.between(band.rows, band.runs[done - 1].start, band.runs[done - 1].end)
    lanes_are_alike(a, b, bands.slot_pixels(band.spans).size, rows, rows.size)
  }
}

proof fn lanes_are_alike(a: Exposed, b: Exposed, filled: Int, rows: [Row], done: Int) {
  require are_alike(a, b, filled), bands.uses_only(rows, [], filled)

  claim every lane in 0..lanes {
    identical(a.lane_total(rows, lane, done), b.lane_total(rows, lane, done))
  }

  if done > 0 { lanes_are_alike(a, b, filled, rows, done - 1) }
}

pub proof fn counts_its_places(exposed: Exposed, band: Band, details: [Detail]) {
  require exposed.count_in(spare_slot) is none

  claim every start: Sums {
    every bin: u16 {
      exposed.with_band(start, bin, band, details).pixels
        == start.pixels + exposed.unflagged(band.places(bin))
    }
  } by {
    runs_count_their_places(exposed, start, bin, band, details, band.runs.size)
    with_runs = exposed.with_runs(start, bin, band, details, band.runs.size)
    leftovers_count_once(exposed, with_runs, bin, band.leftovers, band.leftovers.size)
  }
}

proof fn leftovers_count_once(
  exposed: Exposed,
  start: Sums,
  bin: u16,
  leftovers: [Place],
  done: Int,
) {
  require 0 <= done <= leftovers.size

  claim exposed.with_leftovers(start, bin, leftovers, done).pixels
    == start.pixels + exposed.unflagged(leftovers[..done].filter(place => place.bin == bin))

  if done > 0 {
    leftovers_count_once(exposed, start, bin, leftovers, done - 1)
  }
}

proof fn runs_count_their_places(
  exposed: Exposed,
  start: Sums,
  bin: u16,
  band: Band,
  details: [Detail],
  done: Int,
) {
  require 0 <= done <= band.runs.size, exposed.count_in(spare_slot) is none

  spec places = bands.places_in_runs(band.runs[..done], band.rows, bin)
  claim exposed.with_runs(start, bin, band, details, done).pixels
    == start.pixels + exposed.unflagged(places)

  if done > 0 {
    runs_count_their_places(exposed, start, bin, band, details, done - 1)
    run = band.runs[done - 1]
    rows = bands.between(band.rows, run.start, run.end)
    rows_count_their_places(exposed, rows, bin, details.get(bin) is some(:full))
  }
}

proof fn rows_count_their_places(exposed: Exposed, rows: [Row], bin: u16, has_noise: Bool) {
  require exposed.count_in(spare_slot) is none

  claim exposed.rows_total(rows, has_noise).pixels == exposed.unflagged(bands.places_in(rows, bin))

  lanes_count_their_places(exposed, rows, bin, rows.size)
}

proof fn lanes_make_the_total(exposed: Exposed, rows: [Row], has_noise: Bool) {
  claim exposed.rows_total(rows, has_noise).pixels == exposed.in_lanes(rows, lanes, rows.size)
}

spec fn quarter(values: [F64; lanes], first: Int) -> F64 {
  require 0 <= first < 4

  (values[first] + values[first + 8]) + (values[first + 4] + values[first + 12])
}

// The pixels that are counted in the first lanes of the first `done` rows.
spec fn Exposed.in_lanes(self, rows: [Row], lane_count: Int, done: Int) -> Int {
  if lane_count <= 0 { return 0 }
  @in_lanes(rows, lane_count - 1, done) + @lane_total(rows, lane_count - 1, done).pixels
}

proof fn lanes_count_their_places(exposed: Exposed, rows: [Row], bin: u16, done: Int) {
  require 0 <= done <= rows.size, exposed.count_in(spare_slot) is none

  claim exposed.in_lanes(rows, lanes, done) == exposed.unflagged(bands.places_in(rows[..done], bin))

  if done > 0 {
    lanes_count_their_places(exposed, rows, bin, done - 1)
    row_counts_its_places(exposed, rows, bin, lanes, done - 1)
  }
}

proof fn row_counts_its_places(exposed: Exposed, rows: [Row], bin: u16, lane_count: Int, row: Int) {
  require 0 <= row < rows.size, 0 <= lane_count <= lanes, exposed.count_in(spare_slot) is none

  claim exposed.in_lanes(rows, lane_count, row + 1)
    == exposed.in_lanes(rows, lane_count, row)
      + exposed.unflagged(rows[row].places(bin, lane_count))

  if lane_count > 0 {
    row_counts_its_places(exposed, rows, bin, lane_count - 1, row)
  }
}

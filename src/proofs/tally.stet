part of tally

proof fn band_counts_its_places(
  exposed: Exposed,
  start: Sums,
  bin: u16,
  band: Band,
  details: [Detail],
) {
  require exposed.count_in(spare_slot) is none

  spec with_runs = exposed.with_runs(start, bin, band, details, band.runs.size)
  claim exposed.with_strays(with_runs, bin, band.strays, band.strays.size).pixels
    == start.pixels + exposed.unflagged(band.places(bin))

  runs_count_their_places(exposed, start, bin, band, details, band.runs.size)
  strays_count_once(exposed, with_runs, bin, band.strays, band.strays.size)
}

proof fn strays_count_once(exposed: Exposed, start: Sums, bin: u16, strays: [Place], done: Int) {
  require 0 <= done <= strays.size

  claim exposed.with_strays(start, bin, strays, done).pixels
    == start.pixels + exposed.unflagged(strays[..done].filter(place => place.bin == bin))

  if done > 0 { strays_count_once(exposed, start, bin, strays, done - 1) }
}

proof fn runs_count_their_places(
  exposed: Exposed,
  start: Sums,
  bin: u16,
  band: Band,
  details: [Detail],
  done: Int,
) {
  require 0 <= done <= band.runs.size, exposed.count_in(spare_slot) is none

  spec places = bands.places_in_runs(band.runs[..done], band.rows, bin)
  claim exposed.with_runs(start, bin, band, details, done).pixels
    == start.pixels + exposed.unflagged(places)

  if done > 0 {
    runs_count_their_places(exposed, start, bin, band, details, done - 1)
    run = band.runs[done - 1]
    rows = bands.between(band.rows, run.start, run.end)
    rows_count_their_places(exposed, rows, bin, details.get(bin) is some(:full))
  }
}

proof fn rows_count_their_places(exposed: Exposed, rows: [Row], bin: u16, has_noise: Bool) {
  require exposed.count_in(spare_slot) is none

  claim exposed.rows_total(rows, has_noise).pixels == exposed.unflagged(bands.places_in(rows, bin))

  lanes_count_their_places(exposed, rows, bin, rows.size)
  lanes_make_the_total(exposed, rows, has_noise)
}

proof fn lanes_make_the_total(exposed: Exposed, rows: [Row], has_noise: Bool) {
  claim exposed.rows_total(rows, has_noise).pixels == exposed.in_lanes(rows, lanes, rows.size)

  unfold exposed.in_lanes(rows, lanes, rows.size) 17
}

spec fn quarter(values: [F64; lanes], first: Int) -> F64 {
  require 0 <= first < 4

  (values[first] + values[first + 8]) + (values[first + 4] + values[first + 12])
}

// The pixels that are counted in the first lanes of the first `done` rows.
spec fn Exposed.in_lanes(self, rows: [Row], lane_count: Int, done: Int) -> Int {
  if lane_count <= 0 { return 0 }
  @in_lanes(rows, lane_count - 1, done) + @lane_total(rows, lane_count - 1, done).pixels
}

proof fn lanes_count_their_places(exposed: Exposed, rows: [Row], bin: u16, done: Int) {
  require 0 <= done <= rows.size, exposed.count_in(spare_slot) is none

  claim exposed.in_lanes(rows, lanes, done) == exposed.unflagged(bands.places_in(rows[..done], bin))

  if done > 0 {
    lanes_count_their_places(exposed, rows, bin, done - 1)
    row_counts_its_places(exposed, rows, bin, lanes, done - 1)
  } else {
    prove every count in 0..=lanes { exposed.in_lanes(rows, count, 0) == 0 }
  }
}

proof fn row_counts_its_places(exposed: Exposed, rows: [Row], bin: u16, lane_count: Int, row: Int) {
  require 0 <= row < rows.size, 0 <= lane_count <= lanes, exposed.count_in(spare_slot) is none

  claim exposed.in_lanes(rows, lane_count, row + 1)
    == exposed.in_lanes(rows, lane_count, row)
      + exposed.unflagged(rows[row].places(bin, lane_count))

  if lane_count > 0 {
    row_counts_its_places(exposed, rows, bin, lane_count - 1, row)
  }
}

part of bands

// Cutting a stretch into bands

spec fn cut_pixels(cuts: [List<Span>]) -> [Int] { cuts.flat_map(spans => slot_pixels(spans)) }

// Whether, pixels with no bin aside, `indexes` lists just the stretch's first `count`.
spec fn Stretch.is_covered_to(self, count: Int, indexes: [Int]) -> Bool {
  every bin: u16 {
    identical(@pixels_among(indexes, bin), @pixels_among(range_list(@start, @start + count), bin))
  }
}

// The next pixel may be passed over if it has no bin, or be taken with or without the gap before
// it.
proof fn Stretch.covers_one_more(self, end: Int, pixel: Int, indexes: [Int]) {
  require 0 <= end <= pixel < @map.bins.size, @is_covered_to(pixel, indexes)
  require every passed in end..pixel { @map.bins[passed] == no_bin }

  claim if @map.bins[pixel] == no_bin { @is_covered_to(pixel + 1, indexes) }
  claim @is_covered_to(pixel + 1, indexes + range_list(@start + pixel, @start + pixel + 1))
  claim @is_covered_to(pixel + 1, indexes + range_list(@start + end, @start + pixel + 1))

  range_list_join(@start, @start + pixel, @start + pixel + 1)
  range_list_join(@start + end, @start + pixel, @start + pixel + 1)
  prove range_list(@start + pixel, @start + pixel + 1) == [@start + pixel]
  prove every bin: u16 {
    @pixels_among(range_list(@start + end, @start + pixel), bin).size == 0
  }
}

proof fn longer_span(before: [Span], after: [Span], more: Int) {
  spec last = before.size - 1

  require after.size == before.size > 0, more > 0, after[..last] == before[..last]
  require after[last].start == before[last].start, after[last].size == before[last].size + more

  spec end = before[last].start + before[last].size
  claim slot_pixels(after) == slot_pixels(before) + range_list(end, end + more)
}

proof fn longer_band(before: [List<Span>], after: [List<Span>], more: [Int]) {
  spec last = before.size - 1

  require after.size == before.size > 0, after[..last] == before[..last]
  require slot_pixels(after[last]) == slot_pixels(before[last]) + more

  claim cut_pixels(after) == cut_pixels(before) + more
}

// Sorting a band

// The places that a bin should have, if these pixels fill the slots.
spec fn Stretch.places(self, indexes: [Int], bin: u16) -> [Place] {
  index = indexes.last() else return []
  slot = u16.wrap(indexes.size - 1)
  before = @places(indexes[..indexes.size - 1], bin)
  [pixel] = @pixel_if_in(index, bin) else return before
  before + [Place { weight: pixel.weight, background: pixel.background, slot, bin }]
}

proof fn Stretch.places_are_its_pixels(self, indexes: [Int], done: Int, bin: u16) {
  require 0 <= done <= indexes.size <= slot_count

  spec places = @places(indexes[..done], bin)
  claim identical(pixels_at(places, indexes), @pixels_among(indexes[..done], bin))

  if done > 0 { @places_are_its_pixels(indexes, done - 1, bin) }
}

spec fn Stretch.is_sorted_into(
  self,
  indexes: [Int],
  planned: [Vacancies],
  vacancies: [Vacancies],
  rows: [Row],
  leftovers: [Place],
) -> Bool {
  is_filling(vacancies, rows, leftovers)
    and have_the_same_lanes(vacancies, planned)
    and every bin: u16 {
      identical(held(vacancies, rows, leftovers, bin), @places(indexes, bin))
    }
}

// What a band that's being sorted has for a bin so far.
spec fn held(vacancies: [Vacancies], rows: [Row], leftovers: [Place], bin: u16) -> [Place] {
  opaque

  in_rows = if bin < vacancies.size { places_in(vacancies[bin].rows(rows), bin) } else { [] }
  in_rows + leftovers.filter(place => place.bin == bin)
}

spec fn Vacancies.rows(self, rows: [Row]) -> [Row] { between(rows, @start / lanes, @end / lanes) }

// Each bin has whole rows of its own.
spec fn are_apart(vacancies: [Vacancies], row_count: Int) -> Bool {
  every bin, vacant in vacancies {
    vacant.start <= vacant.next <= vacant.end <= row_count * lanes
      and vacant.start % lanes == 0
      and vacant.end % lanes == 0
      and every earlier in 0..bin { vacancies[earlier].end <= vacant.start }
  }
}

// Vacant lanes are padding, and only a bin that has none has leftovers.
spec fn is_filling(vacancies: [Vacancies], rows: [Row], leftovers: [Place]) -> Bool {
  opaque

  are_apart(vacancies, rows.size)
    and (every vacant in vacancies { is_padding(rows, vacant.next, vacant.end) })
    and every leftover in leftovers {
      vacancies.get(leftover.bin) is some(vacant) and vacant.next == vacant.end
    }
}

spec fn is_padding(rows: [Row], start: Int, end: Int) -> Bool {
  every index, row in rows {
    every lane in 0..lanes {
      if start <= index * lanes + lane < end { row.slots[lane] == spare_slot }
    }
  }
}

spec fn have_the_same_lanes(a: [Vacancies], b: [Vacancies]) -> Bool {
  a.size == b.size
    and every bin in 0..a.size { a[bin].start == b[bin].start and a[bin].end == b[bin].end }
}

// A bin that has rows has one run, which is those rows.
spec fn are_runs_of(runs: [Run], vacancies: [Vacancies]) -> Bool {
  every bin: u16 {
    own = runs.filter(run => run.bin == bin)
    if vacancies.get(bin) is some(vacant) and vacant.start < vacant.end {
      own.size == 1 and own[0].start == vacant.start / lanes and own[0].end == vacant.end / lanes
    } else {
      own.size == 0
    }
  }
}

proof fn starts_empty(stretch: Stretch, vacancies: [Vacancies], rows: [Row]) {
  require are_apart(vacancies, rows.size), every vacant in vacancies { vacant.next == vacant.start }
  require is_padding(rows, 0, rows.size * lanes)

  claim stretch.is_sorted_into([], vacancies, vacancies, rows, [])

  prove every bin: u16 {
    if bin < vacancies.size { places_in(vacancies[bin].rows(rows), bin).size == 0 }
  } by {
    padding_has_no_places(vacancies[bin].rows(rows), bin)
  }
}

proof fn padding_has_no_places(rows: [Row], bin: u16) {
  require every row in rows {
    every lane in 0..lanes { row.slots[lane] == spare_slot }
  }

  claim places_in(rows, bin).size == 0

  if rows.last() is some(row) { padding_has_no_places(rows[..rows.size - 1], bin) }
}

proof fn holds_its_places(
  stretch: Stretch,
  indexes: [Int],
  planned: [Vacancies],
  vacancies: [Vacancies],
  runs: [Run],
  rows: [Row],
  leftovers: [Place],
) {
  require stretch.is_sorted_into(indexes, planned, vacancies, rows, leftovers),
    are_runs_of(runs, planned)

  claim every bin: u16 {
    identical(
      places_in_runs(runs, rows, bin) + leftovers.filter(place => place.bin == bin),
      stretch.places(indexes, bin),
    )
  }
}

spec fn has_one_more(before: Row, after: Row, lane: Int, place: Place) -> Bool {
  every k in 0..lanes {
    identical(after.weights[k], if k == lane { place.weight } else { before.weights[k] })
      and identical(
        after.backgrounds[k],
        if k == lane { place.background } else { before.backgrounds[k] },
      )
      and after.slots[k] == if k == lane { place.slot } else { before.slots[k] }
  }
}

proof fn row_gains_a_place(before: Row, after: Row, lane: Int, place: Place, count: Int) {
  require 0 <= lane < lanes, 0 <= count <= lanes, has_one_more(before, after, lane, place)
  require place.slot != spare_slot, every k in lane..lanes { before.slots[k] == spare_slot }

  spec had = before.places(place.bin, count)
  claim identical(after.places(place.bin, count), if count > lane { had + [place] } else { had })

  if count > 0 { row_gains_a_place(before, after, lane, place, count - 1) }
}

proof fn rows_gain_a_place(before: [Row], after: [Row], vacant: Vacancies, place: Place) {
  spec index = vacant.next / lanes

  require vacant.start <= vacant.next < vacant.end <= before.size * lanes, vacant.end % lanes == 0
  require after.size == before.size, identical(after, before.with_item_at(index, after[index]))
  require has_one_more(before[index], after[index], vacant.next % lanes, place)
  require place.slot != spare_slot, is_padding(before, vacant.next, vacant.end)

  claim identical(
    places_in(vacant.rows(after), place.bin),
    places_in(vacant.rows(before), place.bin) + [place],
  )

  (full, empty) = (before[vacant.start / lanes..index], before[index + 1..vacant.end / lanes])
  prove identical(vacant.rows(before), full + [before[index]] + empty)
  prove identical(vacant.rows(after), full + [after[index]] + empty)
  padding_has_no_places(empty, place.bin)
  row_gains_a_place(before[index], after[index], vacant.next % lanes, place, lanes)
}

proof fn fills_a_vacancy(
  place: Place,
  had: [Vacancies],
  before: [Row],
  vacancies: [Vacancies],
  after: [Row],
  leftovers: [Place],
) {
  require is_filling(had, before, leftovers), place.bin < had.size, place.slot != spare_slot

  spec vacant = had[place.bin]
  spec index = vacant.next / lanes

  require vacant.next < vacant.end, index < before.size, after.size == before.size
  require identical(vacancies, had.with_item_at(place.bin, Vacancies {
    ..vacant,
    next: vacant.next + 1,
  }))

  require identical(after, before.with_item_at(index, after[index]))
  require has_one_more(before[index], after[index], vacant.next % lanes, place)

  claim is_filling(vacancies, after, leftovers)
  claim every bin: u16 {
    earlier = held(had, before, leftovers, bin)
    identical(
      held(vacancies, after, leftovers, bin),
      if bin == place.bin { earlier + [place] } else { earlier },
    )
  }

  rows_gain_a_place(before, after, vacant, place)
  prove leftovers.filter(leftover => leftover.bin == place.bin).size == 0
}

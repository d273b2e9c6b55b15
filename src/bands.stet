// Sorts a stretch of the detector's pixels by bin, once for a whole series. A bin's pixels can then
// be corrected and added up a vector at a time, with the sums in registers.
part specs/bands, proofs/bands

import ./geometry { PixelMap, no_bin }

// While a band is gathered, its counts are in this many slots, which fit in a core's own cache.
pub const slot_count = 65_536

// This slot is kept flagged, and pads a row that isn't full.
pub const spare_slot: u16 = 65_535

pub const max_pixels = slot_count - 1

pub const lanes = 16

// Pixels that follow one another in the image. A band's spans fill its slots in order.
pub data Span { start: Size, size: Size }

// Pixels of one bin, side by side.
pub data Row {
  weights: [F32; lanes] = [0.0; lanes],
  backgrounds: [F32; lanes] = [0.0; lanes],
  slots: [u16; lanes] = [spare_slot; lanes],
}

// Says that a band's rows from `start` up to `end` belong to a bin.
pub data Run { bin: u16, start: u16, end: u16 }

// Where a pixel's count will be, and all else that's needed to add it to its bin.
pub data Place { weight: F32, background: F32, slot: u16, bin: u16 }

// A leftover is a pixel that its bin's rows have no room for, with too few others to be worth a
// row.
pub type Band {
  pub readonly spans: List<Span>,
  pub readonly runs: List<Run>,
  pub readonly rows: List<Row>,
  pub readonly leftovers: List<Place>,
}
  // No place has a slot that the spans don't fill, and that could hold an earlier band's pixel.
  claim uses_only(@rows, @leftovers, slot_pixels(@spans).size)
  claim slot_pixels(@spans).size <= spare_slot

// What's known of the image's pixels from `start` on.
pub data Stretch { start: Size, map: PixelMap, backgrounds: List<F32> }

// Gives each pixel that has a bin one place, in a row or as a leftover.
pub fn Stretch.bands(self, bin_count: Size) -> List<Band> {
  claim every bin: u16 {
    identical(result.flat_map(band => band.pixels(bin)), @pixels(bin))
  }

  cuts = @cut()
  var bands = List<Band>()
  for done, spans in cuts {
    invariant every bin: u16 {
      identical(
        bands.flat_map(band => band.pixels(bin)),
        @pixels_among(cut_pixels(cuts[..done]), bin),
      )
    }

    bands.push(@sort(spans, bin_count))
  }

  bands
}

// Reading past this many unwanted pixels takes about as long as the system call for a new span.
const max_gap = 1024

// Returns each band's spans.
fn Stretch.cut(self) -> List<List<Span>> {
  claim every bin: u16 {
    identical(@pixels_among(cut_pixels(result), bin), @pixels(bin))
  }

  var bands = List<List<Span>>(), room = 0, end = 0
  for pixel, bin in @map.bins {
    invariant @is_covered_to(pixel, cut_pixels(bands))
    invariant if bands.last() is some(band) and band.last() is some(span) {
      span.start + span.size == @start + end
    }

    proof @covers_one_more(end, pixel, cut_pixels(bands))
    if bin == no_bin { continue }
    gap = pixel - end
    end = pixel + 1
    if room == 0 {
      bands.push([])
      room = max_pixels
    }

    spec before = bands
    edit spans = bands[bands.size - 1]
    if gap <= max_gap and gap < room and not spans.is_empty() {
      spans[spans.size - 1].size += gap + 1
      room -= gap + 1
      proof longer_span(before[before.size - 1], spans, gap + 1)
      proof longer_band(before, bands, range_list(@start + pixel - gap, @start + end))
    } else {
      spans.push(Span { start: @start + pixel, size: 1 })
      room -= 1
      proof longer_band(before, bands, range_list(@start + pixel, @start + end))
    }
  }

  bands
}

// A bin's lanes, counted from the band's first row. Those from `next` on have yet to be filled.
data Vacancies { start: ProofOnly<u32>, next: u32, end: u32 }

fn Stretch.sort(self, spans: [Span], bin_count: Size) -> Band {
  claim every bin: u16 {
    identical(result.pixels(bin), @pixels_among(slot_pixels(spans), bin))
  }

  sizes = @bin_sizes(spans, bin_count)
  var layout = lay_out(sizes)
  var rows = List.filled(layout.row_count, Row {}), leftovers = List<Place>(), slot: u16 = 0
  leftovers.reserve(layout.leftover_count)
  spec planned = layout.vacancies
  spec var filled: [Int] = []
  proof starts_empty(self, planned, rows)
  for done, span in spans {
    invariant filled == slot_pixels(spans[..done])
      and slot == filled.size
      and uses_only(rows, leftovers, slot)

    first = span.start - @start
    for pixel in first..first + span.size {
      invariant filled == slot_pixels(spans[..done]) + range_list(span.start, @start + pixel)
      invariant @is_sorted_into(filled, planned, layout.vacancies, rows, leftovers)

      (bin, weight, background) = (@map.bins[pixel], @map.weights[pixel], @backgrounds[pixel])
      if bin != no_bin {
        put(
          Place { weight, background, slot, bin },
          edit layout.vacancies,
          edit rows,
          edit leftovers,
        )
      }

      slot += 1
      spec filled += [@start + pixel]
    }
  }

  proof holds_its_places(self, filled, planned, layout.vacancies, layout.runs, rows, leftovers)
  prove every bin: u16 {
    identical(pixels_at(@places(filled, bin), filled), @pixels_among(filled, bin))
  } by {
    @places_are_its_pixels(filled, filled.size, bin)
  }

  Band { spans, runs: layout.runs, rows, leftovers }
}

data Layout { runs: List<Run>, vacancies: List<Vacancies>, row_count: u32, leftover_count: Int }

// Gives each bin the number of rows that's nearest to its size.
fn lay_out(sizes: [u32]) -> Layout {
  require sizes.size <= no_bin

  claim are_apart(result.vacancies, result.row_count) and are_runs_of(result.runs, result.vacancies)
  claim every vacant in result.vacancies { vacant.next == vacant.start }

  var runs = List<Run>(), vacancies = List<Vacancies>(), end: u32 = 0, leftover_count = 0
  for bin, size in sizes {
    (start, row_count) = (end, (size + lanes / 2) / lanes)
    end += row_count
    if row_count > 0 {
      runs.push(Run { bin: u16(bin), start: u16(start), end: u16(end) })
    }

    next = start * lanes
    vacancies.push(Vacancies { start: proof_only(next), next, end: end * lanes })
    leftover_count += size - min(size, row_count * lanes)
  }

  Layout { runs, vacancies, row_count: end, leftover_count }
}

fn Stretch.bin_sizes(self, spans: [Span], bin_count: Size) -> List<u32> {
  var sizes = List.filled(bin_count, u32(0))
  for span in spans {
    for bin in @map.bins[span.start - @start..][..span.size] {
      if bin != no_bin { sizes[bin] += 1 }
    }
  }

  sizes
}

inline fn put(
  place: Place,
  edit vacancies: [Vacancies],
  edit rows: [Row],
  edit leftovers: List<Place>,
) {
  require place.slot != spare_slot
  proved require is_filling(vacancies, rows, leftovers)

  claim if uses_only(old rows, old leftovers, place.slot) {
    uses_only(rows, leftovers, place.slot + 1)
  }

  claim is_filling(vacancies, rows, leftovers) and have_the_same_lanes(vacancies, old vacancies)
  claim every bin: u16 {
    before = held(old vacancies, old rows, old leftovers, bin)
    identical(
      held(vacancies, rows, leftovers, bin),
      if bin == place.bin { before + [place] } else { before },
    )
  }

  vacant = vacancies[place.bin]
  if vacant.next == vacant.end { return leftovers.push(place) }
  rows[vacant.next / lanes].put(vacant.next % lanes, place)
  vacancies[place.bin].next += 1
  proof fills_a_vacancy(place, old vacancies, old rows, vacancies, rows, leftovers)
}

inline fn Row.put(edit self, lane: Size, place: Place) {
  require lane < lanes

  claim has_one_more(old self, self, lane, place)

  (@weights[lane], @backgrounds[lane], @slots[lane]) = (place.weight, place.background, place.slot)
}

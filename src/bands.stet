// Sorts a stretch of the detector's pixels by bin, once for a whole series. A bin's pixels can then
// be corrected and added up a vector at a time, with the sums in registers.
import ./geometry { PixelMap, no_bin }

// While a band is gathered, its counts are in this many slots, which fit in a core's own cache.
pub const slot_count = 65_536

// This slot is kept flagged, and pads a row that isn't full.
pub const spare_slot: u16 = 65_535

pub const max_pixels = slot_count - 1

pub const lanes = 16

// Pixels that follow one another in the image. A band's spans fill its slots in order.
pub data Span { start: Size, size: Size }

// Pixels of one bin, side by side.
pub data Row {
  weights: [F32; lanes] = [0.0; lanes],
  backgrounds: [F32; lanes] = [0.0; lanes],
  slots: [u16; lanes] = [spare_slot; lanes],
}

// Says that a band's rows from `start` up to `end` belong to a bin.
pub data Run { bin: u16, start: u16, end: u16 }

// Where a pixel's count will be, and all else that's needed to add it to its bin.
pub data Place { weight: F32, background: F32, slot: u16, bin: u16 }

// A stray is left over from its bin's rows, with too few others to be worth another.
pub data Band { spans: List<Span>, runs: List<Run>, rows: List<Row>, strays: List<Place> }

// All that the band holds for a bin, in its rows and among its strays.
pub spec fn Band.places(self, bin: u16) -> [Place] {
  @runs.flat_map(run => if run.bin == bin { places_in(@rows_of(run), bin) } else { [] })
    + @strays.filter(place => place.bin == bin)
}

pub spec fn Band.rows_of(self, run: Run) -> [Row] {
  if run.start <= run.end <= @rows.size { @rows[run.start..run.end] } else { [] }
}

pub spec fn places_in(rows: [Row], bin: u16) -> [Place] {
  rows.flat_map(row => row.places(bin, lanes))
}

// The places in the row's first lanes, without the padding.
pub spec fn Row.places(self, bin: u16, lane_count: Int) -> [Place] {
  if not (0 < lane_count <= lanes) { return [] }
  lane = lane_count - 1
  place = Place { weight: @weights[lane], background: @backgrounds[lane], slot: @slots[lane], bin }
  @places(bin, lane) + if place.slot == spare_slot { [] } else { [place] }
}

// What's known of the image's pixels from `start` on.
pub data Stretch { start: Size, map: PixelMap, backgrounds: List<F32> }

// Gives each pixel that has a bin one place, in a row or as a stray.
pub fn Stretch.bands(self, bin_count: Size) -> List<Band> {
  @cut().map(spans => @sort(spans, bin_count))
}

// Reading past this many unwanted pixels takes about as long as the system call for a new span.
const max_gap = 1024

// Returns each band's spans.
fn Stretch.cut(self) -> List<List<Span>> {
  var bands = List<List<Span>>(), room = 0, end = 0
  for pixel, bin in @map.bins {
    if bin == no_bin { continue }
    gap = pixel - end
    end = pixel + 1
    if room == 0 {
      bands.push([])
      room = max_pixels
    }

    edit spans = bands[bands.size - 1]
    if gap <= max_gap and gap < room and not spans.is_empty() {
      spans[spans.size - 1].size += gap + 1
      room -= gap + 1
    } else {
      spans.push(Span { start: @start + pixel, size: 1 })
      room -= 1
    }
  }

  bands
}

// The lanes of a band's rows that one bin has yet to fill, counted from the first row.
data Vacancies { next: u32, end: u32 }

fn Stretch.sort(self, spans: [Span], bin_count: Size) -> Band {
  var runs = List<Run>(), vacancies = List<Vacancies>(), end: u32 = 0, stray_count = 0
  for bin, size in @bin_sizes(spans, bin_count) {
    (start, row_count) = (end, (size + lanes / 2) / lanes)
    end += row_count
    if row_count > 0 {
      runs.push(Run { bin: u16(bin), start: u16(start), end: u16(end) })
    }

    vacancies.push(Vacancies { next: start * lanes, end: end * lanes })
    stray_count += size - min(size, row_count * lanes)
  }

  var rows = List.filled(end, Row {}), strays = List<Place>(), slot: u16 = 0
  strays.reserve(stray_count)
  for span in spans {
    first = span.start - @start
    for pixel in first..first + span.size {
      (bin, weight, background) = (@map.bins[pixel], @map.weights[pixel], @backgrounds[pixel])
      if bin != no_bin {
        put(Place { weight, background, slot, bin }, edit vacancies, edit rows, edit strays)
      }

      slot += 1
    }
  }

  Band { spans, runs, rows, strays }
}

fn Stretch.bin_sizes(self, spans: [Span], bin_count: Size) -> List<u32> {
  var sizes = List.filled(bin_count, u32(0))
  for span in spans {
    for bin in @map.bins[span.start - @start..][..span.size] {
      if bin != no_bin { sizes[bin] += 1 }
    }
  }

  sizes
}

inline fn put(
  place: Place,
  edit vacancies: [Vacancies],
  edit rows: [Row],
  edit strays: List<Place>,
) {
  edit vacant = vacancies[place.bin]
  if vacant.next == vacant.end { return strays.push(place) }
  rows[vacant.next / lanes].put(vacant.next % lanes, place)
  vacant.next += 1
}

inline fn Row.put(edit self, lane: Size, place: Place) {
  (@weights[lane], @backgrounds[lane], @slots[lane]) = (place.weight, place.background, place.slot)
}

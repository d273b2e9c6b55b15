// What it means for a band, or a stretch, to hold a bin's pixels.
part of bands

// `index` counts from the image's first pixel.
pub spec data Pixel { index: Int, weight: F32, background: F32 }

pub spec fn Stretch.pixels(self, bin: u16) -> [Pixel] {
  @pixels_among(range_list(@start, @start + @map.bins.size), bin)
}

pub spec fn Stretch.pixels_among(self, indexes: [Int], bin: u16) -> [Pixel] {
  indexes.flat_map(index => @pixel_if_in(index, bin))
}

pub spec fn Stretch.pixel_if_in(self, index: Int, bin: u16) -> [Pixel] {
  at = index - @start
  if bin == no_bin or @map.bins.get(at) != bin or at >= @backgrounds.size { return [] }
  [Pixel { index, weight: @map.weights[at], background: @backgrounds[at] }]
}

pub spec fn Band.pixels(self, bin: u16) -> [Pixel] { pixels_at(@places(bin), slot_pixels(@spans)) }

pub spec fn pixels_at(places: [Place], indexes: [Int]) -> [Pixel] {
  places.map(place => Pixel {
    index: indexes.get(place.slot) else -1,
    weight: place.weight,
    background: place.background,
  })
}

// The index of the pixel that fills each slot.
pub spec fn slot_pixels(spans: [Span]) -> [Int] {
  spans.flat_map(span => range_list(span.start, span.start + span.size))
}

// All that the band holds for a bin, in its rows and among its leftovers.
pub spec fn Band.places(self, bin: u16) -> [Place] {
  places_in_runs(@runs, @rows, bin) + @leftovers.filter(place => place.bin == bin)
}

pub spec fn places_in_runs(runs: [Run], rows: [Row], bin: u16) -> [Place] {
  runs
    .filter(run => run.bin == bin)
    .flat_map(run => places_in(between(rows, run.start, run.end), bin))
}

pub spec fn between(rows: [Row], start: Int, end: Int) -> [Row] {
  if 0 <= start <= end <= rows.size { rows[start..end] } else { [] }
}

pub spec fn places_in(rows: [Row], bin: u16) -> [Place] {
  rows.flat_map(row => row.places(bin, lanes))
}

// The places in the row's first lanes, without the padding.
pub spec fn Row.places(self, bin: u16, lane_count: Int) -> [Place] {
  if not (0 < lane_count <= lanes) { return [] }
  lane = lane_count - 1
  place = Place { weight: @weights[lane], background: @backgrounds[lane], slot: @slots[lane], bin }
  @places(bin, lane) + if place.slot == spare_slot { [] } else { [place] }
}

// Whether each place is in one of the first `filled` slots.
pub spec fn uses_only(rows: [Row], leftovers: [Place], filled: Int) -> Bool {
  (every leftover in leftovers { leftover.slot < filled }) and every row in rows {
    every lane in 0..lanes { row.slots[lane] < filled or row.slots[lane] == spare_slot }
  }
}

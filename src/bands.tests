import random

// Checks that each pixel with a bin has one place, with its own bin, weight and background, and
// that no other pixel has any.
fn check_places(bins: [u16], bin_count: Size) {
  weights = List.filled_by(bins.size, pixel => F32(pixel))
  backgrounds = weights.map(weight => -weight)
  stretch = Stretch { start: 1000, map: PixelMap { bins, weights, offsets: [] }, backgrounds }
  var placed = List.filled(bins.size, no_bin)
  for band in stretch.bands(bin_count) {
    pixel_in = band.spans.flat_map(span => List.filled_by(span.size, i => span.start - 1000 + i))
    expect pixel_in.size <= spare_slot
    for place in places_of(band) {
      pixel = pixel_in[place.slot]
      expect placed[pixel] == no_bin
      expect place.weight == F32(pixel) and place.background == -F32(pixel)
      placed[pixel] = place.bin
    }
  }

  expect placed == bins
}

fn places_of(band: Band) -> List<Place> {
  bins = band.runs.flat_map(run => List.filled(run.end - run.start, run.bin))
  expect bins.size == band.rows.size
  expect band.runs.all(run => bins[run.start..run.end].all(bin => bin == run.bin))
  var places = copy band.leftovers
  for index, row in band.rows {
    for lane, slot in row.slots {
      if slot == spare_slot { continue }
      (weight, background) = (row.weights[lane], row.backgrounds[lane])
      places.push(Place { weight, background, slot, bin: bins[index] })
    }
  }

  places
}

fn any_bins(edit rng: random.Rng, size: Size, bin_count: Size) -> List<u16> {
  var bins = List<u16>()
  while bins.size < size {
    if rng.chance(0.03) { bins.grow_by(rng.between(1, 128), no_bin) }
    if rng.chance(0.003) { bins.grow_by(rng.between(max_gap - 1, max_gap + 2), no_bin) }
    bins.push(u16(rng.below(bin_count)))
  }

  bins.truncate(size)
  bins
}

test "each pixel that has a bin has one place" (seed: u32) {
  var rng = random.new(seed)
  bin_count = rng.between(1, 30)
  check_places(any_bins(edit rng, rng.below(5000), bin_count), bin_count)
}

test "a band may fill up just before, in or after a gap" {
  before_gap = List.filled(each(65_531, 65_532, 65_534, 65_535, 65_536), u16(1))
  check_places(before_gap + [no_bin, no_bin, no_bin, 0, 1, 0], 2)
}

test "a stretch may take several bands" {
  var rng = random.new(1)
  bin_count = each(300, 65_535)
  check_places(any_bins(edit rng, 300_000, bin_count), bin_count)
}

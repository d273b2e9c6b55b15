part of profile

spec fn pixels_in(added: [Band], bin: u16) -> [bands.Pixel] {
  added.flat_map(band => band.pixels(bin))
}

spec fn Picture.is_tallied(self, added: [Band], details: [Detail], tallies: [Tally]) -> Bool {
  (every bin, totals in tallies { identical(totals.sums(), @sums(added, details, bin)) })
    and every bin: u16 {
      if bin < tallies.size {
        tallies[bin].pixels == unflagged(pixels_in(added, bin), @bytes, @kind)
      }
    }
}

proof fn Picture.tallies_one_more(
  self,
  added: [Band],
  band: Band,
  details: [Detail],
  before: [Tally],
  after: [Tally],
) {
  spec exposed = @in_slots(band)

  require @is_tallied(added, details, before),
    are_inside(band.spans, @bytes, @kind),
    after.size == before.size
  require every bin, totals in after {
    identical(totals.sums(), exposed.with_band(before[bin].sums(), bin, band, details))
  }

  require every bin: u16 {
    if bin < after.size {
      after[bin].pixels == before[bin].pixels + exposed.unflagged(band.places(bin))
    }
  }

  claim @is_tallied(added + [band], details, after)

  slots_have_their_pixels(band.spans, @bytes, @kind)
  prove every bin: u16 {
    exposed.unflagged(band.places(bin)) == unflagged(band.pixels(bin), @bytes, @kind)
  } by {
    places_count_as_their_pixels(exposed, @bytes, bands.slot_pixels(band.spans), band.places(bin))
  }
}

// Whether each slot has the count of the pixel with that index, and any other slot has none.
spec fn have_the_counts_of(slots: [u8], indexes: [Int], image: [u8], kind: PixelType) -> Bool {
  slots.size == indexes.size * kind.size() and every slot, index in indexes {
    identical(kind.count_at(slots, slot), kind.count_at(image, index))
  }
}

proof fn slots_have_their_pixels(spans: [Span], image: [u8], kind: PixelType) {
  require are_inside(spans, image, kind)

  claim have_the_counts_of(bytes_of(spans, image, kind), bands.slot_pixels(spans), image, kind)

  if spans.last() is some(span) {
    earlier = spans[..spans.size - 1]
    slots_have_their_pixels(earlier, image, kind)
  }
}

proof fn places_count_as_their_pixels(
  exposed: Exposed,
  image: [u8],
  indexes: [Int],
  places: [Place],
) {
  require have_the_counts_of(exposed.slots, indexes, image, exposed.kind)

  claim exposed.unflagged(places)
    == unflagged(bands.pixels_at(places, indexes), image, exposed.kind)

  if places.last() is some(place) {
    places_count_as_their_pixels(exposed, image, indexes, places[..places.size - 1])
  }
}

proof fn have_all_the_pixels(parts: [Section], view: View, details: [Detail], end: Int, bin: u16) {
  require cover(parts, view, details, end)

  spec whole = joined(parts, view, details)
  claim whole.mask.size == end and whole.backgrounds.size == end
  claim identical(
    pixels_in(bands_in(parts), bin),
    if whole.reads(bin) { whole.pixels(bin) } else { [] },
  )

  if parts.last() is some(section) {
    earlier = parts[..parts.size - 1]
    have_all_the_pixels(earlier, view, details, section.source.start, bin)
    sources_join(joined(earlier, view, details), section.source, whole, bin)
  }
}

proof fn sources_join(first: Source, second: Source, whole: Source, bin: u16) {
  require first.is_part_of(whole.view, whole.details, 0, second.start), whole.start == 0
  require second.is_part_of(whole.view, whole.details, second.start, second.end())
  require identical(whole.mask, first.mask + second.mask)
  require identical(whole.backgrounds, first.backgrounds + second.backgrounds)

  claim identical(whole.pixels(bin), first.pixels(bin) + second.pixels(bin))

  range_list_join(0, second.start, second.end())
  sources_agree(whole, first, 0, second.start, bin)
  sources_agree(whole, second, second.start, second.end(), bin)
}

proof fn sources_agree(a: Source, b: Source, start: Int, end: Int, bin: u16) {
  require every index in start..end {
    identical(a.pixel_if_in(index, bin), b.pixel_if_in(index, bin))
  }

  decreases max(end - start, 0)

  claim identical(
    range_list(start, end).flat_map(index => a.pixel_if_in(index, bin)),
    range_list(start, end).flat_map(index => b.pixel_if_in(index, bin)),
  )

  if start < end { sources_agree(a, b, start, end - 1, bin) }
}
